import keys
import server/scenarios { Reply }
import ../core/samples { terms_json }
import ../scenes {
  add_storage, confirm, enter_heat_content, enter_plan, enter_reading, fake_keys, move_to, new_user,
  order, order_and_confirm, put_contract, with_server, with_station,
}

with scenarios
with Keys, keys.KeyChecks = fake_keys()

fn column(reply: Reply, name: Str) -> List<Int> {
  List.filled_by(reply.int_at("days.size"), at => reply.int_at("days.{at}.{name}"))
}

test "the imbalance counts each day's last confirmation, and no pending order" {
  with_station((operator, scheduler) => {
    _ = put_contract(scheduler, opening_imbalance: 500)
    _ = add_storage(scheduler, 1_000)
    for day in ["2027-03-02", "2027-03-03"] { enter_plan(operator, day, 100, btu_per_kwh: 10_000) }
    order_and_confirm(scheduler, "2027-03-02", "timely", 30_000)
    _ = confirm(scheduler, order(scheduler, "2027-03-02", "timely", 25_000, 1_000), 22_000, 700)
    _ = order(scheduler, "2027-03-02", "timely", 50_000)
    _ = order(scheduler, "2027-03-03", "timely", 24_000)

    shown = operator.get("/imbalance?from=2027-03-01&days=4")
    expect column(shown, "opening_dth") == [500, 500, -800, -24_800]
    expect column(shown, "closing_dth") == [500, -800, -24_800, -24_800]
    expect column(shown, "unknown_hours") == [24, 0, 0, 24]

    move_to("2027-03-04T08:59")
    expect operator.get("/imbalance").int_at("days.0.opening_dth") == -800
    expect operator.get("/imbalance?from=2027-02-27").status() == 400
  })
}

test "a reading takes the place of its own hour of the plan" {
  with_station((operator, scheduler) => {
    rising =
      json.object().put("btu_per_kwh", 10_000).put("hourly_mwh", List.filled_by(24, at => at + 1))
    expect operator.put("/days/2027-02-28/plan", rising.finish()).int_at("burn_dth") == 3_000
    _ = enter_reading(operator, "2027-02-28", 3, 100)
    refused = operator.get("/imbalance")
    expect refused.text_at("code") == "no_heat_content" and refused.text_at("day") == "2027-02-28"

    enter_heat_content(scheduler, "2027-02-28", 1_030)
    shown = operator.get("/imbalance?days=1")
    expect column(shown, "metered_dth") == [103] and column(shown, "planned_dth") == [2_970]
    expect column(shown, "closing_dth") == [-3_073]
  })
}

test "a day's volume is rounded once, and a correction reaches every later day" {
  with_station((operator, scheduler) => {
    move_to("2027-03-02T09:00")
    enter_heat_content(scheduler, "2027-02-01", 1_040)
    for day in ["2027-02-28", "2027-03-01"] {
      for hour in 1..=3 { _ = enter_reading(operator, day, hour, 10) }
    }

    path = "/imbalance?from=2027-02-28&days=3"
    expect column(operator.get(path), "closing_dth") == [-31, -62, -62]
    enter_heat_content(scheduler, "2027-03-01", 1_100)
    expect column(operator.get(path), "closing_dth") == [-31, -64, -64]
    _ = enter_reading(operator, "2027-02-28", 1, 110)
    expect column(operator.get(path), "closing_dth") == [-135, -168, -168]

    expect operator.get("/heat-content/2027-02-28").text_at("from_day") == "2027-02-01"
    expect operator.get("/heat-content/2027-03-01").json_at("btu_per_scf") == "1100.000"
  })
}

test "an absurd imbalance is reported with its day" {
  with_station((operator, scheduler) => {
    _ = put_contract(scheduler, opening_imbalance: -1_000_000_000)
    enter_plan(operator, "2027-03-02", 1, btu_per_kwh: 10_000)
    refused = operator.get("/imbalance")
    expect refused.text_at("code") == "imbalance_too_large"
      and refused.text_at("day") == "2027-03-02"
  })
}

test "each day's penalty follows that day's terms" {
  with_station((operator, scheduler) => {
    enter_plan(operator, "2027-03-02", 100, btu_per_kwh: 10_000)
    order_and_confirm(scheduler, "2027-03-02", "timely", 21_000)
    _ = scheduler.put("/terms/2027-03-04", terms_json.replace("2000", "2900"))

    // The first day is 1,800 past its daily tolerance at $2, and 1,000 past the running one at $3.
    shown = operator.get("/imbalance?from=2027-03-02")
    expect [0, 1, 2].map(at => shown.json_at("days.{at}.penalty_usd"))
      == ["6600.0000", "3000.0000", "300.0000"]
  })
}

test "a day with no terms isn't shown as free of penalties" {
  with_server(() => {
    scheduler = new_user("sam", "scheduler")
    _ = put_contract(scheduler)
    expect scheduler.get("/imbalance").text_at("code") == "no_terms"
  })
}

test "a statement warns of unknown hours that are behind its opening imbalance" {
  with_station((operator, _) => {
    for day in ["2027-02-28", "2027-03-02"] { enter_plan(operator, day, 100, btu_per_kwh: 10_000) }
    shown = operator.get("/imbalance?from=2027-03-02&days=1")
    expect column(shown, "opening_dth") == [-24_000] and column(shown, "unknown_hours") == [0]
    expect shown.int_at("earlier_unknown_hours") == 24
  })
}

type SkippedDays = Int where 0 <= it <= 2
type FewDays = Int where 1 <= it <= 3
type FewHours = Int where 0 <= it <= 3

// A day has a plan or not, and readings for its first few hours.
data DrawnEntries { has_plan: Bool, readings: FewHours }

test "any statement counts every hour whose burn its balances leave out" (
  entered: [DrawnEntries; 5],
  start: SkippedDays,
  days: FewDays,
) {
  set_time_limit(5m)
  with_station((operator, scheduler) => {
    move_to("2027-03-07T09:00")
    enter_heat_content(scheduler, "2027-02-28", 1_000)
    dates = ["2027-02-28", "2027-03-01", "2027-03-02", "2027-03-03", "2027-03-04"]
    for at, day in entered {
      if day.has_plan { enter_plan(operator, dates[at], 100, btu_per_kwh: 10_000) }
      for hour in 1..=day.readings {
        expect enter_reading(operator, dates[at], hour, 900).status() == 200
      }
    }

    unknown = entered.map(day => if day.has_plan { 0 } else { 24 - day.readings })
    shown = operator.get("/imbalance?from={dates[start]}&days={days}")
    expect column(shown, "unknown_hours") == unknown[start..start + days]
    expect shown.int_at("earlier_unknown_hours") == unknown[..start].sum()
  })
}

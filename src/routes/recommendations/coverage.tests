// Which days a report covers, and how it lists those that it leaves out for unknown burn.
import json
import keys
import random
import server/scenarios { TestClient }
import ../../core/cycles { Cycle, CycleTime, DayOffset }
import ../../core/samples { clock_time, moment, usual_terms, weekly_terms_json }
import ../../core/terms { Terms }
import ../../reports {
  UnadvisedDay, expect_no_advice, get_report, listed_as, offered_deadline, unplanned,
}
import ../../scenes {
  enter_plan, enter_terms, fake_keys, is_refused, jan_16, jan_17, mar_2, move_to, new_user, order,
  order_and_confirm, put_contract, set_clock, with_planned_run, with_readme_station, with_server,
  with_station,
}

with scenarios
with Keys, keys.KeyChecks = fake_keys()

type ClockHour = Int where 0 <= it < 24
type NoticeMinutes = Int where 1 <= it < 24 * 60

// The station is idle until 2027-03-20, which has a single cycle and no gas yet.
fn with_one_deadline(day_start: ClockHour, deadline: CycleTime, scene: fn(TestClient)) {
  with_server(() => {
    (operator, scheduler) = (new_user("olga", "operator"), new_user("sam", "scheduler"))
    starts_at = "{day_start.zero_pad(2)}:00"
    entered = put_contract(scheduler, "2027-03-10", time_zone: "UTC", day_starts_at: starts_at)
    expect entered.status() == 200
    only = Terms {
      ..usual_terms(),
      cycles: [Cycle { name: "only", deadline, flows_from: deadline }],
    }

    enter_terms(scheduler, "2027-03-10", json.encode(only))
    for day in 10..=20 {
      enter_plan(operator, "2027-03-{day}", if day == 20 { 100 } else { 0 }, btu_per_kwh: 10_000)
    }

    scene(scheduler)
  })
}

test "a cycle that closes a week ahead gets its recommendation in time" {
  with_station((operator, scheduler) => {
    enter_terms(scheduler, "2027-03-08", weekly_terms_json)
    enter_plan(operator, "2027-02-28", 0)
    for day in 1..=7 { enter_plan(operator, "2027-03-0{day}", 0) }
    enter_plan(operator, "2027-03-08", 100, btu_per_kwh: 10_000)

    // The day only joins the usual seven when its deadline is near.
    move_to("2027-02-28T12:59")
    expect get_report(scheduler).days.size == 7

    move_to("2027-03-01T12:00")
    report = get_report(scheduler)
    expect report.advice() == ["2027-03-08 timely [24000, 0, 0]"]
  })
}

test "wherever the terms put its deadline, a short day is recommended for the 24 hours before it" (
  day: DayOffset,
  hour: ClockHour,
  day_start: ClockHour,
  notice: NoticeMinutes,
) {
  set_time_limit(5m)
  if day * 24 + hour >= day_start + 24 { return }  // That's after the gas day has ended.

  with_one_deadline(
    day_start,
    CycleTime { day, at: clock_time("{hour.zero_pad(2)}:00") },
    client => {
      deadline = moment("2027-03-20T00:00:00Z") + 1h * (day * 24 + hour)
      for ahead in [24h, 1m * notice] {
        set_clock(deadline - ahead)
        expect get_report(client).orders().any(each => each.day == "2027-03-20")
      }
    },
  )
}

test "a day with no plan is never taken for a day with no burn" {
  with_planned_run((operator, scheduler) => {
    for day in [mar_2, "2027-03-03"] { order_and_confirm(scheduler, day, "timely", 24_000) }
    enter_plan(operator, "2027-03-04", 100, btu_per_kwh: 10_000)
    report = get_report(scheduler)
    expect report.days.size == 3 and report.recommendations == []

    move_to("2027-03-04T09:00")
    refused = scheduler.get("/recommendations")
    expect refused.text_at("code") == "burn_unknown" and refused.text_at("day") == "2027-03-03"
  })
}

test "an unplanned day is listed as unadvised, and so are the days that it hides" {
  with_readme_station((operator, scheduler) => {
    for day in [jan_16, "2040-01-18"] { enter_plan(operator, day) }
    order_and_confirm(scheduler, jan_16, "timely", 33_600)
    move_to("2040-01-17T08:00")
    expect_no_advice(scheduler, projected_usd: 0)
    hidden = get_report(scheduler)
    expect hidden.days == ["2040-01-16"]
    expect hidden.unadvised
      == [
        listed_as(17, "burn_unknown", "17T10:00"),
        listed_as(18, "earlier_burn_unknown", "17T13:00"),
      ] + unplanned([19, 20, 21, 22])

    enter_plan(operator, jan_17, 0)
    report = get_report(scheduler)
    expect report.recommendations[0].saving_usd == 158_640
    expect report.unadvised == unplanned([19, 20, 21, 22])
    expect report.advice() == ["2040-01-18 timely [33600, 0, 0]"]
    report.follow(scheduler)

    for day in 19..=22 { enter_plan(operator, "2040-01-{day}") }
    expect get_report(scheduler).unadvised == []
  })
}

test "an unplanned day's deadline doesn't stretch a report to the planned day before it" {
  with_readme_station((operator, scheduler) => {
    enter_terms(scheduler, "2040-01-24", weekly_terms_json)
    dates = List.filled_by(9, at => "2040-01-{16 + at}")
    for day in dates[..7] { enter_plan(operator, day, 0) }
    enter_plan(operator, "2040-01-23")
    move_to("2040-01-16T14:00")
    usual = get_report(scheduler)
    expect usual.days == dates[..7]
    expect usual.projected.total_usd == 0 and usual.recommendations == []
    expect usual.unadvised == [
      listed_as(23, "earlier_burn_unknown", "22T13:00"),
      listed_as(24, "burn_unknown", "17T13:00"),
    ]

    enter_plan(operator, "2040-01-24", 0)
    stretched = get_report(scheduler)
    expect stretched.days == dates and stretched.unadvised == []
    expect stretched.advice() == ["2040-01-23 timely [33600, 0, 0]"]
    expect stretched.projected.total_usd == 253_440
    expect stretched.recommendations[0].saving_usd == 253_440
  })
}

// This finds the days that a report would cover by planning them all, and asking again.
test "whichever days are unplanned, a report lists just those that it would otherwise cover" (
  seed: u32,
) {
  set_time_limit(5m)
  with_readme_station((operator, scheduler) => {
    var rng = random.new(seed)
    dates = List.filled_by(12, at => "2040-01-{16 + at}")
    planned = dates.filter(day => day <= jan_17 or rng.below(5) > 0)
    for day in planned { enter_plan(operator, day) }

    // A weekly deadline stretches the report, and a pending order may leave its day no cycle.
    enter_terms(scheduler, dates[6 + rng.below(4)], weekly_terms_json)
    expect order(scheduler, dates[rng.below(9)], "timely", 33_600).status() == 201
    set_clock(moment("2040-01-15T09:30:00-06:00") + 1h * rng.below(72))
    report = get_report(scheduler)

    for day in dates { enter_plan(operator, day) }
    in_full = get_report(scheduler)
    expect in_full.unadvised == []
    expect in_full.waiting == report.waiting
    left_out = in_full.days.filter(day => not report.days.has(day))
    expect report.unadvised == left_out.map(day => UnadvisedDay {
      day,
      reason: if planned.has(day) { "earlier_burn_unknown" } else { "burn_unknown" },
      next_deadline: offered_deadline(scheduler, day),
    })
  })
}

test "an unplanned day that's waiting is in both lists, and is offered no deadline" {
  with_readme_station((operator, scheduler) => {
    enter_plan(operator, jan_16)
    expect order(scheduler, jan_17, "timely", 33_600).status() == 201
    move_to("2040-01-16T13:00")
    shown = scheduler.get("/recommendations")
    expect shown.text_at("waiting.0.day") == jan_17
    expect shown.json_at("unadvised.0") == `{"day":"2040-01-17","reason":"burn_unknown"}`
  })
}

test "a report is refused for an absurd imbalance on a day that it covers, but not on a later one" {
  with_readme_station((operator, scheduler) => {
    expect put_contract(scheduler, jan_16, opening_imbalance: -1_000_000_000).status() == 200
    for day in 16..=22 { enter_plan(operator, "2040-01-{day}", 0) }
    enter_plan(operator, "2040-01-23")
    expect get_report(scheduler).days.size == 7

    enter_plan(operator, "2040-01-22")
    refused = scheduler.get("/recommendations")
    expect is_refused(refused, "imbalance_too_large") and refused.text_at("day") == "2040-01-22"
  })
}

test "no date after the last gas day is listed" {
  with_readme_station((operator, scheduler) => {
    expect put_contract(scheduler, first_day: "2099-12-30").status() == 200
    enter_plan(operator, "2099-12-30")
    expect get_report(scheduler).unadvised.map(each => each.day) == ["2099-12-31"]
  })
}

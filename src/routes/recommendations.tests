import keys
import random
import server/scenarios { Reply, TestClient, checkpoint, set_peer }
import ../core/cycles { Cycle, CycleTime, DayOffset }
import ../core/samples { clock_time, injecting_terms, moment, terms_json, usual_terms }
import ../core/schedule { Supply }
import ../core/terms as contract_terms { Terms }
import ../reports { cost, expect_no_advice, get_report, offered_deadline }
import ../scenes {
  add_storage, confirm, enter_capacity, enter_heat_content, enter_plan, enter_reading, enter_terms,
  fake_keys, is_refused, jan_16, jan_17, mar_1, mar_2, move_to, new_user, order, order_and_confirm,
  put_contract, put_plan, run_and_trip, set_clock, settle, trip, with_injecting_station,
  with_readme_station, with_server, with_station,
}

with scenarios
with Keys, keys.KeyChecks = fake_keys()

// The station is idle until March 2, when it plans to burn 24,000 Dth.
fn with_planned_run(scene: fn(TestClient, TestClient)) {
  with_station((operator, scheduler) => {
    for (day, mwh) in [("2027-02-28", 0), (mar_1, 0), (mar_2, 100)] {
      enter_plan(operator, day, mwh, btu_per_kwh: 10_000)
    }

    scene(operator, scheduler)
  })
}

// The other tests read a report by its values. This one checks how those are written.
test "a report's orders, times and dollars are written in full" {
  with_planned_run((_, scheduler) => {
    shown = scheduler.get("/recommendations")
    expect shown.json_at("days") == `["2027-02-28","2027-03-01","2027-03-02"]`
    expect shown.json_at("projected")
      == `{"penalties_usd":111600.0000,"fees_usd":0.0000,"total_usd":111600.0000}`
    expect shown.json_at("recommendations.0.saving_usd") == "111600.0000"
    expect shown.json_at("recommendations.0.orders")
      == `[{"day":"2027-03-02","deadline":"2027-03-01T19:00:00.000Z",`
        + `"replaces":{"pipeline_dth":0,"storage_dth":0,"injection_dth":0},"order":`
        + `{"cycle":"timely","pipeline_dth":24000,"storage_dth":0,"injection_dth":0,"stock_dth":0}}]`
  })
}

test "a recommended order can be placed as it is, and then costs what was shown" {
  with_planned_run((_, scheduler) => {
    report = get_report(scheduler)
    expect report.advice() == ["2027-03-02 timely [24000, 0, 0]"]
    expect report.orders()[0].deadline == moment("2027-03-01T19:00:00Z")
    expect report.recommendations[0].without_change.penalties_usd == 111_600
    expect report.recommendations[0].saving_usd == 111_600
    report.follow(scheduler)

    after = get_report(scheduler)
    expect after.projected == report.recommendations[0].with_change
    expect after.recommendations == []
  })
}

test "a short day and a long one are both mended by one report" {
  with_planned_run((operator, scheduler) => {
    for (day, dth) in [(mar_2, 23_600), ("2027-03-03", 43_600), ("2027-03-04", 33_600)] {
      expect put_plan(operator, day, 200).int_at("burn_dth") == 33_600
      order_and_confirm(scheduler, day, "timely", dth)
    }

    report = get_report(scheduler)
    expect report.projected.total_usd == 57_280
    expect report.recommendations.size == 1
    expect report.recommendations[0].with_change.total_usd == 0
    expect report.orders().size == 2
    report.follow(scheduler)
    expect get_report(scheduler).projected.total_usd == 0
  })
}

test "a high reading is covered from storage first, and a cut is made up in the next cycle" {
  with_planned_run((operator, scheduler) => {
    enter_heat_content(scheduler, mar_2, 1_000)
    _ = add_storage(scheduler, 3_000)
    order_and_confirm(scheduler, mar_2, "timely", 24_000)
    move_to("2027-03-02T10:00")
    _ = enter_reading(operator, mar_2, 1, 7_000)

    // The burn is now 30,000, of which 1,500 is tolerated.
    report = get_report(scheduler)
    expect report.advice() == ["2027-03-02 id2 [25500, 3000, 0]"]
    expect report.recommendations[0].without_change.total_usd == 21_000
    expect report.recommendations[0].with_change
      == cost(penalties_usd: 0, fees_usd: 1_500, total_usd: 1_500)
    placed = report.orders()[0].post(scheduler)
    expect get_report(scheduler).projected.total_usd == 1_500

    move_to("2027-03-02T17:30")
    expect confirm(scheduler, placed, 24_000, 3_000).status() == 200
    expect get_report(scheduler).advice() == ["2027-03-02 id3 [25500, 3000, 0]"]

    move_to("2027-03-02T19:00")
    too_late = get_report(scheduler)
    expect too_late.recommendations == []
    expect too_late.projected.penalties_usd == 6_000
    expect scheduler.get("/imbalance").json_at("days.0.penalty_usd") == "6000.0000"
  })
}

test "yesterday's unanswered order is counted, and the shortfall that it leaves is made up" {
  with_planned_run((operator, scheduler) => {
    enter_plan(operator, "2027-03-03", 100, btu_per_kwh: 10_000)
    _ = order(scheduler, mar_2, "timely", 21_500)
    order_and_confirm(scheduler, "2027-03-03", "timely", 24_000)
    move_to("2027-03-03T09:00")
    report = get_report(scheduler)
    expect report.orders()[0].order.pipeline_dth == 24_500
  })
}

test "a day with no plan is never taken for a day with no burn" {
  with_planned_run((operator, scheduler) => {
    for day in [mar_2, "2027-03-03"] { order_and_confirm(scheduler, day, "timely", 24_000) }
    enter_plan(operator, "2027-03-04", 100, btu_per_kwh: 10_000)
    report = get_report(scheduler)
    expect report.days.size == 3 and report.recommendations == []

    move_to("2027-03-04T09:00")
    refused = scheduler.get("/recommendations")
    expect refused.text_at("code") == "burn_unknown" and refused.text_at("day") == "2027-03-03"
  })
}

test "a cycle that closes a week ahead gets its recommendation in time" {
  with_station((operator, scheduler) => {
    weekly = terms_json.replace(`"day": -1, "at": "13:00"`, `"day": -7, "at": "13:00"`)
    enter_terms(scheduler, "2027-03-08", weekly)
    enter_plan(operator, "2027-02-28", 0)
    for day in 1..=7 { enter_plan(operator, "2027-03-0{day}", 0) }
    enter_plan(operator, "2027-03-08", 100, btu_per_kwh: 10_000)

    // The day only joins the usual seven when its deadline is near.
    move_to("2027-02-28T12:59")
    expect get_report(scheduler).days.size == 7

    move_to("2027-03-01T12:00")
    report = get_report(scheduler)
    expect report.advice() == ["2027-03-08 timely [24000, 0, 0]"]
  })
}

type ClockHour = Int where 0 <= it < 24
type NoticeMinutes = Int where 1 <= it < 24 * 60

// The station is idle until 2027-03-20, which has a single cycle and no gas yet.
fn with_one_deadline(day_start: ClockHour, deadline: CycleTime, scene: fn(TestClient)) {
  with_server(() => {
    (operator, scheduler) = (new_user("olga", "operator"), new_user("sam", "scheduler"))
    starts_at = "{day_start.zero_pad(2)}:00"
    entered = put_contract(scheduler, "2027-03-10", time_zone: "UTC", day_starts_at: starts_at)
    expect entered.status() == 200
    only = Terms {
      ..usual_terms(),
      cycles: [Cycle { name: "only", deadline, flows_from: deadline }],
    }

    enter_terms(scheduler, "2027-03-10", json.encode(only))
    for day in 10..=20 {
      enter_plan(operator, "2027-03-{day}", if day == 20 { 100 } else { 0 }, btu_per_kwh: 10_000)
    }

    scene(scheduler)
  })
}

test "wherever the terms put its deadline, a short day is recommended for the 24 hours before it" (
  day: DayOffset,
  hour: ClockHour,
  day_start: ClockHour,
  notice: NoticeMinutes,
) {
  set_time_limit(5m)
  if day * 24 + hour >= day_start + 24 { return }  // That's after the gas day has ended.

  with_one_deadline(
    day_start,
    CycleTime { day, at: clock_time("{hour.zero_pad(2)}:00") },
    client => {
      deadline = moment("2027-03-20T00:00:00Z") + 1h * (day * 24 + hour)
      for ahead in [24h, 1m * notice] {
        set_clock(deadline - ahead)
        expect get_report(client).orders().any(each => each.day == "2027-03-20")
      }
    },
  )
}

test "a deadline that passes while the database is slow isn't recommended" {
  with_planned_run((_, scheduler) => {
    set_clock(moment("2027-03-01T12:59:59-06:00"))
    set_peer("sql", :slow(300ms))
    report = get_report(scheduler)
    expect Moment.from_ms(checkpoint().at) > moment("2027-03-01T13:00:00-06:00")
    expect report.orders()[0].order.cycle == "evening"
  })
}

type DelayMs = Int where 1 <= it <= 400
type Delays = Int where 0 <= it <= 30

test "however slow the database, a recommended order's deadline is ahead when the reply is sent" (
  delay_ms: DelayMs,
  delays_left: Delays,
  is_day_ahead: Bool,
) {
  set_time_limit(5m)
  with_planned_run((_, scheduler) => {
    closes_at = if is_day_ahead { "2027-03-01T13:00" } else { "2027-03-02T14:30" }
    set_clock(moment("{closes_at}:00-06:00") - 1ms * delay_ms * delays_left)
    set_peer("sql", :slow(1ms * delay_ms))
    report = get_report(scheduler)

    // A scene's call ends 50 to 51 ms after its handler does, whatever the database's delay.
    sent_at = Moment.from_ms(checkpoint().at) - 52ms
    expect report.orders()[0].deadline > sent_at
  })
}

test "a replacement is due by the pending order's deadline, though new terms close its cycle later" {
  with_planned_run((_, scheduler) => {
    placed = order(scheduler, mar_2, "timely", 10_000)
    enter_terms(scheduler, mar_2, terms_json.replace("13:00", "15:00"))

    report = get_report(scheduler)
    expect report.orders()[0].deadline == moment(placed.text_at("deadline"))
  })
}

// These are after the scene begins, and before the evening cycle closes.
type TimelyHour = Int where 4 <= it < 18
type Standing = no_order | pending | confirmed

fn close_timely_at(scheduler: TestClient, hour: TimelyHour) {
  moved = terms_json.replace("13:00", "{hour.zero_pad(2)}:00")
  enter_terms(scheduler, mar_2, moved)
}

test "a recommended order is taken until the deadline that's shown, and no longer" (
  old_hour: TimelyHour,
  new_hour: TimelyHour,
  standing: Standing,
  is_late: Bool,
) {
  set_time_limit(5m)
  with_planned_run((_, scheduler) => {
    close_timely_at(scheduler, old_hour)
    match standing {
      :no_order => {}
      :pending => expect order(scheduler, mar_2, "timely", 10_000).status() == 201
      :confirmed => order_and_confirm(scheduler, mar_2, "timely", 10_000)
    }

    close_timely_at(scheduler, new_hour)
    report = get_report(scheduler)
    shown = report.orders()[0].deadline
    expect offered_deadline(scheduler, mar_2) == shown

    set_clock(shown - if is_late { 0s } else { 1s })
    expect report.orders()[0].post(scheduler).status() == if is_late { 409 } else { 201 }
  })
}

// ## Injections

test "after a trip, the surplus goes into storage" {
  with_injecting_station(0, (operator, scheduler) => {
    _ = enter_capacity(scheduler, 20_000)
    run_and_trip(operator, scheduler, days: 7)
    report = get_report(scheduler)
    expect report.projected.total_usd == 211_960
    expect report.recommendations[0].with_change
      == cost(penalties_usd: 0, fees_usd: 8_390, total_usd: 8_390)
    expect report.recommendations[0].saving_usd == 203_570
    expect report.advice() == ["2040-01-16 id3 [18820, 0, 10000]"]
    report.follow(scheduler)

    after = get_report(scheduler)
    expect after.projected.total_usd == 8_390
    expect after.recommendations == []
  })
}

test "an injection takes no more than the room that's left" {
  with_injecting_station(0, (operator, scheduler) => {
    _ = add_storage(scheduler, 50_000)
    _ = enter_capacity(scheduler, 54_000)
    run_and_trip(operator, scheduler, days: 1)
    report = get_report(scheduler)
    expect report.projected.total_usd == 72_760
    expect report.recommendations[0].with_change
      == cost(penalties_usd: 14_560, fees_usd: 8_100, total_usd: 22_660)
    expect is_refused(order(scheduler, jan_16, "id3", 18_200, 0, 4_001), "storage_full")
    expect is_refused(order(scheduler, jan_16, "id3", 18_200, 0, 10_001), "over_limit")
    expect report.advice() == ["2040-01-16 id3 [18200, 0, 4000]"]
    report.follow(scheduler)
  })
}

test "an older surplus is stored over two days, which share the room" {
  with_injecting_station(30_000, (operator, scheduler) => {
    _ = enter_capacity(scheduler, 15_000)
    for day in 16..=22 { enter_plan(operator, "2040-01-{day}", 0) }
    report = get_report(scheduler)
    expect report.projected.total_usd == 196_000
    expect report.recommendations[0].saving_usd == 49_000
    expect report.recommendations[1].saving_usd == 19_500
    expect report.recommendations[1].with_earlier_changes.total_usd == 127_500
    expect report.advice() == ["2040-01-16 timely [0, 0, 10000]", "2040-01-17 timely [0, 0, 5000]"]
    report.follow(scheduler)
  })
}

test "under terms with no injection, a trip's surplus is worked off over the next days" {
  with_readme_station((operator, scheduler) => {
    _ = enter_capacity(scheduler, 20_000)
    run_and_trip(operator, scheduler, days: 7)
    report = get_report(scheduler)
    expect report.recommendations[2].with_earlier_changes.total_usd == 44_820
    expect is_refused(order(scheduler, jan_16, "id3", 18_200, 0, 1), "over_limit")
    expect report.advice() == [
      "2040-01-16 id3 [18200, 0, 0]",
      "2040-01-17 evening [27480, 0, 0]",
      "2040-01-18 timely [31920, 0, 0]",
    ]
    report.follow(scheduler)
  })
}

// ## Stock

// Storage is empty, and only the 16th has a plan, which burns 33,600 Dth.
fn with_room_for_stock(scene: fn(TestClient, TestClient)) {
  with_injecting_station(0, (operator, scheduler) => {
    expect enter_capacity(scheduler, 50_000).status() == 200
    enter_plan(operator, jan_16)
    scene(operator, scheduler)
  })
}

// Orders the day's burn, and 5,000 Dth more to inject.
fn order_stock(scheduler: TestClient, stock: Int = 5_000) -> Reply {
  order(scheduler, jan_16, "timely", 38_600, 0, 5_000, stock)
}

fn order_and_confirm_stock(scheduler: TestClient, stock: Int = 5_000) {
  expect confirm(scheduler, order_stock(scheduler, stock), 38_600, 0, 5_000).status() == 200
}

test "an injection that's meant as stock is left alone, though it has a fee" {
  with_room_for_stock((_, scheduler) => {
    placed = order_stock(scheduler)
    for is_confirmed in [false, true] {
      reply = if is_confirmed { confirm(scheduler, placed, 38_600, 0, 5_000) } else { placed }
      expect reply.int_at("stock_dth") == 5_000
      expect scheduler.get("/days/{jan_16}/orders").int_at("orders.0.stock_dth") == 5_000
      expect_no_advice(scheduler, projected_usd: 500)
      expect scheduler.get("/storage").int_at("room_dth") == 45_000
    }

    expect scheduler.get("/imbalance").int_at("days.0.closing_dth") == 0
  })
}

test "only the injection beyond the stock is canceled" {
  with_room_for_stock((_, scheduler) => {
    expect order_stock(scheduler, 0).int_at("stock_dth") == 0
    without = get_report(scheduler)
    expect without.advice() == ["2040-01-16 timely [33600, 0, 0]"]
    expect without.recommendations[0].saving_usd == 500

    _ = order_stock(scheduler, 3_000)
    report = get_report(scheduler)
    expect report.advice() == ["2040-01-16 timely [36600, 0, 3000] with stock 3000"]
    expect report.recommendations[0].saving_usd == 200
    report.follow(scheduler)
    expect_no_advice(scheduler, projected_usd: 300)
  })
}

test "a higher burn is met from the pipeline, and not from the stock" {
  with_room_for_stock((operator, scheduler) => {
    // A withdrawal would be cheaper in id1, but the hours that inject the stock can't make one.
    _ = add_storage(scheduler, each(0, 10_000))
    order_and_confirm_stock(scheduler)
    enter_plan(operator, jan_16, 250)
    report = get_report(scheduler)
    expect report.projected.total_usd == 32_300
    expect report.advice() == ["2040-01-16 timely [47000, 0, 5000] with stock 5000"]
    expect report.recommendations[0].saving_usd == 31_800

    move_to("2040-01-16T09:00")
    later = get_report(scheduler)
    expect later.advice() == ["2040-01-16 id1 [45000, 0, 5000] with stock 5000"]
    expect later.recommendations[0].with_change
      == cost(penalties_usd: 0, fees_usd: 3_700, total_usd: 3_700)
    later.follow(scheduler)
  })
}

test "the stock is what the pipeline left of it" {
  with_room_for_stock((operator, scheduler) => {
    expect confirm(scheduler, order_stock(scheduler), 35_600, 0, 2_000).int_at("stock_dth") == 5_000
    expect_no_advice(scheduler, projected_usd: 200)

    enter_plan(operator, jan_16, 250)
    report = get_report(scheduler)
    expect report.advice() == ["2040-01-16 timely [44000, 0, 2000] with stock 2000"]
    expect report.recommendations[0].saving_usd == 31_800
  })
}

test "after a trip, the surplus is injected on top of the stock" {
  with_room_for_stock((operator, scheduler) => {
    order_and_confirm_stock(scheduler)
    trip(operator)
    report = get_report(scheduler)
    expect report.projected.total_usd == 73_260
    expect report.advice() == ["2040-01-16 id3 [20912, 0, 10000] with stock 5000"]
    expect report.recommendations[0].with_change
      == cost(penalties_usd: 4_696, fees_usd: 9_844, total_usd: 14_540)
  })
}

test "a later order may give up the stock, and a refusal doesn't bring it back" {
  with_room_for_stock((_, scheduler) => {
    order_and_confirm_stock(scheduler)
    expect scheduler.get("/days/{jan_16}/orders").int_at("next.least.injection_dth") == 0
    placed = order(scheduler, jan_16, "timely", 33_600)
    expect placed.status() == 201
    expect_no_advice(scheduler, projected_usd: 0)

    expect confirm(scheduler, placed, 38_600, 0, 5_000).status() == 200
    expect get_report(scheduler).advice() == ["2040-01-16 timely [33600, 0, 0]"]
  })
}

test "once its stock will have flowed, a day may turn to withdrawing" {
  with_room_for_stock((operator, scheduler) => {
    // By id1's first hour, 1,045 Dth will have been injected.
    (stock, gas) = each((1_045, "[38600, 2445, 1045]"), (1_046, "[41046, 0, 1046]"))
    _ = add_storage(scheduler, 10_000)
    order_and_confirm_stock(scheduler, stock)
    enter_plan(operator, jan_16, 250)
    move_to("2040-01-16T09:00")
    report = get_report(scheduler)
    expect report.advice() == ["2040-01-16 id1 {gas} with stock {stock}"]
    report.follow(scheduler)
  })
}

fn limit_injections(scheduler: TestClient, dth: Int) {
  lowered = Terms { ..injecting_terms(), max_injection_dth: dth }
  enter_terms(scheduler, jan_16, json.encode(lowered))
}

test "a day whose stock is over a lowered limit is left as it is, and costs the same" {
  with_room_for_stock((_, scheduler) => {
    order_and_confirm_stock(scheduler)
    move_to("2040-01-16T09:00")
    expect order(scheduler, jan_16, "id1", 39_600, 0, 5_000, stock: 4_000).status() == 201

    // Half of this is the intraday fee, which the scheduler can still avoid.
    limit_injections(scheduler, each(0, 3_999))
    expect_no_advice(scheduler, projected_usd: 1_000)

    limit_injections(scheduler, 4_000)
    report = get_report(scheduler)
    expect report.projected.total_usd == 1_000
    expect report.advice() == ["2040-01-16 id1 [38600, 0, 4000] with stock 4000"]
    report.follow(scheduler)
  })
}

// ## Days that wait for a confirmation

test "a day whose order is past its deadline is listed as waiting, until that's confirmed" {
  with_readme_station((operator, scheduler) => {
    enter_plan(operator, jan_16)
    placed = order(scheduler, jan_16, "timely", 33_600)
    enter_plan(operator, jan_16, 250)

    move_to("2040-01-15T12:59")
    in_time = get_report(scheduler)
    expect in_time.advice() == ["2040-01-16 timely [42000, 0, 0]"]
    expect in_time.recommendations[0].saving_usd == 31_800

    move_to("2040-01-15T13:00")
    stuck = scheduler.get("/recommendations")
    expect stuck.json_at("recommendations") == "[]"
    expect stuck.json_at("waiting")
      == `[{"day":"2040-01-16","order_id":1,"next_deadline":"2040-01-16T00:00:00.000Z"}]`

    expect confirm(scheduler, placed, 33_600).status() == 200
    answered = get_report(scheduler)
    expect answered.advice() == ["2040-01-16 evening [42000, 0, 0]"]
    expect answered.recommendations[0].saving_usd == 31_800
    expect in_time.waiting == [] and answered.waiting == []
  })
}

test "waiting days are listed earliest first, and a past one has no deadline" {
  with_readme_station((operator, scheduler) => {
    for day in [jan_17, jan_16] {
      enter_plan(operator, day)
      expect order(scheduler, day, "timely", 33_600).status() == 201
    }

    move_to("2040-01-17T09:30")
    shown = scheduler.get("/recommendations")
    expect shown.int_at("waiting.size") == 2
    expect shown.json_at("waiting.0") == `{"day":"2040-01-16","order_id":2}`
    expect shown.json_at("waiting.1")
      == `{"day":"2040-01-17","order_id":1,"next_deadline":"2040-01-17T16:00:00.000Z"}`
  })
}

type NewTerms = same | closes_earlier | closes_later | renames_it | flows_too_late

// Each changes the timely cycle. The last leaves no cycle with an hour of the day to flow in.
fn NewTerms.json(self) -> Text {
  match self {
    :same => terms_json
    :closes_earlier => terms_json.replace("13:00", "11:00")
    :closes_later => terms_json.replace("13:00", "15:00")
    :renames_it => terms_json.replace("timely", "early")
    :flows_too_late => terms_json.replace(`"flows_from": {"day": 0`, `"flows_from": {"day": 1`)
  }
}

data DrawnOrder { is_pending: Bool, then: NewTerms }
type HoursOn = Int where 0 <= it <= 72

// This finds which days wait by trying to replace each order, and their deadlines by confirming it.
test "a report lists just the orders that can't be replaced, with the deadlines that then open" (
  drawn: [DrawnOrder; 3],
  hours: HoursOn,
  is_minute_short: Bool,
) {
  set_time_limit(5m)
  with_planned_run((operator, scheduler) => {
    for day in ["2027-03-03", "2027-03-04"] { enter_plan(operator, day, 100, btu_per_kwh: 10_000) }

    // The last has no plan, and is far beyond the outlook.
    days = [mar_2, "2027-03-03", "2027-06-01"]
    var placed = List<Reply>()
    for at, day in reverse days {
      placed.insert(0, order(scheduler, day, "timely", 10_000))
      if not drawn[at].is_pending { expect confirm(scheduler, placed[0], 10_000).status() == 200 }
      enter_terms(scheduler, day, drawn[at].then.json())
    }

    set_clock(
      moment("2027-03-01T10:00:00-06:00") + 1h * hours - if is_minute_short { 1m } else { 0m }
    )
    report = get_report(scheduler)

    var waiting = List<reports.WaitingDay>()
    for at, day in days {
      cycles = json.decode<Terms>(drawn[at].then.json()).cycles
      if not drawn[at].is_pending
          or cycles.any(cycle => order(scheduler, day, cycle.name, 10_000).status() == 201) {
        continue
      }

      expect confirm(scheduler, placed[at], 10_000).status() == 200
      waiting.push(reports.WaitingDay {
        day,
        order_id: placed[at].int_at("id"),
        next_deadline: offered_deadline(scheduler, day),
      })
    }

    expect report.waiting == waiting
  })
}

// The most is enough for a whole report, so that some are sent before the deadline.
type MoreDelays = Int where 0 <= it <= 90

// Nothing is recommended here, so only the pending order can make the report stale.
test "however slow the database, a report's waiting days are right when the reply is sent" (
  delay_ms: DelayMs,
  delays_left: MoreDelays,
  is_evening: Bool,
) {
  set_time_limit(5m)
  with_planned_run((_, scheduler) => {
    expect order(scheduler, mar_2, "timely", 24_000).status() == 201
    closes_at =
      moment(if is_evening { "2027-03-01T18:00:00-06:00" } else { "2027-03-01T13:00:00-06:00" })
    set_clock(closes_at - 1ms * delay_ms * delays_left)
    set_peer("sql", :slow(1ms * delay_ms))
    report = get_report(scheduler)

    sent_at = Moment.from_ms(checkpoint().at) - 52ms
    if report.waiting.first() is some(listed) {
      expect listed.next_deadline is some(deadline) and sent_at < deadline
    } else {
      expect sent_at < moment("2027-03-01T13:00:00-06:00")
    }
  })
}

// ## New terms that move a pending order's flow

// Has the timely and evening cycles flow from that hour of the clock. The day begins at 9.
fn flow_from(scheduler: TestClient, hour: Int) {
  moved = terms_json.replace("09:00", "{hour.zero_pad(2)}:00")
  enter_terms(scheduler, jan_16, moved)
}

test "a pending order that flows from the first hour has no fee, though its cycle is moved later" {
  with_readme_station((operator, scheduler) => {
    enter_plan(operator, jan_16)
    expect order(scheduler, jan_16, "timely", 33_600).status() == 201
    flow_from(scheduler, 10)
    expect_no_advice(scheduler, projected_usd: 0)

    enter_plan(operator, jan_16, 220)
    expect_no_advice(scheduler, projected_usd: 7_104)
    expect get_report(scheduler).projected.fees_usd == 0

    enter_plan(operator, jan_16, 250)
    report = get_report(scheduler)
    expect report.projected.total_usd == 31_800
    expect report.advice() == ["2040-01-16 timely [40000, 0, 0]"]
    expect report.recommendations[0].saving_usd == 11_800
    expect report.recommendations[0].with_change.fees_usd == 20_000
  })
}

test "a pending order that flows late is placed again, once its cycle flows from the first hour" {
  with_readme_station((operator, scheduler) => {
    flow_from(scheduler, 10)
    enter_plan(operator, jan_16)
    expect order(scheduler, jan_16, "timely", 33_600).status() == 201
    flow_from(scheduler, 9)

    report = get_report(scheduler)
    expect report.projected == cost(penalties_usd: 0, fees_usd: 16_800, total_usd: 16_800)
    expect report.advice() == ["2040-01-16 timely [33600, 0, 0]"]
    expect report.recommendations[0].saving_usd == 16_800
    expect report.orders()[0].post(scheduler).text_at("flows_from") == "2040-01-16T15:00:00.000Z"
    expect_no_advice(scheduler, projected_usd: 0)
  })
}

// The intraday fee on the 16th's pending order, from nothing but that day's list of orders.
fn pending_fee(scheduler: TestClient) -> Usd {
  listed = scheduler.get("/days/{jan_16}/orders")
  latest = "orders.{listed.int_at("orders.size") - 1}"
  if listed.text_at("{latest}.flows_from") == listed.text_at("starts_at") { return 0 }
  changed = listed.int_at("{latest}.pipeline_dth") - listed.int_at("confirmed.pipeline_dth")
  usual_terms().intraday_usd_per_dth * changed.abs()
}

type FlowHour = Int where 8 <= it <= 11
type HourlyMwh = Int where 30 <= it <= 350  // Its gas can be ordered from any of those hours.

test "wherever new terms move the flow, each order's fee goes by the hour that it flows from" (
  old_hour: FlowHour,
  new_hour: FlowHour,
  confirmed_for: HourlyMwh?,
  pending_for: HourlyMwh,
  planned: HourlyMwh?,
) {
  set_time_limit(5m)
  with_readme_station((operator, scheduler) => {
    enter_plan(operator, jan_16, planned else pending_for)
    if confirmed_for is some(mwh) { order_and_confirm(scheduler, jan_16, "timely", 168 * mwh) }
    flow_from(scheduler, old_hour)
    expect order(scheduler, jan_16, "timely", 168 * pending_for).status() == 201
    flow_from(scheduler, new_hour)

    report = get_report(scheduler)
    expect report.projected.fees_usd == pending_fee(scheduler)
    if report.recommendations.size > 0 {
      report.follow(scheduler)
      expect report.recommendations[0].with_change.fees_usd == pending_fee(scheduler)
    } else {
      before = pending_fee(scheduler)
      expect order(scheduler, jan_16, "timely", 168 * pending_for).status() == 201
      expect pending_fee(scheduler) >= before
    }
  })
}

// ## Days that get no advice

// The day is in January 2040, and so is the deadline, such as 17T13:00.
fn listed_as(day: Int, reason: Str, deadline: Str) -> reports.UnadvisedDay {
  reports.UnadvisedDay {
    day: "2040-01-{day}",
    reason,
    next_deadline: moment("2040-01-{deadline}:00-06:00"),
  }
}

fn unplanned(days: [Int]) -> List<reports.UnadvisedDay> {
  days.map(day => listed_as(day, "burn_unknown", "{day - 1}T13:00"))
}

test "an unplanned day is listed as unadvised, and so are the days that it hides" {
  with_readme_station((operator, scheduler) => {
    for day in [jan_16, "2040-01-18"] { enter_plan(operator, day) }
    order_and_confirm(scheduler, jan_16, "timely", 33_600)
    move_to("2040-01-17T08:00")
    expect_no_advice(scheduler, projected_usd: 0)
    hidden = get_report(scheduler)
    expect hidden.days == ["2040-01-16"]
    expect hidden.unadvised
      == [
        listed_as(17, "burn_unknown", "17T10:00"),
        listed_as(18, "earlier_burn_unknown", "17T13:00"),
      ] + unplanned([19, 20, 21, 22])

    enter_plan(operator, jan_17, 0)
    report = get_report(scheduler)
    expect report.recommendations[0].saving_usd == 158_640
    expect report.unadvised == unplanned([19, 20, 21, 22])
    expect report.advice() == ["2040-01-18 timely [33600, 0, 0]"]
    report.follow(scheduler)

    for day in 19..=22 { enter_plan(operator, "2040-01-{day}") }
    expect get_report(scheduler).unadvised == []
  })
}

// This finds the days that a report would cover by planning them all, and asking again.
test "whichever days are unplanned, a report lists just those that it would otherwise cover" (
  seed: u32,
) {
  set_time_limit(5m)
  with_readme_station((operator, scheduler) => {
    var rng = random.new(seed)
    dates = List.filled_by(12, at => "2040-01-{16 + at}")
    planned = dates.filter(day => day <= jan_17 or rng.below(5) > 0)
    for day in planned { enter_plan(operator, day) }

    // A weekly deadline stretches the report, and a pending order may leave its day no cycle.
    weekly = terms_json.replace(`"day": -1, "at": "13:00"`, `"day": -7, "at": "13:00"`)
    enter_terms(scheduler, dates[6 + rng.below(4)], weekly)
    expect order(scheduler, dates[rng.below(9)], "timely", 33_600).status() == 201
    set_clock(moment("2040-01-15T09:30:00-06:00") + 1h * rng.below(72))
    report = get_report(scheduler)

    for day in dates { enter_plan(operator, day) }
    in_full = get_report(scheduler)
    expect in_full.unadvised == []
    expect in_full.waiting == report.waiting
    left_out = in_full.days.filter(day => not report.days.has(day))
    expect report.unadvised == left_out.map(day => reports.UnadvisedDay {
      day,
      reason: if planned.has(day) { "earlier_burn_unknown" } else { "burn_unknown" },
      next_deadline: offered_deadline(scheduler, day),
    })
  })
}

test "an unplanned day that's waiting is in both lists, and is offered no deadline" {
  with_readme_station((operator, scheduler) => {
    enter_plan(operator, jan_16)
    expect order(scheduler, jan_17, "timely", 33_600).status() == 201
    move_to("2040-01-16T13:00")
    shown = scheduler.get("/recommendations")
    expect shown.text_at("waiting.0.day") == jan_17
    expect shown.json_at("unadvised.0") == `{"day":"2040-01-17","reason":"burn_unknown"}`
  })
}

test "no date after the last gas day is listed" {
  with_readme_station((operator, scheduler) => {
    expect put_contract(scheduler, first_day: "2099-12-30").status() == 200
    enter_plan(operator, "2099-12-30")
    expect get_report(scheduler).unadvised.map(each => each.day) == ["2099-12-31"]
  })
}

// Nothing is recommended or pending here, so only the unplanned day can make the report stale.
test "an unadvised day isn't given a deadline that passes while the database is slow" {
  with_readme_station((operator, scheduler) => {
    enter_plan(operator, jan_16, 0)
    set_clock(moment("2040-01-16T12:59:59-06:00"))
    set_peer("sql", :slow(100ms))
    expect get_report(scheduler).unadvised[0] == listed_as(17, "burn_unknown", "16T18:00")
  })
}

test "a day whose stock is over a lowered limit is listed as unadvised" {
  with_injecting_station(0, (operator, scheduler) => {
    enter_plan(operator, jan_16, 250)
    order_and_confirm_stock(scheduler)
    limit_injections(scheduler, 4_999)
    expect_no_advice(scheduler, projected_usd: 32_300)
    later_days = unplanned([17, 18, 19, 20, 21, 22])
    expect get_report(scheduler).unadvised
      == [listed_as(16, "stock_over_limit", "15T13:00")] + later_days

    limit_injections(scheduler, 5_000)
    report = get_report(scheduler)
    expect report.unadvised == later_days
    expect report.advice() == ["2040-01-16 timely [47000, 0, 5000] with stock 5000"]
    expect report.recommendations[0].saving_usd == 31_800
  })
}

// This finds whether any order would keep the stock by placing the smallest one that does.
test "a day is listed for its stock just when it's offered a cycle, and no order would keep that" (
  seed: u32,
) {
  set_time_limit(5m)
  with_room_for_stock((_, scheduler) => {
    // By id1's first hour, 1,045 Dth of a confirmed order will have been injected.
    var rng = random.new(seed)
    stock = [1_045, 1_046, 1 + rng.below(5_000)][rng.below(3)]
    placed = order_stock(scheduler, stock)
    if rng.below(3) > 0 {
      expect confirm(scheduler, placed, 38_600, 0, 5_000).status() == 200
    }

    limit_injections(scheduler, [0, stock - 1, stock][rng.below(3)])
    set_clock(moment("2040-01-15T09:30:00-06:00") + 1h * rng.below(38))
    listed = get_report(scheduler).unadvised.filter(each => each.day == jan_16)

    next_deadline = offered_deadline(scheduler, jan_16) else {
      expect listed == []
      return
    }

    offered = scheduler.get("/days/{jan_16}/orders")
    least = json.decode<Supply>(offered.json_at("next.least"))
    (cycle, injection) = (offered.text_at("next.cycle"), max(least.injection_dth, stock))
    tried = order(scheduler, jan_16, cycle, least.pipeline_dth, 0, injection, stock)
    if is_refused(tried, "over_limit") {
      expect listed
        == [reports.UnadvisedDay { day: jan_16, reason: "stock_over_limit", next_deadline }]
    } else {
      expect tried.status() == 201 and listed == []
    }
  })
}

// ## Orders that needn't change

// The 16th and the 17th are planned, but only the 16th has an order.
fn with_one_day_ordered(dth: Int, scene: fn(TestClient, reports.Report)) {
  with_readme_station((operator, scheduler) => {
    for day in [jan_16, jan_17] { enter_plan(operator, day) }
    order_and_confirm(scheduler, jan_16, "timely", dth)
    scene(scheduler, get_report(scheduler))
  })
}

test "an order within its tolerances is left alone, and the next day's makes up for it" {
  with_one_day_ordered(32_600, (scheduler, report) => {
    expect report.advice() == ["2040-01-17 timely [34600, 0, 0]"]
    report.follow(scheduler)
    expect report.recommendations[0].saving_usd == 161_640
    expect_no_advice(scheduler, projected_usd: 0)
  })
}

test "an order beyond its tolerances is revised too" {
  with_one_day_ordered(30_000, (scheduler, report) => {
    expect report.advice() == ["2040-01-16 timely [33600, 0, 0]", "2040-01-17 timely [33600, 0, 0]"]
    report.follow(scheduler)
    expect report.recommendations[0].saving_usd == 19_440
    expect report.recommendations[1].saving_usd == 164_640
    expect_no_advice(scheduler, projected_usd: 0)
  })
}

// ## A clock that's set back into a settled day

test "a settled day counts by its settlement, and takes no order, once the clock is set back" {
  with_readme_station((operator, scheduler) => {
    for (day, dth) in [(jan_16, 30_000), (jan_17, 33_600)] {
      enter_plan(operator, day)
      order_and_confirm(scheduler, day, "timely", dth)
    }

    move_to("2040-01-17T09:30")
    expect settle(scheduler, jan_16, 33_600).status() == 200
    move_to("2040-01-16T18:30")
    expect_no_advice(scheduler, projected_usd: 0)
    expect offered_deadline(scheduler, jan_16) is none
    expect is_refused(order(scheduler, jan_16, "id3", 31_920), "deadline_passed")
  })
}

test "however far back the clock is set, a settled day costs and answers as it did once it ended" (
  seed: u32,
) {
  set_time_limit(5m)
  with_readme_station((operator, scheduler) => {
    // An order is refused in other words if its cycle only closes after the day's end.
    var rng = random.new(seed)
    next_noon = CycleTime { day: 1, at: clock_time("12:00") }
    cycles =
      usual_terms().cycles + [Cycle { name: "late", deadline: next_noon, flows_from: next_noon }]
    day_terms = Terms { ..injecting_terms(), cycles }
    enter_terms(scheduler, jan_16, json.encode(day_terms))
    _ = add_storage(scheduler, 10_000)
    enter_plan(operator, jan_16)
    if rng.below(3) > 0 {
      order_and_confirm(scheduler, jan_16, "timely", rng.below(60_000), rng.below(10_000))
    }

    move_to("2040-01-17T09:00")
    (withdrawn, injected) = (rng.below(10_000), rng.below(10_000))
    expect settle(scheduler, jan_16, rng.below(60_000), withdrawn, injected).status() == 200
    penalty = scheduler.get("/imbalance?from={jan_16}").json_at("days.0.penalty_usd")
    fees = day_terms.storage_usd_per_dth * withdrawn + day_terms.injection_usd_per_dth * injected
    once_ended = try_every_cycle(scheduler, cycles)

    set_clock(moment("2040-01-17T08:59:00-06:00") - 1m * rng.below(48 * 60))
    report = get_report(scheduler)
    expect report.projected.penalties_usd == json.decode<Usd>(penalty)
    expect report.projected.fees_usd == fees
    expect report.recommendations == []
    expect try_every_cycle(scheduler, cycles) == once_ended
  })
}

// Returns the replies to an order in each cycle and in an unknown one, and then the list of orders.
fn try_every_cycle(scheduler: TestClient, cycles: [Cycle]) -> List<Text> {
  var replies = cycles.map(cycle => order(scheduler, jan_16, cycle.name, 60_000, 10_000))
  replies.push(order(scheduler, jan_16, "unknown", 0))
  replies.push(scheduler.get("/days/{jan_16}/orders"))
  replies.map(reply => "{reply.status()} {reply.body}")
}

// A pending order's intraday fee, after new terms have moved the hour from which its cycle flows.
import keys
import server/scenarios { TestClient }
import ../../core/samples { terms_json, usual_terms }
import ../../core/units { Usd }
import ../../reports { Cost, expect_no_advice, get_report }
import ../../scenes {
  enter_plan, enter_terms, fake_keys, jan_16, order, order_and_confirm, with_readme_station,
}

with scenarios
with Keys, keys.KeyChecks = fake_keys()

// Has the timely and evening cycles flow from that hour of the clock. The day begins at 9.
fn flow_from(scheduler: TestClient, hour: Int) {
  moved = terms_json.replace("09:00", "{hour.zero_pad(2)}:00")
  enter_terms(scheduler, jan_16, moved)
}

// The intraday fee on the 16th's pending order, from nothing but that day's list of orders.
fn pending_fee(scheduler: TestClient) -> Usd {
  listed = scheduler.get("/days/{jan_16}/orders")
  latest = "orders.{listed.int_at("orders.size") - 1}"
  if listed.text_at("{latest}.flows_from") == listed.text_at("starts_at") { return 0 }
  changed = listed.int_at("{latest}.pipeline_dth") - listed.int_at("confirmed.pipeline_dth")
  usual_terms().intraday_usd_per_dth * changed.abs()
}

type FlowHour = Int where 8 <= it <= 11
type HourlyMwh = Int where 30 <= it <= 350  // Its gas can be ordered from any of those hours.

test "a pending order that flows from the first hour has no fee, though its cycle is moved later" {
  with_readme_station((operator, scheduler) => {
    enter_plan(operator, jan_16)
    expect order(scheduler, jan_16, "timely", 33_600).status() == 201
    flow_from(scheduler, 10)
    expect_no_advice(scheduler, projected_usd: 0)

    enter_plan(operator, jan_16, 220)
    expect_no_advice(scheduler, projected_usd: 7_104)
    expect get_report(scheduler).projected.fees_usd == 0

    enter_plan(operator, jan_16, 250)
    report = get_report(scheduler)
    expect report.projected.total_usd == 31_800
    expect report.advice() == ["2040-01-16 timely [40000, 0, 0]"]
    expect report.recommendations[0].saving_usd == 11_800
    expect report.recommendations[0].with_change.fees_usd == 20_000
  })
}

test "a pending order that flows late is placed again, once its cycle flows from the first hour" {
  with_readme_station((operator, scheduler) => {
    flow_from(scheduler, 10)
    enter_plan(operator, jan_16)
    expect order(scheduler, jan_16, "timely", 33_600).status() == 201
    flow_from(scheduler, 9)

    report = get_report(scheduler)
    expect report.projected == Cost { penalties_usd: 0, fees_usd: 16_800, total_usd: 16_800 }
    expect report.advice() == ["2040-01-16 timely [33600, 0, 0]"]
    expect report.recommendations[0].saving_usd == 16_800
    expect report.orders()[0].post(scheduler).text_at("flows_from") == "2040-01-16T15:00:00.000Z"
    expect_no_advice(scheduler, projected_usd: 0)
  })
}

test "a pending order that's placed again for its flow time also aims for balance" {
  with_readme_station((operator, scheduler) => {
    flow_from(scheduler, 10)
    enter_plan(operator, jan_16)
    expect order(scheduler, jan_16, "timely", 33_000).status() == 201
    enter_terms(scheduler, jan_16, terms_json)

    report = get_report(scheduler)
    expect report.projected == Cost { penalties_usd: 0, fees_usd: 16_500, total_usd: 16_500 }
    expect report.advice() == ["2040-01-16 timely [33600, 0, 0]"]
    expect report.recommendations[0].saving_usd == 16_500
  })
}

test "wherever new terms move the flow, each order's fee goes by the hour that it flows from" (
  old_hour: FlowHour,
  new_hour: FlowHour,
  confirmed_for: HourlyMwh?,
  pending_for: HourlyMwh,
  planned: HourlyMwh?,
) {
  set_time_limit(5m)
  with_readme_station((operator, scheduler) => {
    enter_plan(operator, jan_16, planned else pending_for)
    if confirmed_for is some(mwh) { order_and_confirm(scheduler, jan_16, "timely", 168 * mwh) }
    flow_from(scheduler, old_hour)
    expect order(scheduler, jan_16, "timely", 168 * pending_for).status() == 201
    flow_from(scheduler, new_hour)

    report = get_report(scheduler)
    expect report.projected.fees_usd == pending_fee(scheduler)
    if report.recommendations.size > 0 {
      report.follow(scheduler)
      expect report.recommendations[0].with_change.fees_usd == pending_fee(scheduler)
    } else {
      before = pending_fee(scheduler)
      expect order(scheduler, jan_16, "timely", 168 * pending_for).status() == 201
      expect pending_fee(scheduler) >= before
    }
  })
}

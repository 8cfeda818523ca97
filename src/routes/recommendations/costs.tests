// The orders that a report recommends, and what they cost once they're placed.
import json
import keys
import server/scenarios { TestClient }
import ../../core/samples { moment, usual_terms }
import ../../core/terms { Terms }
import ../../reports { Cost, Report, expect_no_advice, get_report }
import ../../scenes {
  add_storage, confirm, enter_heat_content, enter_plan, enter_reading, enter_terms, fake_keys,
  jan_16, jan_17, mar_2, move_to, order, order_and_confirm, put_contract, put_plan,
  with_planned_run, with_readme_station,
}

with scenarios
with Keys, keys.KeyChecks = fake_keys()

// The 16th and the 17th are planned, but only the 16th has an order.
fn with_one_day_ordered(dth: Int, scene: fn(TestClient, Report)) {
  with_readme_station((operator, scheduler) => {
    for day in [jan_16, jan_17] { enter_plan(operator, day) }
    order_and_confirm(scheduler, jan_16, "timely", dth)
    scene(scheduler, get_report(scheduler))
  })
}

// The other tests read a report by its values. This one checks how those are written.
test "a report's orders, times and dollars are written in full" {
  with_planned_run((_, scheduler) => {
    shown = scheduler.get("/recommendations")
    expect shown.json_at("days") == `["2027-02-28","2027-03-01","2027-03-02"]`
    expect shown.json_at("projected")
      == `{"penalties_usd":111600.0000,"fees_usd":0.0000,"total_usd":111600.0000}`
    expect shown.json_at("recommendations.0.saving_usd") == "111600.0000"
    expect shown.json_at("recommendations.0.orders")
      == `[{"day":"2027-03-02","deadline":"2027-03-01T19:00:00.000Z",`
        + `"replaces":{"pipeline_dth":0,"storage_dth":0,"injection_dth":0},"order":`
        + `{"cycle":"timely","pipeline_dth":24000,"storage_dth":0,"injection_dth":0,"stock_dth":0}}]`
  })
}

test "a recommended order can be placed as it is, and then costs what was shown" {
  with_planned_run((_, scheduler) => {
    report = get_report(scheduler)
    expect report.advice() == ["2027-03-02 timely [24000, 0, 0]"]
    expect report.orders()[0].deadline == moment("2027-03-01T19:00:00Z")
    expect report.recommendations[0].without_change.penalties_usd == 111_600
    expect report.recommendations[0].saving_usd == 111_600
    report.follow(scheduler)

    after = get_report(scheduler)
    expect after.projected == report.recommendations[0].with_change
    expect after.recommendations == []
  })
}

test "a short day and a long one are both mended by one report" {
  with_planned_run((operator, scheduler) => {
    for (day, dth) in [(mar_2, 23_600), ("2027-03-03", 43_600), ("2027-03-04", 33_600)] {
      expect put_plan(operator, day, 200).int_at("burn_dth") == 33_600
      order_and_confirm(scheduler, day, "timely", dth)
    }

    report = get_report(scheduler)
    expect report.projected.total_usd == 57_280
    expect report.recommendations.size == 1
    expect report.recommendations[0].with_change.total_usd == 0
    expect report.orders().size == 2
    report.follow(scheduler)
    expect get_report(scheduler).projected.total_usd == 0
  })
}

test "a high reading is covered from storage first, and a cut is made up in the next cycle" {
  with_planned_run((operator, scheduler) => {
    enter_heat_content(scheduler, mar_2, 1_000)
    _ = add_storage(scheduler, 3_000)
    order_and_confirm(scheduler, mar_2, "timely", 24_000)
    move_to("2027-03-02T10:00")
    _ = enter_reading(operator, mar_2, 1, 7_000)

    // The burn is now 30,000, of which 1,500 is tolerated.
    report = get_report(scheduler)
    expect report.advice() == ["2027-03-02 id2 [25500, 3000, 0]"]
    expect report.recommendations[0].without_change.total_usd == 21_000
    expect report.recommendations[0].with_change
      == Cost { penalties_usd: 0, fees_usd: 1_500, total_usd: 1_500 }
    placed = report.orders()[0].post(scheduler)
    expect get_report(scheduler).projected.total_usd == 1_500

    move_to("2027-03-02T17:30")
    expect confirm(scheduler, placed, 24_000, 3_000).status() == 200
    expect get_report(scheduler).advice() == ["2027-03-02 id3 [25500, 3000, 0]"]

    move_to("2027-03-02T19:00")
    too_late = get_report(scheduler)
    expect too_late.recommendations == []
    expect too_late.projected.penalties_usd == 6_000
    expect scheduler.get("/imbalance").json_at("days.0.penalty_usd") == "6000.0000"
  })
}

test "yesterday's unanswered order is counted, and the shortfall that it leaves is made up" {
  with_planned_run((operator, scheduler) => {
    enter_plan(operator, "2027-03-03", 100, btu_per_kwh: 10_000)
    _ = order(scheduler, mar_2, "timely", 21_500)
    order_and_confirm(scheduler, "2027-03-03", "timely", 24_000)
    move_to("2027-03-03T09:00")
    report = get_report(scheduler)
    expect report.orders()[0].order.pipeline_dth == 24_500
  })
}

test "an order within its tolerances is left alone, and the next day's makes up for it" {
  with_one_day_ordered(32_600, (scheduler, report) => {
    expect report.advice() == ["2040-01-17 timely [34600, 0, 0]"]
    report.follow(scheduler)
    expect report.recommendations[0].saving_usd == 161_640
    expect_no_advice(scheduler, projected_usd: 0)
  })
}

test "an order beyond its tolerances is revised too" {
  with_one_day_ordered(30_000, (scheduler, report) => {
    expect report.advice() == ["2040-01-16 timely [33600, 0, 0]", "2040-01-17 timely [33600, 0, 0]"]
    report.follow(scheduler)
    expect report.recommendations[0].saving_usd == 19_440
    expect report.recommendations[1].saving_usd == 164_640
    expect_no_advice(scheduler, projected_usd: 0)
  })
}

test "the advice never gives one day the stored gas that another's pending order holds" {
  with_readme_station((operator, scheduler) => {
    enter_terms(scheduler, jan_16, json.encode(Terms { ..usual_terms(), storage_usd_per_dth: 0 }))
    _ = add_storage(scheduler, 10_000)
    enter_plan(operator, jan_16)
    enter_plan(operator, jan_17, 416)
    expect order(scheduler, jan_16, "timely", 23_600, 10_000).status() == 201
    expect order(scheduler, jan_17, "timely", 60_000).status() == 201

    report = get_report(scheduler)
    expect report.projected.total_usd == 36_452
    expect report.advice() == ["2040-01-16 timely [25600, 10000, 0]"]
    expect report.recommendations[0].with_change.total_usd == 31_092

    // A scheduler can do better, by freeing the gas first.
    expect order(scheduler, jan_16, "timely", 33_600).status() == 201
    expect order(scheduler, jan_17, "timely", 60_000, 9_888).status() == 201
    expect_no_advice(scheduler, projected_usd: 0)
  })
}

test "after a recommendation is skipped, a new report regroups the orders that remain" {
  with_readme_station((operator, scheduler) => {
    expect put_contract(scheduler, first_day: jan_16, opening_imbalance: -5_000).status() == 200
    for (day, mwh, dth) in [
      (jan_16, 200, 33_600),
      (jan_17, 250, 46_000),
      ("2040-01-18", 100, 17_800),
    ] {
      enter_plan(operator, day, mwh)
      order_and_confirm(scheduler, day, "timely", dth)
    }

    report = get_report(scheduler)
    expect report.projected.total_usd == 13_120
    expect report.advice() == [
      "2040-01-16 timely [36600, 0, 0]",
      "2040-01-17 timely [44000, 0, 0]",
      "2040-01-18 timely [16800, 0, 0]",
    ]
    expect report.recommendations.map(each => each.saving_usd) == [5_360, 800, 320]
    expect report.orders()[1].post(scheduler).status() == 201

    again = get_report(scheduler)
    expect again.projected.total_usd == 12_320 and again.recommendations.size == 1
    expect again.advice() == ["2040-01-16 timely [36600, 0, 0]", "2040-01-18 timely [16800, 0, 0]"]
    expect again.recommendations[0].with_change.total_usd == 2_640
  })
}

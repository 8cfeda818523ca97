// Advice for a day whose injection is meant to build up stock.
import json
import keys
import random
import server/scenarios { Reply, TestClient }
import ../../core/samples { injecting_terms, moment }
import ../../core/schedule { Supply }
import ../../core/terms { Terms }
import ../../reports {
  Cost, UnadvisedDay, expect_no_advice, get_report, listed_as, offered_deadline, unplanned,
}
import ../../scenes {
  add_storage, confirm, enter_capacity, enter_plan, enter_terms, fake_keys, is_refused, jan_16,
  jan_17, move_to, order, set_clock, trip, with_injecting_station,
}

with scenarios
with Keys, keys.KeyChecks = fake_keys()

// Storage is empty, and only the 16th has a plan, which burns 33,600 Dth.
fn with_room_for_stock(scene: fn(TestClient, TestClient)) {
  with_injecting_station(0, (operator, scheduler) => {
    expect enter_capacity(scheduler, 50_000).status() == 200
    enter_plan(operator, jan_16)
    scene(operator, scheduler)
  })
}

// Orders the day's burn, and 5,000 Dth more to inject.
fn order_stock(scheduler: TestClient, stock: Int = 5_000) -> Reply {
  order(scheduler, jan_16, "timely", 38_600, 0, 5_000, stock)
}

fn order_and_confirm_stock(scheduler: TestClient, stock: Int = 5_000) {
  expect confirm(scheduler, order_stock(scheduler, stock), 38_600, 0, 5_000).status() == 200
}

fn limit_injections(scheduler: TestClient, dth: Int) {
  lowered = Terms { ..injecting_terms(), max_injection_dth: dth }
  enter_terms(scheduler, jan_16, json.encode(lowered))
}

test "an injection that's meant as stock is left alone, though it has a fee" {
  with_room_for_stock((_, scheduler) => {
    placed = order_stock(scheduler)
    for is_confirmed in [false, true] {
      reply = if is_confirmed { confirm(scheduler, placed, 38_600, 0, 5_000) } else { placed }
      expect reply.int_at("stock_dth") == 5_000
      expect scheduler.get("/days/{jan_16}/orders").int_at("orders.0.stock_dth") == 5_000
      expect_no_advice(scheduler, projected_usd: 500)
      expect scheduler.get("/storage").int_at("room_dth") == 45_000
    }

    expect scheduler.get("/imbalance").int_at("days.0.closing_dth") == 0
  })
}

test "only the injection beyond the stock is canceled" {
  with_room_for_stock((_, scheduler) => {
    expect order_stock(scheduler, 0).int_at("stock_dth") == 0
    without = get_report(scheduler)
    expect without.advice() == ["2040-01-16 timely [33600, 0, 0]"]
    expect without.recommendations[0].saving_usd == 500

    _ = order_stock(scheduler, 3_000)
    report = get_report(scheduler)
    expect report.advice() == ["2040-01-16 timely [36600, 0, 3000] with stock 3000"]
    expect report.recommendations[0].saving_usd == 200
    report.follow(scheduler)
    expect_no_advice(scheduler, projected_usd: 300)
  })
}

test "a higher burn is met from the pipeline, and not from the stock" {
  with_room_for_stock((operator, scheduler) => {
    // A withdrawal would be cheaper in id1, but the hours that inject the stock can't make one.
    _ = add_storage(scheduler, each(0, 10_000))
    order_and_confirm_stock(scheduler)
    enter_plan(operator, jan_16, 250)
    report = get_report(scheduler)
    expect report.projected.total_usd == 32_300
    expect report.advice() == ["2040-01-16 timely [47000, 0, 5000] with stock 5000"]
    expect report.recommendations[0].saving_usd == 31_800

    move_to("2040-01-16T09:00")
    later = get_report(scheduler)
    expect later.advice() == ["2040-01-16 id1 [45000, 0, 5000] with stock 5000"]
    expect later.recommendations[0].with_change
      == Cost { penalties_usd: 0, fees_usd: 3_700, total_usd: 3_700 }
    later.follow(scheduler)
  })
}

test "the stock is what the pipeline left of it" {
  with_room_for_stock((operator, scheduler) => {
    expect confirm(scheduler, order_stock(scheduler), 35_600, 0, 2_000).int_at("stock_dth") == 5_000
    expect_no_advice(scheduler, projected_usd: 200)

    enter_plan(operator, jan_16, 250)
    report = get_report(scheduler)
    expect report.advice() == ["2040-01-16 timely [44000, 0, 2000] with stock 2000"]
    expect report.recommendations[0].saving_usd == 31_800
  })
}

test "after a trip, the surplus is injected on top of the stock" {
  with_room_for_stock((operator, scheduler) => {
    order_and_confirm_stock(scheduler)
    trip(operator)
    report = get_report(scheduler)
    expect report.projected.total_usd == 73_260
    expect report.advice() == ["2040-01-16 id3 [20912, 0, 10000] with stock 5000"]
    expect report.recommendations[0].with_change
      == Cost { penalties_usd: 4_696, fees_usd: 9_844, total_usd: 14_540 }
  })
}

test "a later order may give up the stock, and a refusal doesn't bring it back" {
  with_room_for_stock((_, scheduler) => {
    order_and_confirm_stock(scheduler)
    expect scheduler.get("/days/{jan_16}/orders").int_at("next.least.injection_dth") == 0
    placed = order(scheduler, jan_16, "timely", 33_600)
    expect placed.status() == 201
    expect_no_advice(scheduler, projected_usd: 0)

    expect confirm(scheduler, placed, 38_600, 0, 5_000).status() == 200
    expect get_report(scheduler).advice() == ["2040-01-16 timely [33600, 0, 0]"]
  })
}

test "once its stock will have flowed, a day may turn to withdrawing" {
  with_room_for_stock((operator, scheduler) => {
    // By id1's first hour, 1,045 Dth will have been injected.
    (stock, gas) = each((1_045, "[38600, 2445, 1045]"), (1_046, "[41046, 0, 1046]"))
    _ = add_storage(scheduler, 10_000)
    order_and_confirm_stock(scheduler, stock)
    enter_plan(operator, jan_16, 250)
    move_to("2040-01-16T09:00")
    report = get_report(scheduler)
    expect report.advice() == ["2040-01-16 id1 {gas} with stock {stock}"]
    report.follow(scheduler)
  })
}

test "a day whose stock is over a lowered limit is left as it is, and costs the same" {
  with_room_for_stock((_, scheduler) => {
    order_and_confirm_stock(scheduler)
    move_to("2040-01-16T09:00")
    expect order(scheduler, jan_16, "id1", 39_600, 0, 5_000, stock: 4_000).status() == 201

    // Half of this is the intraday fee, which the scheduler can still avoid.
    limit_injections(scheduler, each(0, 3_999))
    expect_no_advice(scheduler, projected_usd: 1_000)

    limit_injections(scheduler, 4_000)
    report = get_report(scheduler)
    expect report.projected.total_usd == 1_000
    expect report.advice() == ["2040-01-16 id1 [38600, 0, 4000] with stock 4000"]
    report.follow(scheduler)
  })
}

test "a day whose stock is over a lowered limit is listed as unadvised" {
  with_injecting_station(0, (operator, scheduler) => {
    enter_plan(operator, jan_16, 250)
    order_and_confirm_stock(scheduler)
    limit_injections(scheduler, 4_999)
    expect_no_advice(scheduler, projected_usd: 32_300)
    later_days = unplanned([17, 18, 19, 20, 21, 22])
    expect get_report(scheduler).unadvised
      == [listed_as(16, "stock_over_limit", "15T13:00")] + later_days

    limit_injections(scheduler, 5_000)
    report = get_report(scheduler)
    expect report.unadvised == later_days
    expect report.advice() == ["2040-01-16 timely [47000, 0, 5000] with stock 5000"]
    expect report.recommendations[0].saving_usd == 31_800
  })
}

test "the next day makes up for a day whose stock is over a lowered limit" {
  with_injecting_station(0, (operator, scheduler) => {
    enter_plan(operator, jan_16, 250)
    enter_plan(operator, jan_17)
    order_and_confirm_stock(scheduler)
    limit_injections(scheduler, 4_999)

    report = get_report(scheduler)
    expect report.projected.total_usd == 216_140
    expect report.unadvised[0] == listed_as(16, "stock_over_limit", "15T13:00")
    expect report.advice() == ["2040-01-17 timely [40000, 0, 0]"]
    expect report.recommendations[0].saving_usd == 174_400
  })
}

// This finds whether any order would keep the stock by placing the smallest one that does.
test "a day is listed for its stock just when it's offered a cycle, and no order would keep that" (
  seed: u32,
) {
  set_time_limit(5m)
  with_room_for_stock((_, scheduler) => {
    // By id1's first hour, 1,045 Dth of a confirmed order will have been injected.
    var rng = random.new(seed)
    stock = [1_045, 1_046, 1 + rng.below(5_000)][rng.below(3)]
    placed = order_stock(scheduler, stock)
    if rng.below(3) > 0 {
      expect confirm(scheduler, placed, 38_600, 0, 5_000).status() == 200
    }

    limit_injections(scheduler, [0, stock - 1, stock][rng.below(3)])
    set_clock(moment("2040-01-15T09:30:00-06:00") + 1h * rng.below(38))
    listed = get_report(scheduler).unadvised.filter(each => each.day == jan_16)

    next_deadline = offered_deadline(scheduler, jan_16) else {
      expect listed == []
      return
    }

    offered = scheduler.get("/days/{jan_16}/orders")
    least = json.decode<Supply>(offered.json_at("next.least"))
    (cycle, injection) = (offered.text_at("next.cycle"), max(least.injection_dth, stock))
    tried = order(scheduler, jan_16, cycle, least.pipeline_dth, 0, injection, stock)
    if is_refused(tried, "over_limit") {
      expect listed == [UnadvisedDay { day: jan_16, reason: "stock_over_limit", next_deadline }]
    } else {
      expect tried.status() == 201 and listed == []
    }
  })
}

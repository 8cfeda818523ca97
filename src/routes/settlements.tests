import json
import keys
import tasks
import server/scenarios { TestClient }
import ../scenes {
  add_storage, available, confirm, enter_plan, fake_keys, is_refused, jan_16, jan_17, move_to,
  order, order_and_confirm, put_contract, settle, with_readme_station,
}

with scenarios
with Keys, keys.KeyChecks = fake_keys()

fn on_both_days(client: TestClient, field: Str) -> List<Text> {
  statement = client.get("/imbalance?from={jan_16}&days=2")
  [statement.json_at("days.0.{field}"), statement.json_at("days.1.{field}")]
}

test "a settlement mends the books after a mistyped confirmation, and the latest stands" {
  with_readme_station((operator, scheduler) => {
    for day in [jan_16, jan_17] { enter_plan(operator, day) }
    mistyped = order(scheduler, jan_16, "timely", 33_600)
    expect confirm(scheduler, mistyped, 3_360).status() == 200
    order_and_confirm(scheduler, jan_17, "timely", 33_600)

    move_to("2040-01-17T08:59")
    too_early = settle(scheduler, jan_16, 33_600)

    move_to("2040-01-17T09:00")
    expect on_both_days(operator, "closing_dth") == ["-30240", "-30240"]
    expect on_both_days(operator, "penalty_usd") == ["141840.0000", "84720.0000"]
    expect scheduler.get("/recommendations").int_at("recommendations.size") == 1
    orders_before = operator.get("/days/{jan_16}/orders").body

    expect settle(scheduler, jan_16, 33_600).status() == 200
    expect is_refused(too_early, "day_not_over")
    expect on_both_days(operator, "closing_dth") == ["0", "0"]
    expect on_both_days(operator, "penalty_usd") == ["0.0000", "0.0000"]
    expect on_both_days(operator, "settled") == ["true", "false"]
    expect scheduler.get("/recommendations").int_at("recommendations.size") == 0

    orders = operator.get("/days/{jan_16}/orders")
    expect orders.body == orders_before and orders.int_at("confirmed.pipeline_dth") == 3_360
    expect orders.json_at("hourly_pipeline_dth") == json.encode(List.filled(24, 140))
    expect is_refused(confirm(scheduler, mistyped, 33_600), "already_flowed")

    expect settle(scheduler, jan_16, 33_000).status() == 200
    expect on_both_days(operator, "closing_dth") == ["-600", "-600"]
    expect operator.get("/days/{jan_16}/settlement").body
      == `{"pipeline_dth":33000,"storage_dth":0,"injection_dth":0}`
    expect operator.get("/days/{jan_17}/settlement").status() == 404
  })
}

test "a day is settled only once it's over, and then only once its order is answered" {
  with_readme_station((operator, scheduler) => {
    for day in [jan_17, jan_16] {
      enter_plan(operator, day)
      expect order(scheduler, day, "timely", 33_600).status() == 201
    }

    move_to("2040-01-17T09:30")
    expect is_refused(settle(scheduler, jan_16, 33_600), "awaiting_confirmation")
    expect is_refused(settle(scheduler, jan_17, 33_600), "day_not_over")
  })
}

test "a settled day takes its settled gas from storage, and never more than there is" {
  with_readme_station((_, scheduler) => {
    _ = add_storage(scheduler, 5_000)
    order_and_confirm(scheduler, jan_16, "timely", 30_600, 3_000)
    expect available(scheduler) == 2_000

    move_to("2040-01-17T09:00")
    expect settle(scheduler, jan_16, 30_600, 1_000).status() == 200
    expect available(scheduler) == 4_000
    expect is_refused(settle(scheduler, jan_16, 30_600, 5_001), "storage_short")
    expect available(scheduler) == 4_000
    expect settle(scheduler, jan_16, 30_600, 5_000).status() == 200
    expect available(scheduler) == 0
    expect is_refused(add_storage(scheduler, -1), "storage_short")
  })
}

test "a day with no order can be settled beyond the contract's limit, which fixes the calendar" {
  with_readme_station((operator, scheduler) => {
    move_to("2040-01-17T09:00")
    expect settle(operator, jan_16, 70_000).status() == 403
    expect settle(scheduler, "2040-01-15", 70_000).status() == 404
    expect settle(scheduler, jan_16, 70_000).status() == 200
    expect on_both_days(operator, "closing_dth") == ["70000", "70000"]

    expect is_refused(put_contract(scheduler, first_day: jan_17), "calendar_fixed")
  })
}

test "a settlement's figures have the range of an order's" {
  with_readme_station((_, scheduler) => {
    _ = add_storage(scheduler, 20_000_000)
    move_to("2040-01-17T09:00")
    for dth in [-1, 10_000_001] {
      expect settle(scheduler, jan_16, dth, 0).status() == 400
      expect settle(scheduler, jan_16, 0, dth).status() == 400
      expect settle(scheduler, jan_16, 0, 0, dth).status() == 400
    }

    expect settle(scheduler, jan_16, 10_000_000, 10_000_000).status() == 200
    expect on_both_days(scheduler, "closing_dth") == ["20000000", "20000000"]
  })
}

test "when a settlement and an order ask for the last of the gas at once, only one gets it" {
  with_readme_station((_, scheduler) => {
    _ = add_storage(scheduler, 1_000)
    move_to("2040-01-17T09:00")
    statuses = simulate(only: [], () => {
      tasks.map_index(2, i => {
        if i == 0 { return settle(scheduler, jan_16, 0, 700).status() }
        order(scheduler, jan_17, "id1", 0, 600).status()
      })
    })

    expect (statuses == [200, 409] and available(scheduler) == 300)
      or (statuses == [409, 201] and available(scheduler) == 400)
  })
}

test "when a settlement races a move of the first day past it, only one is taken" {
  with_readme_station((_, scheduler) => {
    move_to("2040-01-17T09:00")
    statuses = simulate(only: [], () => {
      tasks.map_index(2, i => {
        if i == 0 { return settle(scheduler, jan_16, 1_000).status() }
        put_contract(scheduler, first_day: jan_17).status()
      })
    })

    is_moved = scheduler.get("/contract").text_at("first_day") == jan_17
    expect statuses == if is_moved { [404, 200] } else { [200, 409] }
  })
}

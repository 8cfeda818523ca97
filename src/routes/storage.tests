import json
import keys
import tasks
import server/scenarios { TestClient }
import ../scenes {
  add_storage, available, confirm, enter_capacity, enter_plan, fake_keys, is_refused, jan_16,
  jan_17, mar_1, mar_2, move_to, new_user, order, order_and_confirm, run_and_trip, settle,
  with_injecting_station, with_server, with_station,
}

with scenarios
with Keys, keys.KeyChecks = fake_keys()

test "neither an order nor an adjustment takes more than storage has" {
  with_station((_, scheduler) => {
    expect add_storage(scheduler, 1_000).int_at("available_dth") == 1_000
    expect order(scheduler, mar_2, "timely", 0, 600).status() == 201
    expect order(scheduler, mar_2, "timely", 0, 1_001).text_at("code") == "storage_short"
    expect order(scheduler, "2027-03-03", "timely", 0, 401).text_at("code") == "storage_short"
    expect add_storage(scheduler, -401).text_at("code") == "storage_short"
    expect available(scheduler) == 400

    expect order(scheduler, mar_2, "timely", 0, 1_000).status() == 201
    expect available(scheduler) == 0
  })
}

test "a smaller withdrawal only frees gas once it's confirmed" {
  with_station((_, scheduler) => {
    _ = add_storage(scheduler, 1_000)
    order_and_confirm(scheduler, mar_2, "timely", 0, 1_000)
    smaller = order(scheduler, mar_2, "timely", 0, 300)
    expect available(scheduler) == 0
    expect confirm(scheduler, smaller, 0, 300).status() == 200
    expect available(scheduler) == 700

    // A correction can't claim the gas back once another day has it.
    order_and_confirm(scheduler, "2027-03-03", "timely", 0, 700)
    expect confirm(scheduler, smaller, 0, 301).text_at("code") == "storage_short"
  })
}

test "when two days ask for the last of the gas at once, only one gets it" {
  with_station((_, scheduler) => {
    _ = add_storage(scheduler, 1_000)
    days = [mar_2, "2027-03-03"]
    statuses = simulate(only: [], () => {
      tasks.map_index(2, i => order(scheduler, days[i], "timely", 0, 600).status())
    })

    expect statuses.sorted() == [201, 409] and available(scheduler) == 400
  })
}

test "a withdrawal is held until its day has ended and has no pending order" {
  with_station((_, scheduler) => {
    expect add_storage(scheduler, 1_000).body == `{"stored_dth":1000,"available_dth":1000}`
    order_and_confirm(scheduler, mar_2, "timely", 0, 600)
    unanswered = order(scheduler, mar_1, "id1", 0, 300)

    move_to("2027-03-03T08:59")
    expect scheduler.get("/storage").body == `{"stored_dth":1000,"available_dth":100}`
    move_to("2027-03-03T09:00")
    expect scheduler.get("/storage").body == `{"stored_dth":400,"available_dth":100}`
    expect confirm(scheduler, unanswered, 0, 250).status() == 200
    expect scheduler.get("/storage").body == `{"stored_dth":150,"available_dth":150}`
  })
}

test "storage can be set up before the contract" {
  with_server(() => {
    scheduler = new_user("sam", "scheduler")
    expect add_storage(scheduler, 1_000).status() == 201 and available(scheduler) == 1_000
  })
}

// ## Injections

test "a day may withdraw and later inject, and its injection is available once it's finished" {
  with_injecting_station(0, (_, scheduler) => {
    expect add_storage(scheduler, 5_000).body == `{"stored_dth":5000,"available_dth":5000}`
    order_and_confirm(scheduler, jan_16, "timely", 31_200, 2_400)

    move_to("2040-01-16T16:00")
    expect is_refused(order(scheduler, jan_16, "id3", 31_200, 1_301, 1_100), "both_ways")
    placed = order(scheduler, jan_16, "id3", 31_200, 1_300, 1_100)
    expect is_refused(confirm(scheduler, placed, 31_200, 2_400, 1_100), "both_ways")
    expect confirm(scheduler, placed, 31_200, 1_300, 1_100).status() == 200

    shown = scheduler.get("/days/{jan_16}/orders")
    expect shown.json_at("hourly_storage_dth")
      == json.encode(List.filled(13, 100) + List.filled(11, 0))
    expect shown.json_at("hourly_injection_dth")
      == json.encode(List.filled(13, 0) + List.filled(11, 100))
    expect available(scheduler) == 3_700

    move_to("2040-01-17T09:00")
    expect available(scheduler) == 4_800
  })
}

test "a clock that's set back past an injection's day gets a refusal, until it catches up" {
  with_injecting_station(0, (operator, scheduler) => {
    for day in [jan_16, jan_17] { enter_plan(operator, day, 0) }
    order_and_confirm(scheduler, jan_16, "timely", 100, 0, 100)
    move_to("2040-01-17T09:00")
    expect order(scheduler, jan_17, "id1", 0, 100).status() == 201

    move_to("2040-01-17T08:59")
    expect is_refused(scheduler.get("/recommendations"), "storage_short")
    move_to("2040-01-17T09:00")
    expect scheduler.get("/recommendations").status() == 200
  })
}

// ## Capacity

// What's stored, what's available, and the room.
fn levels(client: TestClient) -> (Int, Int, Int) {
  shown = client.get("/storage")
  (shown.int_at("stored_dth"), shown.int_at("available_dth"), shown.int_at("room_dth"))
}

fn on_jan_16(client: TestClient, field: Str) -> Text {
  client.get("/imbalance?from={jan_16}").json_at("days.0.{field}")
}

test "a capacity is from 0 to a billion, and its reply shows storage" {
  with_station((_, scheduler) => {
    for dth in [-1, 1_000_000_001] { expect enter_capacity(scheduler, dth).status() == 400 }
    expect enter_capacity(scheduler, 0).int_at("room_dth") == 0
    expect is_refused(add_storage(scheduler, 1), "storage_full")
    expect enter_capacity(scheduler, 1_000_000_000).status() == 200
    expect add_storage(scheduler, 1).int_at("room_dth") == 999_999_999
    expect enter_capacity(scheduler, 5).body
      == `{"stored_dth":1,"available_dth":1,"capacity_dth":5,"room_dth":4}`
  })
}

test "an injection holds room, is stored once its day is finished, and can then be settled" {
  with_injecting_station(0, (operator, scheduler) => {
    _ = enter_capacity(scheduler, 20_000)
    run_and_trip(operator, scheduler, days: 7)
    placed = order(scheduler, jan_16, "id3", 18_820, 0, 10_000)
    expect levels(operator) == (0, 0, 10_000) and on_jan_16(operator, "closing_dth") == "25200"

    expect confirm(scheduler, placed, 18_820, 0, 9_000).status() == 200
    expect on_jan_16(operator, "closing_dth") == "1420"
    expect on_jan_16(operator, "penalty_usd") == "2000.0000"
    expect operator.get("/days/{jan_16}/orders").json_at("hourly_injection_dth")
      == json.encode(List.filled(13, 0) + List.filled(2, 819) + List.filled(9, 818))

    move_to("2040-01-17T08:59")
    expect levels(operator) == (0, 0, 11_000)
    expect is_refused(order(scheduler, jan_17, "id1", 33_600, 1), "storage_short")
    move_to("2040-01-17T09:00")
    expect levels(operator) == (9_000, 9_000, 11_000)
    expect order(scheduler, jan_17, "id1", 24_600, 9_000).status() == 201
    expect levels(operator) == (9_000, 0, 11_000)

    expect is_refused(settle(scheduler, jan_16, 18_820, 0, 8_999), "storage_short")
    expect is_refused(settle(scheduler, jan_16, 18_820, 0, 20_001), "storage_full")
    expect settle(scheduler, jan_16, 18_820, 500, 20_500).status() == 200
    expect on_jan_16(operator, "closing_dth") == "-9580"
    expect levels(operator) == (20_000, 11_000, 0)
    expect is_refused(add_storage(scheduler, 1), "storage_full")
    expect is_refused(enter_capacity(scheduler, 19_999), "storage_full")
  })
}

test "an older surplus is stored, but not while its day has a pending order" {
  with_injecting_station(5_000, (operator, scheduler) => {
    _ = enter_capacity(scheduler, 3_000)
    enter_plan(operator, jan_16, 0)
    order_and_confirm(scheduler, jan_16, "timely", 0, 0, 2_400)
    expect on_jan_16(operator, "closing_dth") == "2600"

    move_to("2040-01-16T16:00")
    expect is_refused(order(scheduler, jan_16, "id3", 0, 0, 1_299), "already_flowed")
    expect is_refused(order(scheduler, jan_16, "id3", 0), "already_flowed")
    smaller = order(scheduler, jan_16, "id3", 0, 0, 1_300)

    move_to("2040-01-17T09:00")
    expect levels(operator) == (0, 0, 600)
    expect confirm(scheduler, smaller, 0, 0, 1_300).status() == 200
    expect levels(operator) == (1_300, 1_300, 1_700)
      and on_jan_16(operator, "closing_dth") == "3700"
  })
}

test "when an order, an adjustment and a capacity ask for the last of the room, only one gets it" {
  with_injecting_station(0, (_, scheduler) => {
    _ = enter_capacity(scheduler, 1_000)
    replies = simulate(only: [], () => {
      tasks.map_index(3, i => match i {
        0 => order(scheduler, jan_16, "timely", 0, 0, 600)
        1 => add_storage(scheduler, 600)
        else => enter_capacity(scheduler, 400)
      })
    })

    expect replies.count(reply => is_refused(reply, "storage_full")) == 2
    expect replies.count(reply => reply.status() < 300) == 1 and levels(scheduler).2 == 400
  })
}

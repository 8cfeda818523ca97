import json
import keys
import tasks
import server/scenarios { TestClient }
import ../scenes {
  add_storage, confirm, enter_readme_plan, fake_keys, is_refused, move_to, new_user, order,
  order_and_confirm, with_injecting_station, with_server, with_station,
}

with scenarios
with Keys, keys.KeyChecks = fake_keys()

fn available(client: TestClient) -> Int { client.get("/storage").int_at("available_dth") }

test "neither an order nor an adjustment takes more than storage has" {
  with_station((_, scheduler) => {
    expect add_storage(scheduler, 1_000).int_at("available_dth") == 1_000
    expect order(scheduler, "2027-03-02", "timely", 0, 600).status() == 201
    expect order(scheduler, "2027-03-02", "timely", 0, 1_001).text_at("code") == "storage_short"
    expect order(scheduler, "2027-03-03", "timely", 0, 401).text_at("code") == "storage_short"
    expect add_storage(scheduler, -401).text_at("code") == "storage_short"
    expect available(scheduler) == 400

    expect order(scheduler, "2027-03-02", "timely", 0, 1_000).status() == 201
    expect available(scheduler) == 0
  })
}

test "a smaller withdrawal only frees gas once it's confirmed" {
  with_station((_, scheduler) => {
    _ = add_storage(scheduler, 1_000)
    order_and_confirm(scheduler, "2027-03-02", "timely", 0, 1_000)
    smaller = order(scheduler, "2027-03-02", "timely", 0, 300)
    expect available(scheduler) == 0
    expect confirm(scheduler, smaller, 0, 300).status() == 200
    expect available(scheduler) == 700

    // A correction can't claim the gas back once another day has it.
    order_and_confirm(scheduler, "2027-03-03", "timely", 0, 700)
    expect confirm(scheduler, smaller, 0, 301).text_at("code") == "storage_short"
  })
}

test "when two days ask for the last of the gas at once, only one gets it" {
  with_station((_, scheduler) => {
    _ = add_storage(scheduler, 1_000)
    days = ["2027-03-02", "2027-03-03"]
    statuses = simulate(only: [], () => {
      tasks.map_index(2, i => order(scheduler, days[i], "timely", 0, 600).status())
    })

    expect statuses.sorted() == [201, 409] and available(scheduler) == 400
  })
}

test "a withdrawal is held until its day has ended and has no pending order" {
  with_station((_, scheduler) => {
    expect add_storage(scheduler, 1_000).body == `{"stored_dth":1000,"available_dth":1000}`
    order_and_confirm(scheduler, "2027-03-02", "timely", 0, 600)
    unanswered = order(scheduler, "2027-03-01", "id1", 0, 300)

    move_to("2027-03-03T08:59")
    expect scheduler.get("/storage").body == `{"stored_dth":1000,"available_dth":100}`
    move_to("2027-03-03T09:00")
    expect scheduler.get("/storage").body == `{"stored_dth":400,"available_dth":100}`
    expect confirm(scheduler, unanswered, 0, 250).status() == 200
    expect scheduler.get("/storage").body == `{"stored_dth":150,"available_dth":150}`
  })
}

test "storage can be set up before the contract" {
  with_server(() => {
    scheduler = new_user("sam", "scheduler")
    expect add_storage(scheduler, 1_000).status() == 201 and available(scheduler) == 1_000
  })
}

// ## Injections

const monday: Str = "2040-01-16"
const tuesday: Str = "2040-01-17"

test "a day may withdraw and later inject, and its injection is available once it's finished" {
  with_injecting_station(0, (_, scheduler) => {
    expect add_storage(scheduler, 5_000).body == `{"stored_dth":5000,"available_dth":5000}`
    order_and_confirm(scheduler, monday, "timely", 31_200, 2_400)

    move_to("2040-01-16T16:00")
    expect is_refused(order(scheduler, monday, "id3", 31_200, 1_301, 1_100), "both_ways")
    placed = order(scheduler, monday, "id3", 31_200, 1_300, 1_100)
    expect is_refused(confirm(scheduler, placed, 31_200, 2_400, 1_100), "both_ways")
    expect confirm(scheduler, placed, 31_200, 1_300, 1_100).status() == 200

    shown = scheduler.get("/days/{monday}/orders")
    expect shown.json_at("hourly_storage_dth")
      == json.encode(List.filled(13, 100) + List.filled(11, 0))
    expect shown.json_at("hourly_injection_dth")
      == json.encode(List.filled(13, 0) + List.filled(11, 100))
    expect available(scheduler) == 3_700

    move_to("2040-01-17T09:00")
    expect available(scheduler) == 4_800
  })
}

test "a clock that's set back past an injection's day gets a refusal, until it catches up" {
  with_injecting_station(0, (operator, scheduler) => {
    for day in [monday, tuesday] { enter_readme_plan(operator, day, 0) }
    order_and_confirm(scheduler, monday, "timely", 100, 0, 100)
    move_to("2040-01-17T09:00")
    expect order(scheduler, tuesday, "id1", 0, 100).status() == 201

    move_to("2040-01-17T08:59")
    expect is_refused(scheduler.get("/recommendations"), "storage_short")
    move_to("2040-01-17T09:00")
    expect scheduler.get("/recommendations").status() == 200
  })
}

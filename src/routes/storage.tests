import keys
import tasks
import server/scenarios { TestClient }
import ../scenes {
  add_storage, confirm, fake_keys, move_to, new_user, order, order_and_confirm, with_server,
  with_station,
}

with scenarios
with Keys, keys.KeyChecks = fake_keys()

fn available(client: TestClient) -> Int { client.get("/storage").int_at("available_dth") }

test "neither an order nor an adjustment takes more than storage has" {
  with_station((_, scheduler) => {
    expect add_storage(scheduler, 1_000).int_at("available_dth") == 1_000
    expect order(scheduler, "2027-03-02", "timely", 0, 600).status() == 201
    expect order(scheduler, "2027-03-02", "timely", 0, 1_001).text_at("code") == "storage_short"
    expect order(scheduler, "2027-03-03", "timely", 0, 401).text_at("code") == "storage_short"
    expect add_storage(scheduler, -401).text_at("code") == "storage_short"
    expect available(scheduler) == 400

    expect order(scheduler, "2027-03-02", "timely", 0, 1_000).status() == 201
    expect available(scheduler) == 0
  })
}

test "a smaller withdrawal only frees gas once it's confirmed" {
  with_station((_, scheduler) => {
    _ = add_storage(scheduler, 1_000)
    order_and_confirm(scheduler, "2027-03-02", "timely", 0, 1_000)
    smaller = order(scheduler, "2027-03-02", "timely", 0, 300)
    expect available(scheduler) == 0
    expect confirm(scheduler, smaller, 0, 300).status() == 200
    expect available(scheduler) == 700

    // A correction can't claim the gas back once another day has it.
    order_and_confirm(scheduler, "2027-03-03", "timely", 0, 700)
    expect confirm(scheduler, smaller, 0, 301).text_at("code") == "storage_short"
  })
}

test "when two days ask for the last of the gas at once, only one gets it" {
  with_station((_, scheduler) => {
    _ = add_storage(scheduler, 1_000)
    days = ["2027-03-02", "2027-03-03"]
    statuses = simulate(only: [], () => {
      tasks.map_index(2, i => order(scheduler, days[i], "timely", 0, 600).status())
    })

    expect statuses.sorted() == [201, 409] and available(scheduler) == 400
  })
}

test "a withdrawal is held until its day has ended and has no pending order" {
  with_station((_, scheduler) => {
    expect add_storage(scheduler, 1_000).body == `{"stored_dth":1000,"available_dth":1000}`
    order_and_confirm(scheduler, "2027-03-02", "timely", 0, 600)
    unanswered = order(scheduler, "2027-03-01", "id1", 0, 300)

    move_to("2027-03-03T08:59")
    expect scheduler.get("/storage").body == `{"stored_dth":1000,"available_dth":100}`
    move_to("2027-03-03T09:00")
    expect scheduler.get("/storage").body == `{"stored_dth":400,"available_dth":100}`
    expect confirm(scheduler, unanswered, 0, 250).status() == 200
    expect scheduler.get("/storage").body == `{"stored_dth":150,"available_dth":150}`
  })
}

test "storage can be set up before the contract" {
  with_server(() => {
    scheduler = new_user("sam", "scheduler")
    expect add_storage(scheduler, 1_000).status() == 201 and available(scheduler) == 1_000
  })
}

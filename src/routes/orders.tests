import keys
import tasks
import server/scenarios { Reply, kill, start }
import ../core/samples { terms_json }
import ../scenes {
  add_storage, confirm, enter_terms, fake_keys, is_refused, jan_16, mar_1, mar_2, move_to, order,
  order_and_confirm, with_injecting_station, with_readme_station, with_station,
}

with scenarios
with Keys, keys.KeyChecks = fake_keys()

test "an order flows once it's confirmed, and outlasts a restart" {
  with_station((operator, scheduler) => {
    placed = order(scheduler, mar_1, "id1", 38_000)
    expect placed.text_at("flows_from") == "2027-03-01T20:00:00.000Z"
    expect operator.get("/days/{mar_1}/orders").int_at("confirmed.pipeline_dth") == 0
    expect confirm(scheduler, placed, 38_001).text_at("code") == "over_limit"
    expect confirm(scheduler, placed, 19_000).text_at("status") == "confirmed"

    kill()
    start([])
    shown = operator.get("/days/{mar_1}/orders")
    expect shown.int_at("hourly_pipeline_dth.4") == 0
    expect shown.int_at("hourly_pipeline_dth.5") == 1_000
  })
}

test "a revision can't use a passed deadline, or take back gas that has flowed" {
  with_station((_, scheduler) => {
    order_and_confirm(scheduler, mar_1, "id1", 19_000)
    move_to("2027-03-01T14:30")
    expect order(scheduler, mar_1, "id2", 19_000).text_at("code") == "deadline_passed"
    expect scheduler.get("/days/{mar_1}/orders").int_at("next.least.pipeline_dth") == 8_000
    expect order(scheduler, mar_1, "id3", 7_999).text_at("code") == "already_flowed"
    expect order(scheduler, mar_1, "id3", 60_001).text_at("code") == "over_limit"

    placed = order(scheduler, mar_1, "id3", 8_000)
    expect confirm(scheduler, placed, 7_999).text_at("code") == "already_flowed"
    expect confirm(scheduler, placed, 8_000).status() == 200
    expect scheduler.get("/days/{mar_1}/orders").json_at("hourly_pipeline_dth")
      == json.encode(List.filled(5, 0) + List.filled(8, 1_000) + List.filled(11, 0))
  })
}

test "a new order replaces a pending one, until the deadline" {
  with_station((_, scheduler) => {
    first = order(scheduler, mar_1, "id1", 1_000)
    second = order(scheduler, mar_1, "id1", 2_000)
    expect confirm(scheduler, first, 1_000).text_at("code") == "superseded"

    move_to("2027-03-01T10:00")
    expect order(scheduler, mar_1, "id2", 3_000).text_at("code") == "awaiting_confirmation"
    expect confirm(scheduler, second, 0).status() == 200
    expect order(scheduler, mar_1, "id2", 3_000).status() == 201
  })
}

test "the pipeline can't be recorded as keeping an order that a smaller one replaced" {
  with_readme_station((_, scheduler) => {
    first = order(scheduler, jan_16, "timely", 33_600)
    second = order(scheduler, jan_16, "timely", 30_000)
    expect is_refused(confirm(scheduler, first, 33_600), "superseded")
    expect is_refused(confirm(scheduler, second, 33_600), "over_limit")
  })
}

test "an order isn't replaced once new terms have closed its cycle" {
  with_station((_, scheduler) => {
    placed = order(scheduler, mar_2, "timely", 24_000)
    enter_terms(scheduler, mar_2, terms_json.replace("13:00", "11:30"))

    move_to("2027-03-01T11:30")
    expect order(scheduler, mar_2, "timely", 0).text_at("code") == "deadline_passed"
    refused = order(scheduler, mar_2, "evening", 0)
    expect refused.status() == 409 and refused.text_at("code") == "awaiting_confirmation"
    expect confirm(scheduler, placed, 24_000).status() == 200
  })
}

test "a confirmation can be corrected until its gas flows" {
  with_station((_, scheduler) => {
    placed = order(scheduler, mar_1, "id1", 19_000)
    expect confirm(scheduler, placed, 1_900).status() == 200
    expect confirm(scheduler, placed, 19_000).status() == 200

    move_to("2027-03-01T14:00")
    expect confirm(scheduler, placed, 18_000).text_at("code") == "already_flowed"
    expect confirm(scheduler, placed, 19_000).status() == 200
  })
}

test "a late confirmation takes effect from the order's first hour" {
  with_station((_, scheduler) => {
    placed = order(scheduler, mar_1, "id1", 19_000)
    move_to("2027-03-03T12:00")
    expect confirm(scheduler, placed, 19_000).status() == 200
    expect scheduler.get("/days/{mar_1}/orders").json_at("hourly_pipeline_dth")
      == json.encode(List.filled(5, 0) + List.filled(19, 1_000))
  })
}

test "of several orders that are placed at once, the last stands" {
  with_station((_, scheduler) => {
    statuses = tasks.map_index(3, i => order(scheduler, mar_1, "id1", 1_000 + i).status())
    expect statuses == [201, 201, 201]
    shown = scheduler.get("/days/{mar_1}/orders")
    expect [0, 1, 2].map(i => shown.text_at("orders.{i}.status"))
      == ["replaced", "replaced", "pending"]
  })
}

test "when a correction races an order that relies on the old confirmation, only one is taken" {
  with_station((_, scheduler) => {
    placed = order(scheduler, mar_1, "id1", 19_000)
    expect confirm(scheduler, placed, 1_900).status() == 200
    move_to("2027-03-01T10:00")

    // By id2's first hour, 400 Dth will have flowed, or 4,000 after the correction.
    statuses = simulate(only: [], () => {
      tasks.map_index(2, i => {
        if i == 0 { return confirm(scheduler, placed, 19_000).status() }
        order(scheduler, mar_1, "id2", 400).status()
      })
    })

    standing = scheduler.get("/days/{mar_1}/orders").int_at("confirmed.pipeline_dth")
    expect statuses == if standing == 19_000 { [200, 409] } else { [409, 201] }
  })
}

test "a retry learns that its order was taken, even after the deadline" {
  with_station((_, scheduler) => {
    retrying = scheduler.with_header("idempotency-key", "k")
    _ = simulate(only: [:lost_reply], () => order(retrying, mar_1, "id1", 1_000))
    expect order(retrying, mar_1, "id1", 1_000).status() == 201

    move_to("2027-03-01T10:00")
    expect order(retrying, mar_1, "id1", 1_000).status() == 201
    expect scheduler.get("/days/{mar_1}/orders").int_at("orders.size") == 1
  })
}

test "an injection is shown beside the other quantities, and is corrected as they are" {
  with_injecting_station(0, (_, scheduler) => {
    placed = order(scheduler, jan_16, "timely", 1_000, 0, 2_400)
    expect placed.int_at("injection_dth") == 2_400 and not placed.contains("confirmed_")
    pending = scheduler.get("/days/2040-01-16/orders")
    expect pending.json_at("orders.0") == placed.body
    expect pending.int_at("next.most.injection_dth") == 10_000

    expect is_refused(confirm(scheduler, placed, 1_000, 0, 2_401), "over_limit")
    expect confirm(scheduler, placed, 1_000).int_at("confirmed_injection_dth") == 0
    expect confirm(scheduler, placed, 1_000, 0, 2_400).int_at("confirmed_injection_dth") == 2_400
    expect scheduler.get("/imbalance").int_at("days.0.closing_dth") == -1_400

    move_to("2040-01-16T09:00")
    expect is_refused(confirm(scheduler, placed, 1_000, 0, 2_399), "already_flowed")
    expect scheduler.get("/days/2040-01-16/orders").int_at("next.least.injection_dth") == 500
  })
}

test "going both ways is refused after a limit, and before an overdraft" {
  with_injecting_station(0, (_, scheduler) => {
    expect is_refused(order(scheduler, jan_16, "timely", 0, 1, 10_001), "over_limit")
    expect is_refused(order(scheduler, jan_16, "timely", 0, 1, 1), "both_ways")
    for dth in [-1, 10_000_001] {
      expect order(scheduler, jan_16, "timely", 0, 0, dth).status() == 400
    }
  })
}

test "the pipeline can turn down a change from withdrawing to injecting" {
  with_injecting_station(0, (_, scheduler) => {
    _ = add_storage(scheduler, 2_400)
    order_and_confirm(scheduler, jan_16, "timely", 0, 2_400)
    move_to("2040-01-16T16:00")
    turned = order(scheduler, jan_16, "id3", 0, 1_300, 1_100)
    expect confirm(scheduler, turned, 0, 2_400).status() == 200
  })
}

test "an order shows its stock as ordered, even once it's replaced or cut" {
  with_injecting_station(0, (_, scheduler) => {
    expect order(scheduler, jan_16, "timely", 38_600, 0, 5_000).int_at("stock_dth") == 0
    _ = order(scheduler, jan_16, "timely", 38_600, 0, 5_000, stock: 3_000)
    placed = order(scheduler, jan_16, "timely", 38_600, 0, 5_000, stock: 5_000)
    expect placed.int_at("stock_dth") == 5_000
    expect confirm(scheduler, placed, 35_600, 0, 2_000).int_at("stock_dth") == 5_000

    shown = scheduler.get("/days/2040-01-16/orders")
    expect [0, 1, 2].map(at => shown.int_at("orders.{at}.stock_dth")) == [0, 3_000, 5_000]
  })
}

fn has_bad_stock(reply: Reply) -> Bool {
  reply.status() == 400 and reply.text_at("field") == "stock_dth"
}

test "stock is a whole number from 0 to the order's injection" {
  with_injecting_station(0, (_, scheduler) => {
    rest = `"cycle":"timely","pipeline_dth":38600,"storage_dth":0,"injection_dth":5000`
    for stock in ["5001", "-1", "1.5", "10000001", "null", `"1"`] {
      body = "\{{rest},\"stock_dth\":{stock}}"
      expect has_bad_stock(scheduler.post("/days/2040-01-16/orders", body))
    }

    // That comes before whether the cycle is open.
    for cycle in ["timely", "id1"] {
      expect has_bad_stock(order(scheduler, jan_16, cycle, 38_600, stock: 1))
    }

    expect scheduler.get("/days/2040-01-16/orders").int_at("orders.size") == 0
  })
}

test "confirmations and settlements take no stock" {
  with_injecting_station(0, (_, scheduler) => {
    expect order(scheduler, jan_16, "timely", 0, 0, 100, stock: 100).int_at("id") == 1
    move_to("2040-01-18T09:00")
    body = `{"pipeline_dth":0,"storage_dth":0,"injection_dth":100,"stock_dth":100}`
    for path in ["/orders/1/confirmation", "/days/2040-01-17/settlement"] {
      expect scheduler.put(path, body).status() == 400
      expect scheduler.put(path, body.replace(`,"stock_dth":100`, "")).status() == 200
    }
  })
}

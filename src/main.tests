// Tests that cover every route.
import keys
import server/access_test { Customer }
import server/request_search
import server/scenarios { anonymous }
import ./core/samples { terms_json }
import ./scenes {
  add_storage, admin, enter_capacity, enter_heat_content, enter_plan, enter_reading, fake_keys,
  new_user, order, order_and_confirm, put_contract, put_plan, settle, with_server, with_station,
}

with scenarios
with Keys, keys.KeyChecks = fake_keys()

test "only the role that enters a thing can write it" {
  with_station((operator, scheduler) => {
    for (client, status) in [(copy scheduler, 403), (admin(), 403), (anonymous(), 401)] {
      expect put_plan(client, "2027-02-28", 1).status() == status
      expect enter_reading(client, "2027-02-28", 1, 1).status() == status
    }

    for (client, status) in [(copy operator, 403), (admin(), 403), (anonymous(), 401)] {
      expect order(client, "2027-03-02", "timely", 1).status() == status
      expect add_storage(client, 1).status() == status
      expect enter_capacity(client, 1).status() == status
      for path in [
        "/contract", "/terms/2027-03-02", "/heat-content/2027-03-02", "/orders/1/confirmation",
        "/days/2027-02-28/settlement",
      ] {
        expect client.put(path, `{}`).status() == status
      }
    }
  })
}

const reads: List<Text> = [
  "/contract", "/terms/2027-03-01", "/heat-content/2027-03-01", "/days/2027-03-01/plan",
  "/days/2027-02-28/readings", "/days/2027-03-01/orders", "/storage", "/imbalance",
  "/recommendations", "/days/2027-02-27/settlement",
]

test "a stranger reads nothing" {
  with_station((_, _) => {
    for path in reads { expect anonymous().get(path).status() == 401 }
  })
}

fn set_up_station(name: Str) -> Customer {
  (operator, scheduler) = (new_user(name, "operator"), new_user(name, "scheduler"))
  _ = put_contract(scheduler, first_day: "2027-02-27")
  _ = scheduler.put("/terms/2027-02-27", terms_json)
  enter_heat_content(scheduler, "2027-02-28", 1_030)
  _ = add_storage(scheduler, 2)
  _ = enter_capacity(scheduler, 1_000_000)
  for day in ["2027-02-27", "2027-02-28", "2027-03-01", "2027-03-02"] {
    enter_plan(operator, day, 100, btu_per_kwh: 10_000)
  }

  _ = enter_reading(operator, "2027-02-28", 1, 900)
  _ = settle(scheduler, "2027-02-27", 24_000)
  order_and_confirm(scheduler, "2027-03-01", "id1", 19_000, 1)
  _ = order(scheduler, "2027-03-02", "timely", 24_000)
  for path in reads { expect operator.get(path).status() == 200 }
  Customer { people: [scheduler, operator], staff: [admin()] }
}

fn set_up_for_operator(name: Str) -> Customer {
  var station = set_up_station(name)
  station.people.reverse()
  station
}

// The search sends most of its requests as the first of the people, so each role gets a turn.
test "no sequence of an operator's requests makes the server fail" (seed: request_search.Seed) {
  set_time_limit(5m)
  request_search.run(with_server, seed, set_up_for_operator, requests: 250)
}

test "no sequence of a scheduler's requests makes the server fail" (seed: request_search.Seed) {
  set_time_limit(5m)
  request_search.run(with_server, seed, set_up_station)
}

// These send plain statements, as a route would that forgot its checks.
import keys
import sql
import server/scenarios
import server/test_db
import ./main
import ./scenes {
  add_storage, enter_capacity, enter_plan, fake_keys, move_to, new_user, order, order_and_confirm,
  settle, with_injecting_station, with_station,
}

with scenarios
with Keys, keys.KeyChecks = fake_keys()

// Returns "saved", or why the database refused.
fn send(statement: sql.Statement) -> Text {
  with db.Pool = db.new_pool(), db.Db = test_db.of_scene() {
    rows = db.execute(statement) catch e { return "{e.detail()}" }
    expect rows > 0
  }

  "saved"
}

const overdrawn: Str = "Storage has too little gas"

test "no write overdraws storage, though one may take the last of it" {
  with_station((_, scheduler) => {
    _ = add_storage(scheduler, 1_000)
    order_and_confirm(scheduler, "2027-03-02", "timely", 0, 900)
    order_and_confirm(scheduler, "2027-03-02", "timely", 0, 600)
    order_and_confirm(scheduler, "2027-03-03", "timely", 0, 300)
    for dth in [400, 200] {
      expect order(scheduler, "2027-03-03", "timely", 0, dth).status() == 201
    }

    // The two days hold 600 and 300.
    expect send("insert into storage_adjustment (dth) values (-101)").contains(overdrawn)
    expect send("update storage_adjustment set dth = 899").contains(overdrawn)
    expect send("delete from storage_adjustment").contains(overdrawn)
    expect send("update gas_order set confirmed_storage_dth = 701 where id = 2").contains(overdrawn)
    expect order_for_another_day(101).contains(overdrawn)
    expect send("delete from storage").contains("storage_stays")

    expect order_for_another_day(100) == "saved"
    expect scheduler.get("/storage").int_at("available_dth") == 0
  })
}

test "no write overdraws storage once a day is settled, and that day's orders then hold none" {
  with_station((_, scheduler) => {
    _ = add_storage(scheduler, 1_000)
    order_and_confirm(scheduler, "2027-03-02", "timely", 0, 600)
    order_and_confirm(scheduler, "2027-03-03", "timely", 0, 300)
    expect send("insert into settlement values ('2027-03-01', 0, 101)").contains(overdrawn)
    expect send("insert into settlement values ('2027-03-02', 0, 701)").contains(overdrawn)
    expect send("insert into settlement values ('2027-03-02', 0, 700)") == "saved"
    expect send("insert into storage_adjustment (dth) values (-1)").contains(overdrawn)

    expect send("update settlement set storage_dth = 100") == "saved"
    expect order_for_another_day(601).contains(overdrawn)
    expect order_for_another_day(600) == "saved"
    expect send("update settlement set storage_dth = 101").contains(overdrawn)
    expect send("update settlement set day = day - 1").contains(overdrawn)
    expect send("delete from settlement").contains(overdrawn)
    expect scheduler.get("/storage").int_at("available_dth") == 0
  })
}

test "no write withdraws an injection before its day is finished" {
  with_injecting_station(0, (_, scheduler) => {
    order_and_confirm(scheduler, "2040-01-16", "timely", 0, 0, 900)
    for day in 16..=18 {
      order_and_confirm(scheduler, "2040-01-{day}", "timely", 0, 0, 600)
    }

    expect order(scheduler, "2040-01-17", "timely", 0, 0, 600).status() == 201
    expect order_for_another_day(1).contains(overdrawn)

    // The adjustment tells the database the date. Only the 16th is finished.
    move_to("2040-01-18T09:00")
    expect add_storage(scheduler, 0).int_at("available_dth") == 600
    expect order_for_another_day(601).contains(overdrawn)
    expect order_for_another_day(600) == "saved"
    expect send("insert into settlement values ('2040-01-16', 0, 1, 600)").contains(overdrawn)
    expect send("insert into settlement values ('2040-01-16', 0, 1, 601)") == "saved"
  })
}

const overfilled: Str = "Storage has too little room"

test "no write overfills storage, and a withdrawal makes no room until its day is finished" {
  with_injecting_station(0, (_, scheduler) => {
    _ = add_storage(scheduler, 500)
    _ = enter_capacity(scheduler, 1_000)
    for day in 16..=18 {
      order_and_confirm(scheduler, "2040-01-{day}", "timely", 0, 100)
    }

    for dth in [400, 300] {
      order_and_confirm(scheduler, "2040-01-19", "timely", 0, 0, dth)
    }

    expect order(scheduler, "2040-01-17", "timely", 0, 0, 200).status() == 201

    expect send("insert into storage_adjustment (dth) values (1)").contains(overfilled)
    expect send("update storage set capacity_dth = 999").contains(overfilled)
    expect set_injection(5, 301).contains(overfilled)

    // Only the 16th is finished.
    move_to("2040-01-18T09:00")
    expect add_storage(scheduler, 0).int_at("room_dth") == 100
    expect set_injection(5, 401).contains(overfilled)
    expect set_injection(5, 400) == "saved"
    expect send("insert into settlement values ('2040-01-16', 0, 100, 1)").contains(overfilled)
    expect send("insert into settlement values ('2040-01-16', 0, 101, 1)") == "saved"
  })
}

test "an order that's imported for a settled day waits, even if the clock is set back before it" {
  with_injecting_station(0, (operator, scheduler) => {
    enter_plan(operator, "2040-01-16")
    order_and_confirm(scheduler, "2040-01-16", "timely", 30_000)
    move_to("2040-01-17T09:00")
    expect settle(scheduler, "2040-01-16", 33_600).status() == 200
    expect send("""
      insert into gas_order (day, cycle, placed_at, deadline, flows_from, pipeline_dth, storage_dth)
      select day, cycle, placed_at, deadline, flows_from, 100, 0 from gas_order
      """)
      == "saved"

    move_to("2040-01-15T10:00")
    report = scheduler.get("/recommendations")
    expect report.json_at("projected.total_usd") == "0.0000"
    expect report.json_at("waiting") == `[{"day":"2040-01-16","order_id":2}]`
  })
}

fn order_for_another_day(storage_dth: Int) -> Text {
  send("""
    insert into gas_order (day, cycle, placed_at, deadline, flows_from, pipeline_dth, storage_dth)
    select day + 7, cycle, placed_at, deadline, flows_from, 0, {storage_dth}
    from gas_order where id = 1
    """)
}

fn set_confirmation(id: Int, pipeline_dth: Int, storage_dth: Int) -> Text {
  send("""
    update gas_order
    set status = 'confirmed', confirmed_pipeline_dth = {pipeline_dth},
      confirmed_storage_dth = {storage_dth}
    where id = {id}
    """)
}

test "no write corrects a confirmation once its gas flows" {
  with_station((_, scheduler) => {
    _ = add_storage(scheduler, 100)
    order_and_confirm(scheduler, "2027-03-01", "id1", 1_000, 100)
    move_to("2027-03-01T13:59")
    expect set_confirmation(1, 900, 90) == "saved"

    move_to("2027-03-01T14:00")
    expect set_confirmation(1, 800, 90).contains("begun to flow")
    expect set_confirmation(1, 900, 80).contains("begun to flow")
    expect set_confirmation(1, 900, 90) == "saved"
  })
}

test "no write confirms or corrects an order that a later one follows" {
  with_station((_, scheduler) => {
    _ = add_storage(scheduler, 100)
    order_and_confirm(scheduler, "2027-03-02", "timely", 1_000, 100)
    expect order(scheduler, "2027-03-03", "timely", 2_000).status() == 201
    expect set_confirmation(1, 900, 90) == "saved"

    expect order(scheduler, "2027-03-02", "timely", 2_000).status() == 201
    expect set_confirmation(1, 800, 90).contains("A later order")
    expect set_confirmation(1, 900, 80).contains("A later order")
  })
}

test "no write corrects an injection that a later order follows, or once it flows" {
  with_injecting_station(0, (_, scheduler) => {
    for _ in 0..2 {
      order_and_confirm(scheduler, "2040-01-16", "timely", 0, 0, 100)
    }

    expect set_injection(1, 90).contains("A later order")
    move_to("2040-01-16T08:59")
    expect set_injection(2, 90) == "saved"
    move_to("2040-01-16T09:00")
    expect set_injection(2, 80).contains("begun to flow")
  })
}

fn set_injection(id: Int, dth: Int) -> Text {
  send("update gas_order set confirmed_injection_dth = {dth} where id = {id}")
}

test "no write removes an order, edits it or takes back its answer" {
  with_station((_, scheduler) => {
    order_and_confirm(scheduler, "2027-03-02", "timely", 1_000)
    expect send("delete from gas_order").contains("order_stays")

    edits: List<sql.Fragment<Edit>> = [
      "id = 9",
      "day = day + 1",
      "cycle = 'id1'",
      "pipeline_dth = 1",
      "storage_dth = 1",
      "placed_at = placed_at - interval '1 hour'",
      "deadline = deadline + interval '1 hour'",
      "flows_from = flows_from + interval '1 hour'",
      "status = 'pending', confirmed_pipeline_dth = null, confirmed_storage_dth = null",
      "status = 'replaced', confirmed_pipeline_dth = null, confirmed_storage_dth = null",
    ]

    for change in edits {
      expect send("update gas_order set {change}").contains("order_is_fixed")
    }

    expect send("update gas_order set injection_dth = 1").contains("injection_is_fixed")
  })
}

type Edit {}

test "no write changes an order's stock, or gives it more than it injects" {
  with_injecting_station(0, (_, scheduler) => {
    expect order(scheduler, "2040-01-16", "timely", 0, 0, 100, stock: 50).status() == 201
    expect send("update gas_order set stock_dth = 49").contains("stock_is_fixed")
    for dth in [-1, 101] {
      expect stock_for_another_day(dth).contains("stock_is_injected")
    }

    expect stock_for_another_day(100) == "saved"
  })
}

fn stock_for_another_day(stock_dth: Int) -> Text {
  send("""
    insert into gas_order (
      day, cycle, placed_at, deadline, flows_from,
      pipeline_dth, storage_dth, injection_dth, stock_dth)
    select day + 7, cycle, placed_at, deadline, flows_from, 0, 0, injection_dth, {stock_dth}
    from gas_order where id = 1
    """)
}

test "a database from before settlements opens, and its days can be settled" {
  before = Migrations.steps[..17]
  rows: [Sql] = [
    "insert into contract values (true, 'UTC', '09:00', '2027-02-01', 0)",
    "insert into storage_adjustment (dth) values (1000)",
    """
      insert into gas_order values (
        1, '2027-02-01', 'timely', '2027-01-31 10:00Z', '2027-01-31 13:00Z', '2027-02-01 09:00Z',
        0, 600, 'confirmed', 0, 600)
      """,
  ]

  test_db.run(main.main, before, inserts: rows, () => {
    scheduler = new_user("sam", "scheduler")
    expect scheduler.get("/storage").int_at("available_dth") == 400
    expect settle(scheduler, "2027-02-01", 0, 100).status() == 200
    expect add_storage(scheduler, -900).int_at("available_dth") == 0
  })
}

test "a database from before injections opens, and has none" {
  before = Migrations.steps[..20]
  rows: [Sql] = [
    "insert into contract values (true, 'UTC', '09:00', '2027-02-01', 0)",
    """
      insert into terms values ('2027-02-01', '\{
        "cycles": [\{"name": "timely", "deadline": \{"day": -1, "at": "13:00"},
          "flows_from": \{"day": 0, "at": "09:00"}}],
        "max_pipeline_dth": 900, "max_storage_dth": 900,
        "storage_usd_per_dth": 1, "intraday_usd_per_dth": 1, "penalties": []}')
      """,
    "insert into storage_adjustment (dth) values (1000)",
    """
      insert into gas_order values
        (1, '2027-02-01', 'timely', '2027-01-31 10:00Z', '2027-01-31 13:00Z', '2027-02-01 09:00Z',
          0, 600, 'confirmed', 0, 600),
        (2, '2027-02-01', 'timely', '2027-01-31 11:00Z', '2027-01-31 13:00Z', '2027-02-01 09:00Z',
          0, 700, 'pending', null, null)
      """,
    "insert into settlement values ('2027-02-02', 0, 300)",
  ]

  test_db.run(main.main, before, inserts: rows, () => {
    scheduler = new_user("sam", "scheduler")
    expect scheduler.get("/storage").body == `{"stored_dth":700,"available_dth":0}`
    expect scheduler.get("/terms/2027-02-01").int_at("max_injection_dth") == 0
    expect scheduler.get("/days/2027-02-02/settlement").int_at("injection_dth") == 0
    expect scheduler.get("/imbalance").int_at("days.0.opening_dth") == 900

    shown = scheduler.get("/days/2027-02-01/orders")
    expect shown.int_at("orders.0.confirmed_injection_dth") == 0
    expect shown.json_at("orders.1")
      .ends_with(`"injection_dth":0,"stock_dth":0,"status":"pending"}`)
  })
}

test "a database from before stock opens, and its injections have none" {
  before = Migrations.steps[..30]
  rows: [Sql] = [
    "insert into contract values (true, 'UTC', '09:00', '2027-02-01', 0)",
    """
      insert into gas_order values (
        1, '2027-02-01', 'timely', '2027-01-31 10:00Z', '2027-01-31 13:00Z', '2027-02-01 09:00Z',
        600, 0, 'pending', null, null, 600, 0)
      """,
  ]

  test_db.run(main.main, before, inserts: rows, () => {
    in_full = `{"pipeline_dth":600,"storage_dth":0,"injection_dth":600}`
    shown = new_user("sam", "scheduler").put("/orders/1/confirmation", in_full)
    expect shown.int_at("injection_dth") == 600 and shown.int_at("stock_dth") == 0
  })
}

// Helpers for tests that run the real server beside an empty database, on a simulated network and
// clock. The clock starts just after 09:00 UTC on 2027-03-01.
import json
import keys { FakeKeys }
import server/db { Schema }
import server/scenarios { Reply, TestClient, as_user, checkpoint, move_clock }
import server/test_db
import ./core/samples { injecting_terms, moment, terms_json }
import ./database
import ./main

const admin_token: Str = "the admin's token for tests"

// The days that most tests use. `with_station` is in March 2027, and README.md's in January 2040.
pub const mar_1: Str = "2027-03-01"
pub const mar_2: Str = "2027-03-02"
pub const jan_16: Str = "2040-01-16"
pub const jan_17: Str = "2040-01-17"

// The test database accepts any client, so its password is empty.
pub fn fake_keys() -> FakeKeys {
  FakeKeys.with_keys([("DATABASE_URL", "".bytes), ("ADMIN_TOKEN", admin_token.bytes)])
}

pub fn with_server(scene: fn()) { test_db.run(main.main, database.Migrations.steps, scene) }

pub fn with_token(name: Str, token: Str) -> TestClient {
  as_user(name).with_header("authorization", "Bearer {token}")
}

pub fn admin() -> TestClient { with_token("admin", admin_token) }

pub fn new_user(name: Str, role: Str) -> TestClient {
  body = json.object().text("name", name).text("role", role).finish()
  id = admin().post("/accounts", body).int_at("id")
  with_token(name, admin().post("/accounts/{id}/token", "").text_at("token"))
}

// With these defaults, gas days begin at 15:00 UTC, so a scene starts 18 hours into the first.
pub fn put_contract(
  scheduler: TestClient,
  first_day: Str = "2027-02-28",
  opening_imbalance: Int = 0,
  time_zone: Str = "America/Chicago",
  day_starts_at: Str = "09:00",
) -> Reply {
  body = json.object()
    .put("time_zone", time_zone)
    .put("day_starts_at", day_starts_at)
    .put("first_day", first_day)
    .put("opening_imbalance_dth", opening_imbalance)
  scheduler.put("/contract", body.finish())
}

pub fn enter_terms(scheduler: TestClient, day: Str, body: Str) {
  expect scheduler.put("/terms/{day}", body).status() == 204
}

// Runs the scene with an operator and a scheduler, once the contract and its terms are entered.
pub fn with_station(scene: fn(TestClient, TestClient)) {
  with_server(() => {
    (operator, scheduler) = (new_user("olga", "operator"), new_user("sam", "scheduler"))
    expect put_contract(scheduler).status() == 200
    enter_terms(scheduler, "2027-02-28", terms_json)
    scene(operator, scheduler)
  })
}

// The same, with a station that's idle until March 2, when it plans to burn 24,000 Dth.
pub fn with_planned_run(scene: fn(TestClient, TestClient)) {
  with_station((operator, scheduler) => {
    for (day, mwh) in [("2027-02-28", 0), (mar_1, 0), (mar_2, 100)] {
      enter_plan(operator, day, mwh, btu_per_kwh: 10_000)
    }

    scene(operator, scheduler)
  })
}

// Runs the scene with README.md's station, at 09:00 on the day before its first, 2040-01-16.
pub fn with_readme_station(scene: fn(TestClient, TestClient)) {
  with_server(() => {
    move_to("2040-01-15T09:00")
    (operator, scheduler) = (new_user("Olga", "operator"), new_user("Sam", "scheduler"))
    expect put_contract(scheduler, first_day: jan_16).status() == 200
    enter_terms(scheduler, jan_16, terms_json)
    scene(operator, scheduler)
  })
}

// The same, with terms that allow injections.
pub fn with_injecting_station(opening_imbalance: Int, scene: fn(TestClient, TestClient)) {
  with_readme_station((operator, scheduler) => {
    expect put_contract(scheduler, first_day: jan_16, opening_imbalance).status() == 200
    enter_terms(scheduler, jan_16, json.encode(injecting_terms()))
    scene(operator, scheduler)
  })
}

// The heat rate is README.md's, unless a test wants rounder figures. At 10,000, a MWh burns 10 Dth.
const readme_btu_per_kwh = 7_000

// Plans the same generation for each hour.
pub fn put_plan(
  operator: TestClient,
  day: Str,
  mwh: Int,
  btu_per_kwh: Int = readme_btu_per_kwh,
  hours: Size = 24,
) -> Reply {
  body = json.object().put("btu_per_kwh", btu_per_kwh).put("hourly_mwh", List.filled(hours, mwh))
  operator.put("/days/{day}/plan", body.finish())
}

// The same, for a plan that has to be taken. By default it's README.md's, which burns 33,600 Dth.
pub fn enter_plan(
  operator: TestClient,
  day: Str,
  mwh: Int = 200,
  btu_per_kwh: Int = readme_btu_per_kwh,
) {
  expect put_plan(operator, day, mwh, btu_per_kwh).status() == 200
}

pub fn enter_reading(operator: TestClient, day: Str, hour: Int, mcf: Int) -> Reply {
  operator.put("/days/{day}/readings/{hour}", json.object().put("volume_mcf", mcf).finish())
}

// Sets the clock to a time such as 2027-03-01T10:00, in Central Standard Time.
pub fn move_to(local: Str) { set_clock(moment("{local}:00-06:00")) }

pub fn set_clock(now: Moment) { move_clock(now - Moment.from_ms(checkpoint().at)) }

// This leaves out an injection of 0, as a client that knows nothing of them would.
fn quantities(pipeline: Int, storage: Int, injection: Int) -> json.Writer {
  body = json.object().put("pipeline_dth", pipeline).put("storage_dth", storage)
  if injection == 0 { body } else { body.put("injection_dth", injection) }
}

pub fn order(
  scheduler: TestClient,
  day: Str,
  cycle: Str,
  pipeline: Int,
  storage: Int = 0,
  injection: Int = 0,
  stock: Int = 0,
) -> Reply {
  var body = quantities(pipeline, storage, injection).put("cycle", cycle)
  if stock != 0 { body = body.put("stock_dth", stock) }
  scheduler.post("/days/{day}/orders", body.finish())
}

pub fn confirm(
  scheduler: TestClient,
  placed: Reply,
  pipeline: Int,
  storage: Int = 0,
  injection: Int = 0,
) -> Reply {
  body = quantities(pipeline, storage, injection)
  scheduler.put("/orders/{placed.int_at("id")}/confirmation", body.finish())
}

pub fn order_and_confirm(
  scheduler: TestClient,
  day: Str,
  cycle: Str,
  pipeline: Int,
  storage: Int = 0,
  injection: Int = 0,
) {
  placed = order(scheduler, day, cycle, pipeline, storage, injection)
  expect confirm(scheduler, placed, pipeline, storage, injection).status() == 200
}

pub fn settle(
  scheduler: TestClient,
  day: Str,
  pipeline: Int,
  storage: Int = 0,
  injection: Int = 0,
) -> Reply {
  scheduler.put("/days/{day}/settlement", quantities(pipeline, storage, injection).finish())
}

pub fn is_refused(reply: Reply, code: Str) -> Bool {
  reply.status() == 409 and reply.text_at("code") == code
}

pub fn add_storage(scheduler: TestClient, dth: Int) -> Reply {
  scheduler.post("/storage/adjustments", json.object().put("dth", dth).finish())
}

pub fn available(client: TestClient) -> Int { client.get("/storage").int_at("available_dth") }

pub fn enter_capacity(scheduler: TestClient, dth: Int) -> Reply {
  scheduler.put("/storage/capacity", json.object().put("dth", dth).finish())
}

// That many days from 2040-01-16 are planned and have their gas, and then the unit trips.
pub fn run_and_trip(operator: TestClient, scheduler: TestClient, days: Int) {
  for day in 16..16 + days {
    enter_plan(operator, "2040-01-{day}")
    order_and_confirm(scheduler, "2040-01-{day}", "timely", 33_600)
  }

  trip(operator)
}

// The unit trips at 15:00 on 2040-01-16, which then burns 8,400 Dth, and it's now 16:00.
pub fn trip(operator: TestClient) {
  move_to("2040-01-16T16:00")
  hourly = List.filled(6, 200) + List.filled(18, 0)
  plan = json.object().put("btu_per_kwh", readme_btu_per_kwh).put("hourly_mwh", hourly)
  expect operator.put("/days/2040-01-16/plan", plan.finish()).int_at("burn_dth") == 8_400
}

pub fn enter_heat_content(scheduler: TestClient, day: Str, btu_per_scf: Int) {
  body = json.object().put("btu_per_scf", btu_per_scf).finish()
  expect scheduler.put("/heat-content/{day}", body).status() == 200
}

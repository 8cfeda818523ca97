// Draws histories of orders, cuts, corrections, settlements and readings, with the clock moving,
// and runs each on both the server and the model. The steps come from a seed, since most have to be
// aimed at an open cycle and its bounds to be accepted.
import json
import keys
import random { Rng }
import server/scenarios { Reply, TestClient }
import ./core/samples { injecting_terms, usual_terms }
import ./core/units { Usd }
import ./model { Gas, Model, ModelCycle, total }
import ./reports { RecommendedOrder, Report, WaitingDay, get_report }
import ./scenes {
  add_storage, confirm, enter_capacity, enter_heat_content, enter_reading, enter_terms, fake_keys,
  new_user, order, put_contract, set_clock, settle, with_server,
}

with scenarios
with Keys, keys.KeyChecks = fake_keys()

test "in any history, the orders, the imbalance and storage agree, and flowed gas stays" (
  seed: u32,
  is_spring: Bool,
  may_inject: Bool,
) {
  set_time_limit(5m)
  with_server(() => _ = play(seed, is_spring, may_inject))
}

// Otherwise the test above could pass on histories in which little happens.
test "a few histories are enough to reach each rule" {
  set_time_limit(5m)
  var reached = Set<Text>()
  for seed in 0..10 {
    with_server(() => reached.add_all(play(u32(seed), is_spring: seed % 2 == 0, may_inject: false)))
  }

  wanted: List<Text> = [
    "order: ok",
    "order: deadline_passed",
    "order: awaiting_confirmation",
    "order: cycle_not_open",
    "order: already_flowed",
    "order: over_limit",
    "order: storage_short",
    "recommended order: ok",
    "confirmation: ok",
    "confirmation: over_limit",
    "confirmation: superseded",
    "late confirmation: ok",
    "correction: ok",
    "correction: superseded",
    "correction: storage_short",
    "late correction: already_flowed",
    "settlement: ok",
    "settlement: day_not_over",
    "settlement: awaiting_confirmation",
    "settlement: storage_short",
    "later settlement: ok",
    "later settlement: storage_short",
    "projection: after a settlement",
    "waiting: a cycle left",
    "waiting: no cycle left",
    "reading: ok",
    "reading: hour_not_over",
    "adjustment: storage_short",
  ]

  expect wanted.filter(outcome => not reached.has(outcome)) == []
}

test "a few histories with injections are enough to reach each rule for those" {
  set_time_limit(5m)
  var reached = Set<Text>()
  for seed in 0..20 {
    with_server(() => reached.add_all(play(u32(seed), is_spring: seed % 2 == 0, may_inject: true)))
  }

  wanted: List<Text> = [
    "order: both_ways",
    "order: storage_full",
    "recommended injection: ok",
    "recommended order: keeps stock",
    "confirmation: both_ways",
    "correction: storage_full",
    "settlement: storage_short",
    "settlement: storage_full",
    "adjustment: storage_full",
    "capacity: ok",
    "capacity: storage_full",
    "day: withdraws and injects",
    "day: finished with an injection",
  ]

  expect wanted.filter(outcome => not reached.has(outcome)) == []
}

const opening_imbalance = -700

type History {
  operator: TestClient,
  scheduler: TestClient,
  rng: Rng,
  stock_rng: Rng,  // Stock is drawn apart, so that it doesn't displace the rarer steps.
  model: Model,
  placed: [List<Reply>; 3] = [[], [], []],  // The replies to each day's accepted orders.
  // What the server has shown for the hours that have begun.
  flowed: [List<Gas>; 3] = [[], [], []],
  outcomes: Set<Text> = Set(),
}

// Returns the kinds of step that it took, each with its outcome.
fn play(seed: u32, is_spring: Bool, may_inject: Bool) -> Set<Text> {
  var history = History {
    operator: new_user("olga", "operator"),
    scheduler: new_user("sam", "scheduler"),
    rng: random.new(seed),
    stock_rng: random.new(seed +% 1_000),
    model: Model.new(is_spring, may_inject),
  }

  // Settlements are drawn apart, so that they don't displace the rarer of the other steps.
  var settling = random.new(~seed)

  history.set_up()
  for _ in 0..50 {
    if history.rng.below(2) == 0 { history.move_clock() }
    history.take_step()
    if settling.below(3) == 0 { history.draw_settlement(edit settling) }
    if may_inject and history.rng.below(5) == 0 { history.draw_capacity() }
    history.check_books()
  }

  history.outcomes
}

fn History.may_inject(self) -> Bool { @model.limits[2] > 0 }

fn History.set_up(edit self) {
  set_clock(@model.now)
  first_day = @model.days[0].date
  expect put_contract(@scheduler, first_day, opening_imbalance).status() == 200
  terms = if @may_inject() { injecting_terms() } else { usual_terms() }
  enter_terms(@scheduler, first_day, json.encode(terms))
  enter_heat_content(@scheduler, first_day, 1_030)
  for day in @model.days {
    hourly = List.filled_by(day.hours.size, model.planned_mwh)
    plan = json.object().put("btu_per_kwh", 10_000).put("hourly_mwh", hourly)
    expect @operator.put("/days/{day.date}/plan", plan.finish()).status() == 200
  }

  @adjust_storage(12_000)
}

// ## Steps

// Goes to one of the next deadlines, flow times or ends of a day, or stops a minute short.
fn History.move_clock(edit self) {
  var stops: List<Moment> = [@model.days[2].ends_at() - 1m, @model.days[2].ends_at()]
  for day in @model.days {
    for cycle in day.cycles {
      for edge in [cycle.deadline, day.starts_at + 1h * cycle.first_hour] {
        stops.extend([edge - 1m, edge])
      }
    }
  }

  @model.now =
    stops.filter(stop => stop > @model.now).sorted().get(@rng.below(3)) else @model.now + 5h
  set_clock(@model.now)
}

fn History.take_step(edit self) {
  today = @model.days.find_last_where(day => day.starts_at <= @model.now) else 0
  at = if @rng.below(3) == 0 { @rng.below(3) } else { today }
  match @rng.below(14) {
    0..=4 => @draw_order(at)
    5..=9 => @draw_confirmation(at)
    10 | 11 => @draw_reading(at)
    12 => @adjust_storage(
      [-@model.available() - 1, -@model.available(), 6_000, 9_000][@rng.below(4)]
    )
    else => @follow_recommendations()
  }
}

// Each quantity is often at one of its bounds, and now and then just past it.
fn History.draw_gas(edit self, least: Gas, most: Gas) -> Gas {
  var gas = [0, 0, 0]
  for source in 0..(if @may_inject() { 3 } else { 2 }) {
    gas[source] = match @rng.below(16) {
      0 => max(least[source] - 1, 0)
      1 => most[source] + 1
      2 | 3 => least[source]
      4..=6 => most[source]
      else => least[source] + @rng.below(most[source] - least[source] + 1)
    }
  }

  gas
}

fn History.draw_order(edit self, at: Int) {
  day = @model.days[at]
  next = day.cycles.find_where(cycle => @model.now < cycle.deadline) else 4
  cycle = day.cycles[if @rng.below(6) == 0 { @rng.below(5) } else { next }]
  least = total(day.hours[..cycle.first_hour])
  var gas = @draw_gas(least, @model.limits)

  // Most go one way, which is the other way if the day's gas has been going in or out.
  if @may_inject() and @rng.below(5) > 0 {
    unused = [1, 2].first_where(source => least[source] > 0) else (1 + @rng.below(2))
    gas[unused] = least[unused]
  }

  stock = [0, @stock_rng.below(gas[2] + 1), gas[2]][@stock_rng.below(3)]
  _ = @place("order", at, cycle, gas, stock)
}

fn History.place(edit self, kind: Str, at: Int, cycle: ModelCycle, gas: Gas, stock: Int) -> Bool {
  reply = order(@scheduler, @model.days[at].date, cycle.name, gas[0], gas[1], gas[2], stock)
  expected = @model.order(at, cycle, gas, stock)
  @compare(kind, reply, expected)
  if expected == "ok" { @placed[at].push(reply) }
  expected == "ok"
}

fn History.draw_confirmation(edit self, at: Int) {
  day = @model.days[at]
  if day.orders.is_empty() { return @draw_order(at) }
  position = if @rng.below(3) == 0 { @rng.below(day.orders.size) } else { day.orders.size - 1 }
  answered = day.orders[position]
  gas = @draw_gas(answered.least(), answered.most())

  // A correction may ask for gas that has left storage in the meantime.
  if answered.confirmed is some(before) and gas[1] > before[1] and @rng.below(3) > 0 {
    @adjust_storage(-@model.available())
  }

  // Or for room that has been filled.
  if answered.confirmed is some(before) and gas[2] > before[2] and @model.room() is some(room) {
    if @rng.below(3) > 0 { @adjust_storage(room) }
  }

  reply = confirm(@scheduler, @placed[at][position], gas[0], gas[1], gas[2])
  expected = @model.confirm(at, position, gas)
  is_first = answered.confirmed is none
  is_late = @model.now >= day.starts_at + 1h * answered.cycle.first_hour
  kind = if is_first { "confirmation" } else { "correction" }
  @compare(if is_late { "late {kind}" } else { "{kind}" }, reply, expected)

  // Storage can take whatever the pipeline answers.
  if is_first { expect not expected.starts_with("storage_") }

  // Only this may change an hour that has begun, since it tells us what the pipeline did.
  if is_first and expected == "ok" { @flowed[at].truncate(answered.cycle.first_hour) }
}

fn History.draw_settlement(edit self, edit rng: Rng) {
  at = rng.below(3)
  (day, available) = (@model.days[at], @model.available())
  most = day.supply()[1] + available
  var gas = [rng.below(2 * @model.limits[0]), draw_around(edit rng, most), 0]
  if @may_inject() {
    gas[2] = day.supply()[2]
    if gas[1] < most {
      fills = gas[2] + gas[1] - day.supply()[1] + (@model.room() else 20_000)
      gas[2] = draw_around(edit rng, max(fills, 0))
    }
  }

  orders_before = @operator.get("/days/{day.date}/orders").body

  kind = if day.settlement is none { "settlement" } else { "later settlement" }
  @compare(kind, settle(@scheduler, day.date, gas[0], gas[1], gas[2]), @model.settle(at, gas))
  expect @operator.get("/days/{day.date}/orders").body == orders_before

  shown = @operator.get("/days/{day.date}/settlement")
  if @model.days[at].settlement is some(latest) {
    expect [
      shown.int_at("pipeline_dth"),
      shown.int_at("storage_dth"),
      shown.int_at("injection_dth"),
    ] == latest
  } else {
    expect shown.status() == 404
  }

  // Otherwise settlements would drain storage, and few of the later orders would be accepted.
  if @model.available() < available { @adjust_storage(available - @model.available()) }
}

fn draw_around(edit rng: Rng, most: Int) -> Int {
  [0, rng.below(most + 1), most, most + 1][rng.below(4)]
}

fn History.draw_capacity(edit self) {
  filled = -(Model { ..copy @model, capacity: 0 }.room() else panic("that has a capacity"))
  dth = filled + [-1, 0, 6_000, 15_000][@rng.below(4)]
  if dth >= 0 {
    @compare("capacity", enter_capacity(@scheduler, dth), @model.set_capacity(dth))
  }
}

fn History.draw_reading(edit self, at: Int) {
  (hour, mcf) = (@rng.below(@model.days[at].hours.size), @rng.below(3_000))
  reply = enter_reading(@operator, @model.days[at].date, hour + 1, mcf)
  @compare("reading", reply, @model.enter_reading(at, hour, mcf))
}

fn History.adjust_storage(edit self, dth: Int) {
  @compare("adjustment", add_storage(@scheduler, dth), @model.adjust_storage(dth))
}

// Each of their orders is accepted, and the cost then falls to what was shown.
fn History.follow_recommendations(edit self) {
  if @model.now >= @model.days[2].starts_at + 24h {
    expect @scheduler.get("/recommendations").text_at("code") == "burn_unknown"
    return
  }

  report = get_report(@scheduler)
  @check_waiting(report)
  @check_projection(report)
  for recommendation in report.recommendations {
    for each in recommendation.orders { @place_recommended(each) }
    expect get_report(@scheduler).projected == recommendation.with_earlier_changes
  }
}

fn History.place_recommended(edit self, recommended: RecommendedOrder) {
  at = @model.days.find_where(day => day.date == recommended.day) else panic("that day has no plan")
  day = @model.days[at]
  cycle =
    day.cycles.first_where(each => each.name == recommended.order.cycle) else panic("no such cycle")
  (gas, stock) = (recommended.order.gas(), day.stock())
  expect gas[2] >= stock and recommended.order.stock_dth == stock
  if stock > 0 { @outcomes.add("recommended order: keeps stock") }

  kind = if gas[2] > day.supply()[2] { "injection" } else { "order" }
  expect @place("recommended {kind}", at, cycle, gas, stock)
}

// ## Checks

fn History.compare(edit self, kind: Str, reply: Reply, expected: Str) {
  outcome = "{kind}: {expected}"
  expect "{kind}: {if reply.status() < 300 { "ok" } else { reply.text_at("code") }}" == outcome
  @outcomes.add(outcome)
}

fn History.check_waiting(edit self, report: Report) {
  var waiting = List<WaitingDay>()
  for at, day in @model.days {
    if not day.is_waiting(@model.now) { continue }
    order_id = @placed[at][day.orders.size - 1].int_at("id")
    next_deadline = day.cycles.first_where(cycle => @model.now < cycle.deadline)?.deadline
    waiting.push(WaitingDay { day: day.date, order_id, next_deadline })
    @outcomes.add(
      if next_deadline is none { "waiting: no cycle left" } else { "waiting: a cycle left" }
    )
  }

  expect report.waiting == waiting
}

// With no order pending, a report starts from the same books as a statement.
fn History.check_projection(edit self, report: Report) {
  if @model.days.any(day => day.pending() is not none) { return }
  days = report.days.size
  statement = @operator.get("/imbalance?days={days}")
  penalties = List.filled_by(days, at => usd_at(statement, "days.{at}.penalty_usd"))
  expect report.projected.penalties_usd == penalties.sum(usd => usd)
  if @model.days.any(day => day.settlement is not none) {
    @outcomes.add("projection: after a settlement")
  }
}

fn usd_at(reply: Reply, path: Str) -> Usd { json.decode<Usd>(reply.json_at(path)) }

fn gas_at(reply: Reply, path: Str) -> Gas {
  [
    reply.int_at("{path}.pipeline_dth"),
    reply.int_at("{path}.storage_dth"),
    reply.int_at("{path}.injection_dth"),
  ]
}

data Hourly is json.Json {
  hourly_pipeline_dth: List<Int>,
  hourly_storage_dth: List<Int>,
  hourly_injection_dth: List<Int>,
}

fn hours_in(reply: Reply) -> List<Gas> {
  Hourly {
    hourly_pipeline_dth: pipeline,
    hourly_storage_dth: storage,
    hourly_injection_dth: injection,
  } = json.decode<Hourly>(reply.body)

  List.filled_by(pipeline.size, hour => [pipeline[hour], storage[hour], injection[hour]])
}

fn History.check_books(edit self) {
  statement = @operator.get("/imbalance?from={@model.days[0].date}&days=3")
  var imbalance = opening_imbalance, left_pipeline = 0
  for at, day in @model.days {
    replayed = @operator.get("/days/{day.date}/orders")
    hours = hours_in(replayed)

    // This doesn't rest on the model's rules.
    expect hours[..@flowed[at].size] == @flowed[at]
    if @model.now >= day.starts_at {
      @flowed[at] = hours.first_items((@model.now - day.starts_at) / 1h + 1)
    }

    expect hours.all(gas => gas[1] == 0 or gas[2] == 0)
    expect hours == day.hours
    expect gas_at(replayed, "confirmed") == total(hours)
    for position, placed in day.orders {
      expect replayed.int_at("orders.{position}.stock_dth") == placed.stock
    }

    supply = day.settlement else total(hours)
    expect gas_at(statement, "days.{at}.confirmed") == supply
    expect statement.json_at("days.{at}.settled") == "{day.settlement is not none}"

    expect statement.int_at("days.{at}.opening_dth") == imbalance
    imbalance += supply[0] + supply[1] - supply[2] - day.burn()
    expect statement.int_at("days.{at}.closing_dth") == imbalance

    if total(hours)[1] > 0 and total(hours)[2] > 0 { @outcomes.add("day: withdraws and injects") }
    if day.is_finished(@model.now) {
      left_pipeline += statement.int_at("days.{at}.opening_dth")
        + supply[0]
        - day.burn()
        - imbalance
      if supply[2] > 0 and day.settlement is none {
        @outcomes.add("day: finished with an injection")
      }
    }
  }

  // Gas that was delivered, and is neither burned nor in the imbalance, is in storage.
  shown = json.decode<Levels>(@operator.get("/storage").body)
  expect shown.stored_dth == @model.adjustments + left_pipeline
  expect shown == Levels {
    stored_dth: @model.stored(),
    available_dth: @model.available(),
    capacity_dth: @model.capacity,
    room_dth: @model.room(),
  }
}

data Levels is json.Json { stored_dth: Int, available_dth: Int, capacity_dth: Int?, room_dth: Int? }

// A plain model of three gas days under examples/terms.json, with or without injections. It's
// written from NOTES.md and the tickets, and shares no code with the service. Each entry returns
// the code of its refusal, or "ok".

import time
import ./core/samples

// From the pipeline, from storage, and into storage.
pub type Gas = [Int; 3]

pub data ModelCycle { name: Text, deadline: Moment, first_hour: Int }

pub data ModelOrder {
  cycle: ModelCycle,
  ordered: Gas,
  stock: Int,
  hours_before: List<Gas>,  // The day's flows when it was placed.
  confirmed: Gas? = none,
}

pub data ModelDay {
  date: Text,
  starts_at: Moment,
  cycles: List<ModelCycle>,
  hours: List<Gas>,
  orders: List<ModelOrder> = [],
  readings: Map<Int, Int> = Map(),  // Mcf, by the hour's position.
  settlement: Gas? = none,
}

pub data Model {
  now: Moment,
  days: List<ModelDay>,
  limits: Gas,
  adjustments: Int = 0,
  capacity: Int? = none,
}

// 09:00 in Chicago, from the day before the first until the end of the last. The middle day has 23
// hours in the spring, and 25 in the fall.
const spring: List<Text> = ["03-11T15", "03-12T15", "03-13T15", "03-14T14", "03-15T14"]
const fall: List<Text> = ["11-04T14", "11-05T14", "11-06T14", "11-07T15", "11-08T15"]

pub fn Model.new(is_spring: Bool, may_inject: Bool) -> Model {
  starts = (if is_spring { spring } else { fall }).map(text => samples.moment("2027-{text}:00:00Z"))
  days = [1, 2, 3].map(at => ModelDay {
    date: "{time.date(starts[at])}",
    starts_at: starts[at],
    hours: List.filled((starts[at + 1] - starts[at]) / 1h, [0, 0, 0]),
    cycles: [
      ModelCycle { name: "timely", deadline: starts[at - 1] + 4h, first_hour: 0 },
      ModelCycle { name: "evening", deadline: starts[at - 1] + 9h, first_hour: 0 },
      ModelCycle { name: "id1", deadline: starts[at] + 1h, first_hour: 5 },
      ModelCycle { name: "id2", deadline: starts[at] + 330m, first_hour: 9 },
      ModelCycle { name: "id3", deadline: starts[at] + 10h, first_hour: 13 },
    ],
  })

  Model { now: starts[0], days, limits: [60_000, 10_000, if may_inject { 10_000 } else { 0 }] }
}

pub fn total(hours: [Gas]) -> Gas {
  [hours.sum(gas => gas[0]), hours.sum(gas => gas[1]), hours.sum(gas => gas[2])]
}

fn exceeds(gas: Gas, limit: Gas) -> Bool {
  gas[0] > limit[0] or gas[1] > limit[1] or gas[2] > limit[2]
}

fn goes_both_ways(gas: Gas, flowed: Gas) -> Bool { gas[1] > flowed[1] and gas[2] > flowed[2] }

pub fn ModelOrder.least(self) -> Gas { total(@hours_before[..@cycle.first_hour]) }

pub fn ModelOrder.most(self) -> Gas {
  stood = total(@hours_before)
  [max(@ordered[0], stood[0]), max(@ordered[1], stood[1]), max(@ordered[2], stood[2])]
}

pub fn ModelDay.pending(self) -> ModelOrder? {
  last = try @orders.last()
  if last.confirmed is none { last } else { none }
}

pub fn ModelDay.stock(self) -> Int {
  last = @orders.last() else return 0
  min(last.stock, (last.confirmed else last.ordered)[2])
}

pub fn ModelDay.is_waiting(self, now: Moment) -> Bool {
  @pending() is some(last) and now >= last.cycle.deadline
}

// Each MWh burns 10 Dth, and each Mcf is 1.03.
pub fn planned_mwh(hour: Int) -> Int { 100 + hour }

pub fn ModelDay.burn(self) -> Int {
  var planned = 0
  for hour in 0..@hours.size {
    if not @readings.has(hour) { planned += 10 * planned_mwh(hour) }
  }

  planned + (@readings.values().sum() * 103 + 50) / 100
}

pub fn ModelDay.ends_at(self) -> Moment { @starts_at + 1h * @hours.size }

pub fn ModelDay.is_finished(self, now: Moment) -> Bool { now >= @ends_at() and @pending() is none }

pub fn ModelDay.supply(self) -> Gas { @settlement else total(@hours) }

pub fn Model.stored(self) -> Int {
  finished = @days.filter(day => day.is_finished(@now))
  @adjustments + finished.sum(day => day.supply()[2] - day.supply()[1])
}

fn Model.held(self, source: Int) -> Int {
  unfinished = @days.filter(day => not day.is_finished(@now))
  unfinished.sum(
    day => max(total(day.hours)[source], (day.pending()?.ordered else [0, 0, 0])[source])
  )
}

pub fn Model.available(self) -> Int { @stored() - @held(1) }

pub fn Model.room(self) -> Int? { (try @capacity) - @stored() - @held(2) }

fn Model.change_to(edit self, take changed: Model) -> Text {
  if changed.available() < 0 { return "storage_short" }
  if changed.room() is some(room) and room < 0 { return "storage_full" }
  self = changed
  "ok"
}

fn Model.set_day(edit self, at: Int, take day: ModelDay) -> Text {
  var changed = copy self
  changed.days[at] = day
  @change_to(changed)
}

pub fn Model.order(edit self, at: Int, cycle: ModelCycle, ordered: Gas, stock: Int) -> Text {
  var day = @days[at]
  if @now >= cycle.deadline { return "deadline_passed" }
  if day.is_waiting(@now) { return "awaiting_confirmation" }
  if day.cycles.any(other => @now < other.deadline < cycle.deadline) { return "cycle_not_open" }
  if exceeds(total(day.hours[..cycle.first_hour]), ordered) { return "already_flowed" }
  if exceeds(ordered, @limits) { return "over_limit" }
  if goes_both_ways(ordered, total(day.hours[..cycle.first_hour])) { return "both_ways" }

  day.orders.push(ModelOrder { cycle, ordered, stock, hours_before: day.hours })
  @set_day(at, day)
}

pub fn Model.confirm(edit self, at: Int, position: Int, confirmed: Gas) -> Text {
  var day = @days[at]
  order = day.orders[position]
  first_hour = order.cycle.first_hour
  if order.confirmed == confirmed { return "ok" }
  if position < day.orders.size - 1 { return "superseded" }
  if order.confirmed is not none and @now >= day.starts_at + 1h * first_hour {
    return "already_flowed"
  }

  if exceeds(order.least(), confirmed) { return "already_flowed" }
  if exceeds(confirmed, order.most()) { return "over_limit" }
  if goes_both_ways(confirmed, order.least()) { return "both_ways" }

  day.orders[position].confirmed = confirmed
  hours_left = day.hours.size - first_hour
  for source in 0..3 {
    rest = confirmed[source] - order.least()[source]
    for hour in 0..hours_left { day.hours[first_hour + hour][source] = rest / hours_left }
    for hour in 0..rest % hours_left { day.hours[first_hour + hour][source] += 1 }
  }

  @set_day(at, day)
}

pub fn Model.settle(edit self, at: Int, settled: Gas) -> Text {
  var day = @days[at]
  if @now < day.ends_at() { return "day_not_over" }
  if day.pending() is not none { return "awaiting_confirmation" }

  day.settlement = settled
  @set_day(at, day)
}

pub fn Model.adjust_storage(edit self, dth: Int) -> Text {
  @change_to(Model { ..copy self, adjustments: @adjustments + dth })
}

pub fn Model.set_capacity(edit self, dth: Int) -> Text {
  @change_to(Model { ..copy self, capacity: dth })
}

pub fn Model.enter_reading(edit self, at: Int, hour: Int, mcf: Int) -> Text {
  if @now < @days[at].starts_at + 1h * (hour + 1) { return "hour_not_over" }
  @days[at].readings[hour] = mcf
  "ok"
}

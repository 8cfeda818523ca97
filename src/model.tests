// A plain model of three gas days under examples/terms.json, written from NOTES.md. It shares no
// code with the service. Each entry returns the code of its refusal, or "ok".

import time
import ./core/samples

// From the pipeline, and from storage.
pub type Gas = [Int; 2]
pub const limits: Gas = [60_000, 10_000]

pub data ModelCycle { name: Text, deadline: Moment, first_hour: Int }

pub data ModelOrder {
  cycle: ModelCycle,
  ordered: Gas,
  hours_before: List<Gas>,  // The day's flows when it was placed.
  confirmed: Gas? = none,
}

pub data ModelDay {
  date: Text,
  starts_at: Moment,
  cycles: List<ModelCycle>,
  hours: List<Gas>,
  orders: List<ModelOrder> = [],
  readings: Map<Int, Int> = Map(),  // Mcf, by the hour's position.
  settlement: Gas? = none,
}

pub data Model { now: Moment, days: List<ModelDay>, stored: Int = 0 }

// 09:00 in Chicago, from the day before the first until the end of the last. The middle day has 23
// hours in the spring, and 25 in the fall.
const spring: List<Text> = ["03-11T15", "03-12T15", "03-13T15", "03-14T14", "03-15T14"]
const fall: List<Text> = ["11-04T14", "11-05T14", "11-06T14", "11-07T15", "11-08T15"]

pub fn Model.new(is_spring: Bool) -> Model {
  starts = (if is_spring { spring } else { fall }).map(text => samples.moment("2027-{text}:00:00Z"))
  days = [1, 2, 3].map(at => ModelDay {
    date: "{time.date(starts[at])}",
    starts_at: starts[at],
    hours: List.filled((starts[at + 1] - starts[at]) / 1h, [0, 0]),
    cycles: [
      ModelCycle { name: "timely", deadline: starts[at - 1] + 4h, first_hour: 0 },
      ModelCycle { name: "evening", deadline: starts[at - 1] + 9h, first_hour: 0 },
      ModelCycle { name: "id1", deadline: starts[at] + 1h, first_hour: 5 },
      ModelCycle { name: "id2", deadline: starts[at] + 330m, first_hour: 9 },
      ModelCycle { name: "id3", deadline: starts[at] + 10h, first_hour: 13 },
    ],
  })

  Model { now: starts[0], days }
}

pub fn total(hours: [Gas]) -> Gas { [hours.sum(gas => gas[0]), hours.sum(gas => gas[1])] }

fn exceeds(gas: Gas, limit: Gas) -> Bool { gas[0] > limit[0] or gas[1] > limit[1] }

pub fn ModelOrder.least(self) -> Gas { total(@hours_before[..@cycle.first_hour]) }

pub fn ModelOrder.most(self) -> Gas {
  stood = total(@hours_before)
  [max(@ordered[0], stood[0]), max(@ordered[1], stood[1])]
}

pub fn ModelDay.pending(self) -> ModelOrder? {
  last = try @orders.last()
  if last.confirmed is none { last } else { none }
}

pub fn ModelDay.is_waiting(self, now: Moment) -> Bool {
  @pending() is some(last) and now >= last.cycle.deadline
}

// Each MWh burns 10 Dth, and each Mcf is 1.03.
pub fn planned_mwh(hour: Int) -> Int { 100 + hour }

pub fn ModelDay.burn(self) -> Int {
  var planned = 0
  for hour in 0..@hours.size {
    if not @readings.has(hour) { planned += 10 * planned_mwh(hour) }
  }

  planned + (@readings.values().sum() * 103 + 50) / 100
}

pub fn ModelDay.ends_at(self) -> Moment { @starts_at + 1h * @hours.size }

pub fn ModelDay.taken_from_storage(self) -> Int {
  if @settlement is some(settled) { return settled[1] }
  max(total(@hours)[1], (@pending()?.ordered else [0, 0])[1])
}

pub fn Model.available(self) -> Int { @stored - @days.sum(day => day.taken_from_storage()) }

fn Model.set_day(edit self, at: Int, take day: ModelDay) -> Text {
  before = replace(edit @days[at], day)
  if @available() >= 0 { return "ok" }
  @days[at] = before
  "storage_short"
}

pub fn Model.order(edit self, at: Int, cycle: ModelCycle, ordered: Gas) -> Text {
  var day = @days[at]
  if @now >= cycle.deadline { return "deadline_passed" }
  if day.is_waiting(@now) { return "awaiting_confirmation" }
  if day.cycles.any(other => @now < other.deadline < cycle.deadline) { return "cycle_not_open" }
  if exceeds(total(day.hours[..cycle.first_hour]), ordered) { return "already_flowed" }
  if exceeds(ordered, limits) { return "over_limit" }

  day.orders.push(ModelOrder { cycle, ordered, hours_before: day.hours })
  @set_day(at, day)
}

pub fn Model.confirm(edit self, at: Int, position: Int, confirmed: Gas) -> Text {
  var day = @days[at]
  order = day.orders[position]
  first_hour = order.cycle.first_hour
  if order.confirmed == confirmed { return "ok" }
  if position < day.orders.size - 1 { return "superseded" }
  if order.confirmed is not none and @now >= day.starts_at + 1h * first_hour {
    return "already_flowed"
  }

  if exceeds(order.least(), confirmed) { return "already_flowed" }
  if exceeds(confirmed, order.most()) { return "over_limit" }

  day.orders[position].confirmed = confirmed
  hours_left = day.hours.size - first_hour
  for source in 0..2 {
    rest = confirmed[source] - order.least()[source]
    for hour in 0..hours_left { day.hours[first_hour + hour][source] = rest / hours_left }
    for hour in 0..rest % hours_left { day.hours[first_hour + hour][source] += 1 }
  }

  @set_day(at, day)
}

pub fn Model.settle(edit self, at: Int, settled: Gas) -> Text {
  var day = @days[at]
  if @now < day.ends_at() { return "day_not_over" }
  if day.pending() is not none { return "awaiting_confirmation" }

  day.settlement = settled
  @set_day(at, day)
}

pub fn Model.adjust_storage(edit self, dth: Int) -> Text {
  if @available() + dth < 0 { return "storage_short" }
  @stored += dth
  "ok"
}

pub fn Model.enter_reading(edit self, at: Int, hour: Int, mcf: Int) -> Text {
  if @now < @days[at].starts_at + 1h * (hour + 1) { return "hour_not_over" }
  @days[at].readings[hour] = mcf
  "ok"
}

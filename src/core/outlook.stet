// The next few gas days, and what they would cost with new orders for some of them.
//
// A set of new orders is a `[Supply?]`, with an item for each day, which is none if that day is
// left alone. That can differ from ordering its expected supply again, which may pay another fee.
import json { Json }
import ./calendar { Calendar, GasDay }
import ./cycles { Hour }
import ./penalties { DayImbalance }
import ./schedule { Bounds, Chance, Schedule, Supply }
import ./terms { Terms }
import ./units { Dth, Imbalance, Usd }

pub data Day {
  gas_day: GasDay,
  terms: Terms,
  burn: Dth,
  confirmed: Supply,
  expected: Supply,     // The settlement, or else the pending order, or else what's confirmed.
  pending_from: Hour?,  // The pending order's first hour, if there is such an order.
  stock: Dth = 0,
  chance: Chance?,
}

pub fn Day.of(
  current: Schedule,
  day_terms: Terms,
  burn: Dth,
  calendar: Calendar,
  now: Moment,
) -> Day {
  claim result.stock == current.stock and result.pending_from == current.pending?.first_hour
  claim if current.settlement is some(final) { result.expected == final and result.chance is none }
  claim if result.chance is some(chance) {
    now < chance.deadline <= chance.window.deadline
      and now < result.gas_day.hour_start(chance.window.first_hour)
      and chance.bounds.least.pipeline_dth
        == current.pipeline.hourly[..chance.window.first_hour].sum()
      and chance.bounds.least.storage_dth
        == current.storage.hourly[..chance.window.first_hour].sum()
      and chance.bounds.least.injection_dth
        == current.injection.hourly[..chance.window.first_hour].sum()
  }

  claim if result.chance?.bounds is some(bounds) {
    bounds.most.pipeline_dth == max(day_terms.max_pipeline_dth, bounds.least.pipeline_dth)
      and bounds.most.storage_dth == max(day_terms.max_storage_dth, bounds.least.storage_dth)
      and bounds.most.injection_dth == max(day_terms.max_injection_dth, bounds.least.injection_dth)
  }

  // No recommendation replaces an order that's past its deadline, by its own terms or by new ones.
  claim if result.chance is not none and current.pending is some(order) {
    now < order.deadline and any own in day_terms.cycles {
      own.name == order.cycle and not own.has_passed(calendar, current.day.date, now)
    }
  }

  Day {
    gas_day: current.day,
    terms: day_terms,
    burn,
    confirmed: current.confirmed(),
    expected: current.settlement else current.pending?.ordered else current.confirmed(),
    pending_from: current.pending?.first_hour,
    stock: current.stock,
    chance: current.next_chance(day_terms, calendar, now),
  }
}

pub fn Day.supply_with(self, order: Supply?) -> Supply { order else @expected }

pub fn Day.is_due_by(self, time: Moment) -> Bool {
  @chance is some(chance) and chance.deadline <= time
}

// What a recommendation may choose from: the orders that would be taken, and that keep the stock.
pub fn Day.choices(self) -> Bounds? { (try @chance).bounds.keeping(@stock) }

pub fn Day.may_inject(self) -> Bool {
  @chance?.bounds is some(bounds) and bounds.most.injection_dth > bounds.least.injection_dth
}

pub fn Day.held_storage(self) -> Dth { max(@confirmed.storage_dth, @expected.storage_dth) }

pub fn Day.held_room(self) -> Dth { max(@confirmed.injection_dth, @expected.injection_dth) }

// The first hour of the new order, or else of the pending one, while the day is offered a cycle.
fn Day.open_change_from(self, order: Supply?) -> Hour? {
  chance = try @chance
  if order is none { @pending_from } else { chance.window.first_hour }
}

// This leaves out the fees for intraday changes that are confirmed or past their deadline, since no
// choice can now avoid them.
fn Day.fees(self, order: Supply?) -> Usd {
  supply = @supply_with(order)
  is_intraday = @open_change_from(order) is some(hour) and hour > 0
  changed = if is_intraday { (supply.pipeline_dth - @confirmed.pipeline_dth).abs() } else { 0 }
  @terms.storage_usd_per_dth * supply.storage_dth
    + @terms.injection_usd_per_dth * supply.injection_dth
    + @terms.intraday_usd_per_dth * changed
}

// Returns none if the day gets that supply with no new order. Its pending order may still be worth
// placing again, if new terms let it flow from the day's first hour.
pub fn Day.order_for(self, supply: Supply) -> Supply? {
  if supply != @expected { return supply }
  if @fees(supply) < @fees(none) and (try @choices()).has(supply) { supply } else { none }
}

pub data Outlook {
  opening: Imbalance,
  available_storage: Size,
  room: Size?,  // It's none if storage has no limit.
  days: List<Day>,
}

pub data Cost is Json { penalties_usd: Usd, fees_usd: Usd, total_usd: Usd }

pub fn Outlook.no_orders(self) -> List<Supply?> { List.filled(@days.size, none) }

// Adds each pending order that's worth placing again, if its day has no new one.
pub fn Outlook.with_repeats(self, orders: [Supply?]) -> List<Supply?> {
  List.filled_by(@days.size, at => orders[at] else @days[at].order_for(@days[at].expected))
}

pub fn Outlook.cost(self, orders: [Supply?]) -> Cost {
  require orders.size == @days.size
  claim is_cost_of(result, self, orders)

  var charged: Usd = 0, fees: Usd = 0, running: Int = @opening
  for at, day in @days {
    invariant running == opening_of(self, orders, at)
    invariant charged.units == range_list(0, at).sum(done => penalty_on(self, orders, done))
    invariant fees.units == range_list(0, at).sum(done => fees_on(self, orders, done))

    daily = day.supply_with(orders[at]).total() - day.burn
    running += daily
    charged += penalties.total(day.terms.penalties, DayImbalance { daily, running, burn: day.burn })
    fees += day.fees(orders[at])
  }

  Cost { penalties_usd: charged, fees_usd: fees, total_usd: charged + fees }
}

// Stock is given no value, and its injection is charged like any other.
pub proof fn stock_changes_no_cost(ahead: Outlook, other: Outlook, orders: [Supply?]) {
  require other.opening == ahead.opening, other.days.size == ahead.days.size
  require every at, day in ahead.days {
    identical(other.days[at], Day { ..day, stock: other.days[at].stock })
  }

  claim total_due(other, orders) == total_due(ahead, orders)

  prove every at in 0..ahead.days.size {
    penalty_on(other, orders, at) == penalty_on(ahead, orders, at)
  }

  prove every at in 0..ahead.days.size { fees_on(other, orders, at) == fees_on(ahead, orders, at) }
}

// What the days need of storage, beyond what's held for them.
pub data Needs { gas: Int = 0, room: Int = 0 }

// What one day gives up isn't available to another, since the pipeline has yet to confirm that.
pub fn Outlook.needs(self, orders: [Supply?]) -> Needs {
  claim result.gas == storage_needed(self, orders, @days.size)
  claim result.room == room_needed(self, orders, @days.size)

  var needed = Needs {}
  for at, day in @days {
    // The gas and the room are counted alike, over the days so far.
    invariant needed.gas == storage_needed(self, orders, at)
    invariant needed.room == room_needed(self, orders, at)

    supply = orders[at] else continue
    needed.gas += max(supply.storage_dth - day.held_storage(), 0)
    needed.room += max(supply.injection_dth - day.held_room(), 0)
  }

  needed
}

pub fn Outlook.has_storage_for(self, orders: [Supply?]) -> Bool {
  claim result == fits_in_storage(self, orders)

  needed = @needs(orders)
  needed.gas <= @available_storage and not (@room is some(room) and needed.room > room)
}

pub proof fn fewer_changes_fit(ahead: Outlook, orders: [Supply?], fewer: [Supply?]) {
  require orders.size == ahead.days.size, fewer.size == ahead.days.size
  require every at, day in ahead.days {
    fewer[at] == orders[at] or day.supply_with(fewer[at]) == day.expected
  }

  claim if fits_in_storage(ahead, orders) { fits_in_storage(ahead, fewer) }
}

// Each order would be taken and keeps its day's stock, and storage has enough for them all.
pub spec fn is_allowed(ahead: Outlook, orders: [Supply?]) -> Bool {
  is_in_bounds(ahead, orders) and fits_in_storage(ahead, orders)
}

pub spec fn is_in_bounds(ahead: Outlook, orders: [Supply?]) -> Bool {
  orders.size == ahead.days.size and every at, day in ahead.days {
    if orders[at] is some(supply) {
      day.chance is some(chance)
        and schedule.is_within(supply, chance.bounds)
        and supply.injection_dth >= day.stock
    }
  }
}

pub spec fn fits_in_storage(ahead: Outlook, orders: [Supply?]) -> Bool {
  storage_needed(ahead, orders, ahead.days.size) <= ahead.available_storage
    and has_room_for(ahead, room_needed(ahead, orders, ahead.days.size))
}

pub spec fn has_room_for(ahead: Outlook, dth: Int) -> Bool {
  room = ahead.room else return true
  dth <= room
}

// A day that's left alone needs nothing more of storage.
pub spec fn ordered_on(orders: [Supply?], at: Int) -> Supply {
  order = orders.get(at) else return schedule.no_supply
  order else schedule.no_supply
}

pub spec fn storage_needed(ahead: Outlook, orders: [Supply?], days: Int) -> Int {
  range_list(0, days).sum(at => extra_storage(ahead, at, ordered_on(orders, at)))
}

// What a day would withdraw beyond the gas that's already held for it.
pub spec fn extra_storage(ahead: Outlook, at: Int, supply: Supply) -> Int {
  claim result >= 0

  day = ahead.days.get(at) else return 0
  max(supply.storage_dth - max(day.confirmed.storage_dth, day.expected.storage_dth), 0)
}

pub spec fn room_needed(ahead: Outlook, orders: [Supply?], days: Int) -> Int {
  range_list(0, days).sum(at => extra_room(ahead, at, ordered_on(orders, at)))
}

// What a day would inject beyond the room that's already held for it.
pub spec fn extra_room(ahead: Outlook, at: Int, supply: Supply) -> Int {
  claim result >= 0

  day = ahead.days.get(at) else return 0
  max(supply.injection_dth - max(day.confirmed.injection_dth, day.expected.injection_dth), 0)
}

// ## The projected cost, in README.md's words
// Amounts are in hundredths of a cent.

pub spec fn is_cost_of(cost: Cost, ahead: Outlook, orders: [Supply?]) -> Bool {
  cost.penalties_usd.units == penalties_due(ahead, orders)
    and cost.fees_usd.units == fees_due(ahead, orders)
    and cost.total_usd.units == total_due(ahead, orders)
}

pub spec fn total_due(ahead: Outlook, orders: [Supply?]) -> Int {
  penalties_due(ahead, orders) + fees_due(ahead, orders)
}

pub spec fn penalties_due(ahead: Outlook, orders: [Supply?]) -> Int {
  opaque
  range_list(0, ahead.days.size).sum(at => penalty_on(ahead, orders, at))
}

pub spec fn fees_due(ahead: Outlook, orders: [Supply?]) -> Int {
  opaque
  range_list(0, ahead.days.size).sum(at => fees_on(ahead, orders, at))
}

pub spec fn penalty_on(ahead: Outlook, orders: [Supply?], at: Int) -> Int {
  day = ahead.days.get(at) else return 0
  daily = surplus_on(ahead, orders, at)
  penalties.due(day.terms.penalties, daily, opening_of(ahead, orders, at) + daily, day.burn)
}

pub spec fn opening_of(ahead: Outlook, orders: [Supply?], at: Int) -> Int {
  ahead.opening + range_list(0, at).sum(earlier => surplus_on(ahead, orders, earlier))
}

pub spec fn surplus_on(ahead: Outlook, orders: [Supply?], at: Int) -> Int {
  day = ahead.days.get(at) else return 0
  order = orders.get(at) else return 0
  supply = order else day.expected
  supply.pipeline_dth + supply.storage_dth - supply.injection_dth - day.burn
}

pub spec fn fees_on(ahead: Outlook, orders: [Supply?], at: Int) -> Int {
  day = ahead.days.get(at) else return 0
  order = orders.get(at) else return 0
  supply = order else day.expected
  for_storage = day.terms.storage_usd_per_dth.units * supply.storage_dth
    + day.terms.injection_usd_per_dth.units * supply.injection_dth
  chance = day.chance else return for_storage
  first_hour: Hour? = if order is none { day.pending_from } else { chance.window.first_hour }
  if first_hour is none or first_hour == 0 { return for_storage }
  changed = (supply.pipeline_dth - day.confirmed.pipeline_dth).abs()
  for_storage + day.terms.intraday_usd_per_dth.units * changed
}

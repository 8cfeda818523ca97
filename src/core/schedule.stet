// A gas day's confirmed deliveries, and the rules for revising them. An order gives the whole day's
// quantities, and takes effect when the pipeline confirms it, perhaps for other quantities.
import json { Json }
import sql { Row }
import ./calendar { Calendar, GasDay }
import ./cycles { Hour, Window }
import ./flow { Flow }
import ./terms { Terms }
import ./timetable { Timetable }
import ./units { Dth }

// `storage_dth` is withdrawn from storage, and `injection_dth` is put into it.
pub data Supply is Json, Row { pipeline_dth: Dth, storage_dth: Dth, injection_dth: Dth = 0 }

pub const no_supply = Supply { pipeline_dth: 0, storage_dth: 0 }

pub fn Supply.net_withdrawal(self) -> Int { @storage_dth - @injection_dth }

pub fn Supply.total(self) -> Int { @pipeline_dth + @net_withdrawal() }

pub fn Supply.fits_in(self, limit: Supply) -> Bool {
  @pipeline_dth <= limit.pipeline_dth
    and @storage_dth <= limit.storage_dth
    and @injection_dth <= limit.injection_dth
}

pub fn Supply.at_least(self, other: Supply) -> Supply {
  Supply {
    pipeline_dth: max(@pipeline_dth, other.pipeline_dth),
    storage_dth: max(@storage_dth, other.storage_dth),
    injection_dth: max(@injection_dth, other.injection_dth),
  }
}

pub type Refusal =
  | unknown_cycle
  | deadline_passed
  | cycle_not_open
  | awaiting_confirmation
  | already_flowed(Supply)
  | over_limit(Supply)
  | both_ways
  | superseded
  | too_late_to_correct

// The quantities that an order or a confirmation may have. The least is what will have flowed.
pub data Bounds { least: Supply, most: Supply } where least.fits_in(most)

pub spec fn is_within(supply: Supply, bounds: Bounds) -> Bool {
  bounds.least.pipeline_dth <= supply.pipeline_dth <= bounds.most.pipeline_dth
    and bounds.least.storage_dth <= supply.storage_dth <= bounds.most.storage_dth
    and bounds.least.injection_dth <= supply.injection_dth <= bounds.most.injection_dth
    and (supply.storage_dth == bounds.least.storage_dth
      or supply.injection_dth == bounds.least.injection_dth)
}

pub fn Bounds.has(self, supply: Supply) -> Bool {
  claim result == is_within(supply, self)

  @nearest(supply.pipeline_dth, supply.net_withdrawal()) == supply
}

// Beyond what will have flowed, this withdraws or injects, and never both.
pub fn Bounds.nearest(self, pipeline_dth: Int, net_withdrawal: Int) -> Supply {
  claim is_within(result, self)

  further = net_withdrawal - @least.net_withdrawal()
  Supply {
    pipeline_dth: pipeline_dth.clamp(@least.pipeline_dth, @most.pipeline_dth),
    storage_dth: (@least.storage_dth + further).clamp(@least.storage_dth, @most.storage_dth),
    injection_dth: (@least.injection_dth - further).clamp(
      @least.injection_dth, @most.injection_dth,
    ),
  }
}

// Narrows the bounds to what injects at least that stock. It returns none if nothing in them does.
pub fn Bounds.keeping(self, stock: Dth) -> Bounds? {
  claim every supply: Supply {
    (result is some(narrowed) and is_within(supply, narrowed))
      == (is_within(supply, self) and supply.injection_dth >= stock)
  }

  if stock <= @least.injection_dth { return self }
  if stock > @most.injection_dth { return none }

  // The remaining hours have to inject, so they can't withdraw.
  Bounds {
    least: Supply { ..@least, injection_dth: stock },
    most: Supply { ..@most, storage_dth: @least.storage_dth },
  }
}

fn Bounds.enforce(self, supply: Supply) {
  if not @least.fits_in(supply) { fail Refusal.already_flowed(@least) }
  if not supply.fits_in(@most) { fail Refusal.over_limit(@most) }
  if supply.storage_dth > @least.storage_dth and supply.injection_dth > @least.injection_dth {
    fail Refusal.both_ways
  }
}

// What may be ordered before the day's next deadline. That's the window's, unless new terms have
// moved it past the deadline of the pending order that would be replaced.
pub data Chance { window: Window, deadline: Moment, bounds: Bounds }

// An order that the pipeline hasn't answered. Its deadline and first hour are those that its cycle
// had when it was placed.
pub data Pending { cycle: Text, deadline: Moment, first_hour: Hour, ordered: Supply }

pub type Schedule {
  pub readonly day: GasDay,
  pub readonly settlement: Supply?,
  pub readonly pipeline: Flow,
  pub readonly storage: Flow,
  pub readonly injection: Flow,
  pub pending: Pending? = none,
  pub stock: Dth = 0,  // The injection that recommendations have to keep. It binds no order.
}
  claim @pipeline.hourly.size == @day.hours and @storage.hourly.size == @day.hours
  claim @injection.hourly.size == @day.hours

  // No hour both withdraws and injects.
  claim every hour in 0..@day.hours { @storage.hourly[hour] == 0 or @injection.hourly[hour] == 0 }

pub fn Schedule.new(day: GasDay, settlement: Supply? = none) -> Schedule {
  Schedule {
    day,
    settlement,
    pipeline: Flow.new(day.hours),
    storage: Flow.new(day.hours),
    injection: Flow.new(day.hours),
  }
}

pub fn Schedule.confirmed(self) -> Supply {
  Supply {
    pipeline_dth: @pipeline.total,
    storage_dth: @storage.total,
    injection_dth: @injection.total,
  }
}

fn Schedule.flowed_before(self, hour: Hour) -> Supply {
  Supply {
    pipeline_dth: @pipeline.before(hour),
    storage_dth: @storage.before(hour),
    injection_dth: @injection.before(hour),
  }
}

fn Schedule.timetable(self, terms: Terms, calendar: Calendar, now: Moment) -> Timetable {
  Timetable { cycles: terms.cycles, calendar, day: @day, is_settled: @settlement is not none, now }
}

pub fn Schedule.next_chance(self, terms: Terms, calendar: Calendar, now: Moment) -> Chance? {
  claim if result is some(chance) {
    now < chance.deadline <= chance.window.deadline
      and cycles.is_ahead_of_its_gas(chance.window, @day)
  }

  claim if @settlement is not none { result is none }

  times = @timetable(terms, calendar, now)
  window = try times.open_window()
  var deadline = window.deadline
  if @pending is some(order) {
    deadline = min(deadline, try times.replaceable_until(order.cycle, order.deadline))
  }

  // If the limits were lowered during the day, an order can still stop the flow.
  least = @flowed_before(window.first_hour)
  limits = Supply {
    pipeline_dth: terms.max_pipeline_dth,
    storage_dth: terms.max_storage_dth,
    injection_dth: terms.max_injection_dth,
  }

  Chance { window, deadline, bounds: Bounds { least, most: limits.at_least(least) } }
}

// A day with a pending order either waits or is offered a cycle, so none is passed over in silence.
// If it waits, it's told the deadline that it would be offered once the order is answered. Nothing
// calls this. It's here for its claim.
pub fn waits_unless_offered(
  current: Schedule,
  answered: Schedule,
  terms: Terms,
  calendar: Calendar,
  now: Moment,
) -> Bool {
  require answered.pending is none, answered.day == current.day
  require answered.settlement == current.settlement
  claim result

  order = current.pending else return true
  offered = current.next_chance(terms, calendar, now)
  once_answered = answered.next_chance(terms, calendar, now)
  match current.timetable(terms, calendar, now).standing(order.cycle, order.deadline) {
    :replaceable(until) => offered?.deadline == until
    :waiting(next_deadline) => offered is none and once_answered?.deadline == next_deadline
  }
}

// Returns the order's window. The order names its cycle, so that one that arrives a second late is
// refused, and doesn't slip into the next.
pub fn Schedule.check_order(
  self,
  cycle: Str,
  ordered: Supply,
  terms: Terms,
  calendar: Calendar,
  now: Moment,
) -> Window {
  claim if succeeds { result.cycle == cycle and now < result.deadline }

  // It's only about hours that haven't begun, and takes back none of the gas before them.
  claim if succeeds {
    result.first_hour < @day.hours and now < @day.hour_start(result.first_hour)
  }

  claim if succeeds {
    ordered.pipeline_dth >= @pipeline.hourly[..result.first_hour].sum()
      and ordered.storage_dth >= @storage.hourly[..result.first_hour].sum()
      and ordered.injection_dth >= @injection.hourly[..result.first_hour].sum()
  }

  // It asks for no further gas beyond the contract's limits.
  claim if succeeds {
    ordered.pipeline_dth <= max(terms.max_pipeline_dth, @pipeline.hourly[..result.first_hour].sum())
      and ordered.storage_dth
        <= max(terms.max_storage_dth, @storage.hourly[..result.first_hour].sum())
      and ordered.injection_dth
        <= max(terms.max_injection_dth, @injection.hourly[..result.first_hour].sum())
  }

  // It doesn't ask for both a further withdrawal and a further injection.
  claim if succeeds {
    ordered.storage_dth == @storage.hourly[..result.first_hour].sum()
      or ordered.injection_dth == @injection.hourly[..result.first_hour].sum()
  }

  // An order that's past its deadline is never replaced, since its gas may flow. New terms may have
  // moved that deadline, so it's judged by them too.
  claim if succeeds and @pending is some(order) {
    now < order.deadline and any own in terms.cycles {
      own.name == order.cycle and not own.has_passed(calendar, @day.date, now)
    }
  }

  claim if @settlement is not none { fails }

  // It accepts whatever `next_chance` offers, which is what recommendations choose from.
  claim if @next_chance(terms, calendar, now) is some(open)
      and open.window.cycle == cycle
      and is_within(ordered, open.bounds) {
    succeeds
  }

  times = @timetable(terms, calendar, now)
  deadline = times.deadline_of(cycle) else fail Refusal.unknown_cycle
  if times.has_passed(deadline) { fail Refusal.deadline_passed }

  // If the pending order can't be replaced, no other can follow it until it's answered, since
  // nobody knows how much gas will have flowed.
  if @pending is some(order) and times.replaceable_until(order.cycle, order.deadline) is none {
    fail Refusal.awaiting_confirmation
  }

  chance = @next_chance(terms, calendar, now) else fail Refusal.cycle_not_open
  if chance.window.cycle != cycle { fail Refusal.cycle_not_open }
  chance.bounds.enforce(ordered)
  chance.window
}

// The pipeline may cut an order, or turn it down by confirming the quantities that stood before.
pub fn Schedule.confirm(edit self, first_hour: Hour, ordered: Supply, confirmed: Supply) {
  require first_hour < @day.hours
  claim @day == old @day
  claim @pipeline.hourly[..first_hour] == (old @pipeline).hourly[..first_hour]
  claim @storage.hourly[..first_hour] == (old @storage).hourly[..first_hour]
  claim @injection.hourly[..first_hour] == (old @injection).hourly[..first_hour]
  claim if succeeds {
    @pipeline.hourly.sum() == confirmed.pipeline_dth
      and @storage.hourly.sum() == confirmed.storage_dth
      and @injection.hourly.sum() == confirmed.injection_dth
  }

  claim if succeeds {
    @pipeline.hourly == flow.respread((old @pipeline).hourly, first_hour, confirmed.pipeline_dth)
      and @storage.hourly == flow.respread((old @storage).hourly, first_hour, confirmed.storage_dth)
      and @injection.hourly
        == flow.respread((old @injection).hourly, first_hour, confirmed.injection_dth)
  }

  claim succeeds
    == (can_confirm(
      (old @pipeline).hourly,
      first_hour,
      ordered.pipeline_dth,
      confirmed.pipeline_dth,
    )
      and can_confirm((old @storage).hourly, first_hour, ordered.storage_dth, confirmed.storage_dth)
      and can_confirm(
        (old @injection).hourly,
        first_hour,
        ordered.injection_dth,
        confirmed.injection_dth,
      )
      and goes_one_way((old @storage).hourly, (old @injection).hourly, first_hour, confirmed))

  bounds = Bounds { least: @flowed_before(first_hour), most: ordered.at_least(@confirmed()) }
  bounds.enforce(confirmed)
  @pipeline = @pipeline.revised(first_hour, confirmed.pipeline_dth)
  @storage = @storage.revised(first_hour, confirmed.storage_dth)
  @injection = @injection.revised(first_hour, confirmed.injection_dth)
}

pub spec fn can_confirm(hourly: [Int], first_hour: Hour, ordered: Int, confirmed: Int) -> Bool {
  first_hour < hourly.size and hourly[..first_hour].sum() <= confirmed <= max(ordered, hourly.sum())
}

pub spec fn goes_one_way(
  withdrawn: [Int],
  injected: [Int],
  first_hour: Hour,
  confirmed: Supply,
) -> Bool {
  first_hour < min(withdrawn.size, injected.size)
    and (confirmed.storage_dth <= withdrawn[..first_hour].sum()
      or confirmed.injection_dth <= injected[..first_hour].sum())
}

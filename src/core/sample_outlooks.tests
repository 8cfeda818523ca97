// Outlooks that several modules' tests share.
import random { Rng }
import ./calendar { GasDay, days_after }
import ./outlook { Day, Outlook }
import ./samples { central, date, moment, supply, usual_terms }
import ./schedule { Bounds, Chance, Schedule, Supply, no_supply }
import ./cycles { Hour, Window }
import ./penalties { Basis, Penalty, Side }
import ./units { Usd }
import ./terms { Terms }

fn gas_day_at(at: Int) -> GasDay { central().day(days_after(date("2027-03-02"), at)) }

// Takes each day's confirmed pipeline gas and burn, from 2027-03-02, at a local time on that date.
pub fn outlook_at(
  time: Str,
  days: [(Int, Int)],
  storage: Size = 0,
  day_terms: Terms = usual_terms(),
  room: Size? = none,
) -> Outlook {
  now = moment("2027-03-02T{time}:00-06:00")
  var built = Outlook { opening: 0, available_storage: storage, room, days: [] }
  for at, (confirmed, burn) in days {
    var current = Schedule.new(gas_day_at(at))
    current.confirm(0, supply(confirmed), supply(confirmed))
    built.days.push(Day.of(current, day_terms, burn, central(), now))
  }

  built
}

// ## Small outlooks
// Their numbers are small, so that ties and limits are common, and every supply can be tried. Their
// rates are in hundredths of a cent.

pub data SmallDay {
  burn: Int = 0,
  confirmed: Supply = no_supply,
  pending: Supply? = none,
  least: Supply = no_supply,  // The bounds of a new order.
  most: Supply = no_supply,
  first_hour: Hour = 0,  // From which a pending order or a new one flows.
  has_cycle_left: Bool = true,
  penalties: List<Penalty> = [],
  storage_rate: Int = 0,
  injection_rate: Int = 0,
  intraday_rate: Int = 0,
}

pub fn small_penalty(basis: Basis, side: Side, rate: Int, tolerance: Int = 0) -> Penalty {
  Penalty { basis, side, tolerance_dth: tolerance, usd_per_dth: Usd.units(rate) }
}

pub fn small_outlook(days: [SmallDay], opening: Int, storage: Size, room: Size? = none) -> Outlook {
  Outlook {
    opening,
    available_storage: storage,
    room,
    days: List.filled_by(days.size, at => days[at].on(gas_day_at(at))),
  }
}

fn SmallDay.on(self, gas_day: GasDay) -> Day {
  window = Window { cycle: "small", deadline: gas_day.starts_at, first_hour: @first_hour }
  chance = Chance {
    window,
    deadline: window.deadline,
    bounds: Bounds { least: @least, most: @most },
  }

  Day {
    gas_day,
    terms: Terms {
      ..usual_terms(),
      penalties: @penalties,
      storage_usd_per_dth: Usd.units(@storage_rate),
      injection_usd_per_dth: Usd.units(@injection_rate),
      intraday_usd_per_dth: Usd.units(@intraday_rate),
    },
    burn: @burn,
    confirmed: @confirmed,
    expected: @pending else @confirmed,
    pending_from: if @pending is none { none } else { @first_hour },
    chance: if @has_cycle_left { chance } else { none },
  }
}

// No drawn quantity is larger than this.
const largest_burn = 12

// The most that a drawn outlook can be scaled by, since a day has at most ten million Dth.
pub const largest_scale = 10_000_000 / largest_burn

// Multiplies each of an outlook's quantities.
pub fn scaled(take small: Outlook, scale: Int) -> Outlook {
  small.opening *= scale
  small.available_storage *= scale
  if edit small.room is some(room) { room *= scale }
  for edit day in small.days {
    day.burn *= scale
    day.stock *= scale
    day.confirmed = scaled_supply(day.confirmed, scale)
    day.expected = scaled_supply(day.expected, scale)
    for edit penalty in day.terms.penalties { penalty.tolerance_dth *= scale }
    if edit day.chance is some(chance) {
      chance.bounds = Bounds {
        least: scaled_supply(chance.bounds.least, scale),
        most: scaled_supply(chance.bounds.most, scale),
      }
    }
  }

  small
}

fn scaled_supply(small: Supply, scale: Int) -> Supply {
  supply(small.pipeline_dth * scale, small.storage_dth * scale, small.injection_dth * scale)
}

// ## Drawn from a test's parameters
// These have no injections, and may have lowered limits. One that fails is shrunk.

pub type Few = Int where 0 <= it <= 3
type DrawnBurn = Int where 0 <= it <= largest_burn
type DrawnHour = Int where 0 <= it <= 2

// This holds one time in four. A Bool would leave too few outlooks whose days are all ordinary.
data Seldom { first_toss: Bool, second_toss: Bool }

fn Seldom.holds(self) -> Bool { @first_toss and @second_toss }

data DrawnGas { pipeline: Few, storage: Few }

fn DrawnGas.supply(self) -> Supply { supply(@pipeline, @storage) }

data DrawnPenalty { basis: Basis, side: Side, tolerance: Few, rate: Few }

pub data DrawnDay {
  burn: DrawnBurn,
  confirmed: DrawnGas,
  pending: DrawnGas?,
  flowed: DrawnGas,
  limit_above_flowed: DrawnGas,
  first_hour: DrawnHour,
  has_no_cycle_left: Seldom,
  has_new_terms: Seldom,  // They may have left the standing order out of bounds.
  storage_rate: Few,
  intraday_rate: Few,
  penalties: [DrawnPenalty; 3],
}

fn DrawnDay.small(self) -> SmallDay {
  // Only confirmed gas flows.
  least =
    supply(min(@flowed.pipeline, @confirmed.pipeline), min(@flowed.storage, @confirmed.storage))
  var pending = @pending?.supply()
  var most = supply(
    least.pipeline_dth + @limit_above_flowed.pipeline,
    least.storage_dth + @limit_above_flowed.storage,
  )

  if not @has_new_terms.holds() {
    pending = pending?.at_least(least)
    most = most.at_least(pending else @confirmed.supply())
  }

  SmallDay {
    burn: @burn,
    confirmed: @confirmed.supply(),
    pending,
    least,
    most,
    first_hour: @first_hour,
    has_cycle_left: not @has_no_cycle_left.holds(),
    penalties: @penalties.map(
      each => small_penalty(each.basis, each.side, each.rate * 2, each.tolerance)
    ),
    storage_rate: @storage_rate,
    intraday_rate: @intraday_rate,
  }
}

// It opens with a shortfall or a surplus of 1 or 3.
pub fn drawn_outlook(days: [DrawnDay], opening: Few, storage: Few) -> Outlook {
  small_outlook(days.map(day => day.small()), [-3, -1, 1, 3][opening], storage)
}

// ## Drawn from a seed
// These have injections, and up to nine days that compete for the gas and for the room at once.
// search.tests keeps some seeds for the outlooks that they give, so don't add or reorder a draw.

pub fn injecting_outlook(seed: u32) -> Outlook {
  var rng = random.new(seed)
  opening = rng.below(9) - 4
  storage = rng.below(4)
  room: Size? = if rng.below(8) == 0 { none } else { rng.below(4) }
  days = List.filled_by(2 + rng.below(8), _ => injecting_day(edit rng))
  small_outlook(days, opening, storage, room)
}

// The same, with some or all of each day's injection meant as stock.
pub fn stocked_outlook(seed: u32) -> Outlook {
  var ahead = injecting_outlook(seed), rng = random.new(~seed)
  for edit day in ahead.days {
    day.stock = max(day.expected.injection_dth - [0, 0, 1, 2][rng.below(4)], 0)
  }

  ahead
}

// The same again, with pending orders that may flow from another hour than their replacements
// would.
pub fn moved_outlook(seed: u32) -> Outlook {
  var ahead = stocked_outlook(seed), rng = random.new(seed +% 1)
  for edit day in ahead.days {
    bounds = day.chance?.bounds else continue
    day.expected.pipeline_dth = draw_within(edit rng, bounds).pipeline_dth
    day.pending_from = rng.below(2)
  }

  ahead
}

fn injecting_day(edit rng: Rng) -> SmallDay {
  least = supply(rng.below(4), rng.below(2), rng.below(2))
  most = supply(
    least.pipeline_dth + rng.below(3),
    least.storage_dth + rng.below(3),
    least.injection_dth + rng.below(3),
  )
  bounds = Bounds { least, most }
  SmallDay {
    least,
    most,
    confirmed: if rng.below(2) == 0 { least } else { draw_within(edit rng, bounds) },
    first_hour: rng.below(2),
    penalties: List.filled_by(4, _ => {
      (basis, side, tolerance) = (Basis.all[rng.below(2)], Side.all[rng.below(3)], rng.below(2))
      small_penalty(basis, side, rate: rng.below(20), tolerance)
    }),
    storage_rate: rng.below(4),
    injection_rate: rng.below(4),
    intraday_rate: rng.below(20),
    burn: max(least.total() + rng.below(6) - 2, 0),
    pending: if rng.below(4) == 0 { draw_within(edit rng, bounds) } else { none },
    has_cycle_left: rng.below(8) != 0,
  }
}

fn draw_within(edit rng: Rng, bounds: Bounds) -> Supply {
  bounds.nearest(
    bounds.least.pipeline_dth + rng.below(3),
    bounds.least.net_withdrawal() + rng.below(5) - 2,
  )
}

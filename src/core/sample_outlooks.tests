// Outlooks that several modules' tests share.
import random { Rng }
import ./calendar { days_after }
import ./outlook { Day, Outlook }
import ./samples { central, date, moment, supply, usual_terms }
import ./schedule { Bounds, Chance, Schedule, Supply }
import ./cycles { Window }
import ./penalties { Basis, Penalty, Side }
import ./units { Usd }
import ./terms { Terms }

// Takes each day's confirmed pipeline gas and burn, from 2027-03-02, at a local time on that date.
pub fn outlook_at(
  time: Str,
  days: [(Int, Int)],
  storage: Size = 0,
  day_terms: Terms = usual_terms(),
  room: Size? = none,
) -> Outlook {
  now = moment("2027-03-02T{time}:00-06:00")
  var built = Outlook { opening: 0, available_storage: storage, room, days: [] }
  for at, (confirmed, burn) in days {
    var current = Schedule.new(central().day(days_after(date("2027-03-02"), at)))
    current.confirm(0, supply(confirmed), supply(confirmed))
    built.days.push(Day.of(current, day_terms, burn, central(), now))
  }

  built
}

// ## Generated outlooks
// Their numbers are small, so that ties and limits are common, and every supply can be tried.

pub type Few = Int where 0 <= it <= 3
pub data DrawnPenalty { basis: Basis, side: Side, tolerance: Few, rate: Few }

pub data DrawnDay {
  burn: (Few, Few),
  confirmed: (Few, Few),
  pending: (Few, Few)?,
  least: (Few, Few),
  room: (Few, Few),
  first_hour: Few,     // With 3, the day has no cycle left.
  terms_changed: Few,  // With 3, new terms may have left the standing order out of bounds.
  fees: (Few, Few),
  penalties: [DrawnPenalty; 3],
}

fn DrawnDay.day(self, at: Int, scale: Int) -> Day {
  gas_day = central().day(days_after(date("2027-03-02"), at))
  penalties = @penalties.map(drawn => Penalty {
    basis: drawn.basis,
    side: drawn.side,
    tolerance_dth: drawn.tolerance * scale,
    usd_per_dth: Usd.units(drawn.rate * 2),
  })

  flowed = (min(@least.0, @confirmed.0), min(@least.1, @confirmed.1))  // Only confirmed gas flows.
  least = supply(flowed.0 * scale, flowed.1 * scale)
  ordered = @pending else @confirmed
  standing = supply(ordered.0 * scale, ordered.1 * scale)
  limit = supply((flowed.0 + @room.0) * scale, (flowed.1 + @room.1) * scale)
  expected = if @terms_changed == 3 { standing } else { standing.at_least(least) }
  bounds = Bounds {
    least,
    most: if @terms_changed == 3 { limit } else { limit.at_least(expected) },
  }

  window = Window { cycle: "drawn", deadline: gas_day.starts_at, first_hour: @first_hour }
  Day {
    gas_day,
    terms: Terms {
      ..usual_terms(),
      penalties,
      storage_usd_per_dth: Usd.units(@fees.0),
      intraday_usd_per_dth: Usd.units(@fees.1),
    },
    burn: (@burn.0 * 3 + @burn.1) * scale,
    confirmed: supply(@confirmed.0 * scale, @confirmed.1 * scale),
    expected,
    pending_from: @first_hour,
    chance: if @first_hour < 3 {
      Chance { window, deadline: window.deadline, bounds }
    } else {
      none
    },
  }
}

pub fn drawn_outlook(days: [DrawnDay], opening: Few, storage: Few, scale: Int = 1) -> Outlook {
  Outlook {
    opening: (opening * 2 - 3) * scale,
    available_storage: storage * scale,
    room: none,
    days: List.filled_by(days.size, at => days[at].day(at, scale)),
  }
}

// ## Generated outlooks with injections
// These come from a seed, since several days have to compete for the gas and for the room at once.

// Another scale multiplies each of the same outlook's quantities.
pub fn injecting_outlook(seed: u32, scale: Int = 1) -> Outlook {
  var rng = random.new(seed)
  Outlook {
    opening: (rng.below(9) - 4) * scale,
    available_storage: rng.below(4) * scale,
    room: if rng.below(8) == 0 { none } else { rng.below(4) * scale },
    days: List.filled_by(2 + rng.below(8), at => injecting_day(edit rng, at, scale)),
  }
}

// The same, with some or all of each day's injection meant as stock.
pub fn stocked_outlook(seed: u32, scale: Int = 1) -> Outlook {
  var ahead = injecting_outlook(seed, scale), rng = random.new(~seed)
  for edit day in ahead.days {
    day.stock = max(day.expected.injection_dth - [0, 0, 1, 2][rng.below(4)] * scale, 0)
  }

  ahead
}

// The same again, with pending orders that may flow from another hour than their replacements
// would.
pub fn moved_outlook(seed: u32, scale: Int = 1) -> Outlook {
  var ahead = stocked_outlook(seed, scale), rng = random.new(seed +% 1)
  for edit day in ahead.days {
    bounds = day.chance?.bounds else continue
    day.expected.pipeline_dth = draw_within(edit rng, bounds, scale).pipeline_dth
    day.pending_from = rng.below(2)
  }

  ahead
}

fn injecting_day(edit rng: Rng, at: Int, scale: Int) -> Day {
  gas_day = central().day(days_after(date("2027-03-02"), at))
  least = supply(rng.below(4) * scale, rng.below(2) * scale, rng.below(2) * scale)
  most = supply(
    least.pipeline_dth + rng.below(3) * scale,
    least.storage_dth + rng.below(3) * scale,
    least.injection_dth + rng.below(3) * scale,
  )
  bounds = Bounds { least, most }
  confirmed = if rng.below(2) == 0 { least } else { draw_within(edit rng, bounds, scale) }
  window = Window { cycle: "drawn", deadline: gas_day.starts_at, first_hour: rng.below(2) }
  Day {
    gas_day,
    terms: Terms {
      ..usual_terms(),
      penalties: List.filled_by(4, _ => Penalty {
        basis: Basis.all[rng.below(2)],
        side: Side.all[rng.below(3)],
        tolerance_dth: rng.below(2) * scale,
        usd_per_dth: Usd.units(rng.below(20)),
      }),
      storage_usd_per_dth: Usd.units(rng.below(4)),
      injection_usd_per_dth: Usd.units(rng.below(4)),
      intraday_usd_per_dth: Usd.units(rng.below(20)),
    },
    burn: max(least.total() + (rng.below(6) - 2) * scale, 0),
    confirmed,
    expected: if rng.below(4) == 0 { draw_within(edit rng, bounds, scale) } else { confirmed },
    pending_from: window.first_hour,
    chance: if rng.below(8) == 0 {
      none
    } else {
      Chance { window, deadline: window.deadline, bounds }
    },
  }
}

fn draw_within(edit rng: Rng, bounds: Bounds, scale: Int) -> Supply {
  bounds.nearest(
    bounds.least.pipeline_dth + rng.below(3) * scale,
    bounds.least.net_withdrawal() + (rng.below(5) - 2) * scale,
  )
}

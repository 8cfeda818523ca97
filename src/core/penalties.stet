// What the pipeline charges for one gas day's imbalance.
import ./units { Dth, Usd, UsdPerDth }

// A daily imbalance is one day's supply minus its burn. The running one is the day's closing one.
pub type Basis = daily | running
pub type Side = surplus | shortfall | either
pub type Percent = Decimal(2) where 0 <= it <= 1_000

// Charges each day for the imbalance beyond a tolerance. Penalties add up, so a tariff's higher
// tier is one more penalty with a wider tolerance.
pub data Penalty {
  basis: Basis,
  side: Side,
  tolerance_dth: Dth = 0,
  tolerance_percent: Percent = 0,  // Of the day's burn. The larger tolerance applies.
  usd_per_dth: UsdPerDth,
}

pub data DayImbalance { daily: Int, running: Int, burn: Dth }

pub fn total(penalties: [Penalty], day: DayImbalance) -> Usd {
  claim result.units == due(penalties, day.daily, day.running, day.burn)

  // The station is never paid for an imbalance, or charged for a day that balances.
  claim result >= 0
  claim if day.daily == 0 and day.running == 0 { result == 0 }

  var sum: Usd = 0
  for penalty in penalties { sum += penalty.usd_per_dth * excess(penalty, day) }

  sum
}

fn excess(penalty: Penalty, day: DayImbalance) -> Int {
  imbalance = match penalty.basis {
    :daily => day.daily
    :running => day.running
  }

  charged = match penalty.side {
    :surplus => imbalance
    :shortfall => -imbalance
    :either => imbalance.abs()
  }

  max(charged - tolerance(penalty, day.burn), 0)
}

fn tolerance(penalty: Penalty, burn: Dth) -> Int {
  hundredths_of_percent = penalty.tolerance_percent.units
  max(penalty.tolerance_dth, burn * hundredths_of_percent / 10_000)
}

// ## What's owed, in README.md's words
// Amounts are in hundredths of a cent.

pub spec fn due(penalties: [Penalty], daily: Int, running: Int, burn: Int) -> Int {
  penalties.sum(penalty => {
    penalty.usd_per_dth.units
      * beyond(penalty, if penalty.basis is :daily { daily } else { running }, burn)
  })
}

pub spec fn beyond(penalty: Penalty, imbalance: Int, burn: Int) -> Int {
  free = max(penalty.tolerance_dth, burn * penalty.tolerance_percent.units / 10_000)
  if imbalance > free and penalty.side is not :shortfall { return imbalance - free }
  if imbalance < -free and penalty.side is not :surplus { return -imbalance - free }
  0
}

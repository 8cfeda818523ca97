// The contract's terms, which may change from one gas day to another.
import json { Json }
import ./cycles { Cycle }
import ./units { Dth, UsdPerDth }

// A daily imbalance is one day's supply minus its burn. The running one is the day's closing one.
pub type Basis = daily | running
pub type Side = surplus | shortfall | either
pub type Percent = Decimal(2) where 0 <= it <= 1_000

// Charges each day for the imbalance beyond a tolerance. Penalties add up, so a tariff's higher
// tier is one more penalty with a wider tolerance.
pub data Penalty {
  basis: Basis,
  side: Side,
  tolerance_dth: Dth = 0,
  tolerance_percent: Percent = 0,  // Of the day's burn. The larger tolerance applies.
  usd_per_dth: UsdPerDth,
}

pub type Cycles = List<Cycle>
  where 1 <= it.size <= 48 and cycles.are_in_order(it),
    "must be 1 to 48 cycles in order of time, each with its own name and a deadline no later than its flow"

pub type Penalties = List<Penalty> where it.size <= 12

pub data Terms is Json {
  cycles: Cycles,
  max_pipeline_dth: Dth,
  max_storage_dth: Dth,
  storage_usd_per_dth: UsdPerDth,
  intraday_usd_per_dth: UsdPerDth,  // For changing the pipeline's quantity once the day has begun.
  penalties: Penalties,
}

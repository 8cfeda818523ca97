// The contract's terms, which may change from one gas day to another.
import json { Json }
import ./cycles { Cycle }
import ./penalties { Penalty }
import ./units { Dth, UsdPerDth }

pub type Cycles = List<Cycle>
  where 1 <= it.size <= 48 and cycles.are_in_order(it),
    "must be 1 to 48 cycles in order of time, each with its own name and a deadline no later than its flow"

pub type Penalties = List<Penalty> where it.size <= 12

pub data Terms is Json {
  cycles: Cycles,
  max_pipeline_dth: Dth,
  max_storage_dth: Dth,
  max_injection_dth: Dth = 0,
  storage_usd_per_dth: UsdPerDth,
  injection_usd_per_dth: UsdPerDth = 0,
  intraday_usd_per_dth: UsdPerDth,  // For changing the pipeline's quantity once the day has begun.
  penalties: Penalties,
}

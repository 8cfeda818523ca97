// Converts a day's volume or generation to energy. Each is rounded once for the whole day, so that
// the hours' fractions don't pile up.
import ./units { BtuPerKwh, BtuPerScf, Dth, Measurement }

// The totals of up to 25 hours.
pub type DayMcf = Measurement where 0 <= it <= 2_500_000
pub type DayMwh = Measurement where 0 <= it <= 250_000
pub type BurnDth = Int where 0 <= it <= 5_000_000

const btu_per_dth = 1_000_000

pub fn metered_dth(volume: DayMcf, heat_content: BtuPerScf) -> BurnDth {
  // It's the nearest dekatherm, and a half goes up.
  claim -500_000_000 < result * 1_000_000_000 - volume.units * heat_content.units <= 500_000_000

  (cubic_feet, milli_btu_per_foot) = (volume.units, heat_content.units)
  nearest(cubic_feet * milli_btu_per_foot, 1_000 * btu_per_dth)
}

pub fn planned_dth(generation: DayMwh, heat_rate: BtuPerKwh) -> BurnDth {
  claim -500_000 < result * 1_000_000 - generation.units * heat_rate <= 500_000

  kwh = generation.units
  nearest(kwh * heat_rate, btu_per_dth)
}

fn nearest(amount: Int, unit: Int) -> Int { (amount + unit / 2) / unit }

// A day's burn is what was metered, plus the plan for the other hours. An hour that has neither a
// reading nor a plan is unknown, and adds nothing.
pub data Burn { metered_dth: BurnDth, planned_dth: BurnDth, unknown_hours: Size }

pub fn Burn.total(self) -> Dth { @metered_dth + @planned_dth }

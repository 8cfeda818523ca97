// The quantities that people enter. Each range is far beyond the largest power station's needs.

// The energy in a standard cubic foot of gas. Pipeline gas has about 1,030 Btu.
pub type BtuPerScf = Decimal(3) where 500 <= it <= 2_000

// Gas left in the pipeline, in dekatherms. A surplus is positive, and a shortfall is negative.
pub type Imbalance = Int where -1_000_000_000 <= it <= 1_000_000_000

// A day's gas, in whole dekatherms. A dekatherm is a million Btu.
pub type Dth = Int where 0 <= it <= 10_000_000

// Costs keep all the places of their rates, so none is ever rounded.
pub type Usd = Decimal(4)
pub type UsdPerDth = Usd where 0 <= it <= 1_000

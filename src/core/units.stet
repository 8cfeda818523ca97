// The quantities that people enter. Each range is far beyond the largest power station's needs.

pub type Measurement = Decimal(3)

// The energy in a standard cubic foot of gas. Pipeline gas has about 1,030 Btu.
pub type BtuPerScf = Measurement where 500 <= it <= 2_000

// Gas left in the pipeline, in dekatherms. A surplus is positive, and a shortfall is negative.
pub type Imbalance = Int where -1_000_000_000 <= it <= 1_000_000_000

// A day's gas, in whole dekatherms. A dekatherm is a million Btu.
pub type Dth = Int where 0 <= it <= 10_000_000

// Costs keep all the places of their rates, so none is ever rounded.
pub type Usd = Decimal(4)
pub type UsdPerDth = Usd where 0 <= it <= 1_000

// An hour's gas through the meter, in thousands of standard cubic feet.
pub type Mcf = Measurement where 0 <= it <= 100_000

// An hour's electricity, and the gas that it takes. A perfect station would need 3,412 Btu per kWh.
pub type Mwh = Measurement where 0 <= it <= 10_000
pub type BtuPerKwh = Int where 3_412 <= it <= 20_000

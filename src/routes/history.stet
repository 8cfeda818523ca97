// Loads each gas day's supply and burn. No balance is stored, so a corrected reading or heat
// content reaches every later day by itself.
import error
import sql { Row }
import time { Date }
import server/db { Tx }
import ../access
import ../core/burn { Burn, DayMcf, DayMwh }
import ../core/ledger { Balance, Entry }
import ../core/schedule { no_supply }
import ../core/units { BtuPerKwh, BtuPerScf, Imbalance }
import ./contract { Contract }
import ./errors
import ./supplies { Counting }

// Returns an entry for each day from the contract's first through `last`.
pub fn load(edit tx: Tx, station: Contract, last: Date, counting: Counting) -> List<Entry> {
  calendar = station.calendar()
  supplied = supplies.ordered_through(edit tx, last, counting)
  settled = supplies.settled_between(edit tx, station.first_day, last)
  metered = metered_by_day(edit tx, last)
  planned = planned_by_day(edit tx, last)

  station.first_day.through(last).map(date => {
    day = calendar.day(date)
    (by_meter, by_plan) = (metered.get(date) else Part {}, planned.get(date) else Part {})
    unknown_hours = day.hours - by_meter.hours - by_plan.hours
    Entry {
      day,
      by_orders: supplied.get(date) else no_supply,
      settlement: settled.get(date),
      burn: Burn { metered_dth: by_meter.dth, planned_dth: by_plan.dth, unknown_hours },
    }
  })
}

pub fn balances(station: Contract, entries: [Entry]) -> List<Balance> {
  ledger.balances(station.opening_imbalance_dth, entries) catch e {
    fail errors.about_day(
      e.day.date,
      error.conflict(
        "The imbalance passes a billion Dth on that day.",
        code: "imbalance_too_large",
      ),
    )
  }
}

// Returns the imbalance that a day opens with. It's refused as `balances` is, if the imbalance is
// too large on any day through `checked_through`, which mustn't be an earlier one.
pub fn opening_on(
  station: Contract,
  entries: [Entry],
  day: Date,
  checked_through: Date,
) -> Imbalance {
  checked = entries[..entries.partition_point(entry => entry.day.date <= checked_through)]
  balances(station, checked)[checked.partition_point(entry => entry.day.date < day)].opening
}

// The burn of some of a day's hours.
data Part { hours: Int = 0, dth: Int = 0 }

data Metered is Row { day: Date, hours: Int, volume: DayMcf, heat_content: BtuPerScf? }

fn metered_by_day(edit tx: Tx, last: Date) -> Map<Date, Part> {
  rows = tx.all<Metered>("""
    select day, count(*) as hours, sum(volume_mcf) as volume,
      (select btu_per_scf from {access.heat_contents()}
        where from_day <= reading.day order by from_day desc limit 1) as heat_content
    from {access.readings()} where day <= {last} group by day order by day
    """)
  Map.of(rows, row => {
    heat_content = row.heat_content else fail errors.about_day(
      row.day,
      error.conflict("Enter the heat content for that day first.", code: "no_heat_content"),
    )
    (row.day, Part { hours: row.hours, dth: burn.metered_dth(row.volume, heat_content) })
  })
}

data Planned is Row { day: Date, hours: Int, generation: DayMwh, btu_per_kwh: BtuPerKwh }

// This counts only the hours that have no reading.
fn planned_by_day(edit tx: Tx, last: Date) -> Map<Date, Part> {
  rows = tx.all<Planned>("""
    select day, count(*) as hours, coalesce(sum(planned.mwh), 0) as generation, btu_per_kwh
    from {access.plans()}, unnest(hourly_mwh) with ordinality as planned (mwh, hour)
    where day <= {last} and not exists (
      select 1 from {access.readings()} where reading.day = plan.day and reading.hour = planned.hour)
    group by day, btu_per_kwh
    """)
  Map.of(rows, row => {
    (row.day, Part { hours: row.hours, dth: burn.planned_dth(row.generation, row.btu_per_kwh) })
  })
}

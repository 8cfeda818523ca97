// Operators enter the volume that passed the meter in each hour. In the API and in the tables, a
// gas day's first hour is number 1.
import error
import json { Json }
import sql { Row }
import server/db { Tx }
import server/http { SignedIn }
import server/verbs { Verbs }
import ../access { Operator }
import ../core/calendar { GasDate }
import ../core/units { Mcf }
import ./contract

pub fn add_routes(edit router: http.Router<Text>) {
  router.query("GET /days/:day/readings", list_readings)
  router.change("PUT /days/:day/readings/:hour", set_reading)
}

data NewReading is Json { volume_mcf: Mcf }
data Reading is Json, Row { hour: Int, volume_mcf: Mcf }
data Readings is Json { readings: List<Reading> }

fn list_readings(_: SignedIn<Text>, edit tx: Tx, day: GasDate) -> Readings {
  readings = tx.all<Reading>("select * from {access.readings()} where day = {day} order by hour")
  Readings { readings }
}

fn set_reading(
  operator: Operator,
  edit tx: Tx,
  day: GasDate,
  hour: Int,
  new: NewReading,
) -> Reading {
  gas_day = contract.load(edit tx).day(day)
  if not (1 <= hour <= gas_day.hours) {
    fail error.not_found("That day has the hours 1 to {gas_day.hours}.")
  }

  hour_ends_at = gas_day.hour_start(hour)
  if Clock.now() < hour_ends_at {
    fail error.conflict("That hour doesn't end until {hour_ends_at}.", code: "hour_not_over")
  }

  tx.execute("""
    insert into {access.readings_for(operator)} (day, hour, volume_mcf)
    values ({day}, {hour}, {new.volume_mcf})
    on conflict (day, hour) do update set volume_mcf = excluded.volume_mcf
    """)
  Reading { hour, volume_mcf: new.volume_mcf }
}

// Operators enter each gas day's generation plan, which stands in for the hours with no reading.
import error
import json { Json }
import sql { Row }
import time { Date }
import server/db { Tx }
import server/http { SignedIn }
import server/verbs { Verbs }
import ../access { Operator }
import ../core/burn
import ../core/calendar { GasDate }
import ../core/units { BtuPerKwh, Mwh }
import ./contract

pub fn add_routes(edit router: http.Router<Text>) {
  router.query("GET /days/:day/plan", show_plan)
  router.change("PUT /days/:day/plan", set_plan)
}

data Plan is Json, Row { btu_per_kwh: BtuPerKwh, hourly_mwh: List<Mwh> }
data PlanView is Json { day: Date, btu_per_kwh: BtuPerKwh, hourly_mwh: List<Mwh>, burn_dth: Int }

fn Plan.view(self, day: Date) -> PlanView {
  burn_dth = burn.planned_dth(@hourly_mwh.sum(mwh => mwh), @btu_per_kwh)
  PlanView { day, btu_per_kwh: @btu_per_kwh, hourly_mwh: @hourly_mwh, burn_dth }
}

fn show_plan(_: SignedIn<Text>, edit tx: Tx, day: GasDate) -> PlanView {
  error.found(tx.one<Plan>("select * from {access.plans()} where day = {day}")).view(day)
}

fn set_plan(operator: Operator, edit tx: Tx, day: GasDate, new: Plan) -> PlanView {
  hours = contract.load(edit tx).day(day).hours
  if new.hourly_mwh.size != hours {
    fail error.with_field(error.bad_request("must have the day's {hours} hours"), "hourly_mwh")
  }

  tx.execute("""
    insert into {access.plans_for(operator)} (day, btu_per_kwh, hourly_mwh)
    values ({day}, {new.btu_per_kwh}, {new.hourly_mwh}::numeric[])
    on conflict (day) do update
    set btu_per_kwh = excluded.btu_per_kwh, hourly_mwh = excluded.hourly_mwh
    """)
  new.view(day)
}

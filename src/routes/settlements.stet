// Schedulers enter the pipeline's final figures for a gas day that's over. They stand in for the
// day's orders in the imbalance and in storage, and leave the orders themselves as they were.
import error
import server/db { Tx }
import server/http { SignedIn }
import server/verbs { Verbs }
import ../access { Scheduler }
import ../core/calendar { GasDate }
import ../core/schedule { Supply }
import ./contract
import ./orders
import ./storage

pub fn add_routes(edit router: http.Router<Text>) {
  router.query("GET /days/:day/settlement", show_settlement)
  router.change("PUT /days/:day/settlement", set_settlement)
}

fn show_settlement(_: SignedIn<Text>, edit tx: Tx, day: GasDate) -> Supply {
  error.found(tx.one<Supply>("select * from {access.settlements()} where day = {day}"))
}

fn set_settlement(scheduler: Scheduler, edit tx: Tx, day: GasDate, settled: Supply) -> Supply {
  // Hourly flows are rebuilt from the orders, so it changes none of those either.
  claim never uses access.orders_for

  gas_day = contract.load(edit tx).day(day)
  ends_at = gas_day.hour_start(gas_day.hours)
  if Clock.now() < ends_at {
    fail error.conflict("That gas day doesn't end until {ends_at}.", code: "day_not_over")
  }

  orders.refuse_if_pending(edit tx, day)
  tx.execute("""
    insert into {access.settlements_for(scheduler)} (day, pipeline_dth, storage_dth, injection_dth)
    values ({day}, {settled.pipeline_dth}, {settled.storage_dth}, {settled.injection_dth})
    on conflict (day) do update
    set pipeline_dth = excluded.pipeline_dth, storage_dth = excluded.storage_dth,
      injection_dth = excluded.injection_dth
    """)
  _ = storage.check_change(scheduler, edit tx)
  settled
}

// Schedulers enter the gas's heat content. Each entry holds from its gas day until the next entry.
import error
import json { Json }
import sql { Row }
import time { Date }
import server/db { Tx }
import server/http { SignedIn }
import server/verbs { Verbs }
import ../access { Scheduler }
import ../core/calendar { GasDate }
import ../core/units { BtuPerScf }

pub fn add_routes(edit router: http.Router<Text>) {
  router.query("GET /heat-content/:day", show_heat_content)
  router.change("PUT /heat-content/:day", set_heat_content)
}

data NewHeatContent is Json { btu_per_scf: BtuPerScf }
data HeatContent is Json, Row { from_day: Date, btu_per_scf: BtuPerScf }

fn show_heat_content(_: SignedIn<Text>, edit tx: Tx, day: GasDate) -> HeatContent {
  error.found(tx.one<HeatContent>("""
    select * from {access.heat_contents()} where from_day <= {day} order by from_day desc limit 1
    """))
}

fn set_heat_content(
  scheduler: Scheduler,
  edit tx: Tx,
  day: GasDate,
  new: NewHeatContent,
) -> HeatContent {
  tx.execute("""
    insert into {access.heat_contents_for(scheduler)} (from_day, btu_per_scf)
    values ({day}, {new.btu_per_scf})
    on conflict (from_day) do update set btu_per_scf = excluded.btu_per_scf
    """)
  HeatContent { from_day: day, btu_per_scf: new.btu_per_scf }
}

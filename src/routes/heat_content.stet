// Schedulers enter the gas's heat content. Each entry holds from its gas day until the next entry.
import json { Json }
import sql { Row }
import time { Date }
import server/db { Tx }
import server/http
import server/verbs { Verbs }
import ../access { Scheduler }
import ../core/units { BtuPerScf }

pub fn add_routes(edit router: http.Router<Text>) {
  router.change("PUT /heat-content/:from_day", set_heat_content)
}

data NewHeatContent is Json { btu_per_scf: BtuPerScf }
data HeatContent is Json, Row { from_day: Date, btu_per_scf: BtuPerScf }

fn set_heat_content(
  scheduler: Scheduler,
  edit tx: Tx,
  from_day: Date,
  new: NewHeatContent,
) -> HeatContent {
  tx.execute("""
    insert into {access.heat_contents_for(scheduler)} (from_day, btu_per_scf)
    values ({from_day}, {new.btu_per_scf})
    on conflict (from_day) do update set btu_per_scf = excluded.btu_per_scf
    """)
  HeatContent { from_day, btu_per_scf: new.btu_per_scf }
}

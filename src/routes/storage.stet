// The gas that the station has in storage. Schedulers enter what's put in. Orders take it out,
// until their day is settled.
import error
import json { Json }
import server/db { Tx }
import server/http { Created, SignedIn }
import server/row
import server/verbs { Verbs }
import ../access { Scheduler }

pub fn add_routes(edit router: http.Router<Text>) {
  router.query("GET /storage", show_storage)
  router.change("POST /storage/adjustments", adjust)
}

// Until an order is answered, either it or the confirmation before it may be what flows. So a day
// holds the larger of the two, or else its settlement.
pub fn available_dth(edit tx: Tx) -> Int {
  added = row.required(
    tx.one<Int>("select coalesce(sum(dth), 0)::bigint from {access.storage_adjustments()}")
  )
  held = row.required(tx.one<Int>("""
    with latest as (
      select distinct on (day, status) day, coalesce(confirmed_storage_dth, storage_dth) as dth
      from {access.orders()}
      where status <> 'replaced'
        and not exists (select 1 from {access.settlements()} where settlement.day = gas_order.day)
      order by day, status, id desc)
    select coalesce(sum(dth), 0)::bigint from (select max(dth) as dth from latest group by day) held
    """))
  settled = row.required(
    tx.one<Int>("select coalesce(sum(storage_dth), 0)::bigint from {access.settlements()}")
  )
  added - held - settled
}

// The database refuses an overdraft by itself. This gets there first, to say how much is missing.
pub fn refuse_overdraft(edit tx: Tx) {
  shortage = -available_dth(edit tx)
  if shortage > 0 {
    fail error.conflict("Storage has {shortage} Dth too little for that.", code: "storage_short")
  }
}

data Storage is Json { available_dth: Int }

fn show_storage(_: SignedIn<Text>, edit tx: Tx) -> Storage {
  Storage { available_dth: available_dth(edit tx) }
}

type AdjustmentDth = Int where -1_000_000_000 <= it <= 1_000_000_000
data Adjustment is Json { dth: AdjustmentDth }

fn adjust(scheduler: Scheduler, edit tx: Tx, new: Adjustment) -> Created<Storage> {
  tx.execute("insert into {access.storage_adjustments_for(scheduler)} (dth) values ({new.dth})")
  refuse_overdraft(edit tx)
  Created(Storage { available_dth: available_dth(edit tx) })
}

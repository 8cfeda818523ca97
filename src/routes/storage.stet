// The gas that the station has in storage. Schedulers enter what's put in. Orders take it out,
// until their day is settled.
import error
import json { Json }
import sql { Row }
import time { Date }
import server/db { Tx }
import server/http { Created, SignedIn }
import server/row
import server/verbs { Verbs }
import ../access { Scheduler }
import ../core/inventory { Inventory, StorageDay }
import ../core/schedule { Supply }
import ./contract

pub fn add_routes(edit router: http.Router<Text>) {
  router.query("GET /storage", show_storage)
  router.change("POST /storage/adjustments", adjust)
}

type Status = pending | confirmed | settled
Status is Row

data Latest is Row { day: Date, status: Status, supply: Supply }

pub fn load(edit tx: Tx) -> Inventory {
  adjustments = row.required(
    tx.one<Int>("select coalesce(sum(dth), 0)::bigint from {access.storage_adjustments()}")
  )
  rows = tx.all<Latest>("""
    (select distinct on (day, status) day, status,
      coalesce(confirmed_pipeline_dth, pipeline_dth) as pipeline_dth,
      coalesce(confirmed_storage_dth, storage_dth) as storage_dth,
      case status when 'confirmed' then confirmed_injection_dth else injection_dth end
        as injection_dth
    from {access.orders()} where status <> 'replaced' order by day, status, id desc)
    union all
    select day, 'settled', pipeline_dth, storage_dth, injection_dth from {access.settlements()}
    order by day
    """)

  // Storage can be used before there's a contract.
  today = contract.find(edit tx).map(station => station.calendar().date_at(Clock.now()))
  var days = List<StorageDay>()
  for of_day in rows.chunks_by(latest => latest.day) {
    var day = StorageDay { has_ended: today is some(date) and of_day[0].day < date }
    for latest in of_day {
      match latest.status {
        :pending => day.pending = latest.supply
        :confirmed => day.confirmed = latest.supply
        :settled => day.settlement = latest.supply
      }
    }

    days.push(day)
  }

  Inventory.of(adjustments, days)
}

// The database refuses an overdraft by itself. This gets there first, to say how much is missing.
pub fn refuse_overdraft(edit tx: Tx) {
  shortage = -load(edit tx).available()
  if shortage > 0 {
    fail error.conflict("Storage has {shortage} Dth too little for that.", code: "storage_short")
  }
}

data Storage is Json { stored_dth: Int, available_dth: Int }

fn Storage.of(counted: Inventory) -> Storage {
  Storage { stored_dth: counted.stored, available_dth: counted.available() }
}

fn show_storage(_: SignedIn<Text>, edit tx: Tx) -> Storage { Storage.of(load(edit tx)) }

type AdjustmentDth = Int where -1_000_000_000 <= it <= 1_000_000_000
data Adjustment is Json { dth: AdjustmentDth }

fn adjust(scheduler: Scheduler, edit tx: Tx, new: Adjustment) -> Created<Storage> {
  tx.execute("insert into {access.storage_adjustments_for(scheduler)} (dth) values ({new.dth})")
  refuse_overdraft(edit tx)
  Created(Storage.of(load(edit tx)))
}

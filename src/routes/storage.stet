// The gas that the station has in storage. Schedulers adjust it, and each day withdraws and injects
// by its orders, or by its settlement.
import error
import json { Json }
import time { Date }
import server/db { Tx }
import server/http { Created, SignedIn }
import server/row
import server/verbs { Verbs }
import ../access { Scheduler }
import ../core/inventory { Inventory, StorageDay }
import ./contract
import ./supplies

pub fn add_routes(edit router: http.Router<Text>) {
  router.query("GET /storage", show_storage)
  router.change("POST /storage/adjustments", adjust)
  router.change("PUT /storage/capacity", set_capacity)
}

// The clock is read after the transaction's first rows. Otherwise a day could count as unfinished,
// though an order among those rows has already withdrawn its injection.
fn current_date(edit tx: Tx) -> Date? {
  station = try contract.find(edit tx)
  station.calendar().date_at(Clock.now())
}

fn load(edit tx: Tx, today: Date?) -> Inventory {
  capacity = row.required(tx.one<Int?>("select capacity_dth from {access.storage()}"))
  adjustments = row.required(
    tx.one<Int>("select coalesce(sum(dth), 0)::bigint from {access.storage_adjustments()}")
  )

  var days = List<StorageDay>()
  for of_day in supplies.latest_of_each_status(edit tx).chunks_by(latest => latest.day) {
    var day = StorageDay { has_ended: today is some(date) and of_day[0].day < date }
    for latest in of_day {
      match latest.status {
        :pending => day.pending = latest.supply
        :confirmed => day.confirmed = latest.supply
        :settled => day.settlement = latest.supply
      }
    }

    days.push(day)
  }

  Inventory.of(capacity, adjustments, days)
}

// Call this after each write that can affect storage. The database has the same rules, but needs
// the date for them, and doesn't say how much is missing.
pub fn check_change(scheduler: Scheduler, edit tx: Tx) -> Inventory {
  today = current_date(edit tx)
  tx.execute("""
    update {access.storage_for(scheduler)} set today = {today} where today is distinct from {today}
    """)
  within_limits(load(edit tx, today))
}

// This only fails if the clock has been set back past the end of a day that an order relies on.
pub fn load_within_limits(edit tx: Tx) -> Inventory {
  today = current_date(edit tx)
  within_limits(load(edit tx, today))
}

fn within_limits(counted: Inventory) -> Inventory {
  shortage = -counted.available()
  if shortage > 0 {
    fail error.conflict("Storage has {shortage} Dth too little for that.", code: "storage_short")
  }

  if counted.room() is some(room) and room < 0 {
    fail error.conflict("Storage has {-room} Dth too little room for that.", code: "storage_full")
  }

  counted
}

data Storage is Json { stored_dth: Int, available_dth: Int, capacity_dth: Int?, room_dth: Int? }

fn Storage.of(counted: Inventory) -> Storage {
  Storage {
    stored_dth: counted.stored,
    available_dth: counted.available(),
    capacity_dth: counted.capacity,
    room_dth: counted.room(),
  }
}

fn show_storage(_: SignedIn<Text>, edit tx: Tx) -> Storage {
  today = current_date(edit tx)
  Storage.of(load(edit tx, today))
}

type AdjustmentDth = Int where -1_000_000_000 <= it <= 1_000_000_000
data Adjustment is Json { dth: AdjustmentDth }

fn adjust(scheduler: Scheduler, edit tx: Tx, new: Adjustment) -> Created<Storage> {
  tx.execute("insert into {access.storage_adjustments_for(scheduler)} (dth) values ({new.dth})")
  Created(Storage.of(check_change(scheduler, edit tx)))
}

type CapacityDth = Int where 0 <= it <= 1_000_000_000
data Capacity is Json { dth: CapacityDth }

fn set_capacity(scheduler: Scheduler, edit tx: Tx, new: Capacity) -> Storage {
  tx.execute("update {access.storage_for(scheduler)} set capacity_dth = {new.dth}")
  Storage.of(check_change(scheduler, edit tx))
}

// What storage holds. A finished day's gas has moved. Any other day holds the most that may move.
import ./schedule { Supply, no_supply }

pub data StorageDay {
  has_ended: Bool,
  confirmed: Supply = no_supply,
  pending: Supply? = none,
  settlement: Supply? = none,
}

// Returns none until the day is finished. Only a finished day can be settled.
fn StorageDay.final_supply(self) -> Supply? {
  if @settlement is some(settled) { return settled }
  if @has_ended and @pending is none { @confirmed } else { none }
}

pub data Inventory {
  capacity: Int?,
  stored: Int,
  held_withdrawals: Int = 0,
  held_injections: Int = 0,
}

pub fn Inventory.available(self) -> Int { @stored - @held_withdrawals }

// Returns none if there's no limit.
pub fn Inventory.room(self) -> Int? { @capacity.map(most => most - @stored - @held_injections) }

pub fn Inventory.of(capacity: Int?, adjustments: Int, days: [StorageDay]) -> Inventory {
  claim result.capacity == capacity

  // What a finished day keeps out of the imbalance is just what it adds to storage.
  claim result.stored == adjustments + days.sum(day => kept_from_imbalance(day))
  claim result.held_withdrawals == days.sum(day => held_withdrawal(day))
  claim result.held_injections == days.sum(day => held_injection(day))

  var counted = Inventory { capacity, stored: adjustments }
  for day in days {
    if day.final_supply() is some(final) {
      counted.stored += final.injection_dth - final.storage_dth
    } else {
      // Until an order is answered, either it or the confirmation before it may be what flows.
      held = day.confirmed.at_least(day.pending else no_supply)
      counted.held_withdrawals += held.storage_dth
      counted.held_injections += held.injection_dth
    }
  }

  counted
}

// However the pipeline answers, and whichever days end, neither the available gas nor the room
// shrinks. So storage that's within its limits stays there.
pub proof fn no_answer_takes_gas_or_room(
  capacity: Int?,
  adjustments: Int,
  days: [StorageDay],
  later: [StorageDay],
) {
  require later.size == days.size, every at, day in days { may_become(day, later[at]) }
  claim Inventory.of(capacity, adjustments, later).available()
    >= Inventory.of(capacity, adjustments, days).available()
  claim if Inventory.of(capacity, adjustments, days).room() is some(before) {
    Inventory.of(capacity, adjustments, later).room() is some(after) and after >= before
  }
}

// ## What the claims mean

// The day may end, and its order may be confirmed for anything that `Schedule.confirm` allows.
pub spec fn may_become(day: StorageDay, later: StorageDay) -> Bool {
  if later.settlement != day.settlement or (day.has_ended and not later.has_ended) { return false }
  if later.pending == day.pending and later.confirmed == day.confirmed { return true }
  day.pending is some(ordered)
    and later.pending is none
    and later.confirmed.storage_dth <= max(ordered.storage_dth, day.confirmed.storage_dth)
    and later.confirmed.injection_dth <= max(ordered.injection_dth, day.confirmed.injection_dth)
}

pub spec fn is_finished(day: StorageDay) -> Bool {
  day.settlement is not none or (day.has_ended and day.pending is none)
}

pub spec fn kept_from_imbalance(day: StorageDay) -> Int {
  gas = day.settlement else day.confirmed
  if is_finished(day) { gas.pipeline_dth - gas.total() } else { 0 }
}

pub spec fn held_withdrawal(day: StorageDay) -> Int {
  if is_finished(day) {
    0
  } else {
    max(day.confirmed.storage_dth, day.pending?.storage_dth else 0)
  }
}

pub spec fn held_injection(day: StorageDay) -> Int {
  if is_finished(day) {
    0
  } else {
    max(day.confirmed.injection_dth, day.pending?.injection_dth else 0)
  }
}

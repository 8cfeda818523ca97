// What storage holds. A finished day's gas has moved. Any other day holds the most that may move.
import ./schedule { Supply, no_supply }

pub data StorageDay {
  has_ended: Bool,
  confirmed: Supply = no_supply,
  pending: Supply? = none,
  settlement: Supply? = none,
}

// Returns none until the day is finished. Only a finished day can be settled.
fn StorageDay.final_supply(self) -> Supply? {
  if @settlement is some(settled) { return settled }
  if @has_ended and @pending is none { @confirmed } else { none }
}

pub data Inventory {
  capacity: Int?,
  stored: Int,
  held_withdrawals: Int = 0,
  held_injections: Int = 0,
}

pub fn Inventory.available(self) -> Int { @stored - @held_withdrawals }

// Returns none if there's no limit.
pub fn Inventory.room(self) -> Int? { @capacity.map(most => most - @stored - @held_injections) }

pub fn Inventory.of(capacity: Int?, adjustments: Int, days: [StorageDay]) -> Inventory {
  var counted = Inventory { capacity, stored: adjustments }
  for day in days {
    if day.final_supply() is some(final) {
      counted.stored += final.injection_dth - final.storage_dth
    } else {
      // Until an order is answered, either it or the confirmation before it may be what flows.
      held = day.confirmed.at_least(day.pending else no_supply)
      counted.held_withdrawals += held.storage_dth
      counted.held_injections += held.injection_dth
    }
  }

  counted
}

// The moves that both descents are made of. A shift adds, removes or moves one step of gas.
import ../outlook { Outlook, is_allowed, is_in_bounds }
import ../schedule { Supply }
import ./scores { Score, TieBreak, distance, score }

pub const largest_step = 1 << 23  // About as much as a day can have.

// One source's quantity, on the day at that position. Storage's is its withdrawal minus its
// injection, since a day's remaining hours can only do one of those.
pub type Quantity = pipeline(Int) | storage(Int)

fn Quantity.position(self) -> Int {
  match self {
    :pipeline(at) | :storage(at) => at
  }
}

// Moves gas between two quantities. With no `from` it adds gas, and with no `to` it removes some.
pub data Shift { from: Quantity? = none, to: Quantity? = none }

pub fn Shift.change_to(self, quantity: Quantity) -> Int {
  if @to == quantity { 1 } else if @from == quantity { -1 } else { 0 }
}

pub fn shifts_among(days: [Int]) -> List<Shift> {
  var ends: List<Quantity?> = [none], shifts = List<Shift>()
  for day in days {
    ends.push(Quantity.pipeline(day))
    ends.push(Quantity.storage(day))
  }

  for from in ends {
    for to in ends {
      if from != to { shifts.push(Shift { from, to }) }
    }
  }

  shifts
}

// Makes the shifts together, and keeps the result if storage allows it and it scores better.
pub fn keep_if_better(
  ahead: Outlook,
  edit best: List<Supply?>,
  edit best_score: Score,
  shifts: [Shift],
  step: Int,
  tie_break: TieBreak,
) {
  proved require is_allowed(ahead, best)
  claim is_allowed(ahead, best)

  tried = shifted(ahead, best, shifts, step) else return
  if not ahead.has_storage_for(tried) { return }
  tried_score = score(ahead, tried, tie_break)
  if tried_score < best_score {
    best = tried
    best_score = tried_score
  }
}

// A step that would pass a day's bounds stops at them. Storage may not have enough for the result.
pub fn shifted(ahead: Outlook, orders: [Supply?], shifts: [Shift], step: Int) -> List<Supply?>? {
  proved require is_in_bounds(ahead, orders)
  claim if result is some(found) { is_in_bounds(ahead, found) }

  var moved = copy orders
  for each in shifts {
    for end in [each.from, each.to] {
      at = end?.position() else continue
      more_pipeline = step * shifts.sum(shift => shift.change_to(:pipeline(at)))
      more_storage = step * shifts.sum(shift => shift.change_to(:storage(at)))
      if more_pipeline == 0 and more_storage == 0 { continue }

      day = ahead.days[at]
      bounds = try day.choices()
      supply = day.supply_with(orders[at])
      wanted = (supply.pipeline_dth + more_pipeline, supply.net_withdrawal() + more_storage)
      bounded = bounds.nearest(wanted.0, wanted.1)

      // A day may stay as it is even if that's out of bounds, as it can be once a limit is lowered.
      stays = distance(day.expected, wanted) < distance(bounded, wanted)
      moved[at] = day.order_for(if stays { day.expected } else { bounded })
    }
  }

  moved
}

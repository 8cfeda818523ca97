// The descent for an outlook in which no day may inject. It tries each shift, alone and after each
// handover of stored gas, in steps that halve down to one dekatherm.
//
// chains.stet would do here too, but would choose differently among equally good orders. This one
// is kept for how its ties fall, and those depend on the order in which it tries the shifts.
import ../outlook { Outlook, is_allowed }
import ../schedule { Supply }
import ./scores { TieBreak, score }
import ./shifts { Shift, keep_if_better, largest_step, shifts_among }

// A step size is normally used up in two or three passes. This bounds a request's time if it isn't.
const max_passes = 16

pub fn descend(
  ahead: Outlook,
  start: [Supply?],
  days: [Int],
  tie_break: TieBreak,
) -> List<Supply?> {
  proved require is_allowed(ahead, start)
  claim is_allowed(ahead, result)

  var best = copy start, step = largest_step
  while step > 0 {
    for _ in 0..max_passes {
      if not improve(ahead, edit best, days, step, tie_break) { break }
    }

    step /= 2
  }

  best
}

// Tries each shift with each handover, and keeps those that help.
fn improve(
  ahead: Outlook,
  edit best: List<Supply?>,
  days: [Int],
  step: Int,
  tie_break: TieBreak,
) -> Bool {
  proved require is_allowed(ahead, best)
  claim is_allowed(ahead, best)

  (candidates, first_score) = (shifts_among(days), score(ahead, best, tie_break))
  var best_score = copy first_score
  for handover in handovers(ahead, best, days) {
    for shift in candidates {
      keep_if_better(ahead, edit best, edit best_score, [handover, shift], step, tie_break)
    }
  }

  best_score < first_score
}

// When storage runs out, it may help for one day to hand its share to another, but only along with
// a second shift that makes up for it. The first of these hands nothing over.
fn handovers(ahead: Outlook, orders: [Supply?], days: [Int]) -> List<Shift> {
  var found: List<Shift> = [Shift {}]
  for from in days {
    supply = orders[from] else continue
    if supply.storage_dth <= ahead.days[from].held_storage() { continue }
    for to in days {
      if from != to { found.push(Shift { from: :storage(from), to: :storage(to) }) }
    }
  }

  found
}

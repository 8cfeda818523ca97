// The descent for an outlook in which some day may inject.
//
// If storage runs out of both gas and room, a step downhill may take a chain of three shifts, each
// freeing what the next one needs. There are too many chains to try, so of the shifts that take or
// free the same, only the best is used. That misses no way down. The shifts' costs add up if their
// days don't overlap, and if they do, a shorter chain also helps.
import ../outlook { Outlook, is_allowed, is_in_bounds }
import ../schedule { Supply }
import ./scores { Score, TieBreak, score }
import ./shifts { Shift, keep_if_better, largest_step, shifted, shifts_among }

// A pass may only take one chain, so the step grows again for as long as it helps.
pub fn descend(
  ahead: Outlook,
  start: [Supply?],
  days: [Int],
  tie_break: TieBreak,
) -> List<Supply?> {
  proved require is_allowed(ahead, start)
  claim is_allowed(ahead, result)

  var best = copy start, step = largest_step
  while step > 0 {
    helped = improve(ahead, edit best, days, step, tie_break)
    step = if helped { min(step * 2, largest_step) } else { step / 2 }
  }

  best
}

fn improve(
  ahead: Outlook,
  edit best: List<Supply?>,
  days: [Int],
  step: Int,
  tie_break: TieBreak,
) -> Bool {
  proved require is_allowed(ahead, best)
  claim is_allowed(ahead, best)

  first_score = score(ahead, best, tie_break)
  var best_score = copy first_score
  for shift in shifts_among(days) {
    keep_if_better(ahead, edit best, edit best_score, [shift], step, tie_break)
  }

  for chain in best_chains(ahead, best, days, step, tie_break) {
    keep_if_better(ahead, edit best, edit best_score, chain, step, tie_break)
  }

  best_score < first_score
}

data Link { shift: Shift, score: Score }

// Returns every combination of the best shifts that take or free a whole step of gas or of room.
// There are at most six of those.
fn best_chains(
  ahead: Outlook,
  orders: [Supply?],
  days: [Int],
  step: Int,
  tie_break: TieBreak,
) -> List<List<Shift>> {
  proved require is_in_bounds(ahead, orders)

  before = ahead.needs(orders)
  var links = Map<(Int, Int), Link>()
  for shift in shifts_among(days) {
    moved = shifted(ahead, orders, [shift], step) else continue
    after = ahead.needs(moved)
    change = (after.gas - before.gas, after.room - before.room)
    if change == (0, 0) or change.0 % step != 0 or change.1 % step != 0 { continue }
    if not is_made_in_full(ahead, shift, step, orders, moved) { continue }

    link = Link { shift, score: score(ahead, moved, tie_break) }
    if links.get(change) is some(rival) and rival.score <= link.score { continue }
    links[change] = link
  }

  var chains: List<List<Shift>> = [[]]
  for _, link in links { chains += chains.map(chain => chain + [link.shift]) }
  chains
}

fn is_made_in_full(
  ahead: Outlook,
  shift: Shift,
  step: Int,
  orders: [Supply?],
  moved: [Supply?],
) -> Bool {
  for at, day in ahead.days {
    (before, after) = (day.supply_with(orders[at]), day.supply_with(moved[at]))
    if after.pipeline_dth - before.pipeline_dth != step * shift.change_to(:pipeline(at))
        or after.net_withdrawal() - before.net_withdrawal()
          != step * shift.change_to(:storage(at)) {
      return false
    }
  }

  true
}

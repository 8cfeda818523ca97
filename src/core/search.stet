// Looks for the cheapest orders over all of an outlook's days together. Taking one day at a time
// would buy today, at a penalty, for later days that simply haven't been ordered yet.
//
// Every cost is convex in the supply, so the search just goes downhill, by moving gas in or out of
// a day, or between two. The exception is a pending order that's free of a fee which its
// replacement would pay, and there it may miss a saving.
//
// Its parts are in search/:
// - scores.stet ranks sets of orders, and shifts.stet has the moves between them.
// - chains.stet goes downhill if any day may inject. Otherwise handovers.stet does, since its ties
//   fall differently.
// - needless.stet leaves out the orders that save nothing.
import ./outlook { Outlook, is_allowed }
import ./schedule { Supply }
import ./search/chains
import ./search/handovers
import ./search/needless
import ./search/scores { TieBreak }

pub fn cheapest(ahead: Outlook) -> List<Supply?> {
  claim is_allowed(ahead, result)
  claim needless.are_needed(ahead, result)

  // The first descent picks the days that are worth changing. It stops at the edge of a tolerance,
  // where the least error in the plan would be charged, so the second moves them toward balance.
  // That can leave some with nothing to save, and the rest are then balanced again without them.
  all_days = List.filled_by(ahead.days.size, at => at)
  var best = descend(ahead, ahead.with_repeats(ahead.no_orders()), all_days, :least_change)
  loop {
    changed_days = all_days.filter(at => best[at] is not none)
    balanced = descend(ahead, best, changed_days, :least_imbalance)
    fewer = needless.fewer_orders(ahead, balanced) else return balanced
    best = ahead.with_repeats(fewer)
    proof outlook.fewer_changes_fit(ahead, balanced, best)
  }
}

// Only the days at those positions are changed.
fn descend(ahead: Outlook, start: [Supply?], days: [Int], tie_break: TieBreak) -> List<Supply?> {
  proved require is_allowed(ahead, start)
  claim is_allowed(ahead, result)

  if ahead.days.any(day => day.may_inject()) {
    chains.descend(ahead, start, days, tie_break)
  } else {
    handovers.descend(ahead, start, days, tie_break)
  }
}

// Looks for the cheapest supply over all of an outlook's days together. Taking one day at a time
// would buy today, at a penalty, for later days that simply haven't been ordered yet.
//
// Every cost is convex in the supply, so the search just goes downhill: it moves gas in or out of a
// day, or between two, in steps that halve down to one dekatherm. The exception is a pending order
// that's free of a fee which its replacement would pay, and there it may miss a saving.
import ./outlook { Outlook }
import ./schedule { Supply }

pub spec fn is_allowed(ahead: Outlook, orders: [Supply?]) -> Bool {
  is_in_bounds(ahead, orders) and outlook.fits_in_storage(ahead, orders)
}

pub spec fn is_in_bounds(ahead: Outlook, orders: [Supply?]) -> Bool {
  orders.size == ahead.days.size and every at, day in ahead.days {
    if orders[at] is some(supply) {
      day.chance is some(chance)
        and schedule.is_within(supply, chance.bounds)
        and supply.injection_dth >= day.stock
    }
  }
}

// It costs more to leave out any one of the orders, or any run of them.
pub spec fn are_needed(ahead: Outlook, orders: [Supply?]) -> Bool {
  every from in 0..orders.size {
    every to in from + 1..orders.size + 1 { is_needed(ahead, orders, from, to) }
  }
}

pub spec fn is_needed(ahead: Outlook, orders: [Supply?], from: Int, to: Int) -> Bool {
  rest = leaving_out(orders, from, to)
  rest == orders or outlook.total_due(ahead, rest) > outlook.total_due(ahead, orders)
}

pub spec fn leaving_out(orders: [Supply?], from: Int, to: Int) -> [Supply?] {
  range_list(0, orders.size).map(at => if from <= at < to { none } else { orders[at] })
}

pub fn cheapest(ahead: Outlook) -> List<Supply?> {
  claim is_allowed(ahead, result)
  claim are_needed(ahead, result)

  // The first descent picks the days that are worth changing. It stops at the edge of a tolerance,
  // where the least error in the plan would be charged, so the second moves them toward balance.
  // That can leave some with nothing to save, and the rest are then balanced again without them.
  all_days = List.filled_by(ahead.days.size, at => at)
  var best = descend(ahead, ahead.with_repeats(ahead.no_orders()), all_days, :least_change)
  loop {
    changed_days = all_days.filter(at => best[at] is not none)
    balanced = descend(ahead, best, changed_days, :least_imbalance)
    fewer = fewer_orders(ahead, balanced) else return balanced
    best = ahead.with_repeats(fewer)
    proof outlook.fewer_changes_fit(ahead, balanced, best)
  }
}

// Leaves out an order that saves nothing, or a run of them that only make up for each other.
fn fewer_orders(ahead: Outlook, orders: [Supply?]) -> List<Supply?>? {
  claim if result is none { are_needed(ahead, orders) }
  claim if result is some(rest) { is_among(rest, orders) }

  in_full = ahead.cost(orders).total_usd
  var choices = List<List<Supply?>>()
  for from in 0..orders.size {
    invariant every rest in choices { is_among(rest, orders) }
    invariant if choices.is_empty() {
      every done in 0..from {
        every to in done + 1..orders.size + 1 { is_needed(ahead, orders, done, to) }
      }
    }

    for to in from + 1..orders.size + 1 {
      invariant if choices.is_empty() {
        every done in from + 1..to { is_needed(ahead, orders, from, done) }
      }

      rest: List<Supply?> =
        List.filled_by(orders.size, at => if from <= at < to { none } else { orders[at] })
      if rest != orders and ahead.cost(rest).total_usd <= in_full { choices.push(rest) }
    }
  }

  choices.min_by(rest => {
    (cost, imbalance, injected) = score(ahead, ahead.with_repeats(rest), :least_imbalance)
    (cost, rest.count(order => order is not none), imbalance, injected)
  })
}

spec fn is_among(rest: [Supply?], orders: [Supply?]) -> Bool {
  rest.size == orders.size and every at, order in rest { order is none or order == orders[at] }
}

type TieBreak = least_change | least_imbalance

// The cost, then the tie break, and then the gas that's injected. A lower score is better.
type Score = (Int, Int, Int)

fn score(ahead: Outlook, orders: [Supply?], tie_break: TieBreak) -> Score {
  var tie_score = 0, injected = 0, running: Int = ahead.opening
  for at, day in ahead.days {
    supply = day.supply_with(orders[at])
    running += supply.total() - day.burn
    injected += supply.injection_dth
    tie_score += match tie_break {
      :least_change => distance(day.expected, (supply.pipeline_dth, supply.net_withdrawal()))
      :least_imbalance => running.abs()
    }
  }

  (ahead.cost(orders).total_usd.units, tie_score, injected)
}

// One source's quantity, on the day at that position. Storage's is its withdrawal minus its
// injection, since a day's remaining hours can only do one of those.
type Quantity = pipeline(Int) | storage(Int)

fn Quantity.position(self) -> Int {
  match self {
    :pipeline(at) | :storage(at) => at
  }
}

// Moves gas between two quantities. With no `from` it adds gas, and with no `to` it removes some.
data Shift { from: Quantity? = none, to: Quantity? = none }

fn Shift.change_to(self, quantity: Quantity) -> Int {
  if @to == quantity { 1 } else if @from == quantity { -1 } else { 0 }
}

fn shifts_among(days: [Int]) -> List<Shift> {
  var ends: List<Quantity?> = [none], shifts = List<Shift>()
  for day in days {
    ends.push(Quantity.pipeline(day))
    ends.push(Quantity.storage(day))
  }

  for from in ends {
    for to in ends {
      if from != to { shifts.push(Shift { from, to }) }
    }
  }

  shifts
}

// When storage runs out, it may help for one day to hand its share to another, but only along with
// a second shift that makes up for it. The first of these hands nothing over.
fn handovers(ahead: Outlook, orders: [Supply?], days: [Int]) -> List<Shift> {
  var shifts: List<Shift> = [Shift {}]
  for from in days {
    supply = orders[from] else continue
    if supply.storage_dth <= ahead.days[from].held_storage() { continue }
    for to in days {
      if from != to {
        shifts.push(Shift { from: :storage(from), to: :storage(to) })
      }
    }
  }

  shifts
}

const largest_step = 1 << 23  // About as much as a day can have.

// A step size is normally used up in two or three passes. This bounds a request's time if it isn't.
const max_passes = 16

fn descend(ahead: Outlook, start: [Supply?], days: [Int], tie_break: TieBreak) -> List<Supply?> {
  proved require is_allowed(ahead, start)
  claim is_allowed(ahead, result)

  if ahead.days.any(day => day.may_inject()) {
    return descend_by_chains(ahead, start, days, tie_break)
  }

  // Chains would do here too, but would choose differently among equally good orders.
  var best = copy start, step = largest_step
  while step > 0 {
    for _ in 0..max_passes {
      if not improve(ahead, edit best, days, step, tie_break) { break }
    }

    step /= 2
  }

  best
}

// Tries each shift with each handover, and keeps those that help.
fn improve(
  ahead: Outlook,
  edit best: List<Supply?>,
  days: [Int],
  step: Int,
  tie_break: TieBreak,
) -> Bool {
  proved require is_allowed(ahead, best)
  claim is_allowed(ahead, best)

  (shifts, first_score) = (shifts_among(days), score(ahead, best, tie_break))
  var best_score = copy first_score
  for handover in handovers(ahead, best, days) {
    for shift in shifts {
      keep_if_better(ahead, edit best, edit best_score, [handover, shift], step, tie_break)
    }
  }

  best_score < first_score
}

fn keep_if_better(
  ahead: Outlook,
  edit best: List<Supply?>,
  edit best_score: Score,
  shifts: [Shift],
  step: Int,
  tie_break: TieBreak,
) {
  proved require is_allowed(ahead, best)
  claim is_allowed(ahead, best)

  tried = shifted(ahead, best, shifts, step) else return
  if not ahead.has_storage_for(tried) { return }
  tried_score = score(ahead, tried, tie_break)
  if tried_score < best_score {
    best = tried
    best_score = tried_score
  }
}

// A step that would pass a day's bounds stops at them. Storage may not have enough for the result.
fn shifted(ahead: Outlook, orders: [Supply?], shifts: [Shift], step: Int) -> List<Supply?>? {
  proved require is_in_bounds(ahead, orders)
  claim if result is some(found) { is_in_bounds(ahead, found) }

  var moved = copy orders
  for each in shifts {
    for end in [each.from, each.to] {
      at = end?.position() else continue
      more_pipeline = step * shifts.sum(shift => shift.change_to(:pipeline(at)))
      more_storage = step * shifts.sum(shift => shift.change_to(:storage(at)))
      if more_pipeline == 0 and more_storage == 0 { continue }

      day = ahead.days[at]
      bounds = try day.choices()
      supply = day.supply_with(orders[at])
      wanted = (supply.pipeline_dth + more_pipeline, supply.net_withdrawal() + more_storage)
      bounded = bounds.nearest(wanted.0, wanted.1)

      // A day may stay as it is even if that's out of bounds, as it can be once a limit is lowered.
      stays = distance(day.expected, wanted) < distance(bounded, wanted)
      moved[at] = day.order_for(if stays { day.expected } else { bounded })
    }
  }

  moved
}

fn distance(supply: Supply, other: (Int, Int)) -> Int {
  (supply.pipeline_dth - other.0).abs() + (supply.net_withdrawal() - other.1).abs()
}

// ## With injections
// If storage runs out of both gas and room, a step downhill may take a chain of three shifts, each
// freeing what the next one needs. There are too many chains to try, so of the shifts that take or
// free the same, only the best is used. That misses no way down. The shifts' costs add up if their
// days don't overlap, and if they do, a shorter chain also helps.

// A pass may only take one chain, so the step grows again for as long as it helps.
fn descend_by_chains(
  ahead: Outlook,
  start: [Supply?],
  days: [Int],
  tie_break: TieBreak,
) -> List<Supply?> {
  proved require is_allowed(ahead, start)
  claim is_allowed(ahead, result)

  var best = copy start, step = largest_step
  while step > 0 {
    helped = improve_by_chains(ahead, edit best, days, step, tie_break)
    step = if helped { min(step * 2, largest_step) } else { step / 2 }
  }

  best
}

fn improve_by_chains(
  ahead: Outlook,
  edit best: List<Supply?>,
  days: [Int],
  step: Int,
  tie_break: TieBreak,
) -> Bool {
  proved require is_allowed(ahead, best)
  claim is_allowed(ahead, best)

  first_score = score(ahead, best, tie_break)
  var best_score = copy first_score
  for shift in shifts_among(days) {
    keep_if_better(ahead, edit best, edit best_score, [shift], step, tie_break)
  }

  for chain in best_chains(ahead, best, days, step, tie_break) {
    keep_if_better(ahead, edit best, edit best_score, chain, step, tie_break)
  }

  best_score < first_score
}

data Link { shift: Shift, score: Score }

// Returns every combination of the best shifts that take or free a whole step of gas or of room.
// There are at most six of those.
fn best_chains(
  ahead: Outlook,
  orders: [Supply?],
  days: [Int],
  step: Int,
  tie_break: TieBreak,
) -> List<List<Shift>> {
  proved require is_in_bounds(ahead, orders)

  before = ahead.needs(orders)
  var links = Map<(Int, Int), Link>()
  for shift in shifts_among(days) {
    moved = shifted(ahead, orders, [shift], step) else continue
    after = ahead.needs(moved)
    change = (after.gas - before.gas, after.room - before.room)
    if change == (0, 0) or change.0 % step != 0 or change.1 % step != 0 { continue }
    if not is_made_in_full(ahead, shift, step, orders, moved) { continue }

    link = Link { shift, score: score(ahead, moved, tie_break) }
    if links.get(change) is some(rival) and rival.score <= link.score { continue }
    links[change] = link
  }

  var chains: List<List<Shift>> = [[]]
  for _, link in links { chains += chains.map(chain => chain + [link.shift]) }
  chains
}

fn is_made_in_full(
  ahead: Outlook,
  shift: Shift,
  step: Int,
  orders: [Supply?],
  moved: [Supply?],
) -> Bool {
  for at, day in ahead.days {
    (before, after) = (day.supply_with(orders[at]), day.supply_with(moved[at]))
    if after.pipeline_dth - before.pipeline_dth != step * shift.change_to(:pipeline(at))
        or after.net_withdrawal() - before.net_withdrawal()
          != step * shift.change_to(:storage(at)) {
      return false
    }
  }

  true
}

// Turns the search's answer into recommendations, and keeps only those that lower the cost.
import ./outlook { Cost, Outlook, is_cost_of, total_due }
import ./schedule { Supply }
import ./search
import ./search/needless

// A new order for the day at that position in the outlook, to place before its next deadline. The
// search has an item for every day, but a recommendation lists just its own orders, so that one can
// be joined to the next.
pub data Revision { at: Size, supply: Supply }

pub data Recommendation {
  revisions: List<Revision>,
  alone: Cost,         // With this change and no other.
  with_earlier: Cost,  // With this change and those recommended before it.
}

pub fn cost_after(ahead: Outlook, revisions: [Revision]) -> Cost {
  claim is_cost_of(result, ahead, orders_by_day(ahead, revisions))

  var orders = ahead.no_orders()
  for done, revision in revisions {
    invariant orders == orders_by_day(ahead, revisions[..done])

    orders[revision.at] = revision.supply
  }

  ahead.cost(orders)
}

fn revisions_of(found: [Recommendation]) -> List<Revision> {
  claim result == orders_in(found)

  found.flat_map(each => each.revisions)
}

// A recommendation is usually one day's order. Orders that only pay together, as when gas moves
// from one day to the next, are grouped.
pub fn recommend(ahead: Outlook) -> List<Recommendation> {
  claim shows_true_costs(ahead, result)
  claim each_lowers(due_after(ahead, []), result)
  claim every each in result { can_be_ordered(ahead, each.revisions) }

  // No order undoes another, and storage has enough for all of them, and so for any of them.
  claim is_in_day_order(orders_in(result))
  claim withdrawn_by(ahead, orders_in(result)) <= ahead.available_storage
  claim outlook.has_room_for(ahead, injected_by(ahead, orders_in(result)))

  // Followed to its end, the list saves all that the search found.
  claim due_after(ahead, orders_in(result)) <= total_due(ahead, search.cheapest(ahead))

  // Leaving out any one order, and placing the rest as they are, costs more.
  claim each_is_needed(ahead, orders_in(result))

  wanted = as_revisions(ahead, search.cheapest(ahead))
  proof needed_orders_pay(ahead, wanted)
  var found = List<Recommendation>(), group = List<Revision>()
  for done, revision in wanted {
    // In both loops, each order so far is in a sound recommendation, or waits in the group.
    invariant are_sound(ahead, found) and can_be_ordered(ahead, group)
    invariant orders_in(found) + group == wanted[..done]

    group.push(revision)
    if try_adding(ahead, edit found, group) { group = [] }
  }

  // The last orders may save money after the others, though not alone. They then join as few of the
  // recommendations before them as it takes.
  while not group.is_empty() {
    invariant are_sound(ahead, found) and can_be_ordered(ahead, group)
    invariant orders_in(found) + group == wanted

    if try_adding(ahead, edit found, group) { break }
    prove found.size > 0  // So the next line can't panic.
    last = found.pop() else panic("all of the orders together lower the cost")
    group = last.revisions + group
  }

  found
}

fn as_revisions(ahead: Outlook, orders: [Supply?]) -> List<Revision> {
  proved require outlook.is_allowed(ahead, orders)
  claim can_be_ordered(ahead, result)
  claim orders_by_day(ahead, result) == orders and is_in_day_order(result)
  claim withdrawn_by(ahead, result) <= ahead.available_storage
  claim outlook.has_room_for(ahead, injected_by(ahead, result))

  var revisions = List<Revision>()
  for at, order in orders {
    invariant orders_by_day(ahead, revisions) == orders[..at] + orders_by_day(ahead, [])[at..]
    invariant withdrawn_by(ahead, revisions) == outlook.storage_needed(ahead, orders, at)
    invariant injected_by(ahead, revisions) == outlook.room_needed(ahead, orders, at)
    invariant is_in_day_order(revisions) and every revision in revisions { revision.at < at }

    if order is some(supply) { revisions.push(Revision { at, supply }) }
  }

  revisions
}

// Recommends the group if it lowers the cost, both alone and after what's been recommended so far.
fn try_adding(ahead: Outlook, edit found: List<Recommendation>, group: [Revision]) -> Bool {
  proved require are_sound(ahead, found), can_be_ordered(ahead, group)
  claim are_sound(ahead, found)
  claim orders_in(found) == if result { orders_in(old found) + group } else { orders_in(old found) }

  standing = cost_after(ahead, [])
  so_far = found.last()?.with_earlier else standing
  alone = cost_after(ahead, group)
  with_earlier = cost_after(ahead, revisions_of(found) + group)
  pays = alone.total_usd < standing.total_usd and with_earlier.total_usd < so_far.total_usd
  if pays {
    found.push(Recommendation { revisions: group, alone, with_earlier })
  }

  pays
}

proof fn needed_orders_pay(ahead: Outlook, revisions: [Revision]) {
  require can_be_ordered(ahead, revisions),
    needless.are_needed(ahead, orders_by_day(ahead, revisions))
  claim revisions.is_empty() or due_after(ahead, revisions) < due_after(ahead, [])
  claim each_is_needed(ahead, revisions)

  orders = orders_by_day(ahead, revisions)
  prove needless.leaving_out(orders, 0, orders.size) == orders_by_day(ahead, [])
  prove every at in 0..orders.size {
    if orders[at] is not none {
      total_due(ahead, orders.with_item_at(at, none)) > total_due(ahead, orders)
    }
  } by {
    prove needless.is_needed(ahead, orders, at, at + 1)
  }
}

// ## What the claims mean

spec fn are_sound(ahead: Outlook, found: [Recommendation]) -> Bool {
  shows_true_costs(ahead, found)
    and each_lowers(due_after(ahead, []), found)
    and every each in found { can_be_ordered(ahead, each.revisions) }
}

pub spec fn orders_in(found: [Recommendation]) -> [Revision] {
  found.flat_map(each => each.revisions)
}

// Each day's new order, if it has one.
pub spec fn orders_by_day(ahead: Outlook, revisions: [Revision]) -> [Supply?] {
  claim result.size == ahead.days.size
  claim every revision in revisions {
    revision.at >= result.size or result[revision.at] is not none
  }

  last = revisions.last() else return List<Supply?>.filled(ahead.days.size, none)
  before = orders_by_day(ahead, revisions[..revisions.size - 1])
  if last.at < before.size { before.with_item_at(last.at, last.supply) } else { before }
}

pub spec fn due_after(ahead: Outlook, revisions: [Revision]) -> Int {
  total_due(ahead, orders_by_day(ahead, revisions))
}

pub spec fn shows_true_costs(ahead: Outlook, found: [Recommendation]) -> Bool {
  every at, each in found {
    is_cost_of(each.alone, ahead, orders_by_day(ahead, each.revisions))
      and is_cost_of(each.with_earlier, ahead, orders_by_day(ahead, orders_in(found[..at + 1])))
  }
}

pub spec fn each_lowers(standing: Int, found: [Recommendation]) -> Bool {
  every at, each in found {
    each.alone.total_usd.units < standing
      and each.with_earlier.total_usd.units
        < if at == 0 { standing } else { found[at - 1].with_earlier.total_usd.units }
  }
}

pub spec fn each_is_needed(ahead: Outlook, revisions: [Revision]) -> Bool {
  orders = orders_by_day(ahead, revisions)
  every revision in revisions {
    revision.at < orders.size
      and total_due(ahead, orders.with_item_at(revision.at, none)) > total_due(ahead, orders)
  }
}

pub spec fn can_be_ordered(ahead: Outlook, revisions: [Revision]) -> Bool {
  every revision in revisions {
    revision.at < ahead.days.size
      and ahead.days[revision.at].chance is some(chance)
      and schedule.is_within(revision.supply, chance.bounds)
      and revision.supply.injection_dth >= ahead.days[revision.at].stock
  }
}

pub spec fn is_in_day_order(revisions: [Revision]) -> Bool {
  every next in 1..revisions.size { revisions[next - 1].at < revisions[next].at }
}

pub spec fn withdrawn_by(ahead: Outlook, revisions: [Revision]) -> Int {
  revisions.sum(revision => outlook.extra_storage(ahead, revision.at, revision.supply))
}

pub spec fn injected_by(ahead: Outlook, revisions: [Revision]) -> Int {
  revisions.sum(revision => outlook.extra_room(ahead, revision.at, revision.supply))
}

// Turns the search's answer into recommendations, and keeps only those that lower the cost.
import ./outlook { Cost, Outlook }
import ./schedule { Supply }
import ./search

// A new order for the day at that position in the outlook, to place before its next deadline.
pub data Revision { at: Size, supply: Supply }

pub data Recommendation {
  revisions: List<Revision>,
  alone: Cost,         // With this change and no other.
  with_earlier: Cost,  // With this change and those recommended before it.
}

pub fn cost_after(ahead: Outlook, revisions: [Revision]) -> Cost {
  var supplies = ahead.expected()
  for revision in revisions { supplies[revision.at] = revision.supply }
  ahead.cost(supplies)
}

pub fn revisions_of(found: [Recommendation]) -> List<Revision> {
  found.flat_map(each => each.revisions)
}

// A recommendation is usually one day's order. Orders that only pay together, as when gas moves
// from one day to the next, are grouped.
pub fn recommend(ahead: Outlook) -> List<Recommendation> {
  claim every each in result { each.alone == cost_after(ahead, each.revisions) }
  claim each_lowers(cost_after(ahead, []), result)
  claim every each in result { can_be_ordered(ahead, each.revisions) }

  wanted = revisions_toward(ahead, search.cheapest(ahead))
  var found = List<Recommendation>(), group = List<Revision>()
  for revision in wanted {
    invariant are_sound(ahead, found) and can_be_ordered(ahead, group)

    group.push(revision)
    if try_adding(ahead, edit found, group) { group = [] }
  }

  // The last orders may save money after the others, though not alone. They then join as few of the
  // recommendations before them as it takes.
  while cost_after(ahead, wanted).total_usd < cost_after(ahead, revisions_of(found)).total_usd {
    invariant are_sound(ahead, found) and can_be_ordered(ahead, group)

    if try_adding(ahead, edit found, group) { break }
    last = found.pop() else panic("all of the orders together lower the cost")
    group = last.revisions + group
  }

  found
}

fn revisions_toward(ahead: Outlook, target: [Supply]) -> List<Revision> {
  proved require search.is_allowed(ahead, target)
  claim can_be_ordered(ahead, result)

  var revisions = List<Revision>()
  for at, supply in target {
    if supply != ahead.days[at].expected { revisions.push(Revision { at, supply }) }
  }

  revisions
}

// Recommends the group if it lowers the cost, both alone and after what's been recommended so far.
fn try_adding(ahead: Outlook, edit found: List<Recommendation>, group: [Revision]) -> Bool {
  proved require are_sound(ahead, found), can_be_ordered(ahead, group)
  claim are_sound(ahead, found)

  standing = cost_after(ahead, [])
  so_far = found.last()?.with_earlier else standing
  alone = cost_after(ahead, group)
  with_earlier = cost_after(ahead, revisions_of(found) + group)
  pays = alone.total_usd < standing.total_usd and with_earlier.total_usd < so_far.total_usd
  if pays {
    found.push(Recommendation { revisions: group, alone, with_earlier })
  }

  pays
}

spec fn are_sound(ahead: Outlook, found: [Recommendation]) -> Bool {
  each_lowers(cost_after(ahead, []), found) and every each in found {
    each.alone == cost_after(ahead, each.revisions) and can_be_ordered(ahead, each.revisions)
  }
}

pub spec fn each_lowers(standing: Cost, found: [Recommendation]) -> Bool {
  every at, each in found {
    each.alone.total_usd < standing.total_usd
      and each.with_earlier.total_usd
        < if at == 0 { standing.total_usd } else { found[at - 1].with_earlier.total_usd }
  }
}

pub spec fn can_be_ordered(ahead: Outlook, revisions: [Revision]) -> Bool {
  every revision in revisions {
    revision.at < ahead.days.size
      and ahead.days[revision.at].chance is some(chance)
      and schedule.is_within(revision.supply, chance.bounds)
  }
}

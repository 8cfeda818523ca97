// Turns the search's answer into recommendations, and keeps only those that lower the cost.
import ./outlook { Cost, Outlook }
import ./schedule { Supply }
import ./search

// A new order for the day at that position in the outlook, to place before its next deadline.
pub data Revision { at: Size, supply: Supply }

pub data Recommendation {
  revisions: List<Revision>,
  alone: Cost,         // With this change and no other.
  with_earlier: Cost,  // With this change and those recommended before it.
}

pub fn cost_after(ahead: Outlook, revisions: [Revision]) -> Cost {
  var supplies = ahead.expected()
  for revision in revisions { supplies[revision.at] = revision.supply }
  ahead.cost(supplies)
}

// A recommendation is usually one day's order. An order that only pays along with later ones, as
// when gas moves from one day to the next, is grouped with them.
pub fn recommend(ahead: Outlook) -> List<Recommendation> {
  claim every each in result { each.alone == cost_after(ahead, each.revisions) }
  claim each_lowers(cost_after(ahead, []), result)
  claim every each in result { can_be_ordered(ahead, each.revisions) }

  (target, standing) = (search.cheapest(ahead), cost_after(ahead, []))
  var found = List<Recommendation>(), made = List<Revision>(), group = List<Revision>()
  for at, supply in target {
    invariant every each in found { each.alone == cost_after(ahead, each.revisions) }
    invariant can_be_ordered(ahead, group)

    if supply == ahead.days[at].expected { continue }
    group.push(Revision { at, supply })
    made.push(Revision { at, supply })

    alone = cost_after(ahead, group)
    with_earlier = cost_after(ahead, made)
    so_far = found.last()?.with_earlier else standing
    if alone.total_usd < standing.total_usd and with_earlier.total_usd < so_far.total_usd {
      found.push(Recommendation { revisions: group, alone, with_earlier })
      group = []
    }
  }

  found
}

pub spec fn each_lowers(standing: Cost, found: [Recommendation]) -> Bool {
  every at, each in found {
    each.alone.total_usd < standing.total_usd
      and each.with_earlier.total_usd
        < if at == 0 { standing.total_usd } else { found[at - 1].with_earlier.total_usd }
  }
}

pub spec fn can_be_ordered(ahead: Outlook, revisions: [Revision]) -> Bool {
  every revision in revisions {
    revision.at < ahead.days.size
      and ahead.days[revision.at].chance is some(chance)
      and schedule.is_within(revision.supply, chance.bounds)
  }
}

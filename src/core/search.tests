import ./outlook { Day }
import ./sample_outlooks {
  DrawnDay, Few, SmallDay, drawn_outlook, injecting_outlook, largest_scale, outlook_at, scaled,
  small_outlook, small_penalty, stocked_outlook,
}
import ./samples { injecting_terms, supply, usual_terms }
import ./terms { Terms }

test "days that aren't ordered yet get their own gas, and today is left alone" {
  ahead = outlook_at("09:30", [(20_000, 20_000), (0, 30_000), (0, 10_000)], storage: 50_000)
  expect cheapest(ahead) == [none, supply(30_000), supply(10_000)]
}

test "an imbalance within the tolerances is left alone" {
  ahead = outlook_at("09:30", [(20_000, 20_900), (20_000, 20_900)])
  expect cheapest(ahead) == [none, none]
}

test "storage covers a shortfall while it's cheaper and it lasts" {
  expect cheapest(outlook_at("09:30", [(15_000, 20_000)], storage: 9_000))
    == [supply(15_000, 4_000)]
  expect cheapest(outlook_at("09:30", [(15_000, 20_000)], storage: 1_234))
    == [supply(17_766, 1_234)]
}

test "after a trip, today is cut to what has flowed, and tomorrow works off the surplus" {
  ahead = outlook_at("18:00", [(24_000, 10_000), (20_000, 20_000)])
  expect cheapest(ahead) == [supply(13_000), supply(19_000)]
}

test "a free injection is only chosen if it pays" {
  free = Terms { ..injecting_terms(), injection_usd_per_dth: 0 }
  days = [(24_000, 10_000), (24_000, 20_000), (0, 20_000)]
  expect cheapest(outlook_at("17:00", days, day_terms: free))[1..]
    == [supply(19_500), supply(20_000)]
}

test "a day that's over a lowered limit can still be cut" {
  lowered = Terms { ..usual_terms(), max_pipeline_dth: 0 }
  expect cheapest(outlook_at("09:30", [(24_000, 0)], day_terms: lowered)) == [supply(5_000)]
}

test "a day that's over a lowered limit stays there, if the days after it need its gas" {
  over_limit = SmallDay { confirmed: supply(1), most: supply(0) }
  short = SmallDay {
    burn: 1,
    confirmed: supply(1),
    pending: supply(0),
    least: supply(1),
    most: supply(1),
    penalties: [small_penalty(:daily, :shortfall, 2), small_penalty(:running, :either, 2)],
  }

  ahead = small_outlook([over_limit, SmallDay {}, short], opening: -3, storage: 0)
  expect cheapest(ahead) == [none, none, supply(1)]
}

test "the last of the storage is handed over, if that lets a third day withdraw less" {
  days = [
    SmallDay {
      confirmed: supply(2, 2),
      least: supply(0, 1),
      most: supply(2, 2),
      penalties: [small_penalty(:daily, :surplus, 4)],
      storage_rate: 1,
    },
    SmallDay {
      burn: 5,
      confirmed: supply(0, 1),
      least: supply(0, 1),
      most: supply(3, 2),
      penalties: [small_penalty(:running, :shortfall, 2)],
    },
    SmallDay {
      burn: 3,
      most: supply(0, 1),
      penalties: [small_penalty(:running, :either, 4), small_penalty(:daily, :either, 2)],
    },
  ]

  ahead = small_outlook(days, opening: -3, storage: 1)
  expect cost_of(ahead, cheapest(ahead)) == lowest_cost(ahead, [])
}

fn cost_of(ahead: Outlook, orders: [Supply?]) -> Int { ahead.cost(orders).total_usd.units }

// Tries every supply for the days after those that are chosen.
fn lowest_cost(ahead: Outlook, chosen: [Supply?]) -> Int? {
  day = ahead.days.get(chosen.size) else {
    return if ahead.has_storage_for(chosen) { cost_of(ahead, chosen) } else { none }
  }

  choices_on(day).filter_map(choice => lowest_cost(ahead, chosen + [choice])).min()
}

// Returns each order that the day may get, and none for leaving it alone.
fn choices_on(day: Day) -> List<Supply?> {
  var choices: List<Supply?> = [none]
  bounds = day.chance?.bounds else return choices
  (least, most) = (bounds.least, bounds.most)
  for pipeline in least.pipeline_dth..=most.pipeline_dth {
    for storage in least.storage_dth..=most.storage_dth {
      choices.push(supply(pipeline, storage, least.injection_dth))
    }

    for injection in least.injection_dth + 1..=most.injection_dth {
      choices.push(supply(pipeline, least.storage_dth, injection))
    }
  }

  choices.filter(choice => (choice else day.expected).injection_dth >= day.stock)
}

test "the search does as well as trying every supply" (
  days: [DrawnDay; 3],
  opening: Few,
  storage: Few,
) {
  ahead = drawn_outlook(days, opening, storage)
  found = cheapest(ahead)
  expect ahead.has_storage_for(found)
  expect cost_of(ahead, found) <= cost_of(ahead, ahead.no_orders())

  // A day that stands outside its bounds has a gap in its choices, which going downhill may not
  // cross.
  has_gap = ahead.days.any(day => {
    day.chance?.bounds is some(bounds)
      and not (bounds.least.fits_in(day.expected) and day.expected.fits_in(bounds.most))
  })

  if not has_gap { expect cost_of(ahead, found) == lowest_cost(ahead, []) }
}

// The running imbalance, and the gas and the room that have been taken from storage.
type Reached = (Int, Int, Int)

// Tries every supply too, but after each day keeps only the cheapest way to each state.
fn lowest_cost_by_day(ahead: Outlook) -> Int? {
  var costs = Map<Reached, Int>()
  costs[(ahead.opening, 0, 0)] = 0
  for day in ahead.days {
    var alone = Outlook { ..copy ahead, days: [day] }, next = Map<Reached, Int>()
    held = day.confirmed.at_least(day.expected)
    for order in choices_on(day) {
      choice = order else day.expected
      more_gas = max(choice.storage_dth - held.storage_dth, 0)
      more_room = if ahead.room is none {
        0
      } else {
        max(choice.injection_dth - held.injection_dth, 0)
      }

      for (running, gas, room), so_far in costs {
        if gas + more_gas > ahead.available_storage or room + more_room > (ahead.room else 0) {
          continue
        }

        alone.opening = running
        cost = so_far + cost_of(alone, [order])
        reached = (running + choice.total() - day.burn, gas + more_gas, room + more_room)
        next[reached] = min(cost, next.get(reached) else cost)
      }
    }

    costs = next
  }

  costs.values().min()
}

// This is a flow problem, so its lowest cost grows in step with its quantities.
fn check_cheapest(small: Outlook) {
  lowest = lowest_cost_by_day(small) else panic("nothing has to change")
  for scale in [1, largest_scale] {
    ahead = scaled(small, scale)
    expect cost_of(ahead, cheapest(ahead)) == lowest * scale
  }
}

test "with injections, the search finds the lowest cost for up to nine days, at any size" (
  seed: u32,
) {
  set_time_limit(5m)
  check_cheapest(injecting_outlook(seed))
}

test "the search finds the lowest cost where handing over gas alone doesn't" {
  set_time_limit(5m)
  for seed in [219, 608, 848, 1_502, 1_519, 1_581, 2_800] {
    check_cheapest(injecting_outlook(u32(seed)))
  }
}

test "the search finds the lowest cost where that takes a chain of three shifts" {
  check_cheapest(injecting_outlook(22_720))
}

test "with stock, the search finds the lowest cost of the supplies that keep it" (seed: u32) {
  set_time_limit(5m)
  check_cheapest(stocked_outlook(seed))
}

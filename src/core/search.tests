import ./sample_outlooks { DrawnDay, DrawnPenalty, Few, drawn_outlook, outlook_at }
import ./samples { injecting_terms, supply, usual_terms }
import ./terms { Terms }

test "days that aren't ordered yet get their own gas, and today is left alone" {
  ahead = outlook_at("09:30", [(20_000, 20_000), (0, 30_000), (0, 10_000)], storage: 50_000)
  expect cheapest(ahead) == [supply(20_000), supply(30_000), supply(10_000)]
}

test "an imbalance within the tolerances is left alone" {
  ahead = outlook_at("09:30", [(20_000, 20_900), (20_000, 20_900)])
  expect cheapest(ahead) == ahead.expected()
}

test "storage covers a shortfall while it's cheaper and it lasts" {
  expect cheapest(outlook_at("09:30", [(15_000, 20_000)], storage: 9_000))
    == [supply(15_000, 4_000)]
  expect cheapest(outlook_at("09:30", [(15_000, 20_000)], storage: 1_234))
    == [supply(17_766, 1_234)]
}

test "after a trip, today is cut to what has flowed, and tomorrow works off the surplus" {
  ahead = outlook_at("18:00", [(24_000, 10_000), (20_000, 20_000)])
  expect cheapest(ahead) == [supply(13_000), supply(19_000)]
}

test "a free injection is only chosen if it pays" {
  free = Terms { ..injecting_terms(), injection_usd_per_dth: 0 }
  days = [(24_000, 10_000), (24_000, 20_000), (0, 20_000)]
  expect cheapest(outlook_at("17:00", days, day_terms: free))[1..]
    == [supply(19_500), supply(20_000)]
}

test "a day that's over a lowered limit can still be cut" {
  lowered = Terms { ..usual_terms(), max_pipeline_dth: 0 }
  expect cheapest(outlook_at("09:30", [(24_000, 0)], day_terms: lowered)) == [supply(5_000)]
}

test "a day that's over a lowered limit stays there, if the days after it need its gas" {
  free = DrawnPenalty { basis: :daily, side: :either, tolerance: 0, rate: 0 }
  quiet = DrawnDay {
    burn: (0, 0),
    confirmed: (0, 0),
    pending: none,
    least: (0, 0),
    room: (0, 0),
    first_hour: 0,
    terms_changed: 3,
    fees: (0, 0),
    penalties: [free, free, free],
  }

  var days = [quiet, quiet, quiet]
  days[0].confirmed = (1, 0)
  days[2] = DrawnDay { ..quiet, burn: (0, 1), confirmed: (1, 0), pending: (0, 0), least: (1, 0) }
  days[2].penalties[0] = DrawnPenalty { ..free, side: :shortfall, rate: 1 }
  days[2].penalties[1] = DrawnPenalty { ..free, basis: :running, rate: 1 }

  expect cheapest(drawn_outlook(days, opening: 0, storage: 0)) == [supply(1), supply(0), supply(1)]
}

test "the last of the storage is handed over, if that lets a third day withdraw less" {
  free = DrawnPenalty { basis: :daily, side: :either, tolerance: 0, rate: 0 }
  quiet = DrawnDay {
    burn: (0, 0),
    confirmed: (0, 0),
    pending: none,
    least: (0, 1),
    room: (0, 1),
    first_hour: 0,
    terms_changed: 0,
    fees: (0, 0),
    penalties: [free, free, free],
  }

  var days = [quiet, quiet, quiet]
  days[0] = DrawnDay { ..quiet, confirmed: (2, 2), fees: (1, 0) }
  days[0].penalties[0] = DrawnPenalty { ..free, side: :surplus, rate: 2 }
  days[1] = DrawnDay { ..quiet, burn: (1, 2), confirmed: (0, 1), room: (3, 1) }
  days[1].penalties[0] = DrawnPenalty { ..free, basis: :running, side: :shortfall, rate: 1 }
  days[2].burn = (1, 0)
  days[2].penalties[0] = DrawnPenalty { ..free, basis: :running, rate: 2 }
  days[2].penalties[1].rate = 1

  ahead = drawn_outlook(days, opening: 0, storage: 1)
  expect ahead.cost(cheapest(ahead)).total_usd.units == lowest_cost(ahead, [])
}

// Tries every supply for the days after those that are chosen.
fn lowest_cost(ahead: Outlook, chosen: [Supply]) -> Int? {
  day = ahead.days.get(chosen.size) else {
    return if ahead.has_storage_for(chosen) { ahead.cost(chosen).total_usd.units } else { none }
  }

  var choices: List<Supply> = [day.expected]
  if day.chance?.bounds is some(bounds) {
    for pipeline in bounds.least.pipeline_dth..=bounds.most.pipeline_dth {
      for storage in bounds.least.storage_dth..=bounds.most.storage_dth {
        choices.push(supply(pipeline, storage))
      }
    }
  }

  choices.filter_map(choice => lowest_cost(ahead, chosen + [choice])).min()
}

test "it does as well as trying every supply" (days: [DrawnDay; 3], opening: Few, storage: Few) {
  ahead = drawn_outlook(days, opening, storage)
  found = cheapest(ahead)
  expect ahead.has_storage_for(found)
  expect ahead.cost(found).total_usd <= ahead.cost(ahead.expected()).total_usd

  // A day that stands outside its bounds has a gap in its choices, which going downhill may not
  // cross.
  has_gap = ahead.days.any(day => {
    day.chance?.bounds is some(bounds)
      and not (bounds.least.fits_in(day.expected) and day.expected.fits_in(bounds.most))
  })

  if not has_gap {
    expect ahead.cost(found).total_usd.units == lowest_cost(ahead, [])
  }
}

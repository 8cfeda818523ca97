import ./sample_outlooks {
  DrawnDay, Few, drawn_outlook, injecting_outlook, largest_scale, moved_outlook, outlook_at, scaled,
  stocked_outlook,
}
import ./samples { supply }

expect recommend(outlook_at("09:30", [])).is_empty()
expect recommend(outlook_at("19:00", [(0, 20_000)])).is_empty()

test "each day that needs gas gets a recommendation of its own" {
  found = recommend(outlook_at("09:30", [(20_000, 20_000), (0, 30_000), (0, 10_000)]))
  expect found.size == 2 and found[1].with_earlier.total_usd == 0
  expect found[0].revisions == [Revision { at: 1, supply: supply(30_000) }]
  expect found[1].revisions == [Revision { at: 2, supply: supply(10_000) }]
}

test "a cut that would leave the week short comes with the order that makes it up" {
  even = (20_000, 20_000)
  found = recommend(outlook_at("09:30", [even, (30_000, 20_000), (10_000, 20_000), even, even]))
  expect found.size == 1 and found[0].alone.total_usd == 0
  expect found[0].revisions.map(each => each.supply) == [supply(20_000), supply(20_000)]
}

test "a cut that only pays after an earlier order comes with that order" {
  found = recommend(outlook_at("19:00", [
    (0, 0),
    (0, 0),
    (23_600, 33_600),
    (43_600, 33_600),
    (33_600, 33_600),
  ]))
  expect found.size == 1 and found[0].alone.total_usd == 0
  expect found[0].revisions == [2, 3].map(at => Revision { at, supply: supply(33_600) })
}

test "the last orders join no more recommendations than they need" {
  even = (33_600, 33_600)
  days = [(0, 0), (0, 0), (28_000, 30_400), (23_600, 33_600), (43_600, 33_600), even]
  found = recommend(outlook_at("19:00", days))
  expect found.map(each => each.revisions.map(revision => Int(revision.at))) == [[2], [3, 4]]
}

test "two orders that would only make up for each other are both left out" {
  days = [(35_000, 33_600), (32_600, 33_600), (32_600, 61_000), (33_600, 61_000), (30_000, 33_600)]
  found = recommend(outlook_at("19:00", [(0, 0), (0, 0)] + days))
  expect revisions_of(found).map(each => Int(each.at)) == [4, 5, 6]
  expect found.last()?.with_earlier.total_usd == 0
}

test "a pending order is only placed again if it would be taken" {
  var ahead = outlook_at("09:30", [(0, 0), (0, 20_000)])
  ahead.days[1].expected = supply(20_000)
  ahead.days[1].pending_from = 1
  expect revisions_of(recommend(ahead)) == [Revision { at: 1, supply: supply(20_000) }]

  // These terms allow no injection.
  ahead.days[1].expected = supply(20_001, 0, 1)
  ahead.days[1].stock = 1
  expect recommend(ahead).is_empty()
}

// The cost in hundredths of a cent, worked out from README.md's words.
fn plain_cost(ahead: Outlook, revisions: [Revision]) -> Int {
  var total = 0, left: Int = ahead.opening
  for at, day in ahead.days {
    revised = revisions.first_where(each => each.at == at)
    gas = revised?.supply else day.expected
    over = gas.pipeline_dth + gas.storage_dth - gas.injection_dth - day.burn
    left += over
    for penalty in day.terms.penalties {
      amount = if penalty.basis is :daily { over } else { left }
      free = max(penalty.tolerance_dth, day.burn * penalty.tolerance_percent.units / 10_000)
      rate = penalty.usd_per_dth.units
      if amount > free and penalty.side is not :shortfall { total += (amount - free) * rate }
      if amount < -free and penalty.side is not :surplus { total += (-amount - free) * rate }
    }

    total += gas.storage_dth * day.terms.storage_usd_per_dth.units
    total += gas.injection_dth * day.terms.injection_usd_per_dth.units
    chance = day.chance else continue
    flows_from: Int? = if revised is none { day.pending_from } else { chance.window.first_hour }
    if flows_from is some(hour) and hour != 0 {
      changed = (gas.pipeline_dth - day.confirmed.pipeline_dth).abs()
      total += changed * day.terms.intraday_usd_per_dth.units
    }
  }

  total
}

fn check_recommendations(ahead: Outlook) {
  var made = List<Revision>()
  for each in recommend(ahead) {
    expect each.alone.total_usd.units == plain_cost(ahead, each.revisions)
    expect plain_cost(ahead, each.revisions) < plain_cost(ahead, [])

    before = plain_cost(ahead, made)
    made.extend(each.revisions)
    expect each.with_earlier.total_usd.units == plain_cost(ahead, made)
    expect plain_cost(ahead, made) < before
  }

  for left_out in made {
    expect plain_cost(ahead, made.filter(each => each != left_out)) > plain_cost(ahead, made)
  }

  withdrawn = made.sum(each => max(each.supply.storage_dth - ahead.days[each.at].held_storage(), 0))
  expect withdrawn <= ahead.available_storage
  injected = made.sum(each => max(each.supply.injection_dth - ahead.days[each.at].held_room(), 0))
  if ahead.room is some(room) { expect injected <= room }
  expect made.all(each => each.supply.injection_dth >= ahead.days[each.at].stock)

  // It saves all that the search found, and only says nothing if that's nothing.
  lowest = ahead.cost(search.cheapest(ahead)).total_usd.units
  expect plain_cost(ahead, made) <= lowest
  expect made.is_empty() == (lowest == plain_cost(ahead, []))
}

fn sized(small: Outlook, is_large: Bool) -> Outlook {
  scaled(small, if is_large { largest_scale } else { 1 })
}

test "each recommendation saves what it shows, alone and in turn" (
  days: [DrawnDay; 5],
  opening: Few,
  storage: Few,
  is_large: Bool,
) {
  check_recommendations(sized(drawn_outlook(days, opening, storage), is_large))
}

test "with injections, each recommendation saves what it shows, and they all fit in the room" (
  seed: u32,
  is_large: Bool,
) {
  check_recommendations(sized(injecting_outlook(seed), is_large))
}

test "each recommendation saves what it shows, and keeps its day's stock" (
  seed: u32,
  is_large: Bool,
) {
  check_recommendations(sized(stocked_outlook(seed), is_large))
}

test "each recommendation saves what it shows, after new terms have moved the cycles' flows" (
  seed: u32,
  is_large: Bool,
) {
  check_recommendations(sized(moved_outlook(seed), is_large))
}

// Drawn outlooks seldom have a short day that a long one makes up for, so this tries each order.
test "every mix of four short, even and long days is mended in full" {
  var days: List<(Int, Int)> = [(0, 0), (0, 0)]
  for _ in 0..4 { days.push((each(23_600, 33_600, 43_600), 33_600)) }
  ahead = outlook_at("19:00", days)
  check_recommendations(ahead)
  expect plain_cost(ahead, recommend(ahead).flat_map(found => found.revisions)) == 0
}

// Drawn outlooks seldom have days that are off, but within their tolerances.
test "every mix of three unordered, slightly off and far off days is mended and balanced" {
  var days: List<(Int, Int)> = [(0, 0)]
  for _ in 0..3 { days.push((each(0, 30_000, 32_600, 35_000), 33_600)) }
  ahead = outlook_at("09:30", days)
  check_recommendations(ahead)
  made = revisions_of(recommend(ahead))
  expect plain_cost(ahead, made) == 0

  // No order that remains could bring the days closer to balance for free.
  for position in 0..made.size {
    for step in [-1, 1] {
      var nudged = copy made
      nudged[position].supply.pipeline_dth += step
      expect plain_cost(ahead, nudged) > 0 or off_balance(ahead, nudged) >= off_balance(ahead, made)
    }
  }
}

fn off_balance(ahead: Outlook, revisions: [Revision]) -> Int {
  var total = 0, left: Int = ahead.opening
  for at, day in ahead.days {
    left += (revisions.first_where(each => each.at == at)?.supply else day.expected).total()
      - day.burn
    total += left.abs()
  }

  total
}

import ./samples { usual_terms }

fn usual(daily: Int, running: Int, burn: Dth = 20_000) -> Usd {
  total(usual_terms().penalties, DayImbalance { daily, running, burn })
}

test "only the part beyond the tolerance is charged" {
  expect usual(each(1_000, -1_000), each(2_000, -2_000)) == 0
  expect usual(each(1_001, -1_001), 0) == 2
  expect usual(0, 2_010) == 10 and usual(0, -2_010) == 30
  expect usual(-1_500, -3_000) == 4_000
}

test "a tolerance in percent is rounded down, and is nothing on a day with no burn" {
  expect usual(1_001, 0, burn: 20_019) == 2
  expect usual(10, 0, burn: 0) == 20
}

test "tiers add up, and the larger of a tier's two tolerances applies" {
  first = Penalty {
    basis: :daily,
    side: :surplus,
    tolerance_dth: 100,
    tolerance_percent: 10,
    usd_per_dth: 0.0125,
  }

  second = Penalty { basis: :daily, side: :surplus, tolerance_dth: 300, usd_per_dth: 1 }
  expect total([first, second], DayImbalance { daily: 301, running: 0, burn: 500 }) == 3.5125
  expect total([first, second], DayImbalance { daily: 301, running: 0, burn: 3_000 }) == 1.0125
}

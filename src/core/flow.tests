test "a revision spreads what's left over the remaining hours" {
  flow = Flow.new(24).revised(0, 24_000).revised(20, 20_010)
  expect flow.hourly[18..] == [1_000, 1_000, 3, 3, 2, 2]
}

test "confirming the same total again changes no hour" (hours: HourCount, total: Dth) {
  flow = Flow.new(hours).revised(0, total)
  expect flow.hourly.all(dth => total / hours <= dth <= total / hours + 1)
  for first_hour in 0..hours { expect flow.revised(first_hour, total) == flow }
}

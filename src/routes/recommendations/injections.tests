// Advice to put a surplus into storage.
import keys
import server/scenarios
import ../../reports { Cost, get_report }
import ../../scenes {
  add_storage, enter_capacity, enter_plan, fake_keys, is_refused, jan_16, order, run_and_trip,
  with_injecting_station, with_readme_station,
}

with scenarios
with Keys, keys.KeyChecks = fake_keys()

test "after a trip, the surplus goes into storage" {
  with_injecting_station(0, (operator, scheduler) => {
    _ = enter_capacity(scheduler, 20_000)
    run_and_trip(operator, scheduler, days: 7)
    report = get_report(scheduler)
    expect report.projected.total_usd == 211_960
    expect report.recommendations[0].with_change
      == Cost { penalties_usd: 0, fees_usd: 8_390, total_usd: 8_390 }
    expect report.recommendations[0].saving_usd == 203_570
    expect report.advice() == ["2040-01-16 id3 [18820, 0, 10000]"]
    report.follow(scheduler)

    after = get_report(scheduler)
    expect after.projected.total_usd == 8_390
    expect after.recommendations == []
  })
}

test "an injection takes no more than the room that's left" {
  with_injecting_station(0, (operator, scheduler) => {
    _ = add_storage(scheduler, 50_000)
    _ = enter_capacity(scheduler, 54_000)
    run_and_trip(operator, scheduler, days: 1)
    report = get_report(scheduler)
    expect report.projected.total_usd == 72_760
    expect report.recommendations[0].with_change
      == Cost { penalties_usd: 14_560, fees_usd: 8_100, total_usd: 22_660 }
    expect is_refused(order(scheduler, jan_16, "id3", 18_200, 0, 4_001), "storage_full")
    expect is_refused(order(scheduler, jan_16, "id3", 18_200, 0, 10_001), "over_limit")
    expect report.advice() == ["2040-01-16 id3 [18200, 0, 4000]"]
    report.follow(scheduler)
  })
}

test "an older surplus is stored over two days, which share the room" {
  with_injecting_station(30_000, (operator, scheduler) => {
    _ = enter_capacity(scheduler, 15_000)
    for day in 16..=22 { enter_plan(operator, "2040-01-{day}", 0) }
    report = get_report(scheduler)
    expect report.projected.total_usd == 196_000
    expect report.recommendations[0].saving_usd == 49_000
    expect report.recommendations[1].saving_usd == 19_500
    expect report.recommendations[1].with_earlier_changes.total_usd == 127_500
    expect report.advice() == ["2040-01-16 timely [0, 0, 10000]", "2040-01-17 timely [0, 0, 5000]"]
    report.follow(scheduler)
  })
}

test "under terms with no injection, a trip's surplus is worked off over the next days" {
  with_readme_station((operator, scheduler) => {
    _ = enter_capacity(scheduler, 20_000)
    run_and_trip(operator, scheduler, days: 7)
    report = get_report(scheduler)
    expect report.recommendations[2].with_earlier_changes.total_usd == 44_820
    expect is_refused(order(scheduler, jan_16, "id3", 18_200, 0, 1), "over_limit")
    expect report.advice() == [
      "2040-01-16 id3 [18200, 0, 0]",
      "2040-01-17 evening [27480, 0, 0]",
      "2040-01-18 timely [31920, 0, 0]",
    ]
    report.follow(scheduler)
  })
}

import ./samples { central, date, moment, supply, usual_terms }

// Each hour has 1,000 Dth from the pipeline, and 100 from storage.
fn flowing() -> Schedule {
  var schedule = Schedule.new(central().day(date("2027-03-02")))
  schedule.confirm(0, supply(24_000, 2_400), supply(24_000, 2_400))
  schedule
}

fn Schedule.try_at(self, time: Str, cycle: Str, ordered: Supply) -> Int {
  now = moment("2027-03-02T{time}:00-06:00")
  @check_order(cycle, ordered, usual_terms(), central(), now).first_hour
}

test "an order goes in the cycle with the next deadline" {
  ordered = supply(30_000, 2_400)
  expect flowing().try_at("09:59", "id1", ordered) == 5
  expect flowing().try_at("09:59", "id2", ordered) fails :cycle_not_open
  expect flowing().try_at("10:00", "id1", ordered) fails :deadline_passed
  expect flowing().try_at("10:00", "id2", ordered) == 9
  expect flowing().try_at("19:00", "id3", ordered) fails :deadline_passed
  expect flowing().try_at("10:00", "id9", ordered) fails :unknown_cycle
}

test "an order keeps what each source will have delivered by its first hour" {
  expect flowing().try_at("10:00", "id2", supply(9_000, 900)) == 9
  too_little = each(supply(8_999, 5_000), supply(20_000, 899))
  expect flowing().try_at("10:00", "id2", too_little) fails :already_flowed(least)
    and least == supply(9_000, 900)
}

test "an order stays within the contract's limits" {
  expect flowing().try_at("10:00", "id2", supply(60_000, 10_000)) == 9
  too_much = each(supply(60_001, 900), supply(9_000, 10_001))
  expect flowing().try_at("10:00", "id2", too_much) fails :over_limit(_)
}

test "the flow can be stopped after the limits are lowered" {
  terms = Terms { ..usual_terms(), max_pipeline_dth: 10 }
  chance = flowing().next_chance(terms, central(), moment("2027-03-02T10:00:00-06:00"))
  expect chance?.bounds == Bounds { least: supply(9_000, 900), most: supply(9_000, 10_000) }
}

test "a pending order can be replaced until its deadline, and then has to be answered" {
  var schedule = flowing()
  ordered = supply(30_000, 2_400)
  schedule.pending = Pending {
    cycle: "id1",
    deadline: moment("2027-03-02T10:00:00-06:00"),
    first_hour: 5,
    ordered,
  }

  expect schedule.try_at("09:59", "id1", ordered) == 5
  expect schedule.try_at("10:00", "id2", ordered) fails :awaiting_confirmation
}

test "a pending order has to be answered once new terms have closed or dropped its cycle" {
  var schedule = flowing()
  ordered = supply(30_000, 2_400)
  for cycle in ["id1", "dropped"] {
    schedule.pending = Pending {
      cycle,
      deadline: moment("2027-03-02T12:00:00-06:00"),
      first_hour: 5,
      ordered,
    }

    now = moment("2027-03-02T10:00:00-06:00")
    expect schedule.next_chance(usual_terms(), central(), now) is none
    expect schedule.try_at("10:00", "id2", ordered) fails :awaiting_confirmation
  }
}

test "the pipeline may cut an order or turn it down, but can't add gas or take it back" {
  var schedule = flowing()
  ordered = supply(12_000, 3_000)
  expect schedule.confirm(9, ordered, supply(8_999, 3_000)) fails :already_flowed(_)
  expect schedule.confirm(9, ordered, supply(24_001, 3_000)) fails :over_limit(_)
  expect schedule.confirm(9, ordered, supply(12_000, 3_001)) fails :over_limit(_)

  schedule.confirm(9, ordered, supply(24_000, 2_400))
  expect schedule == flowing()

  schedule.confirm(9, ordered, supply(10_500, 900))
  expect schedule.pipeline.hourly[8..10] == [1_000, 100]
  expect schedule.storage.hourly[8..10] == [100, 0]
}

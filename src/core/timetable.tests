import ./samples { central, date, moment, night_cycle, usual_terms }

fn open_at(day: Str, now: Str, cycles: [Cycle]) -> Text {
  calendar = central()
  times = Timetable {
    cycles,
    calendar,
    day: calendar.day(date(day)),
    is_settled: false,
    now: moment(now),
  }

  window = times.open_window() else return "none"
  "{window.cycle} from hour {window.first_hour}"
}

test "each cycle is open until the moment of its deadline" {
  cycles = usual_terms().cycles
  expect open_at("2027-03-02", "2020-01-01T00:00:00-06:00", cycles) == "timely from hour 0"
  expect open_at("2027-03-02", "2027-03-01T12:59:59.999999-06:00", cycles) == "timely from hour 0"
  expect open_at("2027-03-02", "2027-03-01T13:00:00-06:00", cycles) == "evening from hour 0"
  expect open_at("2027-03-02", "2027-03-01T18:00:00-06:00", cycles) == "id1 from hour 5"
  expect open_at("2027-03-02", "2027-03-02T10:00:00-06:00", cycles) == "id2 from hour 9"
  expect open_at("2027-03-02", "2027-03-02T14:30:00-06:00", cycles) == "id3 from hour 13"
  expect open_at("2027-03-02", "2027-03-02T19:00:00-06:00", cycles) == "none"
}

test "deadlines follow the local clock when it changes" {
  cycles = usual_terms().cycles
  expect open_at("2027-03-14", "2027-03-13T12:30:00-06:00", cycles) == "timely from hour 0"
  expect open_at("2027-03-14", "2027-03-14T10:00:00-05:00", cycles) == "id2 from hour 9"
}

test "a cycle only changes whole hours that follow its deadline" {
  now = "2027-03-01T00:00:00Z"
  expect open_at("2027-03-12", now, [night_cycle("02:30", "03:00")]) == "night from hour 18"
  expect open_at("2027-03-12", now, [night_cycle("02:30", "03:01")]) == "night from hour 19"
  expect open_at("2027-03-12", now, [night_cycle("08:00", "08:30")]) == "none"

  // That night has no 02:30, so the deadline is 03:30, and 04:00 begins the day's hour 18.
  expect open_at("2027-03-13", now, [night_cycle("02:30", "03:00")]) == "night from hour 18"
}

test "a settled day's deadlines have passed up to its end, though the clock is set back" {
  (calendar, cycles) = (central(), usual_terms().cycles)
  (day, now) = (calendar.day(date("2027-03-02")), moment("2027-03-01T00:00:00Z"))
  times = Timetable { cycles, calendar, day, is_settled: true, now }
  expect times.has_passed(day.hour_start(24)) and not times.has_passed(day.hour_start(24) + 1us)
  expect times.standing("timely", now + 1h) == :waiting(none)
}

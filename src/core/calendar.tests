import tzdata
import ./samples { central, clock_time, date, moment }

expect central().day(date("2027-03-01")).starts_at == moment("2027-03-01T15:00:00Z")

test "the day before the clocks change has 23 or 25 hours" {
  dates = ["2027-03-12", "2027-03-13", "2027-03-14", "2027-11-06"]
  expect dates.map(text => Int(central().day(date(text)).hours)) == [24, 23, 24, 25]
}

test "the small hours belong to the day before" {
  expect central().date_at(moment("2027-03-02T08:59:59-06:00")) == date("2027-03-01")
  expect central().date_at(moment("2027-03-02T09:00:00-06:00")) == date("2027-03-02")
}

fn calendar_in(name: Str, day_starts_at: Str) -> Calendar? {
  found = tzdata.load(name) else panic("that's a zone")
  Calendar.of(found, clock_time(day_starts_at), date("2026-01-01"))
}

expect calendar_in("Australia/Lord_Howe", "06:00") is none  // Its clocks move by half an hour.

test "each moment is in its gas day, even if days begin just as the clocks change" {
  name = each("America/Chicago", "America/Santiago", "America/Nuuk", "Asia/Kolkata")
  calendar = calendar_in(name, each("00:00", "01:30", "02:30", "23:30")) else panic("it's usable")
  for half_hours in 0..365 * 48 {
    now = moment("2027-01-01T00:00:00Z") + 30m * half_hours
    day = calendar.day(calendar.date_at(now))
    expect day.starts_at <= now < day.hour_start(day.hours)
  }
}

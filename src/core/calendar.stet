// The pipeline's calendar. A gas day begins at a fixed local time, so it has 23 or 25 hours when
// the clocks change.
import time { Date, TimeOfDay }
import zone { LocalTime, Zone }

const last_year = 2099

// A gas day is named by the date on which it begins.
pub type GasDate = Date where 2000 <= it.year <= last_year, "must be in the years 2000 to 2099"

pub type HourCount = Int where 23 <= it <= 25

pub data GasDay { date: Date, starts_at: Moment, hours: HourCount }

// Hours count from 0, so `hour_start(hours)` is the end of the day.
pub fn GasDay.hour_start(self, hour: Int) -> Moment { @starts_at + 1h * hour }

pub type Calendar { zone: Zone, day_starts_at: TimeOfDay }

// Returns none if the zone's clocks move by other than one hour at some time after `first_day`,
// since hourly readings wouldn't fit such a day.
pub fn Calendar.of(take zone: Zone, day_starts_at: TimeOfDay, first_day: GasDate) -> Calendar? {
  var at = zone.start_of_day(first_day) - 24h
  while zone.next_change(at) is some(change) and time.date(change).year <= last_year + 1 {
    shift = zone.offset_at(change).seconds - zone.offset_at(at).seconds
    if shift != 0 and shift.abs() != 3_600 { return none }
    at = change
  }

  Calendar { zone, day_starts_at }
}

// A time that the clocks show twice means the first, and one that they skip means an hour later.
pub fn Calendar.moment(self, date: Date, at: TimeOfDay) -> Moment {
  match @zone.to_moment(LocalTime { date, time: at }) {
    :unique(moment) | :ambiguous(moment, _) | :skipped(_, moment) => moment
  }
}

// The date mustn't be before the calendar's first day.
pub fn Calendar.day(self, date: Date) -> GasDay {
  starts_at = @moment(date, @day_starts_at)
  length = @moment(days_after(date, 1), @day_starts_at) - starts_at
  hours = HourCount.of(length / 1h) else panic("the clocks only move by an hour")
  GasDay { date, starts_at, hours }
}

// Returns the date of the gas day that's under way at `now`.
pub fn Calendar.date_at(self, now: Moment) -> Date {
  // A change of the clocks can move a day's start across midnight, so try the dates on both sides.
  var date = days_after(@zone.to_local(now).date, 1)
  while now < @moment(date, @day_starts_at) { date = days_after(date, -1) }
  date
}

pub fn days_after(date: Date, days: Int) -> Date {
  date.plus_days(days) else panic("gas days are far from the years 0 and 9999")
}

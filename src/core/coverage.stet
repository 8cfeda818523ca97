// Which of the coming days a report covers, and which it lists as unadvised.
import json { Json }
import time { Date }
import ./calendar { GasDate, days_after }
import ./ledger { Entry }
import ./outlook { Day }

// A report covers a week, and goes on to any later day whose deadline is within `notice`.
const usual_days_ahead = 7
const notice = 24h

// A deadline can be seven dates before its gas day, so no day beyond these has one that soon.
const max_days_ahead = 11

pub fn furthest_day(today: Date) -> Date { days_after(today, max_days_ahead - 1) }

pub data BurnUnknown { day: Date }

// Returns the entries for the gas days from today on. There can be no report while today or an
// earlier day has an unknown hour.
pub fn from_today(entries: [Entry], today: Date) -> List<Entry> {
  if entries.first_where(entry => entry.burn.unknown_hours > 0) is some(unknown)
      and unknown.day.date <= today {
    fail BurnUnknown { day: unknown.day.date }
  }

  coming = entries[entries.partition_point(entry => entry.day.date < today)..]
  coming.filter(entry => GasDate.of(entry.day.date) is not none)
}

pub data ComingDay { day: Day, is_burn_known: Bool }

pub type Reason = burn_unknown | earlier_burn_unknown | stock_over_limit

pub data UnadvisedDay is Json { day: Date, reason: Reason, next_deadline: Moment? }

pub data Coverage { days: List<Day>, unadvised: List<UnadvisedDay> }

// Takes the days from today through the furthest. A report stops before the first whose burn is
// unknown, or it would advise canceling the orders of a day that just hasn't been planned yet.
pub fn Coverage.of(coming: [ComingDay], now: Moment) -> Coverage {
  claim result.days.size <= coming.size
    and every at, day in result.days { identical(day, coming[at].day) and coming[at].is_burn_known }

  // Of the days that it would cover if all burn were known, none goes without advice unlisted.
  claim every at, each in in_reach(coming, now) {
    if at >= result.days.size or has_stock_over_limit(each.day) {
      is_listed(each.day, result.unadvised)
    }
  }

  known = coming[..coming.find_where(each => not each.is_burn_known) else coming.size]
  days = in_reach(known, now).map(each => each.day)
  var unadvised = List<UnadvisedDay>()
  for at, each in in_reach(coming, now) {
    reason = each.reason_unadvised(is_covered: at < days.size) else continue
    (day, next_deadline) = (each.day.gas_day.date, each.day.chance?.deadline)
    unadvised.push(UnadvisedDay { day, reason, next_deadline })
  }

  Coverage { days, unadvised }
}

fn in_reach(coming: [ComingDay], now: Moment) -> [ComingDay] {
  last_due = coming.find_last_where(each => each.day.is_due_by(now + notice)) else 0
  coming.first_items(max(usual_days_ahead, last_due + 1))
}

fn ComingDay.reason_unadvised(self, is_covered: Bool) -> Reason? {
  if not @is_burn_known { return :burn_unknown }
  if not is_covered { return :earlier_burn_unknown }
  if @day.chance is not none and @day.choices() is none { :stock_over_limit } else { none }
}

// ## What the claim means

pub spec fn has_stock_over_limit(day: Day) -> Bool {
  day.chance is some(chance) and day.stock > chance.bounds.most.injection_dth
}

pub spec fn is_listed(day: Day, listed: [UnadvisedDay]) -> Bool {
  listed.any(each => each.day == day.gas_day.date and each.next_deadline == day.chance?.deadline)
}

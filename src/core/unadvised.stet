// The days whose advice a report withholds, and why.
import json { Json }
import time { Date }
import ./burn { Burn }
import ./outlook { Day }

pub type Reason = burn_unknown | earlier_burn_unknown

pub data UnadvisedDay is Json { day: Date, reason: Reason, next_deadline: Moment? }

// Takes the days that a report would cover if all burn were known. It covers the first `covered`.
pub fn among(days: [Day], burns: [Burn], covered: Size) -> List<UnadvisedDay> {
  claim every at, day in days {
    if at >= covered or has_stock_over_limit(day) { is_listed(day, result) }
  }

  var listed = List<UnadvisedDay>()
  for at, day in days {
    invariant every done in 0..at {
      if done >= covered or has_stock_over_limit(days[done]) { is_listed(days[done], listed) }
    }

    if at < covered { continue }
    reason: Reason = if burns[at].unknown_hours > 0 { :burn_unknown } else { :earlier_burn_unknown }
    listed.push(UnadvisedDay { day: day.gas_day.date, reason, next_deadline: day.chance?.deadline })
  }

  listed
}

pub spec fn has_stock_over_limit(day: Day) -> Bool {
  day.chance is some(chance) and day.stock > chance.bounds.most.injection_dth
}

pub spec fn is_listed(day: Day, listed: [UnadvisedDay]) -> Bool {
  listed.any(each => each.day == day.gas_day.date and each.next_deadline == day.chance?.deadline)
}

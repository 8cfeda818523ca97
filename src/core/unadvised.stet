// The days whose advice a report withholds, and why.
import json { Json }
import time { Date }
import ./burn { Burn }
import ./outlook { Day }

pub type Reason = burn_unknown | earlier_burn_unknown | stock_over_limit

pub data UnadvisedDay is Json { day: Date, reason: Reason, next_deadline: Moment? }

// Takes the days that a report would cover if all burn were known. It covers the first `covered`.
pub fn among(days: [Day], burns: [Burn], covered: Size) -> List<UnadvisedDay> {
  claim every at, day in days {
    if at >= covered or has_stock_over_limit(day) { is_listed(day, result) }
  }

  var listed = List<UnadvisedDay>()
  for at, day in days {
    reason = reason_for(day, burns[at], is_covered: at < covered) else continue
    listed.push(UnadvisedDay { day: day.gas_day.date, reason, next_deadline: day.chance?.deadline })
  }

  listed
}

fn reason_for(day: Day, burn: Burn, is_covered: Bool) -> Reason? {
  if burn.unknown_hours > 0 { return :burn_unknown }
  if not is_covered { return :earlier_burn_unknown }
  if day.chance is not none and day.choices() is none { :stock_over_limit } else { none }
}

// ## What the claim means

pub spec fn has_stock_over_limit(day: Day) -> Bool {
  day.chance is some(chance) and day.stock > chance.bounds.most.injection_dth
}

pub spec fn is_listed(day: Day, listed: [UnadvisedDay]) -> Bool {
  listed.any(each => each.day == day.gas_day.date and each.next_deadline == day.chance?.deadline)
}

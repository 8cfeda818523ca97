// Finds the days that can't be changed until a confirmation is entered. It looks at every pending
// order, since one may be for a past day, or for one far beyond the outlook.
import json { Json }
import sql { Row }
import time { Date }
import server/db { Tx }
import server/row_ids { Id }
import ../access { Orders }
import ../core/timetable { Timetable }
import ./contract
import ./terms

pub data WaitingDay is Json { day: Date, order_id: Id<Orders>, next_deadline: Moment? }

pub type Waits {
  pub readonly days: List<WaitingDay> = [],
  deadlines: List<Moment> = [],  // When one of these passes, a day is added or its deadline moves.
}

pub fn Waits.still_hold(self, now: Moment) -> Bool { @deadlines.all(deadline => now < deadline) }

data Unanswered is Row {
  id: Id<Orders>,
  day: Date,
  cycle: Text,
  deadline: Moment,
  is_settled: Bool,
  terms_from: Date?,  // Days that share their terms load them once.
}

pub fn load(edit tx: Tx, now: Moment) -> Waits {
  station = contract.load(edit tx)
  (calendar, today) = (station.calendar(), station.current_day(now))
  orders = tx.all<Unanswered>("""
    select id, day, cycle, deadline,
      exists (select 1 from {access.settlements()} where settlement.day = gas_order.day)
        as is_settled,
      (select max(from_day) from {access.terms()} where from_day <= gas_order.day) as terms_from
    from {access.orders()} where status = 'pending' order by day
    """)

  // A day that's over has no cycle left, whatever its terms.
  past = orders[..orders.partition_point(order => order.day < today)]
  var waits = Waits { days: past.map(order => order.listed_with(none)) }
  for alike in orders[past.size..].chunks_by(order => order.terms_from) {
    day_terms = terms.load(edit tx, alike[0].day)
    for order in alike {
      times = Timetable {
        cycles: day_terms.cycles,
        calendar,
        day: calendar.day(order.day),
        is_settled: order.is_settled,
        now,
      }

      match times.standing(order.cycle, order.deadline) {
        :replaceable(until) => waits.deadlines.push(until)
        :waiting(next_deadline) => {
          waits.days.push(order.listed_with(next_deadline))
          if next_deadline is some(deadline) { waits.deadlines.push(deadline) }
        }
      }
    }
  }

  waits
}

fn Unanswered.listed_with(self, next_deadline: Moment?) -> WaitingDay {
  WaitingDay { day: @day, order_id: @id, next_deadline }
}

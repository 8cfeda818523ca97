// Deadlines that pass while a report is being worked out.
import keys
import server/scenarios { checkpoint, set_peer }
import ../../core/samples { moment }
import ../../reports { get_report, listed_as }
import ../../scenes {
  enter_plan, fake_keys, jan_16, mar_2, order, set_clock, with_planned_run, with_readme_station,
}

with scenarios
with Keys, keys.KeyChecks = fake_keys()

type DelayMs = Int where 1 <= it <= 400
type Delays = Int where 0 <= it <= 30

// The most is enough for a whole report, so that some are sent before the deadline.
type MoreDelays = Int where 0 <= it <= 90

// A scene's call ends 50 to 51 ms after its handler does, whatever the database's delay.
fn last_reply_sent_at() -> Moment { Moment.from_ms(checkpoint().at) - 52ms }

test "a deadline that passes while the database is slow isn't recommended" {
  with_planned_run((_, scheduler) => {
    set_clock(moment("2027-03-01T12:59:59-06:00"))
    set_peer("sql", :slow(300ms))
    report = get_report(scheduler)
    expect Moment.from_ms(checkpoint().at) > moment("2027-03-01T13:00:00-06:00")
    expect report.orders()[0].order.cycle == "evening"
  })
}

test "however slow the database, a recommended order's deadline is ahead when the reply is sent" (
  delay_ms: DelayMs,
  delays_left: Delays,
  is_day_ahead: Bool,
) {
  set_time_limit(5m)
  with_planned_run((_, scheduler) => {
    closes_at = if is_day_ahead { "2027-03-01T13:00" } else { "2027-03-02T14:30" }
    set_clock(moment("{closes_at}:00-06:00") - 1ms * delay_ms * delays_left)
    set_peer("sql", :slow(1ms * delay_ms))
    report = get_report(scheduler)

    sent_at = last_reply_sent_at()
    expect report.orders()[0].deadline > sent_at
  })
}

// Nothing is recommended here, so only the pending order can make the report stale.
test "however slow the database, a report's waiting days are right when the reply is sent" (
  delay_ms: DelayMs,
  delays_left: MoreDelays,
  is_evening: Bool,
) {
  set_time_limit(5m)
  with_planned_run((_, scheduler) => {
    expect order(scheduler, mar_2, "timely", 24_000).status() == 201
    closes_at =
      moment(if is_evening { "2027-03-01T18:00:00-06:00" } else { "2027-03-01T13:00:00-06:00" })
    set_clock(closes_at - 1ms * delay_ms * delays_left)
    set_peer("sql", :slow(1ms * delay_ms))
    report = get_report(scheduler)

    sent_at = last_reply_sent_at()
    if report.waiting.first() is some(listed) {
      expect listed.next_deadline is some(deadline) and sent_at < deadline
    } else {
      expect sent_at < moment("2027-03-01T13:00:00-06:00")
    }
  })
}

// Nothing is recommended or pending here, so only the unplanned day can make the report stale.
test "an unadvised day isn't given a deadline that passes while the database is slow" {
  with_readme_station((operator, scheduler) => {
    enter_plan(operator, jan_16, 0)
    set_clock(moment("2040-01-16T12:59:59-06:00"))
    set_peer("sql", :slow(100ms))
    expect get_report(scheduler).unadvised[0] == listed_as(17, "burn_unknown", "16T18:00")
  })
}

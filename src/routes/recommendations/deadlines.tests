// The deadline that's shown with a recommended order.
import keys
import server/scenarios { TestClient }
import ../../core/samples { moment, terms_json }
import ../../reports { get_report, offered_deadline }
import ../../scenes {
  enter_terms, fake_keys, mar_2, order, order_and_confirm, set_clock, with_planned_run,
}

with scenarios
with Keys, keys.KeyChecks = fake_keys()

// These are after the scene begins, and before the evening cycle closes.
type TimelyHour = Int where 4 <= it < 18
type Standing = no_order | pending | confirmed

fn close_timely_at(scheduler: TestClient, hour: TimelyHour) {
  moved = terms_json.replace("13:00", "{hour.zero_pad(2)}:00")
  enter_terms(scheduler, mar_2, moved)
}

test "a replacement is due by the pending order's deadline, though new terms close its cycle later" {
  with_planned_run((_, scheduler) => {
    placed = order(scheduler, mar_2, "timely", 10_000)
    enter_terms(scheduler, mar_2, terms_json.replace("13:00", "15:00"))

    report = get_report(scheduler)
    expect report.orders()[0].deadline == moment(placed.text_at("deadline"))
  })
}

test "a recommended order is taken until the deadline that's shown, and no longer" (
  old_hour: TimelyHour,
  new_hour: TimelyHour,
  standing: Standing,
  is_late: Bool,
) {
  set_time_limit(5m)
  with_planned_run((_, scheduler) => {
    close_timely_at(scheduler, old_hour)
    match standing {
      :no_order => {}
      :pending => expect order(scheduler, mar_2, "timely", 10_000).status() == 201
      :confirmed => order_and_confirm(scheduler, mar_2, "timely", 10_000)
    }

    close_timely_at(scheduler, new_hour)
    report = get_report(scheduler)
    shown = report.orders()[0].deadline
    expect offered_deadline(scheduler, mar_2) == shown

    set_clock(shown - if is_late { 0s } else { 1s })
    expect report.orders()[0].post(scheduler).status() == if is_late { 409 } else { 201 }
  })
}

// The days that a report lists as waiting for a confirmation.
import json
import keys
import server/scenarios { Reply }
import ../../core/samples { moment, terms_json }
import ../../core/terms { Terms }
import ../../reports { WaitingDay, get_report, offered_deadline }
import ../../scenes {
  confirm, enter_plan, enter_terms, fake_keys, jan_16, jan_17, mar_2, move_to, order, set_clock,
  with_planned_run, with_readme_station,
}

with scenarios
with Keys, keys.KeyChecks = fake_keys()

type NewTerms = same | closes_earlier | closes_later | renames_it | flows_too_late

// Each changes the timely cycle. The last leaves no cycle with an hour of the day to flow in.
fn NewTerms.json(self) -> Text {
  match self {
    :same => terms_json
    :closes_earlier => terms_json.replace("13:00", "11:00")
    :closes_later => terms_json.replace("13:00", "15:00")
    :renames_it => terms_json.replace("timely", "early")
    :flows_too_late => terms_json.replace(`"flows_from": {"day": 0`, `"flows_from": {"day": 1`)
  }
}

data DrawnOrder { is_pending: Bool, then: NewTerms }
type HoursOn = Int where 0 <= it <= 72

test "a day whose order is past its deadline is listed as waiting, until that's confirmed" {
  with_readme_station((operator, scheduler) => {
    enter_plan(operator, jan_16)
    placed = order(scheduler, jan_16, "timely", 33_600)
    enter_plan(operator, jan_16, 250)

    move_to("2040-01-15T12:59")
    in_time = get_report(scheduler)
    expect in_time.advice() == ["2040-01-16 timely [42000, 0, 0]"]
    expect in_time.recommendations[0].saving_usd == 31_800

    move_to("2040-01-15T13:00")
    stuck = scheduler.get("/recommendations")
    expect stuck.json_at("recommendations") == "[]"
    expect stuck.json_at("waiting")
      == `[{"day":"2040-01-16","order_id":1,"next_deadline":"2040-01-16T00:00:00.000Z"}]`

    expect confirm(scheduler, placed, 33_600).status() == 200
    answered = get_report(scheduler)
    expect answered.advice() == ["2040-01-16 evening [42000, 0, 0]"]
    expect answered.recommendations[0].saving_usd == 31_800
    expect in_time.waiting == [] and answered.waiting == []
  })
}

test "waiting days are listed earliest first, and a past one has no deadline" {
  with_readme_station((operator, scheduler) => {
    for day in [jan_17, jan_16] {
      enter_plan(operator, day)
      expect order(scheduler, day, "timely", 33_600).status() == 201
    }

    move_to("2040-01-17T09:30")
    shown = scheduler.get("/recommendations")
    expect shown.int_at("waiting.size") == 2
    expect shown.json_at("waiting.0") == `{"day":"2040-01-16","order_id":2}`
    expect shown.json_at("waiting.1")
      == `{"day":"2040-01-17","order_id":1,"next_deadline":"2040-01-17T16:00:00.000Z"}`
  })
}

// This finds which days wait by trying to replace each order, and their deadlines by confirming it.
test "a report lists just the orders that can't be replaced, with the deadlines that then open" (
  drawn: [DrawnOrder; 3],
  hours: HoursOn,
  is_minute_short: Bool,
) {
  set_time_limit(5m)
  with_planned_run((operator, scheduler) => {
    for day in ["2027-03-03", "2027-03-04"] { enter_plan(operator, day, 100, btu_per_kwh: 10_000) }

    // The last has no plan, and is far beyond the outlook.
    days = [mar_2, "2027-03-03", "2027-06-01"]
    var placed = List<Reply>()
    for at, day in reverse days {
      placed.insert(0, order(scheduler, day, "timely", 10_000))
      if not drawn[at].is_pending { expect confirm(scheduler, placed[0], 10_000).status() == 200 }
      enter_terms(scheduler, day, drawn[at].then.json())
    }

    set_clock(
      moment("2027-03-01T10:00:00-06:00") + 1h * hours - if is_minute_short { 1m } else { 0m }
    )
    report = get_report(scheduler)

    var waiting = List<WaitingDay>()
    for at, day in days {
      cycles = json.decode<Terms>(drawn[at].then.json()).cycles
      if not drawn[at].is_pending
          or cycles.any(cycle => order(scheduler, day, cycle.name, 10_000).status() == 201) {
        continue
      }

      expect confirm(scheduler, placed[at], 10_000).status() == 200
      waiting.push(WaitingDay {
        day,
        order_id: placed[at].int_at("id"),
        next_deadline: offered_deadline(scheduler, day),
      })
    }

    expect report.waiting == waiting
  })
}

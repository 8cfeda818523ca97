// A settled day stays over, even if the clock is set back into it.
import json
import keys
import random
import server/scenarios { TestClient }
import ../../core/cycles { Cycle, CycleTime }
import ../../core/samples { clock_time, injecting_terms, moment, usual_terms }
import ../../core/terms { Terms }
import ../../core/units { Usd }
import ../../reports { expect_no_advice, get_report, offered_deadline }
import ../../scenes {
  add_storage, enter_plan, enter_terms, fake_keys, is_refused, jan_16, jan_17, move_to, order,
  order_and_confirm, set_clock, settle, with_readme_station,
}

with scenarios
with Keys, keys.KeyChecks = fake_keys()

// Returns the replies to an order in each cycle and in an unknown one, and then the list of orders.
fn try_every_cycle(scheduler: TestClient, cycles: [Cycle]) -> List<Text> {
  var replies = cycles.map(cycle => order(scheduler, jan_16, cycle.name, 60_000, 10_000))
  replies.push(order(scheduler, jan_16, "unknown", 0))
  replies.push(scheduler.get("/days/{jan_16}/orders"))
  replies.map(reply => "{reply.status()} {reply.body}")
}

test "a settled day counts by its settlement, and takes no order, once the clock is set back" {
  with_readme_station((operator, scheduler) => {
    for (day, dth) in [(jan_16, 30_000), (jan_17, 33_600)] {
      enter_plan(operator, day)
      order_and_confirm(scheduler, day, "timely", dth)
    }

    move_to("2040-01-17T09:30")
    expect settle(scheduler, jan_16, 33_600).status() == 200
    move_to("2040-01-16T18:30")
    expect_no_advice(scheduler, projected_usd: 0)
    expect offered_deadline(scheduler, jan_16) is none
    expect is_refused(order(scheduler, jan_16, "id3", 31_920), "deadline_passed")
  })
}

test "however far back the clock is set, a settled day costs and answers as it did once it ended" (
  seed: u32,
) {
  set_time_limit(5m)
  with_readme_station((operator, scheduler) => {
    // An order is refused in other words if its cycle only closes after the day's end.
    var rng = random.new(seed)
    next_noon = CycleTime { day: 1, at: clock_time("12:00") }
    cycles =
      usual_terms().cycles + [Cycle { name: "late", deadline: next_noon, flows_from: next_noon }]
    day_terms = Terms { ..injecting_terms(), cycles }
    enter_terms(scheduler, jan_16, json.encode(day_terms))
    _ = add_storage(scheduler, 10_000)
    enter_plan(operator, jan_16)
    if rng.below(3) > 0 {
      order_and_confirm(scheduler, jan_16, "timely", rng.below(60_000), rng.below(10_000))
    }

    move_to("2040-01-17T09:00")
    (withdrawn, injected) = (rng.below(10_000), rng.below(10_000))
    expect settle(scheduler, jan_16, rng.below(60_000), withdrawn, injected).status() == 200
    penalty = scheduler.get("/imbalance?from={jan_16}").json_at("days.0.penalty_usd")
    fees = day_terms.storage_usd_per_dth * withdrawn + day_terms.injection_usd_per_dth * injected
    once_ended = try_every_cycle(scheduler, cycles)

    set_clock(moment("2040-01-17T08:59:00-06:00") - 1m * rng.below(48 * 60))
    report = get_report(scheduler)
    expect report.projected.penalties_usd == json.decode<Usd>(penalty)
    expect report.projected.fees_usd == fees
    expect report.recommendations == []
    expect try_every_cycle(scheduler, cycles) == once_ended
  })
}

import keys
import server/scenarios
import ../core/samples { terms_json }
import ../scenes {
  enter_terms, fake_keys, is_refused, jan_16, new_user, order, with_readme_station, with_server,
  with_station,
}

with scenarios
with Keys, keys.KeyChecks = fake_keys()

test "terms need a contract" {
  with_server(() => {
    expect new_user("sam", "scheduler").put("/terms/2027-03-01", terms_json).text_at("code")
      == "no_contract"
  })
}

test "terms hold from their day until the next entry" {
  with_station((operator, scheduler) => {
    expect scheduler.put("/terms/2027-04-01", terms_json.replace("60000", "70000")).status() == 204
    expect operator.get("/terms/2027-02-27").status() == 404
    expect operator.get("/terms/2027-03-31").int_at("max_pipeline_dth") == 60_000
    expect operator.get("/terms/2027-04-01").int_at("max_pipeline_dth") == 70_000
  })
}

test "a lowered limit stops at a later day's terms, though those were entered first" {
  with_readme_station((_, scheduler) => {
    enter_terms(scheduler, "2040-01-20", terms_json)
    enter_terms(scheduler, jan_16, terms_json.replace("60000", "30000"))
    expect is_refused(order(scheduler, "2040-01-19", "timely", 33_600), "over_limit")
    expect order(scheduler, "2040-01-20", "timely", 33_600).status() == 201
  })
}

test "a deadline that has passed can't be moved, though its day's prices can be corrected" {
  with_station((_, scheduler) => {
    later = terms_json.replace("13:00", "15:00")
    expect scheduler.put("/terms/2027-03-01", later).text_at("code") == "cycles_fixed"
    expect scheduler.put("/terms/2027-03-02", later).status() == 204
    expect scheduler.put("/terms/2027-03-01", terms_json.replace("0.25", "0.3")).status() == 204
  })
}

test "cycles that are out of order are refused" {
  with_station((_, scheduler) => {
    reply = scheduler.put("/terms/2027-04-01", terms_json.replace("13:00", "20:00"))
    expect reply.status() == 400 and reply.text_at("field") == "cycles"
  })
}

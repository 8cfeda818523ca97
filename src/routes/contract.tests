import keys
import server/scenarios
import ../scenes { enter_plan, fake_keys, new_user, put_contract, with_server, with_station }

with scenarios
with Keys, keys.KeyChecks = fake_keys()

test "a scheduler enters the contract, and may correct it" {
  with_server(() => {
    (scheduler, operator) = (new_user("sam", "scheduler"), new_user("olga", "operator"))
    expect operator.get("/contract").status() == 404
    expect put_contract(scheduler).status() == 200
    expect put_contract(scheduler, opening_imbalance: -250).status() == 200
    expect operator.get("/contract").int_at("opening_imbalance_dth") == -250
  })
}

test "a contract needs a calendar that works" {
  with_server(() => {
    scheduler = new_user("sam", "scheduler")
    for (reply, field) in [
      (put_contract(scheduler, time_zone: "Mars/Olympus"), "time_zone"),
      (put_contract(scheduler, time_zone: "Australia/Lord_Howe"), "time_zone"),
      (put_contract(scheduler, day_starts_at: "25:00"), "day_starts_at"),
      (put_contract(scheduler, first_day: "1927-02-28"), "first_day"),
    ] {
      expect reply.status() == 400 and reply.text_at("field") == field
    }
  })
}

test "the calendar is fixed once a day has an entry" {
  with_station((operator, scheduler) => {
    enter_plan(operator, "2027-03-01", 100)
    expect put_contract(scheduler, day_starts_at: "06:00").text_at("code") == "calendar_fixed"
    expect put_contract(scheduler, opening_imbalance: 75).status() == 200
  })
}

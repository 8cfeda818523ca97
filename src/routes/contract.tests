import keys
import server/scenarios
import ../scenes { contract_json, enter_plan, fake_keys, new_user, with_server, with_station }

with scenarios
with Keys, keys.KeyChecks = fake_keys()

test "a scheduler enters the contract, and may correct it" {
  with_server(() => {
    (scheduler, operator) = (new_user("sam", "scheduler"), new_user("olga", "operator"))
    expect operator.get("/contract").status() == 404
    expect scheduler.put("/contract", contract_json(0)).status() == 200
    expect scheduler.put("/contract", contract_json(-250)).status() == 200
    expect operator.get("/contract").int_at("opening_imbalance_dth") == -250
  })
}

test "a contract needs a calendar that works" {
  with_server(() => {
    scheduler = new_user("sam", "scheduler")
    for (good, bad, field) in [
      ("America/Chicago", "Mars/Olympus", "time_zone"),
      ("America/Chicago", "Australia/Lord_Howe", "time_zone"),
      ("09:00", "25:00", "day_starts_at"),
      ("2027", "1927", "first_day"),
    ] {
      reply = scheduler.put("/contract", contract_json(0).replace(good, bad))
      expect reply.status() == 400 and reply.text_at("field") == field
    }
  })
}

test "the calendar is fixed once a day has an entry" {
  with_station((operator, scheduler) => {
    expect enter_plan(operator, "2027-03-01", 100).status() == 200
    moved = contract_json(0).replace("09:00", "06:00")
    expect scheduler.put("/contract", moved).text_at("code") == "calendar_fixed"
    expect scheduler.put("/contract", contract_json(75)).status() == 200
  })
}

import keys
import server/scenarios
import ../scenes { enter_reading, fake_keys, with_station }

with scenarios
with Keys, keys.KeyChecks = fake_keys()

test "readings come in any order, and can be corrected" {
  with_station((operator, scheduler) => {
    for (hour, mcf) in [(2, 900), (1, 10), (1, 1_000)] {
      expect enter_reading(operator, "2027-02-28", hour, mcf).status() == 200
    }

    expect scheduler.get("/days/2027-02-28/readings").json_at("readings")
      == `[{"hour":1,"volume_mcf":1000.000},{"hour":2,"volume_mcf":900.000}]`
  })
}

test "a reading is for an hour that has ended" {
  with_station((operator, _) => {
    expect enter_reading(operator, "2027-02-28", 18, 1).status() == 200
    expect enter_reading(operator, "2027-02-28", 19, 1).text_at("code") == "hour_not_over"
    expect enter_reading(operator, "2027-02-28", 0, 1).status() == 404
    expect enter_reading(operator, "2027-02-28", 25, 1).status() == 404
    expect enter_reading(operator, "2027-02-28", 1, -1).status() == 400
  })
}

import keys
import server/scenarios
import ../scenes { fake_keys, put_plan, with_station }

with scenarios
with Keys, keys.KeyChecks = fake_keys()

test "a plan shows the gas that it needs, and a new one replaces it" {
  with_station((operator, scheduler) => {
    expect scheduler.get("/days/2027-03-01/plan").status() == 404
    expect put_plan(operator, "2027-03-01", 100, btu_per_kwh: 10_000).int_at("burn_dth") == 24_000
    expect put_plan(operator, "2027-03-01", 50, btu_per_kwh: 10_000).status() == 200
    expect scheduler.get("/days/2027-03-01/plan").int_at("burn_dth") == 12_000
  })
}

test "a plan has each hour of a day in the contract" {
  with_station((operator, _) => {
    expect put_plan(operator, "2027-03-13", 100).text_at("field") == "hourly_mwh"
    short = put_plan(operator, "2027-03-13", 100, btu_per_kwh: 10_000, hours: 23)
    long = put_plan(operator, "2027-11-06", 10_000, btu_per_kwh: 10_000, hours: 25)
    expect short.int_at("burn_dth") == 23_000 and long.int_at("burn_dth") == 2_500_000
    expect put_plan(operator, "2027-03-01", -1).status() == 400
    expect put_plan(operator, "2027-02-27", 100).status() == 404
    expect put_plan(operator, "9999-12-31", 100).status() == 404
  })
}

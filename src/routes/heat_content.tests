import keys
import server/scenarios
import ../scenes { admin, fake_keys, new_user, with_server }

with scenarios
with Keys, keys.KeyChecks = fake_keys()

test "only a scheduler enters heat content, and it has to be plausible" {
  with_server(() => {
    (scheduler, operator) = (new_user("sam", "scheduler"), new_user("olga", "operator"))
    (path, body) = ("/heat-content/2027-03-01", `{"btu_per_scf":1030.5}`)
    expect operator.put(path, body).status() == 403 and admin().put(path, body).status() == 403
    expect scheduler.put(path, body).json_at("btu_per_scf") == "1030.500"
    expect scheduler.put(path, `{"btu_per_scf":1.03}`).status() == 400
  })
}

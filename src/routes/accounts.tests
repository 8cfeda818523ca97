import keys
import server/scenarios { anonymous }
import ../scenes { new_user, admin, fake_keys, with_server }

with scenarios
with Keys, keys.KeyChecks = fake_keys()

test "only an admin hands out tokens, and a new token ends the last one" {
  with_server(() => {
    sam = new_user("sam", "scheduler")
    expect anonymous().post("/accounts/2/token", "").status() == 401
    expect sam.post("/accounts/2/token", "").status() == 403
    expect admin().post("/accounts/2/token", "").status() == 201
    expect sam.post("/accounts/2/token", "").status() == 401
  })
}

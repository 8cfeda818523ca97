import keys
import server/scenarios { anonymous }
import ../scenes { new_user, admin, fake_keys, with_server }

with scenarios
with Keys, keys.KeyChecks = fake_keys()

test "only an admin hands out tokens, and a new token ends the last one" {
  with_server(() => {
    sam = new_user("sam", "scheduler")
    expect anonymous().post("/accounts/2/token", "").status() == 401
    expect sam.post("/accounts/2/token", "").status() == 403
    expect admin().post("/accounts/2/token", "").status() == 201
    expect sam.post("/accounts/2/token", "").status() == 401
  })
}

test "an admin, and nobody else, sees each account's id, name and role" {
  with_server(() => {
    (olga, sam) = (new_user("Olga", "operator"), new_user("Sam", "scheduler"))
    listed = admin().get("/accounts")
    expect listed.status() == 200
    expect listed.body
      == `{"accounts":[{"id":1,"name":"admin","role":"admin"},`
        + `{"id":2,"name":"Olga","role":"operator"},{"id":3,"name":"Sam","role":"scheduler"}]}`

    for client in [olga, sam] { expect client.get("/accounts").status() == 403 }
    expect anonymous().get("/accounts").status() == 401
  })
}

import keys
import server/scenarios { TestClient, anonymous }
import ../scenes { admin, fake_keys, new_user, with_server, with_token }

with scenarios
with Keys, keys.KeyChecks = fake_keys()

test "only an admin hands out tokens, and a new token ends the last one" {
  with_server(() => {
    sam = new_user("sam", "scheduler")
    expect anonymous().post("/accounts/2/token", "").status() == 401
    expect sam.post("/accounts/2/token", "").status() == 403
    expect admin().post("/accounts/2/token", "").status() == 201
    expect sam.post("/accounts/2/token", "").status() == 401
  })
}

test "an admin, and nobody else, sees each account's id, name and role" {
  with_server(() => {
    (olga, sam) = (new_user("Olga", "operator"), new_user("Sam", "scheduler"))
    listed = admin().get("/accounts")
    expect listed.status() == 200
    expect listed.body
      == `{"accounts":[{"id":1,"name":"admin","role":"admin"},`
        + `{"id":2,"name":"Olga","role":"operator"},{"id":3,"name":"Sam","role":"scheduler"}]}`

    for client in [olga, sam] { expect client.get("/accounts").status() == 403 }
    expect anonymous().get("/accounts").status() == 401
  })
}

data DrawnAccount { role: Role, is_namesake: Bool, has_token: Bool }
type DrawnAccounts = List<DrawnAccount> where it.size <= 12

test "whatever accounts there are, the list has them all, and is enough to shut each one out" (
  drawn: DrawnAccounts,
) {
  set_time_limit(5m)
  with_server(() => {
    var added: List<Text> = [`{"id":1,"name":"admin","role":"admin"}`]
    var holders = List<TestClient>(), adder = admin()
    for at, account in drawn {
      name = if account.is_namesake { "admin" } else { "user {99 - at}" }
      body = json.object().put("name", name).put("role", account.role.name)
      id = adder.post("/accounts", body.finish()).int_at("id")
      added.push(
        json.object().put("id", id).put("name", name).put("role", account.role.name).finish()
      )
      if not account.has_token { continue }

      holder = with_token("holder {at}", adder.post("/accounts/{id}/token", "").text_at("token"))
      expect holder.get("/accounts").status() == if account.role is :admin { 200 } else { 403 }
      if account.role is :admin { adder = holder }
      holders.push(holder)
    }

    listed = admin().get("/accounts")
    expect listed.status() == 200 and listed.json_at("accounts") == "[{added.join(",")}]"
    for at in reverse 0..listed.int_at("accounts.size") {
      id = listed.int_at("accounts.{at}.id")
      expect admin().post("/accounts/{id}/token", "").status() == 201
    }

    for holder in holders { expect holder.get("/storage").status() == 401 }
    expect admin().get("/accounts").body == listed.body
  })
}

import tasks
import server/scenarios { anonymous, wait }
import ./office { add_person, admin, with_server, with_token }

with scenarios

test "only an admin adds accounts and hands out tokens" {
  with_server(() => {
    body = `{"name":"Rana","role":"admin"}`
    expect anonymous().post("/accounts", body).status() == 401
    for role in ["program", "finance", "director"] {
      person = add_person(role)
      expect person.post("/accounts", body).status() == 403
      expect person.post("/accounts/1/token", "").status() == 403
    }

    expect admin().post("/accounts", `{"name":"Rana","role":"king"}`).status() == 400
    expect admin().post("/accounts/99/token", "").status() == 404
  })
}

test "a token stops working once it's replaced or revoked" {
  with_server(() => {
    body = `{"name":"Rana","role":"program"}`
    first = add_person("admin")
    expect first.post("/accounts", body).status() == 201

    second = with_token("second", admin().post("/accounts/2/token", "").text_at("token"))
    expect first.post("/accounts", body).status() == 401
    expect second.post("/accounts", body).status() == 201

    expect admin().delete("/accounts/2/token").status() == 204
    expect second.post("/accounts", body).status() == 401
  })
}

test "a request that's held open can't win back a token that was revoked meanwhile" {
  with_server(() => {
    leaver = add_person("admin").with_slow_body(1s)
    (held, revoked) = tasks.all(
      () => leaver.post("/accounts/2/token", `{}`),
      () => {
        wait(500ms)
        admin().delete("/accounts/2/token")
      },
    )
    expect revoked.status() == 204 and held.status() == 401
  })
}

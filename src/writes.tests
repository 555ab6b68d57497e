// What has to hold of every route that writes.
import json
import sql
import server/scenarios {
  Reply, TestClient, anonymous, kill, move_clock, served_routes, start, wait,
}
import server/test_db
import ./office { Office, Terms, admin, is_conflict, trucking, winter, with_winter_and_camps }

with scenarios

// A request that succeeds. Its body is empty if its route takes none.
data Write { caller: TestClient, method: Text, route: Text, id: Int, body: Text }

fn write(caller: TestClient, method: Str, route: Str, id: Int = 1, body: Str = "") -> Write {
  Write { caller, method, route, id, body }
}

fn Write.send(self) -> Reply {
  @caller.call(@method, @route.replace(":id", "{@id}").replace(":number", "1"), @body)
}

fn Write.with_key(self, key: Str) -> Write {
  Write { ..self, caller: @caller.with_header("idempotency-key", key) }
}

// The scene gets one write for each route, to send in order.
fn with_every_write(scene: fn(Office, [Write])) {
  with_winter_and_camps(team => {
    _ = team.enter(trucking("PV-17"))
    made = team.make_claim(winter)
    objection = `{"reason":"No receipt","amount":100}`
    writes = [
      write(admin(), "POST", "/accounts", body: `{"name":"Omar","role":"program"}`),
      write(admin(), "POST", "/accounts/:id/token", 6),
      write(admin(), "DELETE", "/accounts/:id/token", 6),
      write(admin(), "POST", "/donors", body: `{"name":"South"}`),
      write(team.finance, "POST", "/grants", body: json.encode(Terms { name: "Wells" })),
      write(team.finance, "PATCH", "/grants/:id", 2, `{"overhead_percent":5}`),
      write(team.program, "POST", "/expenses", body: json.encode(trucking(none))),
      write(team.finance, "POST", "/expenses/:id/refund", 2, `{"amount":100}`),
      write(team.finance, "PUT", "/expenses/:id/proposal", 2, `{"shares":[]}`),
      write(team.finance, "POST", "/expenses/:id/proposal", 2),
      write(team.finance, "POST", "/expenses/:id/void", 2),
      write(team.finance, "POST", "/grants/:id/claims", 2, `{}`),
      write(team.north.client, "POST", "/claims/:id/lines/:number/accept", made),
      write(team.north.client, "POST", "/claims/:id/lines/:number/disallow", made, objection),
      write(team.finance, "POST", "/claims/:id/lines/:number/withdraw", made, objection),
    ]

    served = served_routes().filter(((method, _)) => method != "GET")
    expect served.map(((method, route)) => "{method} {route}").sorted()
      == writes.map(listed => "{listed.method} {listed.route}").sorted()
    scene(team, writes)
  })
}

// Every row of the office's own tables.
fn stored() -> List<List<Text?>> {
  tables: List<Sql> = [
    "account", "donor", "donor_grant", "budget_line", "expense", "share", "claim", "credit",
  ]
  tables.flat_map(name => test_db.rows("select {name}::text from {name} order by 1"))
}

type Hours = Int where 0 <= it <= 1_000_000

test "every write is done once, however late it's repeated" (delay: Hours, restarts: Bool) {
  set_time_limit(5m)
  with_every_write((_, writes) => {
    for index, unkeyed in writes {
      request = unkeyed.with_key("write {index}")
      first = request.send()
      expect first.status() < 300
      before = stored()

      move_clock(1h * delay)
      if restarts {
        kill()
        start([])
      }

      wait(2m)  // The server has time to sweep its keys.
      again = request.send()
      body: Text = if request.body.is_empty() { `{}` } else { "{request.body} " }
      different = Write { ..request, body }.send()
      move_clock(1h * -delay)  // A scene's clock can't pass the year 2262.

      if request.method == "POST" and request.route == "/accounts/:id/token" {
        expect again.text_at("token") != first.text_at("token")
        continue
      }

      expect (again.status(), again.body) == (first.status(), first.body)
      expect is_conflict(different, "key_reused")
      expect stored() == before
    }
  })
}

// The same request, each time with something more that its route doesn't read.
fn Write.with_extras(self) -> List<Write> {
  queries = ["amount=100", "through=2026-11-30", "id=1", "x", "=", "&", "?", "%20"]
  bodies: List<Text> = if @body.is_empty() {
    [`{"amount":100}`, `{"amount":null}`, `{"":{}}`, `{}{}`, "[]", "null", `""`, "amount=100", " "]
  } else {
    with_field = if @body == `{}` { `{"extra":1` } else { `{"extra":1,` }
    [with_field + @body[1..], @body + `{"amount":100}`]
  }

  queries.map(query => Write { ..self, route: "{@route}?{query}" })
    + bodies.map(body => Write { ..self, body })
}

test "every write refuses a query or a body that it doesn't read, and changes nothing" {
  with_every_write((team, writes) => {
    for index, unkeyed in writes {
      (request, before) = (unkeyed.with_key("write {index}"), stored())
      for wrong in request.with_extras() {
        sent = "{wrong.method} {wrong.route} {wrong.body}"
        statuses = [anonymous(), team.director, wrong.caller].map(
          caller => Write { ..wrong, caller }.send().status()
        )
        expect "{sent}: {statuses}" == "{sent}: [401, 403, 400]"
      }

      expect stored() == before
      expect request.send().status() < 300  // The refusals haven't used up its key.
    }
  })
}

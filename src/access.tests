import tasks
import server/access_test { Customer }
import server/request_search
import server/scenarios { anonymous, served_routes, wait }
import ./office {
  Office, Receipt, Terms, add_person, admin, new_donor, with_office, with_server, with_token,
}
import ./money

with scenarios

// Each route, with the roles that may call it.
const routes: List<(Text, Text, Text)> = [
  ("POST", "/accounts", "admin"),
  ("GET", "/accounts", "admin"),
  ("POST", "/accounts/99/token", "admin"),
  ("DELETE", "/accounts/99/token", "admin"),
  ("POST", "/donors", "admin"),
  ("GET", "/donors", "program finance director admin"),
  ("POST", "/grants", "finance"),
  ("GET", "/grants", "program finance director"),
  ("GET", "/grants/99", "program finance director"),
  ("PATCH", "/grants/99", "finance"),
  ("POST", "/expenses", "program"),
  ("GET", "/expenses", "program finance director"),
  ("GET", "/expenses/99", "program finance director"),
  ("POST", "/expenses/99/void", "program finance"),
  ("POST", "/expenses/99/refund", "finance"),
  ("POST", "/expenses/99/proposal", "finance"),
  ("PUT", "/expenses/99/proposal", "finance"),
  ("POST", "/grants/99/claims", "finance"),
  ("GET", "/claims", "finance director donor"),
  ("GET", "/claims/99", "finance director donor"),
  ("GET", "/claims/99/lines", "finance director donor"),
  ("GET", "/claims/99/credits", "finance director donor"),
  ("POST", "/claims/99/lines/1/accept", "donor"),
  ("POST", "/claims/99/lines/1/disallow", "donor"),
  ("POST", "/claims/99/lines/1/withdraw", "finance"),
  ("GET", "/reports/unclaimed", "finance director"),
  ("GET", "/reports/lapsing", "finance director"),
]

test "each route lets in just its own roles" {
  with_office(team => {
    people = [team.program, team.finance, team.director, admin(), team.north.client]
    for (method, path, roles) in routes {
      expect anonymous().call(method, path, "").status() == 401
      let_in = Role.all.filter(role => people[Int(role)].call(method, path, "").status() != 403)
      expect let_in.map(role => role.name).join(" ") == roles
    }
  })
}

test "the table of routes leaves none out" {
  with_server(() => {
    served = served_routes().map(((method, path)) => {
      "{method} {path.replace(":id", "99").replace(":number", "1")}"
    })

    listed = routes.map(((method, path, _)) => "{method} {path}")
    expect served.sorted() == (listed + ["GET /healthz"]).sorted()
  })
}

test "no route serves a request whose token was revoked or replaced while it was being sent" {
  ending = each("DELETE", "POST")
  with_office(_ => {
    for (method, path, roles) in routes {
      // `new_office` has added accounts 2 to 5, in this order.
      (id, role) = [(2, "program"), (3, "finance"), (4, "director"), (5, "donor")].first_where(
        ((_, name)) => roles.contains(name)
      ) else (1, "admin")
      token = admin().post("/accounts/{id}/token", "").text_at("token")
      (held, _) = tasks.all(
        () => with_token(role, token).with_slow_body(1s).call(method, path, `{}`),
        () => {
          wait(500ms)
          admin().call(ending, "/accounts/{id}/token", "")
        },
      )
      expect "{method} {path}: {held.status()}" == "{method} {path}: 401"
    }
  })
}

// A donor with a grant, and a claim that has a line in each state. It passes through every route.
fn set_up_donor(name: Str) -> Customer {
  team = Office {
    program: add_person("program"),
    finance: add_person("finance"),
    director: add_person("director"),
    north: new_donor(name),
  }

  place = name.lower_ascii()
  budget: Map<Text, money.Jod> = Map.of_pairs([("water", 1000), ("well-repair", 50)])
  grant = team.add_grant(Terms { name, donor_id: team.north.id, locations: [place], budget })
  receipt = Receipt { amount: 300, location: place, description: "Water for {name}" }
  line = team.finance.get("/grants/{grant}").int_at("budget_lines.0.id")
  _ = team.finance.patch("/grants/{grant}", `{"budget":{"water":5000}}`)

  for _ in 0..4 { _ = team.enter(receipt) }
  made = team.submit(grant).int_at("id")
  _ = (team.north.accept(made, 1), team.north.disallow(made, 2))
  _ = (team.north.disallow(made, 3, 10), team.withdraw(made, 3, 10), team.withdraw(made, 4))

  expenses = List.filled_by(5, _ => team.enter(receipt).int_at("id"))
  _ = team.submit(grant, json.object().put("expense_ids", expenses[..2]).finish())
  _ = (team.propose_again(expenses[2]), team.divide(expenses[3], [(line, 1)]))
  _ = (team.refund(expenses[2], 10), team.refund(expenses[3], 300))
  _ = team.program.post("/expenses/{expenses[4]}/void", "")

  for path in ["/claims", "/claims/{made}/lines", "/claims/{made}/credits"] {
    next = team.north.client.get("{path}?limit=1").text_at("next")
    _ = team.north.client.get("{path}?after={next}")
  }

  Customer {
    people: [team.north.client],
    staff: [team.finance, team.program, team.director, admin()],
    staff_only: [
      "/accounts/*", "/donors/*", "/grants/*", "/expenses/*", "/reports/*",
      "/claims/:id/lines/:number/withdraw",
    ],
  }
}

// This finds each route by itself, including any that's added later.
test "each route keeps donors apart" {
  set_time_limit(10m)
  access_test.run(with_server, set_up_donor)
}

fn set_up_everyone(name: Str) -> Customer {
  donor = set_up_donor(name)
  Customer { people: donor.staff + donor.people }
}

// A request that broke one of the database's rules would get a 500.
test "no generated request gets a 500" (seed: request_search.Seed) {
  set_time_limit(10m)
  request_search.run(with_server, seed, set_up_everyone)
}

import tasks
import server/scenarios { move_clock }
import ./database
import ./office { Receipt, Terms, add_person, new_donor, water, with_office, with_upgraded_server }

with scenarios

test "a claim takes a grant's proposed shares, and adds overhead to each" {
  with_office(team => {
    grant = team.add_grant(Terms { name: "Camps", budget: water(150) })
    late = team.spend(100)
    early = team.enter(Receipt { amount: 33.333, spent_on: "2027-01-05" }).int_at("id")

    made = team.submit(grant)
    expect made.status() == 201 and made.int_at("number") == 1 and made.int_at("lines") == 2
    expect made.json_at("cost") == "133.333" and made.json_at("overhead") == "9.333"
    expect made.json_at("due") == "142.666"

    lines = team.north.client.get("/claims/{made.int_at("id")}/lines")
    expect lines.int_at("items.0.expense_id") == early and lines.int_at("items.1.number") == 2
    expect lines.json_at("items.0.overhead") == "2.333"
    expect team.shares(late) == "100.000 submitted on 1"
    expect team.finance.get("/grants/{grant}").json_at("budget_lines.0.claimed") == "133.333"
    expect team.submit(grant).text_at("code") == "nothing_to_claim"
    expect team.submit(99).status() == 404
  })
}

test "finance can claim up to a day, or chosen expenses" {
  with_office(team => {
    grant = team.add_grant(Terms { name: "Camps" })
    _ = team.enter(Receipt { amount: 1, spent_on: "2027-01-31" })
    _ = (team.spend(20), team.spend(300))

    expect team.submit(grant, `{"through":"2027-01-31"}`).json_at("cost") == "1.000"
    expect team.submit(grant, `{"expense_ids":[1,3]}`).text_at("code") == "not_proposed"
    expect team.submit(grant, `{"expense_ids":[]}`).text_at("code") == "nothing_to_claim"
    expect team.submit(grant, `{"expense_ids":null}`).status() == 400

    chosen = team.submit(grant, `{"expense_ids":[3]}`)
    expect chosen.json_at("cost") == "300.000" and chosen.int_at("number") == 2
    expect team.shares(2) == "20.000 proposed on 1"
  })
}

test "each grant numbers its own claims, and a donor sees only its own" {
  with_office(team => {
    south = new_donor("South")
    _ = team.add_grant(Terms { name: "First", budget: water(10) })
    _ = team.add_grant(Terms { name: "Second", donor_id: south.id })
    _ = team.spend(30)
    first = team.submit(1)
    expect first.int_at("number") == 1 and team.submit(2).int_at("number") == 1

    seen = south.client.get("/claims")
    expect seen.int_at("items.size") == 1 and seen.text_at("items.0.grant_name") == "Second"
    expect south.client.get("/claims?grant_id=1").int_at("items.size") == 0
    expect south.client.get("/claims/{first.int_at("id")}").status() == 404
    expect south.client.get("/claims/{first.int_at("id")}/lines").status() == 404
    expect team.director.get("/claims").int_at("items.size") == 2
    expect team.director.get("/claims?grant_id=2").int_at("items.size") == 1
  })
}

test "claims that are submitted at once never share a line or a number" {
  with_office(team => {
    grant = team.add_grant(Terms { name: "Camps" })
    _ = (team.spend(1), team.spend(2))
    selections = [`{"expense_ids":[1]}`, `{"expense_ids":[1]}`, `{"expense_ids":[2]}`]
    replies = tasks.map_index(3, i => team.submit(grant, selections[i]))
    expect replies.map(reply => reply.status()).sorted() == [201, 201, 409]

    listed = team.finance.get("/claims")
    expect listed.int_at("items.0.number") == 1 and listed.int_at("items.1.number") == 2
  })
}

test "a claim that takes two statements keeps its lines' order and overhead" {
  set_time_limit(2m)
  with_office(team => {
    grant = team.add_grant(Terms { name: "Camps", overhead_percent: 10 })
    last = lines_per_statement + 2
    for number in 1..=last { _ = team.spend(Jod.units(10 * number)) }

    made = team.submit(grant)
    expect made.int_at("lines") == last
    for number in [1, last - 2, last - 1, last] {
      line = team.north.accept(made.int_at("id"), number)
      expect line.int_at("expense_id") == number
      expect line.json_at("overhead") == "{Jod.units(number)}"
    }
  })
}

// A new field is shown to donors, so think about privacy.tests before you add it here.
test "a line shows its own share of an expense, and nothing more" {
  with_office(team => {
    _ = team.add_grant(Terms { name: "Camps", budget: water(100) })
    _ = team.enter(Receipt { amount: 250, voucher: "PV-17" })
    expect team.north.accept(team.make_claim(1), 1).body
      == `{"number":1,"expense_id":1,"spent_on":"2027-02-15","location":"azraq","category":"water",`
        + `"description":"Water trucking","status":"accepted","cost":100.000,"overhead":7.000,`
        + `"cost_disallowed":0.000,"cost_withdrawn":0.000,"overhead_reversed":0.000,"reason":null}`
  })
}

test "claims are listed in the order that they were made, a page at a time" {
  with_office(team => {
    _ = (team.add_grant(Terms { name: "First" }), team.add_grant(Terms { name: "Second" }))
    made = [2, 1, 1, 2, 1].map(grant => {
      _ = team.divide(team.spend(1), [(grant, 1)])
      team.make_claim(grant)
    })

    var page = team.north.client.get("/claims?limit=1")
    for index, id in made {
      if index > 0 {
        page = team.north.client.get("/claims?limit=1&after={page.text_at("next")}")
      }

      expect page.int_at("items.0.id") == id
    }
  })
}

// A transaction's time is when it began, so of two at once, the one that commits last may have the
// earlier time. Setting the clock back has the same effect, and is exact.
test "a grant's claims are listed in the order of their numbers, whatever the clock says" {
  with_office(team => {
    grant = team.add_grant(Terms { name: "Camps" })
    _ = (team.spend(1), team.make_claim(grant))
    move_clock(-5s)
    _ = (team.spend(2), team.make_claim(grant))

    listed = team.north.client.get("/claims")
    expect listed.int_at("items.0.number") == 1 and listed.int_at("items.1.number") == 2
  })
}

// Camps has 20,001 proposed expenses of 0.100. The first was spent a day after the rest. Postgres
// has no statistics on them yet, and a claim mustn't need any to be made in time.
const long_backlog: Sql = """
  insert into donor (name) values ('North');
  insert into donor_grant (donor_id, name, starts_on, ends_on, locations, overhead_percent)
  values (1, 'Camps', '2026-01-01', '2027-12-31', array['azraq'], 10);
  insert into budget_line (grant_id, category, budget) values (1, 'water', 5000);
  insert into expense (spent_on, location, category, amount, description, entered_by)
  select date '2026-12-15' + (n = 1)::int, 'azraq', 'water', 0.1, 'Trucking', 1
  from generate_series(1, 20001) n;
  insert into share (expense_id, grant_id, budget_line_id, amount, status)
  select id, 1, 1, amount, 'proposed' from expense
  """

test "a claim may have 20,000 lines, and a larger one uses no number" {
  set_time_limit(5m)
  with_upgraded_server(database.Migrations.steps.size, long_backlog, () => {
    finance = add_person("finance")
    for selection in [`{}`, `{"through":"2026-12-16"}`] {
      refused = finance.post("/grants/1/claims", selection)
      expect refused.status() == 409 and refused.text_at("code") == "too_many_lines"
      expect refused.text_at("error")
        == "A claim may have at most 20000 lines. Split it by `through` or `expense_ids`."
    }

    expect finance.get("/claims").int_at("items.size") == 0
    expect finance.get("/grants/1").json_at("budget_lines.0.proposed") == "2000.100"

    first = finance.post("/grants/1/claims", `{"through":"2026-12-15"}`)
    expect first.int_at("number") == 1 and first.int_at("lines") == 20_000
    expect first.json_at("due") == "2200.000"

    second = finance.post("/grants/1/claims", `{}`)
    expect second.int_at("number") == 2 and second.int_at("lines") == 1
    expect second.json_at("due") == "0.110"
  })
}

import tasks
import server/scenarios
import ./office { Office, Terms, new_donor, water, with_office }

with scenarios

// The claim has a line of 100 and one of 33.333, with 7% overhead.
fn with_a_claim(scene: fn(Office, Int)) {
  with_office(team => {
    grant = team.add_grant(Terms { name: "Camps" })
    _ = (team.spend(100), team.spend(33.333))
    made = team.submit(grant)
    expect made.json_at("due") == "142.666"
    scene(team, made.int_at("id"))
  })
}

test "disallowing a line reverses its overhead, and frees its money" {
  with_a_claim((team, made) => {
    expect team.north.accept(made, 1).text_at("status") == "accepted"
    expect team.finance.get("/claims/{made}").int_at("undecided_lines") == 1

    line = team.north.disallow(made, 2)
    expect line.text_at("status") == "disallowed" and line.json_at("overhead_reversed") == "2.333"
    expect line.json_at("cost") == "33.333" and line.json_at("cost_disallowed") == "33.333"
    expect team.finance.get("/claims/{made}/lines").json_at("items.1") == line.body

    totals = team.finance.get("/claims/{made}")
    expect totals.json_at("cost") == "133.333" and totals.json_at("cost_disallowed") == "33.333"
    expect totals.json_at("overhead_reversed") == "2.333" and totals.json_at("due") == "107.000"
    expect team.finance.get("/grants/1").json_at("budget_lines.0.unspent") == "900.000"
    expect team.program.get("/expenses/2").text_at("shares.0.reason") == "No receipt"
  })
}

test "an audit can disallow an accepted line, and then it's final" {
  with_a_claim((team, made) => {
    expect team.north.accept(made, 1).status() == 200
    expect team.north.accept(made, 1).text_at("code") == "already_decided"
    expect team.north.disallow(made, 1).json_at("overhead_reversed") == "7.000"
    expect team.north.disallow(made, 1).text_at("code") == "already_decided"
    expect team.north.accept(made, 1).text_at("code") == "already_decided"
    expect team.finance.get("/claims/{made}").json_at("due") == "35.666"
  })
}

test "only the grant's own donor decides, and it has to give a reason" {
  with_a_claim((team, made) => {
    south = new_donor("South")
    expect south.accept(made, 1).status() == 404 and south.disallow(made, 1).status() == 404
    expect team.finance.post("/claims/{made}/lines/1/accept", "").status() == 403
    expect team.north.accept(made, 3).status() == 404
    expect team.north.client.post("/claims/{made}/lines/1/disallow", `{}`).status() == 400
    expect team.finance.get("/claims/{made}").int_at("undecided_lines") == 2
  })
}

test "a rejected cost is offered to each other grant in turn, and then stays unfunded" {
  with_a_claim((team, made) => {
    south = new_donor("South")
    _ = team.add_grant(Terms { name: "Later", ends_on: "2028-06-30", budget: water(70) })
    _ = team.add_grant(Terms {
      name: "Sooner",
      donor_id: south.id,
      overhead_percent: 10,
      budget: water(60),
    })

    _ = team.add_grant(Terms { name: "Irbid", ends_on: "2027-03-31", locations: ["irbid"] })

    expect not team.north.disallow(made, 1).contains("proposed")
    expect team.shares(1) == "100.000 disallowed on 1, 60.000 proposed on 3, 40.000 proposed on 2"

    // It gets the new grant's overhead.
    second = team.submit(3)
    expect second.json_at("due") == "66.000"
    expect south.disallow(second.int_at("id"), 1).status() == 200
    expect team.shares(1) == "100.000 disallowed on 1, 60.000 disallowed on 3, 70.000 proposed on 2"
    expect team.finance.get("/expenses/1").json_at("unfunded") == "30.000"
  })
}

test "finance can list what's unclaimed, unfunded, rejected or proposed on a grant" {
  with_a_claim((team, made) => {
    _ = team.add_grant(Terms { name: "Next", ends_on: "2028-06-30" })
    expect team.north.disallow(made, 2).status() == 200
    _ = (team.spend(5), team.enter(office.Receipt { amount: 5, category: "food" }))

    expect team.listed("only=unclaimed") == [2, 3, 4]
    expect team.listed("only=unfunded") == [4]
    expect team.listed("only=rejected") == [2]
    expect team.listed("proposed_on=1") == [3]

    expect team.submit(2).status() == 201
    expect team.listed("only=rejected") == []
  })
}

test "a line that's disallowed twice at once is only offered once" {
  with_a_claim((team, made) => {
    _ = team.add_grant(Terms { name: "Next" })
    expect tasks.map_index(2, _ => team.north.disallow(made, 1).status()).sorted() == [200, 409]
    expect team.shares(1) == "100.000 disallowed on 1, 100.000 proposed on 2"
  })
}

test "a disallowance, its reversal and its offer are saved together, whatever fails" {
  set_time_limit(5m)
  with_a_claim((team, made) => {
    _ = team.add_grant(Terms { name: "Next" })
    reply = simulate(() => team.north.disallow(made, 1))

    is_saved = team.finance.get("/claims/{made}").json_at("overhead_reversed") == "7.000"
    if reply.end is :status(200) { expect is_saved }
    expect team.shares(1)
      == if is_saved {
        "100.000 disallowed on 1, 100.000 proposed on 2"
      } else {
        "100.000 submitted on 1"
      }
  })
}

import server/scenarios
import ./office { Office, Terms, new_donor, with_office }

with scenarios

// Claim 1 has a line of 100 and one of 33.333, with 7% overhead.
fn with_a_claim(scene: fn(Office)) {
  with_office(team => {
    grant = team.add_grant(Terms { name: "Camps" })
    _ = (team.spend(100), team.spend(33.333))
    expect team.submit(grant).json_at("due") == "142.666"
    scene(team)
  })
}

test "disallowing a line reverses its overhead, and frees its money" {
  with_a_claim(team => {
    expect team.north.accept(1, 1).text_at("status") == "accepted"
    expect team.finance.get("/claims/1").int_at("undecided_lines") == 1

    line = team.north.disallow(1, 2)
    expect line.text_at("status") == "disallowed" and line.json_at("overhead_reversed") == "2.333"
    expect team.finance.get("/claims/1/lines").json_at("items.1") == line.body

    totals = team.finance.get("/claims/1")
    expect totals.json_at("cost") == "133.333" and totals.json_at("cost_disallowed") == "33.333"
    expect totals.json_at("overhead_reversed") == "2.333" and totals.json_at("due") == "107.000"
    expect team.finance.get("/grants/1").json_at("budget_lines.0.unspent") == "900.000"
    expect team.program.get("/expenses/2").text_at("shares.0.reason") == "No receipt"
  })
}

test "an audit can disallow an accepted line, and then it's final" {
  with_a_claim(team => {
    expect team.north.accept(1, 1).status() == 200
    expect team.north.accept(1, 1).text_at("code") == "already_decided"
    expect team.north.disallow(1, 1).json_at("overhead_reversed") == "7.000"
    expect team.north.disallow(1, 1).text_at("code") == "already_decided"
    expect team.north.accept(1, 1).text_at("code") == "already_decided"
    expect team.finance.get("/claims/1").json_at("due") == "35.666"
  })
}

test "only the grant's own donor decides, and it has to give a reason" {
  with_a_claim(team => {
    south = new_donor("South")
    expect south.accept(1, 1).status() == 404 and south.disallow(1, 1).status() == 404
    expect team.finance.post("/claims/1/lines/1/accept", "").status() == 403
    expect team.north.accept(1, 3).status() == 404
    expect team.north.client.post("/claims/1/lines/1/disallow", `{}`).status() == 400
    expect team.finance.get("/claims/1").int_at("undecided_lines") == 2
  })
}

import server/scenarios { Reply }
import ./office { Office, Receipt, Terms, shares_in, water, with_office }

with scenarios

fn Office.amend(self, body: Str) -> Reply { @finance.patch("/grants/1", body) }

test "an extension with a new place and a new line can take a cost that was excluded" {
  with_office(team => {
    _ = team.add_grant(Terms { name: "Winter", ends_on: "2027-01-31" })
    expect shares_in(team.enter(Receipt { amount: 9, location: "irbid", category: "food" })) == ""

    amended = team.amend(`{"ends_on":"2027-06-30","locations":["irbid"],"budget":{"food":5}}`)
    expect amended.text_at("starts_on") == "2027-01-01"
    expect amended.json_at("budget_lines.1.budget") == "1000.000"
    expect team.finance.get("/grants/1").body == amended.body
    expect shares_in(team.propose_again(1)) == "5.000 proposed on 1"
  })
}

test "an amendment can't exclude or uncover what's charged, unless that was disallowed" {
  with_office(team => {
    _ = (team.add_grant(Terms { name: "Camps", budget: water(100) }), team.spend(60))
    for body in [
      `{"starts_on":"2027-02-16"}`,
      `{"ends_on":"2027-02-14"}`,
      `{"locations":["zaatari"]}`,
    ] {
      expect team.amend(body).text_at("code") == "would_exclude"
    }

    expect team.amend(`{"budget":{"water":59.999}}`).text_at("code") == "over_budget"
    expect team.amend(`{"ends_on":"2026-01-01"}`).status() == 400
    expect team.amend(`{"ends_on":"2027-02-15","budget":{"water":60}}`).status() == 200

    expect team.north.disallow(team.make_claim(1), 1).status() == 200
    expect team.amend(`{"locations":["zaatari"],"budget":{"water":0}}`).status() == 200
  })
}

test "an amendment can't exclude or uncover a line that's submitted or accepted" {
  is_accepted = each(false, true)
  with_office(team => {
    _ = (team.add_grant(Terms { name: "Camps" }), team.spend(60))
    made = team.make_claim(1)
    if is_accepted { expect team.north.accept(made, 1).status() == 200 }
    expect team.amend(`{"locations":["zaatari"]}`).text_at("code") == "would_exclude"
    expect team.amend(`{"budget":{"water":59.999}}`).text_at("code") == "over_budget"
  })
}

test "the overhead that's reversed is what was claimed, even if the rate has changed" {
  with_office(team => {
    _ = (team.add_grant(Terms { name: "Camps" }), team.spend(100))
    made = team.make_claim(1)
    expect team.amend(`{"overhead_percent":10}`).status() == 200
    expect team.north.disallow(made, 1).json_at("overhead_reversed") == "7.000"
    _ = team.spend(100)
    expect team.submit(1).json_at("overhead") == "10.000"
  })
}

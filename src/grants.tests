import server/scenarios
import ./office { Terms, water, with_office }

with scenarios

test "a grant keeps its terms and its budget lines" {
  with_office(team => {
    budget: Map<Text, money.Jod> = Map.of_pairs([("water", 1000), ("food", 0.125)])
    id = team.add_grant(Terms { name: "Camps", overhead_percent: 6.5, budget })
    grant = team.program.get("/grants/{id}")
    expect grant.text_at("ends_on") == "2027-12-31" and grant.text_at("locations.1") == "azraq"
    expect grant.json_at("overhead_percent") == "6.50"
    expect grant.text_at("budget_lines.0.category") == "food"
    expect grant.json_at("budget_lines.0.budget") == "0.125"
    expect team.director.get("/grants").text_at("items.0.name") == "Camps"
    expect team.director.get("/grants/99").status() == 404
    expect team.post_grant(Terms { name: "Camps" }).text_at("code") == "name_taken"
  })
}

test "terms that make no sense are refused" {
  with_office(team => {
    for terms in [
      Terms { name: "Backward", ends_on: "2026-12-31" },
      Terms { name: "No such day", ends_on: "2027-02-30" },
      Terms { name: "No such year", starts_on: "0000-01-01" },
      Terms { name: "No such donor", donor_id: 99 },
      Terms { name: "Nowhere", locations: [] },
      Terms { name: "Another spelling", locations: ["Zaatari"] },
      Terms { name: "Too much overhead", overhead_percent: 100.01 },
      Terms { name: "Too fine a rate", overhead_percent: 7.125 },
      Terms { name: "No lines", budget: Map() },
      Terms { name: "In debt", budget: water(-1) },
      Terms { name: "Too rich", budget: water(1_000_000_000.001) },
    ] {
      expect team.post_grant(terms).status() == 400
    }

    expect team.finance.get("/grants").int_at("items.size") == 0
  })
}

import tasks
import server/scenarios
import ./office { Office, Terms, shares_in, water, with_office }

with scenarios

// Each grant has one budget line, with the same id. Expense 1 is for 100, all of it on grant 1.
fn with_two_grants(scene: fn(Office)) {
  with_office(team => {
    _ = team.add_grant(Terms { name: "Sooner", budget: water(100) })
    _ = team.add_grant(Terms { name: "Later", ends_on: "2028-06-30", budget: water(80) })
    expect team.shares(team.spend(100)) == "100.000 proposed on 1"
    scene(team)
  })
}

test "a new proposal takes in a new grant, and leaves what's claimed alone" {
  with_two_grants(team => {
    expect team.divide(1, [(1, 30)]).json_at("unfunded") == "70.000"
    made = team.make_claim(1)
    _ = team.add_grant(Terms { name: "Soonest", ends_on: "2027-03-31", budget: water(50) })

    for _ in 0..2 {
      expect shares_in(team.propose_again(1))
        == "30.000 submitted on 1, 50.000 proposed on 3, 20.000 proposed on 1"
    }

    // The 20 that were waiting for grant 1 leave it along with the 30 that it rejects.
    expect team.north.disallow(made, 1).status() == 200
    expect team.shares(1) == "30.000 disallowed on 1, 50.000 proposed on 3, 50.000 proposed on 2"
    expect team.divide(1, [(1, 1)]).text_at("code") == "already_disallowed"
  })
}

test "finance can divide an expense its own way, or not at all" {
  with_two_grants(team => {
    expect shares_in(team.divide(1, [(2, 80), (1, 20)]))
      == "80.000 proposed on 2, 20.000 proposed on 1"
    expect shares_in(team.divide(1, [])) == ""
    expect team.divide(99, []).status() == 404
  })
}

test "a division that breaks a rule is refused, and changes nothing" {
  with_two_grants(team => {
    _ = team.add_grant(Terms { name: "Past", ends_on: "2027-02-14" })
    _ = team.add_grant(Terms { name: "Irbid", locations: ["irbid"] })
    _ = team.add_grant(Terms { name: "Food", budget: Map.of_pairs([("food", 100)]) })

    expect team.divide(1, [(1, 50), (2, 50.001)]).text_at("code") == "over_cost"
    expect team.divide(1, [(2, 80.001)]).text_at("code") == "over_budget"
    expect team.divide(1, [(2, 50), (2, 50)]).text_at("code") == "repeated"
    expect team.divide(1, [(3, 1)]).text_at("code") == "outside_dates"
    expect team.divide(1, [(4, 1)]).text_at("code") == "other_location"
    expect team.divide(1, [(5, 1)]).text_at("code") == "other_category"
    expect team.divide(1, [(99, 1)]).status() == 400 and team.divide(1, [(1, -1)]).status() == 400
    expect team.shares(1) == "100.000 proposed on 1"
  })
}

test "an expense that's moved while it's being claimed goes to only one grant" {
  with_two_grants(team => {
    simulate(only: [], () => {
      _ = tasks.map_index(2, i => if i == 0 { team.submit(1) } else { team.divide(1, [(2, 80)]) })
    })

    expect team.shares(1) is "100.000 submitted on 1" | "80.000 proposed on 2"
  })
}

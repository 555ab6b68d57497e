import tasks
import server/scenarios
import ./office { Receipt, Terms, shares_in, water, with_office }

with scenarios

test "an expense is divided as it's entered, and its shares hold their money" {
  with_office(team => {
    _ = team.add_grant(Terms { name: "Year", budget: water(100) })
    spring = team.add_grant(Terms { name: "Spring", ends_on: "2027-04-30", budget: water(40) })

    expect shares_in(team.enter(Receipt { amount: 30 })) == "30.000 proposed on 2"
    expect team.shares(team.spend(30)) == "10.000 proposed on 2, 20.000 proposed on 1"

    last = team.enter(Receipt { amount: 100 })
    expect shares_in(last) == "80.000 proposed on 1" and last.json_at("unfunded") == "20.000"

    line = team.finance.get("/grants/{spring}")
    expect line.json_at("budget_lines.0.proposed") == "40.000"
    expect line.json_at("budget_lines.0.unspent") == "0.000"
  })
}

test "a cost that a grant's dates, places or categories exclude stays unfunded" {
  with_office(team => {
    _ = team.add_grant(Terms { name: "Winter", ends_on: "2027-02-20" })
    for spent_on in ["2027-01-01", "2027-02-20"] {
      expect shares_in(team.enter(Receipt { amount: 5, spent_on })) == "5.000 proposed on 1"
    }

    for receipt in [
      Receipt { amount: 5, spent_on: "2026-12-31" },
      Receipt { amount: 5, spent_on: "2027-02-21" },
      Receipt { amount: 5, location: "irbid" },
      Receipt { amount: 5, category: "food" },
    ] {
      expense = team.enter(receipt)
      expect shares_in(expense) == "" and expense.json_at("unfunded") == "5.000"
    }
  })
}

test "expenses that are entered at once share a budget line without overspending it" {
  with_office(team => {
    _ = team.add_grant(Terms { name: "Year", budget: water(100) })
    divided = tasks.map_index(4, _ => shares_in(team.enter(Receipt { amount: 40 })))
    expect divided.sorted().join("; ")
      == "; 20.000 proposed on 1; 40.000 proposed on 1; 40.000 proposed on 1"
  })
}

test "a proposal shows no claim, nothing credited and a null reason" {
  with_office(team => {
    _ = team.add_grant(Terms { name: "Year" })
    expect team.enter(Receipt { amount: 30 }).json_at("shares.0")
      == `{"id":1,"grant_id":1,"budget_line_id":1,"amount":30.000,"cost_disallowed":0.000,`
        + `"cost_withdrawn":0.000,"status":"proposed","reason":null}`
  })
}

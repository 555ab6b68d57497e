import server/scenarios { day, move_clock }
import ./office { Receipt, Terms, water, with_office }

with scenarios

test "the director sees what's waiting to be claimed, and what no grant is paying for" {
  with_office(team => {
    expect team.director.get("/reports/unclaimed").body
      == `{"spent":0.000,"unclaimed":0.000,"proposed":[],"unfunded":[]}`

    grant = team.add_grant(Terms { name: "Camps" })
    _ = (team.spend(100), team.spend(20), team.north.disallow(team.make_claim(grant), 2))
    _ = (team.spend(3), team.spend(4))
    _ = team.enter(Receipt { amount: 0.5, category: "food", spent_on: "2027-01-09" })
    expect team.program.post("/expenses/{team.spend(500)}/void", "").status() == 200

    report = team.director.get("/reports/unclaimed")
    expect report.json_at("spent") == "127.500" and report.json_at("unclaimed") == "27.500"
    expect report.json_at("proposed")
      == `[{"grant_id":1,"name":"Camps","ends_on":"2027-12-31","expenses":2,"amount":7.000}]`
    expect report.json_at("unfunded.0.amount") == "20.000"
    expect report.json_at("unfunded.1")
      == `{"location":"azraq","category":"food","oldest":"2027-01-09","expenses":1,"amount":0.500}`
  })
}

// Today is 2027-03-01, and 90 days later is 2027-05-30.
test "the director sees the money left in grants that are about to end" {
  with_office(team => {
    _ = team.add_grant(Terms { name: "Last day", ends_on: "2027-05-30", budget: water(200) })
    _ = team.add_grant(Terms { name: "Too far", ends_on: "2027-05-31" })
    _ = team.add_grant(Terms { name: "Over", ends_on: "2027-02-28", locations: ["irbid"] })
    _ = team.add_grant(Terms { name: "Today", ends_on: "2027-03-01", locations: ["irbid"] })
    used = team.add_grant(Terms { name: "Used up", ends_on: "2027-03-15", budget: water(10) })
    _ = (team.spend(60), team.submit(used))

    report = team.director.get("/reports/lapsing")
    expect report.int_at("grants.size") == 2
    expect report.text_at("grants.0.name") == "Today" and report.int_at("grants.0.days_left") == 0
    expect report.int_at("grants.1.days_left") == 90
    expect report.json_at("grants.1.unspent") == "150.000"
    expect report.json_at("grants.1.proposed") == "50.000"
    expect report.json_at("unspent") == "1150.000" and report.json_at("overhead") == "80.500"

    expect team.director.get("/reports/lapsing?within_days=0").int_at("grants.size") == 1
    expect team.director.get("/reports/lapsing?within_days=36500").int_at("grants.size") == 3
    expect team.director.get("/reports/lapsing?within_days=-1").status() == 400

    move_clock(day)
    expect team.director.get("/reports/lapsing").text_at("grants.1.name") == "Too far"
  })
}

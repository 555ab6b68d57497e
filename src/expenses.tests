import server/scenarios { move_clock }
import ./office { Receipt, Terms, add_person, shares_in, with_office }

with scenarios

test "program staff enter an expense, and the office can read it" {
  with_office(team => {
    id = team.enter(Receipt { amount: 12.345, description: "نقل المياه" }).int_at("id")
    expense = team.finance.get("/expenses/{id}")
    expect expense.json_at("amount") == "12.345" and expense.int_at("entered_by") == 2
    expect expense.text_at("description") == "نقل المياه"
    expect team.director.get("/expenses").int_at("items.0.id") == id
    expect team.director.get("/expenses/99").status() == 404
  })
}

test "an expense that makes no sense is refused" {
  with_office(team => {
    for receipt in [
      Receipt { amount: 0 },
      Receipt { amount: -5 },
      Receipt { amount: 1_000_000_000.001 },
      Receipt { amount: 5, category: "Water" },
      Receipt { amount: 5, description: "" },
      Receipt { amount: 5, spent_on: "9999-12-31" },
    ] {
      expect team.enter(receipt).status() == 400
    }

    too_fine = json.encode(Receipt { amount: 5 }).replace("5.000", "5.0001")
    expect team.program.post("/expenses", too_fine).status() == 400
  })
}

// The clock starts just after 09:00 UTC, which is noon in Jordan.
test "tomorrow's expense can be entered from midnight in Jordan" {
  with_office(team => {
    receipt = Receipt { amount: 5, spent_on: "2027-03-02" }
    move_clock(11h + 55m)
    expect team.enter(receipt).status() == 400
    move_clock(5m)
    expect team.enter(receipt).status() == 201
  })
}

test "a retry doesn't enter an expense twice, even if a reply is lost" {
  with_office(team => {
    staff = team.program.with_header("idempotency-key", "voucher 17")
    body = json.encode(Receipt { amount: 5 })
    _ = simulate(only: [:lost_reply], () => staff.post("/expenses", body))
    expect staff.post("/expenses", body).status() == 201
    expect team.finance.get("/expenses").int_at("items.size") == 1
  })
}

test "a void expense gives its money back, and can't be funded again" {
  with_office(team => {
    _ = (team.add_grant(Terms { name: "Camps" }), team.spend(100))
    expect add_person("program").post("/expenses/1/void", "").status() == 403

    voided = team.program.post("/expenses/1/void", "")
    expect voided.int_at("voided_by") == 2 and voided.json_at("unfunded") == "0.000"
    expect team.finance.get("/grants/1").json_at("budget_lines.0.unspent") == "1000.000"
    expect shares_in(team.propose_again(1)) == ""
    expect team.divide(1, [(1, 1)]).text_at("code") == "over_cost"
    expect team.listed("only=unclaimed") == []
    expect team.finance.post("/expenses/1/void", "").text_at("code") == "already_void"
  })
}

test "an expense can't be voided while a claim for it is live" {
  with_office(team => {
    _ = (team.add_grant(Terms { name: "Camps" }), team.spend(100))
    made = team.make_claim(1)
    expect team.finance.post("/expenses/1/void", "").text_at("code") == "claimed"
    expect team.north.disallow(made, 1).status() == 200
    expect shares_in(team.finance.post("/expenses/1/void", "")) == "100.000 disallowed on 1"
  })
}

test "only finance may void an expense that has a refund, however small" {
  with_office(team => {
    expect team.refund(team.spend(100), 0.001).status() == 200
    expect team.program.post("/expenses/1/void", "").status() == 403
    expect team.finance.post("/expenses/1/void", "").json_at("unfunded") == "0.000"
  })
}

test "only finance may void an expense that has a disallowed line, even with no voucher" {
  with_office(team => {
    _ = (team.add_grant(Terms { name: "Camps" }), team.add_grant(Terms { name: "Next" }))
    _ = team.spend(100)
    expect team.north.disallow(team.make_claim(1), 1).status() == 200
    expect team.program.post("/expenses/1/void", "").status() == 403
    expect team.shares(1) == "100.000 disallowed on 1, 100.000 proposed on 2"
    expect team.finance.post("/expenses/1/void", "").int_at("voided_by") == 3
  })
}

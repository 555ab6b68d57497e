import tasks
import server/scenarios
import ./office {
  Office, Receipt, camps, is_conflict, shares_in, shown, trucking, winter, with_old_vouchers,
  with_winter_and_camps,
}

with scenarios

// Of expense 1, 600 is proposed to Winter and 400 to Camps.
fn with_trucking(scene: fn(Office)) {
  with_winter_and_camps(team => {
    expect team.enter(trucking("PV-17")).json_at("refunded") == "0.000"
    scene(team)
  })
}

test "a refund comes off the grant that ends last, and the books go by what's left" {
  with_trucking(team => {
    first = team.refund(1, 150)
    expect first.status() == 200 and first.body == team.program.get("/expenses/1").body
    expect shown(first, "amount refunded unfunded") == "1000.000 150.000 0.000"
    expect shares_in(first) == "600.000 proposed on 1, 250.000 proposed on 2"
    expect shown(team.director.get("/expenses"), "items.0.amount items.0.refunded")
      == "1000.000 150.000"
    expect team.finance.get("/grants/{camps}").json_at("budget_lines.0.unspent") == "4750.000"
    expect shown(team.director.get("/reports/unclaimed"), "spent unclaimed") == "850.000 850.000"
    expect shares_in(team.propose_again(1)) == shares_in(first)

    second = team.refund(1, 300)
    expect second.json_at("refunded") == "450.000" and shares_in(second) == "550.000 proposed on 1"
    expect is_conflict(team.divide(1, [(camps, 550.001)]), "over_cost")
    expect team.divide(1, [(camps, 550)]).status() == 200
    expect team.due(team.make_claim(camps)) == "605.000"
  })
}

test "a refund comes off what's unfunded first, and doesn't fund another expense" {
  with_winter_and_camps(team => {
    _ = team.enter(Receipt { ..trucking("PV-17"), amount: 6000 })
    other = team.enter(Receipt { ..trucking(none), amount: 50 })
    expect other.json_at("unfunded") == "50.000"

    refunded = team.refund(1, 500)
    expect shares_in(refunded) == "600.000 proposed on 1, 4900.000 proposed on 2"
    expect refunded.json_at("unfunded") == "0.000"
    expect team.finance.get("/expenses/2").body == other.body
    expect shares_in(team.propose_again(2)) == "50.000 proposed on 2"
  })
}

test "of two grants that end on the same day, a refund comes off the newer first" {
  with_trucking(team => {
    expect team.finance.patch("/grants/{camps}", `{"ends_on":"2027-03-31"}`).status() == 200

    // It makes no difference which of the shares is newer.
    if each(false, true) {
      expect team.divide(1, [(camps, 400), (winter, 600)]).status() == 200
    }

    expect shares_in(team.refund(1, 400.001)) == "599.999 proposed on 1"
  })
}

test "a refund keeps finance's division, and goes by the grants' dates as they now are" {
  with_trucking(team => {
    expect team.divide(1, [(winter, 200), (camps, 700)]).status() == 200
    expect shares_in(team.refund(1, 100)) == "200.000 proposed on 1, 700.000 proposed on 2"
    expect team.finance.patch("/grants/{winter}", `{"ends_on":"9999-12-31"}`).status() == 200
    expect shares_in(team.refund(1, 50)) == "150.000 proposed on 1, 700.000 proposed on 2"
  })
}

test "a refunded amount isn't offered again after a disallowance, or shown to the donor" {
  with_trucking(team => {
    expect team.refund(1, 100).status() == 200
    made = team.make_claim(winter)
    expect team.due(made) == "642.000"

    for sent in [team.north.client.get("/claims/{made}/lines"), team.north.disallow(made, 1)] {
      expect sent.status() == 200 and not sent.contains("refunded")
    }

    for expense in [team.finance.get("/expenses/1"), team.propose_again(1)] {
      expect shares_in(expense) == "600.000 disallowed on 1, 900.000 proposed on 2"
      expect expense.json_at("unfunded") == "0.000"
    }
  })
}

test "a refund that reaches claimed cost is refused until the difference is withdrawn" {
  with_trucking(team => {
    made = team.make_claim(winter)
    if each(false, true) { expect team.north.accept(made, 1).status() == 200 }

    before = team.finance.get("/expenses/1").body
    expect is_conflict(team.refund(1, 400.001), "claimed")
    expect is_conflict(team.refund(1, 1000.001), "over_cost")
    expect team.finance.get("/expenses/1").body == before and team.due(made) == "642.000"

    expect team.withdraw(made, 1, 100).status() == 200
    expect is_conflict(team.refund(1, 500.001), "claimed")
    expect shown(team.refund(1, 500), "refunded claimed proposed unfunded shares.size")
      == "500.000 500.000 0.000 0.000 1"
    expect team.due(made) == "535.000"
  })
}

test "a refund passes over a line, even if its grant ends last" {
  with_trucking(team => {
    _ = team.make_claim(camps)
    expect shares_in(team.refund(1, 100)) == "500.000 proposed on 1, 400.000 submitted on 2"
  })
}

test "an expense that's refunded in full keeps its voucher, until finance voids it" {
  with_trucking(team => {
    expect is_conflict(team.refund(1, 1000.001), "over_cost")
    expect shown(team.refund(1, 1000), "refunded unfunded shares") == "1000.000 0.000 []"
    expect team.listed("only=unclaimed") == []
    expect is_conflict(team.enter(trucking("PV-17")), "voucher_taken")

    expect team.program.post("/expenses/1/void", "").status() == 403
    expect shown(team.finance.post("/expenses/1/void", ""), "voided_by refunded") == "3 1000.000"
    expect is_conflict(team.refund(1, 1), "already_void")
    expect team.director.get("/reports/unclaimed").json_at("spent") == "0.000"

    again = team.enter(trucking("PV-17"))
    expect again.json_at("refunded") == "0.000"
    expect shares_in(again) == "600.000 proposed on 1, 400.000 proposed on 2"
  })
}

test "an expense that's entered again shows its voucher's latest refund" {
  with_trucking(team => {
    expect team.refund(1, 400).json_at("refunded_before") == "0.000"
    expect team.void(1).status() == 200

    second = team.enter(trucking("PV-17"))
    expect shown(second, "refunded refunded_before") == "0.000 400.000"
    expect shares_in(second) == "600.000 proposed on {winter}, 400.000 proposed on {camps}"
    expect team.director.get("/expenses").json_at("items.1.refunded_before") == "400.000"

    expect team.void(2).status() == 200
    expect team.enter(trucking("PV-17")).json_at("refunded_before") == "400.000"
    expect team.refund(3, 300).status() == 200 and team.void(3).status() == 200
    expect team.enter(trucking("PV-17")).json_at("refunded_before") == "300.000"
    expect team.finance.get("/expenses/1").json_at("refunded_before") == "0.000"

    made = team.make_claim(winter)
    for sent in [team.north.client.get("/claims/{made}/lines"), team.north.accept(made, 1)] {
      expect sent.status() == 200 and not sent.contains("refunded")
    }
  })
}

test "a stored refund is shown on a new entry that matches it, but not on a separate old cost" {
  with_old_vouchers(
    "('PV-١٧', 'pv-١٧', 40, 1), ('pv-١٧', 'pv-١٧', 30, 1), ('PV-17', 'pv-17', 0, null)",
    team => {
      expect team.finance.get("/expenses/2").json_at("refunded_before") == "40.000"
      expect team.void(3).json_at("refunded_before") == "0.000"
      expect team.enter(trucking("PV-17")).json_at("refunded_before") == "30.000"
    },
  )
}

test "a refund needs finance, an expense, and an amount that an expense could have" {
  with_trucking(team => {
    (path, before) = ("/expenses/1/refund", team.finance.get("/expenses/1").body)
    expect team.finance.post(path, `{}`).status() == 400
    for amount in ["0", "-1", "0.0001", "null", "1000000000.001"] {
      expect team.finance.post(path, `{"amount":N}`.replace("N", amount)).status() == 400
    }

    for caller in [team.program, team.director, team.north.client] {
      expect caller.post(path, `{"amount":1}`).status() == 403
    }

    expect team.refund(2, 1).status() == 404
    expect team.finance.get("/expenses/1").body == before
  })
}

test "a retry makes one refund, and refunds that are sent at once stop at the expense's amount" {
  with_trucking(team => {
    retrying = Office { ..team, finance: team.finance.with_header("idempotency-key", "deposit") }
    (first, again) = (retrying.refund(1, 100), retrying.refund(1, 100))
    expect first.status() == 200 and again.body == first.body

    statuses = tasks.map_index(4, _ => team.refund(1, 300).status())
    expect statuses.sorted() == [200, 200, 200, 409]
    expect team.finance.get("/expenses/1").json_at("refunded") == "1000.000"
    expect is_conflict(team.refund(1, 1_000_000_000), "over_cost")
  })
}

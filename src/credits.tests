import tasks
import time
import server/scenarios { Reply, move_clock }
import ./office {
  Office, Terms, add_person, credits_in, new_donor, shares_in, with_office, with_upgraded_server,
  Receipt, camps, winter, trucking, water, with_winter_and_camps, is_conflict, shown,
}

with scenarios

fn made_at(list: Reply, index: Int) -> Moment {
  time.parse(list.text_at("items.{index}.made_at")) else panic("that's a time")
}

test "each claim numbers its own credits, oldest first, whatever the clock says" {
  with_office(team => {
    grant = team.add_grant(Terms { name: "Camps" })
    _ = (team.spend(100), team.spend(200))
    first = team.make_claim(grant)
    _ = team.spend(300)
    second = team.make_claim(grant)

    _ = (team.north.disallow(first, 2), team.north.disallow(second, 1))
    move_clock(-5s)
    _ = team.north.disallow(first, 1)

    listed = team.director.get("/claims/{first}/credits")
    expect credits_in(listed)
      == ["1: 200.000 + 14.000 disallowed on 2", "2: 100.000 + 7.000 disallowed on 1"]
    expect made_at(listed, 0) <= made_at(listed, 1)
    expect credits_in(team.finance.get("/claims/{second}/credits"))
      == ["1: 300.000 + 21.000 disallowed on 1"]

    page = team.north.client.get("/claims/{first}/credits?limit=1")
    rest = team.north.client.get("/claims/{first}/credits?after={page.text_at("next")}")
    expect page.int_at("items.size") == 1
      and credits_in(page) + credits_in(rest) == credits_in(listed)

    expect new_donor("South").client.get("/claims/{first}/credits").status() == 404
    expect team.program.get("/claims/{first}/credits").status() == 403
  })
}

// Winter's 600 of an expense of 1,000 is line 1 of the claim, and 400 is proposed to Camps.
fn with_a_line(scene: fn(Office, Int)) {
  with_winter_and_camps(team => {
    _ = team.enter(trucking("PV-17"))
    made = team.make_claim(winter)
    expect team.due(made) == "642.000"
    scene(team, made)
  })
}

test "a donor disallows a line a part at a time, and can accept the rest in between" {
  with_a_line((team, made) => {
    line = team.north.disallow(made, 1, 100, "VAT")
    expect shown(line, "status cost cost_disallowed overhead_reversed reason")
      == `"submitted" 600.000 100.000 7.000 "VAT"`
    expect shown(team.finance.get("/claims/{made}"), "due undecided_lines") == "535.000 1"
    for expense in [team.finance.get("/expenses/1"), team.propose_again(1)] {
      expect shown(expense, "claimed proposed shares.0.cost_disallowed")
        == "500.000 500.000 100.000"
      expect shares_in(expense) == "600.000 submitted on {winter}, 500.000 proposed on {camps}"
    }

    expect team.listed("only=rejected") == [1]
    expect is_conflict(team.divide(1, [(winter, 1)]), "already_disallowed")
    grant = "/grants/{winter}"
    expect shown(team.finance.get(grant), "budget_lines.0.claimed budget_lines.0.unspent")
      == "500.000 100.000"
    expect shown(team.north.accept(made, 1), "status reason") == `"accepted" "VAT"`
    expect team.due(made) == "535.000"
    expect is_conflict(team.finance.patch(grant, `{"budget":{"water":499.999}}`), "over_budget")
    expect team.finance.patch(grant, `{"budget":{"water":500}}`).status() == 200

    expect team.finance.patch(grant, `{"overhead_percent":20}`).status() == 200
    expect is_conflict(team.north.disallow(made, 1, 500.001), "over_line")
    expect shown(team.north.disallow(made, 1, 50, "Fuel"), "status reason") == `"accepted" "Fuel"`
    expect team.due(made) == "481.500"
    expect team.north.disallow(made, 1).text_at("status") == "disallowed"
    expect team.due(made) == "0.000"
    expect team.shares(1) == "600.000 disallowed on {winter}, 1000.000 proposed on {camps}"
    expect credits_in(team.finance.get("/claims/{made}/credits")) == [
      "1: 100.000 + 7.000 disallowed on 1",
      "2: 50.000 + 3.500 disallowed on 1",
      "3: 450.000 + 31.500 disallowed on 1",
    ]

    expect is_conflict(team.north.accept(made, 1), "already_decided")
    expect is_conflict(team.north.disallow(made, 1, 1), "already_decided")
    expect is_conflict(team.withdraw(made, 1), "already_decided")
  })
}

test "finance withdraws a whole line, which isn't a rejection" {
  with_a_line((team, made) => {
    line = team.withdraw(made, 1)
    expect shown(line, "status cost_withdrawn overhead_reversed reason")
      == `"withdrawn" 600.000 42.000 null`
    expect shown(team.finance.get("/claims/{made}"), "due undecided_lines cost_withdrawn")
      == "0.000 0 600.000"
    listed = team.north.client.get("/claims/{made}/credits")
    expect credits_in(listed) == ["1: 600.000 + 42.000 withdrawn on 1"]
    expect listed.text_at("items.0.reason") == "Wrong entry"
    expect is_conflict(team.north.accept(made, 1), "already_decided")
    expect is_conflict(team.north.disallow(made, 1), "already_decided")

    expect shown(team.finance.get("/expenses/1"), "proposed unfunded") == "400.000 600.000"
    expect team.listed("only=rejected") == []
    expect team.program.post("/expenses/1/void", "").status() == 403
    expect team.finance.post("/expenses/1/void", "").status() == 200
    expect shares_in(team.enter(trucking("PV-17")))
      == "600.000 proposed on {winter}, 400.000 proposed on {camps}"
  })
}

test "what's withdrawn from an accepted line can be claimed from the same grant again" {
  with_a_line((team, made) => {
    expect team.north.accept(made, 1).status() == 200
    expect team.withdraw(made, 1, 200).text_at("status") == "accepted"
    expect team.due(made) == "428.000"
    expect team.director.get("/reports/unclaimed").json_at("unfunded.0.amount") == "200.000"
    expect is_conflict(team.finance.post("/expenses/1/void", ""), "claimed")
    expect shares_in(team.propose_again(1))
      == "600.000 accepted on {winter}, 200.000 proposed on {winter}, 400.000 proposed on {camps}"
    expect shown(team.submit(winter), "number due") == "2 214.000"
  })
}

test "withdrawing the rest of a line doesn't lift its rejection" {
  with_a_line((team, made) => {
    expect team.north.disallow(made, 1, 100, "VAT").status() == 200
    expect shown(team.withdraw(made, 1), "status cost_disallowed cost_withdrawn reason")
      == `"disallowed" 100.000 500.000 "VAT"`
    expect shown(team.finance.get("/expenses/1"), "proposed unfunded") == "500.000 500.000"
    expect team.finance.post("/expenses/1/void", "").status() == 200
    expect shares_in(team.enter(trucking("PV-17"))) == "1000.000 proposed on {camps}"
  })
}

test "a disallowance takes along what's proposed on its grant, but not what was withdrawn" {
  with_a_line((team, made) => {
    _ = (team.withdraw(made, 1, 200), team.propose_again(1), team.withdraw(made, 1, 30))
    expect team.north.disallow(made, 1, 1).status() == 200
    expect team.shares(1) == "600.000 submitted on {winter}, 601.000 proposed on {camps}"
  })
}

test "a grant's terms have to cover a line only while it has live cost" {
  with_a_line((team, made) => {
    elsewhere = `{"locations":["zaatari"]}`
    expect team.withdraw(made, 1, 599.999).status() == 200
    expect is_conflict(team.finance.patch("/grants/{winter}", elsewhere), "would_exclude")
    expect team.withdraw(made, 1).status() == 200
    expect team.finance.patch("/grants/{winter}", elsewhere).status() == 200
  })
}

test "a credit with a bad amount, no reason or the wrong caller isn't made" {
  with_a_line((team, made) => {
    line = "/claims/{made}/lines/1"
    for (caller, path) in [
      (team.north.client, "{line}/disallow"),
      (team.finance, "{line}/withdraw"),
    ] {
      expect caller.post(path, `{"amount":1}`).status() == 400
      for amount in ["0", "-1", "0.0001", "null", "1000000000.001"] {
        expect caller.post(path, `{"reason":"VAT","amount":N}`.replace("N", amount)).status() == 400
      }
    }

    for caller in [team.north.client, team.director, team.program] {
      expect caller.post("{line}/withdraw", `{"reason":"Twice"}`).status() == 403
    }

    expect is_conflict(team.withdraw(made, 1, 1_000_000_000), "over_line")
    expect team.withdraw(made, 2).status() == 404
    expect new_donor("South").client.get("/claims/{made}/credits").status() == 404
    expect credits_in(team.finance.get("/claims/{made}/credits")) == []
  })
}

test "a retry makes one credit, and credits that are sent at once stop at the line's cost" {
  with_a_line((team, made) => {
    retrying = Office {
      ..team,
      finance: team.finance.with_header("idempotency-key", "a duplicate"),
    }

    (first, again) = (retrying.withdraw(made, 1, 100), retrying.withdraw(made, 1, 100))
    expect first.status() == 200 and again.body == first.body

    replies = tasks.map_index(8, i => {
      if i % 2 == 0 { team.north.disallow(made, 1, 100) } else { team.withdraw(made, 1, 100) }
    })

    expect replies.map(reply => reply.status()).sorted() == [200, 200, 200, 200, 200, 409, 409, 409]
    listed = credits_in(team.finance.get("/claims/{made}/credits"))
    expect listed.size == 6 and team.due(made) == "0.000"
    for index, credit in listed { expect credit.starts_with("{index + 1}: 100.000 + 7.000") }
  })
}

test "what a line keeps of its overhead is rounded down, and its credits reverse the rest" {
  with_winter_and_camps(team => {
    _ = team.enter(Receipt { ..trucking("PV-17"), amount: 33.333 })
    made = team.make_claim(winter)
    for _ in 0..3 {
      expect team.north.disallow(made, 1, 11.111).json_at("overhead") == "2.333"
    }

    expect credits_in(team.finance.get("/claims/{made}/credits")) == [
      "1: 11.111 + 0.778 disallowed on 1",
      "2: 11.111 + 0.778 disallowed on 1",
      "3: 11.111 + 0.777 disallowed on 1",
    ]
  })
}

test "one fils can be taken off the largest line" {
  with_office(team => {
    grant =
      team.add_grant(Terms { name: "Vast", overhead_percent: 100, budget: water(1_000_000_000) })
    _ = team.spend(1_000_000_000)
    made = team.make_claim(grant)
    expect team.north.disallow(made, 1, 0.001).json_at("overhead_reversed") == "0.001"
    expect team.due(made) == "1999999999.998"
  })
}

const steps_before_credits = 43

// Winter's claim had its one line disallowed. Of Camps's four, line 3 was disallowed first, lines 1
// and 2 at the same moment, and line 4 was accepted.
const books_before_credits: Sql = """
  insert into donor (name) values ('North');
  insert into account (name, role, donor_id) values ('Eva', 'donor', 1);
  insert into donor_grant (donor_id, name, starts_on, ends_on, locations, overhead_percent)
  values (1, 'Winter', '2026-10-01', '2027-03-31', array['azraq'], 7),
    (1, 'Camps', '2026-01-01', '2027-12-31', array['azraq'], 20);
  insert into budget_line (grant_id, category, budget) values (1, 'water', 600), (2, 'water', 5000);
  insert into expense (spent_on, location, category, amount, description, entered_by)
  select '2026-12-15', 'azraq', 'water', 1000, 'Trucking', 1 from generate_series(1, 5);
  insert into share (expense_id, grant_id, budget_line_id, amount, status)
  values (1, 1, 1, 600, 'proposed'), (2, 2, 2, 40, 'proposed'), (3, 2, 2, 30, 'proposed'),
    (4, 2, 2, 20, 'proposed'), (5, 2, 2, 10, 'proposed');
  do $$ begin
    insert into claim (grant_id, number, line_count, submitted_by) values (1, 1, 1, 1), (2, 1, 4, 1);
    update share
    set status = 'submitted', claim_id = grant_id,
      line_number = case id when 1 then 1 else 6 - id end,
      overhead = amount * case id when 1 then 0.07 else 0.2 end;
  end $$;
  update share
  set status = 'disallowed', overhead_reversed = overhead, reason = 'No tender', decided_by = 2,
    decided_at = timestamptz '2027-01-05 10:00Z' - (line_number = 3)::int * interval '1 day'
  where line_number < 4;
  update share set status = 'accepted', decided_by = 2, decided_at = now() where line_number = 4
  """

test "each disallowance from before there were credits is a credit for its whole line" {
  with_upgraded_server(steps_before_credits, books_before_credits, () => {
    finance = add_person("finance")
    expect finance.get("/claims/1/lines").json_at("items.0.cost_disallowed") == "600.000"
    expect finance.get("/claims/1").json_at("due") == "0.000"
    expect finance.get("/claims/1/credits").json_at("items")
      == `[{"number":1,"line":1,"kind":"disallowed","cost":600.000,"overhead":42.000,`
        + `"reason":"No tender","made_at":"2027-01-05T10:00:00.000Z"}]`
    expect shares_in(finance.post("/expenses/1/proposal", ""))
      == "600.000 disallowed on 1, 1000.000 proposed on 2"

    expect finance.get("/claims/2").json_at("due") == "48.000"
    expect office.account_of_donor(1, "North").disallow(2, 4).status() == 200
    expect credits_in(finance.get("/claims/2/credits")) == [
      "1: 30.000 + 6.000 disallowed on 3",
      "2: 10.000 + 2.000 disallowed on 1",
      "3: 20.000 + 4.000 disallowed on 2",
      "4: 40.000 + 8.000 disallowed on 4",
    ]
  })
}

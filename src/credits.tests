import time
import server/scenarios { Reply, move_clock }
import ./office {
  Office, Terms, add_person, credits_in, new_donor, shares_in, with_office, with_upgraded_server,
}

with scenarios

fn made_at(list: Reply, index: Int) -> Moment {
  time.parse(list.text_at("items.{index}.made_at")) else panic("that's a time")
}

test "each claim numbers its own credits, oldest first, whatever the clock says" {
  with_office(team => {
    grant = team.add_grant(Terms { name: "Camps" })
    _ = (team.spend(100), team.spend(200))
    first = team.make_claim(grant)
    _ = team.spend(300)
    second = team.make_claim(grant)

    _ = (team.north.disallow(first, 2), team.north.disallow(second, 1))
    move_clock(-5s)
    _ = team.north.disallow(first, 1)

    listed = team.director.get("/claims/{first}/credits")
    expect credits_in(listed)
      == ["1: 200.000 + 14.000 disallowed on 2", "2: 100.000 + 7.000 disallowed on 1"]
    expect made_at(listed, 0) <= made_at(listed, 1)
    expect credits_in(team.finance.get("/claims/{second}/credits"))
      == ["1: 300.000 + 21.000 disallowed on 1"]

    page = team.north.client.get("/claims/{first}/credits?limit=1")
    rest = team.north.client.get("/claims/{first}/credits?after={page.text_at("next")}")
    expect page.int_at("items.size") == 1
      and credits_in(page) + credits_in(rest) == credits_in(listed)

    expect new_donor("South").client.get("/claims/{first}/credits").status() == 404
    expect team.program.get("/claims/{first}/credits").status() == 403
  })
}

const steps_before_credits = 43

// Winter's claim had its one line disallowed. Of Camps's four, line 3 was disallowed first, lines 1
// and 2 at the same moment, and line 4 was accepted.
const books_before_credits: Sql = """
  insert into donor (name) values ('North');
  insert into account (name, role, donor_id) values ('Eva', 'donor', 1);
  insert into donor_grant (donor_id, name, starts_on, ends_on, locations, overhead_percent)
  values (1, 'Winter', '2026-10-01', '2027-03-31', array['azraq'], 7),
    (1, 'Camps', '2026-01-01', '2027-12-31', array['azraq'], 20);
  insert into budget_line (grant_id, category, budget) values (1, 'water', 600), (2, 'water', 5000);
  insert into expense (spent_on, location, category, amount, description, entered_by)
  select '2026-12-15', 'azraq', 'water', 1000, 'Trucking', 1 from generate_series(1, 5);
  insert into share (expense_id, grant_id, budget_line_id, amount, status)
  values (1, 1, 1, 600, 'proposed'), (2, 2, 2, 40, 'proposed'), (3, 2, 2, 30, 'proposed'),
    (4, 2, 2, 20, 'proposed'), (5, 2, 2, 10, 'proposed');
  do $$ begin
    insert into claim (grant_id, number, line_count, submitted_by) values (1, 1, 1, 1), (2, 1, 4, 1);
    update share
    set status = 'submitted', claim_id = grant_id,
      line_number = case id when 1 then 1 else 6 - id end,
      overhead = amount * case id when 1 then 0.07 else 0.2 end;
  end $$;
  update share
  set status = 'disallowed', overhead_reversed = overhead, reason = 'No tender', decided_by = 2,
    decided_at = timestamptz '2027-01-05 10:00Z' - (line_number = 3)::int * interval '1 day'
  where line_number < 4;
  update share set status = 'accepted', decided_by = 2, decided_at = now() where line_number = 4
  """

test "each disallowance from before there were credits is a credit for its whole line" {
  with_upgraded_server(steps_before_credits, books_before_credits, () => {
    finance = add_person("finance")
    expect finance.get("/claims/1/lines").json_at("items.0.cost_disallowed") == "600.000"
    expect finance.get("/claims/1").json_at("due") == "0.000"
    expect finance.get("/claims/1/credits").json_at("items")
      == `[{"number":1,"line":1,"kind":"disallowed","cost":600.000,"overhead":42.000,`
        + `"reason":"No tender","made_at":"2027-01-05T10:00:00.000Z"}]`
    expect shares_in(finance.post("/expenses/1/proposal", ""))
      == "600.000 disallowed on 1, 1000.000 proposed on 2"

    expect finance.get("/claims/2").json_at("due") == "48.000"
    expect office.account_of_donor(1, "North").disallow(2, 4).status() == 200
    expect credits_in(finance.get("/claims/2/credits")) == [
      "1: 30.000 + 6.000 disallowed on 3",
      "2: 10.000 + 2.000 disallowed on 1",
      "3: 20.000 + 4.000 disallowed on 2",
      "4: 40.000 + 8.000 disallowed on 4",
    ]
  })
}

// The database's own rules, tried with statements that no route sends.
import sql
import server/db { Db }
import server/scenarios
import server/test_db
import ./office {
  Office, Receipt, Terms, add_person, new_donor, old_twins, water, with_office, with_old_vouchers,
  with_upgraded_server,
}

with scenarios

fn send(statement: Sql) {
  with db.Pool = db.new_pool(), Db = test_db.of_scene() {
    _ = db.execute(db.unchecked<sql.Statement>(statement))
  }
}

fn expect_allowed(statement: Sql) { expect send(statement) succeeds }

// Expects the database to refuse a statement because of the named constraint or rule.
fn expect_broken(rule: Str, statement: Sql) {
  expect send(statement) fails e and (e.cause == :constraint(rule) or "{e}".contains(rule))
}

fn expect_duplicate(index: Str, statement: Sql) {
  expect send(statement) fails e and e.cause == :duplicate(index)
}

fn with_a_share(scene: fn(Office)) {
  with_office(team => {
    _ = team.add_grant(Terms { name: "Year", budget: water(100) })
    _ = team.spend(60)
    scene(team)
  })
}

test "the database refuses shares that pass their expense or their budget line" {
  with_a_share(_ => {
    expect_broken("live_cost_fits_its_net_expense", "update share set amount = 60.001")
    expect_broken("live_cost_fits_its_net_expense", "update expense set amount = 59.999")
    expect_broken("void_expense_has_no_live_cost", "update expense set voided_by = 1")
    expect_broken("live_cost_fits_its_budget_line", "update budget_line set budget = 59.999")
  })
}

test "the database refuses a refund of cost that's still proposed or claimed" {
  with_a_share(team => {
    expect_broken("live_cost_fits_its_net_expense", "update expense set refunded = 0.001")
    expect team.withdraw(team.make_claim(1), 1, 20).status() == 200
    expect_broken("live_cost_fits_its_net_expense", "update expense set refunded = 20.001")
    expect_allowed("update expense set refunded = 20")
  })
}

test "the database keeps refunds within their expense, and won't undo one" {
  with_office(team => {
    _ = team.spend(60)
    expect_broken("refunds_fit_their_expense", "update expense set refunded = 60.001")
    expect_allowed("update expense set refunded = 60")
    expect_broken("refunds_fit_their_expense", "update expense set amount = 59.999")
    expect_broken("refund_is_never_undone", "update expense set refunded = 59.999")
  })
}

test "the database refuses a share that its grant excludes" {
  with_a_share(_ => {
    expect_broken("live_cost_is_eligible", "update expense set spent_on = '2026-12-31'")
    expect_broken("live_cost_is_eligible", "update donor_grant set ends_on = '2027-02-14'")
    expect_broken("live_cost_is_eligible", "update expense set location = 'irbid'")
    expect_broken("live_cost_is_eligible", "update budget_line set category = 'food'")
  })
}

test "the database refuses to rewrite a claim, or to skip a number" {
  with_a_share(team => {
    expect team.submit(1).status() == 201
    expect_broken("line_is_never_rewritten", "update share set amount = 59")
    expect_broken("line_is_never_rewritten", "update share set overhead = 5")
    expect_broken("line_is_never_deleted", "delete from share")
    expect_broken("claim_is_never_changed", "update claim set number = 2")
    expect_broken(
      "claim_numbers_have_no_gap",
      "insert into claim (grant_id, number, submitted_by) values (1, 3, 1)",
    )
  })
}

test "the database refuses to keep a disallowed line's overhead, or to revive the line" {
  with_a_share(team => {
    made = team.make_claim(1)
    expect_broken(
      "crediting_reverses_overhead",
      "update share set status = 'disallowed', cost_disallowed = amount",
    )
    expect_broken("status_follows_live_cost", "update share set status = 'withdrawn'")
    expect team.north.disallow(made, 1).status() == 200
    expect_broken(
      "disallowed_line_is_final",
      """
        update share
        set status = 'accepted', cost_disallowed = 0, overhead_reversed = 0, reason = null,
          decided_by = 5, decided_at = now()
        """,
    )
  })
}

test "the database refuses to propose a cost to the grant that disallowed it" {
  with_a_share(team => {
    expect team.north.disallow(team.make_claim(1), 1).status() == 200
    expect_broken(
      "disallowed_cost_goes_elsewhere",
      """
        insert into share (expense_id, grant_id, budget_line_id, amount, status)
        values (1, 1, 1, 1, 'proposed')
        """,
    )
  })
}

// Makes a claim of the one share, as another program might.
fn claiming(overhead: Sql = "4.2", line_count: Sql = "1", line_number: Sql = "1") -> Sql {
  """
    with made as (
      insert into claim (grant_id, number, line_count, submitted_by) values (1, 1, {line_count}, 1)
      returning id)
    update share
    set status = 'submitted', claim_id = (select id from made), line_number = {line_number},
      overhead = {overhead}
    """
}

test "the database takes only the overhead that the grant's rate gives as a line is claimed" {
  with_a_share(team => {
    expect team.divide(1, [(1, 33.333)]).status() == 200
    expect team.finance.patch("/grants/1", `{"overhead_percent":12.5}`).status() == 200

    // The exact share is 4.166625, and the old rate gave 2.333.
    expect_broken("overhead_is_at_the_grants_rate", claiming("4.167"))
    expect_broken("overhead_is_at_the_grants_rate", claiming("4.165"))
    expect_broken("overhead_is_at_the_grants_rate", claiming("2.333"))
    expect_allowed(claiming("4.166"))
  })
}

// A claim has a line of 60, and 10 of a second expense of 20 is proposed.
fn with_a_line(scene: fn(Office, Int)) {
  with_a_share(team => {
    made = team.make_claim(1)
    expect team.divide(team.spend(20), [(1, 10)]).status() == 200
    scene(team, made)
  })
}

const adding_a_line: Sql = """
  update share
  set status = 'submitted', claim_id = (select id from claim), line_number = 2, overhead = 0.7
  where status = 'proposed'
  """

test "the database refuses to add a line to an old claim" {
  with_a_line((_, _) => {
    expect_broken("old_claim_gets_no_more_lines", adding_a_line)
    expect_broken("claim_is_never_changed", "update claim set line_count = 2")
    expect_broken(
      "share_starts_as_a_proposal",
      """
        insert into share
          (expense_id, grant_id, budget_line_id, amount, status, claim_id, line_number, overhead)
        select 2, 1, 1, 10, 'submitted', id, 2, 0.7 from claim
        """,
    )
  })
}

test "the database refuses a claim that leaves room for a later line" {
  with_a_share(_ => {
    expect_broken("new_claim_has_all_its_lines", claiming(line_count: "2"))
    expect_broken("new_claim_has_all_its_lines", claiming(line_count: "2", line_number: "2"))
    expect_broken("old_claim_gets_no_more_lines", claiming(line_number: "0"))
    expect_broken(
      "new_claim_has_all_its_lines",
      "insert into claim (grant_id, number, line_count, submitted_by) values (1, 1, 0, 1)",
    )
    expect_allowed(claiming())
  })
}

test "the database refuses a claim that's dated before its grant's last one" {
  with_a_line((_, _) => {
    expect_broken(
      "claims_are_dated_in_order",
      """
        with made as (
          insert into claim (grant_id, number, line_count, submitted_by, submitted_at)
          values (1, 2, 1, 1, '2027-02-28') returning id)
        update share
        set status = 'submitted', claim_id = (select id from made), line_number = 1, overhead = 0.7
        where status = 'proposed'
        """,
    )
  })
}

const first_release_steps = 23

// Its one claim was made at 5%, before the rate was amended.
const first_release_books: Sql = """
  insert into donor (name) values ('North');
  insert into donor_grant (donor_id, name, starts_on, ends_on, locations, overhead_percent)
  values (1, 'Year', '2027-01-01', '2027-12-31', array['azraq'], 7);
  insert into budget_line (grant_id, category, budget) values (1, 'water', 100);
  insert into expense (spent_on, location, category, amount, description, entered_by)
  values ('2027-02-15', 'azraq', 'water', 70, 'Trucking', 1);
  insert into claim (grant_id, number, submitted_by) values (1, 1, 1);
  insert into share
    (expense_id, grant_id, budget_line_id, amount, status, claim_id, line_number, overhead)
  values (1, 1, 1, 60, 'submitted', 1, 1, 3), (1, 1, 1, 10, 'proposed', null, null, null)
  """

test "a claim from the first release takes no more lines, and can still be decided" {
  with_upgraded_server(first_release_steps, first_release_books, () => {
    expect_broken("old_claim_gets_no_more_lines", adding_a_line)
    expect add_person("finance").post("/grants/1/claims", `{}`).int_at("number") == 2
    expect office.account_of_donor(1, "North").disallow(1, 1).json_at("overhead_reversed")
      == "3.000"
  })
}

test "an expense from the first release has no voucher" {
  with_upgraded_server(first_release_steps, first_release_books, () => {
    expect add_person("finance").get("/expenses/1").json_at("voucher") == "null"
  })
}

test "an expense from the first release has nothing refunded" {
  with_upgraded_server(first_release_steps, first_release_books, () => {
    expect add_person("finance").get("/expenses/1").json_at("refunded") == "0.000"
  })
}

const a_large_old_claim: Sql = """
  {first_release_books};
  insert into expense (spent_on, location, category, amount, description, entered_by)
  select '2027-02-15', 'azraq', 'water', 0.001, 'Trucking', 1 from generate_series(1, 20000);
  insert into share
    (expense_id, grant_id, budget_line_id, amount, status, claim_id, line_number, overhead)
  select id, 1, 1, amount, 'submitted', 1, id, 0 from expense where id > 1;
  analyze expense, share
  """

test "a stored claim of over 20,000 lines can still be read and decided" {
  set_time_limit(5m)
  with_upgraded_server(first_release_steps, a_large_old_claim, () => {
    north = office.account_of_donor(1, "North")
    expect north.client.get("/claims/1/lines").int_at("items.0.number") == 1
    expect north.accept(1, 20_001).status() == 200 and north.disallow(1, 20_001).status() == 200

    listed = north.client.get("/claims")
    expect listed.int_at("items.0.lines") == 20_001 and listed.json_at("items.0.due") == "82.999"
  })
}

fn changing_the_line(columns: Sql) -> Sql { "update share set {columns} where line_number = 1" }

// Disallows the whole line and adds a credit, as another program might. Account 5 is North's.
fn disallowing(
  number: Sql = "1",
  credit: Sql = "60, 4.2, 'No receipt'",
  made_by: Sql = "5",
) -> Sql {
  """
    with changed as (
      update share
      set status = 'disallowed', cost_disallowed = 60, overhead_reversed = 4.2, reason = 'No receipt'
      where line_number = 1)
    insert into credit select id, {number}, 1, 'disallowed', {credit}, {made_by}, now() from claim
    """
}

test "the database keeps a line's totals equal to its credits, and never alters one" {
  with_a_line((team, made) => {
    expect team.north.accept(made, 1).status() == 200
    wrong: List<Sql> = ["60, 4.199, 'No receipt'", "60, 4.2, 'VAT'"]
    for credit in wrong {
      expect_broken("line_adds_up_its_credits", disallowing(credit: credit))
    }

    expect_broken(
      "line_adds_up_its_credits",
      changing_the_line(
        "status = 'disallowed', cost_disallowed = 60, overhead_reversed = 4.2, reason = 'VAT'"
      ),
    )
    expect_broken(
      "credit_is_taken_off_its_line",
      "insert into credit select id, 1, 1, 'disallowed', 60, 4.2, 'VAT', 5, now() from claim",
    )
    expect_broken("credit_follows_the_last_one", disallowing(number: "2"))

    expect_allowed(disallowing())
    expect_broken("credit_is_never_changed", "update credit set reason = 'A small matter'")
    expect_broken("credit_is_never_deleted", "delete from credit")
  })
}

test "the database holds the rest of a partly disallowed line to its rules" {
  with_a_share(team => {
    expect team.north.disallow(team.make_claim(1), 1, 20).status() == 200
    expect_broken("live_cost_fits_its_net_expense", "update expense set amount = 39.999")
    expect_broken("live_cost_fits_its_budget_line", "update budget_line set budget = 39.999")
    expect_broken("live_cost_is_eligible", "update donor_grant set ends_on = '2027-02-14'")
    expect_broken("void_expense_has_no_live_cost", "update expense set voided_by = 1")
    expect_broken(
      "disallowed_cost_goes_elsewhere",
      """
        insert into share (expense_id, grant_id, budget_line_id, amount, status)
        values (1, 1, 1, 1, 'proposed')
        """,
    )

    expect_broken("crediting_reverses_overhead", changing_the_line("overhead_reversed = 1.399"))
    expect_broken(
      "credits_fit_their_line",
      changing_the_line("cost_withdrawn = 40.001, overhead_reversed = 4.2"),
    )
    expect_broken(
      "line_adds_up_its_credits",
      changing_the_line("cost_disallowed = 10, overhead_reversed = 0.7"),
    )
    expect_broken(
      "credit_follows_the_last_one",
      """
        with changed as (update share set cost_withdrawn = 10, overhead_reversed = 2.1)
        insert into credit select id, 2, 1, 'withdrawn', 10, 0.7, 'Twice', 3, '2027-01-01' from claim
        """,
    )
  })
}

test "the database takes a withdrawal only in finance's name, and won't revive the line" {
  with_a_share(team => {
    made = team.make_claim(1)
    expect_broken(
      "credit_has_the_right_author",
      """
        with changed as (update share set cost_withdrawn = 10, overhead_reversed = 0.7)
        insert into credit select id, 1, 1, 'withdrawn', 10, 0.7, 'Twice', 5, now() from claim
        """,
    )

    expect team.withdraw(made, 1).status() == 200
    expect_broken(
      "line_adds_up_its_credits",
      changing_the_line("status = 'submitted', cost_withdrawn = 0, overhead_reversed = 0"),
    )
  })
}

test "the database refuses to take back or to alter a decision" {
  with_a_line((team, made) => {
    expect team.north.accept(made, 1).status() == 200
    expect_broken(
      "line_keeps_its_decision",
      changing_the_line("status = 'submitted', decided_by = null, decided_at = null"),
    )
    expect_broken("line_keeps_its_decision", changing_the_line("decided_at = '2027-01-01'"))

    expect team.north.disallow(made, 1).status() == 200
    expect_broken("line_adds_up_its_credits", changing_the_line("reason = 'A small matter'"))

    _ = office.account_of_donor(team.north.id, "Account 6")
    expect_broken("line_keeps_its_decision", changing_the_line("decided_by = 6"))
  })
}

// Account 3 is finance's, 5 is North's and 6 is South's.
test "the database takes a decision only in the name of the grant's own donor" {
  with_a_line((_, _) => {
    _ = new_donor("South")
    accepted: Sql = "status = 'accepted', decided_at = now()"
    expect_broken("line_records_its_decision", changing_the_line(accepted))
    expect_broken("only_its_donor_decides_a_line", changing_the_line("{accepted}, decided_by = 3"))
    expect_broken("only_its_donor_decides_a_line", changing_the_line("{accepted}, decided_by = 6"))
    expect_allowed(changing_the_line("{accepted}, decided_by = 5"))

    disallowed: Sql =
      "status = 'disallowed', cost_disallowed = amount, overhead_reversed = overhead"
    expect_broken("line_records_its_decision", changing_the_line(disallowed))
    expect_broken("credit_has_the_right_author", disallowing(made_by: "3"))
    expect_broken("credit_has_the_right_author", disallowing(made_by: "6"))
    expect_allowed(disallowing())
  })
}

test "the database refuses to delete a claim, or to take a line off it" {
  with_a_line((_, _) => {
    expect send("delete from claim") fails e and e.cause is :foreign_key(_)
    expect_broken("claim_is_never_deleted", "with lines as (delete from share) delete from claim")

    // server/db_rules refuses to truncate a table that a rule reads, with this code.
    expect send("truncate claim, share, credit") fails e and "{e.code}" == "55000"
    expect_broken(
      "line_is_never_rewritten",
      changing_the_line(
        "status = 'proposed', claim_id = null, line_number = null, overhead = null"
      ),
    )
  })
}

test "the database refuses to rewrite a claim by way of its expense or its grant" {
  with_a_line((team, made) => {
    // A disallowed line needn't be eligible, so no other rule is in the way.
    expect team.north.disallow(made, 1).status() == 200
    edits: List<Sql> = [
      "spent_on = '2027-02-16'",
      "location = 'zaatari'",
      "category = 'food'",
      "description = 'A well'",
    ]
    for change in edits {
      expect_broken("claimed_expense_is_never_edited", "update expense set {change} where id = 1")
    }

    _ = new_donor("South")
    expect_broken("grant_keeps_its_donor", "update donor_grant set donor_id = 2")
  })
}

test "the database refuses to claim a rejected cost from the same grant in one step" {
  with_a_line((team, made) => {
    expect team.north.disallow(made, 1).status() == 200
    expect_broken(
      "disallowed_cost_is_not_claimed_again",
      """
        do $$ begin
          insert into claim (id, grant_id, number, line_count, submitted_by) values (2, 1, 2, 1, 1);
          insert into share (expense_id, grant_id, budget_line_id, amount, status)
          values (1, 1, 1, 60, 'proposed');
          update share set status = 'submitted', claim_id = 2, line_number = 1, overhead = 4.2
          where expense_id = 1 and status = 'proposed';
        end $$
        """,
    )
  })
}

fn entering(voucher: Sql, key: Sql, has_old_key: Sql = "false") -> Sql {
  """
    insert into expense
      (spent_on, location, category, amount, description, voucher, voucher_key, has_old_key,
        entered_by)
    values ('2027-02-15', 'azraq', 'water', 60, 'Trucking', {voucher}, {key}, {has_old_key}, 1)
    """
}

test "the database refuses a second expense with a voucher, until the first is void" {
  with_office(_ => {
    expect_allowed(entering("'PV-17'", "'pv-17'"))
    expect_duplicate("one_expense_per_voucher", entering("'pv-17'", "'pv-17'"))
    expect_broken("voucher_has_a_key", entering("'PV-17'", "null"))

    expect_allowed("update expense set voided_by = 1")
    expect_allowed(entering("'pv-17'", "'pv-17'"))
    expect_duplicate("one_expense_per_voucher", "update expense set voided_by = null")
  })
}

test "the database keeps a voucher's cost from the grant that disallowed it" {
  with_office(team => {
    _ = team.add_grant(Terms { name: "Year" })
    _ = team.enter(Receipt { amount: 60, voucher: "PV-17" })
    expect team.north.disallow(team.make_claim(1), 1).status() == 200
    expect team.finance.post("/expenses/1/void", "").status() == 200
    expect_allowed(entering("'pv-17'", "'pv-17'"))

    expect_broken(
      "disallowed_voucher_goes_elsewhere",
      """
        insert into share (expense_id, grant_id, budget_line_id, amount, status)
        values (2, 1, 1, 60, 'proposed')
        """,
    )
    expect_broken(
      "disallowed_voucher_goes_elsewhere",
      """
        do $$ begin
          insert into claim (id, grant_id, number, line_count, submitted_by) values (2, 1, 2, 1, 1);
          insert into share (expense_id, grant_id, budget_line_id, amount, status)
          values (2, 1, 1, 60, 'proposed');
          update share set status = 'submitted', claim_id = 2, line_number = 1, overhead = 4.2
          where expense_id = 2;
        end $$
        """,
    )
    expect_broken(
      "expense_keeps_its_voucher",
      "update expense set voucher = null, voucher_key = null where id = 1",
    )

    // Expense 2 is proposed to a second grant, and expense 3 to the first.
    _ = (team.add_grant(Terms { name: "Next" }), team.propose_again(2), team.spend(5))
    expect_broken(
      "share_keeps_its_expense_and_grant",
      "update share set grant_id = 1, budget_line_id = 1 where expense_id = 2",
    )
    expect team.divide(2, []).status() == 200
    expect_broken(
      "share_keeps_its_expense_and_grant",
      "update share set expense_id = 2 where expense_id = 3",
    )
  })
}

test "the database holds a new entry to the vouchers that have old keys" {
  with_old_vouchers(old_twins, team => {
    expect_broken(
      "new_voucher_has_no_old_key",
      entering("'PV-9'", "'pv-9'", has_old_key: "default"),
    )
    expect_broken("old_key_is_remade_once", "update expense set remade_key = null")
    expect_broken("old_key_is_remade_once", "update expense set has_old_key = false where id = 2")

    expect team.void(1).status() == 200
    expect_broken("old_voucher_is_taken_until_void", entering("'PV-17'", "'pv-17'"))

    expect team.north.disallow(team.make_claim(1), 1).status() == 200
    expect team.void(2).status() == 200
    expect_allowed(entering("'PV-17'", "'pv-17'"))
    expect_broken(
      "old_voucher_is_taken_until_void",
      "update expense set voided_by = null where id = 2",
    )
    expect_broken(
      "disallowed_old_voucher_goes_elsewhere",
      """
        insert into share (expense_id, grant_id, budget_line_id, amount, status)
        select max(id), 1, 1, 60, 'proposed' from expense
        """,
    )
  })
}

// The database's own rules, tried with statements that no route sends.
import sql
import server/db { Db }
import server/scenarios
import server/test_db
import ./office { Office, Terms, water, with_office }

with scenarios

// Expects the database to refuse a statement because of the named constraint or rule.
fn expect_broken(rule: Str, statement: Sql) {
  with db.Pool = db.new_pool(), Db = test_db.of_scene() {
    expect db.execute(db.unchecked<sql.Statement>(statement)) fails e
      and (e.cause == :constraint(rule) or "{e}".contains(rule))
  }
}

fn with_a_share(scene: fn(Office)) {
  with_office(team => {
    _ = team.add_grant(Terms { name: "Year", budget: water(100) })
    _ = team.spend(60)
    scene(team)
  })
}

test "the database refuses shares that pass their expense or their budget line" {
  with_a_share(_ => {
    expect_broken("expense_is_claimed_once", "update share set amount = 60.001")
    expect_broken("expense_is_claimed_once", "update expense set amount = 59.999")
    expect_broken("void_expense_is_not_claimed", "update expense set voided_by = 1")
    expect_broken("budget_line_is_not_overspent", "update budget_line set budget = 59.999")
  })
}

test "the database refuses a share that its grant excludes" {
  with_a_share(_ => {
    expect_broken("share_is_eligible", "update expense set spent_on = '2026-12-31'")
    expect_broken("share_is_eligible", "update donor_grant set ends_on = '2027-02-14'")
    expect_broken("share_is_eligible", "update expense set location = 'irbid'")
    expect_broken("share_is_eligible", "update budget_line set category = 'food'")
  })
}

test "the database refuses to rewrite a claim, or to skip a number" {
  with_a_share(team => {
    expect team.submit(1).status() == 201
    expect_broken("line_is_never_rewritten", "update share set amount = 59")
    expect_broken("line_is_never_rewritten", "update share set overhead = 5")
    expect_broken("line_is_never_deleted", "delete from share")
    expect_broken("claim_is_never_changed", "update claim set number = 2")
    expect_broken(
      "claim_numbers_have_no_gap",
      "insert into claim (grant_id, number, submitted_by) values (1, 3, 1)",
    )
  })
}

test "the database refuses to keep a disallowed line's overhead, or to revive the line" {
  with_a_share(team => {
    expect team.submit(1).status() == 201
    expect_broken("disallowing_reverses_overhead", "update share set status = 'disallowed'")
    expect team.north.disallow(1, 1).status() == 200
    expect_broken(
      "disallowed_line_is_final",
      "update share set status = 'accepted', overhead_reversed = 0",
    )
  })
}

test "the database refuses to propose a cost to the grant that disallowed it" {
  with_a_share(team => {
    expect team.submit(1).status() == 201 and team.north.disallow(1, 1).status() == 200
    expect_broken(
      "rejected_cost_goes_elsewhere",
      """
        insert into share (expense_id, grant_id, budget_line_id, amount, status)
        values (1, 1, 1, 1, 'proposed')
        """,
    )
  })
}

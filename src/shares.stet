// A share is the part of an expense that's charged to one budget line. It starts as a proposal, and
// holds its money in that line from then on, apart from what's credited.
import format
import json { Json }
import sql { Row }
import server/db { Tx }
import server/row
import server/row_ids { Id }
import ./access { Books, Shares }
import ./balances
import ./division { Part }
import ./eligibility { Source, may_pay }
import ./expenses { Expense }
import ./money { Amount, Price }
import ./vouchers

pub type Status = proposed | submitted | accepted | disallowed | withdrawn
pub Status is Json
pub Status is Row

// Why a share was last disallowed. This is a record of its own so that a missing reason is null,
// while a proposal's `claim_id` is left out.
pub data ShownReason is Row { reason: Text? }
pub ShownReason is Json { writes_null = true }

pub data Share is Json, Row {
  id: Id<Shares>,
  grant_id: Int,
  budget_line_id: Int,
  amount: Price,
  cost_disallowed: Amount,
  cost_withdrawn: Amount,
  status: Status,
  claim_id: Int?,
  line_number: Int?,
  reason: format.Flat<ShownReason>,
}

pub fn of_expense(edit tx: Tx, books: Books, expense: Expense) -> List<Share> {
  tx.all<Share>("select * from {books.shares()} where expense_id = {expense.id} order by id")
}

// Every budget line, as this expense finds it. A grant that has disallowed any expense with the
// same voucher counts as having disallowed this one.
pub fn sources(books: Books, expense: Expense) -> sql.Rows<Source> {
  """
    select line.id as budget_line_id, line.grant_id, donor_grant.starts_on, donor_grant.ends_on,
      donor_grant.locations, line.category, line.unspent as room,
      line.grant_id in (
        select share.grant_id
        from {books.expenses()}
        join {books.expenses()} other on other.id = expense.id or {vouchers.is_shared_with_other}
        join {books.shares()} on share.expense_id = other.id
        where expense.id = {expense.id} and share.cost_disallowed > 0) as has_disallowed
    from {balances.of_budget_lines(books)} line
    join {books.grants()} on donor_grant.id = line.grant_id
    """
}

// Proposes where `wanted` more of the expense should go, as far as any grant can take it.
pub fn propose(edit tx: Tx, books: Books, expense: Expense, wanted: Amount) {
  // The division tests each line itself. This only saves adding up those that can't be of use.
  likely = tx.all<Source>("""
    select * from {sources(books, expense)} source
    where category = {expense.category} and ends_on >= {expense.spent_on}
    """)
  save(edit tx, books, expense, division.propose(expense.cost(), wanted, likely))
}

// Offers the `amount` of a line that has just been disallowed to the other grants. Any more of the
// expense that was waiting to be claimed from the same grant goes with it. Its other proposals stay
// as they are.
pub fn offer_elsewhere(
  edit tx: Tx,
  books: Books,
  expense: Expense,
  claim_id: Int,
  line: Int,
  amount: Price,
) {
  rejected = row.required(
    tx.one<Share>(
      "select * from {books.shares()} where claim_id = {claim_id} and line_number = {line}"
    )
  )
  waiting = tx.execute_all<Amount>("""
    delete from {books.shares()}
    where expense_id = {expense.id} and grant_id = {rejected.grant_id} and status = 'proposed'
    returning amount
    """)
  propose(edit tx, books, expense, amount + waiting.sum())
}

// Returns how much of the expense is then free to propose, which is all that isn't claimed.
pub fn drop_proposals(edit tx: Tx, books: Books, expense: Expense) -> Amount {
  tx.execute("delete from {books.shares()} where expense_id = {expense.id} and status = 'proposed'")
  balances.of_expense(edit tx, books, expense).unfunded
}

// Adds to what the expense already has proposed.
pub fn save(edit tx: Tx, books: Books, expense: Expense, parts: [Part]) {
  // So a route can't save a share that its grant excludes, or that its line has no room for. That
  // the shares don't add up to too much is left to the caller, and to the database.
  proved require every part in parts {
    may_pay(part.source, expense.cost()) and part.amount <= part.source.room
  }

  for part in parts {
    tx.execute("""
      insert into {books.shares()} (expense_id, grant_id, budget_line_id, amount, status)
      values ({expense.id}, {part.source.grant_id}, {part.source.budget_line_id}, {part.amount},
        'proposed')
      on conflict (expense_id, budget_line_id) where status = 'proposed'
      do update set amount = share.amount + excluded.amount
      """)
  }
}

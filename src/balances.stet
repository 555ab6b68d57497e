// How much of each budget line and each expense is proposed or claimed. These are added up from the
// shares whenever they're read, so there's no stored total to go stale.
import format
import json { Json }
import sql { Row }
import server/db { Tx }
import server/row
import server/row_ids { Id }
import ./access { Books, BudgetLines }
import ./expenses { Expense }
import ./money { Amount }

pub data LineBalance is Json, Row {
  id: Id<BudgetLines>,
  grant_id: Int,
  category: Text,
  budget: Amount,
  claimed: Amount,
  proposed: Amount,
  unspent: Amount,
}

pub fn of_budget_lines(books: Books) -> sql.Rows<LineBalance> {
  """
    select budget_line.*, claimed, proposed, budget - claimed - proposed as unspent
    from {books.budget_lines()}, lateral (
      select {totals} from {books.shares()} where share.budget_line_id = budget_line.id) totals
    """
}

pub fn of_grant(edit tx: Tx, books: Books, grant_id: Int) -> List<LineBalance> {
  tx.all<LineBalance>(
    "select * from {of_budget_lines(books)} line where grant_id = {grant_id} order by category"
  )
}

pub data ExpenseBalance is Json, Row {
  expense: format.Flat<Expense>,
  claimed: Amount,
  proposed: Amount,
  unfunded: Amount,
}

pub fn of_expenses(books: Books) -> sql.Rows<ExpenseBalance> {
  """
    select expense.*, claimed, proposed,
      case when voided_by is null then amount - claimed - proposed else 0 end as unfunded
    from {books.expenses()}, lateral (
      select {totals} from {books.shares()} where share.expense_id = expense.id) totals
    """
}

pub fn of_expense(edit tx: Tx, books: Books, expense: Expense) -> ExpenseBalance {
  row.required(tx.find<ExpenseBalance>(of_expenses(books), expense.id))
}

// Only a line's live cost counts as claimed.
const totals: Sql = """
  coalesce(
    sum(share.amount - cost_disallowed - cost_withdrawn) filter (where status <> 'proposed'),
    0) as claimed,
  coalesce(sum(share.amount) filter (where status = 'proposed'), 0) as proposed
  """

// How much of each budget line and each expense is proposed or claimed. These are added up from the
// shares whenever they're read, so there's no stored total to go stale. Only a line's live cost
// counts as claimed.
import format
import json { Json }
import sql { Row }
import server/db { Tx }
import server/row
import server/row_ids { Id }
import ./access { Books, BudgetLines }
import ./expenses { Expense }
import ./money { Amount }
import ./vouchers

pub data LineBalance is Json, Row {
  id: Id<BudgetLines>,
  grant_id: Int,
  category: Text,
  budget: Amount,
  claimed: Amount,
  proposed: Amount,
  unspent: Amount,
}

// A budget line may have very many shares, so those with credits are found by their own index.
pub fn of_budget_lines(books: Books) -> sql.Rows<LineBalance> {
  """
    select budget_line.*, claimed, proposed, budget - claimed - proposed as unspent
    from {books.budget_lines()}, lateral (
      select {proposed} as proposed, {as_claimed} - (
        select {credited} from {books.shares()}
        where share.budget_line_id = budget_line.id and cost_disallowed + cost_withdrawn > 0
      ) as claimed
      from {books.shares()} where share.budget_line_id = budget_line.id) totals
    """
}

pub fn of_grant(edit tx: Tx, books: Books, grant_id: Int) -> List<LineBalance> {
  tx.all<LineBalance>(
    "select * from {of_budget_lines(books)} line where grant_id = {grant_id} order by category"
  )
}

pub data ExpenseBalance is Json, Row {
  expense: format.Flat<Expense>,
  refunded_before: Amount,  // Of the latest earlier expense with its voucher that has a refund.
  claimed: Amount,
  proposed: Amount,
  unfunded: Amount,
}

pub fn of_expenses(books: Books) -> sql.Rows<ExpenseBalance> {
  """
    select expense.*, claimed, proposed,
      case when voided_by is null then amount - refunded - claimed - proposed else 0 end as unfunded,
      (select coalesce((array_agg(other.refunded order by other.id desc))[1], 0)
        from {books.expenses()} other
        where {vouchers.is_shared_with_other} and other.id < expense.id and other.refunded > 0
      ) as refunded_before
    from {books.expenses()}, lateral (
      select {proposed} as proposed, {as_claimed} - {credited} as claimed
      from {books.shares()} where share.expense_id = expense.id) totals
    """
}

pub fn of_expense(edit tx: Tx, books: Books, expense: Expense) -> ExpenseBalance {
  row.required(tx.find<ExpenseBalance>(of_expenses(books), expense.id))
}

const proposed: Sql = "coalesce(sum(share.amount) filter (where status = 'proposed'), 0)"
const as_claimed: Sql = "coalesce(sum(share.amount) filter (where status <> 'proposed'), 0)"
const credited: Sql = "coalesce(sum(cost_disallowed + cost_withdrawn), 0)"

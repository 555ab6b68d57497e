// What the office has spent.
import error
import format
import json { Json }
import sql { Row }
import time { Date }
import server/db { Page, Tx }
import server/http { Created }
import server/row
import server/row_ids { Id }
import server/verbs { Verbs }
import ./access { Bearer, Books, EnterExpenses, Expenses, May, ReadBooks, VoidExpenses }
import ./balances { ExpenseBalance }
import ./calendar
import ./eligibility { Cost }
import ./fields { Code, NoBody, Paging, Remark }
import ./money { Amount, Price }
import ./shares { Share }
import ./vouchers { Voucher }

pub fn add_routes(edit router: http.Router<Bearer>) {
  router.change("POST /expenses", enter_expense)
  router.read("GET /expenses", list_expenses)
  router.query("GET /expenses/:id", show_expense)
  router.change("POST /expenses/:id/void", void_expense)
}

// This is a record of its own so that a missing voucher is null, while `voided_by` is left out.
pub data ShownVoucher is Row { voucher: Text? }
pub ShownVoucher is Json { writes_null = true }

pub data Expense is Json, Row {
  id: Id<Expenses>,
  spent_on: Date,
  location: Text,
  category: Text,
  amount: Price,  // As it was entered. It cost this less what's refunded.
  refunded: Amount,
  description: Text,
  voucher: format.Flat<ShownVoucher>,
  entered_by: Int,
  voided_by: Int?,
}

pub fn Expense.cost(self) -> Cost {
  claim result.spent_on == @spent_on
    and result.location == @location
    and result.category == @category

  Cost { spent_on: @spent_on, location: @location, category: @category }
}

// Fails with 404 if there's none.
pub fn find(edit tx: Tx, books: Books, id: Int) -> Expense {
  error.found(tx.find<Expense>(books.expenses(), id))
}

pub data ExpenseView is Json { balance: format.Flat<ExpenseBalance>, shares: List<Share> }

pub fn view(edit tx: Tx, books: Books, expense: Expense) -> ExpenseView {
  balance = balances.of_expense(edit tx, books, expense)
  ExpenseView { balance: format.Flat(balance), shares: shares.of_expense(edit tx, books, expense) }
}

fn show_expense(caller: May<ReadBooks>, edit tx: Tx, id: Int) -> ExpenseView {
  view(edit tx, caller.books(), find(edit tx, caller.books(), id))
}

type Backlog = unclaimed | unfunded | rejected
data Filter is http.Query { only: Backlog? = none, proposed_on: Int? = none }

fn list_expenses(caller: May<ReadBooks>, filter: Filter, paging: Paging) -> Page<ExpenseBalance> {
  books = caller.books()
  var rows = balances.of_expenses(books)
  if filter.only is some(backlog) {
    rows = rows.where(match backlog {
      :unclaimed => "proposed + unfunded > 0"
      :unfunded => "unfunded > 0"
      :rejected => """
        proposed + unfunded > 0
          and id in (select share.expense_id from {books.shares()} where share.cost_disallowed > 0)
        """
    })
  }

  if filter.proposed_on is some(grant_id) {
    rows = rows.where("""
      id in (
        select share.expense_id from {books.shares()}
        where share.grant_id = {grant_id} and share.status = 'proposed')
      """)
  }

  db.page<ExpenseBalance>(rows, "id", paging.page())
}

data NewExpense is Json {
  spent_on: Date,
  location: Code,
  category: Code,
  amount: Price,
  description: Remark,
  voucher: Voucher? = none,
}

fn enter_expense(staff: May<EnterExpenses>, edit tx: Tx, new: NewExpense) -> Created<ExpenseView> {
  books = staff.books()
  error.check(new.spent_on <= calendar.today(), "An expense can't be dated after today.")
  voucher_key = new.voucher.map(voucher => vouchers.key(voucher))
  if voucher_key is some(key) { vouchers.check_is_free(edit tx, books, key) }

  expense = row.required(tx.execute_one<Expense>("""
    insert into {books.expenses()}
      (spent_on, location, category, amount, description, voucher, voucher_key, has_old_key,
        entered_by)
    values ({new.spent_on}, {new.location}, {new.category}, {new.amount}, {new.description},
      {new.voucher}, {voucher_key}, false, {staff.account_id})
    returning *
    """))

  shares.propose(edit tx, books, expense, expense.amount)
  Created(view(edit tx, books, expense))
}

// For one that was entered by mistake. It stays in the books, with nothing left to fund.
fn void_expense(caller: May<VoidExpenses>, edit tx: Tx, id: Int, _: NoBody) -> ExpenseView {
  books = caller.books()
  expense = find(edit tx, books, id)
  has_credit = shares.of_expense(edit tx, books, expense)
    .any(share => share.cost_disallowed + share.cost_withdrawn > 0)
  access.check_may_void(caller, expense.entered_by, has_credit, has_refund: expense.refunded > 0)

  if expense.voided_by is not none { fail error.conflict("It's already void.", "already_void") }
  if balances.of_expense(edit tx, books, expense).claimed > 0 {
    fail error.conflict("Some of it is on a claim, and hasn't been credited.", "claimed")
  }

  _ = shares.drop_proposals(edit tx, books, expense)
  tx.must_change("update {books.expenses()} set voided_by = {caller.account_id} where id = {id}")
  view(edit tx, books, expense)
}

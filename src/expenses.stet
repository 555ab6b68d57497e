// What the office has spent.
import error
import json { Json }
import sql { Row }
import time { Date }
import server/db { Page, Tx }
import server/http { Created }
import server/row
import server/row_ids { Id }
import server/verbs { Verbs }
import ./access { Books, EnterExpenses, Expenses, May, ReadBooks }
import ./calendar
import ./fields { Code, Paging, Remark }
import ./money { Price }

pub fn add_routes(edit router: http.Router<Text>) {
  router.change("POST /expenses", enter_expense)
  router.read("GET /expenses", list_expenses)
  router.query("GET /expenses/:id", show_expense)
}

pub data Expense is Json, Row {
  id: Id<Expenses>,
  spent_on: Date,
  location: Text,
  category: Text,
  amount: Price,
  description: Text,
  entered_by: Int,
}

// Fails with 404 if there's none.
pub fn find(edit tx: Tx, books: Books, id: Int) -> Expense {
  error.found(tx.find<Expense>(books.expenses(), id))
}

fn show_expense(caller: May<ReadBooks>, edit tx: Tx, id: Int) -> Expense {
  find(edit tx, caller.books(), id)
}

fn list_expenses(caller: May<ReadBooks>, paging: Paging) -> Page<Expense> {
  db.page<Expense>(caller.books().expenses(), "id", paging.page())
}

data NewExpense is Json {
  spent_on: Date,
  location: Code,
  category: Code,
  amount: Price,
  description: Remark,
}

fn enter_expense(staff: May<EnterExpenses>, edit tx: Tx, new: NewExpense) -> Created<Expense> {
  books = staff.books()
  error.check(new.spent_on <= calendar.today(), "An expense can't be dated after today.")

  Created(row.required(tx.execute_one<Expense>("""
    insert into {books.expenses()} (spent_on, location, category, amount, description, entered_by)
    values ({new.spent_on}, {new.location}, {new.category}, {new.amount}, {new.description},
      {staff.account_id})
    returning *
    """)))
}

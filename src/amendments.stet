// Changes that a donor agrees to, such as a later end or money moved between budget lines.
import error
import json { Json }
import time { Date }
import server/db { Tx }
import server/http
import server/verbs { Verbs }
import ./access { Bearer, Books, ManageMoney, May }
import ./balances
import ./grants { Budget, Grant, GrantView, Locations }
import ./money { Percent }

pub fn add_routes(edit router: http.Router<Bearer>) { router.change("PATCH /grants/:id", amend) }

// What's left out stays as it is, and so do the categories that `budget` doesn't name.
data Amendment {
  starts_on: Date? = none,
  ends_on: Date? = none,
  locations: Locations? = none,
  overhead_percent: Percent? = none,
  budget: Budget? = none,
}

Amendment is Json { null_is_none = false }

fn amend(finance: May<ManageMoney>, edit tx: Tx, id: Int, change: Amendment) -> GrantView {
  books = finance.books()
  grant = grants.find(edit tx, books, id)
  amended = Grant {
    ..grant,
    starts_on: change.starts_on else grant.starts_on,
    ends_on: change.ends_on else grant.ends_on,
    locations: if change.locations is some(places) {
      places.map(place => Text(place))
    } else {
      grant.locations
    },
    overhead_percent: change.overhead_percent else grant.overhead_percent,
  }

  grants.check_dates(amended.starts_on, amended.ends_on)
  check_shares_stay_eligible(edit tx, books, amended)
  tx.save(books.grants(), grant, amended)

  if change.budget is some(budget) {
    check_shares_stay_covered(edit tx, books, grant, budget)
    grants.set_budget(edit tx, books, grant, budget)
  }

  grants.view(edit tx, books, amended)
}

// The database would refuse these two as well, but it wouldn't say what's in the way.
fn check_shares_stay_eligible(edit tx: Tx, books: Books, grant: Grant) {
  excluded = tx.one<Int>("""
    select expense_id from {books.shares()} join {books.expenses()} on expense.id = share.expense_id
    where grant_id = {grant.id} and status not in ('disallowed', 'withdrawn')
      and (spent_on not between {grant.starts_on} and {grant.ends_on}
        or location <> all({grant.locations}))
    order by expense_id limit 1
    """)
  if excluded is some(id) {
    fail error.conflict("Those terms would exclude expense {id}.", "would_exclude")
  }
}

fn check_shares_stay_covered(edit tx: Tx, books: Books, grant: Grant, budget: Budget) {
  for line in balances.of_grant(edit tx, books, grant.id.value) {
    if budget.get(line.category) is some(amount) and amount < line.claimed + line.proposed {
      fail error.conflict("Budget line {line.id.value} is charged more than that.", "over_budget")
    }
  }
}

// What the director looks at: spending that isn't claimed, and money that's about to lapse.
import json { Json }
import sql { Row }
import time { Date }
import server/db { Tx }
import server/http
import server/row
import server/verbs { Verbs }
import ./access { Bearer, May, ReadReports }
import ./balances { LineBalance }
import ./calendar
import ./grants { Grant }
import ./money { Jod }

pub fn add_routes(edit router: http.Router<Bearer>) {
  router.query("GET /reports/unclaimed", report_unclaimed)
  router.query("GET /reports/lapsing", report_lapsing)
}

// Spending that a grant could pay for, once finance claims it.
data Proposed is Json, Row { grant_id: Int, name: Text, ends_on: Date, expenses: Int, amount: Jod }

// Spending that no grant is paying for.
data Unfunded is Json, Row {
  location: Text,
  category: Text,
  oldest: Date,
  expenses: Int,
  amount: Jod,
}

data Unclaimed is Json {
  spent: Jod,
  unclaimed: Jod,
  proposed: List<Proposed>,
  unfunded: List<Unfunded>,
}

fn report_unclaimed(caller: May<ReadReports>, edit tx: Tx) -> Unclaimed {
  books = caller.books()
  spent = row.required(
    tx.one<Jod>(
      "select coalesce(sum(amount - refunded), 0) from {books.expenses()} where voided_by is null"
    )
  )
  proposed = tx.all<Proposed>("""
    select grant_id, name, ends_on, count(*) as expenses, sum(amount) as amount
    from {books.shares()} join {books.grants()} on donor_grant.id = share.grant_id
    where status = 'proposed' group by grant_id, name, ends_on order by ends_on, grant_id
    """)
  unfunded = tx.all<Unfunded>("""
    select location, category, min(spent_on) as oldest, count(*) as expenses,
      sum(unfunded) as amount
    from {balances.of_expenses(books)} expense
    where unfunded > 0 group by location, category order by sum(unfunded) desc, location, category
    """)

  unclaimed = proposed.sum(group => group.amount) + unfunded.sum(group => group.amount)
  Unclaimed { spent, unclaimed, proposed, unfunded }
}

type Days = Int where 0 <= it <= 36_500
data Horizon is http.Query { within_days: Days = 90 }

data LapsingGrant is Json {
  grant_id: Int,
  name: Text,
  ends_on: Date,
  days_left: Int,
  unspent: Jod,
  overhead: Jod,  // What the unspent money would have earned.
  proposed: Jod,
  budget_lines: List<LineBalance>,
}

data Lapsing is Json { today: Date, unspent: Jod, overhead: Jod, grants: List<LapsingGrant> }

fn report_lapsing(caller: May<ReadReports>, edit tx: Tx, horizon: Horizon) -> Lapsing {
  (books, today) = (caller.books(), calendar.today())
  ending = tx.all<Grant>("""
    select * from {books.grants()}
    where ends_on between {today} and {today}::date + {horizon.within_days}::int
    order by ends_on, id
    """)

  with_money_left = ending
    .map(grant => summarize(grant, balances.of_grant(edit tx, books, grant.id.value), today))
    .filter(grant => grant.unspent + grant.proposed > 0)
  Lapsing {
    today,
    unspent: with_money_left.sum(grant => grant.unspent),
    overhead: with_money_left.sum(grant => grant.overhead),
    grants: with_money_left,
  }
}

fn summarize(grant: Grant, take budget_lines: List<LineBalance>, today: Date) -> LapsingGrant {
  LapsingGrant {
    grant_id: grant.id.value,
    name: grant.name,
    ends_on: grant.ends_on,
    days_left: time.days_between(today, grant.ends_on),
    unspent: budget_lines.sum(line => line.unspent),
    overhead: budget_lines.sum(line => money.overhead_on(line.unspent, grant.overhead_percent)),
    proposed: budget_lines.sum(line => line.proposed),
    budget_lines,
  }
}

// Numbered claims, which finance makes out of a grant's proposed shares.
import clock
import error
import format
import json { Json }
import sql { Row }
import time { Date }
import server/db { Page, Tx }
import server/http { Created }
import server/row
import server/row_ids { Id }
import server/verbs { Verbs }
import ./access { Bearer, Books, Claims, DonorsView, Expenses, ManageMoney, May, ReadClaims }
import ./fields { Paging }
import ./grants
import ./money { Jod, Percent, Price }
import ./standing { Standing, Totals }

pub fn add_routes(edit router: http.Router<Bearer>) {
  router.change("POST /grants/:id/claims", submit)
  router.read("GET /claims", list_claims)
  router.read("GET /claims/:id", show_claim)
  router.query("GET /claims/:id/lines", list_lines)
}

data StoredClaim is Json, Row {
  id: Id<Claims>,
  grant_id: Int,
  grant_name: Text,
  number: Int,
  submitted_at: Moment,
  lines: Int,
  undecided_lines: Int,
  totals: format.Flat<Totals>,
}

data Claim is Json { stored: format.Flat<StoredClaim>, due: Jod }

fn with_due(take stored: StoredClaim) -> Claim {
  due = stored.totals.value.due()
  Claim { stored: format.Flat(stored), due }
}

fn with_totals(view: DonorsView) -> sql.Rows<StoredClaim> {
  """
    select claim.*, donor_grant.name as grant_name, totals.*
    from {view.claims()} join {view.grants()} on donor_grant.id = claim.grant_id, lateral (
      select count(*) as lines,
        count(*) filter (where status = 'submitted') as undecided_lines,
        coalesce(sum(amount), 0) as cost,
        coalesce(sum(overhead), 0) as overhead,
        coalesce(sum(cost_disallowed), 0) as cost_disallowed,
        coalesce(sum(cost_withdrawn), 0) as cost_withdrawn,
        coalesce(sum(overhead_reversed), 0) as overhead_reversed
      from {view.lines()} where share.claim_id = claim.id) totals
    """
}

data Filter is http.Query { grant_id: Int? = none }

fn list_claims(caller: May<ReadClaims>, filter: Filter, paging: Paging) -> Page<Claim> {
  var rows = with_totals(caller.donors_view())
  if filter.grant_id is some(grant_id) { rows = rows.where("grant_id = {grant_id}") }
  page = db.page<StoredClaim>(rows, "submitted_at, grant_id, number", paging.page())
  Page { items: page.items.map(stored => with_due(stored)), next: page.next }
}

fn show_claim(caller: May<ReadClaims>, id: Int) -> Claim {
  with_due(error.found(db.find<StoredClaim>(with_totals(caller.donors_view()), id)))
}

// A share as its donor sees it, which says nothing of who pays for the rest of the expense. It
// goes by its number, because gaps in the shares' ids would count those on other grants.
pub data Line is Row {
  number: Int,
  expense_id: Id<Expenses>,
  spent_on: Date,
  location: Text,
  category: Text,
  description: Text,
  standing: format.Flat<Standing>,
  reason: Text?,
}

pub Line is Json { writes_null = true }

pub fn lines_of(view: DonorsView, claim_id: Int) -> sql.Rows<Line> {
  """
    select share.*, line_number as number, share.amount as cost, spent_on, location, category,
      description
    from {view.lines()} join {view.expenses()} on expense.id = share.expense_id
    where claim_id = {claim_id}
    """
}

fn list_lines(caller: May<ReadClaims>, edit tx: Tx, id: Int, paging: Paging) -> Page<Line> {
  view = caller.donors_view()
  _ = error.found(tx.one<Int>("select id from {view.claims()} where id = {id}"))
  tx.page<Line>(lines_of(view, id), "number", paging.page())
}

// Which of the grant's proposed shares to claim. With neither field, it's all of them.
data Selection { through: Date? = none, expense_ids: List<Int>? = none }
Selection is Json { null_is_none = false }

data Proposed is Row { id: Int, expense_id: Int, amount: Price }

const max_lines = 20_000

// Returns the shares in the order of their spending.
fn selected(edit tx: Tx, books: Books, grant_id: Int, selection: Selection) -> List<Proposed> {
  claim if succeeds { result.size <= max_lines }

  var spending = books.expenses()
  if selection.through is some(day) { spending = spending.where("spent_on <= {day}") }
  if selection.expense_ids is some(ids) { spending = spending.where("id = any({ids})") }

  // The limit comes before the sort, so that a refusal needn't read the whole backlog.
  found = tx.all<Proposed>("""
    select * from (
      select share.*, spent_on from {books.shares()} join {spending} on expense.id = share.expense_id
      where grant_id = {grant_id} and status = 'proposed' limit {max_lines + 1}) waiting
    order by spent_on, expense_id
    """)

  if found.size > max_lines {
    fail error.conflict(
      "A claim may have at most {max_lines} lines. Split it by `through` or `expense_ids`.",
      "too_many_lines",
    )
  }

  if selection.expense_ids is some(ids)
      and not Set.of(found.map(share => share.expense_id)).has_all(Set.of(ids)) {
    fail error.conflict("One of those expenses has nothing to claim here.", "not_proposed")
  }

  if found.is_empty() {
    fail error.conflict("There's nothing to claim.", "nothing_to_claim")
  }

  found
}

// Gaps in a sequence would show a donor when others were sent a claim. A client's JSON numbers keep
// 15 digits exactly.
fn new_claim_id() -> Int { 1 + clock.random_id(999_999_999_999_999) }

fn submit(finance: May<ManageMoney>, edit tx: Tx, id: Int, selection: Selection) -> Created<Claim> {
  books = finance.books()
  grant = grants.find(edit tx, books, id)
  proposed = selected(edit tx, books, id, selection)

  // A sequence would leave a gap whenever a transaction was rolled back.
  number = row.required(
    tx.one<Int>("select coalesce(max(number), 0) + 1 from {books.claims()} where grant_id = {id}")
  )

  // This transaction may have begun before the one that made the last claim.
  last_made = tx.one<Moment>(
    "select submitted_at from {books.claims()} where grant_id = {id} order by 1 desc limit 1"
  )
  claim_id = new_claim_id()
  tx.execute("""
    insert into {books.claims()} (id, grant_id, number, line_count, submitted_by, submitted_at)
    values ({claim_id}, {id}, {number}, {proposed.size}, {finance.account_id},
      greatest(now(), {last_made}))
    """)

  add_lines(edit tx, books, claim_id, proposed, grant.overhead_percent)
  stored = row.required(tx.find<StoredClaim>(with_totals(finance.donors_view()), claim_id))
  Created(with_due(stored))
}

// The database's rules have a cost for each statement, and each row searches its statement's list.
const lines_per_statement = 200

fn add_lines(edit tx: Tx, books: Books, claim_id: Int, proposed: [Proposed], rate: Percent) {
  // Every other write waits for this, so no route may ask it for more than it can do in seconds.
  proved require proposed.size <= 20_000

  var added = 0
  for batch in proposed.chunks(lines_per_statement) {
    ids = batch.map(share => share.id)
    overheads = batch.map(share => money.overhead_on(share.amount, rate))
    tx.must_change("""
      update {books.shares()}
      set status = 'submitted', claim_id = {claim_id},
        line_number = {added} + array_position({ids}::bigint[], id),
        overhead = ({overheads}::numeric[])[array_position({ids}::bigint[], id)]
      where id = any({ids})
      """)
    added += batch.size
  }
}

// A donor accepts or disallows a claim line by line, and finance withdraws what it shouldn't have
// claimed.
import error
import format
import json { Json }
import server/db { Tx }
import server/http
import server/verbs { Verbs }
import ./access { Bearer, DecideClaims, DonorsView, Job, ManageMoney, May }
import ./claims { Line }
import ./credits { Credit, Kind }
import ./expenses
import ./fields { NoBody, Remark }
import ./money { Price }
import ./shares
import ./standing { Reduction, Refusal, Standing }

pub fn add_routes(edit router: http.Router<Bearer>) {
  router.change("POST /claims/:id/lines/:number/accept", accept)
  router.change("POST /claims/:id/lines/:number/disallow", disallow)
  router.change("POST /claims/:id/lines/:number/withdraw", withdraw)
}

fn accept(donor: May<DecideClaims>, edit tx: Tx, id: Int, number: Int, _: NoBody) -> Line {
  view = donor.donors_view()
  line = find_line(edit tx, view, id, number)
  accepted = line.standing.value.accepted() catch refusal { fail explain(refusal) }
  tx.must_change("""
    update {view.lines()}
    set status = {accepted.status}, decided_by = {donor.account_id}, decided_at = now()
    where claim_id = {id} and line_number = {number}
    """)
  Line { ..line, standing: format.Flat(accepted) }
}

// With no amount, it's about all of the line's live cost.
data Objection { reason: Remark, amount: Price? = none }
Objection is Json { null_is_none = false }

fn disallow(donor: May<DecideClaims>, edit tx: Tx, id: Int, number: Int, why: Objection) -> Line {
  // No cost is disallowed without being offered again, and the offer makes no difference to the
  // reply.
  claim if succeeds {
    shares.offer_elsewhere(claim_id: id, line: number) returned _
  }

  claim if succeeds {
    any credit(_, _, _, _, _, _) returned done { identical(result, done.line) }
  }

  // What's offered is the amount that was disallowed, as a part of that line's own expense.
  claim before credit(_, _, claim_id, line, kind, asked) {
    claim_id == id and line == number and kind == :disallowed and asked == why
  }

  claim before shares.offer_elsewhere(_, _, offered, _, _, amount) {
    any credit(_, _, _, _, _, _) returned done {
      any expenses.find(_, _, wanted) returned found {
        amount == done.cost and wanted == done.line.expense_id.value and identical(offered, found)
      }
    }
  }

  Credited { line, cost } = credit(edit tx, donor, id, number, :disallowed, why)

  // This is the office's business, so none of it goes in the donor's reply.
  books = access.books_for_offer(donor)
  expense = expenses.find(edit tx, books, line.expense_id.value)
  shares.offer_elsewhere(edit tx, books, expense, id, number, cost)
  line
}

fn withdraw(finance: May<ManageMoney>, edit tx: Tx, id: Int, number: Int, why: Objection) -> Line {
  // Finance can't reject a cost in a donor's name, and what it withdraws isn't proposed anywhere.
  claim before credit(_, _, _, _, kind, _) { kind == :withdrawn }
  claim never uses shares.save

  credit(edit tx, finance, id, number, :withdrawn, why).line
}

// A line as it now is, and the cost that was just taken off it.
data Credited { line: Line, cost: Price }

fn credit<J: Job>(
  edit tx: Tx,
  caller: May<J>,
  claim_id: Int,
  number: Int,
  kind: Kind,
  why: Objection,
) -> Credited {
  // The credit that's listed is the one that was asked for, and is what was taken off the line.
  claim before Standing.credited(_, as_kind, amount) { as_kind == kind and amount == why.amount }
  claim before credits.add(_, _, on_claim, listed, _) {
    on_claim == claim_id
      and listed.line == number
      and listed.kind == kind
      and any Standing.credited(_, _, _) returned taken {
        listed.cost == taken.cost and listed.overhead == taken.overhead
      }
  }

  claim if succeeds {
    any credits.add(_, _, _, listed, _) returned _ { listed.cost == result.cost }
  }

  view = caller.donors_view()
  line = find_line(edit tx, view, claim_id, number)
  before = line.standing.value
  taken = before.credited(kind, why.amount) catch refusal { fail explain(refusal) }
  Reduction { cost, overhead, after } = taken

  reason: Text? = if kind == :disallowed { why.reason } else { line.reason }
  tx.must_change("""
    update {view.lines()}
    set status = {after.status}, cost_disallowed = {after.cost_disallowed},
      cost_withdrawn = {after.cost_withdrawn}, overhead_reversed = {after.overhead_reversed},
      reason = {reason}
    where claim_id = {claim_id} and line_number = {number}
    """)

  made = Credit { line: number, kind, cost, overhead, reason: why.reason }
  credits.add(edit tx, view, claim_id, made, caller.account_id)
  Credited { line: Line { ..line, standing: format.Flat(after), reason }, cost }
}

// Another donor's line gets 404, as if it didn't exist.
fn find_line(edit tx: Tx, view: DonorsView, claim_id: Int, number: Int) -> Line {
  error.found(
    tx.one<Line>("select * from {claims.lines_of(view, claim_id)} line where number = {number}")
  )
}

fn explain(refusal: Refusal) -> error.Error {
  match refusal {
    :already_decided => error.conflict("That line has already been decided.", "already_decided")
    :over_line => error.conflict("That's more than is left of the line's cost.", "over_line")
  }
}

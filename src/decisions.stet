// A donor accepts or disallows a claim, line by line.
import error
import format
import json { Json }
import server/db { Tx }
import server/http
import server/verbs { Verbs }
import ./access { Bearer, DecideClaims, May }
import ./claims { Line }
import ./credits { Credit }
import ./expenses
import ./fields { Remark }
import ./shares
import ./standing { Decision }

pub fn add_routes(edit router: http.Router<Bearer>) {
  router.change("POST /claims/:id/lines/:number/accept", accept)
  router.change("POST /claims/:id/lines/:number/disallow", disallow)
}

fn accept(donor: May<DecideClaims>, edit tx: Tx, id: Int, number: Int) -> Line {
  claim before decide(_, _, _, _, decision, _) { decision == :accept }

  decide(edit tx, donor, id, number, :accept, none)
}

data Objection is Json { reason: Remark }

fn disallow(donor: May<DecideClaims>, edit tx: Tx, id: Int, number: Int, why: Objection) -> Line {
  // No cost is disallowed without being offered again, and the offer makes no difference to the
  // reply.
  claim if succeeds {
    shares.offer_elsewhere(claim_id: id, line: number) returned _
  }

  claim if succeeds {
    any decide(_, _, _, _, _, _) returned decided { identical(result, decided) }
  }

  // What's offered is the line that was disallowed, as a part of that line's own expense.
  claim before decide(_, _, claim_id, line, decision, _) {
    claim_id == id and line == number and decision == :disallow
  }

  claim before shares.offer_elsewhere(_, _, offered, _, _) {
    any decide(_, _, _, _, _, _) returned decided {
      any expenses.find(_, _, wanted) returned found {
        wanted == decided.expense_id.value and identical(offered, found)
      }
    }
  }

  line = decide(edit tx, donor, id, number, :disallow, why.reason)

  // This is the office's business, so none of it goes in the donor's reply.
  books = access.books_for_offer(donor)
  expense = expenses.find(edit tx, books, line.expense_id.value)
  shares.offer_elsewhere(edit tx, books, expense, id, number)
  line
}

// Another donor's line gets 404, as if it didn't exist.
fn decide(
  edit tx: Tx,
  donor: May<DecideClaims>,
  claim_id: Int,
  number: Int,
  decision: Decision,
  reason: Text?,
) -> Line {
  view = donor.donors_view()
  line = error.found(
    tx.one<Line>("select * from {claims.lines_of(view, claim_id)} line where number = {number}")
  )
  decided = line.standing.value.after(decision) catch _ {
    fail error.conflict("That line has already been decided.", "already_decided")
  }

  tx.must_change("""
    update {view.lines()}
    set status = {decided.status}, cost_disallowed = {decided.cost_disallowed},
      overhead_reversed = {decided.overhead_reversed},
      reason = {reason}, decided_by = {donor.account_id}, decided_at = now()
    where claim_id = {claim_id} and line_number = {number}
    """)
  if reason is some(why) {
    credit = Credit {
      line: number,
      kind: :disallowed,
      cost: decided.cost,
      overhead: decided.overhead,
      reason: why,
    }

    credits.add(edit tx, view, claim_id, credit, donor.account_id)
  }

  Line { ..line, standing: format.Flat(decided), reason }
}

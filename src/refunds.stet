// Money that a supplier pays back, which lowers what an expense cost.
import error
import json { Json }
import sql { Row }
import time { Date }
import server/db { Tx }
import server/http
import server/verbs { Verbs }
import ./access { Bearer, Books, ManageMoney, May }
import ./balances { ExpenseBalance }
import ./expenses { ExpenseView }
import ./money { Amount, Price }

pub fn add_routes(edit router: http.Router<Bearer>) {
  router.change("POST /expenses/:id/refund", record_refund)
}

data Refund is Json { amount: Price }

fn record_refund(finance: May<ManageMoney>, edit tx: Tx, id: Int, refund: Refund) -> ExpenseView {
  books = finance.books()
  expense = expenses.find(edit tx, books, id)
  balance = balances.of_expense(edit tx, books, expense)
  if refusal(balance, refund.amount) is some(why) { fail explain(why) }

  if refund.amount > balance.unfunded {
    cut_proposals(edit tx, books, id, refund.amount - balance.unfunded)
  }

  tx.must_change(
    "update {books.expenses()} set refunded = refunded + {refund.amount} where id = {id}"
  )
  expenses.view(edit tx, books, expense)
}

type Refusal = already_void | over_cost | claimed

fn refusal(balance: ExpenseBalance, refund: Price) -> Refusal? {
  spec entered = balance.expense.value
  spec refunds = entered.refunded.units + refund.units
  claim (result == :already_void) == (entered.voided_by is not none)
  claim (result == :over_cost) == (entered.voided_by is none and refunds > entered.amount.units)

  // The office never gets back more than it paid, from its supplier and its donors together.
  claim (result is none)
    == (entered.voided_by is none and refunds + balance.claimed.units <= entered.amount.units)

  expense = balance.expense.value
  cost_after = expense.amount - expense.refunded - refund
  if expense.voided_by is not none { return :already_void }
  if cost_after < 0 { return :over_cost }
  if cost_after < balance.claimed { return :claimed }
  none
}

fn explain(why: Refusal) -> error.Error {
  match why {
    :already_void => error.conflict("That expense is void.", "already_void")
    :over_cost => error.conflict("That's more than is left to refund of the expense.", "over_cost")
    :claimed => error.conflict(
      "That would leave more claimed than the expense cost. Withdraw the difference first.",
      "claimed",
    )
  }
}

data Proposal is Row { id: Int, grant_id: Int, ends_on: Date, amount: Price }

// What a refund takes off one proposal.
data Cut { proposal: Proposal, amount: Price }

fn cut_proposals(edit tx: Tx, books: Books, expense_id: Int, wanted: Price) {
  proposals = tx.all<Proposal>("""
    select share.id, grant_id, ends_on, amount
    from {books.shares()} join {books.grants()} on donor_grant.id = share.grant_id
    where expense_id = {expense_id} and status = 'proposed'
    """)

  for cut in cuts(wanted, proposals) {
    id = cut.proposal.id
    if cut.amount == cut.proposal.amount {
      tx.must_change("delete from {books.shares()} where id = {id}")
    } else {
      tx.must_change("update {books.shares()} set amount = amount - {cut.amount} where id = {id}")
    }
  }
}

spec fn total_cut(made: [Cut]) -> Int { made.sum(cut => cut.amount.units) }

spec fn total_proposed(proposals: [Proposal]) -> Int {
  proposals.sum(proposal => proposal.amount.units)
}

spec fn is_removed(proposal: Proposal, made: [Cut]) -> Bool {
  any cut in made { cut.proposal == proposal and cut.amount == proposal.amount }
}

spec fn goes_before(first: Proposal, second: Proposal) -> Bool {
  first.ends_on > second.ends_on
    or (first.ends_on == second.ends_on and first.grant_id > second.grant_id)
}

// Takes `wanted` off the proposals, beginning with the grant that ends last. Of two that end on the
// same day, the newer grant goes first.
fn cuts(wanted: Price, proposals: [Proposal]) -> List<Cut> {
  claim total_cut(result) == min(wanted.units, total_proposed(proposals))
  claim every cut in result {
    proposals.has(cut.proposal) and cut.amount <= cut.proposal.amount
  }

  // Money that would lapse sooner isn't given up while a later grant still has a proposal.
  claim every cut in result {
    every other in proposals {
      if goes_before(other, cut.proposal) { is_removed(other, result) }
    }
  }

  in_order = proposals.sorted_by(proposal => (proposal.ends_on, proposal.grant_id))
  var made = List<Cut>(), left: Amount = wanted
  for at, proposal in reverse in_order {
    invariant total_cut(made) + left.units == wanted.units
    invariant total_cut(made) == min(wanted.units, total_proposed(in_order[at..]))
    invariant every done in in_order[at..] {
      if left > 0 { is_removed(done, made) }
    }

    amount = min(left, proposal.amount)
    if amount > 0 {
      made.push(Cut { proposal, amount })
      left -= amount
    }
  }

  made
}

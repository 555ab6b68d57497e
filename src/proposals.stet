// Finance changes what's proposed for an expense. What has been claimed is left as it is.
import error
import json { Json }
import server/db { Tx }
import server/http
import server/verbs { Verbs }
import ./access { Bearer, ManageMoney, May }
import ./division { Part, Refusal }
import ./eligibility { Source }
import ./expenses { ExpenseView }
import ./fields { NoBody }
import ./money { Price }
import ./shares

pub fn add_routes(edit router: http.Router<Bearer>) {
  router.change("POST /expenses/:id/proposal", propose_again)
  router.change("PUT /expenses/:id/proposal", divide_by_hand)
}

// For when a grant has been added, or money has come free.
fn propose_again(finance: May<ManageMoney>, edit tx: Tx, id: Int, _: NoBody) -> ExpenseView {
  books = finance.books()
  expense = expenses.find(edit tx, books, id)
  unclaimed = shares.drop_proposals(edit tx, books, expense)
  shares.propose(edit tx, books, expense, unclaimed)
  expenses.view(edit tx, books, expense)
}

data ChosenShare { budget_line_id: Int, amount: Price }
data Chosen is Json { shares: List<ChosenShare> }

fn divide_by_hand(finance: May<ManageMoney>, edit tx: Tx, id: Int, chosen: Chosen) -> ExpenseView {
  books = finance.books()
  expense = expenses.find(edit tx, books, id)

  // This comes first, so that the lines have their room back. A refusal rolls it back.
  unclaimed = shares.drop_proposals(edit tx, books, expense)
  parts = chosen.shares.map(share => {
    found = tx.one<Source>("""
      select * from {shares.sources(books, expense)} source
      where budget_line_id = {share.budget_line_id}
      """)
    source = error.check_field("budget_line_id", found, "isn't a budget line")
    Part { source, amount: share.amount }
  })

  if division.refusal(expense.cost(), unclaimed, parts) is some(why) { fail explain(why) }
  shares.save(edit tx, books, expense, parts)
  expenses.view(edit tx, books, expense)
}

fn explain(refusal: Refusal) -> error.Error {
  match refusal {
    :repeated(line) => error.bad_request("Budget line {line} is listed twice.", "repeated")
    :excluded(line, why) => error.conflict("Budget line {line} excludes this cost.", "{why}")
    :over_budget(line) => error.conflict("Budget line {line} hasn't that much left.", "over_budget")
    :over_cost => error.conflict("That's more than is left to claim of the expense.", "over_cost")
  }
}

// The whole server against a plain model of the spec, which shares none of its code.
import server/scenarios { kill, start }
import ./money { Jod }
import ./office { Office, Receipt, Terms, with_office }

with scenarios

// There are few of each, so that grants tie, overlap and run out.
type Fils = Int where 1 <= it <= 400
type Pick = Int where 0 <= it <= 11
type Month = Int where 1 <= it <= 2

data ModelGrant { last_month: Month, covers_irbid: Bool, water: Fils, food: Fils, percent: Pick }
data ModelExpense { month: Month, in_irbid: Bool, is_food: Bool, amount: Fils }

type Action =
  | spend(ModelExpense)
  | submit(grant: Pick)
  | accept(line: Pick)
  | disallow(line: Pick)
  | propose_again(expense: Pick)
  | crash

// Expenses and grants go by their position, and the server's ids are one more.
data ModelShare {
  expense: Int,
  grant: Int,
  amount: Int,
  status: Text = "proposed",
  claim_id: Int = 0,
  line: Int = 0,
}

data Model {
  grants: List<ModelGrant>,
  expenses: List<ModelExpense> = [],
  shares: List<ModelShare> = [],
  claims: Int = 0,
}

fn Model.live(self, test: fn(ModelShare) -> Bool) -> Int {
  @shares.filter(share => share.status != "disallowed" and test(share)).sum(share => share.amount)
}

fn Model.room(self, grant: Int, expense: Int) -> Int {
  (terms, cost) = (@grants[grant], @expenses[expense])
  if cost.month > terms.last_month or (cost.in_irbid and not terms.covers_irbid) { return 0 }
  if @shares.any(s => s.expense == expense and s.grant == grant and s.status == "disallowed") {
    return 0
  }

  used = @live(s => s.grant == grant and @expenses[s.expense].is_food == cost.is_food)
  (if cost.is_food { terms.food } else { terms.water }) - used
}

// Hands out one fils at a time.
fn Model.offer(edit self, expense: Int, amount: Int) {
  for _ in 0..amount {
    open = List.filled_by(@grants.size, i => i).filter(grant => @room(grant, expense) > 0)
    grant = open.min_by(i => (@grants[i].last_month, i)) else return
    at = @shares.find_where(
      s => s.expense == expense and s.grant == grant and s.status == "proposed"
    )
    if at is some(i) {
      @shares[i].amount += 1
    } else {
      @shares.push(ModelShare { expense, grant, amount: 1 })
    }
  }
}

fn Model.pick_line(self, pick: Pick) -> Int? {
  lines = List.filled_by(@shares.size, i => i).filter(i => @shares[i].status != "proposed")
  if lines.is_empty() { none } else { lines[pick % lines.size] }
}

// Takes the action on both, and compares the server's answer.
fn Model.act(edit self, team: Office, action: Action) {
  match action {
    :spend(cost) => {
      receipt = Receipt {
        amount: Jod.units(cost.amount),
        spent_on: "2027-0{cost.month}-28",
        location: if cost.in_irbid { "irbid" } else { "azraq" },
        category: if cost.is_food { "food" } else { "water" },
      }

      expect team.enter(receipt).status() == 201
      @expenses.push(cost)
      @offer(@expenses.size - 1, cost.amount)
    }
    :submit(pick) => @submit(team, pick % @grants.size)
    :accept(pick) => if @pick_line(pick) is some(at) {
      edit share = @shares[at]
      status = team.north.accept(share.claim_id, share.line).status()
      expect status == if share.status == "submitted" { 200 } else { 409 }
      if status == 200 { share.status = "accepted" }
    }
    :disallow(pick) => if @pick_line(pick) is some(at) { @disallow(team, at) }
    :propose_again(pick) => {
      expense = pick % @expenses.size
      expect team.propose_again(expense + 1).status() == 200
      @shares.retain(s => s.expense != expense or s.status != "proposed")
      @offer(expense, @expenses[expense].amount - @live(s => s.expense == expense))
    }
    :crash => {
      kill()
      start([])
    }
  }
}

fn Model.submit(edit self, team: Office, grant: Int) {
  waiting = List
    .filled_by(@shares.size, i => i)
    .filter(i => @shares[i].grant == grant and @shares[i].status == "proposed")
    .sorted_by(i => (@expenses[@shares[i].expense].month, @shares[i].expense))
  expect team.submit(grant + 1).status() == if waiting.is_empty() { 409 } else { 201 }
  if not waiting.is_empty() { @claims += 1 }
  for index, at in waiting {
    @shares[at] = ModelShare {
      ..@shares[at],
      status: "submitted",
      claim_id: @claims,
      line: index + 1,
    }
  }
}

fn Model.disallow(edit self, team: Office, at: Int) {
  ModelShare { expense, grant, amount, status, claim_id, line } = copy @shares[at]
  expect team.north.disallow(claim_id, line).status()
    == if status == "disallowed" { 409 } else { 200 }
  if status == "disallowed" { return }

  @shares[at].status = "disallowed"
  waiting = @live(s => s.expense == expense and s.grant == grant and s.status == "proposed")
  @shares.retain(s => s.expense != expense or s.grant != grant or s.status != "proposed")
  @offer(expense, amount + waiting)
}

fn Model.expect_same_books(self, team: Office) {
  for expense in 0..@expenses.size {
    shares = @shares
      .filter(s => s.expense == expense)
      .map(s => "{Jod.units(s.amount)} {s.status} on {s.grant + 1}")
    expect team.shares(expense + 1) == shares.join(", ")
  }

  for id in 1..=@claims {
    due = @shares
      .filter(s => s.claim_id == id and s.status != "disallowed")
      .sum(s => s.amount + s.amount * @grants[s.grant].percent / 100)
    expect team.director.get("/claims/{id}").json_at("due") == "{Jod.units(due)}"
  }

  unclaimed = @expenses.sum(cost => cost.amount) - @live(s => s.status != "proposed")
  expect team.director.get("/reports/unclaimed").json_at("unclaimed") == "{Jod.units(unclaimed)}"
}

type Actions = List<Action> where it.size <= 16

test "the server agrees with a plain model" (
  terms: [ModelGrant; 3],
  first: [ModelExpense; 2],
  actions: Actions,
) {
  set_time_limit(5m)
  with_office(team => {
    for index, grant in terms {
      _ = team.add_grant(Terms {
        name: "Grant {index}",
        ends_on: "2027-0{grant.last_month}-28",
        locations: if grant.covers_irbid { ["azraq", "irbid"] } else { ["azraq"] },
        overhead_percent: Jod(grant.percent),
        budget: Map.of_pairs([("water", Jod.units(grant.water)), ("food", Jod.units(grant.food))]),
      })
    }

    // Every run starts with lines to decide, which random actions would seldom reach.
    var model = Model { grants: copy terms[..] }
    for cost in first { model.act(team, :spend(cost)) }
    for grant in 0..3 { model.submit(team, grant) }
    for action in actions { model.act(team, action) }
    model.expect_same_books(team)
  })
}

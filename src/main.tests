// The whole server against the plain model in model.tests.
import json
import random { Rng }
import server/scenarios { Reply, kill, move_clock, start }
import ./model {
  Category, Day, Fils, Funder, Model, ModelExpense, ModelGrant, ModelPart, Place, Rate, Refusals,
  positions,
}
import ./model_views { date, typed_voucher }
import ./money { Jod }
import ./office { Donor, Office, Receipt, Terms, new_donor, with_office }

with scenarios

// Chooses one of the grants, expenses or lines that there are by then, counting back from the
// newest.
type Pick = Int where 0 <= it <= 11
type Picks = List<Pick> where it.size <= 2

fn picked(pick: Pick, count: Int) -> Int { count - 1 - pick % count }

type Term = first_day(Day) | last_day(Day) | only_in(Place?) | rate(Rate) | budget(Category, Fils)

data PickedPart { grant: Pick, category: Category, amount: Fils }
type PickedParts = List<PickedPart> where it.size <= 3

type Verdict = accept | disallow(amount: Fils?) | withdraw(amount: Fils?)

type Action =
  | add_grant(ModelGrant)
  | amend(grant: Pick, term: Term)
  | spend(ModelExpense)
  | enter_again(expense: Pick, is_finance: Bool, cost: ModelExpense)
  | propose_again(expense: Pick)
  | divide(expense: Pick, parts: PickedParts)
  | refund(expense: Pick, amount: Fils)
  | void(expense: Pick, is_finance: Bool)
  | submit(grant: Pick, through: Day?, expenses: Picks?)
  | accept(line: Pick)
  | disallow(line: Pick, amount: Fils?)
  | withdraw(line: Pick, amount: Fils?)
  | decide_as_other_donor(line: Pick, accepts: Bool)
  | next_day
  | crash

// The server and the model, side by side. A grant's or an expense's id is one more than its
// position.
data Trial { team: Office, south: Donor, model: Model = Model {}, claim_ids: List<Int> = [] }

fn Trial.donor(self, funder: Funder) -> Donor {
  if funder == :north { @team.north } else { @south }
}

fn expect_answer(reply: Reply, success: Int, refusals: Refusals) -> Text {
  answer = if reply.status() == 409 { "409 {reply.text_at("code")}" } else { "{reply.status()}" }
  if refusals.is_empty() { expect answer == "{success}" } else { expect refusals.has(answer) }
  answer
}

// Takes the action on both, and compares their answers. Returns the server's, if it was asked.
fn Trial.act(edit self, action: Action) -> Text? {
  (grants, expenses) = (@model.grants.size, @model.expenses.size)
  match action {
    :add_grant(grant) =>
      expect_answer(@team.post_grant(@terms(grant)), 201, @model.add_grant(grant))
    :amend(pick, term) => @amend(picked(pick, grants), term)
    :spend(cost) => @spend(cost)
    :enter_again(pick, is_finance, cost) => @enter_again(pick, is_finance, cost)
    :propose_again(pick) => {
      expense = picked(pick, expenses)
      expect_answer(@team.propose_again(expense + 1), 200, @model.propose_again(expense))
    }
    :divide(pick, parts) => @divide(
      picked(pick, expenses),
      parts.map(part => {
        ModelPart {
          grant: picked(part.grant, grants),
          category: part.category,
          amount: part.amount,
        }
      }),
    )
    :refund(pick, amount) => {
      expense = picked(pick, expenses)
      reply = @team.refund(expense + 1, Jod.units(amount))
      expect_answer(reply, 200, @model.refund(expense, amount))
    }
    :void(pick, is_finance) => @void(picked(pick, expenses), is_finance)
    :submit(pick, through, chosen) => {
      @submit(picked(pick, grants), through, chosen.map(all => all.map(p => picked(p, expenses))))
    }
    :accept(pick) => @decide(pick, :accept, is_own: true)
    :disallow(pick, amount) => @decide(pick, :disallow(amount), is_own: true)
    :withdraw(pick, amount) => @decide(pick, :withdraw(amount), is_own: true)
    :decide_as_other_donor(pick, accepts) =>
      @decide(pick, if accepts { :accept } else { :disallow(none) }, is_own: false)
    :next_day => {
      move_clock(24h)
      @model.today += 1
      none
    }
    :crash => {
      kill()
      start([])
      none
    }
  }
}

fn Trial.terms(self, grant: ModelGrant) -> Terms {
  lines = Category.all.filter_map(kind => (Text(kind.name), Jod.units(try grant.budget(kind))))
  Terms {
    name: "Grant {@model.grants.size + 1}",
    donor_id: @donor(grant.donor).id,
    starts_on: date(grant.first_day),
    ends_on: date(grant.last_day),
    locations: Place.all.filter(place => grant.has_place(place)).map(place => Text(place.name)),
    overhead_percent: Jod.units(10 * grant.rate),
    budget: Map.of_pairs(lines),
  }
}

fn Trial.amend(edit self, grant: Int, term: Term) -> Text {
  was = @model.grants[grant]
  amended = match term {
    :first_day(first_day) => ModelGrant { ..was, first_day }
    :last_day(last_day) => ModelGrant { ..was, last_day }
    :only_in(only_in) => ModelGrant { ..was, only_in }
    :rate(rate) => ModelGrant { ..was, rate }
    :budget(:water, water) => ModelGrant { ..was, water }
    :budget(:food, food) => ModelGrant { ..was, food }
  }

  // Only the one term is sent, so the server has to keep the others.
  terms = @terms(amended)
  body = match term {
    :first_day(_) => json.object().put("starts_on", terms.starts_on)
    :last_day(_) => json.object().put("ends_on", terms.ends_on)
    :only_in(_) => json.object().put("locations", terms.locations)
    :rate(_) => json.object().put("overhead_percent", terms.overhead_percent)
    :budget(kind, fils) =>
      json.object().object("budget", json.object().put(kind.name, Jod.units(fils)))
  }

  reply = @team.finance.patch("/grants/{grant + 1}", body.finish())
  expect_answer(reply, 200, @model.amend(grant, amended))
}

fn Trial.spend(edit self, cost: ModelExpense) -> Text {
  receipt = Receipt {
    amount: Jod.units(cost.amount),
    spent_on: date(cost.day),
    location: cost.place.name,
    category: cost.category.name,
    voucher: cost.voucher.map(number => typed_voucher(number, @model.expenses.size)),
  }

  expect_answer(@team.enter(receipt), 201, @model.spend(cost))
}

fn Trial.void(edit self, expense: Int, is_finance: Bool) -> Text {
  caller = if is_finance { @team.finance } else { @team.program }
  reply = caller.post("/expenses/{expense + 1}/void", "")
  expect_answer(reply, 200, @model.void(expense, is_finance))
}

// Picks an expense that has a voucher, has its lines disallowed, voids it, and enters `cost` under
// its voucher. Finance then tries to hand it to each grant that refused. Single actions would
// seldom do all of that.
fn Trial.enter_again(edit self, pick: Pick, is_finance: Bool, cost: ModelExpense) -> Text? {
  vouched = positions(@model.expenses.size).filter(i => @model.expenses[i].voucher is not none)
  if vouched.is_empty() { return none }
  expense = vouched[picked(pick, vouched.size)]
  while @model.shares.find_where(s => s.expense == expense and s.stage is :submitted | :accepted)
      is some(at) {
    _ = @decide_on(at, :disallow(none), is_own: true)
  }

  if @void(expense, is_finance) == "403" { return "403" }
  var answer = @spend(ModelExpense { ..cost, voucher: @model.expenses[expense].voucher })
  if answer != "201" { return answer }
  for line in @model.shares.filter(s => s.expense == expense) {
    part = ModelPart { grant: line.grant, category: cost.category, amount: 1 }
    answer = @divide(@model.expenses.size - 1, [part])
  }

  answer
}

fn Trial.divide(edit self, expense: Int, chosen: [ModelPart]) -> Text {
  var parts = List<ModelPart>(), sent = List<(Int, Jod)>()
  for part in chosen {
    has_food = @model.grants[part.grant].food is not none
    category: Category = if has_food { part.category } else { :water }
    parts.push(ModelPart { ..part, category })

    at = if has_food { Int(category) } else { 0 }
    line_id = @team.finance.get("/grants/{part.grant + 1}").int_at("budget_lines.{at}.id")
    sent.push((line_id, Jod.units(part.amount)))
  }

  expect_answer(@team.divide(expense + 1, sent), 200, @model.divide(expense, parts))
}

data Selected is json.Json { through: Text?, expense_ids: List<Int>? }

fn Trial.submit(edit self, grant: Int, through: Day?, chosen: List<Int>?) -> Text {
  expense_ids = chosen.map(expenses => expenses.map(expense => expense + 1))
  reply = @team.submit(grant + 1, json.encode(Selected {
    through: through.map(day => date(day)),
    expense_ids,
  }))

  if reply.status() == 201 { @claim_ids.push(reply.int_at("id")) }
  expect_answer(reply, 201, @model.submit(grant, through, chosen))
}

fn Trial.decide(edit self, pick: Pick, verdict: Verdict, is_own: Bool) -> Text? {
  lines = positions(@model.shares.size).filter(i => @model.shares[i].on_claim is not none)
  if lines.is_empty() { return none }
  @decide_on(lines[picked(pick, lines.size)], verdict, is_own)
}

// `at` is the line's position among the shares.
fn Trial.decide_on(edit self, at: Int, verdict: Verdict, is_own: Bool) -> Text {
  share = @model.shares[at]
  id = @claim_ids[share.on_claim else panic("that share is a line")]
  by: Funder = if (@model.grants[share.grant].donor == :north) == is_own { :north } else { :south }
  reason = "Reason {share.credits.size + 1}"
  match verdict {
    :accept => expect_answer(@donor(by).accept(id, share.line), 200, @model.accept(by, at))
    :disallow(amount) => {
      reply = @donor(by).disallow(id, share.line, amount.map(fils => Jod.units(fils)), reason)
      expect_answer(reply, 200, @model.disallow(by, at, amount, reason))
    }
    :withdraw(amount) => {
      reply = @team.withdraw(id, share.line, amount.map(fils => Jod.units(fils)), reason)
      expect_answer(reply, 200, @model.withdraw(at, amount, reason))
    }
  }
}

fn Trial.expect_same_books(self) {
  model_views.expect_same_expenses(@model, @team)
  model_views.expect_same_grants(@model, @team.program)
  model_views.expect_same_unclaimed(@model, @team.director)
  for days in [0, 2, 90] {
    model_views.expect_same_lapsing(@model, @team.director, days)
  }

  model_views.expect_same_claims(@model, @claim_ids, @team.finance, Funder.all)
  for funder in Funder.all {
    model_views.expect_same_claims(@model, @claim_ids, @donor(funder).client, [funder])
  }
}

type Actions = List<Action> where it.size <= 24

test "the server agrees with a plain model" (
  terms: [ModelGrant; 3],
  first: [ModelExpense; 2],
  actions: Actions,
) {
  set_time_limit(5m)
  with_office(team => {
    var trial = Trial { team, south: new_donor("South") }

    // A run starts with lines to decide, which random actions would seldom reach.
    today = trial.model.today
    for grant in terms {
      (first_day, last_day) = (grant.first_day % today, max(grant.last_day, today - 1))
      _ = trial.act(:add_grant(ModelGrant { ..grant, first_day, last_day }))
    }

    for at, cost in first {
      voucher = cost.voucher.map(_ => model.VoucherNumber(at))
      _ = trial.spend(ModelExpense { ..cost, day: min(cost.day, today), voucher })
    }

    for grant in 0..3 { _ = trial.submit(grant, none, none) }
    for action in actions { _ = trial.act(action) }
    trial.expect_same_books()
  })
}

// ## A long run

fn one_of<T: Copy>(edit rng: Rng, items: [T]) -> T { items[rng.below(items.size)] }

fn likely_grant(edit rng: Rng) -> ModelGrant {
  ModelGrant {
    donor: one_of(edit rng, Funder.all),
    first_day: rng.below(3),
    last_day: 1 + rng.below(7),
    only_in: if rng.chance(0.3) { one_of(edit rng, Place.all) } else { none },
    rate: rng.below(2500),
    water: 1 + rng.below(400),
    food: if rng.chance(0.7) { 1 + rng.below(400) } else { none },
  }
}

fn likely_expense(edit rng: Rng) -> ModelExpense {
  (place, category) = (one_of(edit rng, Place.all), one_of(edit rng, Category.all))
  voucher: model.VoucherNumber? = if rng.chance(0.3) { rng.below(8) } else { none }
  ModelExpense { day: rng.below(4), place, category, amount: 1 + rng.below(150), voucher }
}

fn likely_term(edit rng: Rng) -> Term {
  other = likely_grant(edit rng)
  match rng.below(5) {
    0 => :first_day(other.first_day)
    1 => :last_day(other.last_day)
    2 => :only_in(other.only_in)
    3 => :rate(other.rate)
    else => :budget(one_of(edit rng, Category.all), other.water)
  }
}

fn likely_part(edit rng: Rng) -> PickedPart {
  category = one_of(edit rng, Category.all)
  PickedPart { grant: rng.below(4), category, amount: 1 + rng.below(40) }
}

// Mostly the day's work, on recent grants and expenses, so that the books grow.
fn likely_action(edit rng: Rng) -> Action {
  pick = rng.below(5)
  part: Fils? = if rng.chance(0.7) { 1 + rng.below(40) } else { none }
  match rng.below(32) {
    0 => :add_grant(likely_grant(edit rng))
    1..=3 => :amend(pick, likely_term(edit rng))
    4..=7 => :spend(likely_expense(edit rng))
    8..=9 => :propose_again(pick)
    10..=14 => :divide(pick, List.filled_by(1 + rng.below(2), _ => likely_part(edit rng)))
    15 => :void(pick, rng.chance(0.5))
    16..=19 => {
      through: Day? = if rng.chance(0.3) { rng.below(4) } else { none }
      :submit(pick, through, if rng.chance(0.3) { [rng.below(3)] } else { none })
    }
    20 => :accept(pick)
    21..=23 => :disallow(pick, part)
    24..=25 => :withdraw(pick, part)
    26..=27 => :enter_again(pick, rng.chance(0.5), likely_expense(edit rng))
    28..=30 => :refund(pick, 1 + rng.below(60))
    else => :decide_as_other_donor(pick, rng.chance(0.5))
  }
}

// Generated runs are short, and a plain `stet test` makes only a few of them.
test "the server agrees with the model through a long run that meets every answer" {
  set_time_limit(5m)
  with_office(team => {
    var trial = Trial { team, south: new_donor("South") }
    var rng = random.new(1)
    var answers = Set<Text>(), to_refunds = Set<Text>()
    for _ in 0..4 { _ = trial.act(:add_grant(likely_grant(edit rng))) }
    _ = trial.act(:spend(likely_expense(edit rng)))

    for step in 1..=800 {
      action = likely_action(edit rng)
      if trial.act(action) is some(answer) {
        answers.add(answer)
        if action is :refund(_, _) { to_refunds.add(answer) }
      }

      if step % 50 == 0 { trial.expect_same_books() }
      if step % 200 == 0 { _ = trial.act(:next_day) }
    }

    expect positions(trial.model.expenses.size).any(i => trial.model.refunded_before(i) > 0)
    expect to_refunds.keys().sorted() == ["200", "409 already_void", "409 claimed", "409 over_cost"]
    expect answers.keys().sorted() == [
      "200",
      "201",
      "400",
      "403",
      "404",
      "409 already_decided",
      "409 already_disallowed",
      "409 already_void",
      "409 claimed",
      "409 not_proposed",
      "409 nothing_to_claim",
      "409 other_category",
      "409 other_location",
      "409 outside_dates",
      "409 over_budget",
      "409 over_cost",
      "409 over_line",
      "409 voucher_taken",
      "409 would_exclude",
    ]
  })
}

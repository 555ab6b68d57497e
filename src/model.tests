// A plain model of the spec, which shares none of the server's code. Amounts are in fils, and
// grants, expenses and claims go by their position.

// There are few of each, so that grants tie, overlap and run out.
pub type Fils = Int where 1 <= it <= 400
pub type Day = Int where 0 <= it <= 7
pub type Rate = Int where 0 <= it <= 10_000  // In hundredths of a percent.
pub type Funder = north | south
pub type Place = azraq | irbid
pub type Category = food | water
pub type VoucherNumber = Int where 0 <= it <= 7

pub data ModelGrant {
  donor: Funder,
  first_day: Day,
  last_day: Day,
  only_in: Place?,
  rate: Rate,
  water: Fils,
  food: Fils?,
}

pub data ModelExpense {
  day: Day,
  place: Place,
  category: Category,
  amount: Fils,
  voucher: VoucherNumber?,
}

pub data ModelRefund { expense: Int, amount: Fils }
pub data ModelPart { grant: Int, category: Category, amount: Int }
pub data ModelClaim { grant: Int, rate: Rate }
pub type Stage = proposed | submitted | accepted | disallowed | withdrawn

pub data ModelCredit { number: Int, is_disallowance: Bool, cost: Int, reason: Text }

pub data ModelShare {
  expense: Int,
  grant: Int,
  amount: Int,
  stage: Stage = :proposed,
  on_claim: Int? = none,
  line: Int = 0,
  credits: List<ModelCredit> = [],
}

pub fn ModelShare.live_cost(self) -> Int { @amount - @credits.sum(credit => credit.cost) }

pub fn ModelShare.disallowances(self) -> List<ModelCredit> {
  @credits.filter(credit => credit.is_disallowance)
}

pub fn ModelShare.is_rejected(self) -> Bool { @credits.any(credit => credit.is_disallowance) }

pub data Model {
  today: Int = 3,
  grants: List<ModelGrant> = [],
  expenses: List<ModelExpense> = [],
  voided: List<Int> = [],
  refunds: List<ModelRefund> = [],
  shares: List<ModelShare> = [],
  claims: List<ModelClaim> = [],
}

pub fn positions(size: Int) -> List<Int> { List.filled_by(size, i => i) }

pub fn ModelGrant.budget(self, category: Category) -> Int? {
  if category == :food { @food } else { @water }
}

fn ModelGrant.has_day(self, day: Day) -> Bool { @first_day <= day <= @last_day }
pub fn ModelGrant.has_place(self, place: Place) -> Bool { @only_in is none or @only_in == place }

// Adds up the live cost of the shares that pass the test.
pub fn Model.live(self, test: fn(ModelShare) -> Bool) -> Int {
  @shares.sum(share => if test(share) { share.live_cost() } else { 0 })
}

pub fn Model.charged(self, grant: Int, category: Category) -> Int {
  @live(s => s.grant == grant and @expenses[s.expense].category == category)
}

pub fn Model.unspent(self, grant: Int, category: Category) -> Int {
  (@grants[grant].budget(category) else 0) - @charged(grant, category)
}

pub fn Model.refunded(self, expense: Int) -> Int {
  @refunds.filter(refund => refund.expense == expense).sum(refund => refund.amount)
}

pub fn Model.refunded_before(self, expense: Int) -> Int {
  var latest = 0
  for earlier in 0..expense {
    if @is_same_cost(earlier, expense) and @refunded(earlier) > 0 { latest = @refunded(earlier) }
  }

  latest
}

pub fn Model.unfunded(self, expense: Int) -> Int {
  if @voided.has(expense) {
    0
  } else {
    @expenses[expense].amount - @refunded(expense) - @live(s => s.expense == expense)
  }
}

// ## Changes

// Every reason to refuse a change, as a status and any conflict's code. The spec doesn't say which
// of several to give. If there are none, the change has been made.
pub type Refusals = List<Text>

fn only_if(is_broken: Bool, refusal: Str) -> Refusals {
  if is_broken { [refusal] } else { [] }
}

fn Model.is_same_cost(self, first: Int, second: Int) -> Bool {
  voucher = @expenses[first].voucher
  first == second or (voucher is not none and voucher == @expenses[second].voucher)
}

fn Model.objections(self, expense: Int, part: ModelPart) -> Refusals {
  (terms, cost) = (@grants[part.grant], @expenses[expense])
  has_disallowed = @shares.any(
    s => @is_same_cost(s.expense, expense) and s.grant == part.grant and s.is_rejected()
  )

  only_if(not terms.has_day(cost.day), "409 outside_dates")
    + only_if(not terms.has_place(cost.place), "409 other_location")
    + only_if(part.category != cost.category, "409 other_category")
    + only_if(has_disallowed, "409 already_disallowed")
    + only_if(part.amount > @unspent(part.grant, part.category), "409 over_budget")
}

// Hands out one fils at a time.
fn Model.offer(edit self, expense: Int, amount: Int) {
  category = @expenses[expense].category
  for _ in 0..amount {
    open = positions(@grants.size)
      .filter(grant => @objections(expense, ModelPart { grant, category, amount: 1 }).is_empty())
    grant = open.min_by(i => (@grants[i].last_day, i)) else return
    at = @shares.find_where(s => s.expense == expense and s.grant == grant and s.stage == :proposed)
    if at is some(i) {
      @shares[i].amount += 1
    } else {
      @shares.push(ModelShare { expense, grant, amount: 1 })
    }
  }
}

fn Model.drop_proposals(edit self, expense: Int) {
  @shares.retain(s => s.expense != expense or s.stage != :proposed)
}

pub fn Model.add_grant(edit self, terms: ModelGrant) -> Refusals {
  if terms.last_day < terms.first_day { return ["400"] }
  @grants.push(terms)
  []
}

pub fn Model.amend(edit self, grant: Int, terms: ModelGrant) -> Refusals {
  if terms.last_day < terms.first_day { return ["400"] }
  excluded = @live(s => {
    cost = @expenses[s.expense]
    s.grant == grant and not (terms.has_day(cost.day) and terms.has_place(cost.place))
  })

  is_overspent = Category.all.any(kind => @charged(grant, kind) > (terms.budget(kind) else 0))
  refusals = only_if(excluded > 0, "409 would_exclude") + only_if(is_overspent, "409 over_budget")
  if refusals.is_empty() { @grants[grant] = terms }
  refusals
}

pub fn Model.spend(edit self, cost: ModelExpense) -> Refusals {
  if cost.day > @today { return ["400"] }
  standing = positions(@expenses.size).filter(i => not @voided.has(i))
  if cost.voucher is not none and standing.any(i => @expenses[i].voucher == cost.voucher) {
    return ["409 voucher_taken"]
  }

  @expenses.push(cost)
  @offer(@expenses.size - 1, cost.amount)
  []
}

pub fn Model.propose_again(edit self, expense: Int) -> Refusals {
  @drop_proposals(expense)
  @offer(expense, @unfunded(expense))
  []
}

pub fn Model.divide(edit self, expense: Int, parts: [ModelPart]) -> Refusals {
  var after = copy self
  after.drop_proposals(expense)
  lines = Set.of(parts.map(part => (part.grant, part.category)))
  refusals = parts.flat_map(part => after.objections(expense, part))
    + only_if(lines.size < parts.size, "400")
    + only_if(parts.sum(part => part.amount) > after.unfunded(expense), "409 over_cost")
  if refusals.is_empty() {
    @shares =
      after.shares + parts.map(p => ModelShare { expense, grant: p.grant, amount: p.amount })
  }

  refusals
}

// Takes back one fils at a time. It's refused if only claimed cost is left to take.
pub fn Model.refund(edit self, expense: Int, amount: Fils) -> Refusals {
  if @voided.has(expense) { return ["409 already_void"] }
  if @refunded(expense) + amount > @expenses[expense].amount { return ["409 over_cost"] }

  var after = copy self
  after.refunds.push(ModelRefund { expense, amount })
  while after.unfunded(expense) < 0 {
    waiting = positions(after.shares.size)
      .filter(i => after.shares[i].expense == expense and after.shares[i].stage == :proposed)
    at = waiting.max_by(i => (@grants[after.shares[i].grant].last_day, after.shares[i].grant))
      else return ["409 claimed"]
    after.shares[at].amount -= 1
    after.shares.retain(s => s.amount > 0)
  }

  self = after
  []
}

// If it isn't finance that asks, it's whoever entered the expense.
pub fn Model.void(edit self, expense: Int, is_finance: Bool) -> Refusals {
  has_credit = @shares.any(s => s.expense == expense and not s.credits.is_empty())
  if not is_finance and (has_credit or @refunded(expense) > 0) { return ["403"] }
  if @voided.has(expense) { return ["409 already_void"] }
  if @live(s => s.expense == expense and s.stage != :proposed) > 0 { return ["409 claimed"] }
  @drop_proposals(expense)
  @voided.push(expense)
  []
}

pub fn Model.submit(edit self, grant: Int, through: Day?, chosen: List<Int>?) -> Refusals {
  var waiting = positions(@shares.size)
    .filter(i => @shares[i].grant == grant and @shares[i].stage == :proposed)
    .sorted_by(i => (@expenses[@shares[i].expense].day, @shares[i].expense))
  if through is some(day) {
    waiting.retain(i => @expenses[@shares[i].expense].day <= day)
  }

  if chosen is some(expenses) {
    waiting.retain(i => expenses.has(@shares[i].expense))
    if not expenses.all(expense => waiting.any(i => @shares[i].expense == expense)) {
      return ["409 not_proposed"]
    }
  }

  if waiting.is_empty() { return ["409 nothing_to_claim"] }
  if waiting.size > 20_000 { return ["409 too_many_lines"] }
  for index, at in waiting {
    @shares[at] = ModelShare {
      ..@shares[at],
      stage: :submitted,
      on_claim: @claims.size,
      line: index + 1,
    }
  }

  @claims.push(ModelClaim { grant, rate: @grants[grant].rate })
  []
}

// `at` is the line's position among the shares.
pub fn Model.accept(edit self, donor: Funder, at: Int) -> Refusals {
  if donor != @grants[@shares[at].grant].donor { return ["404"] }
  if @shares[at].stage != :submitted { return ["409 already_decided"] }
  @shares[at].stage = :accepted
  []
}

fn Model.credit(edit self, at: Int, is_disallowance: Bool, amount: Fils?, reason: Str) -> Refusals {
  live_cost = @shares[at].live_cost()
  cost: Int = amount else live_cost
  if live_cost == 0 { return ["409 already_decided"] }
  if cost > live_cost { return ["409 over_line"] }

  earlier = @shares.filter(s => s.on_claim == @shares[at].on_claim).sum(s => s.credits.size)
  edit line = @shares[at]
  line.credits.push(ModelCredit { number: earlier + 1, is_disallowance, cost, reason })
  if line.live_cost() == 0 {
    line.stage = if line.is_rejected() { :disallowed } else { :withdrawn }
  }

  []
}

pub fn Model.withdraw(edit self, at: Int, amount: Fils?, reason: Str) -> Refusals {
  @credit(at, is_disallowance: false, amount, reason)
}

pub fn Model.disallow(edit self, donor: Funder, at: Int, amount: Fils?, reason: Str) -> Refusals {
  ModelShare { expense, grant, .. } = @shares[at]
  if donor != @grants[grant].donor { return ["404"] }
  rejected: Int = amount else @shares[at].live_cost()
  refusals = @credit(at, is_disallowance: true, amount, reason)
  if not refusals.is_empty() { return refusals }

  waiting = @live(s => s.expense == expense and s.grant == grant and s.stage == :proposed)
  @shares.retain(s => s.expense != expense or s.grant != grant or s.stage != :proposed)
  @offer(expense, rejected + waiting)
  []
}

// What each list and report has to show, given the model's books.
import json
import time { Date }
import server/scenarios { Reply, TestClient }
import ./model { Category, Funder, Model, ModelShare, Place, positions }
import ./money { Jod }
import ./office { Office, shares_in }

// The model starts on day 3, and a scene on 2027-03-01.
pub fn date(day: Int) -> Text {
  "{Date.of(2027, 2, 26)?.plus_days(day) else panic("that's a date")}"
}

// A voucher is typed in one of five ways, by its expense's position.
pub fn typed_voucher(number: Int, expense: Int) -> Text {
  match expense % 5 {
    0 => "PV-{number}"
    1 => " pv-{number}"
    2 => "Pv-{number} "
    3 => "PV\u{2013}{number} \u{200f}"
    else => "P\u{200b}V-{"٠١٢٣٤٥٦٧".char_list()[number]}"
  }
}

fn fils_at(reply: Reply, path: Str) -> Int {
  reply.json_at(path).replace(".", "").to_int()
    else panic("an amount is a number with three places")
}

pub fn expect_same_expenses(books: Model, team: Office) {
  all = positions(books.expenses.size)
  page = team.director.get("/expenses?limit=200")
  for expense in all {
    shown = team.finance.get("/expenses/{expense + 1}")
    shares = books.shares.filter(s => s.expense == expense)
    expect shares_in(shown)
      == shares.map(s => "{Jod.units(s.amount)} {s.stage.name} on {s.grant + 1}").join(", ")
    for index, share in shares { expect_same_credited(share, shown, "shares.{index}") }
    voucher = books.expenses[expense].voucher.map(number => typed_voucher(number, expense))
    expect shown.json_at("voucher") == json.encode(voucher)
    expect fils_at(shown, "amount") == books.expenses[expense].amount
    expect fils_at(shown, "refunded") == books.refunded(expense)
    expect fils_at(shown, "refunded_before") == books.refunded_before(expense)
    expect fils_at(page, "items.{expense}.refunded_before") == books.refunded_before(expense)
    expect fils_at(shown, "claimed")
      == books.live(s => s.expense == expense and s.stage != :proposed)
    expect fils_at(shown, "proposed") == proposed_of(books, expense)
    expect fils_at(shown, "unfunded") == books.unfunded(expense)
  }

  unclaimed = all.filter(i => proposed_of(books, i) + books.unfunded(i) > 0)
  rejected = unclaimed.filter(i => books.shares.any(s => s.expense == i and s.is_rejected()))
  expect team.listed("only=unclaimed") == ids(unclaimed)
  expect team.listed("only=rejected") == ids(rejected)
  expect team.listed("only=unfunded") == ids(all.filter(i => books.unfunded(i) > 0))
  for grant in 0..books.grants.size {
    waiting = proposed_on(books, grant).map(s => s.expense).sorted()
    expect team.listed("proposed_on={grant + 1}") == ids(waiting)
  }
}

fn cost_disallowed(share: ModelShare) -> Int { share.disallowances().sum(credit => credit.cost) }

fn cost_withdrawn(share: ModelShare) -> Int {
  share.amount - share.live_cost() - cost_disallowed(share)
}

// `at` is the path of a share or a line in the reply.
fn expect_same_credited(share: ModelShare, shown: Reply, at: Str) {
  expect fils_at(shown, "{at}.cost_disallowed") == cost_disallowed(share)
  expect fils_at(shown, "{at}.cost_withdrawn") == cost_withdrawn(share)
  expect shown.json_at("{at}.reason")
    == if share.disallowances().last() is some(latest) {
      json.encode(latest.reason)
    } else {
      "null"
    }
}

fn ids(expenses: [Int]) -> List<Int> { expenses.map(expense => expense + 1) }

fn proposed_of(books: Model, expense: Int) -> Int {
  books.live(s => s.expense == expense and s.stage == :proposed)
}

fn proposed_on(books: Model, grant: Int) -> List<ModelShare> {
  books.shares.filter(s => s.grant == grant and s.stage == :proposed)
}

pub fn expect_same_grants(books: Model, reader: TestClient) {
  for grant, terms in books.grants {
    shown = reader.get("/grants/{grant + 1}")
    categories = Category.all.filter(kind => terms.budget(kind) is not none)
    expect shown.int_at("budget_lines.size") == categories.size
    for index, kind in categories {
      at = "budget_lines.{index}"
      waiting = proposed_on(books, grant).filter(s => books.expenses[s.expense].category == kind)
      proposed = waiting.sum(s => s.amount)
      expect fils_at(shown, "{at}.proposed") == proposed
      expect fils_at(shown, "{at}.claimed") == books.charged(grant, kind) - proposed
      expect fils_at(shown, "{at}.unspent") == books.unspent(grant, kind)
    }
  }
}

// The reader has to see the claims on these donors' grants, and no others.
pub fn expect_same_claims(books: Model, claim_ids: [Int], reader: TestClient, donors: [Funder]) {
  var bodies = List<Text>()
  for at, id in claim_ids {
    (totals, lines) = (reader.get("/claims/{id}"), reader.get("/claims/{id}/lines"))
    credits = reader.get("/claims/{id}/credits")
    if donors.has(books.grants[books.claims[at].grant].donor) {
      expect_same_claim(books, at, totals, lines)
      expect_same_credits(books, at, credits)
      bodies.push(totals.body)
    } else {
      expect totals.status() == 404 and lines.status() == 404 and credits.status() == 404
    }
  }

  expect reader.get("/claims").json_at("items") == "[{bodies.join(",")}]"
}

fn expect_same_claim(books: Model, position: Int, totals: Reply, shown: Reply) {
  made = books.claims[position]
  lines = books.shares.filter(s => s.on_claim == position).sorted_by(s => s.line)
  var overhead = 0, reversed = 0, due = 0
  for index, line in lines {
    (at, earned) = ("items.{index}", line.amount * made.rate / 10_000)
    kept = earned * line.live_cost() / line.amount
    expect shown.int_at("{at}.number") == line.line
    expect shown.int_at("{at}.expense_id") == line.expense + 1
    expect shown.text_at("{at}.status") == line.stage.name
    expect fils_at(shown, "{at}.cost") == line.amount and fils_at(shown, "{at}.overhead") == earned
    expect fils_at(shown, "{at}.overhead_reversed") == earned - kept
    expect_same_credited(line, shown, at)

    overhead += earned
    due += line.live_cost() + kept
    reversed += earned - kept
  }

  expect totals.int_at("grant_id") == made.grant + 1
  expect totals.int_at("number") == books.claims[..position + 1].count(c => c.grant == made.grant)
  expect totals.int_at("lines") == lines.size and shown.int_at("items.size") == lines.size
  expect totals.int_at("undecided_lines") == lines.count(s => s.stage == :submitted)
  expect fils_at(totals, "cost") == lines.sum(s => s.amount)
  expect fils_at(totals, "overhead") == overhead and fils_at(totals, "due") == due
  expect fils_at(totals, "cost_disallowed") == lines.sum(s => cost_disallowed(s))
  expect fils_at(totals, "cost_withdrawn") == lines.sum(s => cost_withdrawn(s))
  expect fils_at(totals, "overhead_reversed") == reversed
}

fn expect_same_credits(books: Model, position: Int, listed: Reply) {
  lines = books.shares.filter(s => s.on_claim == position)
  expect listed.int_at("items.size") == lines.sum(s => s.credits.size)
  for line in lines {
    earned = line.amount * books.claims[position].rate / 10_000
    var live = line.amount
    for credit in line.credits {
      at = "items.{credit.number - 1}"
      kept_before = earned * live / line.amount
      live -= credit.cost
      expect listed.int_at("{at}.number") == credit.number
        and listed.int_at("{at}.line") == line.line
      expect listed.text_at("{at}.kind")
        == if credit.is_disallowance { "disallowed" } else { "withdrawn" }
      expect listed.text_at("{at}.reason") == credit.reason
      expect fils_at(listed, "{at}.cost") == credit.cost
      expect fils_at(listed, "{at}.overhead") == kept_before - earned * live / line.amount
    }
  }
}

fn soonest_first(books: Model) -> List<Int> {
  positions(books.grants.size).sorted_by(grant => books.grants[grant].last_day)
}

pub fn expect_same_unclaimed(books: Model, reader: TestClient) {
  report = reader.get("/reports/unclaimed")
  standing = positions(books.expenses.size).filter(i => not books.voided.has(i))
  spent = standing.sum(i => books.expenses[i].amount - books.refunded(i))
  expect fils_at(report, "spent") == spent
  expect fils_at(report, "unclaimed") == spent - books.live(s => s.stage != :proposed)

  grants = soonest_first(books).filter(grant => not proposed_on(books, grant).is_empty())
  expect report.int_at("proposed.size") == grants.size
  for index, grant in grants {
    (at, waiting) = ("proposed.{index}", proposed_on(books, grant))
    expect report.int_at("{at}.grant_id") == grant + 1
    expect report.int_at("{at}.expenses") == waiting.size
    expect fils_at(report, "{at}.amount") == waiting.sum(s => s.amount)
  }

  unfunded = standing.filter(i => books.unfunded(i) > 0)
  groups = Place.all
    .flat_map(place => Category.all.map(kind => {
      unfunded.filter(i => books.expenses[i].place == place and books.expenses[i].category == kind)
    }))
    .filter(group => not group.is_empty())
    .sorted_by(group => -group.sum(i => books.unfunded(i)))
  expect report.int_at("unfunded.size") == groups.size
  for index, group in groups {
    (at, costs) =
      ("unfunded.{index}", group.map(i => books.expenses[i]).sorted_by(cost => cost.day))
    expect report.text_at("{at}.location") == costs[0].place.name
    expect report.text_at("{at}.category") == costs[0].category.name
    expect report.text_at("{at}.oldest") == date(costs[0].day)
    expect report.int_at("{at}.expenses") == group.size
    expect fils_at(report, "{at}.amount") == group.sum(i => books.unfunded(i))
  }
}

pub fn expect_same_lapsing(books: Model, reader: TestClient, within_days: Int) {
  report = reader.get("/reports/lapsing?within_days={within_days}")
  var listed = 0, all_unspent = 0, all_overhead = 0
  for grant in soonest_first(books) {
    terms = books.grants[grant]
    days_left = terms.last_day - books.today
    claimed = books.live(s => s.grant == grant and s.stage != :proposed)
    if days_left < 0 or days_left > within_days or claimed == terms.water + (terms.food else 0) {
      continue
    }

    (at, unspent) = ("grants.{listed}", Category.all.map(kind => books.unspent(grant, kind)))
    overhead = unspent.sum(fils => fils * terms.rate / 10_000)
    expect report.int_at("{at}.grant_id") == grant + 1
    expect report.int_at("{at}.days_left") == days_left
    expect fils_at(report, "{at}.proposed") == proposed_on(books, grant).sum(s => s.amount)
    expect fils_at(report, "{at}.unspent") == unspent.sum()
    expect fils_at(report, "{at}.overhead") == overhead

    listed += 1
    all_unspent += unspent.sum()
    all_overhead += overhead
  }

  expect report.text_at("today") == date(books.today) and report.int_at("grants.size") == listed
  expect fils_at(report, "unspent") == all_unspent and fils_at(report, "overhead") == all_overhead
}

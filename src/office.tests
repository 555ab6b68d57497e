// What the scenes share. A scene runs the real server beside an empty database, on a simulated
// network and a clock that starts on 2027-03-01.
import json { Json }
import sql
import server/db { Schema }
import server/scenarios { Reply, TestClient, anonymous, as_user, becomes_true, start }
import server/test_db
import ./database
import ./main
import ./money { Jod }

const admin_token: Str = "the admin's token for tests"

pub fn with_server(scene: fn()) {
  test_db.run(main.main, database.Migrations.steps, settings: ["ADMIN_TOKEN={admin_token}"], scene)
}

// The database has run only the first `steps` migrations, and has these rows.
pub fn with_upgraded_server(steps: Int, rows: Sql, scene: fn()) {
  earlier = database.Migrations.steps[..steps]
  settings = ["ADMIN_TOKEN={admin_token}"]
  test_db.run(main.main, earlier, autostart: false, settings, inserts: [rows], () => {
    // Each migration takes about 250 ms of simulated time, and `autostart` would only wait 10 s.
    start([])
    expect becomes_true(1m, () => anonymous().get("/healthz").end is :status(200))
    scene()
  })
}

pub fn with_token(name: Str, token: Str) -> TestClient {
  as_user(name).with_header("authorization", "Bearer {token}")
}

pub fn admin() -> TestClient { with_token("admin", admin_token) }

fn add_account(name: Str, body: Str) -> TestClient {
  id = admin().post("/accounts", body).int_at("id")
  with_token(name, admin().post("/accounts/{id}/token", "").text_at("token"))
}

pub fn add_person(role: Str) -> TestClient {
  add_account(role, json.object().put("name", role).put("role", role).finish())
}

pub data Donor { id: Int, client: TestClient }

pub fn new_donor(name: Str) -> Donor {
  id = admin().post("/donors", json.object().put("name", name).finish()).int_at("id")
  account_of_donor(id, name)
}

pub fn account_of_donor(id: Int, name: Str) -> Donor {
  body = json.object().put("name", name).put("role", "donor").put("donor_id", id).finish()
  Donor { id, client: add_account(name, body) }
}

pub data Office { program: TestClient, finance: TestClient, director: TestClient, north: Donor }

// Adds one person in each role, and a donor called North.
pub fn new_office() -> Office {
  Office {
    program: add_person("program"),
    finance: add_person("finance"),
    director: add_person("director"),
    north: new_donor("North"),
  }
}

pub fn with_office(scene: fn(Office)) { with_server(() => scene(new_office())) }

// A grant of North's, for water in two camps. Its fields allow more than the server does.
pub data Terms is Json {
  name: Text,
  donor_id: Int = 1,
  starts_on: Text = "2027-01-01",
  ends_on: Text = "2027-12-31",
  locations: List<Text> = ["zaatari", "azraq"],
  overhead_percent: Jod = 7,
  budget: Map<Text, Jod> = water(1000),
}

pub fn water(budget: Jod) -> Map<Text, Jod> { Map.of_pairs([("water", budget)]) }

pub fn Office.post_grant(self, terms: Terms) -> Reply {
  @finance.post("/grants", json.encode(terms))
}

pub fn Office.add_grant(self, terms: Terms) -> Int { @post_grant(terms).int_at("id") }

pub data Receipt is Json {
  amount: Jod,
  spent_on: Text = "2027-02-15",
  location: Text = "azraq",
  category: Text = "water",
  description: Text = "Water trucking",
  voucher: Text? = none,
}

pub fn Office.enter(self, receipt: Receipt) -> Reply {
  @program.post("/expenses", json.encode(receipt))
}

pub fn Office.spend(self, amount: Jod) -> Int { @enter(Receipt { amount }).int_at("id") }

// The named fields of a reply, as JSON with spaces between.
pub fn shown(reply: Reply, paths: Str) -> Text {
  paths.words().map(path => reply.json_at(path)).join(" ")
}

pub fn is_conflict(reply: Reply, code: Str) -> Bool {
  reply.status() == 409 and reply.text_at("code") == code
}

// An expense's shares in one line, such as "40.000 proposed on 2, 5.000 disallowed on 1".
pub fn shares_in(expense: Reply) -> Text {
  List
    .filled_by(expense.int_at("shares.size"), i => {
      at = "shares.{i}"
      (amount, status) = (expense.json_at("{at}.amount"), expense.text_at("{at}.status"))
      "{amount} {status} on {expense.int_at("{at}.grant_id")}"
    })
    .join(", ")
}

pub fn Office.shares(self, expense_id: Int) -> Text {
  shares_in(@finance.get("/expenses/{expense_id}"))
}

pub fn Office.submit(self, grant_id: Int, selection: Str = `{}`) -> Reply {
  @finance.post("/grants/{grant_id}/claims", selection)
}

// Claims all that's proposed on a grant, and returns the claim's id.
pub fn Office.make_claim(self, grant_id: Int) -> Int {
  made = @submit(grant_id)
  expect made.status() == 201
  made.int_at("id")
}

pub fn Donor.accept(self, claim_id: Int, line: Int) -> Reply {
  @client.post("/claims/{claim_id}/lines/{line}/accept", "")
}

data Objection is Json { reason: Text, amount: Jod? }

pub fn Donor.disallow(
  self,
  claim_id: Int,
  line: Int,
  amount: Jod? = none,
  reason: Str = "No receipt",
) -> Reply {
  body = json.encode(Objection { reason, amount })
  @client.post("/claims/{claim_id}/lines/{line}/disallow", body)
}

pub fn Office.withdraw(
  self,
  claim_id: Int,
  line: Int,
  amount: Jod? = none,
  reason: Str = "Wrong entry",
) -> Reply {
  body = json.encode(Objection { reason, amount })
  @finance.post("/claims/{claim_id}/lines/{line}/withdraw", body)
}

pub fn Office.due(self, claim_id: Int) -> Text { @finance.get("/claims/{claim_id}").json_at("due") }

// A page of credits, each like "1: 100.000 + 7.000 disallowed on 2", where 2 is its line.
pub fn credits_in(page: Reply) -> List<Text> {
  List.filled_by(page.int_at("items.size"), i => {
    at = "items.{i}"
    amounts = "{page.json_at("{at}.cost")} + {page.json_at("{at}.overhead")}"
    (kind, line) = (page.text_at("{at}.kind"), page.int_at("{at}.line"))
    "{page.int_at("{at}.number")}: {amounts} {kind} on {line}"
  })
}

// The ids of the expenses that a query lists.
pub fn Office.listed(self, query: Str) -> List<Int> {
  page = @finance.get("/expenses?{query}")
  List.filled_by(page.int_at("items.size"), i => page.int_at("items.{i}.id"))
}

data ChosenShare is Json { budget_line_id: Int, amount: Jod }

// Divides an expense by hand, among pairs of a budget line and an amount.
pub fn Office.divide(self, expense_id: Int, parts: [(Int, Jod)]) -> Reply {
  chosen = parts.map(((budget_line_id, amount)) => ChosenShare { budget_line_id, amount })
  @finance.put("/expenses/{expense_id}/proposal", json.object().put("shares", chosen).finish())
}

pub fn Office.propose_again(self, expense_id: Int) -> Reply {
  @finance.post("/expenses/{expense_id}/proposal", "")
}

pub fn Office.refund(self, expense_id: Int, amount: Jod) -> Reply {
  @finance.post("/expenses/{expense_id}/refund", json.object().put("amount", amount).finish())
}

pub fn Office.void(self, expense_id: Int) -> Reply {
  @finance.post("/expenses/{expense_id}/void", "")
}

// The grants in README.md. Each has one budget line, with the same id.
pub const winter = 1
pub const camps = 2

pub fn with_winter_and_camps(scene: fn(Office)) {
  with_office(team => {
    _ = team.add_grant(Terms {
      name: "Winter",
      starts_on: "2026-10-01",
      ends_on: "2027-03-31",
      budget: water(600),
    })

    _ = team.add_grant(Terms {
      name: "Camps",
      starts_on: "2026-01-01",
      locations: ["azraq"],
      overhead_percent: 10,
      budget: water(5000),
    })

    scene(team)
  })
}

pub fn trucking(voucher: Text?) -> Receipt {
  Receipt { amount: 1000, spent_on: "2026-12-15", voucher }
}

const steps_with_old_keys = 75

// Each of `expenses` is a voucher, its old key, its refunds and who voided it. It's for 100, which
// is proposed to Winter unless it's void.
pub fn with_old_vouchers(expenses: Sql, scene: fn(Office)) {
  rows: Sql = """
    insert into donor (name) values ('North');
    insert into donor_grant (donor_id, name, starts_on, ends_on, locations, overhead_percent)
    values (1, 'Winter', '2026-10-01', '2027-03-31', array['azraq'], 7),
      (1, 'Camps', '2026-01-01', '2027-12-31', array['azraq'], 10);
    insert into budget_line (grant_id, category, budget) values (1, 'water', 600), (2, 'water', 5000);
    insert into expense (spent_on, location, category, amount, description, entered_by,
      voucher, voucher_key, refunded, voided_by)
    select '2026-12-15', 'azraq', 'water', 100, 'Trucking', 1, voucher, key, refunded, voider::bigint
    from (values {expenses}) stored (voucher, key, refunded, voider);
    insert into share (expense_id, grant_id, budget_line_id, amount, status)
    select id, 1, 1, amount, 'proposed' from expense where voided_by is null
    """

  with_upgraded_server(steps_with_old_keys, rows, () => {
    scene(Office {
      program: add_person("program"),
      finance: add_person("finance"),
      director: add_person("director"),
      north: account_of_donor(1, "North"),
    })
  })
}

pub const old_twins: Sql = "('PV-17', 'pv-17', 0, null), ('PV-١٧', 'pv-١٧', 0, null)"

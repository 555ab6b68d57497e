// Who is calling, and which rows they may reach. A statement takes each table from one of these
// functions, so a handler can't reach more than its caller may.

import error
import json { Json }
import keys
import sql { Row }
import server/auth
import server/db { Tx }
import server/http { SignedIn }
import server/owned
import server/row_ids
import server/tables
import server/verbs
import ./fields

// ## Callers

// The library knows a role by its position here. Roles aren't ranks: each has its own jobs.
pub type Role = program | finance | director | admin | donor
pub Role is Json
pub Role is Row

// The first migration adds this account, which is an admin.
const admin_id = 1

data TokenOwner is Row { id: Int, role: Role }

// Whose token a request came with. The admin's is a setting. Every other is stored, as its hash.
pub type Bearer { account_id: Int, token_hash: [u8; 32]? }

fn Bearer.id(self) -> Text { "{@account_id}" }

pub fn sign_in(request: http.SignInRequest, admin_token: keys.Key) -> auth.SignIn<Bearer> {
  proof = auth.verify_key("ADMIN_TOKEN", request.bearer(), admin_token) catch e {
    return auth.key_unavailable(e)
  }

  if proof is not none {
    admin = Bearer { account_id: admin_id, token_hash: none }
    return auth.by_proof_lookup_with_id(proof, _ => :found(admin, Int(Role.admin)), by => by.id())
  }

  auth.by_hash_with_id(
    request.bearer(),
    hash => {
      owner = Accounts.whole().find_by_token<TokenOwner>("token_hash", hash) else return :unknown
      :found(Bearer { account_id: owner.id, token_hash: hash }, Int(owner.role))
    },
    by => by.id(),
  )
}

// `sign_in` runs as soon as a request's headers have come, and the token may have ended since.
fn Bearer.check_token(self, edit tx: Tx) {
  hash = @token_hash else return
  if tx.one<Int>("select id from {Accounts.rows()} where token_hash = {hash}") is none {
    fail error.new(401, "That token has been revoked.")
  }
}

type Office {}
Office is auth.TenantKind { name = "office" }

// Waits until no other write is running, on any copy of the server, and holds up the next one until
// the commit. A read doesn't wait.
fn take_turn(edit tx: Tx) { tx.lock(owned.any_tenant<Office>("office")) }

// The roles that may do one job.
pub trait Job { const roles: List<Role> }

pub type ManageAccounts {}
pub ManageAccounts is Job { roles = [:admin] }

pub type ListDonors {}
pub ListDonors is Job { roles = [:program, :finance, :director, :admin] }

pub type ReadBooks {}
pub ReadBooks is Job { roles = [:program, :finance, :director] }

pub type ManageMoney {}
pub ManageMoney is Job { roles = [:finance] }

pub type EnterExpenses {}
pub EnterExpenses is Job { roles = [:program] }

pub type ReadClaims {}
pub ReadClaims is Job { roles = [:finance, :director, :donor] }

pub type DecideClaims {}
pub DecideClaims is Job { roles = [:donor] }

pub type VoidExpenses {}
pub VoidExpenses is Job { roles = [:program, :finance] }

pub type ReadReports {}
pub ReadReports is Job { roles = [:finance, :director] }

pub data Asked { request: http.Request }

// A handler's first parameter: someone whose role may do the job J. Anyone else gets 403.
pub check May<J: Job> { pub readonly account_id: Int, pub readonly role: Role }

pub May<J: Job> is verbs.Caller<Bearer> {
  checks = Role.all.filter(role => not J.roles.has(role)).map(role => role.name)

  fn admit(take by: SignedIn<Bearer>, asked: Asked, edit tx: Tx) -> May<J> {
    // A route only reaches the tables by a `May`, so no write reads them while another is running.
    claim if succeeds { Tx.lock returned _ }

    // A token may be revoked during that wait.
    claim if succeeds { Bearer.check_token returned _ }
    claim before Bearer.check_token(_, _) { Tx.lock returned _ }

    role = Role.all[by.role]
    if not J.roles.has(role) { fail error.forbidden("Your role may not do that.") }
    take_turn(edit tx)
    by.id.check_token(edit tx)

    // This is here so that it covers every write, and comes after a 401 or a 403.
    if asked.request.may_write() { fields.check_no_query(asked.request) }
    May<J> { account_id: by.id.account_id, role }
  }
}

// ## Tables

pub type Table<T> = sql.Writable<T, sql.Everyone>

pub type Accounts {}
Accounts is tables.Shared { name = "account" }

pub type Donors {}
Donors is tables.Shared { name = "donor" }

// A line like this allows an `Id<Donors>`, which a change's reply needs if it has a row's text.
pub Donors is row_ids.Table {
  Key = Int
  fn column() -> row_ids.Column { Donors.whole().ids_in("id") }
}

pub type Grants {}

Grants is tables.Shared {
  name = "donor_grant"
  fixed = ["donor_id"]
}

pub Grants is row_ids.Table {
  Key = Int
  fn column() -> row_ids.Column { Grants.whole().ids_in("id") }
}

pub type BudgetLines {}

BudgetLines is tables.Shared {
  name = "budget_line"
  fixed = ["grant_id", "category"]
}

pub BudgetLines is row_ids.Table {
  Key = Int
  fn column() -> row_ids.Column { BudgetLines.whole().ids_in("id") }
}

pub type Expenses {}
Expenses is tables.Shared { name = "expense" }

pub Expenses is row_ids.Table {
  Key = Int
  fn column() -> row_ids.Column { Expenses.whole().ids_in("id") }
}

pub type Shares {}

Shares is tables.Shared {
  name = "share"
  fixed = ["expense_id", "grant_id", "budget_line_id"]
}

pub Shares is row_ids.Table {
  Key = Int
  fn column() -> row_ids.Column { Shares.whole().ids_in("id") }
}

pub type Claims {}

Claims is tables.Shared {
  name = "claim"
  fixed = ["grant_id", "number"]
}

pub Claims is row_ids.Table {
  Key = Int
  fn column() -> row_ids.Column { Claims.whole().ids_in("id") }
}

pub type Credits {}
Credits is tables.Shared { name = "credit" }

// ## Who reaches which rows

pub fn accounts(_: May<ManageAccounts>) -> Table<Accounts> { Accounts.rows() }

// Program staff may void only what they entered, and only until any of it has been credited or
// refunded.
pub fn check_may_void(
  caller: May<VoidExpenses>,
  entered_by: Int,
  has_credit: Bool,
  has_refund: Bool,
) {
  if caller.role == :finance { return }
  if caller.account_id != entered_by {
    fail error.forbidden("Only finance may void someone else's expense.")
  }

  if has_credit {
    fail error.forbidden("Only finance may void an expense that has a credit.")
  }

  if has_refund {
    fail error.forbidden("Only finance may void an expense that has a refund.")
  }
}

// All of the office's records, whichever donor they're about.
pub check Books {}

pub fn May.books<J: Job>(self) -> Books {
  claim fails == (@role == :donor)

  if @role == :donor { fail error.forbidden("A donor may not do that.") }
  Books {}
}

// A rejected cost is offered to other grants during its donor's request. package.stet lets only
// decisions.stet call this.
pub fn books_for_offer(_: May<DecideClaims>) -> Books { Books {} }

// For finishing a migration at startup, when there's no caller. It takes its turn as any write
// does.
pub fn books_for_upgrade(edit tx: Tx) -> Books {
  take_turn(edit tx)
  Books {}
}

pub fn Books.donors(self) -> Table<Donors> { Donors.rows() }
pub fn Books.grants(self) -> Table<Grants> { Grants.rows() }
pub fn Books.budget_lines(self) -> Table<BudgetLines> { BudgetLines.rows() }
pub fn Books.expenses(self) -> Table<Expenses> { Expenses.rows() }
pub fn Books.shares(self) -> Table<Shares> { Shares.rows() }
pub fn Books.claims(self) -> Table<Claims> { Claims.rows() }

// Claims as donors see them. A donor's account reaches only those on its own grants, and the office
// reaches every donor's.
pub check DonorsView { donor_account: Int? }

pub fn May.donors_view<J: Job>(self) -> DonorsView {
  claim if @role == :donor { result.donor_account == @account_id }

  DonorsView { donor_account: if @role == :donor { @account_id } else { none } }
}

pub fn DonorsView.grants(self) -> sql.Rows<Grants> {
  me = @donor_account else return Grants.rows().read_only()
  Grants.rows()
    .where("donor_id = (select account.donor_id from {Accounts.rows()} where account.id = {me})")
    .read_only()
}

pub fn DonorsView.claims(self) -> sql.Rows<Claims> {
  Claims.rows().where("grant_id in (select donor_grant.id from {@grants()})").read_only()
}

pub fn DonorsView.lines(self) -> Table<Shares> {
  Shares.rows()
    .where("claim_id is not null and grant_id in (select donor_grant.id from {@grants()})")
}

pub fn DonorsView.credits(self) -> Table<Credits> {
  Credits.rows().where("claim_id in (select claim.id from {@claims()})")
}

pub fn DonorsView.expenses(self) -> sql.Rows<Expenses> {
  Expenses.rows().where("id in (select share.expense_id from {@lines()})").read_only()
}

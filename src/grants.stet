// Grants, with their terms and budget lines.
import error
import format
import json { Json }
import sql { Row }
import time { Date }
import server/db { Page, Tx }
import server/http { Created }
import server/row
import server/row_ids { Id }
import server/verbs { Verbs }
import ./access { Bearer, Books, Grants, ManageMoney, May, ReadBooks }
import ./balances { LineBalance }
import ./donors
import ./fields { Code, Name, Paging }
import ./money { Amount, Percent }

pub fn add_routes(edit router: http.Router<Bearer>) {
  router.change("POST /grants", add_grant)
  router.read("GET /grants", list_grants)
  router.query("GET /grants/:id", show_grant)
}

pub data Grant is Json, Row {
  id: Id<Grants>,
  donor_id: Int,
  name: Text,
  starts_on: Date,
  ends_on: Date,
  locations: List<Text>,
  overhead_percent: Percent,
}

pub data GrantView is Json { grant: format.Flat<Grant>, budget_lines: List<LineBalance> }

// Fails with 404 if there's none.
pub fn find(edit tx: Tx, books: Books, id: Int) -> Grant {
  error.found(tx.find<Grant>(books.grants(), id))
}

pub fn view(edit tx: Tx, books: Books, grant: Grant) -> GrantView {
  budget_lines = balances.of_grant(edit tx, books, grant.id.value)
  GrantView { grant: format.Flat(grant), budget_lines }
}

fn show_grant(caller: May<ReadBooks>, edit tx: Tx, id: Int) -> GrantView {
  view(edit tx, caller.books(), find(edit tx, caller.books(), id))
}

fn list_grants(caller: May<ReadBooks>, paging: Paging) -> Page<Grant> {
  db.page<Grant>(caller.books().grants(), "id", paging.page())
}

pub type Locations = List<Code> where not it.is_empty(), "must name a place"

// The budget of each category.
pub type Budget = Map<Code, Amount> where not it.is_empty(), "must have a category"

data NewGrant is Json {
  donor_id: Int,
  name: Name,
  starts_on: Date,
  ends_on: Date,
  locations: Locations,
  overhead_percent: Percent,
  budget: Budget,
}

fn add_grant(finance: May<ManageMoney>, edit tx: Tx, new: NewGrant) -> Created<GrantView> {
  books = finance.books()
  check_dates(new.starts_on, new.ends_on)
  donors.check_id(edit tx, books, new.donor_id)
  names = tx.all<Text>("select name from {books.grants()} where donor_id = {new.donor_id}")
  if fields.is_taken(new.name, names) {
    fail error.conflict("That donor already has a grant of that name.", "name_taken")
  }

  grant = row.required(tx.execute_one<Grant>("""
    insert into {books.grants()} (donor_id, name, starts_on, ends_on, locations, overhead_percent)
    values ({new.donor_id}, {new.name}, {new.starts_on}, {new.ends_on}, {new.locations}::text[],
      {new.overhead_percent})
    returning *
    """))

  set_budget(edit tx, books, grant, new.budget)
  Created(view(edit tx, books, grant))
}

pub fn check_dates(starts_on: Date, ends_on: Date) {
  error.check(starts_on <= ends_on, "A grant can't end before it starts.")
}

pub fn set_budget(edit tx: Tx, books: Books, grant: Grant, budget: Budget) {
  for category, amount in budget {
    tx.execute("""
      insert into {books.budget_lines()} (grant_id, category, budget)
      values ({grant.id}, {category}, {amount})
      on conflict (grant_id, category) do update set budget = excluded.budget
      """)
  }
}

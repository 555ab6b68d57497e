// A credit takes some or all of a line's cost off its claim. Each claim keeps a numbered list of
// them.
import error
import format
import json { Json }
import sql { Row }
import server/db { Page, Tx }
import server/http
import server/verbs { Verbs }
import ./access { Bearer, DonorsView, May, ReadClaims }
import ./fields { Paging }
import ./money { Amount, Price }

pub fn add_routes(edit router: http.Router<Bearer>) {
  router.query("GET /claims/:id/credits", list_credits)
}

pub type Kind = disallowed | withdrawn
pub Kind is Json
pub Kind is Row

pub data Credit is Json, Row { line: Int, kind: Kind, cost: Price, overhead: Amount, reason: Text }

data Listed is Json, Row { number: Int, credit: format.Flat<Credit>, made_at: Moment }

fn list_credits(caller: May<ReadClaims>, edit tx: Tx, id: Int, paging: Paging) -> Page<Listed> {
  view = caller.donors_view()
  _ = error.found(tx.one<Int>("select id from {view.claims()} where id = {id}"))
  tx.page<Listed>(view.credits().where("claim_id = {id}"), "number", paging.page())
}

// Puts a credit at the end of its claim's list.
pub fn add(edit tx: Tx, view: DonorsView, claim_id: Int, credit: Credit, made_by: Int) {
  last = tx.one<Listed>(
    "select * from {view.credits()} where claim_id = {claim_id} order by number desc limit 1"
  )

  // This transaction may have begun before the one that made the last credit.
  tx.execute("""
    insert into {view.credits()}
      (claim_id, number, line, kind, cost, overhead, reason, made_by, made_at)
    values ({claim_id}, {(last?.number else 0) + 1}, {credit.line}, {credit.kind}, {credit.cost},
      {credit.overhead}, {credit.reason}, {made_by}, greatest(now(), {last?.made_at}))
    """)
}

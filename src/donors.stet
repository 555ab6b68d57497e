// The organizations that give grants. Each may have several accounts.
import error
import json { Json }
import sql { Row }
import server/db { Page, Tx }
import server/http { Created }
import server/row
import server/row_ids { Id }
import server/verbs { Verbs }
import ./access { Bearer, Donors, ListDonors, ManageAccounts, May }
import ./fields { Name, Paging }

pub fn add_routes(edit router: http.Router<Bearer>) {
  router.change("POST /donors", add_donor)
  router.read("GET /donors", list_donors)
}

data NewDonor is Json { name: Name }
data Donor is Json, Row { id: Id<Donors>, name: Text }

fn add_donor(admin: May<ManageAccounts>, edit tx: Tx, new: NewDonor) -> Created<Donor> {
  donors = admin.books().donors()
  if fields.is_taken(new.name, tx.all<Text>("select name from {donors}")) {
    fail error.conflict("There's already a donor of that name.", "name_taken")
  }

  added = tx.execute_one<Donor>("insert into {donors} (name) values ({new.name}) returning *")
  Created(row.required(added))
}

fn list_donors(caller: May<ListDonors>, paging: Paging) -> Page<Donor> {
  db.page<Donor>(caller.books().donors(), "id", paging.page())
}

// Fails with 400 unless a request's `donor_id` names a donor.
pub fn check_id(edit tx: Tx, books: access.Books, id: Int) {
  _ = error.check_field("donor_id", tx.find<Donor>(books.donors(), id), "isn't a donor")
}

// The number of a payment's voucher tells the service that two entries are the same cost.
import error
import sql { Row }
import unicode
import server/db { Tx }
import ./access { Books }

pub type Voucher = Text
  where it.char_count() <= 64 and not key(it).is_blank(),
    "must have 1 to 64 characters, which aren't all blank or invisible"

// Two vouchers match if their keys are equal. Keys are stored, so if this changes, they have to be
// made again.
pub fn key(voucher: Str) -> Text {
  // Invisible characters go first, since one could shield a space at the end, or part a letter from
  // its accent.
  var plain = ""
  for char in voucher.chars {
    if unicode.digit_value(char) is some(value) {
      plain.add_int(value)
    } else if char is '\u{2010}'..='\u{2015}' | '\u{2212}' {
      plain.push('-')
    } else if not unicode.is_default_ignorable(char) {
      plain.push_char(char)
    }
  }

  unicode.name_key(plain)
}

// Whether the row `other` has the voucher of the row `expense`. Two that have old keys still go by
// those, so that costs that were entered as separate ones stay so.
pub const is_shared_with_other: Sql = """
  (other.voucher_key = expense.voucher_key
    or (other.remade_key = expense.voucher_key and not expense.has_old_key))
  """

// Fails with 409 if an expense that isn't void has the voucher.
pub fn check_is_free(edit tx: Tx, books: Books, voucher_key: Str) {
  // With an order and a limit, Postgres would read every expense until it has statistics.
  holders = tx.all<Int>("""
    select id from {books.expenses()}
    where {voucher_key} in (voucher_key, remade_key) and voided_by is null
    """)
  if holders.min() is some(id) {
    fail error.conflict("Expense {id} already has that voucher.", "voucher_taken")
  }
}

data Stored is Row { id: Int, voucher: Text }

// The database's rules have a cost for each statement, and each row searches its statement's list.
const keys_per_statement = 500

// Finishes the migration `add_remade_key`, since Postgres doesn't have our Unicode tables. If it's
// stopped, it carries on at the next start.
pub fn remake_old_keys() {
  while db.transaction(tx => remake_batch(edit tx)) > 0 {}
}

// Returns how many keys it made.
fn remake_batch(edit tx: Tx) -> Int {
  expenses = access.books_for_upgrade(edit tx).expenses()
  batch = tx.all<Stored>("""
    select id, voucher from {expenses}
    where voucher is not null and has_old_key and remade_key is null
    order by id limit {keys_per_statement}
    """)

  (ids, keys) = (batch.map(stored => stored.id), batch.map(stored => key(stored.voucher)))
  tx.execute("""
    update {expenses} set remade_key = ({keys}::text[])[array_position({ids}::bigint[], id)]
    where id = any({ids})
    """)
  batch.size
}

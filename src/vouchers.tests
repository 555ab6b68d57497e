// A voucher's number says that two entries are the same payment.
import json
import sim
import tasks
import server/scenarios
import ./office {
  Office, Receipt, add_person, camps, is_conflict, shares_in, trucking, winter, with_office,
  old_twins, with_old_vouchers, with_winter_and_camps,
}

with scenarios

test "the office sees a voucher as it was typed" {
  with_office(team => {
    expect team.enter(trucking(" Pv-17 ")).text_at("voucher") == " Pv-17 "
    expect team.finance.get("/expenses/1").text_at("voucher") == " Pv-17 "
    expect team.director.get("/expenses").text_at("items.0.voucher") == " Pv-17 "
  })
}

test "any number of expenses may have no voucher" {
  with_office(team => {
    for id in 1..=2 {
      entered = team.enter(trucking(none))
      expect entered.status() == 201
      expect entered.body
        == "\{\"id\":{id},"
          + `"spent_on":"2026-12-15","location":"azraq","category":"water",`
          + `"amount":1000.000,"refunded":0.000,"description":"Water trucking","voucher":null,`
          + `"entered_by":2,"refunded_before":0.000,`
          + `"claimed":0.000,"proposed":0.000,"unfunded":1000.000,"shares":[]}`
    }

    with_null = json.encode(trucking("PV-17")).replace(`"PV-17"`, "null")
    expect team.program.post("/expenses", with_null).json_at("voucher") == "null"
  })
}

test "a voucher has 1 to 64 characters, and isn't blank" {
  with_office(team => {
    refused: List<Text> = ["", "  ", "\u{a0}\u{200b}", "x".repeat(65), "PV\u{0}"]
    for voucher in refused { expect team.enter(trucking(voucher)).status() == 400 }

    allowed: List<Text> = ["x", "x".repeat(64), "م".repeat(64), "İ".repeat(64)]
    for voucher in allowed { expect team.enter(trucking(voucher)).status() == 201 }
  })
}

test "a voucher is taken until its expense is void" {
  with_winter_and_camps(team => {
    expect team.enter(trucking("PV-18")).status() == 201
    second = team.enter(trucking("pv-18"))
    expect second.status() == 409 and second.text_at("code") == "voucher_taken"
    expect second.text_at("error") == "Expense 1 already has that voucher."
    expect team.director.get("/reports/unclaimed").json_at("spent") == "1000.000"

    expect team.program.post("/expenses/1/void", "").status() == 200
    expect shares_in(team.enter(trucking("PV-18")))
      == "600.000 proposed on {winter}, 400.000 proposed on {camps}"
    expect team.enter(trucking("PV-18")).text_at("error") == "Expense 2 already has that voucher."
  })
}

test "vouchers are compared as names are, whoever enters them and for whatever cost" {
  with_office(team => {
    colleague = Office { ..team, program: add_person("program") }
    expect team.enter(trucking("Reçu 1")).status() == 201
    for voucher in ["REÇU 1", " reçu 1\u{a0}", "Rec\u{327}u 1"] {
      receipt = Receipt { amount: 5, location: "irbid", category: "food", voucher }
      expect colleague.enter(receipt).text_at("code") == "voucher_taken"
    }

    for voucher in ["Recu 1", "Reçu1"] { expect team.enter(trucking(voucher)).status() == 201 }
  })
}

test "invisible characters, another script's digits and dashes don't make a new voucher" {
  with_winter_and_camps(team => {
    expect team.enter(trucking("PV-17")).status() == 201
    for voucher in [
      "PV-17\u{200f}",
      "PV-17 \u{200f}",
      "PV\u{200b}-17",
      "PV-١٧",
      "pv-۱۷",
      "PV\u{2013}17",
    ] {
      expect is_conflict(team.enter(trucking(voucher)), "voucher_taken")
    }

    for voucher in ["PV-017", "PV17"] { expect team.enter(trucking(voucher)).status() == 201 }
  })
}

test "a voucher needs something that can be seen" {
  with_office(team => {
    for voucher in ["\u{200f}", " \u{200b}", "\u{ad} \u{3164}"] {
      expect team.enter(trucking(voucher)).status() == 400
    }
  })
}

test "of eight entries of a voucher at once, one is saved" {
  with_winter_and_camps(team => {
    replies = tasks.map_index(8, _ => team.enter(trucking("PV-19")))
    expect replies.count(reply => reply.status() == 201) == 1
    expect replies.count(reply => reply.status() == 409 and reply.contains("voucher_taken")) == 7
    expect team.listed("") == [1]
  })
}

test "a retry gets its own expense, and isn't told that the voucher is taken" {
  with_winter_and_camps(team => {
    retrying = Office { ..team, program: team.program.with_header("idempotency-key", "twentieth") }
    (first, again) = (retrying.enter(trucking("PV-20")), retrying.enter(trucking("PV-20")))
    expect first.status() == 201 and again.status() == 201 and again.body == first.body
    expect team.listed("") == [1]
  })
}

// Expense 1 had the voucher PV-17. Winter disallowed its 600, and finance voided it.
fn with_a_rejected_voucher(scene: fn(Office)) {
  with_winter_and_camps(team => {
    _ = team.enter(trucking("PV-17"))
    expect team.north.disallow(team.make_claim(winter), 1).json_at("cost") == "600.000"
    expect team.program.post("/expenses/1/void", "").status() == 403
    expect team.finance.post("/expenses/1/void", "").status() == 200
    scene(team)
  })
}

test "a cost that's entered again is kept from each grant that has rejected it" {
  with_a_rejected_voucher(team => {
    second = team.enter(Receipt { amount: 900, spent_on: "2026-12-16", voucher: " pv-17" })
    expect shares_in(second) == "900.000 proposed on {camps}"
    expect team.finance.get("/grants/{winter}").json_at("budget_lines.0.unspent") == "600.000"
    expect team.listed("only=rejected") == []

    expect shares_in(team.propose_again(2)) == "900.000 proposed on {camps}"
    by_hand = team.divide(2, [(winter, 100)])
    expect by_hand.status() == 409 and by_hand.text_at("code") == "already_disallowed"
    expect team.shares(2) == "900.000 proposed on {camps}"

    expect team.north.disallow(team.make_claim(camps), 1).json_at("overhead_reversed") == "90.000"
    expect team.finance.get("/expenses/2").json_at("unfunded") == "900.000"
    expect team.listed("only=rejected") == [2]
    expect team.finance.post("/expenses/2/void", "").status() == 200

    third = team.enter(trucking("PV-17"))
    expect third.status() == 201 and third.json_at("unfunded") == "1000.000"
  })
}

test "a rejected voucher is kept from the grant when it's pasted in from Arabic text" {
  with_a_rejected_voucher(team => {
    again = team.enter(trucking("PV-١٧\u{200f}"))
    expect again.text_at("voucher") == "PV-١٧\u{200f}"
    expect shares_in(again) == "1000.000 proposed on {camps}"
    expect shares_in(team.propose_again(2)) == "1000.000 proposed on {camps}"
  })
}

test "a rejected voucher is kept from the grant in another place and category too" {
  with_a_rejected_voucher(team => {
    expect team.finance.patch("/grants/{winter}", `{"budget":{"food":2000}}`).status() == 200
    bread = Receipt { amount: 50, location: "zaatari", category: "food" }
    expect shares_in(team.enter(bread)) == "50.000 proposed on {winter}"
    expect shares_in(team.enter(Receipt { ..bread, voucher: "PV-17" })) == ""
  })
}

test "an entry with another voucher, or with none, is a new cost" {
  with_a_rejected_voucher(team => {
    vouchers: List<Text?> = ["PV-18", none, none]
    for voucher in vouchers {
      entered = team.enter(trucking(voucher))
      expect shares_in(entered) == "600.000 proposed on {winter}, 400.000 proposed on {camps}"
      expect team.north.disallow(team.make_claim(winter), 1).status() == 200
      expect team.finance.post("/expenses/{entered.int_at("id")}/void", "").status() == 200
    }
  })
}

test "program staff may void a later entry that has no line, and its voucher stays rejected" {
  with_a_rejected_voucher(team => {
    for id in 2..=4 {
      expect shares_in(team.enter(trucking("PV-17"))) == "1000.000 proposed on {camps}"
      expect team.program.post("/expenses/{id}/void", "").status() == 200
    }
  })
}

// ## Any way of typing a voucher

type Digit = Int where 0 <= it <= 9
type Symbol = letter | accented_letter | hyphen | digit(Digit)
type Meaning = List<Symbol> where 1 <= it.size <= 5

fn chars_with(property: Str) -> List<Char> {
  ranges = unicode.property_ranges(property) else panic("that's a property")
  var found = List<Char>()
  for range in ranges.chunks(2) {
    for code in range[0]..=range[1] { found.push(Char.of(u32(code)) else panic("that's a Char")) }
  }

  found
}

const invisibles: List<Char> = chars_with("Default_Ignorable_Code_Point")
const digits: List<Char> = chars_with("Nd")  // Each script has 0 to 9 in a row.

fn maybe_invisible() -> Text {
  if Sim.below(2) == 0 { "" } else { "{sim.one_of(invisibles)}" }
}

fn margin() -> Text {
  "{maybe_invisible()}{sim.one_of(["", " ", "\u{a0}"])}{maybe_invisible()}"
}

fn Symbol.typed(self) -> Text {
  match self {
    :letter => sim.one_of(["c", "C"])
    :accented_letter => if Sim.below(2) == 0 { "ç" } else { "C{maybe_invisible()}\u{327}" }
    :hyphen => sim.one_of([
      "-",
      "\u{2010}",
      "\u{2011}",
      "\u{2012}",
      "\u{2013}",
      "\u{2014}",
      "\u{2015}",
      "\u{2212}",
    ])
    :digit(value) => "{digits[10 * Sim.below(digits.size / 10) + value]}"
  }
}

fn typed(meaning: Meaning) -> Text {
  margin() + meaning.map(symbol => symbol.typed() + maybe_invisible()).join("") + margin()
}

test "two entries are one cost just when their vouchers mean the same" (
  meaning: Meaning,
  other: Meaning,
) {
  set_time_limit(5m)
  with_winter_and_camps(team => {
    expect team.enter(trucking(typed(meaning))).status() == 201
    for _ in 0..10 {
      expect is_conflict(team.enter(trucking(typed(meaning))), "voucher_taken")
    }

    expect team.north.disallow(team.make_claim(winter), 1).status() == 200
    expect team.void(1).status() == 200
    expect shares_in(team.enter(trucking(typed(meaning)))) == "1000.000 proposed on {camps}"
    expect is_conflict(team.divide(2, [(winter, 1)]), "already_disallowed")

    if other != meaning {
      expect shares_in(team.enter(trucking(typed(other))))
        == "600.000 proposed on {winter}, 400.000 proposed on {camps}"
    }
  })
}

test "a key drops every invisible character, and reads every digit" {
  for char in invisibles {
    expect key("{char} C{char}\u{327}{char}1 {char}") == key("ç1")
  }

  for index, char in digits { expect key("{char}") == "{index % 10}" }
}

test "any other difference between vouchers counts" {
  different: List<Text> = [
    "PV-17",
    "PV17",
    "PV-017",
    "PV -17",
    "PV--17",
    "PV_17",
    "PV-¹⁷",
    "PV-⑰",
    "ＰＶ-17",
    "\u{420}V-17",
    "PV\u{2016}17",
    "PV\u{2043}17",
    "PV\u{ff0d}17",
    "PV\u{640}17",
  ]
  expect Set.of(different.map(voucher => key(voucher))).size == different.size
}

// ## Vouchers that were stored when they were compared as names are

test "two stored vouchers that now match are both claimed, and a new entry answers to both" {
  with_old_vouchers(old_twins, team => {
    receipt = Receipt { ..trucking("PV-17"), amount: 100 }
    made = team.make_claim(winter)
    expect team.due(made) == "214.000"
    expect team.enter(receipt).text_at("error") == "Expense 1 already has that voucher."

    expect team.withdraw(made, 1).status() == 200 and team.void(1).status() == 200
    refused = team.enter(receipt)
    expect is_conflict(refused, "voucher_taken")
    expect refused.text_at("error") == "Expense 2 already has that voucher."

    expect team.north.disallow(made, 2).status() == 200 and team.void(2).status() == 200
    expect shares_in(team.enter(receipt)) == "100.000 proposed on {camps}"
  })
}

test "a disallowance of one stored voucher doesn't touch another that now matches it" {
  (rejected, other) = each((1, 2), (2, 1))
  with_old_vouchers(old_twins, team => {
    made = team.submit(winter, "\{\"expense_ids\":[{rejected}]\}").int_at("id")
    expect team.north.disallow(made, 1).status() == 200 and team.void(rejected).status() == 200
    expect shares_in(team.propose_again(other)) == "100.000 proposed on {winter}"
    expect team.due(team.make_claim(winter)) == "107.000"
  })
}

test "a new entry takes on the disallowances of all the stored vouchers that it matches" {
  with_old_vouchers(old_twins, team => {
    expect team.divide(2, [(camps, 100)]).status() == 200
    for made in [team.make_claim(winter), team.make_claim(camps)] {
      expect team.north.disallow(made, 1).status() == 200
    }

    _ = (team.void(1), team.void(2))
    expect team.enter(trucking("PV\u{2212}۱۷")).json_at("unfunded") == "1000.000"
  })
}

test "the upgrade reaches every stored voucher, even past one that's invisible" {
  var stored: Sql = "('\u{200f}', '\u{200f}', 0, null)"
  for _ in 0..2 * keys_per_statement { stored = "{stored}, ('PV-١', 'pv-١', 0, 1)" }
  with_old_vouchers("{stored}, ('PV-٢', 'pv-٢', 0, null)", team => {
    expect team.finance.get("/expenses/1").text_at("voucher") == "\u{200f}"
    expect is_conflict(team.enter(trucking("PV-2")), "voucher_taken")
  })
}

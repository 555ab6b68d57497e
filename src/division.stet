// How a cost is divided among budget lines.
import ./eligibility { Cost, Exclusion, Source, may_pay }
import ./money { Amount, Price }

pub data Part { source: Source, amount: Price }

spec fn total(parts: [Part]) -> Int { parts.sum(part => part.amount.units) }

spec fn taken_from(line: Int, parts: [Part]) -> Int {
  parts.sum(part => if part.source.budget_line_id == line { part.amount.units } else { 0 })
}

spec fn room_in(line: Int, sources: [Source]) -> Int {
  sources.sum(source => if source.budget_line_id == line { source.room.units } else { 0 })
}

spec fn is_filled(source: Source, parts: [Part]) -> Bool {
  source.room == 0 or any part in parts { part.source == source and part.amount == source.room }
}

// Divides `wanted` among the lines that may pay for the cost, filling the one whose grant ends
// soonest first. Of two that end on the same day, the older grant goes first. What doesn't fit
// anywhere is left out.
pub fn propose(cost: Cost, wanted: Amount, sources: [Source]) -> List<Part> {
  // No donor is asked for more than the cost, for a cost that it excludes, or for money that it
  // hasn't got.
  claim total(result) <= wanted.units
  claim every part in result { sources.has(part.source) and may_pay(part.source, cost) }
  claim every part in result { part.amount <= part.source.room }
  claim every line: Int { taken_from(line, result) <= room_in(line, sources) }

  // The office isn't left to pay while a grant could.
  claim every source in sources {
    if may_pay(source, cost) and total(result) < wanted.units { is_filled(source, result) }
  }

  // A grant isn't used while one that ends sooner could pay.
  claim every part in result {
    every source in sources {
      if may_pay(source, cost) and source.ends_on < part.source.ends_on {
        is_filled(source, result)
      }
    }
  }

  // Nor while an older one that ends on the same day could.
  claim every part in result {
    every source in sources {
      if may_pay(source, cost)
          and source.ends_on == part.source.ends_on
          and source.grant_id < part.source.grant_id {
        is_filled(source, result)
      }
    }
  }

  in_order = sources.sorted_by(source => (source.ends_on, source.grant_id))
  var parts = List<Part>(), left: Amount = wanted
  for at, source in in_order {
    invariant total(parts) + left.units == wanted.units
    invariant every done in in_order[..at] {
      if may_pay(done, cost) and left > 0 { is_filled(done, parts) }
    }

    invariant every line: Int { taken_from(line, parts) <= room_in(line, in_order[..at]) }

    amount = min(left, source.room)
    if amount > 0 and source.exclusion(cost) is none {
      parts.push(Part { source, amount })
      left -= amount
    }
  }

  parts
}

pub type Refusal =
  | repeated(budget_line_id: Int)
  | excluded(budget_line_id: Int, why: Exclusion)
  | over_budget(budget_line_id: Int)
  | over_cost

spec fn fits(part: Part, cost: Cost) -> Bool {
  may_pay(part.source, cost) and part.amount <= part.source.room
}

spec fn has_no_repeat(parts: [Part]) -> Bool {
  every later in 0..parts.size {
    every part in parts[..later] {
      part.source.budget_line_id != parts[later].source.budget_line_id
    }
  }
}

// Returns what's wrong with a division that a person chose, or none if it's allowed. It may use the
// grants in any order, and leave some of the cost out.
pub fn refusal(cost: Cost, unclaimed: Amount, parts: [Part]) -> Refusal? {
  claim (result is none)
    == (total(parts) <= unclaimed.units and has_no_repeat(parts) and parts.all(p => fits(p, cost)))

  var left: Amount = unclaimed
  for at, part in parts {
    line = part.source.budget_line_id
    if parts[..at].any(earlier => earlier.source.budget_line_id == line) { return :repeated(line) }
    if part.source.exclusion(cost) is some(why) { return :excluded(line, why) }
    if part.amount > part.source.room { return :over_budget(line) }
    if part.amount > left { return :over_cost }
    left -= part.amount
  }

  none
}

// Where a claim's line stands, what a donor's decision does to it, and what's then due.
import json { Json }
import sql { Row }
import ./money { Amount, Jod, Price }
import ./shares { Status }

pub data Standing is Json, Row {
  status: Status,
  cost: Price,
  overhead: Amount,
  cost_disallowed: Amount,
  cost_withdrawn: Amount,
  overhead_reversed: Amount,
}

pub type Decision = accept | disallow
pub data AlreadyDecided {}

// What the donor is asked to pay for a line, in fils.
spec fn due(line: Standing) -> Int {
  live_cost = if line.status == :disallowed { 0 } else { line.cost.units }
  live_cost + line.overhead.units - line.overhead_reversed.units
}

// The database checks this of each line, in `disallowing_reverses_overhead`.
spec fn has_right_reversal(line: Standing) -> Bool {
  line.overhead_reversed.units == if line.status == :disallowed { line.overhead.units } else { 0 }
}

// An audit may disallow a line that was accepted. A disallowed line is final, since its cost may
// have gone to another grant by then.
pub fn Standing.after(self, decision: Decision) -> Standing {
  claim succeeds == (@status == :submitted or (@status == :accepted and decision == :disallow))
  claim if succeeds { result.cost == @cost and result.overhead == @overhead }
  claim if succeeds and has_right_reversal(self) { has_right_reversal(result) }
  claim if succeeds and decision == :accept {
    result.status == :accepted and due(result) == due(self)
  }

  // A donor pays nothing for a cost that it disallowed, and the office pays back no extra.
  claim if succeeds and decision == :disallow { result.status == :disallowed and due(result) == 0 }

  match (@status, decision) {
    (:submitted, :accept) => Standing { ..self, status: :accepted }
    (:submitted | :accepted, :disallow) => {
      Standing { ..self, status: :disallowed, cost_disallowed: @cost, overhead_reversed: @overhead }
    }
    else => fail AlreadyDecided {}
  }
}

// A claim's lines, as the database adds them up.
pub data Totals is Json, Row {
  cost: Jod,
  overhead: Jod,
  cost_disallowed: Jod,
  cost_withdrawn: Jod,
  overhead_reversed: Jod,
}

spec fn adds_up(totals: Totals, lines: [Standing]) -> Bool {
  totals.cost.units == lines.sum(line => line.cost.units)
    and totals.overhead.units == lines.sum(line => line.overhead.units)
    and totals.cost_disallowed.units
      == lines.sum(line => if line.status == :disallowed { line.cost.units } else { 0 })
    and totals.overhead_reversed.units == lines.sum(line => line.overhead_reversed.units)
}

// This is the `due` in each reply that shows a claim.
pub fn Totals.due(self) -> Jod {
  @cost + @overhead - @cost_disallowed - @cost_withdrawn - @overhead_reversed
}

pub proof fn only_live_lines_are_due(totals: Totals, lines: [Standing]) {
  require adds_up(totals, lines)
  require every line in lines { has_right_reversal(line) }
  claim totals.due().units == lines.sum(line => due(line))

  // A donor is asked for just what it would be if the lines that it disallowed had never been
  // claimed.
  claim totals.due().units == lines
    .filter(line => line.status != :disallowed)
    .sum(line => line.cost.units + line.overhead.units)
}

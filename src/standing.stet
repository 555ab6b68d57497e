// Where a claim's line stands, what accepting or crediting it does, and what's then due.
import json { Json }
import sql { Row }
import ./credits { Kind }
import ./money { Amount, Jod, Price }
import ./shares { Status }

pub data Standing is Json, Row {
  status: Status,
  cost: Price,
  overhead: Amount,
  cost_disallowed: Amount,
  cost_withdrawn: Amount,
  overhead_reversed: Amount,
}

pub type Refusal = already_decided | over_line

// The line's live cost, the overhead that it keeps, and what the donor is asked to pay, in fils.
pub spec fn live(line: Standing) -> Int {
  line.cost.units - line.cost_disallowed.units - line.cost_withdrawn.units
}

pub spec fn kept(line: Standing) -> Int { line.overhead.units - line.overhead_reversed.units }
spec fn due(line: Standing) -> Int { live(line) + kept(line) }

// The database checks this of each line, in `crediting_reverses_overhead`.
spec fn has_right_reversal(line: Standing) -> Bool {
  kept(line) * line.cost.units
    <= line.overhead.units * live(line)
    < (kept(line) + 1) * line.cost.units
}

pub fn Standing.accepted(self) -> Standing {
  claim succeeds == (@status == :submitted)
  claim if succeeds {
    result == Standing { ..self, status: :accepted } and due(result) == due(self)
  }

  if @status != :submitted { fail Refusal.already_decided }
  Standing { ..self, status: :accepted }
}

// What a credit takes off a line, and where that leaves it.
pub data Reduction { cost: Price, overhead: Amount, after: Standing }

// With no amount, this credits all the live cost. An audit may credit a line that was accepted.
pub fn Standing.credited(self, kind: Kind, amount: Price?) -> Reduction {
  spec wanted = if amount is some(part) { part.units } else { live(self) }
  claim succeeds == (@status is :submitted | :accepted and wanted <= live(self))
  claim if succeeds {
    result.cost.units == wanted
      and result.after.cost == @cost
      and result.after.overhead == @overhead
      and has_right_reversal(result.after)
  }

  claim if succeeds {
    result.after.cost_disallowed.units - @cost_disallowed.units
      == if kind == :disallowed { wanted } else { 0 }
  }

  claim if succeeds {
    result.after.status
      == if wanted < live(self) {
        @status
      } else if kind == :disallowed or @cost_disallowed > 0 {
        :disallowed
      } else {
        :withdrawn
      }
  }

  // The line falls by just what the credit says.
  claim if succeeds {
    live(result.after) == live(self) - result.cost.units
      and kept(result.after) == kept(self) - result.overhead.units
  }

  // The office pays back no more than it claimed, and a donor pays nothing for a line that's gone.
  claim if succeeds { live(result.after) >= 0 and kept(result.after) >= 0 }
  claim if succeeds and result.after.status != @status { due(result.after) == 0 }

  live_cost = @cost - @cost_disallowed - @cost_withdrawn
  if @status is not :submitted | :accepted { fail Refusal.already_decided }
  cost: Price = amount else live_cost
  if cost > live_cost { fail Refusal.over_line }

  var after = self
  match kind {
    :disallowed => after.cost_disallowed += cost
    :withdrawn => after.cost_withdrawn += cost
  }

  after.overhead_reversed = @overhead - money.overhead_kept(@overhead, live_cost - cost, @cost)
  if cost == live_cost {
    after.status = if after.cost_disallowed > 0 { :disallowed } else { :withdrawn }
  }

  Reduction { cost, overhead: after.overhead_reversed - @overhead_reversed, after }
}

pub proof fn pieces_reverse_the_same_overhead(
  line: Standing,
  kinds: [Kind; 3],
  part: Price,
  rest: Price,
  whole: Price,
) {
  require line.status is :submitted | :accepted and has_right_reversal(line)
  require part + rest == whole and whole.units <= live(line)
  claim line.credited(kinds[0], part).overhead
      + line.credited(kinds[0], part).after.credited(kinds[1], rest).overhead
    == line.credited(kinds[2], whole).overhead
}

// A claim's lines, as the database adds them up.
pub data Totals is Json, Row {
  cost: Jod,
  overhead: Jod,
  cost_disallowed: Jod,
  cost_withdrawn: Jod,
  overhead_reversed: Jod,
}

spec fn adds_up(totals: Totals, lines: [Standing]) -> Bool {
  totals.cost.units == lines.sum(line => line.cost.units)
    and totals.overhead.units == lines.sum(line => line.overhead.units)
    and totals.cost_disallowed.units == lines.sum(line => line.cost_disallowed.units)
    and totals.cost_withdrawn.units == lines.sum(line => line.cost_withdrawn.units)
    and totals.overhead_reversed.units == lines.sum(line => line.overhead_reversed.units)
}

// This is the `due` in each reply that shows a claim.
pub fn Totals.due(self) -> Jod {
  @cost + @overhead - @cost_disallowed - @cost_withdrawn - @overhead_reversed
}

// A donor is asked for just the live cost of each line, and the overhead that it keeps.
pub proof fn only_live_cost_is_due(totals: Totals, lines: [Standing]) {
  require adds_up(totals, lines)
  require every line in lines { has_right_reversal(line) }
  claim totals.due().units == lines.sum(line => due(line))

  // That's what it would be if the lines that have no live cost had never been claimed.
  claim totals.due().units == lines.filter(line => live(line) != 0).sum(line => due(line))
}

// Where a claim's line stands, and what a donor's decision does to it.
import json { Json }
import sql { Row }
import ./money { Amount, Price }
import ./shares { Status }

pub data Standing is Json, Row {
  status: Status,
  cost: Price,
  overhead: Amount,
  overhead_reversed: Amount,
}

pub type Decision = accept | disallow
pub data AlreadyDecided {}

// What the donor is asked to pay for a line, in fils.
spec fn due(line: Standing) -> Int {
  live_cost = if line.status == :disallowed { 0 } else { line.cost.units }
  live_cost + line.overhead.units - line.overhead_reversed.units
}

// An audit may disallow a line that was accepted. A disallowed line is final, since its cost may
// have gone to another grant by then.
pub fn Standing.after(self, decision: Decision) -> Standing {
  claim succeeds == (@status == :submitted or (@status == :accepted and decision == :disallow))
  claim if succeeds { result.cost == @cost and result.overhead == @overhead }
  claim if succeeds and decision == :accept {
    result.status == :accepted and due(result) == due(self)
  }

  // A donor pays nothing for a cost that it disallowed, and the office pays back no extra.
  claim if succeeds and decision == :disallow { result.status == :disallowed and due(result) == 0 }

  match (@status, decision) {
    (:submitted, :accept) => Standing { ..self, status: :accepted }
    (:submitted | :accepted, :disallow) => {
      Standing { ..self, status: :disallowed, overhead_reversed: @overhead }
    }
    else => fail AlreadyDecided {}
  }
}

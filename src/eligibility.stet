// Which budget lines may pay for a cost.
import sql
import time { Date }
import ./money { Amount }

// What a grant's terms ask about an expense.
pub data Cost { spent_on: Date, location: Text, category: Text }

// A budget line with its grant's terms, as one expense finds it.
pub data Source {
  budget_line_id: Int,
  grant_id: Int,
  starts_on: Date,
  ends_on: Date,
  locations: List<Text>,
  category: Text,
  room: Amount,          // What's left of the line, after what's proposed and what's claimed.
  has_disallowed: Bool,  // Whether this grant has disallowed any of the cost, in any entry of it.
}

pub Source is sql.Row

pub type Exclusion = outside_dates | other_location | other_category | already_disallowed

pub spec fn may_pay(source: Source, cost: Cost) -> Bool {
  source.starts_on <= cost.spent_on <= source.ends_on
    and source.locations.has(cost.location)
    and source.category == cost.category
    and not source.has_disallowed
}

// Returns why this line can't pay for the cost, or none if it can.
pub fn Source.exclusion(self, cost: Cost) -> Exclusion? {
  claim (result is none) == may_pay(self, cost)

  if cost.spent_on < @starts_on or cost.spent_on > @ends_on { return :outside_dates }
  if not @locations.has(cost.location) { return :other_location }
  if @category != cost.category { return :other_category }
  if @has_disallowed { return :already_disallowed }
  none
}

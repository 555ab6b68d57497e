// Amounts of money, and the overhead that a grant pays on them.

// Jordanian dinars, to the fils.
pub type Jod = Decimal(3)

// The limit is far above any office's budget. It keeps totals exact in a client's JSON numbers too.
pub type Amount = Jod where 0 <= it <= 1_000_000_000
pub type Price = Amount where it > 0

pub type Hundredths = Decimal(2)
pub type Percent = Hundredths where 0 <= it <= 100

pub fn overhead_on(cost: Amount, rate: Percent) -> Amount {
  // It's the rate's share of the cost, less any fraction of a fils.
  claim result.units * 10_000 <= cost.units * rate.units < (result.units + 1) * 10_000
  claim result <= cost

  Jod.units(cost.units * rate.units / 10_000)
}

// Cutting a cost into two lines never gets more overhead out of a donor.
pub proof fn dividing_gains_no_overhead(part: Amount, rest: Amount, whole: Amount, rate: Percent) {
  require part + rest == whole
  claim overhead_on(part, rate) + overhead_on(rest, rate) <= overhead_on(whole, rate)
}

// How much of the overhead on `cost` a line keeps, once only `live` of that cost is left.
pub fn overhead_kept(overhead: Amount, live: Amount, cost: Price) -> Amount {
  require live <= cost
  claim result.units * cost.units <= overhead.units * live.units < (result.units + 1) * cost.units

  // The product can be too large for an Int.
  Jod.units(overhead.units.mul_div(live.units, cost.units, :floor) else never)
}

expect overhead_on(1000, 7) == 70
expect overhead_on(0.014, 7) == 0
expect overhead_on(33.333, 12.5) == 4.166
expect overhead_on(1_000_000_000, 100) == 1_000_000_000

// The claims say nothing of a call that panics, so this looks for one at any size.
test "any line can be credited to nothing, a piece at a time" (
  cost: Price,
  rate: money.Percent,
  pieces: List<(Kind, Price)>,
) {
  overhead = money.overhead_on(cost, rate)
  var line = Standing {
    status: :submitted,
    cost,
    overhead,
    cost_disallowed: 0,
    cost_withdrawn: 0,
    overhead_reversed: 0,
  }

  var left: Jod = cost, reversed: Jod = 0
  for (kind, amount) in pieces {
    if amount >= left { continue }
    taken = line.credited(kind, amount)
    left -= amount
    reversed += taken.overhead
    line = taken.after
  }

  rest = line.credited(:withdrawn, none)
  expect rest.cost == left and reversed + rest.overhead == overhead
}

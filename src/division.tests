import ./eligibility { water_in_azraq, water_line }

fn proposed(wanted: Amount, sources: [Source]) -> Text {
  parts = propose(water_in_azraq(15), wanted, sources)
  parts.map(part => "{part.source.grant_id}: {part.amount}").join(", ")
}

test "the grant that ends soonest is filled first, whatever order they come in" {
  lines = [water_line(1, 30, 100), water_line(2, 20, 40), water_line(3, 25, 0.005)]
  expect proposed(30, lines) == "2: 30.000"
  expect proposed(40, lines) == "2: 40.000"
  expect proposed(100, lines) == "2: 40.000, 3: 0.005, 1: 59.995"
}

test "of two grants that end together, the older goes first" {
  expect proposed(50, [water_line(2, 20, 40), water_line(1, 20, 40)]) == "1: 40.000, 2: 10.000"
}

test "lines that are full or excluded are passed over, and the rest is left out" {
  refused = Source { ..water_line(3, 16, 100), has_disallowed: true }
  lines = [water_line(1, 14, 100), water_line(2, 15, 0), refused, water_line(4, 30, 25)]
  expect proposed(100, lines) == "4: 25.000"
  expect proposed(100, []) == ""
  expect proposed(0, lines) == ""
}

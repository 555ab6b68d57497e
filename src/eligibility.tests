pub fn march(day: Int) -> Date { Date.of(2027, 3, day) else panic("that's a day of March") }

pub fn water_in_azraq(day: Int) -> Cost {
  Cost { spent_on: march(day), location: "azraq", category: "water" }
}

// A line for water in two camps, from the 10th of March.
pub fn water_line(id: Int, last_day: Int, room: Amount) -> Source {
  Source {
    budget_line_id: id,
    grant_id: id,
    starts_on: march(10),
    ends_on: march(last_day),
    locations: ["zaatari", "azraq"],
    category: "water",
    room,
    has_disallowed: false,
  }
}

test "a grant's first and last days are inside it" {
  line = water_line(1, 20, 100)
  expect line.exclusion(water_in_azraq(each(10, 15, 20))) is none
  expect line.exclusion(water_in_azraq(each(9, 21))) == :outside_dates
}

test "another place, another category or an earlier refusal excludes a cost" {
  (line, cost) = (water_line(1, 20, 100), water_in_azraq(15))
  expect line.exclusion(Cost { ..cost, location: "irbid" }) == :other_location
  expect line.exclusion(Cost { ..cost, category: "food" }) == :other_category
  expect Source { ..line, has_disallowed: true }.exclusion(cost) == :already_disallowed
}

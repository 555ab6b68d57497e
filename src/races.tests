// Two different changes to the same money at once. Each has to end as if one of them had come
// first.
import tasks
import server/scenarios { Reply }
import ./office { Office, Receipt, Terms, with_office }

with scenarios

fn race(first: concurrent fn() -> Reply, second: concurrent fn() -> Reply) -> (Reply, Reply) {
  replies =
    simulate(only: [], () => tasks.map_index(2, i => if i == 0 { first() } else { second() }))
  (replies[0], replies[1])
}

// Expense 1 is for 100, all of it on the first of two grants.
fn with_a_proposal(scene: fn(Office)) {
  with_office(team => {
    _ = (team.add_grant(Terms { name: "Camps" }), team.add_grant(Terms { name: "Next" }))
    _ = team.spend(100)
    scene(team)
  })
}

test "a claim that's made while the rate is amended gets one rate or the other" {
  set_time_limit(5m)
  with_a_proposal(team => {
    (amended, made) =
      race(() => team.finance.patch("/grants/1", `{"overhead_percent":10}`), () => team.submit(1))
    expect amended.status() == 200 and made.json_at("overhead") is "7.000" | "10.000"
  })
}

test "an expense never goes to a grant whose place is being taken away" {
  set_time_limit(5m)
  with_a_proposal(team => {
    (amended, entered) = race(
      () => team.finance.patch("/grants/1", `{"locations":["azraq"]}`),
      () => team.enter(Receipt { amount: 5, location: "zaatari" }),
    )
    expect entered.status() == 201
    expect "{amended.status()}: {team.shares(entered.int_at("id"))}" is "200: 5.000 proposed on 2"
      | "409: 5.000 proposed on 1"
  })
}

test "an expense is either voided or claimed, and never both" {
  set_time_limit(5m)
  with_a_proposal(team => {
    (voided, made) = race(() => team.program.post("/expenses/1/void", ""), () => team.submit(1))
    expect "{voided.status()} {made.status()}: {team.shares(1)}" is "200 409: "
      | "409 201: 100.000 submitted on 1"
  })
}

test "a line that's accepted as it's disallowed stays disallowed" {
  set_time_limit(5m)
  with_a_proposal(team => {
    made = team.make_claim(1)
    (disallowed, accepted) =
      race(() => team.north.disallow(made, 1), () => team.north.accept(made, 1))
    expect disallowed.status() == 200 and accepted.status() is 200 | 409
    expect team.shares(1) == "100.000 disallowed on 1, 100.000 proposed on 2"
    expect team.north.client.get("/claims/{made}").json_at("due") == "0.000"
  })
}

test "program staff can't void an expense as its line is being disallowed" {
  set_time_limit(5m)
  with_a_proposal(team => {
    made = team.make_claim(1)
    (disallowed, voided) =
      race(() => team.north.disallow(made, 1), () => team.program.post("/expenses/1/void", ""))
    expect disallowed.status() == 200 and voided.status() is 403 | 409
    expect team.shares(1) == "100.000 disallowed on 1, 100.000 proposed on 2"
  })
}

test "refunded money is never claimed" {
  set_time_limit(5m)
  with_a_proposal(team => {
    (refunded, made) = race(() => team.refund(1, 30), () => team.submit(1))
    expect made.status() == 201
    expect "{refunded.status()}: {team.shares(1)}" is "200: 70.000 submitted on 1"
      | "409: 100.000 submitted on 1"
  })
}

test "program staff can't void an expense as it's being refunded" {
  set_time_limit(5m)
  with_a_proposal(team => {
    (refunded, voided) =
      race(() => team.refund(1, 30), () => team.program.post("/expenses/1/void", ""))
    expect "{refunded.status()} {voided.status()}: {team.shares(1)}" is "409 200: "
      | "200 403: 70.000 proposed on 1"
  })
}

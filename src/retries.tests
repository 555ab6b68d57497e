// A write that's repeated with its `Idempotency-Key` is done once.
import server/scenarios { Reply, kill, move_clock, start }
import ./office {
  Donor, Office, Receipt, is_conflict, shown, trucking, winter, with_winter_and_camps,
}

with scenarios

fn with_key(team: Office, key: Str) -> Office {
  Office {
    ..team,
    program: team.program.with_header("idempotency-key", key),
    finance: team.finance.with_header("idempotency-key", key),
    north: Donor { ..team.north, client: team.north.client.with_header("idempotency-key", key) },
  }
}

fn expect_same(first: Reply, again: Reply) {
  expect (again.status(), again.body) == (first.status(), first.body)
}

test "an entry that's repeated a day or a year later is claimed once" {
  with_winter_and_camps(team => {
    (laptop, receipt) = (with_key(team, "entry"), Receipt { ..trucking(none), amount: 300 })
    first = laptop.enter(receipt)
    expect first.status() == 201

    move_clock(25h)
    expect_same(first, laptop.enter(receipt))

    move_clock(24h * 400)
    kill()
    start([])
    expect_same(first, laptop.enter(receipt))
    expect is_conflict(laptop.enter(Receipt { ..receipt, amount: 301 }), "key_reused")
    expect shown(team.submit(winter), "lines due") == "1 321.000"
  })
}

fn today_and_tomorrow(send: fn() -> Reply) -> Reply {
  first = send()
  move_clock(25h)
  expect_same(first, send())
  first
}

test "a refund, a claim and a credit that are repeated the next day are each made once" {
  with_winter_and_camps(team => {
    _ = team.enter(trucking("PV-17"))
    _ = today_and_tomorrow(() => with_key(team, "refund").refund(1, 100))
    made = today_and_tomorrow(() => with_key(team, "claim").submit(winter)).int_at("id")
    _ = today_and_tomorrow(() => with_key(team, "disallowance").north.disallow(made, 1, 100))
    _ = today_and_tomorrow(() => with_key(team, "withdrawal").withdraw(made, 1, 100))

    expect team.finance.get("/claims/{made}/credits").int_at("items.size") == 2
    expect team.due(made) == "428.000"
    expect shown(team.finance.get("/expenses/1"), "refunded claimed unfunded")
      == "100.000 400.000 100.000"
    expect team.shares(1) == "600.000 submitted on 1, 400.000 proposed on 2"
  })
}

test "a repeat whose proposals have been replaced is told that it's done, early or late" {
  with_winter_and_camps(team => {
    laptop = with_key(team, "entry")
    _ = (laptop.enter(trucking(none)), team.propose_again(1))
    move_clock(each(1s, 25h))
    expect is_conflict(laptop.enter(trucking(none)), "already_done")
    expect team.listed("") == [1]
  })
}

// A donor sees nothing of an expense's other funding. Each test plays two worlds that differ only
// in that, and North has to be sent the same bytes in both, by every route.
import server/scenarios { Reply }
import server/two_worlds
import ./money { Jod }
import ./office { Donor, Office, Receipt, Terms, new_donor, new_office, water, with_server }

with scenarios

// North's grant is the first, and South's the second. Each has one budget line, with the same id.
fn expect_hidden(
  first: concurrent fn(Office, Donor) -> Reply,
  second: concurrent fn(Office, Donor) -> Reply,
) {
  two_worlds.run(with_server, worlds => {
    (team, south) = (new_office(), new_donor("South"))
    _ = team.add_grant(Terms { name: "Camps", budget: water(100) })
    _ = team.add_grant(Terms { name: "Wells", donor_id: south.id, ends_on: "2028-06-30" })
    _ = team.spend(40)
    _ = worlds.secretly_either(
      owner: team.finance,
      outsiders: [team.north.client],
      () => first(team, south),
      () => second(team, south),
    )

    // Either way, North is asked for 60 of the second expense.
    made = team.submit(1)
    expect made.json_at("cost") == "100.000"
    id = made.int_at("id")
    expect team.north.accept(id, 2).status() == 200
    expect team.north.disallow(id, 2, 60.001).status() == 409
    expect team.north.disallow(id, 2, 10).status() == 200
    expect team.withdraw(id, 2, 5).status() == 200
    expect Office { ..team, finance: team.north.client }.withdraw(id, 2).status() == 403
    expect team.north.disallow(id, 2).status() == 200
    expect team.north.accept(id, 2).status() == 409
    expect team.north.client.put("/expenses/2/proposal", `{"shares":[]}`).status() == 403

    _ = (team.spend(5), team.submit(1))
    worlds.also_get([
      "/claims?limit=1",
      "/claims?grant_id=2",
      "/claims/{id}/lines?limit=1",
      "/claims/{id}/credits?limit=1",
    ])
  })
}

fn spend(team: Office, amount: Jod) -> Reply { team.enter(Receipt { amount }) }

test "a donor can't tell that there was more to an expense, which another donor was asked for" {
  set_time_limit(5m)
  expect_hidden(
    (team, _) => spend(team, 60),
    (team, south) => {
      _ = team.enter(Receipt { amount: 500, voucher: "PV-17" })
      other = team.make_claim(2)
      _ = team.withdraw(other, 1, 7)
      expect team.refund(2, 3).status() == 200
      south.accept(other, 1)
    },
  )
}

test "a donor can't tell whether another grant took the cost that it rejected" {
  set_time_limit(5m)
  expect_hidden(
    (team, _) => spend(team, 60),
    (team, _) => {
      expect team.finance.patch("/grants/2", `{"budget":{"water":0}}`).status() == 200
      spend(team, 60)
    },
  )
}

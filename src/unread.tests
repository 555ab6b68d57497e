// A write is refused if it's sent something that it wouldn't read.
import server/scenarios { anonymous }
import ./office { trucking, winter, with_winter_and_camps }

with scenarios

test "a void, a proposal or a claim doesn't ignore part of its request" {
  with_winter_and_camps(team => {
    entered = team.enter(trucking("PV-17"))
    by_hand = `{"shares":[{"budget_line_id":2,"amount":1000}]}`
    expect team.finance.post("/expenses/1/void", `{"amount":100}`).status() == 400
    expect team.finance.post("/expenses/1/proposal", by_hand).status() == 400

    path = "/grants/{winter}/claims?through=2026-11-30"
    expect team.finance.post(path, `{}`).status() == 400
    expect team.program.post(path, `{}`).status() == 403
    expect anonymous().post(path, `{}`).status() == 401
    expect team.finance.get("/expenses/1").body == entered.body

    expect team.finance.get("/expenses?x=1").status() == 200
    expect team.finance.post("/expenses/1/proposal?", "").status() == 200
    for body in ["", `{}`, " \{ \}\n"] {
      expect team.finance.post("/expenses/1/proposal", body).status() == 200
    }
  })
}

test "an amount in the wrong place doesn't decide a whole line" {
  with_winter_and_camps(team => {
    _ = team.enter(trucking("PV-17"))
    made = team.make_claim(winter)
    (line, why) = ("/claims/{made}/lines/1", `{"reason":"No receipt"}`)
    expect team.north.client.post("{line}/accept", `{"amount":100}`).status() == 400
    expect team.north.client.post("{line}/disallow?amount=100", why).status() == 400
    expect team.finance.post("{line}/withdraw?amount=100", why).status() == 400

    expect team.finance.get("/claims/{made}/lines").text_at("items.0.status") == "submitted"
    expect team.finance.get("/claims/{made}/credits").int_at("items.size") == 0
    expect team.due(made) == "642.000"
    expect team.north.client.post("{line}/accept", `{}`).status() == 200
  })
}

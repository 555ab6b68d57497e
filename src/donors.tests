import json
import tasks
import server/scenarios
import ./office { Terms, new_donor, add_person, admin, with_office, with_server }

with scenarios

test "the office sees its donors, and they don't see each other" {
  with_server(() => {
    north = new_donor("North")
    expect add_person("finance").get("/donors").text_at("items.0.name") == "North"
    expect north.client.get("/donors").status() == 403
    expect admin().post("/donors", `{"name":"North"}`).text_at("code") == "name_taken"
    expect admin().post("/donors", `{"name":" "}`).status() == 400
  })
}

test "a donor's account belongs to a donor, and no other does" {
  with_server(() => {
    north = new_donor("North")
    expect admin().get("/accounts").int_at("items.1.donor_id") == north.id
    for body in [
      `{"name":"Eva","role":"donor"}`,
      `{"name":"Eva","role":"donor","donor_id":99}`,
      `{"name":"Eva","role":"finance","donor_id":1}`,
    ] {
      expect admin().post("/accounts", body).status() == 400
    }
  })
}

test "a donor's or a grant's name is taken however it's typed" {
  with_office(team => {
    other = new_donor("Santé")
    _ = team.add_grant(Terms { name: "Santé" })
    for name in ["Santé ", "\u{a0}Santé", "SANTÉ", "Sante\u{301}"] {
      donor = admin().post("/donors", json.object().put("name", name).finish())
      for reply in [donor, team.post_grant(Terms { name })] {
        expect reply.status() == 409 and reply.text_at("code") == "name_taken"
      }
    }

    // An accent counts, and each donor has its own grants' names.
    expect admin().post("/donors", `{"name":"Sante"}`).status() == 201
    expect team.post_grant(Terms { name: "Sante" }).status() == 201
    expect team.post_grant(Terms { name: "SANTÉ", donor_id: other.id }).text_at("name") == "SANTÉ"
  })
}

test "of two spellings of a name that are sent at once, one is taken" {
  with_server(() => {
    bodies = [`{"name":"North"}`, `{"name":"north"}`]
    expect tasks.map_index(2, i => admin().post("/donors", bodies[i]).status()).sorted()
      == [201, 409]
  })
}

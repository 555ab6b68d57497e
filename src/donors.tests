import server/scenarios
import ./office { new_donor, add_person, admin, with_server }

with scenarios

test "the office sees its donors, and they don't see each other" {
  with_server(() => {
    north = new_donor("North")
    expect add_person("finance").get("/donors").text_at("items.0.name") == "North"
    expect north.client.get("/donors").status() == 403
    expect admin().post("/donors", `{"name":"North"}`).text_at("code") == "name_taken"
    expect admin().post("/donors", `{"name":" "}`).status() == 400
  })
}

test "a donor's account belongs to a donor, and no other does" {
  with_server(() => {
    north = new_donor("North")
    expect admin().get("/accounts").int_at("items.1.donor_id") == north.id
    for body in [
      `{"name":"Eva","role":"donor"}`,
      `{"name":"Eva","role":"donor","donor_id":99}`,
      `{"name":"Eva","role":"finance","donor_id":1}`,
    ] {
      expect admin().post("/accounts", body).status() == 400
    }
  })
}

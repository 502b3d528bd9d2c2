import keys
import server/scenarios { anonymous }
import ./scene { add_person, admin, with_server }

with scenarios
with Keys, keys.KeyChecks = scene.fake_keys()

test "only administrators add accounts and hand out tokens, and the head may list them" {
  with_server(() => {
    (ann, head) = (add_person("ann"), add_person("hana", "head"))
    for client in [ann.client, head.client] {
      expect client.post("/accounts", `{"name":"eve","role":"administrator"}`).status() == 403
      expect client.post("/accounts/1/token", "").status() == 403
      expect client.delete("/accounts/{ann.id}/token").status() == 403
    }

    expect anonymous().get("/accounts").status() == 401
    expect ann.client.get("/accounts").status() == 403
    expect head.client.get("/accounts").text_at("items.1.name") == "ann"
  })
}

test "a token stops working when it's replaced or revoked" {
  with_server(() => {
    (hana, ivo) = (add_person("hana", "head"), add_person("ivo", "administrator"))
    expect ivo.client.post("/accounts/{hana.id}/token", "").status() == 201
    expect admin().delete("/accounts/{ivo.id}/token").status() == 204
    expect hana.client.get("/accounts").status() == 401
    expect ivo.client.get("/accounts").status() == 401
  })
}

test "whoever's token it is, it stops working exactly if the reply says so" {
  with_server(() => {
    people = [scene.Person { id: 1, client: admin() }]
      + Role.all.map(role => add_person(role.name, role.name))
    (person, ivo) = (people[each(0..people.size)], add_person("ivo", "administrator").client)
    path = "/accounts/{person.id}/token"
    reply = if each(true, false) { ivo.delete(path) } else { ivo.post(path, "") }
    expect person.client.get("/terms").status() == if reply.status() < 300 { 401 } else { 200 }
  })
}

test "the first administrator's token isn't said to be revoked, since only its setting can do that" {
  with_server(() => {
    ivo = add_person("ivo", "administrator")
    expect ivo.client.delete("/accounts/1/token").status() == 409
    expect ivo.client.post("/accounts/1/token", "").status() == 409
    expect scene.refusal_of("update account set token_hash = 'x' where id = 1")
      == "admin_has_no_stored_token"
  })
}

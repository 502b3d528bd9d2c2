import keys
import tasks
import server/scenarios
import ./scene { add_person, add_term, admin, hire, with_server }

with scenarios
with Keys, keys.KeyChecks = scene.fake_keys()

fn status_of_contract(term: Int, teacher_id: Int) -> Int {
  admin()
    .post("/terms/{term}/contracts", json.object().put("teacher_id", teacher_id).finish())
    .status()
}

test "a teacher lists their own contracts, and staff list everyone's" {
  with_server(() => {
    (spring, other, ann, bo) = (add_term(), add_term(), add_person("ann"), add_person("bo"))
    for term in [spring, other] { _ = hire(term, ann) }
    _ = hire(spring, bo)

    expect ann.client.get("/contracts").int_at("items.size") == 2
    expect ann.client.get("/contracts?term_id={spring}").int_at("items.size") == 1
    expect add_person("hana", "head").client.get("/contracts").int_at("items.size") == 3
  })
}

test "only a teacher has a contract, and only one in a term, even if two are sent at once" {
  with_server(() => {
    (term, ann) = (add_term(), add_person("ann"))
    expect status_of_contract(term, 1) == 400
      and status_of_contract(term, 99) == 400
      and status_of_contract(99, ann.id) == 404
    expect tasks.map_index(2, _ => status_of_contract(term, ann.id)).sorted() == [201, 409]
  })
}

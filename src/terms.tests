import keys
import server/scenarios
import ./scene { add_person, admin, with_server }

with scenarios
with Keys, keys.KeyChecks = scene.fake_keys()

fn status_of_term(starts_on: Str, ends_on: Str) -> Int {
  body = json.object().put("name", "x").put("starts_on", starts_on).put("ends_on", ends_on)
  admin().post("/terms", body.finish()).status()
}

test "everyone sees the terms and their rules" {
  with_server(() => {
    _ = scene.add_term()
    listed = add_person("ann").client.get("/terms")
    expect listed.text_at("items.0.ends_on") == "2027-05-31"
    expect listed.int_at("items.0.notice_days") == 3 and listed.int_at("items.0.report_days") == 7
  })
}

test "a term lasts from one day to 24 months" {
  with_server(() => {
    expect status_of_term("2027-03-01", "2027-03-01") == 201
    expect status_of_term("2027-03-31", "2029-02-28") == 201
    expect status_of_term("2027-03-31", "2029-03-01") == 400
    expect status_of_term("2027-03-02", "2027-03-01") == 400
    expect status_of_term("0000-03-01", "0000-04-01") == 400
  })
}

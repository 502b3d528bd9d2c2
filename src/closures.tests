import keys
import server/scenarios
import ./fall
import ./scene {
  add_line, add_teacher, admin, amounts, close, skip_to, statement, statuses, with_class,
}

with scenarios
with Keys, keys.KeyChecks = scene.fake_keys()

test "a closed group's sessions end, in its own term only, until it's reopened" {
  with_class((term, ann) => {
    other_term = add_teacher(scene.add_term(), "bo", "FR1")
    skip_to("2027-03-13")
    id = close(term, `{"group":"FR1","from":"2027-03-15"}`).int_at("id")
    expect statuses(ann, 4) == "overdue due short_notice called_off"
    expect amounts(ann, "planned") == "60.00 60.00 60.00"
    expect amounts(other_term, "planned") == "240.00 240.00 240.00"

    later = scene.line_json("FR1", "2027-03-15T15:00")
    expect add_line(ann, later).text_at("code") == "group_closed"

    expect admin().delete("/closures/{id}").status() == 204
    expect amounts(ann, "planned") == "240.00 240.00 240.00"
  })
}

test "a merge ends one group's sessions, and leaves those of the group that it joins" {
  with_class((term, ann) => {
    bo = add_teacher(term, "bo", "FR2")
    for wrong in [
      `{"group":"FR9","from":"2027-03-15"}`,
      `{"group":"FR1","from":"2027-06-01"}`,
      `{"group":"FR1","from":"2027-03-15","merged_into":"FR1"}`,
      `{"group":"FR1","from":"2027-03-15","merged_into":"FR9"}`,
    ] {
      expect close(term, wrong).status() == 400
    }

    merge = `{"group":"FR1","from":"2027-03-15","merged_into":"FR2"}`
    expect close(term, merge).status() == 201 and close(term, merge).status() == 409
    expect close(term, `{"group":"FR2","from":"2027-03-15","merged_into":"FR1"}`).status() == 409

    expect amounts(ann, "planned") == "40.00 40.00 40.00"
    expect amounts(bo, "planned") == "240.00 240.00 240.00"
    expect statement(ann).text_at("lines.0.sessions.2.closure.merged_into") == "FR2"
    expect bo.client.get("/terms/{term}/closures").text_at("items.0.group") == "FR1"
  })
}

test "a closure that's entered late needs its day of notice, and pays only for short notice" {
  fall.with_classes(15, (term, ann) => {
    refused = close(term, `{"group":"FR1","from":"2026-10-05"}`)
    expect refused.status() == 400 and refused.text_at("field") == "notified_on"
    expect admin().get("/terms/{term}/closures").int_at("items.size") == 0

    expect close(term, `{"group":"FR1","from":"2026-10-05","notified_on":"2026-10-01"}`).status()
      == 201
    expect statuses(ann, 15) == "overdue ".repeat(4) + "short_notice" + " called_off".repeat(10)
    expect statement(ann).json_at("earned") == "60.00"
  })
}

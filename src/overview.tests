import keys
import server/scenarios
import ./fall { earned, sep_24, sep_7, teach }
import ./scene { add_person, add_teacher, report, statement, with_class }

with scenarios
with Keys, keys.KeyChecks = scene.fake_keys()

test "the head sees the hours owed, and who is behind or has had too much already" {
  with_class((term, ann) => {
    (bo, cy) = (add_teacher(term, "bo", "FR2"), add_teacher(term, "cy", "FR3"))
    (head, path) = (add_person("hana", "head").client, "/terms/{term}/overview")
    expect ann.client.get(path).status() == 403
    expect head.get(path).json_at("hours_owed") == "36.00"
    expect head.get(path).int_at("likely_overpaid") == 0

    // Ann keeps up. Bo taught part of a class, and Cy's group closes after March has been paid.
    _ = scene.pay_for(term, "2027-03")
    _ = scene.close(term, `{"group":"FR3","from":"2027-03-08"}`)
    scene.skip_to("2027-03-09")
    _ = report(ann, "2027-03-01T09:00")
    _ = report(bo, "2027-03-01T09:00", minutes: 20, group: "FR2")
    _ = report(bo, "2027-03-02T09:00", group: "FR2")
    _ = report(cy, "2027-03-01T09:00", group: "FR3")

    shown = head.get(path)
    fields = ["name", "hours_owed", "hours_behind", "reports_with_problems", "likely_overpayment"]
    rows =
      List.filled_by(3, i => fields.map(field => shown.json_at("teachers.{i}.{field}")).join(" "))
    expect rows == [`"cy" 0.00 0.00 0 180.00`, `"bo" 11.67 0.67 1 40.00`, `"ann" 11.00 0.00 0 0.00`]
    expect shown.json_at("hours_owed") == "22.67" and shown.int_at("likely_overpaid") == 2

    // A makeup takes Bo off the list.
    _ = report(bo, "2027-03-09T09:00", minutes: 40, group: "FR2", makeup_for: "2027-03-01T09:00")
    expect head.get(path).int_at("likely_overpaid") == 1
  })
}

// ## An absence and its order

// The minutes owed and behind in the statement, and then the head's hours.
fn owed(term: Int, teacher: scene.Teacher) -> Text {
  (shown, overview) = (statement(teacher), scene.admin().get("/terms/{term}/overview"))
  i = if overview.int_at("teachers.0.teacher_id") == teacher.id { 0 } else { 1 }
  minutes = ["minutes_owed", "minutes_behind"].map(field => shown.json_at(field))
  (
    minutes + ["hours_owed", "hours_behind"].map(field => overview.json_at("teachers.{i}.{field}"))
  ).join(" ")
}

test "an absence and its order are owed once" {
  (minutes, expected) = each((90, "60.00"), (60, "40.00"))
  fall.with_order(minutes, (term, ann) => {
    expect owed(term, ann) == "90 90 1.50 1.50" and statement(ann).json_at("expected") == expected
    expect scene.admin().get("/terms/{term}/overview").json_at("hours_owed") == "1.50"
  })
}

test "what's left of an absence and its order after a short makeup is owed once" {
  fall.with_order((term, ann) => {
    _ = teach(ann, "2026-09-25T09:00", makeup_for: sep_24, minutes: 60)
    expect earned(ann) == "80.00" and owed(term, ann) == "30 30 0.50 0.50"
  })
}

test "an absence isn't owed once a colleague covers its order" {
  fall.with_order((term, ann) => {
    _ = scene.covering(ann, ann.sessions, add_person("bo"), rate: 40)
    expect scene.statuses(ann, 1) == "absent"
    expect earned(ann) == "0.00" and owed(term, ann) == "0 0 0.00 0.00"

    _ = teach(ann, "2026-09-24T09:01", makeup_for: sep_7)
    expect earned(ann) == "0.00" and owed(term, ann) == "0 0 0.00 0.00"
  })
}

import keys
import server/scenarios
import ./scene { add_line, add_person, amounts, report, skip_to, statement, statuses, with_class }

with scenarios
with Keys, keys.KeyChecks = scene.fake_keys()

test "classes, oral exams and grading are paid evenly through the term" {
  with_class((_, ann) => {
    expect amounts(ann, "planned") == "240.00 240.00 240.00"

    for line in [
      scene.line_json("FR1", "2027-05-24T09:00", minutes: 120, work: "oral_exam", rate: 50),
      scene.line_json("FR1", "2027-05-31T17:00", minutes: 600, work: "grading", rate: 30),
    ] {
      expect add_line(ann, line).status() == 201
    }

    expect amounts(ann, "planned") == "373.34 373.33 373.33"
    expect report(ann, "2027-03-01T06:00", minutes: 90, work: "grading").status() == 201
    shown = statement(ann)
    expect shown.json_at("expected") == "1120.00" and shown.json_at("lines.2.earned") == "45.00"
    expect shown.int_at("minutes_owed") == 720 + 120 + 510
  })
}

test "an unreported class falls overdue, but stays in the installments" {
  with_class((_, ann) => {
    skip_to("2027-03-16")
    _ = report(ann, "2027-03-01T09:00")
    expect statuses(ann, 4) == "worked overdue due due"

    shown = statement(ann)
    expect shown.json_at("earned") == "60.00" and shown.json_at("likely") == "660.00"
    expect shown.int_at("minutes_behind") == 60
    expect amounts(ann, "planned") == "240.00 240.00 240.00"

    _ = report(ann, "2027-03-10T09:00", makeup_for: "2027-03-08T09:00")
    expect statuses(ann, 4) == "worked worked due due"
    expect statement(ann).json_at("expected") == "720.00"
  })
}

test "a statement is for its teacher and for staff" {
  with_class((_, ann) => {
    path = "/contracts/{ann.contract}"
    expect add_person("bo").client.get(path).status() == 404
    expect add_person("hana", "head").client.get(path).body == statement(ann).body
  })
}

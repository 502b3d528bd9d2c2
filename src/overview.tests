import keys
import server/scenarios
import ./scene { add_class, add_person, report, with_class }

with scenarios
with Keys, keys.KeyChecks = scene.fake_keys()

test "the head sees the hours owed, and who is behind or has had too much already" {
  with_class((term, ann) => {
    (bo, cy) = (add_class(term, "bo", "FR2"), add_class(term, "cy", "FR3"))
    (head, path) = (add_person("hana", "head").client, "/terms/{term}/overview")
    expect ann.client.get(path).status() == 403
    expect head.get(path).json_at("hours_owed") == "36.00"
    expect head.get(path).int_at("likely_overpaid") == 0

    // Ann keeps up. Bo taught part of a class, and Cy's group closes after March has been paid.
    _ = scene.pay_for(term, "2027-03")
    _ = scene.close(term, `{"group":"FR3","from":"2027-03-08"}`)
    scene.skip_to("2027-03-09")
    _ = report(ann, "2027-03-01T09:00")
    _ = report(bo, "2027-03-01T09:00", minutes: 20, group: "FR2")
    _ = report(bo, "2027-03-02T09:00", group: "FR2")
    _ = report(cy, "2027-03-01T09:00", group: "FR3")

    shown = head.get(path)
    fields = ["name", "hours_owed", "hours_behind", "reports_with_problems", "likely_overpayment"]
    rows =
      List.filled_by(3, i => fields.map(field => shown.json_at("teachers.{i}.{field}")).join(" "))
    expect rows == [`"cy" 0.00 0.00 0 180.00`, `"bo" 11.67 0.67 1 40.00`, `"ann" 11.00 0.00 0 0.00`]
    expect shown.json_at("hours_owed") == "22.67" and shown.int_at("likely_overpaid") == 2

    // A makeup takes Bo off the list.
    _ = report(bo, "2027-03-09T09:00", minutes: 40, group: "FR2", makeup_for: "2027-03-01T09:00")
    expect head.get(path).int_at("likely_overpaid") == 1
  })
}

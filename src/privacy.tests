import keys
import server/scenarios { anonymous }
import server/two_worlds
import ./leaving
import ./scene { add_line, add_person, admin, cover, hire, line_json, report, teaching, with_line }

with scenarios
with Keys, keys.KeyChecks = scene.fake_keys()

// This plays a term twice, and compares all that Bo is sent, on every route. In one Ann earns far
// more than him, and in the other less, and is overpaid. They share a group, and cover for each
// other.
test "nothing that a teacher is sent depends on a colleague's rate or pay" {
  set_time_limit(5m)
  (is_settled, she_leaves) = each((false, false), (true, false), (true, true))
  two_worlds.run(scene.with_server, worlds => {
    dates = `{"name":"Winter","starts_on":"2027-01-01","ends_on":"2027-02-20"}`
    (term, ann, bo) =
      (admin().post("/terms", dates).int_at("id"), add_person("ann"), add_person("bo"))
    outsiders = [copy bo.client, anonymous()]
    (her_contract, his_contract) = (hire(term, ann), hire(term, bo))

    hers = with_line(
      ann,
      worlds.secretly_either(
        ann.client,
        outsiders,
        () => add_line(her_contract, line_json("FR1", "2027-01-04T09:00", weeks: 4, rate: 7000)),
        () => add_line(her_contract, line_json("FR1", "2027-01-04T09:00", weeks: 4, rate: 31)),
      ),
    )
    his = teaching(his_contract, line_json("FR1", "2027-01-05T09:00", weeks: 4, rate: 45))
    expect scene.pay_for(term, "2027-01").status() == 201

    expect cover(hers, hers.sessions[1..2], bo.id, rate: 50).status() == 201
    _ = worlds.secretly_either(
      ann.client,
      outsiders,
      () => cover(his, his.sessions[1..2], ann.id, rate: 52),
      () => cover(his, his.sessions[1..2], ann.id, rate: 1),
    )
    taught = worlds.secretly_either(
      ann.client,
      outsiders,
      () => report(hers, "2027-01-04T09:00"),
      () => report(hers, "2027-01-04T09:00", minutes: 20),
    )
    _ = worlds.secretly_either(
      ann.client,
      outsiders,
      () => scene.cancel(hers.sessions[2], "department", "2027-01-17"),
      () => scene.cancel(hers.sessions[2], "department", "2027-01-01"),
    )

    // Bo reports the class of hers that he covered, and two that he didn't.
    for day in ["11", "04", "18"] { expect report(his, "2027-01-{day}T09:00").status() == 201 }
    expect report(hers, "2027-01-12T09:00").status() == 201
    expect bo.client.delete("/reports/{taught.int_at("id")}").status() == 404
    mistaken = report(his, "2027-01-25T09:00").int_at("id")
    expect bo.client.delete("/reports/{mistaken}").status() == 204

    // His hours owed look at her session, since she covers the makeup of his absence.
    expect scene.cancel(his.sessions[2], "teacher").status() == 204
    makeup = line_json("FR1", "2027-01-20T14:00", makeup_for: "2027-01-19T09:00")
    order = teaching(his, makeup, "added-work")
    _ = worlds.secretly_either(
      ann.client,
      outsiders,
      () => cover(order, order.sessions, ann.id, rate: 52),
      () => cover(order, order.sessions, ann.id, rate: 1),
    )
    _ = worlds.secretly_either(
      ann.client,
      outsiders,
      () => report(hers, "2027-01-20T14:00"),
      () => report(hers, "2027-01-20T14:00", minutes: 20),
    )

    // He takes over her last class.
    if she_leaves {
      expect leaving.end(hers, "teacher", last_day: "2027-01-20").status() == 201
      expect leaving.hand_on(hers, bo.id).status() == 201
      expect leaving.settle_alone(hers).status() == 201
    }

    if is_settled {
      expect scene.pay_for(term, "2027-02").status() == 201 and scene.settle(term).status() == 201
    }
  })
}

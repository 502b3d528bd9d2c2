import keys
import sql
import tasks
import server/scenarios
import ./fall { earned, mark_holiday, oct_12, sep_7, teach, unmark_holiday }
import ./leaving { end, hand_on, settle_alone }
import ./scene {
  add_person, add_teacher, admin, amounts, cancel, cover, covering, figures, refusal_of, report,
  statement, statuses, take_back, teaching, with_class,
}

with scenarios
with Keys, keys.KeyChecks = scene.fake_keys()

test "a covered class is paid to the colleague, at their rate, and not to its own teacher" {
  with_class((_, ann) => {
    _ = cancel(ann.sessions[0], "teacher")
    bo = covering(ann, ann.sessions[..2], add_person("bo"), rate: 45)
    expect statuses(ann, 3) == "covered covered due"
    expect amounts(ann, "planned") == "200.00 200.00 200.00"
    expect amounts(bo, "planned") == "30.00 30.00 30.00"

    scene.skip_to("2027-03-02")
    expect report(ann, "2027-03-01T09:00").text_at("problem") == "covered_by_colleague"
    expect report(bo, "2027-03-01T09:00").int_at("credits.0.minutes") == 60
    expect statement(ann).json_at("earned") == "0.00" and statement(bo).json_at("earned") == "45.00"
    expect statement(ann).int_at("minutes_owed") == 600
  })
}

test "a session can't be covered if it's off, reported, or at a time when the colleague teaches" {
  with_class((term, ann) => {
    (bo, busy) = (add_person("bo"), add_teacher(term, "cy", "FR2"))
    scene.skip_to("2027-03-02")
    _ = report(ann, "2027-03-01T09:00")
    _ = cancel(ann.sessions[1], "department")
    _ = scene.close(term, `{"group":"FR1","from":"2027-05-17"}`)

    expect cover(ann, [ann.sessions[0]], bo.id).text_at("code") == "already_reported"
    expect cover(ann, [ann.sessions[1]], bo.id).text_at("code") == "session_is_off"
    expect cover(ann, [ann.sessions[11]], bo.id).text_at("code") == "session_is_off"
    expect cover(ann, [ann.sessions[2]], busy.id).text_at("code") == "double_booked"
    expect cover(ann, [ann.sessions[2]], ann.id).status() == 400
    expect cover(ann, [ann.sessions[2], ann.sessions[2]], bo.id).status() == 400
    expect cover(ann, [busy.sessions[2]], bo.id).status() == 400
    expect cover(ann, [], bo.id).status() == 400
    expect bo.client.get("/contracts").int_at("items.size") == 0
  })
}

test "when two colleagues are given one session at once, only one gets it" {
  with_class((_, ann) => {
    colleagues = [add_person("bo"), add_person("cy")]
    replies = tasks.map_index(2, i => cover(ann, ann.sessions[..1], colleagues[i].id).status())
    expect replies.sorted() == [201, 409]
  })
}

test "substitutions are undone from the last one back, so a session always has one teacher" {
  with_class((_, ann) => {
    bo = covering(ann, ann.sessions[..1], add_person("bo"))
    cy = covering(bo, bo.sessions, add_person("cy"))
    expect statement(bo).json_at("expected") == "0.00"
    for line in [ann.line, bo.line] { expect admin().delete("/lines/{line}").status() == 409 }

    expect admin().delete("/lines/{cy.line}").status() == 204
    expect statuses(ann, 1) == "covered" and statuses(bo, 1) == "due"
    expect admin().delete("/lines/{bo.line}").status() == 204
    expect statuses(ann, 1) == "due"
  })
}

test "when a group closes at short notice, the colleague who was to cover is the one who's paid" {
  with_class((term, ann) => {
    bo = covering(ann, ann.sessions[..1], add_person("bo"))
    _ = scene.close(term, `{"group":"FR1","from":"2027-03-01"}`)
    expect statement(ann).json_at("earned") == "0.00" and statement(bo).json_at("earned") == "60.00"
  })
}

// Ann's sessions are 1 to 12, in line 1. Bo covers the first with session 13, in line 2.
test "the database refuses to leave a session with both teachers, or with neither" {
  with_class((_, ann) => {
    _ = covering(ann, ann.sessions[..1], add_person("bo"))
    expect refusal_of("update session set covered_by = null") == "substitute_takes_over_or_left"
    expect refusal_of(
      "insert into session (line_id, at, minutes) values (2, '2027-03-08 09:00', 60)"
    ) == "substitute_takes_over_or_left"
    expect refusal_of("update session set covered_by = 1 where id = 13") == "cover_comes_later"

    // Each of these makes Bo's session some other work than the one that Ann lost.
    changes: List<Sql> = [
      "update session set covered_by = 3 where id = 2",
      "update session set at = '2027-03-08 09:00' where id = 13",
      "update session set minutes = 61 where id = 13",
      "update line set group_name = 'FR2' where id = 2",
      "update line set work = 'oral_exam' where id = 2",
      "update line set origin = 'added_work' where id = 2",
      "update line set contract_id = 1 where id = 2",
    ]
    for change in changes { expect refusal_of(change) == "cover_is_the_same_work" }
  })
}

test "an ordered makeup that a colleague covered isn't paid to its own teacher too" {
  with_class((_, ann) => {
    (missed, at) = ("2027-03-01T09:00", "2027-03-03T09:00")
    line = scene.line_json("FR1", at, makeup_for: missed)
    order = teaching(ann, line, "added-work")
    bo = covering(order, order.sessions, add_person("bo"))

    scene.skip_to("2027-03-03")
    _ = report(bo, at)
    reported = report(ann, at, makeup_for: missed)
    expect statement(ann).json_at("earned") == "0.00" and statement(bo).json_at("earned") == "60.00"
    expect reported.text_at("problem") == "covered_by_colleague"
  })
}

test "a makeup earns nothing if it overlaps a class that a colleague covered, but may touch one" {
  start = each("07:30", "07:31", "09:00", "10:29", "10:30")
  fall.with_classes(2, (_, ann) => {
    expect cancel(ann.sessions[0], "teacher").status() == 204
    bo = covering(ann, ann.sessions[1..], add_person("bo"), rate: 40)
    _ = teach(bo, "2026-09-14T09:00")

    makeup = teach(ann, "2026-09-14T{start}", makeup_for: sep_7)
    if start is "07:30" | "10:30" {
      expect earned(ann) == "60.00" and not makeup.contains("problem")
    } else {
      expect earned(ann) == "0.00" and makeup.int_at("credits.size") == 0
      expect makeup.text_at("problem") == "covered_by_colleague"
    }

    expect earned(bo) == "60.00"
  })
}

test "a makeup earns nothing a minute after the start of an order that a colleague covered" {
  fall.with_order((_, ann) => {
    _ = covering(ann, ann.sessions, add_person("bo"), rate: 40)
    makeup = teach(ann, "2026-09-24T09:01", makeup_for: sep_7)
    expect earned(ann) == "0.00" and makeup.text_at("problem") == "covered_by_colleague"
  })
}

// ## Handing on an ended contract's line

test "a colleague takes the later classes, and only they are paid for those" {
  leaving.with_term((_, ann, bo) => {
    expect cancel(ann.sessions[8], "department", "2026-10-01").status() == 204
    too_soon = hand_on(ann, bo.id)
    expect too_soon.status() == 400 and too_soon.contains("session_ids")

    expect end(ann, "department", "2026-10-20").status() == 201
    expect hand_on(ann, bo.id).int_at("session_ids.size") == 7
    expect figures(bo, ["expected"]) == "462.00"
      and amounts(bo, "planned") == "154.00 154.00 154.00"
    expect figures(ann, ["lines.0.sessions.7.status", "earned"]) == "covered 420.00"
    expect hand_on(ann, bo.id).status() == 409
  })
}

test "handing on takes an absence, and nothing that's earlier, begun, covered or closed" {
  leaving.with_term(6, (term, ann, bo) => {
    expect cancel(ann.sessions[7], "teacher").status() == 204
    expect teach(ann, "2026-10-20T09:00", makeup_for: "2026-11-02T09:00", minutes: 1).status()
      == 201
    expect cover(ann, ann.sessions[9..10], add_person("cy").id).status() == 201
    expect scene.close(term, `{"group":"FR1","from":"2026-11-23","notified_on":"2026-11-22"}`)
        .status()
      == 201

    expect end(ann, "teacher").status() == 201
    expect hand_on(ann, bo.id).int_at("session_ids.size") == 2
    expect figures(bo, ["lines.0.sessions.0.at", "lines.0.sessions.1.at"])
      == "2026-10-26T09:00:00 2026-11-16T09:00:00"
  })
}

test "handing on is checked like any substitution, and saves all or nothing" {
  leaving.with_term((_, ann, bo) => {
    expect fall.add_class(bo, "2026-12-14T10:00").status() == 201
    expect end(ann, "teacher").status() == 201
    before = [statement(ann).body, statement(bo).body]

    expect hand_on(ann, bo.id).text_at("code") == "double_booked"
    expect hand_on(ann, ann.id).status() == 400
    for listed in ["[]", "null"] {
      body = "\{\"teacher_id\":{bo.id},\"hourly_rate\":44,\"session_ids\":{listed}}"
      expect admin().post("/lines/{ann.line}/substitutions", body).status() == 400
    }

    expect [statement(ann).body, statement(bo).body] == before
    expect end(bo, "teacher", last_day: "2026-12-13").status() == 201
    expect hand_on(ann, bo.id).text_at("code") == "contract_ended"
  })
}

test "when a line is handed on to two colleagues at once, only one gets it" {
  leaving.with_term((_, ann, bo) => {
    colleagues = [bo.id, add_person("cy").id]
    expect end(ann, "teacher").status() == 201
    expect tasks.map_index(2, i => hand_on(ann, colleagues[i]).status()).sorted() == [201, 409]
  })
}

// ## Taking a session back
// October 12 is Ann's session 5.

const oct_26: Str = "2026-10-26T09:00"

test "a teacher is paid for the classes that they take back from a substitute who left" {
  fall.with_classes(15, (_, ann) => {
    bo = covering(ann, ann.sessions[5..], add_person("bo"), rate: 44)
    for at in [oct_12, "2026-10-19T09:00"] { expect teach(bo, at).status() == 201 }
    expect end(bo, "teacher").status() == 201 and figures(ann, ["expected"]) == "300.00"

    for session in ann.sessions[7..] { expect take_back(session).status() == 204 }
    expect figures(ann, ["expected", "minutes_owed"]) == "780.00 1170"
    expect teach(ann, oct_26).status() == 201 and earned(ann) == "60.00"

    expect take_back(ann.sessions[7]).status() == 404 and take_back(999).status() == 404
    taught = take_back(ann.sessions[6])
    expect taught.status() == 409 and taught.text_at("code") == "already_reported"
    expect statement(bo).int_at("lines.0.sessions.size") == 2
    expect settle_alone(bo).json_at("earned") == "132.00"
  })
}

// Bo was to cover October 26, and left on October 20. He was settled alone while that class was on
// a holiday, which has since been deleted. All notice was given on October 20.
fn with_settled_substitute(ended_by: Str, play: fn(Int, scene.Teacher, scene.Teacher)) {
  fall.with_classes(15, (term, ann) => {
    bo = covering(ann, ann.sessions[7..8], add_person("bo"), rate: 44)
    expect end(bo, ended_by, "2026-10-20").status() == 201
    holiday = mark_holiday(term, "2026-10-20", day: "2026-10-26")
    expect settle_alone(bo).status() == 201 and unmark_holiday(holiday).status() == 204
    play(term, ann, bo)
  })
}

test "a class that a settled substitute wasn't paid for goes back, and their statement stays" {
  with_settled_substitute("teacher", (term, ann, bo) => {
    before = statement(bo).body
    expect earned(bo) == "0.00" and take_back(ann.sessions[7]).status() == 204
    expect teach(ann, oct_26).status() == 201 and earned(ann) == "60.00"
    expect statement(bo).body == before

    fall.pay_months(term, from: 9)
    expect scene.settle(term).status() == 201 and statement(bo).body == before
  })
}

test "a class that a settled substitute was paid for stays theirs, and added work is the way round" {
  with_settled_substitute("department", (_, ann, bo) => {
    refused = take_back(ann.sessions[7])
    expect refused.status() == 409 and refused.text_at("code") == "contract_settled"
    expect earned(bo) == "66.00"

    expect fall.add_class(ann, "2026-10-26T09:01", route: "added-work").status() == 201
    expect teach(ann, "2026-10-26T09:01").status() == 201 and earned(ann) == "60.00"
  })
}

// Bo leaves on the 19th. He never taught the 19th, made up a minute of the 26th ahead of time, and
// handed on November 2.
test "nor does a settled substitute give up a class that's earlier, begun or handed on" {
  fall.with_classes(15, (_, ann) => {
    bo = covering(ann, ann.sessions[6..9], add_person("bo"))
    expect teach(bo, "2026-10-14T09:00", makeup_for: oct_26, minutes: 1).status() == 201
    expect end(bo, "teacher", last_day: "2026-10-19").status() == 201
    expect hand_on(bo, add_person("cy").id).status() == 201 and settle_alone(bo).status() == 201

    expect [ann.sessions[6], ann.sessions[7], ann.sessions[8], bo.sessions[2]].map(
      session => take_back(session).text_at("code")
    ) == ["contract_settled", "contract_settled", "session_is_off", "contract_settled"]
  })
}

test "a substitute's pay for short notice goes with a class that's handed on or taken back" {
  is_handed_on = each(true, false)
  fall.with_classes(15, (_, ann) => {
    bo = covering(ann, ann.sessions[7..8], add_person("bo"), rate: 44)
    expect end(bo, "department", "2026-10-20").status() == 201 and earned(bo) == "66.00"
    if is_handed_on {
      expect hand_on(bo, add_person("cy").id).status() == 201
    } else {
      expect take_back(ann.sessions[7]).status() == 204
    }

    expect earned(bo) == "0.00"
  })
}

test "a chain of covers is taken back from its end, by an administrator, and an absence outlasts it" {
  fall.with_classes(15, (_, ann) => {
    expect cancel(ann.sessions[5], "teacher").status() == 204
    bo = covering(ann, ann.sessions[5..6], add_person("bo"), rate: 44)
    cy = covering(bo, bo.sessions, add_person("cy"), rate: 44)
    expect take_back(ann.sessions[5]).status() == 409
    for client in [copy bo.client, add_person("hana", "head").client] {
      expect client.delete("/sessions/{bo.sessions[0]}/cover").status() == 403
    }

    expect take_back(bo.sessions[0]).status() == 204 and figures(cy, ["lines.size"]) == "0"
    expect take_back(ann.sessions[5]).status() == 204 and figures(bo, ["lines.size"]) == "0"
    expect figures(ann, ["lines.0.sessions.5.status", "expected"]) == "absent 840.00"
  })
}

test "the department's cancellation of a substitute's session goes when the class is taken back" {
  fall.with_classes(15, (_, ann) => {
    bo = covering(ann, ann.sessions[5..6], add_person("bo"), rate: 44)
    expect cancel(bo.sessions[0], "department", "2026-10-09").status() == 204
    expect earned(bo) == "66.00" and take_back(ann.sessions[5]).status() == 204
    expect figures(bo, ["lines.size", "earned"]) == "0 0.00"
    expect figures(ann, ["lines.0.sessions.5.status", "earned", "expected"])
      == "overdue 0.00 900.00"

    expect cancel(ann.sessions[5], "department", "2026-10-09").status() == 204
    expect earned(ann) == "60.00"
  })
}

test "a class that's taken back may overlap a newer one, and only one of them can be reported" {
  fall.with_classes(15, (_, ann) => {
    expect cover(ann, ann.sessions[5..6], add_person("bo").id, rate: 44).status() == 201
    expect fall.add_class(ann, oct_12, "FR2").status() == 201
    expect take_back(ann.sessions[5]).status() == 204 and figures(ann, ["expected"]) == "960.00"

    expect teach(ann, oct_12).status() == 201 and earned(ann) == "60.00"
    refused = report(ann, oct_12, 90, group: "FR2")
    expect refused.status() == 409 and refused.text_at("code") == "overlaps"
  })
}

test "grading is taken back once the substitute's report is withdrawn, and then its teacher's counts" {
  fall.with_classes(15, (_, ann) => {
    line = scene.line_json("FR1", "2026-12-01T09:00", minutes: 600, work: "grading", rate: 40)
    batch = teaching(ann, line)
    bo = covering(batch, batch.sessions, add_person("bo"), rate: 44)
    expect report(ann, "2026-11-03T09:00", 120, work: "grading").text_at("problem")
      == "covered_by_colleague"

    his = report(bo, "2026-11-04T09:00", 10, work: "grading")
    refused = take_back(batch.sessions[0])
    expect earned(bo) == "7.33"
    expect refused.status() == 409 and refused.text_at("code") == "already_reported"

    expect bo.client.delete("/reports/{his.int_at("id")}").status() == 204
    expect take_back(batch.sessions[0]).status() == 204 and earned(ann) == "80.00"
    expect not ann.client.get("/contracts/{ann.contract}/reports").contains("problem")
  })
}

test "a class that's taken back from a settled substitute can be covered again, and is paid once" {
  with_settled_substitute("teacher", (term, ann, bo) => {
    before = statement(bo).body
    expect take_back(ann.sessions[7]).status() == 204
    cy = covering(ann, ann.sessions[7..8], add_person("cy"), rate: 44)
    expect teach(ann, oct_26).text_at("problem") == "covered_by_colleague"
    expect teach(cy, oct_26).status() == 201

    fall.pay_months(term, from: 9)
    expect scene.settle(term).status() == 201
    expect earned(cy) == "66.00" and earned(ann) == "0.00" and statement(bo).body == before
  })
}

test "a makeup in the time of a covered class on a holiday counts once that class is taken back" {
  fall.with_classes(15, (term, ann) => {
    expect cancel(ann.sessions[4], "teacher").status() == 204
    expect cover(ann, ann.sessions[5..6], add_person("bo").id, rate: 44).status() == 201
    expect mark_holiday(term).status() == 201
    makeup = teach(ann, oct_12, makeup_for: "2026-10-05T09:00")
    expect makeup.text_at("problem") == "covered_by_colleague" and earned(ann) == "0.00"

    expect take_back(ann.sessions[5]).status() == 204 and earned(ann) == "60.00"
    expect statuses(ann, 6).ends_with("worked called_off")
  })
}

test "whatever races the taking back of a class, it ends up with just one teacher" {
  (rival, rival_waits, delay) = (each(0..4), each(true, false), 1ms * each(0, 4, 40))
  fall.with_classes(15, (_, ann) => {
    (bo, cy) = (covering(ann, ann.sessions[5..7], add_person("bo")), add_person("cy"))
    expect end(bo, "teacher").status() == 201
    replies = tasks.map_index(2, i => {
      if (i == 1) == rival_waits { scenarios.wait(delay) }
      if i == 0 { return take_back(ann.sessions[5]).status() }
      match rival {
        0 => take_back(ann.sessions[5]).status()
        1 => teach(bo, oct_12).status()
        2 => cover(bo, bo.sessions[..1], cy.id).status()
        else => settle_alone(bo).status()
      }
    })

    expect teach(ann, oct_12).status() == 201
    expect (rival, replies, earned(ann), earned(bo)) is (
      0,
      [204, 404] | [404, 204],
      "60.00",
      "0.00",
    )
      | (1 | 3, [204, 201], "60.00", "0.00")
      | (1, [409, 201], "0.00", "90.00")
      | (2, [204, 400], "60.00", "0.00")
      | (2 | 3, [409, 201], "0.00", "0.00")
  })
}

// Bo's sessions cover Ann's 7, on his last day, and her 8, a week later.
test "the database frees a substitute's session only if it's later, and they were settled alone" {
  fall.with_classes(15, (term, ann) => {
    bo = covering(ann, ann.sessions[6..8], add_person("bo"))
    expect end(bo, "teacher", last_day: "2026-10-19").status() == 201
    free_later: Sql = "update session set covered_by = null where id = 8"
    expect refusal_of(free_later) == "substitute_takes_over_or_left"

    expect mark_holiday(term, day: "2026-10-26").status() == 201
      and settle_alone(bo).status() == 201
    expect refusal_of("update session set covered_by = null where id = 7")
      == "substitute_takes_over_or_left"
    expect refusal_of(free_later) == "nothing"
  })
}

// ## Hours owed for an absence whose order is covered

// Ann missed her one class, and Bo covers its makeup, which was ordered for October 12 at 14:00.
fn with_covered_order(play: fn(Int, scene.Teacher, scene.Teacher)) {
  fall.with_classes(1, (term, ann) => {
    expect cancel(ann.sessions[0], "teacher").status() == 204
    order = scene.with_line(ann.person(), fall.order_makeup(ann, "2026-10-12T14:00", missed: sep_7))
    bo = covering(order, order.sessions, add_person("bo"), rate: 44)
    expect owed(ann) == "0 0"
    play(term, ann, bo)
  })
}

// The minutes owed and behind. Whatever those are, Ann's statuses and pay stay the same.
fn owed(ann: scene.Teacher) -> Text {
  expect figures(ann, [
    "lines.0.sessions.0.status", "lines.1.sessions.0.status", "earned", "expected",
  ]) == "absent covered 0.00 0.00"
  figures(ann, ["minutes_owed", "minutes_behind"])
}

test "an absence is owed again while its covered makeup is on a holiday, even if that was reported" {
  is_reported = each(false, true)
  with_covered_order((term, ann, bo) => {
    if is_reported { expect teach(bo, "2026-10-12T14:00").status() == 201 }
    holiday = mark_holiday(term)
    expect owed(ann) == "90 90"
    shown = add_person("hana", "head").client.get("/terms/{term}/overview")
    expect [0, 1].map(i => shown.json_at("teachers.{i}.hours_owed")) == ["1.50", "0.00"]
    expect unmark_holiday(holiday).status() == 204 and owed(ann) == "0 0"
  })
}

test "so it is if the department cancels the substitute's session, or closes the group" {
  is_closed = each(false, true)
  with_covered_order((term, ann, bo) => {
    if is_closed {
      closure = `{"group":"FR1","from":"2026-10-10","notified_on":"2026-09-01"}`
      expect scene.close(term, closure).status() == 201
    } else {
      expect cancel(bo.sessions[0], "department", "2026-09-01").status() == 204
    }

    expect owed(ann) == "90 90"
  })
}

test "a substitute who is absent for a covered makeup is the one who owes it" {
  with_covered_order((_, ann, bo) => {
    expect cancel(bo.sessions[0], "teacher").status() == 204
    expect owed(ann) == "0 0" and figures(bo, ["minutes_owed"]) == "90"
  })
}

test "a covered makeup goes by its last substitute, who may have left" {
  with_covered_order((_, ann, bo) => {
    expect end(bo, "teacher", "2026-09-01", last_day: "2026-10-05").status() == 201
    expect owed(ann) == "90 90"
    cy = hand_on(bo, add_person("cy").id)
    expect owed(ann) == "0 0"
    expect cancel(cy.int_at("session_ids.0"), "department", "2026-09-01").status() == 204
    expect owed(ann) == "90 90"
  })
}

// He leaves on the day of the makeup, which he has taught.
test "a substitute who was settled alone keeps the holidays and closures that they had then" {
  (way, was_off) = (each(fall.DayOff.all), each(true, false))
  with_covered_order((term, ann, bo) => {
    expect teach(bo, "2026-10-12T14:00").status() == 201
    expect end(bo, "teacher", last_day: "2026-10-12").status() == 201
    if not was_off { expect settle_alone(bo).json_at("earned") == "66.00" }
    path = fall.call_off_oct_12(term, way, "2026-09-01")
    if was_off {
      expect settle_alone(bo).json_at("earned") == "0.00" and admin().delete(path).status() == 204
    }

    expect owed(ann) == if was_off { "90 90" } else { "0 0" }
  })
}

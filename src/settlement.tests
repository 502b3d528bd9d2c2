import keys
import tasks
import server/scenarios
import ./leaving { end, settle_alone, with_term }
import ./scene {
  add_line, add_person, admin, amounts, cancel, figures, items, pay_for, refusal_of, report, settle,
  skip_to, statement, teaching, with_class,
}
import ./fall

with scenarios
with Keys, keys.KeyChecks = scene.fake_keys()

fn pay_every_month(term: Int) {
  for month in ["2027-03", "2027-04", "2027-05"] { expect pay_for(term, month).status() == 201 }
}

test "the settlement takes back what was never taught, and pays what was added late" {
  with_class((term, ann) => {
    skip_to("2027-06-08")
    pay_every_month(term)
    bo = scene.covering(ann, ann.sessions[11..], add_person("bo"), rate: 50)
    _ = report(ann, "2027-03-01T09:00")
    _ = report(bo, "2027-05-17T09:00")

    expect admin().get("/terms/{term}/settlement").status() == 404
    settled = settle(term)
    expect settled.json_at("items.0.earned") == "60.00"
    expect amounts(ann, "installments") == "240.00 240.00 240.00"
    expect statement(ann).json_at("settlement") == "-660.00"
    expect statement(bo).json_at("settlement") == "50.00"
    expect admin().get("/terms/{term}/settlement").body == settled.body
  })
}

test "a term is settled after the days for reporting, once its months are paid" {
  with_class((term, _) => {
    skip_to("2027-06-07")
    expect settle(term).text_at("code") == "too_early"
    skip_to("2027-06-08")
    expect settle(term).text_at("code") == "out_of_order"
    pay_every_month(term)
    expect tasks.map_index(2, _ => settle(term).status()).sorted() == [201, 409]
  })
}

test "a report that races the settlement is either paid or refused" {
  with_class((term, ann) => {
    skip_to("2027-06-08")
    pay_every_month(term)
    delay = 1ms * each(0, 1, 2, 4, 8)
    replies = tasks.map_index(2, i => {
      if i == 0 { return settle(term).status() }
      scenarios.wait(delay)
      report(ann, "2027-03-01T09:00").status()
    })

    shown = statement(ann)
    expect (replies, shown.json_at("earned"), shown.json_at("settlement")) is (
      [201, 201],
      "60.00",
      "-660.00",
    ) | ([201, 409], "0.00", "-720.00")
  })
}

test "nothing in a settled term can be changed" {
  with_class((term, ann) => {
    skip_to("2027-06-08")
    (bo, line) = (add_person("bo"), scene.line_json("FR2", "2027-03-02T09:00"))
    reported = report(ann, "2027-03-01T09:00").int_at("id")
    closure = scene.close(term, `{"group":"FR1","from":"2027-05-17","notified_on":"2027-06-08"}`)
      .int_at("id")
    _ = cancel(ann.sessions[1], "teacher")
    pay_every_month(term)
    _ = settle(term)

    before = statement(ann).body
    for reply in [
      report(ann, "2027-03-15T09:00"),
      ann.client.delete("/reports/{reported}"),
      admin().delete("/reports/{reported}"),
      admin().post("/terms/{term}/contracts", json.object().put("teacher_id", bo.id).finish()),
      add_line(ann, line),
      add_line(ann, line, "added-work"),
      admin().delete("/lines/{ann.line}"),
      scene.cover(ann, [ann.sessions[2]], bo.id),
      scene.take_back(ann.sessions[2]),
      cancel(ann.sessions[2], "department"),
      admin().delete("/sessions/{ann.sessions[1]}/cancellation"),
      scene.close(term, `{"group":"FR1","from":"2027-04-01"}`),
      admin().delete("/closures/{closure}"),
      pay_for(term, "2027-05"),
      settle(term),
    ] {
      expect reply.text_at("code") == "term_settled"
    }

    skip_to("2027-09-01")
    expect statement(ann).body == before
  })
}

test "the database refuses a settlement that doesn't add up, and any change to one" {
  with_class((term, _) => {
    skip_to("2027-06-08")
    pay_every_month(term)
    expect refusal_of("insert into settlement values (1, 720.01, 0)") == "settlement_adds_up"

    _ = settle(term)
    expect refusal_of("update settlement set earned = 720, amount = 0") == "settlement_is_final"
    expect refusal_of("delete from settlement") == "settlement_stays"
    expect refusal_of("update term set is_settled = false") == "settled_term_is_final"
  })
}

test "the database refuses to settle a term for only some of its teachers" {
  with_class((term, _) => {
    _ = scene.add_teacher(term, "bo", "FR2")
    expect refusal_of("insert into settlement values (1, 0, 0)") == "settled_for_everyone_left"
    expect refusal_of("""
      with settled as (update term set is_settled = true) insert into settlement values (1, 0, 0)
      """)
      == "settled_for_everyone_left"
  })
}

// Ann has a contract, a line, a report and a closure in each term, and their ids are the term's.
// Her sessions are 1 to 12 in the term that's settled, and 13 to 24 in the one that's open.
test "the database refuses any change to a settled term's records, and allows it in another term" {
  with_class((term, ann) => {
    skip_to("2027-06-08")
    open = scene.add_term()
    classes = scene.line_json("FR2", "2027-03-02T09:00", weeks: 12)
    later = teaching(scene.hire(open, ann.person()), classes)
    _ = report(ann, "2027-03-01T09:00")
    _ = report(later, "2027-03-02T09:00", group: "FR2")
    _ = scene.close(term, `{"group":"FR1","from":"2027-05-17","notified_on":"2027-06-08"}`)
    _ = scene.close(open, `{"group":"FR2","from":"2027-05-17","notified_on":"2027-06-08"}`)
    pay_every_month(term)
    expect settle(term).status() == 201

    refused: List<(Sql, Str)> = [
      ("insert into line values (9, 1, 'contract', 'FR1', 'class', 1)", "line_added"),
      ("update line set hourly_rate = 61 where id = 1", "line_changed"),
      ("update line set contract_id = 2 where id = 1", "line_changed"),
      ("update line set contract_id = 1 where id = 2", "line_changed"),
      ("delete from line where id = 1", "line_deleted"),
      ("insert into session values (99, 1, '2027-03-03 09:00', 60)", "session_added"),
      ("update session set line_id = 2 where id = 1", "session_changed"),
      ("update session set line_id = 1 where id = 13", "session_changed"),
      ("delete from session where id = 1", "session_deleted"),
      (
        "insert into report values (9, 2, 1, 'FR1', 'class', '2027-03-08 09:00', 60)",
        "report_added",
      ),
      ("update report set contract_id = 2 where id = 1", "report_edited"),
      ("update report set contract_id = 1 where id = 2", "report_edited"),
      ("update report set group_name = 'FR2' where id = 1", "report_edited"),
      ("update report set work = 'oral_exam' where id = 1", "report_edited"),
      ("update report set at = '2027-03-08 09:00' where id = 1", "report_edited"),
      ("update report set minutes = 61 where id = 1", "report_edited"),
      ("update report set makeup_for = '2027-03-08 09:00' where id = 1", "report_edited"),
      ("delete from report where id = 1", "report_deleted"),
      ("insert into closure values (9, 1, 'FR3', '2027-03-01', '2027-03-01')", "closure_added"),
      ("update closure set term_id = 2 where id = 1", "closure_changed"),
      ("update closure set term_id = 1 where id = 2", "closure_changed"),
      ("delete from closure where id = 1", "closure_deleted"),
      (
        "with added as (insert into contract values (9, 1, 1)) insert into settlement values (9, 0, 0)",
        "contract_added",
      ),
      ("insert into payroll values (1, '2027-06', 0)", "payroll_added"),
    ]
    for (change, rule) in refused { expect refusal_of(change) == "{rule}_while_open" }

    allowed: List<Sql> = [
      "update line set hourly_rate = 61 where id = 2",
      "update session set minutes = 61 where id = 13",
      "update report set minutes = 61 where id = 2",
      "update closure set from_day = '2027-05-10' where id = 2",
    ]
    for change in allowed { expect refusal_of(change) == "nothing" }
  })
}

// Today's rules give 60.00 earned and 720.00 expected, and the installments came to 720.00.
test "whatever an earlier rule settled a contract at, that's what the teacher and the head see" {
  earned = each(0, 59, 60, 61, 720, 721)
  with_class((term, ann) => {
    skip_to("2027-06-08")
    _ = report(ann, "2027-03-01T09:00")
    pay_every_month(term)
    expect refusal_of("""
      with settled as (update term set is_settled = true)
      insert into settlement values (1, {earned}::int8, {earned - 720}::int8)
      """)
      == "nothing"

    (shown, overview) = (statement(ann), admin().get("/terms/{term}/overview"))
    for (figure, amount) in [
      ("earned", earned),
      ("likely", earned),
      ("expected", max(earned, 720)),
    ] {
      expect shown.json_at(figure) == "{amount}.00"
      expect overview.json_at("teachers.0.{figure}") == "{amount}.00"
    }

    expect overview.json_at("teachers.0.likely_overpayment") == "{max(720 - earned, 0)}.00"
    expect shown.json_at("lines.0.earned") == "60.00"
  })
}

// ## An ended contract, alone

test "an ended contract is settled once, after the days for reporting, in place of its months" {
  with_term((term, ann, bo) => {
    expect settle_alone(ann).text_at("code") == "not_ended"
    expect end(ann, "teacher").status() == 201
    fall.go_to("2026-10-27")
    too_soon = settle_alone(ann)
    expect too_soon.status() == 409 and too_soon.text_at("code") == "too_early"

    fall.go_to("2026-10-28")
    settled = settle_alone(ann)
    expect settled.status() == 201
    expect settled.body == `{"contract_id":1,"teacher_id":2,"earned":420.00,"amount":195.00}`
    expect settle_alone(ann).status() == 409 and amounts(ann, "planned") == ""

    before = statement(ann).body
    expect items(pay_for(term, "2026-10")) == [(bo.contract, "0.00")]
    fall.go_to("2027-01-09")
    expect statement(ann).body == before
  })
}

test "neither a payroll nor the term's settlement lists a contract that was settled alone" {
  with_term((term, ann, bo) => {
    fall.pay_months(term, from: 10, through: 11)
    expect end(ann, "teacher").status() == 201 and settle_alone(ann).status() == 201
    expect figures(ann, ["earned", "settlement"]) == "420.00 -255.00"

    before = statement(ann).body
    expect items(pay_for(term, "2026-12")) == [(bo.contract, "0.00")]
    expect items(settle(term)) == [(bo.contract, "0.00")]
    expect items(admin().get("/terms/{term}/settlement")) == [(bo.contract, "0.00")]
    expect statement(ann).body == before and amounts(ann, "installments") == "225.00 225.00 225.00"
  })
}

test "settling alone takes back what was never taught, and leaves no hours owed" {
  with_term(5, (term, ann, _) => {
    expect cancel(ann.sessions[5], "teacher").status() == 204
      and end(ann, "teacher").status() == 201
    expect figures(ann, ["expected", "minutes_owed"]) == "360.00 180"
    expect pay_for(term, "2026-10").json_at("items.0.amount") == "135.00"

    settled = settle_alone(ann)
    expect (settled.json_at("earned"), settled.json_at("amount")) == ("300.00", "-60.00")
    expect figures(ann, ["minutes_owed", "minutes_behind"]) == "0 0"
    shown = admin().get("/terms/{term}/overview")
    for field in ["hours_owed", "teachers.0.hours_owed", "teachers.0.hours_behind"] {
      expect shown.json_at(field) == "0.00"
    }
  })
}

test "nothing changes a contract that was settled alone, though its group can close and reopen" {
  with_term((term, ann, colleague) => {
    expect cancel(ann.sessions[8], "department", "2026-10-01").status() == 204
    expect end(ann, "department", "2026-10-20").status() == 201
    bo = scene.with_line(colleague.person(), leaving.hand_on(ann, colleague.id))
    expect settle_alone(ann).json_at("amount") == "195.00"

    before = statement(ann).body
    for reply in [
      leaving.undo_ending(ann),
      end(ann, "teacher"),
      ann.client.delete("/reports/1"),
      admin().delete("/reports/1"),
      fall.teach(ann, "2026-10-14T09:00"),
      fall.add_class(ann, "2026-10-14T09:00"),
      fall.add_class(ann, "2026-10-14T09:00", route: "added-work"),
      admin().delete("/lines/{ann.line}"),
      admin().delete("/lines/{bo.line}"),
      cancel(ann.sessions[0], "teacher"),
      admin().delete("/sessions/{ann.sessions[8]}/cancellation"),
      leaving.hand_on(ann, bo.id),
      settle_alone(ann),
    ] {
      expect reply.status() == 409 and reply.text_at("code") == "contract_settled"
    }

    closure = scene.close(term, `{"group":"FR1","from":"2026-10-12","notified_on":"2026-10-01"}`)
    expect closure.status() == 201
    expect figures(bo, ["expected"]) == "0.00" and statement(ann).body == before
    expect admin().delete("/closures/{closure.int_at("id")}").status() == 204
    expect figures(bo, ["expected"]) == "462.00" and statement(ann).body == before
  })
}

test "no cover is made or undone for a teacher who was settled alone, in either direction" {
  with_term(5, (_, ann, colleague) => {
    classes = scene.line_json("FR2", "2026-10-06T09:00", weeks: 2)
    bo = teaching(colleague, classes)
    for_bo = scene.covering(bo, bo.sessions[..1], ann.person())
    for_ann = scene.covering(ann, ann.sessions[5..6], bo.person())
    expect end(ann, "teacher").status() == 201 and settle_alone(ann).status() == 201

    before = statement(ann).body
    for reply in [
      scene.cover(bo, bo.sessions[1..], ann.id),
      scene.cover(ann, ann.sessions[6..7], bo.id),
      admin().delete("/lines/{for_bo.line}"),
      admin().delete("/lines/{for_ann.line}"),
      scene.take_back(bo.sessions[0]),
      scene.take_back(ann.sessions[5]),
    ] {
      expect reply.text_at("code") == "contract_settled"
    }

    // What becomes of Bo's side of it isn't her concern.
    cy = scene.covering(for_ann, for_ann.sessions, add_person("cy"))
    expect admin().delete("/lines/{cy.line}").status() == 204
    expect scene.cover(for_ann, for_ann.sessions, cy.id).status() == 201
    expect scene.take_back(for_ann.sessions[0]).status() == 204
    expect statement(ann).body == before
  })
}

test "a contract that's settled alone keeps its closures, and holds just the minutes it was paid for" {
  with_term((term, ann, bo) => {
    expect add_line(bo, scene.line_json("FR2", fall.sep_7)).status() == 201
    merge = `{"group":"FR1","from":"2026-10-12","notified_on":"2026-10-10","merged_into":"FR2"}`
    closure = scene.close(term, merge).int_at("id")
    expect end(ann, "teacher").status() == 201
    lines = statement(ann).json_at("lines")
    expect settle_alone(ann).json_at("earned") == "360.00"
      and statement(ann).json_at("lines") == lines

    paths = ["/contracts/{ann.contract}", "/contracts/{ann.contract}/reports"]
    before = paths.map(path => ann.client.get(path).body)
    expect admin().delete("/closures/{closure}").status() == 204
    expect scene.close(term, `{"group":"FR1","from":"2026-09-01","notified_on":"2026-08-01"}`)
        .status()
      == 201

    elsewhere = scene.hire(fall.add_term("Evenings"), ann.person())
    expect fall.teach(elsewhere, "2026-10-05T09:00").text_at("code") == "overlaps"
    expect fall.teach(elsewhere, "2026-10-19T09:00").status() == 201
    expect paths.map(path => ann.client.get(path).body) == before
  })
}

test "whatever races a contract's own settlement, it's paid what it earned, once" {
  (rival, delay) = (each(0..5), 1ms * each(0, 2, 8))
  with_term(6, (term, ann, _) => {
    expect end(ann, "teacher").status() == 201
    replies = tasks.map_index(2, i => {
      if i == 0 { return settle_alone(ann).status() }
      scenarios.wait(delay)
      match rival {
        0 => pay_for(term, "2026-10").status()
        1 => fall.teach(ann, "2026-10-19T09:00").status()
        2 => scene.close(term, `{"group":"FR1","from":"2026-10-12","notified_on":"2026-10-01"}`)
          .status()
        3 => leaving.undo_ending(ann).status()
        else => settle_alone(ann).status()
      }
    })

    if rival == 3 and replies == [409, 204] { return }
    outcome = figures(ann, ["lines.0.earned", "earned", "paid", "settlement"])
    expect (rival, replies, outcome) is (0, [201, 201], "360.00 360.00 420.00 -60.00")
      | (0 | 2, [201, 201], "360.00 360.00 225.00 135.00")
      | (1, [201, 201], "420.00 420.00 225.00 195.00")
      | (2, [201, 201], "300.00 300.00 225.00 75.00")
      | (1 | 3 | 4, [201, 409], "360.00 360.00 225.00 135.00")
      | (4, [409, 201], "360.00 360.00 225.00 135.00")
  })
}

test "the database settles only an ended contract alone, and pays it nothing after that" {
  with_term((term, ann, _) => {
    expect end(ann, "teacher").status() == 201
    expect refusal_of(`insert into settlement values (2, 0, 0, true, '{}')`)
      == "alone_only_if_ended"
    expect refusal_of("insert into settlement values (1, 225, 0, true)") == "alone_keeps_closures"
    expect refusal_of("insert into settlement values (1, 225, 0)") == "settled_for_everyone_left"

    expect settle_alone(ann).status() == 201 and pay_for(term, "2026-10").status() == 201
    expect refusal_of("insert into installment values (1, 1, '2026-10', 0)") == "installment_is_due"
    expect refusal_of("update term set is_settled = true") == "settled_for_everyone_left"
  })
}

// ## A substitute who leaves

// Bo has 15 classes of DE1, and covers Ann's ten from October 12 on. He leaves on October 20. The
// scene gets him with the substitution's line.
fn with_leaving_substitute(play: fn(Int, scene.Teacher, scene.Teacher)) {
  with_term(0, (term, ann, colleague) => {
    classes = scene.line_json("DE1", "2026-09-07T11:00", weeks: 15, rate: 30)
    expect add_line(colleague, classes).status() == 201
    bo = scene.covering(ann, ann.sessions[5..], colleague.person(), rate: 44)
    expect end(bo, "teacher").status() == 201
    play(term, ann, bo)
  })
}

test "a substitute is settled alone once their later covers are handed on, whatever else is left" {
  with_leaving_substitute((_, _, bo) => {
    refused = settle_alone(bo)
    expect refused.status() == 409 and refused.text_at("code") == "hand_on_first"
    expect leaving.hand_on(bo, add_person("cy").id).int_at("session_ids.size") == 8
    expect settle_alone(bo).status() == 201
  })
}

test "one later cover holds up settling alone, until it can no longer be handed on" {
  way = each(0..5)
  with_leaving_substitute((term, _, bo) => {
    expect scene.cover(bo, bo.sessions[2..9], add_person("cy").id).status() == 201
    expect cancel(bo.sessions[9], "teacher").status() == 204
    expect settle_alone(bo).text_at("code") == "hand_on_first"

    match way {
      0 => expect admin()
          .post("/terms/{term}/holidays", `{"day":"2026-12-14","notified_on":"2026-12-14"}`)
          .status()
        == 201
      1 => expect scene.close(
        term,
        `{"group":"FR1","from":"2026-12-14","notified_on":"2026-12-14"}`,
      ).status() == 201
      2 => expect fall.teach(bo, "2026-10-14T09:00", "2026-12-14T09:00", minutes: 1).status() == 201
      3 => expect leaving.hand_on(bo, add_person("di").id).status() == 201
      else => {
        expect admin().delete("/sessions/{bo.sessions[9]}/cancellation").status() == 204
        expect cancel(bo.sessions[9], "department", "2026-12-14").status() == 204
      }
    }

    expect settle_alone(bo).status() == 201
  })
}

test "a later cover doesn't hold up its own teacher's settlement, or the term's" {
  with_leaving_substitute((term, ann, _) => {
    expect end(ann, "teacher").status() == 201 and settle_alone(ann).status() == 201
    fall.pay_months(term, from: 10)
    expect settle(term).status() == 201
  })
}

test "of settling a substitute alone and undoing their handing on, only one is saved" {
  delay = 1ms * each(0, 2, 8)
  with_leaving_substitute((_, _, bo) => {
    line = leaving.hand_on(bo, add_person("cy").id).int_at("id")
    replies = tasks.map_index(2, i => {
      if i == 0 { return settle_alone(bo).status() }
      scenarios.wait(delay)
      admin().delete("/lines/{line}").status()
    })

    expect replies is [201, 409] | [409, 204]
  })
}

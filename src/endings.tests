import keys
import sql
import tasks
import server/scenarios
import ./fall { earned, teach }
import ./leaving { end, with_term }
import ./scene { add_line, admin, amounts, cover, figures, items, pay_for, refusal_of, statement }

with scenarios
with Keys, keys.KeyChecks = scene.fake_keys()

test "a contract is ended once, which its statement and the overview show until it's undone" {
  with_term((term, ann, _) => {
    (before, ended) = (statement(ann).body, end(ann, "teacher"))
    expect ended.status() == 201
    expect ended.body == `{"last_day":"2026-10-20","by":"teacher","notified_on":"2027-01-09"}`
    expect statement(ann).json_at("ending") == ended.body
    expect admin().get("/terms/{term}/overview").text_at("teachers.0.last_day") == "2026-10-20"
    expect end(ann, "teacher").status() == 409

    expect leaving.undo_ending(ann).status() == 204 and statement(ann).body == before
    expect not admin().get("/terms/{term}/overview").contains("last_day")
    expect leaving.undo_ending(ann).status() == 404
  })
}

test "the last day is in the term, and no report starts after it" {
  with_term((_, ann, _) => {
    for day in ["2026-08-31", "2026-12-19"] {
      expect end(ann, "teacher", last_day: day).status() == 400
    }

    expect end(ann, "teacher", last_day: "2026-10-18").status() == 409
    expect not statement(ann).contains("ending")
    expect end(ann, "teacher", last_day: each("2026-10-19", "2026-12-18")).status() == 201
  })
}

test "notice isn't in the future, and the department has to date it if the last day is past" {
  with_term((_, ann, _) => {
    fall.go_to("2026-10-21")
    undated = end(ann, "department")
    expect undated.status() == 400 and undated.contains("notified_on")
    for by in ["department", "teacher"] { expect end(ann, by, "2026-10-22").status() == 400 }
    expect end(ann, "department", last_day: "2026-10-21").text_at("notified_on") == "2026-10-21"
  })
}

test "an ended contract takes reports and sessions up to its last day, and none after" {
  with_term((_, ann, bo) => {
    his = scene.with_line(bo.person(), fall.add_class(bo, "2026-10-21T09:00"))
    expect end(ann, "teacher").status() == 201
    for reply in [
      teach(ann, "2026-10-21T00:00"),
      fall.add_class(ann, "2026-10-21T00:00"),
      fall.add_class(ann, "2026-10-21T00:00", route: "added-work"),
      add_line(ann, scene.line_json("FR2", "2026-10-14T09:00", weeks: 2)),
      cover(his, his.sessions, ann.id),
    ] {
      expect reply.status() == 409
    }

    expect fall.add_class(ann, "2026-10-20T23:59", route: "added-work").status() == 201
    expect teach(ann, "2026-10-20T23:59").int_at("credits.0.minutes") == 90
  })
}

test "of an ending and a later report that are sent at once, only one is saved" {
  with_term(0, (_, ann, _) => {
    delay = 1ms * each(0, 1, 2, 4)
    replies = tasks.map_index(2, i => {
      if i == 0 { return teach(ann, "2026-10-26T09:00").status() }
      scenarios.wait(delay)
      end(ann, "teacher").status()
    })

    expect replies.sorted() == [201, 409]
  })
}

test "once its term is settled, a contract can't be ended, and its ending can't be changed" {
  with_term((term, ann, bo) => {
    expect end(ann, "teacher").status() == 201
    fall.pay_months(term, from: 10)
    expect scene.settle(term).status() == 201

    for reply in [end(bo, "teacher"), leaving.undo_ending(ann)] {
      expect reply.text_at("code") == "term_settled"
    }

    refused: List<(Sql, Str)> = [
      ("insert into ending values (2, '2026-10-20', 'teacher', '2026-10-20')", "ending_added"),
      ("update ending set last_day = '2026-10-21'", "ending_changed"),
      ("delete from ending", "ending_deleted"),
    ]
    for (change, rule) in refused { expect refusal_of(change) == "{rule}_while_open" }
  })
}

// ## Later sessions
// October 26 is Ann's session 7.

test "a teacher who leaves neither owes their later classes nor is paid for them" {
  with_term((_, ann, _) => {
    if each(false, true) {
      expect scene.cancel(ann.sessions[7], "department", "2026-10-22").status() == 204
    }

    expect end(ann, "teacher").status() == 201
    expect scene.statuses(ann, 15) == "worked ".repeat(7) + "called_off ".repeat(8).trim()
    expect figures(ann, ["earned", "expected", "minutes_owed"]) == "420.00 420.00 0"
  })
}

test "the department pays for a later class if its earliest notice was short" {
  cases: List<(Str, Str?, Str)> = [
    ("2026-10-20", none, "short_notice 480.00"),
    ("2026-10-19", none, "called_off 420.00"),
    ("2026-10-20", "2026-10-01", "called_off 420.00"),
  ]
  (notified_on, canceled_on, outcome) = each(cases)
  is_canceled_first = each(true, false)
  with_term((_, ann, _) => {
    if is_canceled_first and canceled_on is some(day) {
      expect scene.cancel(ann.sessions[7], "department", day).status() == 204
    }

    expect end(ann, "department", notified_on).status() == 201
    if not is_canceled_first and canceled_on is some(day) {
      expect scene.cancel(ann.sessions[7], "department", day).status() == 204
    }

    expect figures(ann, ["lines.0.sessions.7.status", "earned"]) == outcome
  })
}

test "work that's done by the last day counts toward a later session, whenever it's reported" {
  with_term((_, ann, _) => {
    batch = scene.line_json("FR1", "2026-12-10T09:00", minutes: 120, work: "grading", rate: 30)
    expect add_line(ann, batch).status() == 201
    expect scene.report(ann, "2026-10-15T09:00", work: "grading").status() == 201
    expect end(ann, "teacher").status() == 201
    expect figures(ann, ["earned", "expected"]) == "450.00 450.00"

    expect leaving.undo_ending(ann).status() == 204
    expect figures(ann, ["expected"]) == "960.00"
    expect amounts(ann, "planned") == "245.00 245.00 245.00"

    expect end(ann, "teacher").status() == 201
    expect teach(ann, "2026-10-20T09:00", makeup_for: "2026-11-02T09:00").status() == 201
    expect earned(ann) == "510.00"
  })
}

test "an absence is owed again if its makeup was ordered for after the last day" {
  fall.with_order(60, (_, ann) => {
    expect end(ann, "teacher", last_day: "2026-09-23").status() == 201
    expect figures(ann, ["expected", "minutes_owed", "minutes_behind"]) == "0.00 90 90"
  })
}

test "a later session isn't in the way of one that runs past the last midnight" {
  with_term((_, ann, _) => {
    expect fall.add_class(ann, "2026-10-21T00:00").status() == 201
    expect fall.add_class(ann, "2026-10-20T23:00").text_at("code") == "double_booked"
    expect end(ann, "teacher").status() == 201
    expect fall.add_class(ann, "2026-10-20T23:00").status() == 201
  })
}

test "an ending changes nothing for a colleague who shares the group, covers or is covered" {
  with_term((_, ann, bo) => {
    his = scene.with_line(bo.person(), fall.add_class(bo, "2026-10-27T09:00"))
    expect fall.add_class(bo, "2026-10-28T09:00").status() == 201
    expect cover(his, his.sessions, ann.id).status() == 201
    expect cover(ann, ann.sessions[7..8], bo.id).status() == 201

    before = statement(bo).body
    expect end(ann, each("teacher", "department"), "2026-10-20").status() == 201
    expect statement(bo).body == before
    expect figures(ann, ["lines.0.sessions.7.status"]) == "covered"
  })
}

// ## Installments

test "the rest is paid by the month of the last day, and later payrolls leave the contract out" {
  with_term((term, ann, bo) => {
    expect end(ann, "teacher").status() == 201
    expect statement(ann).json_at("planned") == `[{"month":"2026-10","amount":195.00}]`
    expect items(pay_for(term, "2026-10")) == [(ann.contract, "195.00"), (bo.contract, "0.00")]
    for month in ["2026-11", "2026-12"] {
      expect items(pay_for(term, month)) == [(bo.contract, "0.00")]
    }

    settled = scene.settle(term)
    expect items(settled) == [(ann.contract, "0.00"), (bo.contract, "0.00")]
    expect settled.json_at("items.0.earned") == "420.00"
  })
}

test "short notice is in the plan, and a month counts from its first day to its last" {
  (last_day, planned) =
    each(("2026-10-20", "255.00"), ("2026-10-31", "255.00"), ("2026-11-01", "127.50 127.50"))
  with_term((_, ann, _) => {
    expect end(ann, "department", "2026-10-20", last_day).status() == 201
    expect amounts(ann, "planned") == planned
  })
}

test "if the last day's month has been paid, the difference waits for the settlement" {
  with_term((term, ann, _) => {
    for month in ["2026-10", "2026-11"] { expect pay_for(term, month).json_at("total") == "225.00" }
    expect end(ann, "teacher").status() == 201
    expect amounts(ann, "planned") == "" and amounts(ann, "installments") == "225.00 225.00 225.00"
    expect admin().get("/terms/{term}/overview").json_at("teachers.0.likely_overpayment")
      == "255.00"

    expect pay_for(term, "2026-12").json_at("total") == "0.00"
    expect scene.settle(term).json_at("items.0.amount") == "-255.00"
  })
}

test "the head doesn't expect an overpayment from months that won't pay the contract" {
  with_term(0, (term, ann, _) => {
    expect end(ann, "teacher", last_day: "2026-09-30").status() == 201
    expect figures(ann, ["expected", "paid"]) == "240.00 225.00"
    expect admin().get("/terms/{term}/overview").json_at("teachers.0.likely_overpayment")
      == "225.00"
  })
}

test "undoing an ending doesn't bring back a month that left the contract out" {
  with_term((term, ann, _) => {
    expect end(ann, "teacher").status() == 201
    fall.pay_months(term, from: 10, through: 11)
    november = admin().get("/terms/{term}/payrolls/2026-11").body

    expect leaving.undo_ending(ann).status() == 204
    expect statement(ann).json_at("planned") == `[{"month":"2026-12","amount":480.00}]`
    expect admin().get("/terms/{term}/payrolls/2026-11").body == november
  })
}

test "the database has an ended contract paid up to the month of its last day, and no later" {
  with_term((term, ann, _) => {
    expect end(ann, "teacher").status() == 201
    expect refusal_of("""
      with paid as (insert into payroll values (1, '2026-10', 0))
      insert into installment values (2, 1, '2026-10', 0)
      """)
      == "payroll_pays_everyone_left"

    fall.pay_months(term, from: 10, through: 11)
    expect refusal_of("insert into installment values (1, 1, '2026-11', 0)") == "installment_is_due"
  })
}

test "once its term is settled, an ended contract owes no hours, and any other still does" {
  with_term(5, (term, ann, bo) => {
    expect fall.add_class(bo, "2026-10-27T09:00").status() == 201
    expect end(ann, "teacher").status() == 201
    expect figures(ann, ["minutes_owed", "minutes_behind"]) == "180 180"

    fall.pay_months(term, from: 10)
    expect scene.settle(term).status() == 201
    expect figures(ann, ["minutes_owed", "minutes_behind"]) == "0 0"
    expect figures(bo, ["minutes_owed", "minutes_behind"]) == "90 90"
    expect admin().get("/terms/{term}/overview").json_at("hours_owed") == "1.50"
  })
}

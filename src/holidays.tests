import keys
import sql
import tasks
import server/scenarios
import ./fall { earned, mark_holiday, oct_12, teach, unmark_holiday }
import ./leaving
import ./scene {
  Teacher, add_line, admin, amounts, figures, pay_for, refusal_of, statement, teaching,
}

with scenarios
with Keys, keys.KeyChecks = scene.fake_keys()

// On 15 Mondays, Ann has FR1 at 09:00, worth 60.00, and Bo has DE1 at 11:00, worth 30.00. September
// has been paid. October 12 is session 5 of each.
fn with_mondays(play: fn(Int, Teacher, Teacher)) {
  fall.with_classes(15, (term, ann) => {
    classes = scene.line_json("DE1", "2026-09-07T11:00", weeks: 15, rate: 30)
    bo = teaching(scene.hire(term, scene.add_person("bo")), classes)
    expect pay_for(term, "2026-09").json_at("total") == "337.50"
    play(term, ann, bo)
  })
}

// ## Entering one

test "a day is a holiday once in each term, and is listed until it's deleted" {
  with_mondays((term, ann, _) => {
    holiday = mark_holiday(term)
    expect holiday.status() == 201 and mark_holiday(term, "2026-10-01").status() == 409
    expect mark_holiday(fall.add_term("Evenings")).status() == 201
    expect ann.client.get("/terms/{term}/holidays").json_at("items")
      == `[{"id":1,"term_id":1,"day":"2026-10-12","notified_on":"2026-09-01"}]`

    expect unmark_holiday(holiday).status() == 204 and unmark_holiday(holiday).status() == 404
    expect ann.client.get("/terms/{term}/holidays").int_at("items.size") == 0
    expect mark_holiday(term).status() == 201 and mark_holiday(99).status() == 404
  })
}

test "of two holidays for one day that are sent at once, only one is saved" {
  with_mondays((term, _, _) => {
    expect tasks.map_index(2, _ => mark_holiday(term).status()).sorted() == [201, 409]
  })
}

test "a holiday is in the term, and its notice is never ahead, and is needed once the day is past" {
  with_mondays((term, _, _) => {
    undated = mark_holiday(term, none)
    expect undated.status() == 400 and undated.contains("notified_on")
    expect mark_holiday(term, "2027-01-10").status() == 400
    for day in ["2026-08-31", "2026-12-19"] { expect mark_holiday(term, day: day).status() == 400 }

    fall.go_to("2026-10-12")
    expect mark_holiday(term, none).status() == 201
    expect admin().get("/terms/{term}/holidays").text_at("items.0.notified_on") == "2026-10-12"
    for day in ["2026-09-01", "2026-12-18"] { expect mark_holiday(term, day: day).status() == 201 }
  })
}

test "a teacher and the head can list holidays, but can't enter or delete one" {
  with_mondays((term, ann, _) => {
    id = mark_holiday(term).int_at("id")
    for client in [copy ann.client, scene.add_person("hana", "head").client] {
      another = `{"day":"2026-10-13","notified_on":"2026-09-01"}`
      expect client.post("/terms/{term}/holidays", another).status() == 403
      expect client.delete("/holidays/{id}").status() == 403
      expect client.get("/terms/{term}/holidays").int_at("items.size") == 1
    }
  })
}

test "holidays come 100 to a page" {
  with_mondays((term, ann, _) => {
    expect refusal_of("""
      insert into holiday (term_id, day, notified_on)
      select 1, date '2026-09-01' + n, '2026-08-01' from generate_series(0, 100) n
      """)
      == "nothing"

    first = ann.client.get("/terms/{term}/holidays")
    rest = ann.client.get("/terms/{term}/holidays?after={first.text_at("next")}")
    expect (first.int_at("items.size"), rest.int_at("items.size")) == (100, 1)
  })
}

test "a settled term's holidays can't be changed, and another term's can" {
  with_mondays((term, _, _) => {
    (holiday, elsewhere) = (mark_holiday(term), mark_holiday(fall.add_term("Evenings")))
    fall.pay_months(term, from: 10)
    expect scene.settle(term).status() == 201
    for reply in [mark_holiday(term, day: "2026-10-19"), unmark_holiday(holiday)] {
      expect reply.text_at("code") == "term_settled"
    }

    refused: List<(Sql, Str)> = [
      ("insert into holiday values (9, 1, '2026-10-19', '2026-09-01')", "holiday_added"),
      ("update holiday set term_id = 2, day = '2026-10-19' where id = 1", "holiday_changed"),
      ("update holiday set term_id = 1, day = '2026-10-19' where id = 2", "holiday_changed"),
      ("delete from holiday where id = 1", "holiday_deleted"),
    ]
    for (change, rule) in refused { expect refusal_of(change) == "{rule}_while_open" }
    expect unmark_holiday(elsewhere).status() == 204
  })
}

// ## What it calls off

// The status of a teacher's class on October 12, and all that they've earned.
fn outcome(teacher: Teacher) -> Text { figures(teacher, ["lines.0.sessions.5.status", "earned"]) }

test "a holiday calls off every group's class, and comes out of the months left until it's deleted" {
  with_mondays((term, ann, bo) => {
    before = [statement(ann).body, statement(bo).body]
    holiday = mark_holiday(term)
    for teacher in [copy ann, copy bo] {
      expect scene.statuses(teacher, 7) == "overdue ".repeat(5) + "called_off overdue"
      expect statement(teacher).json_at("lines.0.sessions.5.holiday")
        == `{"day":"2026-10-12","notified_on":"2026-09-01"}`
    }

    expect figures(ann, ["expected", "minutes_owed"]) == "840.00 1260"
    expect amounts(ann, "planned") == "205.00 205.00 205.00"
    expect figures(bo, ["expected"]) == "420.00"
      and amounts(bo, "planned") == "102.50 102.50 102.50"

    expect unmark_holiday(holiday).status() == 204
    expect (figures(ann, ["expected"]), figures(bo, ["expected"])) == ("900.00", "450.00")
    expect [statement(ann).body, statement(bo).body] == before
  })
}

test "a holiday's classes are paid if its notice was short" {
  (notified_on, hers, his) = each(
    ("2026-10-06", "short_notice 60.00", "short_notice 30.00"),
    ("2026-10-05", "called_off 0.00", "called_off 0.00"),
  )
  with_mondays((term, ann, bo) => {
    expect mark_holiday(term, notified_on).status() == 201
    expect outcome(ann) == hers and outcome(bo) == his
  })
}

test "a cancellation's earlier notice counts, and outlasts the holiday" {
  with_mondays((term, ann, bo) => {
    expect scene.cancel(ann.sessions[5], "department", "2026-10-01").status() == 204
    holiday = mark_holiday(term, "2026-10-06")
    expect outcome(ann) == "called_off 0.00" and outcome(bo) == "short_notice 30.00"
    expect scene.cancel(bo.sessions[5], "teacher").status() == 409

    expect unmark_holiday(holiday).status() == 204
    expect outcome(ann) == "called_off 0.00" and outcome(bo) == "overdue 0.00"
  })
}

test "an absence on a holiday is neither paid nor owed" {
  with_mondays((term, ann, _) => {
    expect scene.cancel(ann.sessions[5], "teacher").status() == 204
    holiday = mark_holiday(term, "2026-10-06")
    expect outcome(ann) == "called_off 0.00" and figures(ann, ["minutes_owed"]) == "1260"
    expect unmark_holiday(holiday).status() == 204 and outcome(ann) == "absent 0.00"
  })
}

test "a holiday calls off classes and oral exams that are entered afterward, but not grading" {
  route = each("lines", "added-work")
  with_mondays((term, ann, _) => {
    expect mark_holiday(term).status() == 201
    for line in [
      scene.line_json("FR2", "2026-10-05T14:00", weeks: 3, rate: 40),
      scene.line_json("FR1", "2026-10-12T16:00", minutes: 30, work: "oral_exam", rate: 40),
      scene.line_json("FR1", "2026-10-12T18:00", minutes: 120, work: "grading", rate: 30),
    ] {
      expect add_line(ann, line, route).status() == 201
    }

    fields = ["lines.1.sessions.1.status", "lines.2.sessions.0.status", "lines.3.sessions.0.status"]
    expect figures(ann, fields) == "called_off called_off overdue"
    expect figures(ann, ["expected"]) == "980.00"
    expect not statement(ann).json_at("lines.3").contains("holiday")
  })
}

test "a holiday goes by a class's start" {
  with_mondays((term, ann, _) => {
    expect mark_holiday(term).status() == 201
    starts = ["11T23:59", "12T00:00", "12T10:30", "12T23:59", "13T00:00"]
    for start in starts {
      expect add_line(ann, scene.line_json("FR2", "2026-10-{start}", minutes: 1)).status() == 201
    }

    shown = statement(ann)
    expect List.filled_by(5, i => shown.text_at("lines.{i + 1}.sessions.0.status")).join(" ")
      == "overdue called_off called_off called_off overdue"
  })
}

test "teaching a holiday's class doesn't count, but a makeup for it does, and so does one that day" {
  with_mondays((term, ann, _) => {
    expect teach(ann, oct_12).status() == 201 and earned(ann) == "60.00"
    expect mark_holiday(term).status() == 201 and earned(ann) == "0.00"
    expect ann.client.get("/contracts/{ann.contract}/reports").text_at("items.0.problem")
      == "called_off"

    expect teach(ann, "2026-10-14T09:00", makeup_for: oct_12).status() == 201
    expect earned(ann) == "60.00"
    expect teach(ann, "2026-10-12T14:00", makeup_for: "2026-10-05T09:00").status() == 201
    expect earned(ann) == "120.00"
  })
}

test "a covered class stays covered on a holiday, and its substitute is paid for short notice" {
  with_mondays((term, ann, bo) => {
    expect scene.cover(ann, ann.sessions[5..6], bo.id, rate: 44).status() == 201
    expect mark_holiday(term, "2026-10-09").status() == 201
    expect outcome(ann) == "covered 0.00" and earned(bo) == "96.00"
  })
}

test "a class on a holiday can't be covered, and isn't handed on" {
  with_mondays((term, ann, bo) => {
    expect mark_holiday(term, "2026-10-09").status() == 201
    refused = scene.cover(ann, ann.sessions[5..6], bo.id, rate: 44)
    expect refused.status() == 409 and refused.text_at("code") == "session_is_off"

    expect leaving.end(ann, "teacher", last_day: "2026-10-06").status() == 201
    expect leaving.hand_on(ann, bo.id).int_at("session_ids.size") == 9
    expect outcome(ann) == "called_off 0.00"
  })
}

test "an absence is owed again if its makeup was ordered for a holiday" {
  fall.with_order(60, (term, ann) => {
    expect mark_holiday(term, day: "2026-09-24").status() == 201
    expect figures(ann, ["expected", "minutes_owed", "minutes_behind"]) == "0.00 90 90"
  })
}

test "an ordered makeup that's taught on a holiday fills the absence, and isn't extra" {
  named: Str? = each(none, fall.sep_7)
  fall.with_order((term, ann) => {
    expect teach(ann, fall.sep_24, makeup_for: named).status() == 201 and earned(ann) == "120.00"
    holiday = mark_holiday(term, day: "2026-09-24")
    expect figures(ann, ["earned", "minutes_owed"]) == "60.00 0"
    expect unmark_holiday(holiday).status() == 204 and earned(ann) == "120.00"
  })
}

test "a holiday changes nothing in another term, even for the same teacher and group" {
  with_mondays((term, ann, bo) => {
    evenings = fall.add_term("Evenings")
    classes = scene.line_json("FR1", "2026-10-12T19:00", weeks: 2)
    elsewhere = teaching(scene.hire(evenings, ann.person()), classes)
    paths = [
      "/contracts/{elsewhere.contract}",
      "/terms/{evenings}/overview",
      "/terms/{evenings}/holidays",
    ]
    before = paths.map(path => admin().get(path).body)

    expect mark_holiday(term, each("2026-09-01", "2026-10-12")).status() == 201
    expect scene.statuses(elsewhere, 1) == "overdue"
    expect paths.map(path => admin().get(path).body) == before
    expect scene.cover(elsewhere, elsewhere.sessions[..1], bo.id).status() == 201
  })
}

// ## Overlaps

test "a holiday at short notice doesn't pay a teacher for two classes at one time" {
  with_mondays((term, ann, bo) => {
    expect mark_holiday(term, "2026-10-09").status() == 201
    for at in [oct_12, "2026-10-12T10:29"] {
      refused = fall.add_class(ann, at, "FR2")
      expect earned(ann) == "60.00"
      expect refused.status() == 409 and refused.text_at("code") == "double_booked"
    }

    expect fall.add_class(ann, "2026-10-12T10:30", "FR2").status() == 201
    expect earned(ann) == "120.00"
    expect fall.add_class(bo, oct_12, "DE1", route: "added-work").status() == 201
    expect fall.add_class(bo, oct_12, "DE2", route: "added-work").status() == 409
  })
}

// Whether the line is accepted. It isn't kept.
fn has_room(teacher: Teacher, line: Str) -> Bool {
  added = add_line(teacher, line, "added-work")
  if added.status() != 201 {
    expect added.text_at("code") == "double_booked"
    return false
  }

  expect admin().delete("/lines/{added.int_at("id")}").status() == 204
  true
}

type Before = on | absent | canceled | covered | closed

// Ann also has a class that runs from 23:30 on the 11th into the holiday.
test "whatever a teacher has on a holiday, a new session that day has room just if it had without it" {
  (before, eve_is_holiday) = (each(Before.all), each(false, true))
  with_mondays((term, ann, bo) => {
    expect fall.add_class(ann, "2026-10-11T23:30", "FR3").status() == 201
    match before {
      :on => {}
      :absent => expect scene.cancel(ann.sessions[5], "teacher").status() == 204
      :canceled => expect scene.cancel(ann.sessions[5], "department", "2026-10-01").status() == 204
      :covered => expect scene.cover(ann, ann.sessions[5..6], bo.id).status() == 201
      :closed => expect scene.close(
        term,
        `{"group":"FR1","from":"2026-10-12","notified_on":"2026-10-01"}`,
      ).status() == 201
    }

    new_lines = ["class", "oral_exam", "grading"].flat_map(work => {
      ["00:59", "01:00", "08:00", "08:01", "09:00", "10:29", "10:30"].map(
        start => scene.line_json("FR2", "2026-10-12T{start}", work: work)
      )
    })

    without = new_lines.map(line => has_room(ann, line))
    expect mark_holiday(term, "2026-10-09").status() == 201
    if eve_is_holiday {
      expect mark_holiday(term, "2026-10-09", day: "2026-10-11").status() == 201
    }

    expect new_lines.map(line => has_room(ann, line)) == without
  })
}

test "a holiday's class isn't in the way of a new one that starts on an ordinary day" {
  with_mondays((term, ann, _) => {
    for at in ["2026-10-12T00:00", "2026-10-12T23:30"] {
      expect fall.add_class(ann, at, "FR2").status() == 201
    }

    expect mark_holiday(term).status() == 201
    for at in ["2026-10-11T23:30", "2026-10-13T00:30"] {
      expect fall.add_class(ann, at, "FR3").status() == 201
    }
  })
}

// ## A contract that's settled alone

test "a contract that's settled alone keeps its holidays, while they change for everyone else" {
  with_mondays((term, ann, bo) => {
    for day in ["05", "12"] { expect teach(ann, "2026-10-{day}T09:00").status() == 201 }
    holiday = mark_holiday(term, "2026-10-06")
    expect leaving.end(ann, "teacher").status() == 201
    lines = statement(ann).json_at("lines")
    expect leaving.settle_alone(ann).json_at("earned") == "120.00"
    expect statement(ann).json_at("lines") == lines

    paths = ["/contracts/{ann.contract}", "/contracts/{ann.contract}/reports"]
    before = paths.map(path => ann.client.get(path).body)
    expect unmark_holiday(holiday).status() == 204
      and mark_holiday(term, day: "2026-10-05").status() == 201
    expect scene.statuses(bo, 6) == "overdue ".repeat(4) + "called_off overdue"

    // She was paid for teaching on the 5th, and not on the 12th.
    elsewhere = scene.hire(fall.add_term("Evenings"), ann.person())
    expect teach(elsewhere, "2026-10-05T09:00").text_at("code") == "overlaps"
    expect teach(elsewhere, oct_12).status() == 201
    expect paths.map(path => ann.client.get(path).body) == before
  })
}

test "a holiday that races a contract's own settlement is in both its pay and its lines, or neither" {
  (holiday_waits, delay) = (each(true, false), 1ms * each(0, 2, 8))
  with_mondays((term, ann, _) => {
    expect leaving.end(ann, "teacher").status() == 201
    replies = tasks.map_index(2, i => {
      if (i == 0) == holiday_waits { scenarios.wait(delay) }
      if i == 0 {
        mark_holiday(term, "2026-10-06").status()
      } else {
        leaving.settle_alone(ann).status()
      }
    })

    expect replies == [201, 201]
    expect (outcome(ann), figures(ann, ["lines.0.earned"])) is ("short_notice 60.00", "60.00")
      | ("overdue 0.00", "0.00")
  })
}

import keys
import server/scenarios
import server/test_db
import ./fall { earned, sep_24, sep_7, teach }
import ./scene {
  add_line, add_person, add_term, admin, figures, hire, line_json, report, statement, with_class,
  with_server,
}

with scenarios
with Keys, keys.KeyChecks = scene.fake_keys()

test "a weekly class becomes a session for each week, and goes with its line" {
  with_server(() => {
    ann = hire(add_term(), add_person("ann"))
    added = add_line(ann, line_json("FR1", "2027-03-25T18:30", weeks: 2))
    expect added.int_at("session_ids.size") == 2
    expect test_db.rows("select at from session order by id").map(row => row[0] else "")
      == ["2027-03-25 18:30:00", "2027-04-01 18:30:00"]

    expect admin().delete("/lines/{added.int_at("id")}").status() == 204
    expect test_db.rows("select id from session").is_empty()
  })
}

test "a line needs sensible sessions, inside its term" {
  with_server(() => {
    ann = hire(add_term(), add_person("ann"))
    for line in [
      line_json("FR1", "2027-02-28T09:00"),
      line_json("FR1", "2027-05-25T09:00", weeks: 2),
      line_json("FR1", "2027-03-01T09:00:30"),
      line_json("FR1", "2027-03-01T09:00", minutes: 1441),
      line_json("FR1", "2027-03-01T09:00", rate: 0),
      line_json("FR1 ", "2027-03-01T09:00"),
      `{"group":"FR1","work":"class","hourly_rate":40,"sessions":[]}`,
    ] {
      expect add_line(ann, line).status() == 400
    }
  })
}

test "a line's group has no space of any kind at either end" {
  with_server(() => {
    ann = hire(add_term(), add_person("ann"))
    for space in ["\u{a0}", "\u{202f}", "\u{3000}"] {
      for group in ["FR1{space}", "{space}FR1", "{space}"] {
        expect add_line(ann, line_json(group, "2027-03-01T09:00")).status() == 400
      }
    }

    expect add_line(ann, line_json("日本語\u{3000}1", "2027-03-01T09:00")).status() == 201
  })
}

test "a teacher can't be in two places at once, but grading keeps no time free" {
  with_server(() => {
    ann = hire(add_term(), add_person("ann"))
    expect add_line(ann, line_json("FR1", "2027-03-02T09:00")).status() == 201
    expect add_line(ann, line_json("FR2", "2027-03-02T09:59")).status() == 409
    expect add_line(ann, line_json("FR2", "2027-03-02T08:01", work: "oral_exam")).status() == 409
    expect add_line(ann, line_json("FR2", "2027-03-02T10:00")).status() == 201
    expect add_line(ann, line_json("FR3", "2027-03-02T08:00")).status() == 201

    grading = line_json("FR1", "2027-03-02T09:00", minutes: 3000, work: "grading")
    expect add_line(ann, grading).status() == 201 and add_line(ann, grading).status() == 409
  })
}

fn makeup_order(missed: Str, weeks: Int = 1) -> Text {
  line_json("FR1", "2027-03-03T09:00", weeks, rate: 90, makeup_for: missed)
}

test "a makeup that the department ordered fills its session, and is paid as extra too" {
  with_class((_, ann) => {
    _ = scene.cancel(ann.sessions[0], "department")
    order = add_line(ann, makeup_order("2027-03-01T09:00"), "added-work")
    expect order.status() == 201 and scene.amounts(ann, "planned") == "270.00 270.00 270.00"

    scene.skip_to("2027-03-03")
    expect report(ann, "2027-03-03T09:00", makeup_for: "2027-03-01T09:00").int_at("credits.size")
      == 2
    expect scene.statuses(ann, 1) == "worked" and statement(ann).json_at("earned") == "150.00"
    expect statement(ann).text_at("lines.1.origin") == "added_work"
  })
}

test "other added work isn't paid when the teacher uses its time for a makeup" {
  with_class((_, ann) => {
    _ = add_line(ann, line_json("FR1", "2027-03-03T09:00"), "added-work")
    scene.skip_to("2027-03-03")
    _ = report(ann, "2027-03-03T09:00", makeup_for: "2027-03-01T09:00")
    expect statement(ann).json_at("earned") == "60.00"
  })
}

test "a makeup is ordered as added work, for one session that the contract has" {
  with_class((_, ann) => {
    expect add_line(ann, makeup_order("2027-03-01T09:00")).status() == 400
    for order in [makeup_order("2027-03-02T09:00"), makeup_order("2027-03-01T09:00", weeks: 2)] {
      expect add_line(ann, order, "added-work").status() == 400
    }
  })
}

test "a makeup can't be ordered for the start of a canceled class of its group, but a minute later" {
  fall.with_classes(15, (_, ann) => {
    expect scene.cancel(ann.sessions[0], "teacher").status() == 204
    expect scene.cancel(ann.sessions[1], "department", "2026-09-01").status() == 204
    refused = fall.order_makeup(ann, "2026-09-14T09:00", missed: sep_7)
    expect refused.status() == 409 and refused.text_at("code") == "double_booked"

    expect fall.order_makeup(ann, "2026-09-14T09:01", missed: sep_7).status() == 201
    expect teach(ann, "2026-09-14T09:01").status() == 201 and earned(ann) == "120.00"
  })
}

test "added work that's sent again with its idempotency key is added once" {
  with_class((_, ann) => {
    (client, path) =
      (admin().with_header("idempotency-key", "k"), "/contracts/{ann.contract}/added-work")
    line = line_json("FR1", "2027-03-03T09:00")
    _ = simulate(only: [:lost_reply], () => client.post(path, line))
    expect client.post(path, line).status() == 201
    expect statement(ann).json_at("expected") == "780.00"
  })
}

// ## An order that's taught on another day

// The statuses of the missed class and its order, the pay earned, and the minutes owed.
fn outcome(teacher: scene.Teacher) -> Text {
  figures(teacher, [
    "lines.0.sessions.0.status", "lines.1.sessions.0.status", "earned", "minutes_owed",
  ])
}

test "a report that names an order fills the order and the missed class" {
  fall.with_order((_, ann) => {
    expect not teach(ann, "2026-09-25T09:00", makeup_for: sep_24).contains("problem")
    expect outcome(ann) == "worked worked 120.00 0"
  })
}

test "a report on another day that names the missed class fills just that" {
  fall.with_order((_, ann) => {
    _ = teach(ann, "2026-09-25T09:00", makeup_for: sep_7)
    expect outcome(ann) == "worked overdue 60.00 90"
  })
}

test "a report that names an order that the department canceled fills just the missed class" {
  fall.with_order((_, ann) => {
    expect scene.cancel(ann.sessions[0], "department", "2026-09-10").status() == 204
    _ = teach(ann, "2026-09-25T09:00", makeup_for: sep_24)
    expect outcome(ann) == "worked called_off 60.00 0"

    again = teach(ann, "2026-09-26T09:00", makeup_for: sep_7)
    expect again.text_at("problem") == "more_than_contracted" and earned(ann) == "60.00"
    expect fall.order_makeup(ann, "2026-10-01T09:00", missed: sep_24).status() == 400
  })
}

test "an order that was canceled at short notice is still paid, beside the class that's made up" {
  fall.with_order((_, ann) => {
    expect scene.cancel(ann.sessions[0], "department", "2026-09-23").status() == 204
    _ = teach(ann, "2026-09-25T09:00", makeup_for: sep_24)
    expect outcome(ann) == "worked short_notice 120.00 0"
  })
}

test "a report that names a covered order earns nothing" {
  fall.with_order((_, ann) => {
    _ = scene.covering(ann, ann.sessions, add_person("bo"))
    named = teach(ann, "2026-09-25T09:00", makeup_for: sep_24)
    expect named.text_at("problem") == "covered_by_colleague" and earned(ann) == "0.00"
  })
}

test "an order can't name another order" {
  fall.with_order((_, ann) => {
    expect fall.order_makeup(ann, "2026-10-01T09:00", missed: sep_24).status() == 400
    expect fall.order_makeup(ann, "2026-10-01T09:00", missed: sep_7).status() == 201
  })
}

import keys
import server/scenarios
import ./fall { add_closure, earned, mark_holiday, oct_12, teach }
import ./scene {
  add_line, admin, amounts, cancel, close, report, skip_to, statement, statuses, with_class,
}

with scenarios
with Keys, keys.KeyChecks = scene.fake_keys()

test "a canceled class leaves the installments, unless the department gave short notice" {
  with_class((_, ann) => {
    skip_to("2027-03-06")
    expect cancel(ann.sessions[0], "teacher").status() == 204
    expect cancel(ann.sessions[1], "department").status() == 204
    expect cancel(ann.sessions[2], "department").status() == 204
    expect statuses(ann, 4) == "absent short_notice called_off due"
    expect amounts(ann, "planned") == "200.00 200.00 200.00"
    expect statement(ann).json_at("earned") == "60.00"

    // Each makeup fills its session, so the one that was payable anyway adds nothing.
    _ = report(ann, "2027-03-06T06:00", makeup_for: "2027-03-08T09:00")
    expect statement(ann).json_at("earned") == "60.00"
    _ = report(ann, "2027-03-06T07:00", makeup_for: "2027-03-01T09:00")
    _ = report(ann, "2027-03-06T08:00", makeup_for: "2027-03-15T09:00")
    expect amounts(ann, "planned") == "240.00 240.00 240.00"
  })
}

test "a cancellation is recorded once, with the day of its notice, and can be taken back" {
  with_class((_, ann) => {
    path = "/sessions/{ann.sessions[0]}/cancellation"
    expect admin().post(path, `{"by":"department","notified_on":"2027-03-02"}`).status() == 400
    expect admin().post(path, `{"by":"department","notified_on":"2027-02-26"}`).status() == 204
    expect cancel(ann.sessions[0], "department").status() == 409
    expect statuses(ann, 1) == "called_off"

    expect admin().delete(path).status() == 204 and admin().delete(path).status() == 404
    expect statuses(ann, 1) == "due"
  })
}

// ## Notice that's entered late

test "the department's cancellation of a past day needs its day of notice, and an absence doesn't" {
  fall.with_classes(15, (_, ann) => {
    refused = cancel(ann.sessions[0], "department")
    expect refused.status() == 400 and refused.text_at("field") == "notified_on"
    expect statuses(ann, 1) == "overdue"

    expect cancel(ann.sessions[0], "teacher").status() == 204
    expect statement(ann).text_at("lines.0.sessions.0.cancellation.notified_on") == "2027-01-09"
  })
}

test "notice for today is dated today, even once the class is over" {
  with_class((term, ann) => {
    skip_to("2027-03-08")
    expect cancel(ann.sessions[1], "department").status() == 204
    expect close(term, `{"group":"FR1","from":"2027-03-07"}`).status() == 400
    expect close(term, `{"group":"FR1","from":"2027-03-08"}`).status() == 201
    expect admin().get("/terms/{term}/closures").text_at("items.0.notified_on") == "2027-03-08"
  })
}

type WayOff = absence | cancellation | closure | merge

// The session is on March 10.
test "however a session is called off, the department's notice is never taken to be after its day" {
  (way, work, today) = (each(WayOff.all), each("class", "oral_exam", "grading"), each(9, 10, 11))
  with_class((term, ann) => {
    line = add_line(ann, scene.line_json("FR2", "2027-03-10T09:00", work: work))
    session = line.int_at("session_ids.0")
    scenarios.move_clock(24h * (today - 1))

    before = statement(ann).body
    status = match way {
      :absence => cancel(session, "teacher").status()
      :cancellation => cancel(session, "department").status()
      :closure => close(term, `{"group":"FR2","from":"2027-03-10"}`).status()
      :merge => close(term, `{"group":"FR2","from":"2027-03-10","merged_into":"FR1"}`).status()
    }

    if today > 10 and way != :absence {
      expect status == 400 and statement(ann).body == before
    } else {
      expect statement(ann).contains(`"notified_on":` + json.quote("2027-03-{today.zero_pad(2)}"))
    }
  })
}

// ## An absence for work that was reported
// October 12 is Ann's session 5.

test "an absence is refused for a class that was partly taught, until the report is withdrawn" {
  fall.with_classes(15, (_, ann) => {
    taught = teach(ann, oct_12, minutes: 30)
    refused = cancel(ann.sessions[5], "teacher")
    expect earned(ann) == "20.00"
    expect refused.status() == 409 and refused.text_at("code") == "already_reported"

    expect ann.client.delete("/reports/{taught.int_at("id")}").status() == 204
    expect cancel(ann.sessions[5], "teacher").status() == 204
  })
}

test "an absence is accepted for a class that was made up ahead of time" {
  fall.with_classes(15, (_, ann) => {
    expect teach(ann, "2026-10-08T09:00", makeup_for: oct_12).status() == 201
    expect cancel(ann.sessions[5], "teacher").status() == 204 and earned(ann) == "60.00"
  })
}

// The second report would still fill the order, but only 30 minutes of the class.
test "an absence for an order is refused even if only the missed class would lose minutes" {
  fall.with_order(30, (_, ann) => {
    expect teach(ann, fall.sep_24).status() == 201
    expect teach(ann, "2026-09-25T09:00", makeup_for: fall.sep_24, minutes: 30).status() == 201
    expect cancel(ann.sessions[0], "teacher").text_at("code") == "already_reported"
  })
}

test "the department can still cancel a class that was reported" {
  fall.with_classes(15, (_, ann) => {
    expect teach(ann, oct_12).status() == 201
    expect cancel(ann.sessions[5], "department", "2026-10-01").status() == 204
    expect earned(ann) == "0.00"
  })
}

// ## Earlier notice that's entered after a holiday or a closure

// October 12 was called off on October 9. The scene gets the path that undoes that.
fn with_short_notice(play: fn(scene.Teacher, Str)) {
  way = each(fall.DayOff.all)
  fall.with_classes(15, (term, ann) => {
    path = fall.call_off_oct_12(term, way, "2026-10-09")
    expect earned(ann) == "60.00"
    play(ann, path)
  })
}

test "an absence with earlier notice than a holiday or a closure is unpaid, and outlasts it" {
  with_short_notice((ann, path) => {
    too_late: List<Str?> = ["2026-10-09", none, "2027-01-10"]
    for notified_on in too_late {
      refused = cancel(ann.sessions[5], "teacher", notified_on)
      expect refused.status() == 409 and refused.text_at("code") == "session_is_off"
    }

    expect cancel(ann.sessions[5], "teacher", "2026-10-08").status() == 204
    expect statuses(ann, 6).ends_with("called_off") and earned(ann) == "0.00"
    expect cancel(ann.sessions[5], "teacher", "2026-10-01").text_at("code") == "session_is_off"
    expect admin().delete(path).status() == 204 and statuses(ann, 6).ends_with("absent")
  })
}

test "the department's earlier cancellation counts too, and pays by its own notice" {
  (notified_on, pay) = each(("2026-10-01", "0.00"), ("2026-10-08", "60.00"))
  with_short_notice((ann, _) => {
    expect cancel(ann.sessions[5], "department").text_at("code") == "session_is_off"
    expect cancel(ann.sessions[5], "department", notified_on).status() == 204 and earned(ann) == pay
  })
}

// The session is on October 12, so a holiday calls it off unless it's grading, and a closure does
// unless it begins on the 13th.
test "a cancellation with the earliest notice gives the same statement, whenever it's entered" {
  (by, work) = (each("teacher", "department"), each("class", "oral_exam", "grading"))
  notified_on = each("2026-10-01", "2026-10-08")
  holidays: List<Str?> = [none, "2026-10-08", "2026-10-09"]
  closures: List<(Str, Str)?> = [
    none,
    ("2026-10-08", "2026-10-12"),
    ("2026-10-09", "2026-10-12"),
    ("2026-10-01", "2026-10-13"),
  ]
  fall.with_classes(1, (term, ann) => {
    line = scene.line_json("FR1", oct_12, work: work)
    session = add_line(ann, line).int_at("session_ids.0")
    for holiday in holidays {
      for closure in closures {
        expect cancel(session, by, notified_on).status() == 204
        var paths = List<Text>(), is_earliest = true
        if holiday is some(notice) {
          paths.push(fall.call_off_oct_12(term, :holiday, notice))
          if work != "grading" and notice <= notified_on { is_earliest = false }
        }

        if closure is some((notice, from)) {
          paths.push("/closures/{add_closure(term, notice, from).int_at("id")}")
          if from == "2026-10-12" and notice <= notified_on { is_earliest = false }
        }

        entered_first = statement(ann).body
        expect admin().delete("/sessions/{session}/cancellation").status() == 204
        entered_last = cancel(session, by, notified_on)
        if is_earliest {
          expect entered_last.status() == 204 and statement(ann).body == entered_first
          paths.push("/sessions/{session}/cancellation")
        } else {
          expect entered_last.text_at("code") == "session_is_off"
        }

        for path in paths { expect admin().delete(path).status() == 204 }
      }
    }
  })
}

test "earlier notice doesn't cancel a class that's covered" {
  fall.with_classes(15, (term, ann) => {
    expect scene.cover(ann, ann.sessions[5..6], scene.add_person("bo").id).status() == 201
    expect mark_holiday(term, "2026-10-09").status() == 201
    expect cancel(ann.sessions[5], each("teacher", "department"), "2026-10-01").text_at("code")
      == "session_is_off"
  })
}

test "nor does an earlier absence take away a makeup that was ordered for a holiday, and taught" {
  fall.with_order((term, ann) => {
    expect mark_holiday(term, "2026-09-10", day: "2026-09-24").status() == 201
    expect teach(ann, fall.sep_24).status() == 201
    expect cancel(ann.sessions[0], "teacher", "2026-09-09").text_at("code") == "already_reported"
    expect earned(ann) == "60.00"
  })
}

test "a report that's set aside doesn't stop an earlier absence, and counts once both are undone" {
  with_short_notice((ann, path) => {
    expect teach(ann, oct_12, minutes: 30).text_at("problem") == "called_off"
    expect cancel(ann.sessions[5], "teacher", "2026-10-08").status() == 204
    expect admin().delete(path).status() == 204 and earned(ann) == "0.00"
    expect admin().delete("/sessions/{ann.sessions[5]}/cancellation").status() == 204
    expect earned(ann) == "20.00"
  })
}

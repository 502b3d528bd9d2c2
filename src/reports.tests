import json
import keys
import tasks
import server/scenarios { Reply }
import ./scene {
  Person, Teacher, add_line, add_person, admin, line_json, report, skip_to, statement, with_class,
  with_server,
}

with scenarios
with Keys, keys.KeyChecks = scene.fake_keys()

test "a report is matched to its session, or kept with the reason that it wasn't" {
  with_class((_, ann) => {
    skip_to("2027-03-10")
    matched = report(ann, "2027-03-08T09:00")
    expect matched.int_at("credits.0.session_id") == ann.sessions[1]
    expect matched.int_at("credits.0.minutes") == 60 and not matched.contains("problem")
    expect report(ann, "2027-03-02T09:00").text_at("problem") == "no_such_session"

    // It counts as soon as the department has entered the line.
    line = line_json("FR1", "2027-03-02T09:00", minutes: 45)
    expect add_line(ann, line).status() == 201
    listed = ann.client.get("/contracts/{ann.contract}/reports")
    expect listed.int_at("items.0.credits.0.minutes") == 45
    expect listed.text_at("items.0.problem") == "more_than_contracted"
  })
}

test "work is reported once it's over, on the department's clock" {
  // It's 10:00 in Berlin.
  scene.with_settings(["TIME_ZONE=Europe/Berlin"], () => {
    ann = scene.add_teacher(scene.add_term(), "ann", "FR1")
    expect report(ann, "2027-03-01T09:00", minutes: 61).status() == 400
    expect report(ann, "2027-03-01T09:00", minutes: 60).status() == 201
  })
}

test "a report can't be from before the term, or make up for itself or for grading" {
  with_class((_, ann) => {
    expect report(ann, "2027-02-28T09:00").status() == 400
    expect report(ann, "2027-03-01T07:00", makeup_for: "2027-03-01T07:00").status() == 400
    expect report(ann, "2027-03-01T07:00", work: "grading", makeup_for: "2027-03-08T09:00").status()
      == 400
  })
}

test "the same time can't be reported twice, even at once or in another term" {
  with_class((_, ann) => {
    expect tasks.map_index(3, _ => report(ann, "2027-03-01T06:00").status()).sorted()
      == [201, 409, 409]
    expect report(ann, "2027-03-01T06:59", group: "FR2").text_at("code") == "overlaps"
    expect report(ann, "2027-03-01T07:00", group: "FR2").status() == 201

    other = scene.hire(scene.add_term(), ann.person())
    expect report(other, "2027-03-01T06:00").status() == 409
  })
}

test "only its teacher makes a report, and only they or an administrator withdraw it" {
  with_class((_, ann) => {
    (bo, head) = (add_person("bo").client, add_person("hana", "head").client)
    for other in [bo, head, admin()] {
      expect report(Teacher { ..copy ann, client: copy other }, "2027-03-01T06:00").status() == 404
    }

    for allowed in [ann.client, admin()] {
      path = "/reports/{report(ann, "2027-03-01T06:00").int_at("id")}"
      expect bo.delete(path).status() == 404 and head.delete(path).status() == 404
      expect allowed.delete(path).status() == 204
    }
  })
}

// ## Terms that follow each other

// A term of one past month, in which the teacher has an empty contract.
fn add_month(person: Person, month: Str) -> (Int, Teacher) {
  dates =
    json.object().put("name", month).put("starts_on", "{month}-01").put("ends_on", "{month}-28")
  term = admin().post("/terms", dates.finish()).int_at("id")
  (term, scene.hire(term, person))
}

fn end_month(term: Int, month: Str) {
  expect scene.pay_for(term, month).status() == 201 and scene.settle(term).status() == 201
}

test "a class that was reported to last term's contract can be reported again once that's settled" {
  with_server(() => {
    ann = add_person("ann")
    ((january, earlier), (_, later)) = (add_month(ann, "2027-01"), add_month(ann, "2027-02"))
    expect add_line(later, line_json("FR1", "2027-02-01T09:00")).status() == 201
    expect report(earlier, "2027-02-01T09:00").text_at("problem") == "no_such_session"
    end_month(january, "2027-01")

    expect report(later, "2027-02-01T09:00").status() == 201
    expect statement(later).json_at("earned") == "60.00"
  })
}

// Reports of up to two hours, which start on one of a morning's first six half hours.
type HalfHour = Int where 0 <= it <= 5
type HalfHours = Int where 1 <= it <= 4
type Reported = class | makeup | grading | another_group

fn morning(half_hour: Int) -> Text {
  "2027-01-11T{(8 + half_hour / 2).zero_pad(2)}:{(half_hour % 2 * 30).zero_pad(2)}"
}

// Every minute is worth 1.00, and the open term has room for all of them.
test "whatever was reported in a settled term, each minute can be paid for, and only once" (
  reported: [(HalfHour, HalfHours, Reported); 3],
) {
  set_time_limit(120s)
  with_server(() => {
    ann = add_person("ann")
    ((term, settled), (_, open)) = (add_month(ann, "2027-01"), add_month(ann, "2027-01"))
    expect add_line(settled, line_json("FR1", morning(0))).status() == 201
    expect add_line(settled, line_json("FR1", morning(4), minutes: 30)).status() == 201
    expect add_line(settled, line_json("FR1", morning(0), minutes: 90, work: "grading")).status()
      == 201
    expect add_line(open, line_json("FR2", morning(0), minutes: 600, work: "grading")).status()
      == 201
    for (start, length, kind) in reported {
      (at, minutes) = (morning(start), length * 30)
      _ = match kind {
        :class => report(settled, at, minutes)
        :makeup => report(settled, at, minutes, makeup_for: morning(4))
        :grading => report(settled, at, minutes, work: "grading")
        :another_group => report(settled, at, minutes, group: "FR2")
      }
    }

    end_month(term, "2027-01")
    before = all_shown(settled)
    for start in 0..10 {
      _ = report(open, morning(start), 30, group: "FR2", work: "grading")
    }

    expect earned(settled) + earned(open) == 300
    expect all_shown(settled) == before
  })
}

fn earned(teacher: Teacher) -> Int {
  statement(teacher).json_at("earned").trim_suffix(".00").to_int() else panic("it's a whole amount")
}

fn all_shown(teacher: Teacher) -> Text {
  statement(teacher).body + teacher.client.get("/contracts/{teacher.contract}/reports").body
}

// Helpers for scenes in which Ann leaves during the fall term.
import json
import server/scenarios { Reply }
import ./fall
import ./scene { Teacher, admin }

const mondays: [Str] = ["09-07", "09-14", "09-21", "09-28", "10-05", "10-12", "10-19"]

// Ann has 15 classes, and has reported the first few. September has been paid, at 225.00. Bo has a
// contract with no lines.
pub fn with_term(reported: Int = 7, play: fn(Int, Teacher, Teacher)) {
  fall.with_classes(15, (term, ann) => {
    bo = scene.hire(term, scene.add_person("bo"))
    expect scene.pay_for(term, "2026-09").json_at("total") == "225.00"
    for day in mondays[..reported] { expect fall.teach(ann, "2026-{day}T09:00").status() == 201 }
    play(term, ann, bo)
  })
}

pub fn end(
  teacher: Teacher,
  by: Str,
  notified_on: Str? = none,
  last_day: Str = "2026-10-20",
) -> Reply {
  body = json.object().put("last_day", last_day).put("by", by).put("notified_on", notified_on)
  admin().post("/contracts/{teacher.contract}/ending", body.finish())
}

pub fn undo_ending(teacher: Teacher) -> Reply {
  admin().delete("/contracts/{teacher.contract}/ending")
}

pub fn settle_alone(teacher: Teacher) -> Reply {
  admin().post("/contracts/{teacher.contract}/settlement", "")
}

// A substitution at 44.00 that names no sessions.
pub fn hand_on(teacher: Teacher, colleague_id: Int) -> Reply {
  body = json.object().put("teacher_id", colleague_id).put("hourly_rate", 44)
  admin().post("/lines/{teacher.line}/substitutions", body.finish())
}

// Helpers for scenes in a term that's over. It ran from 2026-09-01 to 2026-12-18, under the default
// rules, and today is 2027-01-09. Everything lasts 90 minutes at 40.00 an hour, so it's worth
// 60.00.
import json
import time
import server/scenarios { Reply, move_clock }
import ./scene { Teacher, add_line, admin, teaching }

pub const sep_7: Str = "2026-09-07T09:00"
pub const oct_12: Str = "2026-10-12T09:00"

// Sets the clock to noon of that day, which may be an earlier one.
pub fn go_to(day: Str) {
  noon = (time.Date.parse(day) else panic("that's a date")).start_of_day() + 12h
  move_clock(noon - Clock.now())
}

// A scene may have a second term on the same days.
pub fn add_term(name: Str) -> Int {
  body = json.object().put("name", name).put("starts_on", "2026-09-01").put("ends_on", "2026-12-18")
  admin().post("/terms", body.finish()).int_at("id")
}

// Runs a scene in which Ann teaches FR1 on Mondays, from September 7.
pub fn with_classes(weeks: Int, play: fn(Int, Teacher)) {
  scene.with_server(() => {
    go_to("2027-01-09")
    (term, ann) = (add_term("Fall"), scene.add_person("ann"))
    classes = scene.line_json("FR1", sep_7, weeks, minutes: 90, rate: 40)
    play(term, teaching(scene.hire(term, ann), classes))
  })
}

pub fn add_class(teacher: Teacher, at: Str, group: Str = "FR1", route: Str = "lines") -> Reply {
  add_line(teacher, scene.line_json(group, at, minutes: 90, rate: 40), route)
}

pub fn teach(teacher: Teacher, at: Str, makeup_for: Str? = none, minutes: Int = 90) -> Reply {
  scene.report(teacher, at, minutes, makeup_for: makeup_for)
}

pub fn earned(teacher: Teacher) -> Text { scene.statement(teacher).json_at("earned") }

pub fn mark_holiday(term: Int, notified_on: Str? = "2026-09-01", day: Str = "2026-10-12") -> Reply {
  body = json.object().put("day", day).put("notified_on", notified_on)
  admin().post("/terms/{term}/holidays", body.finish())
}

pub fn unmark_holiday(holiday: Reply) -> Reply {
  admin().delete("/holidays/{holiday.int_at("id")}")
}

// Closes FR1.
pub fn add_closure(term: Int, notified_on: Str, from: Str = "2026-10-12") -> Reply {
  body = json.object().put("group", "FR1").put("from", from).put("notified_on", notified_on)
  scene.close(term, body.finish())
}

pub type DayOff = holiday | closure

// Calls off October 12 in either way, and returns the path that undoes it.
pub fn call_off_oct_12(term: Int, way: DayOff, notified_on: Str) -> Text {
  match way {
    :holiday => "/holidays/{mark_holiday(term, notified_on).int_at("id")}"
    :closure => "/closures/{add_closure(term, notified_on).int_at("id")}"
  }
}

// September is month 9.
pub fn pay_months(term: Int, from: Int, through: Int = 12) {
  for month in from..=through {
    expect scene.pay_for(term, "2026-{month.zero_pad(2)}").status() == 201
  }
}

pub const sep_24: Str = "2026-09-24T09:00"

pub fn order_makeup(teacher: Teacher, at: Str, missed: Str, minutes: Int = 90) -> Reply {
  line = scene.line_json("FR1", at, minutes: minutes, rate: 40, makeup_for: missed)
  add_line(teacher, line, "added-work")
}

// Ann missed her one class, and the department ordered its makeup for September 24. The scene gets
// her with the order's line.
pub fn with_order(minutes: Int = 90, play: fn(Int, Teacher)) {
  with_classes(1, (term, ann) => {
    expect scene.cancel(ann.sessions[0], "teacher").status() == 204
    order = order_makeup(ann, sep_24, missed: sep_7, minutes: minutes)
    play(term, scene.with_line(ann.person(), order))
  })
}

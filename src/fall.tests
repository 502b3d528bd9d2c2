// Helpers for scenes in a term that's over. It ran from 2026-09-01 to 2026-12-18, under the default
// rules, and today is 2027-01-09. Everything lasts 90 minutes at 40.00 an hour, so it's worth
// 60.00.
import time
import server/scenarios { Reply, move_clock }
import ./scene { Teacher, admin }

pub const sep_7: Str = "2026-09-07T09:00"

// Runs a scene in which Ann teaches FR1 on Mondays, from September 7.
pub fn with_classes(weeks: Int, play: fn(Int, Teacher)) {
  scene.with_server(() => {
    noon = (time.Date.of(2027, 1, 9) else panic("that's a date")).start_of_day() + 12h
    move_clock(noon - Clock.now())

    dates = `{"name":"Fall","starts_on":"2026-09-01","ends_on":"2026-12-18"}`
    (term, ann) = (admin().post("/terms", dates).int_at("id"), scene.add_person("ann"))
    classes = scene.line_json("FR1", sep_7, weeks, minutes: 90, rate: 40)
    play(
      term,
      scene.with_line(ann, admin().post("/contracts/{scene.hire(term, ann)}/lines", classes)),
    )
  })
}

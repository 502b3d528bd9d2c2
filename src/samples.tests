// Small values for tests of the rules. Every day is in March 2027.
import time { Date, TimeOfDay }
import zone { LocalTime }
import ./matching { Report }
import ./sessions { Cancellation, Closure, Cover, Ending, Holiday, Minutes, Party, Policy, Session }

pub const policy = Policy { notice_days: 3, report_days: 7 }

pub fn march(day: Int) -> Date { Date.of(2027, 3, day) else panic("March has that day") }

pub fn at(day: Int, hour: Int = 9) -> LocalTime {
  LocalTime { date: march(day), time: TimeOfDay.of(hour, 0, 0) else panic("a day has that hour") }
}

// A class at 09:00, whose id is its day.
pub fn class(day: Int, minutes: Minutes = 90) -> Session {
  Session { id: day, line_id: 1, group: "FR1", work: :class, at: at(day), minutes }
}

pub fn grading(day: Int, minutes: Minutes) -> Session {
  Session { ..class(day, minutes), work: :grading }
}

pub fn canceled(session: Session, by: Party, notified: Int) -> Session {
  Session { ..copy session, cancellation: Cancellation { by, notified_on: march(notified) } }
}

pub fn closed(session: Session, from: Int, notified: Int) -> Session {
  closure = Closure { from: march(from), notified_on: march(notified) }
  Session { ..copy session, group_closure: closure }
}

pub fn ended(session: Session, by: Party, last_day: Int, notified: Int) -> Session {
  ending = Ending { last_day: march(last_day), by, notified_on: march(notified) }
  Session { ..copy session, contract_ending: ending }
}

pub fn on_holiday(session: Session, notified: Int = 1) -> Session {
  holiday = Holiday { day: session.at.date, notified_on: march(notified) }
  Session { ..copy session, term_holiday: holiday }
}

pub fn covered(session: Session, cover: Cover = :on) -> Session {
  Session { ..copy session, cover }
}

// A report of a class at 09:00.
pub fn taught(day: Int, minutes: Minutes = 90) -> Report {
  Report { id: day, group: "FR1", work: :class, at: at(day), minutes }
}

pub fn made_up(day: Int, missed: Int, minutes: Minutes = 90) -> Report {
  Report { ..taught(day, minutes), makeup_for: at(missed) }
}

pub fn graded(day: Int, minutes: Minutes) -> Report {
  Report { ..taught(day, minutes), work: :grading }
}

// Extra work that the department ordered to replace another day's class.
pub fn ordered_makeup(day: Int, missed: Int) -> Session {
  Session { ..class(day), line_id: 2, makeup_for: at(missed) }
}

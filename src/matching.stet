// Matches a teacher's reports to the sessions of their contract. No match is ever saved, so a
// report that comes before the record it needs, such as a substitution, counts once that record is
// there. A change to these rules needs a migration that saves `paid_minutes` for settled reports.
part specs/matching

import json { Json }
import sql { Row }
import zone { LocalTime }
import ./sessions { Minutes, Session, Work, is_on_holiday }

pub data Report {
  id: Int,
  group: Text,
  work: Work,
  at: LocalTime,
  minutes: Minutes,
  makeup_for: LocalTime? = none,  // when the session that it replaces was to start
}

pub Report is Row { group as "group_name" }

// No amount of reporting makes a session longer.
pub data Entry { session: Session, worked: Int = 0 } where 0 <= worked <= session.minutes

pub data Credit is Json { line_id: Int, session_id: Int, minutes: Int }

// Why some of a report's minutes aren't paid.
pub type Problem = no_such_session | covered_by_colleague | called_off | more_than_contracted
pub Problem is Json

// An ordered makeup's minutes are credited to two sessions, and are in `counted` once.
pub data Match { report: Report, counted: Int, credits: List<Credit>, problem: Problem? }

// A contract's sessions with the minutes worked of each, and what became of each report.
pub data Timesheet { entries: List<Entry>, matches: List<Match> }

// Both lists are in order of time. If two reports want the same minutes, the earlier gets them.
pub fn timesheet(contracted: [Session], reports: [Report]) -> Timesheet {
  claim result.entries.size == contracted.size
  claim every i, entry in result.entries { entry.session == contracted[i] }

  // A session that a colleague covered is never worked by its own teacher too.
  claim every entry in result.entries {
    if entry.session.cover is not none { entry.worked == 0 }
  }

  // Whatever was reported, an order that's canceled by the department or a holiday is never worked.
  claim every entry in result.entries {
    if entry.session.work != :grading and is_withdrawn(entry.session) { entry.worked == 0 }
  }

  // Apart from makeups that the department ordered, a reported minute counts at most once.
  claim unordered_minutes(result.entries) <= reports.sum(report => report.minutes)

  // Nor does a report of time when a colleague has the class earn anything by way of another
  // session.
  claim if is_unambiguous(contracted) {
    unordered_minutes(result.entries) <= reports.sum(report => own_minutes(report, contracted))
  }

  // A class, an oral exam or an order is worked for exactly the minutes that were reported for it,
  // up to its length. So a makeup fills its session, and an ordered one fills the order as well.
  claim if is_unambiguous(contracted) {
    every entry in result.entries {
      if entry.session.work != :grading {
        entry.worked == min(entry.session.minutes, reported_for(entry.session, reports, contracted))
      }
    }
  }

  // Whatever else was reported, nobody teaches a makeup or carries out an order for nothing.
  claim if is_unambiguous(contracted) {
    every report in reports {
      every entry in result.entries {
        if entry.session.work != :grading
            and is_open_to(entry.session, report)
            and not is_withdrawn(entry.session)
            and not is_colleagues(report, contracted)
            and (points_to(report, entry.session, contracted)
              or carries_out(report, entry.session)) {
          entry.worked >= min(report.minutes, entry.session.minutes)
        }
      }
    }
  }

  // A group's grading counts at most once, and all of it counts while a batch that's on has room.
  claim if has_no_grading_makeups(contracted, reports) {
    every group: Text {
      grading_worked(result.entries, group) <= grading_reported(reports, group)
        and (grading_worked(result.entries, group) == grading_reported(reports, group)
          or not has_room_for_grading(result.entries, group))
    }
  }

  var entries = contracted.map(session => Entry { session }), matches = List<Match>()
  for at, report in reports {
    invariant entries.map(entry => entry.session) == contracted
    invariant if is_unambiguous(contracted) {
      every entry in entries {
        if entry.session.work != :grading {
          entry.worked
            == min(entry.session.minutes, reported_for(entry.session, reports[..at], contracted))
        }
      }
    }

    invariant if has_no_grading_makeups(contracted, reports) {
      every group: Text {
        grading_worked(entries, group) <= grading_reported(reports[..at], group)
          and (grading_worked(entries, group) == grading_reported(reports[..at], group)
            or not has_room_for_grading(entries, group))
      }
    }

    invariant if is_unambiguous(contracted) {
      unordered_minutes(entries) <= reports[..at].sum(each => own_minutes(each, contracted))
    }

    matches.push(enter(edit entries, report))
  }

  Timesheet { entries, matches }
}

// Credits one report to the sessions that it counts toward.
fn enter(edit entries: List<Entry>, report: Report) -> Match {
  claim entries.size == (old entries).size
  claim every i, entry in entries { entry.session == (old entries)[i].session }
  claim every i, entry in entries {
    if entry.session.cover is not none
        or (entry.session.work != :grading and is_withdrawn(entry.session)) {
      entry.worked == (old entries)[i].worked
    }
  }

  claim unordered_minutes(entries) <= unordered_minutes(old entries) + report.minutes

  // No minute that earns something is left out of `counted`.
  claim result.report == report and 0 <= result.counted <= report.minutes
  claim unordered_minutes(entries) <= unordered_minutes(old entries) + result.counted

  spec contracted = (old entries).map(entry => entry.session)
  spec intended = as_meant(report, contracted)

  // A makeup adds to the session that it replaces, to the department's order for it, and no other.
  claim every i, entry in entries {
    if intended.makeup_for is some(missed) and entry.worked != (old entries)[i].worked {
      entry.session.group == report.group
        and (leads_to(missed, entry.session, contracted) or was_ordered(entry.session, intended))
    }
  }

  claim if is_unambiguous(contracted) and is_colleagues(intended, contracted) {
    entries == old entries and result.credits.is_empty() and result.counted == 0
  }

  claim if is_unambiguous(contracted) {
    every i, entry in entries {
      if entry.session.work != :grading {
        entry.worked
          == if counts_toward(intended, entry.session, contracted) {
            min((old entries)[i].worked + report.minutes, entry.session.minutes)
          } else {
            (old entries)[i].worked
          }
      }
    }
  }

  claim every i, entry in entries { entry.worked >= (old entries)[i].worked }
  claim if has_no_grading_makeups(contracted, [report]) {
    every group: Text {
      grading_worked(entries, group)
          <= grading_worked(old entries, group) + grading_in(report, group)
        and (grading_worked(entries, group)
            == grading_worked(old entries, group) + grading_in(report, group)
          or not has_room_for_grading(entries, group))
    }
  }

  target = target_of(entries, report)
    else return Match { report, counted: 0, credits: [], problem: :covered_by_colleague }

  meant = target.meant
  var credits = List<Credit>()
  var counted = fill(edit entries, meant, edit credits)

  // Older orders may name each other, and then `fill` has already credited this one.
  if target.order is some(at) and not is_for(entries[at].session, meant) {
    counted = max(counted, entries[at].work_up_to(report.minutes, edit credits))
  }

  problem: Problem? = if counted < report.minutes { problem_with(entries, meant) } else { none }
  Match { report, counted, credits, problem }
}

// Puts a report's minutes into the sessions that it's for, and returns how many fitted. Only
// grading can be for several, and it fills the batch that's due first.
fn fill(edit entries: List<Entry>, report: Report, edit credits: List<Credit>) -> Int {
  claim entries.size == (old entries).size
  claim every i, entry in entries { entry.session == (old entries)[i].session }
  claim 0 <= result <= report.minutes
  claim unordered_minutes(entries) <= unordered_minutes(old entries) + result
  claim every i, entry in entries {
    if entry.worked != (old entries)[i].worked {
      is_for(entry.session, report) and accepts(entry.session, report)
    }
  }

  // No minute is turned away while a session that it's for has room.
  claim result == report.minutes or every entry in entries {
    if is_for(entry.session, report) and accepts(entry.session, report) {
      entry.worked == entry.session.minutes
    }
  }

  // A report that's for just one session gives it all that fits.
  claim every i, entry in entries {
    if is_for(entry.session, report)
        and accepts(entry.session, report)
        and every j, other in entries { i == j or not is_for(other.session, report) } {
      entry.worked == min((old entries)[i].worked + report.minutes, entry.session.minutes)
    }
  }

  claim every i, entry in entries { entry.worked >= (old entries)[i].worked }
  claim every group: Text {
    grading_worked(entries, group)
      == grading_worked(old entries, group) + min(result, grading_in(report, group))
  }

  var left: Int = report.minutes
  for at, edit entry in entries {
    invariant left == report.minutes or any j in 0..at { is_for((old entries)[j].session, report) }

    if left > 0
        and entry.room() > 0
        and is_for(entry.session, report)
        and accepts(entry.session, report) {
      left -= entry.work_up_to(left, edit credits)
    }
  }

  report.minutes - left
}

pub fn Entry.room(self) -> Int { @session.minutes - @worked }

// Returns how many of the minutes fitted.
fn Entry.work_up_to(edit self, most: Size, edit credits: List<Credit>) -> Int {
  minutes = min(most, @room())
  @worked += minutes
  if minutes > 0 {
    credits.push(Credit { line_id: @session.line_id, session_id: @session.id, minutes })
  }

  minutes
}

fn is_for(session: Session, report: Report) -> Bool {
  is_at_its_time = match report.makeup_for {
    some(missed) => session.at == missed
    none => report.work == :grading or session.at == report.at
  }

  is_at_its_time and is_same_work(session, report)
}

fn is_same_work(session: Session, report: Report) -> Bool {
  session.work == report.work and session.group == report.group
}

// Teaching a session that was called off doesn't bring it back, but a makeup does, and grading that
// was done before it was called off still counts. Nothing brings back extra work that the
// department canceled.
fn accepts(session: Session, report: Report) -> Bool {
  if session.is_covered() { return false }
  if session.closure() is some(closure) and report.at.date >= closure.from { return false }
  if session.holiday() is not none {
    return report.makeup_for is not none and session.makeup_for is none
  }

  canceled = session.cancellation else return true
  if session.work != :grading {
    return report.makeup_for is not none and (session.makeup_for is none or canceled.by == :teacher)
  }

  canceled.by == :teacher or report.at.date <= canceled.notified_on
}

fn problem_with(entries: [Entry], report: Report) -> Problem {
  var problem = Problem.no_such_session
  for entry in entries {
    if not is_for(entry.session, report) { continue }
    if accepts(entry.session, report) { return :more_than_contracted }
    problem = if entry.session.is_covered() { :covered_by_colleague } else { :called_off }
  }

  problem
}

// ## Makeups and their orders

// What a report counts toward: the position of any order that it earns as extra work, and the
// report as it was meant, with the start of any session that it makes up for as its `makeup_for`.
data Target { order: Int? = none, meant: Report }

// It's none for a makeup at a time when a colleague has the group, since its own teacher isn't
// teaching it too. Only the department's standing order for that very start outweighs that.
fn target_of(entries: [Entry], report: Report) -> Target? {
  spec contracted = entries.map(entry => entry.session)
  spec intended = as_meant(report, contracted)

  // The report counts toward the order that it carries out, and the session that it's meant for.
  claim if is_unambiguous(contracted) {
    every i, session in contracted {
      if session.work != :grading {
        counts_toward(intended, session, contracted)
          == (result is some(target)
            and (target.order == i
              or (is_for(session, target.meant) and accepts(session, target.meant))))
      }
    }
  }

  // A report of a colleague's time counts toward nothing.
  claim if is_unambiguous(contracted)
      and is_colleagues(intended, contracted)
      and result is some(target) {
    target.order is none and every session in contracted {
      not (is_for(session, target.meant) and accepts(session, target.meant))
    }
  }

  scheduled = order_at_its_start(entries, report)
  is_makeup = scheduled is not none or report.makeup_for is not none
  is_as_ordered = scheduled is some(at) and entries[at].session.is_on()
  if is_makeup and not is_as_ordered and overlaps_cover(entries, report) { return none }

  found = scheduled else named_order(entries, report)
  at = found else return Target { meant: report }

  // An order says which session a makeup replaces, even if the teacher doesn't. So does one that's
  // off, though it earns nothing itself.
  order = entries[at].session
  meant = Report { ..copy report, makeup_for: order.makeup_for }
  if not accepts(order, report) { return Target { meant } }
  Target { order: at, meant: past_an_order_that_is_off(entries, meant) }
}

// The order that the report carries out at the time that it was for. If only a holiday called that
// off, it still shows that a report which names no session is a makeup.
fn order_at_its_start(entries: [Entry], report: Report) -> Int? {
  entries.find_where(entry => {
    order = entry.session
    order.makeup_for is not none
      and order.at == report.at
      and is_same_work(order, report)
      and match report.makeup_for {
        some(missed) => order.makeup_for == missed and order.is_on()
        none => order.is_on_but_for_holiday()
      }
  })
}

// The order that a makeup names. One that a colleague has is theirs, and leads to no other session.
fn named_order(entries: [Entry], report: Report) -> Int? {
  if report.makeup_for is none { return none }
  entries.find_where(entry => {
    entry.session.makeup_for is not none
      and not entry.session.is_covered()
      and is_for(entry.session, report)
  })
}

// A new order can't be for another order, but an older one may. If that other is off, the makeup
// goes on to its session.
fn past_an_order_that_is_off(entries: [Entry], makeup: Report) -> Report {
  if named_order(entries, makeup) is some(at) and not accepts(entries[at].session, makeup) {
    return Report { ..copy makeup, makeup_for: entries[at].session.makeup_for }
  }

  makeup
}

fn overlaps_cover(entries: [Entry], report: Report) -> Bool {
  entries.any(entry => {
    entry.session.is_covered()
      and is_same_work(entry.session, report)
      and entry.session.overlaps(report.at, report.minutes)
  })
}

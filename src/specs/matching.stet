// What the claims in matching.stet mean. These say the rules over again, without the code that does
// the matching, so that one slip can't change both.
part of matching

// A report can tell any two of the sessions apart, and none is ordered as its own makeup.
pub spec fn is_unambiguous(contracted: [Session]) -> Bool {
  every i, a in contracted {
    a.makeup_for != a.at and every j, b in contracted {
      i == j or a.group != b.group or a.work != b.work or a.at != b.at
    }
  }
}

pub spec fn reported_for(session: Session, reports: [Report], contracted: [Session]) -> Int {
  reports.sum(report => {
    if counts_toward(as_meant(report, contracted), session, contracted) {
      report.minutes
    } else {
      0
    }
  })
}

// A report at the start of an order that only a holiday called off is read as naming that order. So
// its `makeup_for` is its own start, which no saved report has. That's a name for the order, and
// like any that's off, the order passes the report on to the session that it was for.
spec fn as_meant(report: Report, contracted: [Session]) -> Report {
  is_ordered = report.makeup_for is none and contracted.any(order => {
    is_on_holiday(order) and carries_out(report, Session { ..order, term_holiday: none })
  })

  if is_ordered { Report { ..report, makeup_for: report.at } } else { report }
}

// The rule for a class or an oral exam. It calls none of the code that does the matching.
spec fn counts_toward(report: Report, session: Session, contracted: [Session]) -> Bool {
  is_as_scheduled = report.makeup_for is none
    and report.at == session.at
    and session.cancellation is none
    and not is_on_holiday(session)
  is_its_makeup = points_to(report, session, contracted) or contracted.any(order => {
    is_off_for(order, report)
      and points_to(report, order, contracted)
      and order.makeup_for == session.at
  })

  is_open_to(session, report)
    and not is_withdrawn(session)
    and not is_colleagues(report, contracted)
    and (is_as_scheduled or is_its_makeup or carries_out(report, session))
}

// Whether the report names this session, or carries out an order for it, on any day.
spec fn points_to(report: Report, session: Session, contracted: [Session]) -> Bool {
  report.makeup_for == session.at or contracted.any(order => {
    order.makeup_for == session.at
      and (carries_out(report, order) or carries_out_on_another_day(report, order, contracted))
  })
}

spec fn carries_out_on_another_day(report: Report, order: Session, contracted: [Session]) -> Bool {
  report.makeup_for == order.at
    and is_open_to(order, report)
    and not is_withdrawn(order)
    and not contracted.any(other => carries_out(report, other))
}

// It's an order that the department canceled, singly or by a holiday.
spec fn is_withdrawn(session: Session) -> Bool {
  session.makeup_for is not none
    and (is_on_holiday(session)
      or (session.cancellation is some(canceled) and canceled.by == :department))
}

// It's the teacher's own order for this work, but it was canceled or its group had closed.
spec fn is_off_for(order: Session, report: Report) -> Bool {
  (order.group, order.work) == (report.group, report.work)
    and order.cover is none
    and (is_withdrawn(order) or not is_open_to(order, report))
}

// It's the same work, the session is still this teacher's, and its group hadn't closed.
spec fn is_open_to(session: Session, report: Report) -> Bool {
  session.group == report.group
    and session.work == report.work
    and session.cover is none
    and not (session.group_closure is some(closure)
      and closure.from <= session.at.date
      and closure.from <= report.at.date)
}

// Whether the report describes a session that was covered, or is a makeup that shares a minute with
// one, unless the department ordered it for that very time.
spec fn is_colleagues(report: Report, contracted: [Session]) -> Bool {
  report.work != :grading and contracted.any(session => {
    session.cover is not none
      and (session.group, session.work) == (report.group, report.work)
      and if report.makeup_for is none {
        session.at == report.at
      } else {
        shares_a_minute(report, session) and not contracted.any(order => carries_out(report, order))
      }
  })
}

spec fn own_minutes(report: Report, contracted: [Session]) -> Int {
  if is_colleagues(as_meant(report, contracted), contracted) { 0 } else { report.minutes }
}

spec fn shares_a_minute(report: Report, session: Session) -> Bool {
  days = report.at.date.day_number() - session.at.date.day_number()
  hours = days * 24 + report.at.time.hour - session.at.time.hour
  start = hours * 60 + report.at.time.minute - session.at.time.minute
  max(start, 0) < min(start + report.minutes, session.minutes)
}

// Whether the report is of the makeup that this order asks for, and the order still stands.
spec fn carries_out(report: Report, order: Session) -> Bool {
  order.makeup_for is not none
    and order.cancellation is none
    and not is_on_holiday(order)
    and order.at == report.at
    and is_open_to(order, report)
    and (report.makeup_for is none or report.makeup_for == order.makeup_for)
}

spec fn has_no_grading_makeups(contracted: [Session], reports: [Report]) -> Bool {
  contracted.all(session => session.work != :grading or session.makeup_for is none)
    and reports.all(report => report.work != :grading or report.makeup_for is none)
}

spec fn is_batch(session: Session, group: Str) -> Bool {
  session.work == :grading and session.group == group
}

spec fn grading_worked(entries: [Entry], group: Str) -> Int {
  entries.sum(entry => if is_batch(entry.session, group) { entry.worked } else { 0 })
}

spec fn grading_in(report: Report, group: Str) -> Int {
  if report.work == :grading and report.group == group { report.minutes } else { 0 }
}

spec fn grading_reported(reports: [Report], group: Str) -> Int {
  reports.sum(report => grading_in(report, group))
}

spec fn has_room_for_grading(entries: [Entry], group: Str) -> Bool {
  any entry in entries {
    is_batch(entry.session, group)
      and entry.session.is_on()
      and entry.worked < entry.session.minutes
  }
}

spec fn unordered_minutes(entries: [Entry]) -> Int {
  entries.sum(entry => if entry.session.makeup_for is none { entry.worked } else { 0 })
}

// Whether the department ordered this very makeup as extra work.
spec fn was_ordered(session: Session, report: Report) -> Bool {
  session.makeup_for is not none
    and session.makeup_for == report.makeup_for
    and session.at == report.at
}

// Whether a report that names this time means the session: it's that one, or the one that an order
// then was for. An older order may be for another order, which adds a step.
spec fn leads_to(named: LocalTime, session: Session, contracted: [Session]) -> Bool {
  session.at == named or contracted.any(order => {
    order.makeup_for == session.at
      and (order.at == named
        or contracted.any(first => first.at == named and first.makeup_for == order.at))
  })
}

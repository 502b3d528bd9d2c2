import ./samples { canceled, class, closed, covered, ended, grading, march, on_holiday }

fn fate_on(day: Int, session: Session) -> Fate { session.fate(samples.policy, march(day)) }

test "a session is overdue once the days for reporting it have passed" {
  expect fate_on(each(1, 10, 17), class(10)) == :due
  expect fate_on(18, class(10)) == :overdue
}

test "the department pays for a class that it cancels with under three days' notice" {
  expect fate_on(20, canceled(class(10), :department, each(1, 7))) == :called_off
  expect fate_on(20, canceled(class(10), :department, each(8, 10, 15))) == :short_notice
}

test "a closure ends sessions from its first day, and pays those inside the notice" {
  expect fate_on(10, closed(class(9), from: 10, notified: 9)) == :due
  expect fate_on(10, closed(class(each(10, 11)), from: 10, notified: 9)) == :short_notice
  expect fate_on(10, closed(class(12), from: 10, notified: 9)) == :called_off
}

test "of a cancellation and a closure, the earlier notice counts" {
  expect fate_on(20, closed(canceled(class(10), :department, 1), 10, 9)) == :called_off
  expect fate_on(20, closed(canceled(class(10), :department, 9), 10, 1)) == :called_off
  expect fate_on(20, closed(canceled(class(10), :department, 9), 10, 9)) == :short_notice
}

test "an absence is unpaid, and is owed unless the group had closed" {
  absent = canceled(class(10), :teacher, each(1, 10))
  expect fate_on(20, absent) == :absent
  expect fate_on(20, closed(absent, 10, 10)) == :called_off
}

test "grading that's called off and a class that's covered are never payable" {
  expect fate_on(20, canceled(grading(10, 600), :department, 10)) == :called_off
  expect fate_on(20, covered(closed(class(10), 10, 10))) == :covered
}

// A class or a batch on the 10th, which anyone may have canceled, early or late.
fn each_session() -> Session {
  session = each(class(10), grading(10, 600), covered(class(10)))
  if each(false, true) { canceled(session, each(Party.all), each(7, 8)) } else { session }
}

test "nothing after the last day is paid or owed if the teacher left" {
  session = closed(each_session(), from: each(10, 11), notified: 10)
  expect fate_on(20, ended(session, :teacher, last_day: 9, notified: 9))
    == if session.is_covered() { :covered } else { :called_off }
}

test "the department's ending is like a closure on the next day" {
  (session, last_day, notified) = (each_session(), each(9, 10), each(7, 8))
  expect fate_on(20, ended(session, :department, last_day, notified))
    == fate_on(20, closed(session, last_day + 1, notified))
}

test "of a closure and the department's ending, the earlier notice counts" {
  expect fate_on(20, ended(closed(class(10), 10, 1), :department, 9, 9)) == :called_off
  expect fate_on(20, ended(closed(class(10), 10, 9), :department, 9, 1)) == :called_off
  expect fate_on(20, ended(closed(class(10), 10, 9), :department, 9, 9)) == :short_notice
  expect fate_on(20, ended(closed(class(10), 11, 1), :department, 9, 9)) == :short_notice
}

test "of a holiday and any other way that the department calls a class off, the earlier notice counts" {
  (holidays, others) = (each(7, 8, 15), each(7, 8))
  off = each(
    canceled(class(10), :department, others),
    closed(class(10), 10, others),
    ended(class(10), :department, 9, others),
  )
  expect fate_on(20, on_holiday(off, holidays))
    == if holidays == 7 or others == 7 { :called_off } else { :short_notice }
}

test "short notice of a holiday doesn't pay a teacher who was absent, or had left" {
  away = each(canceled(class(10), :teacher, 10), ended(class(10), :teacher, 9, 9))
  expect fate_on(20, on_holiday(away, 10)) == :called_off
}

test "each rule overlooks just the obstacles that it's meant to" {
  // Whether it's on, would be but for a holiday, can be covered, and can be canceled on the 5th.
  (session, answers) = each(
    (class(10), [true, true, true, true]),
    (covered(class(10)), [false, false, false, false]),
    (canceled(class(10), :department, 6), [false, false, false, false]),
    (canceled(class(10), :teacher, 6), [false, false, true, false]),
    (closed(class(10), 10, notified: 5), [false, false, false, false]),
    (closed(class(10), 10, notified: 6), [false, false, false, true]),
    (on_holiday(class(10), notified: 5), [false, true, false, false]),
    (on_holiday(class(10), notified: 6), [false, true, false, true]),
    (ended(class(10), :department, last_day: 9, notified: 1), [true, true, true, true]),
  )
  expect answers == [
    session.is_on(),
    session.is_on_but_for_holiday(),
    session.can_be_covered(),
    session.can_be_canceled(march(5)),
  ]
}

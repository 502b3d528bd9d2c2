import ./samples { canceled, class, closed, covered, grading, march }

fn fate_on(day: Int, session: Session) -> Fate { session.fate(samples.policy, march(day)) }

test "a session is overdue once the days for reporting it have passed" {
  expect fate_on(each(1, 10, 17), class(10)) == :due
  expect fate_on(18, class(10)) == :overdue
}

test "the department pays for a class that it cancels with under three days' notice" {
  expect fate_on(20, canceled(class(10), :department, each(1, 7))) == :called_off
  expect fate_on(20, canceled(class(10), :department, each(8, 10, 15))) == :short_notice
}

test "a closure ends sessions from its first day, and pays those inside the notice" {
  expect fate_on(10, closed(class(9), from: 10, notified: 9)) == :due
  expect fate_on(10, closed(class(each(10, 11)), from: 10, notified: 9)) == :short_notice
  expect fate_on(10, closed(class(12), from: 10, notified: 9)) == :called_off
}

test "of a cancellation and a closure, the earlier notice counts" {
  expect fate_on(20, closed(canceled(class(10), :department, 1), 10, 9)) == :called_off
  expect fate_on(20, closed(canceled(class(10), :department, 9), 10, 1)) == :called_off
  expect fate_on(20, closed(canceled(class(10), :department, 9), 10, 9)) == :short_notice
}

test "an absence is unpaid, and is owed unless the group had closed" {
  absent = canceled(class(10), :teacher, each(1, 10))
  expect fate_on(20, absent) == :absent
  expect fate_on(20, closed(absent, 10, 10)) == :called_off
}

test "grading that's called off and a class that's covered are never payable" {
  expect fate_on(20, canceled(grading(10, 600), :department, 10)) == :called_off
  expect fate_on(20, covered(closed(class(10), 10, 10))) == :covered
}

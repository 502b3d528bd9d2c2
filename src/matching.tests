import ./samples {
  at, canceled, class, closed, covered, graded, grading, made_up, on_holiday, ordered_makeup,
  taught,
}

fn worked(contracted: [Session], reports: [Report]) -> List<Int> {
  timesheet(contracted, reports).entries.map(entry => entry.worked)
}

fn last_problem(contracted: [Session], reports: [Report]) -> Problem? {
  timesheet(contracted, reports).matches[reports.size - 1].problem
}

test "a report matches the session with its group, its work and its start" {
  expect worked([class(1), class(8)], [taught(8)]) == [0, 90]
  expect last_problem([class(1), class(8)], [taught(8)]) is none

  for stray in [
    Report { ..taught(8), group: "FR2" },
    Report { ..taught(8), work: :oral_exam },
    Report { ..taught(8), at: at(8, 10) },
    made_up(9, missed: 2),
  ] {
    expect worked([class(8)], [stray]) == [0]
    expect last_problem([class(8)], [stray]) == :no_such_session
  }
}

test "a class that runs long is paid as contracted" {
  expect worked([class(1)], [taught(1, 120)]) == [90]
  expect last_problem([class(1)], [taught(1, 120)]) == :more_than_contracted
}

test "teaching a session that's off doesn't count" {
  off = each(
    canceled(class(8), :department, 1),
    canceled(class(8), :teacher, 1),
    closed(class(8), 8, 1),
    on_holiday(class(8)),
  )
  expect worked([off], [taught(8)]) == [0] and last_problem([off], [taught(8)]) == :called_off

  report = each(taught(8), made_up(9, missed: 8))
  expect last_problem([covered(class(8))], [report]) == :covered_by_colleague
}

test "a makeup fills what's missing of its session, once" {
  missed = each(class(1), canceled(class(1), :department, 1), canceled(class(1), :teacher, 1))
  expect worked([missed, class(8)], [made_up(3, missed: 1)]) == [90, 0]
  expect last_problem([missed], [made_up(3, 1), made_up(4, 1)]) == :more_than_contracted
  expect worked([class(1)], [taught(1, 60), made_up(3, 1, 30)]) == [90]
}

test "a makeup in the time of another session isn't that session too" {
  expect worked([class(1), class(8)], [made_up(8, missed: 1)]) == [90, 0]
  expect worked([class(1), class(2), ordered_makeup(8, missed: 2)], [made_up(8, 1)]) == [90, 0, 0]
}

test "an ordered makeup fills its session and the order, whether or not the teacher names it" {
  (contracted, report) = ([class(1), ordered_makeup(3, missed: 1)], each(made_up(3, 1), taught(3)))
  expect worked(contracted, [report]) == [90, 90] and last_problem(contracted, [report]) is none
}

test "a report's minutes are counted once, as far as any of its sessions had room" {
  contracted = [class(1, 60), ordered_makeup(3, missed: 1)]
  reports = [taught(2), made_up(3, 1, 200)]
  expect timesheet(contracted, reports).matches.map(each => each.counted) == [0, 90]
}

test "a makeup isn't extra on another day than the order's, or once the order is canceled" {
  order = ordered_makeup(3, missed: 1)
  expect worked([class(1), order], [made_up(4, 1)]) == [90, 0]
  expect worked([class(1), canceled(order, :department, 1)], [made_up(3, 1)]) == [90, 0]
}

test "a closed group's session can only have been made up before it closed" {
  ended = closed(class(15), from: 10, notified: 1)
  expect worked([ended], [made_up(9, 15)]) == [90] and worked([ended], [made_up(10, 15)]) == [0]
}

test "grading fills the batches in order, on whatever day it's done" {
  batches = [grading(10, 100), grading(20, 100)]
  expect worked(batches, [graded(2, 60), graded(25, 60)]) == [100, 20]
  expect last_problem(batches, [graded(2, 150), graded(3, 51)]) == :more_than_contracted
}

test "grading that was done before it was called off counts" {
  off = each(canceled(grading(20, 100), :department, 5), closed(grading(20, 100), 6, 1))
  expect worked([off], [graded(5, 30), graded(6, 30)]) == [30]
  expect worked([canceled(grading(20, 100), :teacher, 5)], [graded(25, 30)]) == [30]
}

test "a cover only stands in the way of its own group and work, even past midnight" {
  (late, makeup) =
    (Session { ..covered(class(7)), at: at(7, 23) }, Report { ..made_up(8, 1), at: at(8, 0) })
  expect worked([class(1), late], [makeup]) == [0, 0]

  other = each(Session { ..copy late, group: "FR2" }, Session { ..copy late, work: :oral_exam })
  expect worked([class(1), other], [makeup]) == [90, 0]
}

test "a makeup that's ordered for a time when a colleague has the group counts at that start alone" {
  order = Session { ..ordered_makeup(8, missed: 1), at: at(8, 10) }
  contracted = [class(1), covered(class(8)), order]
  report = Report { ..each(taught(8), made_up(8, missed: 1)), at: at(8, 10) }
  expect worked(contracted, [report]) == [90, 0, 90]
  expect worked(contracted, [Report { ..made_up(8, missed: 1), at: at(8, 8) }]) == [0, 0, 0]

  off = [class(1), covered(class(8)), canceled(order, :department, 1)]
  expect worked(off, [report]) == [0, 0, 0]
}

test "naming an order fills it and its session, on any day, even if the teacher had canceled it" {
  order = each(ordered_makeup(3, missed: 1), canceled(ordered_makeup(3, missed: 1), :teacher, 1))
  expect worked([class(1), order], [made_up(each(2, 4), missed: 3, 60)]) == [60, 60]
  expect worked([class(1), order], [made_up(4, missed: 1), made_up(5, missed: 3)]) == [90, 90]
  expect worked([covered(class(1)), order], [made_up(4, missed: 3)]) == [0, 90]
}

test "an order that its group's closure ended is extra only if it was taught before that" {
  contracted = [closed(class(1), 10, 1), closed(ordered_makeup(15, missed: 1), 10, 1)]
  expect worked(contracted, [made_up(9, missed: 15)]) == [90, 90]
  expect worked(contracted, [made_up(10, missed: 15)]) == [90, 0]
}

// New orders like these are refused.
test "an older order for another order fills that, or its session if the department canceled it" {
  (first, second) = (ordered_makeup(3, missed: 1), ordered_makeup(5, missed: 3))
  report = each(taught(5, 30), made_up(5, missed: 3, 30), made_up(6, missed: 5, 30))
  expect worked([class(1), first, second], [report]) == [0, 30, 30]
  expect worked([class(1), canceled(first, :department, 1), second], [report]) == [30, 0, 30]

  circular = canceled(ordered_makeup(3, missed: 5), :department, 1)
  expect worked([circular, second], [report]) == [0, 30]
}

test "an order on a holiday is never extra, even if the teacher had canceled it" {
  order = each(ordered_makeup(3, missed: 1), canceled(ordered_makeup(3, missed: 1), :teacher, 1))
  report = each(made_up(3, missed: 1), made_up(4, missed: 3))
  expect worked([class(1), on_holiday(order)], [report]) == [90, 0]
}

test "grading is done on a holiday, and for a batch that's due on one" {
  expect worked([on_holiday(grading(10, 100))], [graded(10, 30), graded(11, 30)]) == [60]
}

test "a makeup that was ordered for a holiday fills its session, whether or not the teacher names it" {
  (order, report) = (on_holiday(ordered_makeup(3, missed: 1)), each(taught(3), made_up(3, 1)))
  expect worked([class(1), order], [report]) == [90, 0]
  [matched] = timesheet([class(1), order], [report]).matches else panic("it has one report")
  expect matched.report == report and matched.problem is none
}

test "a holiday doesn't bring back an order that was already off, or a colleague's" {
  order = ordered_makeup(3, missed: 1)
  off = each(canceled(order, each(:teacher, :department), 1), closed(order, 3, 1), covered(order))
  expect worked([class(1), on_holiday(off)], [taught(3)]) == [0, 0]
}

test "an order on a holiday doesn't let a makeup count while a colleague has the group" {
  order = Session { ..ordered_makeup(8, missed: 1), at: at(8, 10) }
  contracted = [class(1), on_holiday(covered(class(8))), on_holiday(order)]
  report = Report { ..each(taught(8), made_up(8, missed: 1)), at: at(8, 10) }
  expect worked(contracted, [report]) == [0, 0, 0]
  expect last_problem(contracted, [report]) == :covered_by_colleague
}

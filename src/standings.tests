import ./books { Origin }
import ./contracts { Contract }
import ./matching { Report }
import ./pay { Rate }
import ./samples { canceled, class, covered, made_up, march, ordered_makeup }
import ./sessions { Session }
import ./terms { Term }

fn line(id: Int, origin: Origin, hourly_rate: Rate) -> Line {
  Line { id, contract_id: 1, origin, group: "FR1", work: :class, hourly_rate }
}

fn book_with(lines: [Line], contracted: [Session]) -> Book {
  Book {
    term: Term {
      id: 1,
      name: "March",
      starts_on: march(1),
      ends_on: march(31),
      notice_days: 3,
      report_days: 7,
      is_settled: false,
    },
    contract: Contract { id: 1, term_id: 1, teacher_id: 2 },
    lines,
    sessions: contracted,
    reports: [made_up(3, missed: 1)],
  }
}

test "a makeup is paid at its class's rate, and on top at the order's only if there's an order" {
  lines = [line(1, :contract, 40.00), line(2, :added_work, 10.00)]
  missed = canceled(class(1), :teacher, 1)
  expect of(book_with(lines, [missed]), march(4)).total.earned == 60.00
  expect of(book_with(lines, [missed, ordered_makeup(3, missed: 1)]), march(4)).total.earned
    == 75.00
}

type Length = Int where 1 <= it <= 120
type OrderState = standing | absent | withdrawn | covered | covered_and_off

// The orders are all to come. Whatever isn't left to them is what the teacher is behind with.
test "the minutes owed for an absence are the teaching that it takes to clear it and its orders" (
  missed_minutes: Length,
  orders: [(Length, OrderState); 2],
) {
  var contracted: List<Session> = [canceled(class(1, missed_minutes), :teacher, 1)]
  var reports = List<Report>(), by_colleague = 0, behind = 0
  for i, (minutes, state) in orders {
    order = Session { ..ordered_makeup(20 + i, missed: 1), minutes }
    contracted.push(match state {
      :standing => order
      :absent => canceled(order, :teacher, 1)
      :withdrawn => canceled(order, :department, 1)
      :covered => covered(order)
      :covered_and_off => covered(order, :off)
    })

    if state is :standing | :absent { reports.push(made_up(22 + i, missed: 20 + i, minutes)) }
    if state == :absent { behind += minutes }
    if state == :covered { by_colleague += minutes }
  }

  book = book_with([line(1, :contract, 40.00), line(2, :added_work, 40.00)], contracted)
  (before, after) =
    (of(Book { ..copy book, reports: [] }, march(2)), of(Book { ..copy book, reports }, march(2)))
  rest = max(after.lines[0].entries[0].room() - by_colleague, 0)
  expect before.total.minutes_owed == reports.sum(report => report.minutes) + rest
  expect before.total.minutes_behind == behind + rest
  expect after.total.minutes_owed == rest
}

test "only an absence is left to its orders, and only to those for its own group and work" {
  (lines, absent) =
    ([line(1, :contract, 40.00), line(2, :added_work, 40.00)], canceled(class(2), :teacher, 1))
  order = ordered_makeup(20, missed: 2)
  contracted = each(
    [class(2), order],
    [absent, Session { ..copy order, group: "FR2" }],
    [absent, Session { ..copy order, work: :oral_exam }],
    [absent, ordered_makeup(20, missed: 9)],
  )
  expect of(book_with(lines, contracted), march(15)).total.minutes_owed == 180
}

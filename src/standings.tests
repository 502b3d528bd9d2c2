import ./books { Origin }
import ./contracts { Contract }
import ./pay { Rate }
import ./samples { canceled, class, made_up, march, ordered_makeup }
import ./sessions { Session }
import ./terms { Term }

fn line(id: Int, origin: Origin, hourly_rate: Rate) -> Line {
  Line { id, contract_id: 1, origin, group: "FR1", work: :class, hourly_rate }
}

fn book_with(lines: [Line], contracted: [Session]) -> Book {
  Book {
    term: Term {
      id: 1,
      name: "March",
      starts_on: march(1),
      ends_on: march(31),
      notice_days: 3,
      report_days: 7,
      is_settled: false,
    },
    contract: Contract { id: 1, term_id: 1, teacher_id: 2 },
    lines,
    sessions: contracted,
    reports: [made_up(3, missed: 1)],
  }
}

test "a makeup is paid at its class's rate, and on top at the order's only if there's an order" {
  lines = [line(1, :contract, 40.00), line(2, :added_work, 10.00)]
  missed = canceled(class(1), :teacher, 1)
  expect of(book_with(lines, [missed]), march(4)).total.earned == 60.00
  expect of(book_with(lines, [missed, ordered_makeup(3, missed: 1)]), march(4)).total.earned
    == 75.00
}

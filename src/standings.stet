// Where a contract stands on a given day. Statements and payments both come from here, so a teacher
// is paid what they were shown.
import time { Date }
import ./books { Book, Line }
import ./earnings { Earnings }
import ./matching { Entry }

pub data OfLine { line: Line, entries: List<Entry>, earnings: Earnings }

pub data Standing { lines: List<OfLine>, total: Earnings, reports_with_problems: Int }

pub fn of(book: Book, today: Date) -> Standing {
  sheet = book.timesheet()
  lines = book.lines.map(line => {
    entries = sheet.entries.filter(entry => entry.session.line_id == line.id)
    tallies = entries.map(entry => earnings.tally(entry, book.term.policy(), today))
    OfLine { line, entries, earnings: earnings.of_line(line.hourly_rate, tallies) }
  })

  Standing {
    lines,
    total: earnings.total(lines.map(each => each.earnings)),
    reports_with_problems: sheet.matches.count(each => each.problem is not none),
  }
}

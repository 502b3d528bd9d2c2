// Where a contract stands on a given day. Statements and payments both come from here, so a teacher
// is paid what they were shown.
import json { Json }
import time { Date, YearMonth }
import ./books { Book, Line }
import ./earnings { Earnings }
import ./matching { Entry }
import ./pay { Money }

pub data Installment is Json { month: YearMonth, amount: Money }

pub data OfLine { line: Line, entries: List<Entry>, earnings: Earnings }

pub data Standing { lines: List<OfLine>, total: Earnings, planned: List<Installment> }

pub fn of(book: Book, today: Date) -> Standing {
  sheet = book.timesheet()
  lines = book.lines.map(line => {
    entries = sheet.entries.filter(entry => entry.session.line_id == line.id)
    tallies = entries.map(entry => earnings.tally(entry, book.term.policy(), today))
    OfLine { line, entries, earnings: earnings.of_line(line.hourly_rate, tallies) }
  })

  total = earnings.total(lines.map(each => each.earnings))
  months = book.term.months()
  amounts = pay.installments(total.expected, 0, months.size)
  planned = List.filled_by(months.size, i => Installment { month: months[i], amount: amounts[i] })
  Standing { lines, total, planned }
}

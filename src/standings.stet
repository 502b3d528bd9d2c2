// Where a contract stands on a given day. Statements and payments both come from here, so a teacher
// is paid what they were shown.
part proofs/standings

import time { Date }
import ./books { Book, Line }
import ./earnings { Earnings, Figure, Tally, worth }
import ./matching { Entry }
import ./sessions { Policy }

// There's a tally for each entry.
pub data OfLine { line: Line, entries: List<Entry>, tallies: List<Tally>, earnings: Earnings }

pub data Standing { lines: List<OfLine>, total: Earnings, reports_with_problems: Int }

pub fn of(book: Book, today: Date) -> Standing {
  spec all = matching.timesheet(book.sessions, book.reports).entries
  spec rules = Policy { notice_days: book.term.notice_days, report_days: book.term.report_days }

  // Each session is listed under its own line, and under no other.
  claim result.lines.map(each => each.line) == book.lines
  claim every each in result.lines { each.entries == in_line(each.line, all) }

  // Each line pays for its own sessions, at its own rate.
  claim result.total.earned.units == pay_for(:earned, book.lines, all, rules, today)
  claim result.total.likely.units == pay_for(:likely, book.lines, all, rules, today)
  claim result.total.expected.units == pay_for(:expected, book.lines, all, rules, today)

  // No session is left out or counted twice. Added up session by session, the pay differs only by
  // the half cent that each line may be rounded by.
  claim (
    result.total.earned.units * 60
      - all.sum(entry => rate_of(entry, book.lines) * minutes_in(:earned, entry, all, rules, today))
  ).abs() <= 30 * book.lines.size
  claim result.total.minutes_owed == minutes(:owed, all, all, rules, today)
  claim result.total.minutes_behind == minutes(:behind, all, all, rules, today)

  sheet = book.timesheet()
  lines = book.lines.map(line => of_line(line, sheet.entries, book.term.policy(), today))

  prove every i, each in lines {
    each.earnings.earned.units == line_pay(:earned, book.lines[i], all, rules, today)
  }

  proof adds_up(:owed, book.lines, all, rules, today)
  proof adds_up(:behind, book.lines, all, rules, today)
  proof rounds_once_a_line(:earned, book.lines, all, rules, today)
  Standing {
    lines,
    total: earnings.total(lines.map(each => each.earnings)),
    reports_with_problems: sheet.matches.count(each => each.problem is not none),
  }
}

fn of_line(line: Line, all: [Entry], policy: Policy, today: Date) -> OfLine {
  claim result.line == line and result.entries == in_line(line, all)
  claim result.earnings.earned.units == line_pay(:earned, line, all, policy, today)
  claim result.earnings.likely.units == line_pay(:likely, line, all, policy, today)
  claim result.earnings.expected.units == line_pay(:expected, line, all, policy, today)
  claim result.earnings.minutes_owed == minutes(:owed, in_line(line, all), all, policy, today)
  claim result.earnings.minutes_behind == minutes(:behind, in_line(line, all), all, policy, today)

  entries = all.filter(entry => entry.session.line_id == line.id)
  tallies = entries.map(entry => earnings.tally(entry, all, policy, today))
  prove every figure: Figure {
    earnings.tallied(figure, tallies) == minutes(figure, entries, all, policy, today)
  }

  OfLine { line, entries, earnings: earnings.of_line(line.hourly_rate, tallies), tallies }
}

// ## What the claims mean

spec fn in_line(line: Line, all: [Entry]) -> [Entry] {
  all.filter(entry => entry.session.line_id == line.id)
}

spec fn minutes_in(figure: Figure, entry: Entry, all: [Entry], policy: Policy, today: Date) -> Int {
  missing = entry.session.minutes - entry.worked
  on_orders = earnings.left_to_orders(entry.session, all, policy, today)
  earnings.minutes_in(figure, entry.worked, missing, on_orders, entry.session.fate(policy, today))
}

spec fn minutes(
  figure: Figure,
  entries: [Entry],
  all: [Entry],
  policy: Policy,
  today: Date,
) -> Int {
  entries.sum(entry => minutes_in(figure, entry, all, policy, today))
}

spec fn line_pay(figure: Figure, line: Line, all: [Entry], policy: Policy, today: Date) -> Int {
  worth(line.hourly_rate, minutes(figure, in_line(line, all), all, policy, today))
}

spec fn pay_for(figure: Figure, lines: [Line], all: [Entry], policy: Policy, today: Date) -> Int {
  lines.sum(line => line_pay(figure, line, all, policy, today))
}

// In cents an hour.
spec fn rate_of(entry: Entry, lines: [Line]) -> Int {
  if lines.find_where(line => line.id == entry.session.line_id) is some(at) {
    lines[at].hourly_rate.units
  } else {
    0
  }
}

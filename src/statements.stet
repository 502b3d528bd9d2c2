// A contract's statement: what became of each session, and how its pay is spread over the term.
import json { Json }
import zone { LocalTime }
import server/db { Tx }
import server/http { MaybeStaff }
import server/verbs { Verbs }
import ./access
import ./books { Line, Origin }
import ./calendar
import ./earnings { Tally }
import ./matching { Entry }
import ./pay { Money }
import ./payments { Installment }
import ./sessions { Cancellation, Closure, Ending, Holiday, Work }
import ./standings
import ./terms

pub fn add_routes(edit router: http.Router<Text>) {
  router.query("GET /contracts/:id", show_statement)
}

data Statement is Json {
  id: Int,
  term_id: Int,
  teacher_id: Int,
  ending: Ending?,
  earned: Money,
  likely: Money,
  expected: Money,
  minutes_owed: Int,
  minutes_behind: Int,
  paid: Money,
  installments: List<Installment>,  // those that have been paid
  planned: List<Installment>,
  settlement: Money?,
  lines: List<LineView>,
}

data LineView is Json {
  id: Int,
  origin: Origin,
  group: Text,
  work: Work,
  hourly_rate: Money,
  earned: Money,
  expected: Money,
  sessions: List<SessionView>,
}

data SessionView is Json {
  id: Int,
  at: LocalTime,
  minutes: Int,
  status: Text,  // "worked" if all of it was, and otherwise the fate of the rest
  worked_minutes: Int,
  earned_minutes: Int,
  makeup_for: LocalTime?,
  cancellation: Cancellation?,
  closure: Closure?,
  holiday: Holiday?,
}

fn show_statement(user: MaybeStaff<Text>, edit tx: Tx, id: Int) -> Statement {
  // A settled statement adds up, however its reports are matched today.
  claim if succeeds and result.settlement is some(amount) {
    result.installments.sum(each => each.amount) + amount == result.earned
      and result.likely == result.earned
      and result.expected >= result.earned
  }

  // Once it's settled it plans nothing, and if it was ended, it owes nothing.
  claim if succeeds and result.settlement is not none {
    result.planned.is_empty()
      and (result.ending is none or (result.minutes_owed == 0 and result.minutes_behind == 0))
  }

  records = access.visible_to(user)
  book = books.find(edit tx, records, id)
  payments = books.load_payments(edit tx, records, book.contract)
  standing = standings.of(book, calendar.today())
  total = payments.figures(standing.total, book.ending)
  months_left = payments.months_left(book.ending, terms.unpaid_months(edit tx, book.term))
  Statement {
    id,
    term_id: book.term.id,
    teacher_id: book.contract.teacher_id,
    ending: book.ending,
    earned: total.earned,
    likely: total.likely,
    expected: total.expected,
    minutes_owed: total.minutes_owed,
    minutes_behind: total.minutes_behind,
    paid: payments.paid(),
    installments: payments.installments,
    planned: payments.plan(total.expected, months_left),
    settlement: payments.settlement,
    lines: standing.lines.map(each => line_view(each)),
  }
}

fn line_view(standing: standings.OfLine) -> LineView {
  line = standing.line
  LineView {
    id: line.id,
    origin: line.origin,
    group: line.group,
    work: line.work,
    hourly_rate: line.hourly_rate,
    earned: standing.earnings.earned,
    expected: standing.earnings.expected,
    sessions: List.filled_by(
      standing.entries.size,
      i => session_view(standing.entries[i], standing.tallies[i]),
    ),
  }
}

fn session_view(entry: Entry, tally: Tally) -> SessionView {
  SessionView {
    id: entry.session.id,
    at: entry.session.at,
    minutes: entry.session.minutes,
    status: if tally.missing == 0 { "worked" } else { tally.fate.name },
    worked_minutes: tally.worked,
    earned_minutes: tally.earned_minutes(),
    makeup_for: entry.session.makeup_for,
    cancellation: entry.session.cancellation,
    closure: entry.session.closure(),
    holiday: entry.session.holiday(),
  }
}

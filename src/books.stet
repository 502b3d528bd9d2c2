// Reads all that has been recorded about one contract. Only facts are saved, so every figure but
// a settled one is worked out afresh from a Book.
import json { Json }
import sql { Row }
import time { Date }
import zone { LocalTime }
import server/db { Tx }
import ./access { Records }
import ./contracts { Contract }
import ./covered_orders
import ./kept
import ./matching { Report, Timesheet }
import ./pay { Money, Rate }
import ./payments { Installment, Payments }
import ./sessions { Cancellation, Closure, Ending, Holiday, Minutes, Party, Session, Work }
import ./terms { Term }

// How a line came to be in its contract.
pub type Origin = contract | added_work | substitution
pub Origin is Json
pub Origin is Row

pub data Line {
  id: Int,
  contract_id: Int,
  origin: Origin,
  group: Text,
  work: Work,
  hourly_rate: Rate,
}

pub Line is Row { group as "group_name" }

// The sessions and the reports are in order of time.
pub data Book {
  term: Term,
  contract: Contract,
  ending: Ending? = none,
  lines: List<Line>,
  sessions: List<Session>,
  reports: List<Report>,
} where has_one_line_for_each(lines, sessions)

// A proof can't see what a statement returns, so this is checked as each book is loaded.
fn has_one_line_for_each(lines: [Line], contracted: [Session]) -> Bool {
  claim if result {
    every session in contracted { lines.count(line => line.id == session.line_id) == 1 }
  }

  ids = Set.of(lines.map(line => line.id))
  ids.size == lines.size and contracted.all(session => ids.has(session.line_id))
}

pub fn Book.timesheet(self) -> Timesheet { matching.timesheet(@sessions, @reports) }

pub fn find(edit tx: Tx, records: Records, contract_id: Int) -> Book {
  contract = contracts.find(edit tx, records, contract_id)
  term = terms.find(edit tx, contract.term_id)
  load(edit tx, records, term, contract)
}

// Like `find`, for a change. It fails if the contract has been settled.
pub fn find_open(edit tx: Tx, records: Records, contract_id: Int) -> Book {
  (term, contract) = contracts.find_open(edit tx, records, contract_id)
  load(edit tx, records, term, contract)
}

pub fn load(edit tx: Tx, records: Records, term: Term, contract: Contract) -> Book {
  ending = tx.one<Ending>("select * from {records.endings} where contract_id = {contract.id}")

  // allow(slow-guard): it's one pass over rows that have just been read.
  Book {
    term,
    contract,
    ending,
    lines: tx.all<Line>(
      "select * from {records.lines} where contract_id = {contract.id} order by id"
    ),
    sessions: load_sessions(edit tx, records, contract, ending),
    reports: load_reports(edit tx, records, contract),
  }
}

pub fn load_reports(edit tx: Tx, records: Records, contract: Contract) -> List<Report> {
  tx.all<Report>("select * from {records.reports} where contract_id = {contract.id} order by at")
}

// These aren't in the Book, so that a report or a cancellation doesn't conflict with a payroll.
pub fn load_payments(edit tx: Tx, records: Records, contract: Contract) -> Payments {
  Payments {
    installments: tx.all<Installment>(
      "select * from {records.installments} where contract_id = {contract.id} order by month"
    ),
    settlement: tx.one<Money>(
      "select amount from {records.settlements} where contract_id = {contract.id}"
    ),
  }
}

// ## Sessions

fn load_sessions(
  edit tx: Tx,
  records: Records,
  contract: Contract,
  ending: Ending?,
) -> List<Session> {
  var loaded = load_session_rows(edit tx, records, contract).map(row => row.session(ending))

  // Only an ended contract can have been settled alone.
  if ending is not none {
    then = kept.load(edit tx, records, contract)
    for edit session in loaded { then.apply_to(edit session) }
  }

  covered_orders.mark_those_off(edit tx, records, contract, edit loaded)
  loaded
}

data SessionRow is Row {
  id: Int,
  line_id: Int,
  group_name: Text,
  work: Work,
  at: LocalTime,
  minutes: Minutes,
  makeup_for: LocalTime?,
  covered_by: Int?,
  canceled_by: Party?,
  notified_on: Date?,
  closed_from: Date?,
  closure_notified_on: Date?,
  merged_into: Text?,
  holiday_notified_on: Date?,
}

fn SessionRow.cancellation(self) -> Cancellation? {
  Cancellation { by: try @canceled_by, notified_on: try @notified_on }
}

fn SessionRow.group_closure(self) -> Closure? {
  Closure {
    from: try @closed_from,
    notified_on: try @closure_notified_on,
    merged_into: @merged_into,
  }
}

fn SessionRow.term_holiday(self) -> Holiday? {
  Holiday { day: @at.date, notified_on: try @holiday_notified_on }
}

fn SessionRow.session(self, ending: Ending?) -> Session {
  Session {
    id: @id,
    line_id: @line_id,
    group: @group_name,
    work: @work,
    at: @at,
    minutes: @minutes,
    makeup_for: @makeup_for,
    cover: if @covered_by is none { none } else { :on },
    cancellation: @cancellation(),
    group_closure: @group_closure(),
    contract_ending: ending,
    term_holiday: @term_holiday(),
  }
}

// Each row has today's closure and holiday.
fn load_session_rows(edit tx: Tx, records: Records, contract: Contract) -> List<SessionRow> {
  tx.all<SessionRow>("""
    select session.*, line.group_name, line.work, closure.from_day as closed_from,
      closure.notified_on as closure_notified_on, closure.merged_into,
      holiday.notified_on as holiday_notified_on
    from {records.sessions}
      join {records.lines} on line.id = session.line_id
      left join {access.closures()}
        on closure.term_id = {contract.term_id} and closure.group_name = line.group_name
      left join {access.holidays()}
        on holiday.term_id = {contract.term_id} and holiday.day = session.at::date
    where line.contract_id = {contract.id}
    order by session.at, session.id
    """)
}

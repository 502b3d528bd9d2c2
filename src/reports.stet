// Teachers report the work that they've done, and see what it was matched to.
import error
import json { Json }
import sql { Row }
import zone { LocalTime }
import server/db { Tx }
import server/http { Created, MaybeStaff, SignedIn }
import server/row
import server/verbs { Verbs }
import ./books { Book }
import ./calendar { Time }
import ./lines { Group }
import ./matching { Credit, Match, Problem }
import ./sessions { Work }
import ./access
import ./contracts

pub fn add_routes(edit router: http.Router<Text>) {
  router.query("GET /contracts/:id/reports", list_reports)
  router.change("POST /contracts/:id/reports", add_report)
  router.change("DELETE /reports/:id", withdraw_report)
}

const max_reports_in_contract = 2000

type ReportedMinutes = Int where 1 <= it <= sessions.max_minutes_at_once

data NewReport is Json {
  group: Group,
  work: Work,
  at: Time,
  minutes: ReportedMinutes,
  makeup_for: Time? = none,
}

data Outcome is Json { id: Int, credits: List<Credit>, problem: Problem? }

// A report that matches nothing is kept, since the department's record may just be late.
fn add_report(teacher: SignedIn<Text>, edit tx: Tx, id: Int, new: NewReport) -> Created<Outcome> {
  records = access.own_records(teacher)
  book = books.find_open(edit tx, records, id)
  check_report(book, new, calendar.now())

  free_unpaid_time(teacher, edit tx, new)
  report_id = save(teacher, edit tx, book, new)

  sheet = matching.timesheet(book.sessions, books.load_reports(edit tx, records, book.contract))
  matched = sheet.matches.first_where(each => each.report.id == report_id)
    else panic("every report has a match")
  Created(Outcome { id: report_id, credits: matched.credits, problem: matched.problem })
}

// A mistaken report has to be withdrawn before its time is reported again, but one in a settled
// contract can't be. So if it's in the way, it keeps only as many minutes as it was paid for. Those
// were saved with it if the matching has changed since.
fn free_unpaid_time(teacher: SignedIn<Text>, edit tx: Tx, new: NewReport) {
  records = access.own_records(teacher)
  in_the_way = tx.all<Overlap>("""
    select report.id, report.contract_id, report.paid_minutes
    from {records.settlements} join {records.reports} on report.contract_id = settlement.contract_id
    where report.at < {new.at}::timestamp + {new.minutes} * interval '1 minute'
      and report.at + report.minutes * interval '1 minute' > {new.at}
    """)

  for contract_id in Set.of(in_the_way.map(each => each.contract_id)) {
    for matched in books.find(edit tx, records, contract_id).timesheet().matches {
      id = matched.report.id
      overlap = in_the_way.first_where(each => each.id == id) else continue
      unpaid = matched.report.minutes - (overlap.paid_minutes else matched.counted)
      if unpaid > 0 {
        tx.must_change(
          "update {access.own_reports(teacher)} set freed_minutes = {unpaid} where id = {id}"
        )
      }
    }
  }
}

data Overlap is Row { id: Int, contract_id: Int, paid_minutes: Int? }

fn save(teacher: SignedIn<Text>, edit tx: Tx, book: Book, new: NewReport) -> Int {
  saved = tx.execute_one<Int>("""
    insert into {access.own_reports(teacher)} (contract_id, group_name, work, at, minutes, makeup_for)
    values ({book.contract.id}, {new.group}, {new.work}, {new.at}, {new.minutes}, {new.makeup_for})
    returning id
    """) catch error.Error { cause: :duplicate("one_thing_at_a_time"), .. } {
    fail error.conflict("you've reported other work at that time", code: "overlaps")
  }

  row.required(saved)
}

fn check_report(book: Book, new: NewReport, now: LocalTime) {
  // The claim of `matching.timesheet` about grading relies on this.
  claim if succeeds { new.work != :grading or new.makeup_for is none }

  error.check(new.at.date >= book.term.starts_on, "that's before the term")
  error.check(
    calendar.minute(new.at) + new.minutes <= calendar.minute(now),
    "that work isn't over yet",
  )
  if new.makeup_for is some(missed) { lines.check_makeup(new.work, new.at, missed) }
  if book.reports.size >= max_reports_in_contract {
    fail error.conflict(
      "a contract has at most {max_reports_in_contract} reports",
      code: "over_quota",
    )
  }
}

data ReportView is Json {
  id: Int,
  group: Text,
  work: Work,
  at: LocalTime,
  minutes: Int,
  makeup_for: LocalTime?,
  credits: List<Credit>,
  problem: Problem?,
}

data ReportList is Json { items: List<ReportView> }

fn list_reports(user: MaybeStaff<Text>, edit tx: Tx, id: Int) -> ReportList {
  book = books.find(edit tx, access.visible_to(user), id)
  ReportList { items: book.timesheet().matches.map(each => view(each)) }
}

fn view(matched: Match) -> ReportView {
  report = matched.report
  ReportView {
    id: report.id,
    group: report.group,
    work: report.work,
    at: report.at,
    minutes: report.minutes,
    makeup_for: report.makeup_for,
    credits: matched.credits,
    problem: matched.problem,
  }
}

// A teacher withdraws a report to correct it, and an administrator if it isn't true.
fn withdraw_report(user: MaybeStaff<Text>, edit tx: Tx, id: Int) {
  records = access.visible_to(user)
  contract_id =
    error.found(tx.one<Int>("select contract_id from {records.reports} where id = {id}"))
  _ = contracts.find_open(edit tx, records, contract_id)
  if access.reports_for_administrator(user) is some(everyones) {
    tx.must_change("delete from {everyones} where id = {id}")
  } else {
    tx.must_change("delete from {access.own_reports(user.caller)} where id = {id}")
  }
}

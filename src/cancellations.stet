// Administrators record the sessions that won't take place, one at a time or for a whole group.
import error
import json { Json }
import sql { Row }
import time { Date }
import server/db { Page, Tx }
import server/http { Created, SignedIn }
import server/owned
import server/row
import server/verbs { Verbs }
import ./access { Administrator }
import ./accounts { Added }
import ./books { Book }
import ./calendar { Day }
import ./lines { Group }
import ./matching
import ./sessions { Cancellation, Party, Session }
import ./terms { Term }

pub fn add_routes(edit router: http.Router<Text>) {
  router.change("POST /sessions/:id/cancellation", cancel_session)
  router.change("DELETE /sessions/:id/cancellation", restore_session)
  router.read("GET /terms/:id/closures", list_closures)
  router.change("POST /terms/:id/closures", close_group)
  router.change("DELETE /closures/:id", reopen_group)
}

// Notice can't be dated ahead, or a session with plenty of it could be made payable. For the same
// reason, the department's is only taken to be today's if the day that it's about isn't past.
pub fn day_of_notice(given: Day?, by: Party, about: Date) -> Date {
  today = calendar.today()
  if by == :department and about < today {
    _ = error.check_field("notified_on", given, "is needed for a day that's past")
  }

  day: Date = given else today
  error.check(day <= today, "notified_on is in the future")
  day
}

// ## One session

data NewCancellation is Json { by: Party, notified_on: Day? = none }

fn find_session(admin: Administrator, edit tx: Tx, id: Int) -> (Session, Book) {
  line_id = error.found(tx.one<Int>("select line_id from {admin.sessions()} where id = {id}"))
  (_, book) = lines.find_open(admin, edit tx, line_id)
  session =
    book.sessions.first_where(each => each.id == id) else panic("a book has all its sessions")
  (copy session, book)
}

fn cancel_session(admin: Administrator, edit tx: Tx, id: Int, new: NewCancellation) {
  (session, book) = find_session(admin, edit tx, id)
  if not session.can_be_canceled(new.notified_on else calendar.today()) {
    fail error.conflict("that session is already off, or has been covered", code: "session_is_off")
  }

  notified_on = day_of_notice(new.notified_on, new.by, session.at.date)
  if new.by == :teacher and takes_away_work(book, id, Cancellation { by: new.by, notified_on }) {
    fail error.conflict("that would take away minutes that were worked", code: "already_reported")
  }

  tx.must_change(
    "update {admin.sessions()} set canceled_by = {new.by}, notified_on = {notified_on} where id = {id}"
  )
}

// Every session is compared, since the report of an order fills the session that it's for too.
fn takes_away_work(book: Book, id: Int, cancellation: Cancellation) -> Bool {
  var changed = copy book.sessions
  for edit session in changed {
    if session.id == id { session.cancellation = cancellation }
  }

  after = matching.timesheet(changed, book.reports).entries
  for i, before in book.timesheet().entries {
    if after[i].worked < before.worked { return true }
  }

  false
}

fn restore_session(admin: Administrator, edit tx: Tx, id: Int) {
  if find_session(admin, edit tx, id).0.cancellation is none { fail error.not_found() }
  tx.must_change(
    "update {admin.sessions()} set canceled_by = null, notified_on = null where id = {id}"
  )
}

// ## A whole group

pub data GroupClosure {
  id: Int,
  term_id: Int,
  group: Text,
  from: Date,
  notified_on: Date,
  merged_into: Text?,
}

pub GroupClosure is Json

pub GroupClosure is Row {
  group as "group_name"
  from as "from_day"
}

fn list_closures(_: SignedIn<Text>, id: Int, paging: owned.Wanted<100>) -> Page<GroupClosure> {
  db.page<GroupClosure>(access.closures().where("term_id = {id}"), "id", paging.page())
}

pub fn closure_of(edit tx: Tx, term: Term, group: Str) -> GroupClosure? {
  tx.one<GroupClosure>(
    "select * from {access.closures()} where term_id = {term.id} and group_name = {group}"
  )
}

data NewClosure is Json {
  group: Group,
  from: Day,
  notified_on: Day? = none,
  merged_into: Group? = none,
}

fn close_group(admin: Administrator, edit tx: Tx, id: Int, new: NewClosure) -> Created<Added> {
  term = terms.find_open(edit tx, id)
  error.check(term.has(new.from), "from is outside the term")
  error.check(has_group(admin, edit tx, term, new.group), "no contract in this term has that group")
  if closure_of(edit tx, term, new.group) is not none {
    fail error.conflict("that group is already closed", code: "group_closed")
  }

  if new.merged_into is some(other) {
    error.check(other != new.group, "a group can't be merged into itself")
    error.check(has_group(admin, edit tx, term, other), "no contract in this term has merged_into")
    if closure_of(edit tx, term, other) is some(closure) and closure.from <= new.from {
      fail error.conflict("merged_into is closed by then", code: "group_closed")
    }
  }

  notified_on = day_of_notice(new.notified_on, :department, new.from)
  Created(row.required(tx.execute_one<Added>("""
    insert into {admin.closures()} (term_id, group_name, from_day, notified_on, merged_into)
    values ({term.id}, {new.group}, {new.from}, {notified_on}, {new.merged_into})
    returning id
    """)))
}

fn has_group(admin: Administrator, edit tx: Tx, term: Term, group: Str) -> Bool {
  tx.one<Int>("""
    select line.id from {admin.lines()} join {admin.contracts()} on contract.id = line.contract_id
    where contract.term_id = {term.id} and line.group_name = {group} limit 1
    """)
    is not none
}

fn reopen_group(admin: Administrator, edit tx: Tx, id: Int) {
  closure = error.found(tx.find<GroupClosure>(access.closures(), id))
  _ = terms.find_open(edit tx, closure.term_id)
  tx.must_change("delete from {admin.closures()} where id = {id}")
}

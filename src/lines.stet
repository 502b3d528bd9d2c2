// A contract's lines. Each is one kind of work for one group, at one rate, and lists its sessions.
import error
import json { Json }
import time { Date }
import unicode
import zone { LocalTime }
import server/db { Tx }
import server/http { Created }
import server/row
import server/verbs { Verbs }
import ./access { Administrator }
import ./books { Book, Line, Origin }
import ./calendar { Time }
import ./closures
import ./contracts
import ./holidays
import ./pay { Rate }
import ./sessions { Minutes, Session, Work }

pub fn add_routes(edit router: http.Router<Text>) {
  router.change("POST /contracts/:id/lines", add_contract_line)
  router.change("POST /contracts/:id/added-work", add_work)
  router.change("DELETE /lines/:id", delete_line)
}

const max_sessions_in_contract = 1000

// Reports are matched by this name, so it can't have a space that nobody sees.
pub type Group = Text
  where 1 <= it.char_count() <= 60 and it == it.trim(),
    "must have 1 to 60 characters, and no space at either end"

// Only a new line is held to every kind of space, so that a name that's already stored with one can
// still be reported and closed.
type NewGroup = Group where it == unicode.trim(it), "must have no space at either end"

type Weeks = Int where 1 <= it <= 105

// With `weeks`, it's repeated at the same time each week. With `makeup_for`, it orders a makeup of
// that session as extra work.
data NewSession is Json { at: Time, minutes: Minutes, weeks: Weeks = 1, makeup_for: Time? = none }
data NewLine is Json { group: NewGroup, work: Work, hourly_rate: Rate, sessions: List<NewSession> }

// The sessions' ids are in the order that they were given.
pub data AddedLine is Json { id: Int, contract_id: Int, session_ids: List<Int> }

// A line that's ready to be saved, and one of its sessions.
pub data Draft { origin: Origin, group: Text, work: Work, hourly_rate: Rate, slots: List<Slot> }
pub data Slot { at: LocalTime, minutes: Minutes, makeup_for: LocalTime? = none }

fn add_contract_line(
  admin: Administrator,
  edit tx: Tx,
  id: Int,
  new: NewLine,
) -> Created<AddedLine> {
  book = books.find_open(edit tx, admin.records(), id)
  Created(add(admin, edit tx, book, new.draft(:contract)))
}

fn add_work(admin: Administrator, edit tx: Tx, id: Int, new: NewLine) -> Created<AddedLine> {
  book = books.find_open(edit tx, admin.records(), id)
  Created(add(admin, edit tx, book, new.draft(:added_work)))
}

fn NewLine.draft(self, origin: Origin) -> Draft {
  var slots = List<Slot>()
  for new in @sessions {
    error.check(new.makeup_for is none or new.weeks == 1, "a makeup can't be repeated weekly")
    for week in 0..new.weeks {
      at = new.at.plus(24h * (7 * week)) else panic("a Time is far from the year 9999")
      slots.push(Slot { at, minutes: new.minutes, makeup_for: new.makeup_for })
    }
  }

  Draft { origin, group: @group, work: @work, hourly_rate: @hourly_rate, slots }
}

pub fn add(admin: Administrator, edit tx: Tx, book: Book, draft: Draft) -> AddedLine {
  claim if succeeds { can_be_matched(book, draft) }
  claim if succeeds and book.ending is some(ending) {
    every slot in draft.slots { slot.at.date <= ending.last_day }
  }

  check_draft(book, draft, holidays.days(edit tx, book.term))
  if book.ending is some(ending) and draft.slots.any(slot => slot.at.date > ending.last_day) {
    fail error.conflict("the contract has ended by then", code: "contract_ended")
  }

  if closures.closure_of(edit tx, book.term, draft.group) is some(closure)
      and draft.slots.any(slot => slot.at.date >= closure.from) {
    fail error.conflict("that group is closed by then", code: "group_closed")
  }

  id = row.required(tx.execute_one<Int>("""
    insert into {admin.lines()} (contract_id, origin, group_name, work, hourly_rate)
    values ({book.contract.id}, {draft.origin}, {draft.group}, {draft.work}, {draft.hourly_rate})
    returning id
    """))

  var session_ids = List<Int>()
  for slot in draft.slots {
    session_ids.push(row.required(tx.execute_one<Int>("""
      insert into {admin.sessions()} (line_id, at, minutes, makeup_for)
      values ({id}, {slot.at}, {slot.minutes}, {slot.makeup_for}) returning id
      """)))
  }

  AddedLine { id, contract_id: book.contract.id, session_ids }
}

// What the claims of `matching.timesheet` ask of new sessions: a report can tell each from all the
// others, and none is a makeup of itself or of grading.
spec fn can_be_matched(book: Book, draft: Draft) -> Bool {
  every i in 0..draft.slots.size { is_distinct(book, draft, i) }
}

spec fn is_distinct(book: Book, draft: Draft, i: Int) -> Bool {
  slot = draft.slots.get(i) else return false
  slot.makeup_for != slot.at
    and (draft.work != :grading or slot.makeup_for is none)
    and every j in 0..i { draft.slots[j].at != slot.at }
    and every other in book.sessions {
      other.at != slot.at or other.group != draft.group or other.work != draft.work
    }
}

fn check_draft(book: Book, draft: Draft, days_off: Set<Date>) {
  claim if succeeds { can_be_matched(book, draft) }

  error.check(not draft.slots.is_empty(), "a line needs at least one session")
  if book.sessions.size + draft.slots.size > max_sessions_in_contract {
    fail error.conflict(
      "a contract has at most {max_sessions_in_contract} sessions",
      code: "over_quota",
    )
  }

  var held = copy book.sessions
  for at, slot in draft.slots {
    invariant held.size == book.sessions.size + at and book.sessions.is_prefix_of(held)
    invariant every i in 0..at {
      held[book.sessions.size + i].at == draft.slots[i].at
        and held[book.sessions.size + i].group == draft.group
        and held[book.sessions.size + i].work == draft.work
    }

    error.check(book.term.has(slot.at.date), "a session is outside the term")
    error.check(
      draft.work == :grading or slot.minutes <= sessions.max_minutes_at_once,
      "a session is longer than a day",
    )
    if slot.makeup_for is some(missed) { check_order(book, draft, slot.at, missed) }

    // It has no ids until it's saved.
    session = Session {
      id: 0,
      line_id: 0,
      group: draft.group,
      work: draft.work,
      at: slot.at,
      minutes: slot.minutes,
    }

    is_on_holiday = days_off.has(slot.at.date)
    if held.any(other => clash(session, other, is_on_holiday)) {
      fail error.conflict("the teacher has another session at that time", code: "double_booked")
    }

    held.push(session)
  }
}

fn check_order(book: Book, draft: Draft, at: LocalTime, missed: LocalTime) {
  error.check(draft.origin == :added_work, "only added work can order a makeup")
  check_makeup(draft.work, at, missed)
  replaced = book.sessions.first_where(
    session => session.at == missed and session.group == draft.group and session.work == draft.work
  )
    else fail error.bad_request(
      "makeup_for isn't one of this contract's sessions for that group and work"
    )
  error.check(
    replaced.makeup_for is none,
    "makeup_for is another order, so name the missed session",
  )
}

pub fn check_makeup(work: Work, at: LocalTime, missed: LocalTime) {
  error.check(work != :grading, "grading has no makeups, since it may be done on any day")
  error.check(at != missed, "a makeup can't replace itself")
}

// Two sessions clash if a report couldn't tell them apart, or if the teacher can't be at both. A
// new one on a holiday may be paid without being taught, so it's checked as if there were no
// holiday.
fn clash(new: Session, other: Session, is_on_holiday: Bool) -> Bool {
  if new.at == other.at and new.work == other.work and new.group == other.group { return true }
  if new.work == :grading or other.work == :grading { return false }
  if not new.overlaps(other.at, other.minutes) { return false }
  other.obstacles().are_at_most(if is_on_holiday { [:holiday] } else { [] })
}

pub fn find_open(admin: Administrator, edit tx: Tx, id: Int) -> (Line, Book) {
  line = error.found(tx.find<Line>(admin.lines(), id))
  book = books.find_open(edit tx, admin.records(), line.contract_id)
  (line, book)
}

// This is for a line that was entered by mistake, so it takes the line's pay with it.
fn delete_line(admin: Administrator, edit tx: Tx, id: Int) {
  (line, _) = find_open(admin, edit tx, id)

  // Undoing a substitution changes the contract that gets its sessions back, too.
  records = admin.records()
  for contract_id in tx.all<Int>("""
    select distinct line.contract_id from {records.sessions} join {records.lines} on line.id = session.line_id
    where session.covered_by in (select id from {records.sessions} where line_id = {line.id})
    """) {
    _ = contracts.find_open(edit tx, records, contract_id)
  }

  tx.must_change("delete from {admin.lines()} where id = {line.id}")
}

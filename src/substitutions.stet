// When a colleague covers sessions, they get a line with those sessions in their own contract, and
// report them like any others. Each of the first teacher's sessions points to the one that took its
// place, so deleting that, or the colleague's whole line, gives it back.
import error
import json { Json }
import server/db { Tx }
import server/http { Created }
import server/verbs { Verbs }
import ./access { Administrator }
import ./books { Book }
import ./calendar
import ./contracts
import ./lines { AddedLine, Draft, Slot }
import ./matching { Entry }
import ./pay { Rate }
import ./sessions { Session }

pub fn add_routes(edit router: http.Router<Text>) {
  router.change("POST /lines/:id/substitutions", substitute)
  router.change("DELETE /sessions/:id/cover", undo_cover)
}

// The rate has no default, since the first teacher's rate is no business of the colleague's.
data NewSubstitution { teacher_id: Int, hourly_rate: Rate, session_ids: List<Int>? = none }

// Some clients write an empty list as null, and that mustn't hand on a whole line.
NewSubstitution is Json { null_is_none = false }

fn substitute(
  admin: Administrator,
  edit tx: Tx,
  id: Int,
  new: NewSubstitution,
) -> Created<AddedLine> {
  (line, book) = lines.find_open(admin, edit tx, id)
  error.check(new.teacher_id != book.contract.teacher_id, "a teacher can't cover for themselves")

  entries = book.timesheet().entries.filter(entry => entry.session.line_id == line.id)
  session_ids = if book.ending is not none and new.session_ids is none {
    left_to_hand_on(entries)
  } else {
    error.check_field(
      "session_ids",
      new.session_ids,
      "is needed unless the contract has been ended",
    )
  }

  error.check(Set.of(session_ids).size == session_ids.size, "a session is listed twice")
  slots = session_ids.map(session_id => slot_to_cover(entries, session_id))
  draft = Draft {
    origin: :substitution,
    group: line.group,
    work: line.work,
    hourly_rate: new.hourly_rate,
    slots,
  }

  contract = contracts.of_teacher(admin, edit tx, book.term, new.teacher_id)
    else contracts.add(admin, edit tx, book.term, new.teacher_id)
  colleague = books.find_open(edit tx, admin.records(), contract.id)
  added = lines.add(admin, edit tx, colleague, draft)
  for i, session_id in session_ids {
    tx.must_change(
      "update {admin.sessions()} set covered_by = {added.session_ids[i]} where id = {session_id}"
    )
  }

  Created(added)
}

// The ids of the later sessions that still need a teacher.
fn left_to_hand_on(entries: [Entry]) -> List<Int> {
  left = entries.filter(entry => can_be_handed_on(entry))
  if left.is_empty() {
    fail error.conflict("that line has no later session left to cover", code: "nothing_to_hand_on")
  }

  left.map(entry => entry.session.id)
}

fn can_be_handed_on(entry: Entry) -> Bool {
  entry.session.ending() is not none and entry.session.can_be_covered() and entry.worked == 0
}

// Whether a later session that this contract's teacher took as a substitute still needs a teacher.
pub fn has_cover_to_hand_on(book: Book) -> Bool {
  covers = Set.of(book.lines.filter(line => line.origin == :substitution).map(line => line.id))
  book.timesheet().entries
    .any(entry => covers.has(entry.session.line_id) and can_be_handed_on(entry))
}

fn slot_to_cover(entries: [Entry], session_id: Int) -> Slot {
  entry = entries.first_where(each => each.session.id == session_id)
    else fail error.bad_request("session_ids has a session that isn't in this line")
  session = entry.session
  if not session.can_be_covered() {
    fail error.conflict("a session is off, or has been covered", code: "session_is_off")
  }

  if entry.worked > 0 {
    fail error.conflict("its own teacher has reported a session", code: "already_reported")
  }

  Slot { at: session.at, minutes: session.minutes }
}

// ## Taking a session back

fn undo_cover(admin: Administrator, edit tx: Tx, id: Int) {
  records = admin.records()
  own = contracts.locate_session(edit tx, records, id)
  _ = contracts.find_open(edit tx, records, own.contract_id)
  cover_id = error.found(own.covered_by)

  theirs = contracts.locate_session(edit tx, records, cover_id)
  colleague = books.find(edit tx, records, theirs.contract_id)
  cover = colleague.timesheet().entries.first_where(entry => entry.session.id == cover_id)
    else panic("a book has all its sessions")

  if contracts.is_settled(edit tx, records, colleague.contract) {
    // A settled statement never changes, so it goes on listing a session that paid it nothing.
    if not is_later_and_unpaid(cover, colleague) { fail contracts.settled_error() }
    give_back(admin, edit tx, id, cover)
  } else {
    give_back(admin, edit tx, id, cover)
    delete_session(admin, edit tx, colleague, cover.session)
  }
}

// Makes a session its own teacher's again. `cover` is the substitute's.
fn give_back(admin: Administrator, edit tx: Tx, id: Int, cover: Entry) {
  if cover.session.is_covered() {
    fail error.conflict("someone covers it for the substitute", code: "session_is_off")
  }

  if cover.worked > 0 {
    fail error.conflict("the substitute has reported that session", code: "already_reported")
  }

  tx.must_change("update {admin.sessions()} set covered_by = null where id = {id}")
}

// Its line goes too, if that has no other.
fn delete_session(admin: Administrator, edit tx: Tx, book: Book, session: Session) {
  tx.must_change("delete from {admin.sessions()} where id = {session.id}")
  if book.sessions.count(each => each.line_id == session.line_id) == 1 {
    tx.must_change("delete from {admin.lines()} where id = {session.line_id}")
  }
}

fn is_later_and_unpaid(entry: Entry, book: Book) -> Bool {
  entry.session.ending() is not none
    and entry.worked == 0
    and not entry.session.fate(book.term.policy(), calendar.today()).is_earned
}

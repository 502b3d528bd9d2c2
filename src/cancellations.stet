// Administrators record that one session won't take place, because of the department or its
// teacher.
import error
import json { Json }
import server/db { Tx }
import server/http
import server/verbs { Verbs }
import ./access { Administrator }
import ./books { Book }
import ./calendar { Day }
import ./contracts
import ./matching
import ./notices
import ./sessions { Cancellation, Party, Session }

pub fn add_routes(edit router: http.Router<Text>) {
  router.change("POST /sessions/:id/cancellation", cancel_session)
  router.change("DELETE /sessions/:id/cancellation", restore_session)
}

data NewCancellation is Json { by: Party, notified_on: Day? = none }

fn find_session(admin: Administrator, edit tx: Tx, id: Int) -> (Session, Book) {
  placed = contracts.locate_session(edit tx, admin.records(), id)
  book = books.find_open(edit tx, admin.records(), placed.contract_id)
  session =
    book.sessions.first_where(each => each.id == id) else panic("a book has all its sessions")
  (copy session, book)
}

fn cancel_session(admin: Administrator, edit tx: Tx, id: Int, new: NewCancellation) {
  (session, book) = find_session(admin, edit tx, id)
  if not session.can_be_canceled(new.notified_on else calendar.today()) {
    fail error.conflict("that session is already off, or has been covered", code: "session_is_off")
  }

  notified_on = notices.day_of_notice(new.notified_on, new.by, session.at.date)
  if new.by == :teacher and takes_away_work(book, id, Cancellation { by: new.by, notified_on }) {
    fail error.conflict("that would take away minutes that were worked", code: "already_reported")
  }

  tx.must_change(
    "update {admin.sessions()} set canceled_by = {new.by}, notified_on = {notified_on} where id = {id}"
  )
}

// Every session is compared, since the report of an order fills the session that it's for too.
fn takes_away_work(book: Book, id: Int, cancellation: Cancellation) -> Bool {
  var changed = copy book.sessions
  for edit session in changed {
    if session.id == id { session.cancellation = cancellation }
  }

  after = matching.timesheet(changed, book.reports).entries
  for i, before in book.timesheet().entries {
    if after[i].worked < before.worked { return true }
  }

  false
}

fn restore_session(admin: Administrator, edit tx: Tx, id: Int) {
  if find_session(admin, edit tx, id).0.cancellation is none { fail error.not_found() }
  tx.must_change(
    "update {admin.sessions()} set canceled_by = null, notified_on = null where id = {id}"
  )
}

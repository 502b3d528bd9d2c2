// When a colleague covers sessions, they get a line with those sessions in their own contract, and
// report them like any others. Each of the first teacher's sessions points to the one that took its
// place, so deleting the colleague's line gives them back.
import error
import json { Json }
import server/db { Tx }
import server/http { Created }
import server/verbs { Verbs }
import ./access { Administrator }
import ./books
import ./contracts
import ./lines { AddedLine, Draft, Slot }
import ./matching { Entry }
import ./pay { Rate }

pub fn add_routes(edit router: http.Router<Text>) {
  router.change("POST /lines/:id/substitutions", substitute)
}

// The rate has no default, since the first teacher's rate is no business of the colleague's.
data NewSubstitution is Json { teacher_id: Int, hourly_rate: Rate, session_ids: List<Int> }

fn substitute(
  admin: Administrator,
  edit tx: Tx,
  id: Int,
  new: NewSubstitution,
) -> Created<AddedLine> {
  (line, book) = lines.find_open(admin, edit tx, id)
  error.check(new.teacher_id != book.contract.teacher_id, "a teacher can't cover for themselves")
  error.check(Set.of(new.session_ids).size == new.session_ids.size, "a session is listed twice")

  entries = book.timesheet().entries.filter(entry => entry.session.line_id == line.id)
  slots = new.session_ids.map(session_id => slot_to_cover(entries, session_id))
  draft = Draft {
    origin: :substitution,
    group: line.group,
    work: line.work,
    hourly_rate: new.hourly_rate,
    slots,
  }

  contract = contracts.of_teacher(admin, edit tx, book.term, new.teacher_id)
    else contracts.add(admin, edit tx, book.term, new.teacher_id)
  colleague = books.load(edit tx, admin.records(), book.term, contract)
  added = lines.add(admin, edit tx, colleague, draft)
  for i, session_id in new.session_ids {
    tx.must_change(
      "update {admin.sessions()} set covered_by = {added.session_ids[i]} where id = {session_id}"
    )
  }

  Created(added)
}

fn slot_to_cover(entries: [Entry], session_id: Int) -> Slot {
  entry = entries.first_where(each => each.session.id == session_id)
    else fail error.bad_request("session_ids has a session that isn't in this line")
  session = entry.session

  // A teacher's absence is the usual reason for a cover.
  is_called_off = session.closure() is not none or session.cancellation?.by == :department
  if session.is_covered or is_called_off {
    fail error.conflict("a session is off, or has been covered", code: "session_is_off")
  }

  if entry.worked > 0 {
    fail error.conflict("its own teacher has reported a session", code: "already_reported")
  }

  Slot { at: session.at, minutes: session.minutes }
}

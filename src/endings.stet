// Ending a contract before its term does. Only the ending is saved, and its sessions are left as
// they were, so undoing it brings them back.
import error
import json { Json }
import server/db { Tx }
import server/http { Created }
import server/verbs { Verbs }
import ./access { Administrator }
import ./books
import ./calendar { Day }
import ./notices
import ./sessions { Ending, Party }

pub fn add_routes(edit router: http.Router<Text>) {
  router.change("POST /contracts/:id/ending", end_contract)
  router.change("DELETE /contracts/:id/ending", undo_ending)
}

data NewEnding is Json { last_day: Day, by: Party, notified_on: Day? = none }

// The database refuses it if a report starts after the last day.
fn end_contract(admin: Administrator, edit tx: Tx, id: Int, new: NewEnding) -> Created<Ending> {
  book = books.find_open(edit tx, admin.records(), id)
  error.check(book.term.has(new.last_day), "last_day is outside the term")
  if book.ending is not none {
    fail error.conflict("that contract has already been ended", code: "contract_ended")
  }

  notified_on = notices.day_of_notice(new.notified_on, new.by, new.last_day)
  tx.execute("""
    insert into {admin.endings()} (contract_id, last_day, ended_by, notified_on)
    values ({id}, {new.last_day}, {new.by}, {notified_on})
    """)

  Created(Ending { last_day: new.last_day, by: new.by, notified_on })
}

fn undo_ending(admin: Administrator, edit tx: Tx, id: Int) {
  _ = books.find_open(edit tx, admin.records(), id)
  tx.must_change("delete from {admin.endings()} where contract_id = {id}")
}

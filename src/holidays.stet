// Administrators name the days on which a term has no classes or oral exams. Only the day is saved,
// and its sessions are left as they were, so it covers those that are entered later too.
import error
import json { Json }
import sql { Row }
import time { Date }
import server/db { Page, Tx }
import server/http { Created, SignedIn }
import server/owned
import server/row
import server/verbs { Verbs }
import ./access { Administrator }
import ./accounts { Added }
import ./calendar { Day }
import ./notices
import ./terms { Term }

pub fn add_routes(edit router: http.Router<Text>) {
  router.read("GET /terms/:id/holidays", list_holidays)
  router.change("POST /terms/:id/holidays", add_holiday)
  router.change("DELETE /holidays/:id", delete_holiday)
}

pub data TermHoliday is Json, Row { id: Int, term_id: Int, day: Date, notified_on: Date }

fn list_holidays(_: SignedIn<Text>, id: Int, paging: owned.Wanted<100>) -> Page<TermHoliday> {
  db.page<TermHoliday>(access.holidays().where("term_id = {id}"), "id", paging.page())
}

pub fn days(edit tx: Tx, term: Term) -> Set<Date> {
  Set.of(tx.all<Date>("select day from {access.holidays()} where term_id = {term.id}"))
}

data NewHoliday is Json { day: Day, notified_on: Day? = none }

fn add_holiday(admin: Administrator, edit tx: Tx, id: Int, new: NewHoliday) -> Created<Added> {
  term = terms.find_open(edit tx, id)
  error.check(term.has(new.day), "day is outside the term")
  same_day =
    tx.one<Int>("select id from {access.holidays()} where term_id = {id} and day = {new.day}")
  if same_day is not none {
    fail error.conflict("that day is already a holiday", code: "already_a_holiday")
  }

  notified_on = notices.day_of_notice(new.notified_on, :department, new.day)
  Created(row.required(tx.execute_one<Added>("""
    insert into {admin.holidays()} (term_id, day, notified_on) values ({id}, {new.day}, {notified_on})
    returning id
    """)))
}

fn delete_holiday(admin: Administrator, edit tx: Tx, id: Int) {
  holiday = error.found(tx.find<TermHoliday>(access.holidays(), id))
  _ = terms.find_open(edit tx, holiday.term_id)
  tx.must_change("delete from {admin.holidays()} where id = {id}")
}

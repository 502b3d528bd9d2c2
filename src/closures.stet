// Administrators close a group, or merge it into another. Only the closure is saved, and the
// group's sessions are left as they were, so reopening it brings them back.
import error
import json { Json }
import sql { Row }
import time { Date }
import server/db { Page, Tx }
import server/http { Created, SignedIn }
import server/owned
import server/row
import server/verbs { Verbs }
import ./access { Administrator }
import ./accounts { Added }
import ./calendar { Day }
import ./lines { Group }
import ./notices
import ./terms { Term }

pub fn add_routes(edit router: http.Router<Text>) {
  router.read("GET /terms/:id/closures", list_closures)
  router.change("POST /terms/:id/closures", close_group)
  router.change("DELETE /closures/:id", reopen_group)
}

pub data GroupClosure {
  id: Int,
  term_id: Int,
  group: Text,
  from: Date,
  notified_on: Date,
  merged_into: Text?,
}

pub GroupClosure is Json

pub GroupClosure is Row {
  group as "group_name"
  from as "from_day"
}

fn list_closures(_: SignedIn<Text>, id: Int, paging: owned.Wanted<100>) -> Page<GroupClosure> {
  db.page<GroupClosure>(access.closures().where("term_id = {id}"), "id", paging.page())
}

pub fn closure_of(edit tx: Tx, term: Term, group: Str) -> GroupClosure? {
  tx.one<GroupClosure>(
    "select * from {access.closures()} where term_id = {term.id} and group_name = {group}"
  )
}

data NewClosure is Json {
  group: Group,
  from: Day,
  notified_on: Day? = none,
  merged_into: Group? = none,
}

fn close_group(admin: Administrator, edit tx: Tx, id: Int, new: NewClosure) -> Created<Added> {
  term = terms.find_open(edit tx, id)
  error.check(term.has(new.from), "from is outside the term")
  error.check(has_group(admin, edit tx, term, new.group), "no contract in this term has that group")
  if closure_of(edit tx, term, new.group) is not none {
    fail error.conflict("that group is already closed", code: "group_closed")
  }

  if new.merged_into is some(other) {
    error.check(other != new.group, "a group can't be merged into itself")
    error.check(has_group(admin, edit tx, term, other), "no contract in this term has merged_into")
    if closure_of(edit tx, term, other) is some(closure) and closure.from <= new.from {
      fail error.conflict("merged_into is closed by then", code: "group_closed")
    }
  }

  notified_on = notices.day_of_notice(new.notified_on, :department, new.from)
  Created(row.required(tx.execute_one<Added>("""
    insert into {admin.closures()} (term_id, group_name, from_day, notified_on, merged_into)
    values ({term.id}, {new.group}, {new.from}, {notified_on}, {new.merged_into})
    returning id
    """)))
}

fn has_group(admin: Administrator, edit tx: Tx, term: Term, group: Str) -> Bool {
  tx.one<Int>("""
    select line.id from {admin.lines()} join {admin.contracts()} on contract.id = line.contract_id
    where contract.term_id = {term.id} and line.group_name = {group} limit 1
    """)
    is not none
}

fn reopen_group(admin: Administrator, edit tx: Tx, id: Int) {
  closure = error.found(tx.find<GroupClosure>(access.closures(), id))
  _ = terms.find_open(edit tx, closure.term_id)
  tx.must_change("delete from {admin.closures()} where id = {id}")
}

// A teacher has one contract in a term, which holds all of their work in it.
import error
import json { Json }
import sql { Row }
import server/db { Page, Tx }
import server/http { Created, MaybeStaff }
import server/owned
import server/row
import server/verbs { Verbs }
import ./access { Administrator, Records, Role }
import ./accounts { Added }
import ./terms { Term }

pub fn add_routes(edit router: http.Router<Text>) {
  router.read("GET /contracts", list_contracts)
  router.change("POST /terms/:id/contracts", add_contract)
}

// A month's payroll reads every contract of its term in one transaction.
const max_contracts_in_term = 500

pub data Contract is Json, Row { id: Int, term_id: Int, teacher_id: Int }

// Someone else's contract gets 404, as if it didn't exist.
pub fn find(edit tx: Tx, records: Records, id: Int) -> Contract {
  error.found(tx.find<Contract>(records.contracts, id))
}

// Like `find`, for a change. It fails if the contract has been settled, with its term or alone.
// Two changes are allowed even then, since they move none of its figures, and so don't call this:
// `undo_cover` taking a session from a substitute, and `free_unpaid_time` freeing a report's
// minutes.
pub fn find_open(edit tx: Tx, records: Records, id: Int) -> (Term, Contract) {
  contract = find(edit tx, records, id)
  term = terms.find_open(edit tx, contract.term_id)
  if is_settled(edit tx, records, contract) { fail settled_error() }
  (term, contract)
}

pub fn settled_error() -> error.Error {
  error.conflict("that would change a contract that has been settled", code: "contract_settled")
}

pub fn is_settled(edit tx: Tx, records: Records, contract: Contract) -> Bool {
  tx.one<Int>("select contract_id from {records.settlements} where contract_id = {contract.id}")
    is not none
}

pub data Placed is Row { contract_id: Int, covered_by: Int? }

// The contract that has a session, and the colleague's session that covers it, if one does.
pub fn locate_session(edit tx: Tx, records: Records, session_id: Int) -> Placed {
  error.found(tx.one<Placed>("""
    select line.contract_id, session.covered_by
    from {records.sessions} join {records.lines} on line.id = session.line_id
    where session.id = {session_id}
    """))
}

pub fn in_term(edit tx: Tx, records: Records, term: Term) -> List<Contract> {
  tx.all<Contract>("select * from {records.contracts} where term_id = {term.id} order by id")
}

data Filter is http.Query { term_id: Int? = none }

fn list_contracts(
  user: MaybeStaff<Text>,
  filter: Filter,
  paging: owned.Wanted<100>,
) -> Page<Contract> {
  var rows = access.visible_to(user).contracts
  if filter.term_id is some(term_id) { rows = rows.where("term_id = {term_id}") }
  db.page<Contract>(rows, "id", paging.page())
}

data NewContract is Json { teacher_id: Int }

fn add_contract(admin: Administrator, edit tx: Tx, id: Int, new: NewContract) -> Created<Added> {
  term = terms.find_open(edit tx, id)
  if of_teacher(admin, edit tx, term, new.teacher_id) is not none {
    fail error.conflict("that teacher has a contract in this term", code: "has_contract")
  }

  Created(Added { id: add(admin, edit tx, term, new.teacher_id).id })
}

pub fn of_teacher(admin: Administrator, edit tx: Tx, term: Term, teacher_id: Int) -> Contract? {
  tx.one<Contract>(
    "select * from {admin.contracts()} where term_id = {term.id} and teacher_id = {teacher_id}"
  )
}

pub fn add(admin: Administrator, edit tx: Tx, term: Term, teacher_id: Int) -> Contract {
  role = tx.one<Role>("select role from {admin.accounts()} where id = {teacher_id}")
  error.check(role == :teacher, "teacher_id isn't a teacher's account")

  count =
    row.required(tx.one<Int>("select count(*) from {admin.contracts()} where term_id = {term.id}"))
  if count >= max_contracts_in_term {
    fail error.conflict("a term has at most {max_contracts_in_term} contracts", code: "over_quota")
  }

  row.required(tx.execute_one<Contract>("""
    insert into {admin.contracts()} (term_id, teacher_id) values ({term.id}, {teacher_id})
    returning *
    """))
}

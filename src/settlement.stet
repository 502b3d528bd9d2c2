// Settling a term, or an ended contract alone. Each teacher gets the difference between what they
// earned and what they were paid, and nothing that's settled can be changed after that.
import error
import json { Json }
import sql { Row }
import time { Date }
import server/db { Tx }
import server/http { Created, Staff }
import server/verbs { Verbs }
import ./access { Administrator }
import ./books
import ./calendar
import ./contracts { Contract }
import ./kept { Kept }
import ./pay { Money }
import ./standings
import ./substitutions
import ./terms { Term }

pub fn add_routes(edit router: http.Router<Text>) {
  router.change("POST /terms/:id/settlement", settle_term)
  router.query("GET /terms/:id/settlement", show_settlement)
  router.change("POST /contracts/:id/settlement", settle_contract)
}

data Settled is Json, Row { contract_id: Int, teacher_id: Int, earned: Money, amount: Money }
data Settlement is Json { items: List<Settled> }

fn settle_term(admin: Administrator, edit tx: Tx, id: Int) -> Created<Settlement> {
  (term, today) = (terms.find_open(edit tx, id), calendar.today())
  if time.days_between(term.ends_on, today) <= term.report_days {
    fail error.conflict("teachers may still report this term's work", code: "too_early")
  }

  if not terms.unpaid_months(edit tx, term).is_empty() {
    fail error.conflict("pay the term's months first", code: "out_of_order")
  }

  var items = List<Settled>()
  for contract in contracts.in_term(edit tx, admin.records(), term) {
    if contracts.is_settled(edit tx, admin.records(), contract) { continue }
    items.push(work_out(admin, edit tx, term, contract, today))
  }

  for item in items { save(admin, edit tx, item, Kept {}) }
  tx.must_change("update {admin.terms()} set is_settled = true where id = {id}")
  Created(Settlement { items })
}

fn settle_contract(admin: Administrator, edit tx: Tx, id: Int) -> Created<Settled> {
  (book, today) = (books.find_open(edit tx, admin.records(), id), calendar.today())
  ending = book.ending
    else fail error.conflict("only an ended contract is settled alone", code: "not_ended")
  if time.days_between(ending.last_day, today) <= book.term.report_days {
    fail error.conflict("the teacher may still report this contract's work", code: "too_early")
  }

  // Once it's settled, such a session can't be handed on, and goes back only if it paid nothing.
  if substitutions.has_cover_to_hand_on(book) {
    fail error.conflict(
      "hand on the later sessions that this teacher was to cover first",
      code: "hand_on_first",
    )
  }

  item = work_out(admin, edit tx, book.term, book.contract, today)
  save(admin, edit tx, item, kept.of(book.sessions))
  Created(item)
}

fn work_out(
  admin: Administrator,
  edit tx: Tx,
  term: Term,
  contract: Contract,
  today: Date,
) -> Settled {
  // What was earned comes from this contract's own records, and the amount brings its own
  // installments up or down to exactly that.
  claim if succeeds {
    result.contract_id == contract.id
      and any books.load(_, _, _, _) returned book {
        book.term == term
          and book.contract == contract
          and result.earned == standings.of(book, today).total.earned
      }
      and any books.load_payments(_, _, payee) returned payments {
        payee == contract
          and payments.installments.sum(each => each.amount) + result.amount == result.earned
      }
  }

  earned = standings.of(books.load(edit tx, admin.records(), term, contract), today).total.earned
  amount = books.load_payments(edit tx, admin.records(), contract).to_settle(earned)
  Settled { contract_id: contract.id, teacher_id: contract.teacher_id, earned, amount }
}

// main.stet claims that this saves only what `work_out` returned, and that nothing else saves one.
fn save(admin: Administrator, edit tx: Tx, item: Settled, to_keep: Kept) {
  tx.execute("""
    insert into {admin.settlements()} (contract_id, earned, amount, is_alone, closures, holidays)
    values ({item.contract_id}, {item.earned}, {item.amount}, {to_keep.is_settled_alone()},
      {to_keep.closures}, {to_keep.holidays})
    """)
}

fn show_settlement(staff: Staff<Text>, edit tx: Tx, id: Int) -> Settlement {
  if not terms.find(edit tx, id).is_settled { fail error.not_found() }
  records = access.all_records(staff)
  items = tx.all<Settled>("""
    select settlement.*, contract.teacher_id
    from {records.settlements} join {records.contracts} on contract.id = settlement.contract_id
    where contract.term_id = {id} and not settlement.is_alone
    order by contract.id
    """)

  Settlement { items }
}

// Paying a term, a month at a time. This records what's paid, and moves no money.
import error
import json { Json }
import sql { Row }
import time { Date, YearMonth }
import server/db { Tx }
import server/http { Created, Staff }
import server/verbs { Verbs }
import ./access { Administrator }
import ./books
import ./calendar
import ./contracts { Contract }
import ./pay { Money }
import ./payments { Payments, is_paid_in }
import ./standings
import ./terms { Term }

pub fn add_routes(edit router: http.Router<Text>) {
  router.change("POST /terms/:id/payrolls", pay_month)
  router.query("GET /terms/:id/payrolls/:month", show_payroll)
}

// The month is named, so that a request that's sent twice can't pay the next one too.
data NewPayroll is Json { month: YearMonth }

data Payment is Json, Row { contract_id: Int, teacher_id: Int, amount: Money }
data Payroll is Json { month: YearMonth, total: Money, items: List<Payment> }

fn pay_month(admin: Administrator, edit tx: Tx, id: Int, new: NewPayroll) -> Created<Payroll> {
  (term, today) = (terms.find_open(edit tx, id), calendar.today())
  error.check(term.months().has(new.month), "that month isn't in the term")
  unpaid = terms.unpaid_months(edit tx, term)
  if not unpaid.has(new.month) {
    fail error.conflict("that month is paid", code: "already_paid")
  }

  if unpaid[0] != new.month {
    fail error.conflict("pay the earlier months first", code: "out_of_order")
  }

  if today < new.month.first_day() {
    fail error.conflict("that month hasn't begun", code: "too_early")
  }

  var items = List<Payment>()
  for contract in contracts.in_term(edit tx, admin.records(), term) {
    if work_out(admin, edit tx, term, contract, unpaid, today) is some(item) { items.push(item) }
  }

  total = items.sum(item => item.amount)
  tx.execute(
    "insert into {admin.payrolls()} (term_id, month, total) values ({id}, {new.month}, {total})"
  )
  for item in items { save(admin, edit tx, term, new.month, item) }

  Created(Payroll { month: new.month, total, items })
}

// The contract's installment for the first of the unpaid months, if it has one.
fn work_out(
  admin: Administrator,
  edit tx: Tx,
  term: Term,
  contract: Contract,
  unpaid: [YearMonth],
  today: Date,
) -> Payment? {
  // It's an even share of what this contract's own records say is left, rounded up to the cent.
  // There's none once the contract is settled, or after the month of its last day.
  claim if succeeds {
    any books.load(_, _, _, _) returned book {
      book.term == term
        and book.contract == contract
        and any books.load_payments(_, _, payee) returned payments {
          payee == contract
            and (result is not none) == is_paid_in(unpaid[0], payments, book.ending)
            and if result is some(item) {
              item.contract_id == contract.id
                and item.amount.units == share(
                  standings.of(book, today).total.expected,
                  payments,
                  unpaid.count(month => is_paid_in(month, payments, book.ending)),
                )
            }
        }
    }
  }

  book = books.load(edit tx, admin.records(), term, contract)
  payments = books.load_payments(edit tx, admin.records(), contract)
  if not payments.is_due(unpaid[0], book.ending) { return none }

  expected = standings.of(book, today).total.expected
  months = payments.months_left(book.ending, unpaid)
  amount = payments.plan(expected, months)[0].amount
  prove months.size == unpaid.count(month => is_paid_in(month, payments, book.ending))
  prove amount.units == share(expected, payments, months.size)
  Payment { contract_id: contract.id, teacher_id: contract.teacher_id, amount }
}

// In cents.
spec fn share(expected: Money, payments: Payments, months_left: Int) -> Int {
  left = expected.units - payments.installments.sum(each => each.amount.units)
  if left > 0 and months_left > 0 { left.ceil_div(months_left) } else { 0 }
}

// main.stet claims that this saves only what `work_out` returned, and that nothing else saves one.
fn save(admin: Administrator, edit tx: Tx, term: Term, month: YearMonth, item: Payment) {
  tx.execute("""
    insert into {admin.installments()} (contract_id, term_id, month, amount)
    values ({item.contract_id}, {term.id}, {month}, {item.amount})
    """)
}

fn show_payroll(staff: Staff<Text>, edit tx: Tx, id: Int, month: YearMonth) -> Payroll {
  if not terms.paid_months(edit tx, terms.find(edit tx, id)).has(month) { fail error.not_found() }
  records = access.all_records(staff)
  items = tx.all<Payment>("""
    select installment.contract_id, contract.teacher_id, installment.amount
    from {records.installments} join {records.contracts} on contract.id = installment.contract_id
    where installment.term_id = {id} and installment.month = {month}
    order by contract.id
    """)

  Payroll { month, total: items.sum(item => item.amount), items }
}

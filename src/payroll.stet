// Paying a term, a month at a time. This records what's paid, and moves no money.
import error
import json { Json }
import sql { Row }
import time { YearMonth }
import server/db { Tx }
import server/http { Created, Staff }
import server/verbs { Verbs }
import ./access { Administrator }
import ./books
import ./calendar
import ./contracts
import ./pay { Money }
import ./standings
import ./terms

pub fn add_routes(edit router: http.Router<Text>) {
  router.change("POST /terms/:id/payrolls", pay_month)
  router.query("GET /terms/:id/payrolls/:month", show_payroll)
}

// The month is named, so that a request that's sent twice can't pay the next one too.
data NewPayroll is Json { month: YearMonth }

data Payment is Json, Row { contract_id: Int, teacher_id: Int, amount: Money }
data Payroll is Json { month: YearMonth, total: Money, items: List<Payment> }

fn pay_month(admin: Administrator, edit tx: Tx, id: Int, new: NewPayroll) -> Created<Payroll> {
  (term, today) = (terms.find_open(edit tx, id), calendar.today())
  error.check(term.months().has(new.month), "that month isn't in the term")
  unpaid = terms.unpaid_months(edit tx, term)
  if not unpaid.has(new.month) {
    fail error.conflict("that month is paid", code: "already_paid")
  }

  if unpaid[0] != new.month {
    fail error.conflict("pay the earlier months first", code: "out_of_order")
  }

  if today < new.month.first_day() {
    fail error.conflict("that month hasn't begun", code: "too_early")
  }

  var items = List<Payment>()
  for contract in contracts.in_term(edit tx, admin.records(), term) {
    book = books.load(edit tx, admin.records(), term, contract)
    expected = standings.of(book, today).total.expected
    payments = books.load_payments(edit tx, admin.records(), contract)
    amount = payments.plan(expected, unpaid)[0].amount
    items.push(Payment { contract_id: contract.id, teacher_id: contract.teacher_id, amount })
  }

  total = items.sum(item => item.amount)
  tx.execute(
    "insert into {admin.payrolls()} (term_id, month, total) values ({id}, {new.month}, {total})"
  )
  for item in items {
    tx.execute("""
      insert into {admin.installments()} (contract_id, term_id, month, amount)
      values ({item.contract_id}, {id}, {new.month}, {item.amount})
      """)
  }

  Created(Payroll { month: new.month, total, items })
}

fn show_payroll(staff: Staff<Text>, edit tx: Tx, id: Int, month: YearMonth) -> Payroll {
  if not terms.paid_months(edit tx, terms.find(edit tx, id)).has(month) { fail error.not_found() }
  records = access.all_records(staff)
  items = tx.all<Payment>("""
    select installment.contract_id, contract.teacher_id, installment.amount
    from {records.installments} join {records.contracts} on contract.id = installment.contract_id
    where installment.term_id = {id} and installment.month = {month}
    order by contract.id
    """)

  Payroll { month, total: items.sum(item => item.amount), items }
}

// What the department head sees: the hours still owed, and who is likely to end the term overpaid.
import json { Json }
import time { Date }
import server/db { Tx }
import server/http { Staff }
import server/row
import server/verbs { Verbs }
import ./access
import ./books
import ./calendar
import ./contracts
import ./pay { Money }
import ./standings
import ./terms

pub fn add_routes(edit router: http.Router<Text>) {
  router.query("GET /terms/:id/overview", show_overview)
}

type Hours = Decimal(2)

// To the nearest hundredth.
fn hours(minutes: Int) -> Hours { Hours.units((minutes * 100 + 30) / 60) }

data TeacherView is Json {
  contract_id: Int,
  teacher_id: Int,
  name: Text,
  last_day: Date?,
  hours_owed: Hours,
  hours_behind: Hours,
  reports_with_problems: Int,
  earned: Money,
  likely: Money,
  expected: Money,
  paid: Money,
  likely_overpayment: Money,
}

// The largest likely overpayment comes first.
data Overview is Json { hours_owed: Hours, likely_overpaid: Int, teachers: List<TeacherView> }

fn show_overview(staff: Staff<Text>, edit tx: Tx, id: Int) -> Overview {
  (term, today, records) = (terms.find(edit tx, id), calendar.today(), access.all_records(staff))
  unpaid = terms.unpaid_months(edit tx, term)

  var teachers = List<TeacherView>(), minutes_owed = 0
  for contract in contracts.in_term(edit tx, records, term) {
    book = books.load(edit tx, records, term, contract)
    standing = standings.of(book, today)
    payments = books.load_payments(edit tx, records, contract)
    name =
      tx.one<Text>("select name from {access.accounts(staff)} where id = {contract.teacher_id}")
    total = payments.figures(standing.total, book.ending)
    minutes_owed += total.minutes_owed
    teachers.push(TeacherView {
      contract_id: contract.id,
      teacher_id: contract.teacher_id,
      name: row.required(name),
      last_day: book.ending?.last_day,
      hours_owed: hours(total.minutes_owed),
      hours_behind: hours(total.minutes_behind),
      reports_with_problems: standing.reports_with_problems,
      earned: total.earned,
      likely: total.likely,
      expected: total.expected,
      paid: payments.paid(),
      likely_overpayment: pay.overpayment(
        total.likely,
        total.expected,
        payments.paid(),
        payments.months_left(book.ending, unpaid).size,
      ),
    })
  }

  teachers.sort_by(teacher => -teacher.likely_overpayment.units)
  likely_overpaid = teachers.count(teacher => teacher.likely_overpayment > 0)
  Overview { hours_owed: hours(minutes_owed), likely_overpaid, teachers }
}

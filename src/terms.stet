// A term has the months in which teachers are paid, and the department's rules for them.
import error
import json { Json }
import sql { Row }
import time { Date, YearMonth }
import server/db { Page, Tx }
import server/http { Created, SignedIn }
import server/owned
import server/row
import server/verbs { Verbs }
import ./access { Administrator }
import ./accounts { Added, Name }
import ./calendar { Day }
import ./sessions { Days, Policy }

pub fn add_routes(edit router: http.Router<Text>) {
  router.read("GET /terms", list_terms)
  router.change("POST /terms", add_term)
}

const max_months = 24

pub data Term is Json, Row {
  id: Int,
  name: Text,
  starts_on: Date,
  ends_on: Date,
  notice_days: Days,
  report_days: Days,
  is_settled: Bool,
}

pub fn Term.policy(self) -> Policy {
  Policy { notice_days: @notice_days, report_days: @report_days }
}

pub fn Term.has(self, day: Date) -> Bool { @starts_on <= day <= @ends_on }

// Each month that has a day of the term has an installment.
pub fn Term.months(self) -> List<YearMonth> {
  @starts_on.year_month().through(@ends_on.year_month())
}

pub fn find(edit tx: Tx, id: Int) -> Term { error.found(tx.find<Term>(access.terms(), id)) }

// Like `find`, for a change. It fails once the term is settled, so what was earned can't move.
pub fn find_open(edit tx: Tx, id: Int) -> Term {
  claim if succeeds { not result.is_settled }

  term = find(edit tx, id)
  if term.is_settled {
    fail error.conflict("that term has been settled", code: "term_settled")
  }

  term
}

pub data PaidMonth is Row { term_id: Int, month: YearMonth }

pub fn paid_months(edit tx: Tx, term: Term) -> List<YearMonth> {
  tx.all<YearMonth>("select month from {access.paid_months()} where term_id = {term.id}")
}

// The months that are left to pay, in order.
pub fn unpaid_months(edit tx: Tx, term: Term) -> List<YearMonth> {
  paid = paid_months(edit tx, term)
  term.months().filter(month => not paid.has(month))
}

fn list_terms(_: SignedIn<Text>, paging: owned.Wanted<100>) -> Page<Term> {
  db.page<Term>(access.terms(), "id", paging.page())
}

data NewTerm is Json {
  name: Name,
  starts_on: Day,
  ends_on: Day,
  notice_days: Days = 7,
  report_days: Days = 7,
}

fn add_term(admin: Administrator, edit tx: Tx, new: NewTerm) -> Created<Added> {
  error.check(new.starts_on <= new.ends_on, "the term ends before it starts")
  months = new.starts_on.year_month().months_until(new.ends_on.year_month()) + 1
  error.check(months <= max_months, "a term has at most {max_months} months")

  Created(row.required(tx.execute_one<Added>("""
    insert into {admin.terms()} (name, starts_on, ends_on, notice_days, report_days)
    values ({new.name}, {new.starts_on}, {new.ends_on}, {new.notice_days}, {new.report_days})
    returning id
    """)))
}

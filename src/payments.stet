// What one contract has been paid, and how the rest is to be.
import json { Json }
import sql { Row }
import time { YearMonth }
import ./pay { Money }

pub data Installment is Json, Row { month: YearMonth, amount: Money }

pub data Payments { installments: List<Installment>, settlement: Money? }

pub fn Payments.paid(self) -> Money { @installments.sum(each => each.amount) }

pub fn Payments.plan(self, expected: Money, unpaid: [YearMonth]) -> List<Installment> {
  claim result.size == unpaid.size
  claim every i, planned in result {
    planned.month == unpaid[i]
      and planned.amount == pay.installments(expected, @paid(), unpaid.size)[i]
  }

  amounts = pay.installments(expected, @paid(), unpaid.size)
  List.filled_by(unpaid.size, i => Installment { month: unpaid[i], amount: amounts[i] })
}

pub fn Payments.to_settle(self, earned: Money) -> Money {
  claim @installments.sum(each => each.amount) + result == earned

  pay.settlement(earned, @installments.map(each => each.amount))
}

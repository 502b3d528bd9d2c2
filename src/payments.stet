// What one contract has been paid, and how the rest is to be.
import json { Json }
import sql { Row }
import time { YearMonth }
import ./earnings { Earnings }
import ./pay { Money }
import ./sessions { Ending }

pub data Installment is Json, Row { month: YearMonth, amount: Money }

pub data Payments { installments: List<Installment>, settlement: Money? }

pub fn Payments.paid(self) -> Money { @installments.sum(each => each.amount) }

// The figures to show for a contract, given those that today's rules work out. A settlement is
// final, and the database checks that it brings the installments to the pay that was settled.
pub fn Payments.figures(self, worked_out: Earnings, ending: Ending?) -> Earnings {
  claim if @settlement is some(amount) {
    result.earned == @installments.sum(each => each.amount) + amount
      and result.likely == result.earned
      and result.expected == max(worked_out.expected, result.earned)
      and result.minutes_owed == if ending is none { worked_out.minutes_owed } else { 0 }
      and result.minutes_behind == if ending is none { worked_out.minutes_behind } else { 0 }
  } else {
    result == worked_out
  }

  amount = @settlement else return worked_out
  earned = @paid() + amount
  settled = Earnings {
    ..worked_out,
    earned,
    likely: earned,
    expected: max(worked_out.expected, earned),
  }

  if ending is none { settled } else { Earnings { ..settled, minutes_owed: 0, minutes_behind: 0 } }
}

// Those of the term's unpaid months that have an installment for this contract.
pub fn Payments.months_left(self, ending: Ending?, unpaid: [YearMonth]) -> List<YearMonth> {
  claim result == unpaid.filter(month => is_paid_in(month, self, ending))

  unpaid.filter(month => @is_due(month, ending))
}

pub fn Payments.is_due(self, month: YearMonth, ending: Ending?) -> Bool {
  claim result == is_paid_in(month, self, ending)

  if @settlement is not none { return false }
  ended = ending else return true
  month <= ended.last_day.year_month()
}

// The contract isn't settled, and didn't end in an earlier month.
pub spec fn is_paid_in(month: YearMonth, payments: Payments, ending: Ending?) -> Bool {
  payments.settlement is none
    and not (ending is some(ended)
      and ended.last_day.year * 12 + ended.last_day.month < month.year * 12 + month.month)
}

pub fn Payments.plan(self, expected: Money, unpaid: [YearMonth]) -> List<Installment> {
  claim result.size == unpaid.size
  claim every i, planned in result {
    planned.month == unpaid[i]
      and planned.amount == pay.installments(expected, @paid(), unpaid.size)[i]
  }

  amounts = pay.installments(expected, @paid(), unpaid.size)
  List.filled_by(unpaid.size, i => Installment { month: unpaid[i], amount: amounts[i] })
}

pub fn Payments.to_settle(self, earned: Money) -> Money {
  claim @installments.sum(each => each.amount) + result == earned

  pay.settlement(earned, @installments.map(each => each.amount))
}

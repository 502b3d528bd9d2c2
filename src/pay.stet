// The arithmetic of level pay: what time is worth, how it's spread over months, and what's left to
// settle.

pub type Money = Decimal(2)
pub type Rate = Money where 0 < it <= 1_000_000

// What `minutes` are worth at an hourly rate, to the nearest cent. Half a cent goes to the teacher.
pub fn price(rate: Rate, minutes: Size) -> Money {
  claim -30 < result.units * 60 - rate.units * minutes <= 30

  Money.units((rate.units * minutes + 30) / 60)
}

// The installments for the months that are left, in order. What has been paid is never reworked.
pub fn installments(expected: Money, paid: Money, months_left: Size) -> List<Money> {
  claim result.size == months_left

  // They pay all that remains, and nothing to someone who has had it all already.
  claim if months_left > 0 and paid <= expected { paid + result.sum() == expected }
  claim if paid >= expected {
    every amount in result { amount == 0 }
  }

  // They're even to the cent, and none takes money from the teacher.
  claim every a in result {
    every b in result { a.units - b.units <= 1 }
  }

  claim every amount in result { amount >= 0 }

  if months_left == 0 { return [] }
  remaining = max(expected.units - paid.units, 0)
  (share, odd_cents) = (remaining / months_left, remaining % months_left)

  // The odd cents come first, so paying one month leaves the others as they were planned.
  List.filled(odd_cents, Money.units(share + 1))
    + List.filled(months_left - odd_cents, Money.units(share))
}

// The last payment of a term. It's negative if the teacher has to pay some back.
pub fn settlement(earned: Money, paid: [Money]) -> Money {
  claim paid.sum() + result == earned

  earned - paid.sum()
}

// What the settlement would take back, if the installments go on as planned and the teacher earns
// only what's `likely`.
pub fn overpayment(likely: Money, expected: Money, paid: Money, months_left: Size) -> Money {
  claim result.units
    == max(paid.units + installments(expected, paid, months_left).sum().units - likely.units, 0)

  // Someone who keeps up, and hasn't had too much already, isn't suspected.
  claim if likely == expected and paid <= expected { result == 0 }

  in_all = if months_left == 0 { paid } else { max(paid, expected) }
  max(in_all - likely, 0)
}

// If the expected pay doesn't change, then paying a month doesn't move any later installment.
pub proof fn stays_level(expected: Money, paid: Money, months_left: Size) {
  require months_left > 0

  spec planned = installments(expected, paid, months_left)
  claim installments(expected, paid + planned[0], months_left - 1) == planned[1..]
}

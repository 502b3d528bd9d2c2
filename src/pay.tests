expect price(40.00, 90) == 60.00
expect price(25.00, 50) == 20.83
expect price(0.01, 30) == 0.01 and price(0.01, 29) == 0.00

expect installments(100.00, 0.00, 3) == [33.34, 33.33, 33.33]
expect installments(70.00, 33.34, 2) == [18.33, 18.33]
expect installments(0.02, 0.00, 3) == [0.01, 0.01, 0.00]
expect installments(30.00, 33.34, 2) == [0.00, 0.00]
expect installments(100.00, 50.00, 0) == []

expect settlement(100.00, [33.34, 33.33]) == 33.33
expect settlement(30.00, [33.34, 0.00]) == -3.34

expect overpayment(likely: 90, expected: 100, paid: 30, months_left: 2) == 10
expect overpayment(likely: 20, expected: 20, paid: 30, months_left: 2) == 10
expect overpayment(likely: 90, expected: 100, paid: 80, months_left: 0) == 0

test "a term in which nothing changes is paid as it was first planned, with nothing to settle" {
  (expected, months) = (Money.units(each(0..40)), each(1..8))
  var paid = List<Money>()
  for left in reverse 1..=months { paid.push(installments(expected, paid.sum(), left)[0]) }
  expect paid == installments(expected, 0.00, months)
  expect settlement(expected, paid) == 0.00
}

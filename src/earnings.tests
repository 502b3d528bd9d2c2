// At 60.00 an hour, a minute is worth 1.00.
fn of_one(fate: Fate) -> Earnings { of_line(60.00, [Tally { worked: 30, missing: 60, fate }]) }

expect of_one(:due) == Earnings { earned: 30, likely: 90, expected: 90, minutes_owed: 60 }

expect of_one(:overdue)
  == Earnings { earned: 30, likely: 30, expected: 90, minutes_owed: 60, minutes_behind: 60 }

expect of_one(:absent)
  == Earnings { earned: 30, likely: 30, expected: 30, minutes_owed: 60, minutes_behind: 60 }

expect of_one(:short_notice) == Earnings { earned: 90, likely: 90, expected: 90 }
expect of_one(each(:called_off, :covered)) == Earnings { earned: 30, likely: 30, expected: 30 }

expect total([of_one(:due), of_one(:overdue), of_one(:absent)])
  == Earnings { earned: 90, likely: 150, expected: 210, minutes_owed: 180, minutes_behind: 120 }

test "a line is rounded once, and not for each session" {
  tallies = List.filled(60, Tally { worked: 50, missing: 0, fate: :due })
  expect of_line(25.00, tallies).earned == 1250.00
}

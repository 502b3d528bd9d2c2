// The day on which a cancellation, a closure, a holiday or an ending was announced.
import error
import time { Date }
import ./calendar { Day }
import ./sessions { Party }

// Notice can't be dated ahead, or a session with plenty of it could be made payable. For the same
// reason, the department's is only taken to be today's if the day that it's about isn't past.
pub fn day_of_notice(given: Day?, by: Party, about: Date) -> Date {
  today = calendar.today()
  if by == :department and about < today {
    _ = error.check_field("notified_on", given, "is needed for a day that's past")
  }

  day: Date = given else today
  error.check(day <= today, "notified_on is in the future")
  day
}

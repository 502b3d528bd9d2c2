// Days and times, which are all on the department's own clock.
import settings
import time { Date }
import tzdata
import zone { LocalTime, Zone }

// These are the days and times that a request may have.
pub type Day = Date where 1900 <= it.year <= 2999, "must be in the years 1900 to 2999"
pub type Time = LocalTime where is_sensible(it), "must be a whole minute in the years 1900 to 2999"

fn is_sensible(at: LocalTime) -> Bool {
  1900 <= at.date.year <= 2999 and at.time.second == 0 and at.time.ms == 0
}

pub fn zone_from_settings() -> Zone {
  tzdata.load(Env.get("TIME_ZONE") else "UTC")
    else fail settings.invalid("TIME_ZONE", "isn't the name of a zone, such as Europe/Berlin")
}

pub fn now() -> LocalTime { settings.Given<Zone>.get().to_local(Clock.now()) }

pub fn today() -> Date { now().date }

// A count of minutes on the wall clock, for comparing and adding times.
pub fn minute(at: LocalTime) -> Int {
  at.date.day_number() * 1440 + at.time.hour * 60 + at.time.minute
}

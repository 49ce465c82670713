// The school's calendar days.
import settings
import time { Date }
import tzdata
import zone { Zone }
import ./progress { Day }

// There's no default, since the wrong zone could split one afternoon into two days.
pub fn zone_from_settings() -> Zone {
  settings.parsed("SCHOOL_TIME_ZONE", tzdata.load, "a time zone such as Europe/London")
    else fail settings.invalid("SCHOOL_TIME_ZONE", "it isn't set")
}

// By the server's clock, so changing a tablet's date can't earn mastery.
pub fn today() -> Day {
  settings.Given<Zone>.get().to_local(Clock.now()).date.day_number()
}

pub fn date_of(day: Day) -> Date { Date.from_day_number(day) }

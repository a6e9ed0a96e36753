// The hour that a run starts in, which is the first of its 48.
import time
import ./thermal { Minutes }

pub data FirstHour { start: Moment, minutes_left: Minutes }

// The minutes are rounded down, so that the oil is never given more time to cool than it has.
pub fn FirstHour.at(now: Moment) -> FirstHour {
  start = time.date(now).start_of_day() + 1h * time.time_of_day(now).hour
  FirstHour { start, minutes_left: (start + 1h - now).seconds() / 60 }
}

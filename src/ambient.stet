// Turns a site's forecasts and observations into one ambient temperature for each hour.
import json { Json }
import ./thermal { Ambient }

pub const hour_count = 48

// A temperature from the server, in degrees Celsius. This is wider than the records on Earth, and
// refuses markers such as -9999.
pub type Reported = F64 where -90.0 <= it <= 70.0

pub type Degrees = Decimal(1)

// How many degrees warmer a site's air is than the server's. It can't be cooler, since an ambient
// is never below its forecast or its observation.
pub type Offset = Degrees
  where 0 <= it <= 30, "must be from 0 to 30 (use 0 for air that's cooler than the server's)"

// Floats would make 30.1 plus 2.2 into 32.300000000000004. So this adds whole trillionths of a
// degree, which is exact for a reading of up to 12 decimals.
pub fn with_offset(celsius: Reported, offset: Offset) -> Ambient {
  claim result >= celsius
  claim (result - (celsius + F64(offset.units) / 10.0)).abs() <= 1e-11
  claim if offset == 0 { identical(result, celsius) }

  if offset == 0 { return celsius }
  ((celsius * 1e12).round() + F64(offset.units) * 1e11) / 1e12
}

// A reading belongs to the hour that its time falls in. One with no temperature says nothing.
pub data Reading { time: Moment, celsius: Reported? }
pub data Readings is Json { forecast: List<Reading>, observations: List<Reading> }

// In JSON, only a null says that there's no temperature. A reading that lacks the field may have a
// hotter temperature under another name, so it can't be passed over.
data SentReading is Json { time: Moment, celsius: Reported?? }
  where celsius is not none, "has no celsius"

pub Reading is StandIn {
  fn stand_in(self) -> SentReading { SentReading { time: @time, celsius: some(@celsius) } }

  fn from_stand_in(take sent: SentReading) -> Reading? {
    Reading { time: sent.time, celsius: try sent.celsius }
  }
}

pub type Source = forecast | observed
pub data Hour { start: Moment, celsius: Reported, source: Source }

// `incomplete` holds the start of each missing hour.
pub type Outlook = complete(List<Hour>) | incomplete(List<Moment>)

spec fn is_during(reading: Reading, start: Moment) -> Bool { 0s <= reading.time - start < 1h }

spec fn has_reading(readings: [Reading], start: Moment) -> Bool {
  any reading in readings { is_during(reading, start) and reading.celsius is not none }
}

// The temperature was reported for this hour, so it's no default.
spec fn was_read(readings: [Reading], start: Moment, celsius: Reported) -> Bool {
  any reading in readings {
    is_during(reading, start) and reading.celsius is some(reported) and reported == celsius
  }
}

spec fn is_never_above(readings: [Reading], start: Moment, celsius: Reported) -> Bool {
  every reading in readings {
    if is_during(reading, start) and reading.celsius is some(reported) { reported <= celsius }
  }
}

spec fn is_missing(readings: Readings, start: Moment) -> Bool {
  not has_reading(readings.forecast, start) and not has_reading(readings.observations, start)
}

spec fn is_hottest_reading(readings: Readings, hour: Hour) -> Bool {
  source = if hour.source is :forecast { readings.forecast } else { readings.observations }
  was_read(source, hour.start, hour.celsius)
    and is_never_above(readings.forecast, hour.start, hour.celsius)
    and is_never_above(readings.observations, hour.start, hour.celsius)
}

fn hottest(readings: [Reading], start: Moment) -> Reported? {
  claim (result is not none) == has_reading(readings, start)
  claim if result is some(celsius) {
    was_read(readings, start, celsius) and is_never_above(readings, start, celsius)
  }

  var found: Reported? = none
  for reading in readings {
    if not (0s <= reading.time - start < 1h) { continue }
    celsius = reading.celsius else continue
    if found is some(so_far) and so_far >= celsius { continue }
    found = celsius
  }

  found
}

fn Readings.hour(self, start: Moment) -> Hour? {
  claim (result is none) == is_missing(self, start)
  claim if result is some(hour) { hour.start == start and is_hottest_reading(self, hour) }

  match (hottest(@forecast, start), hottest(@observations, start)) {
    (some(forecast), some(observed)) if observed > forecast => Hour {
      start,
      celsius: observed,
      source: :observed,
    }
    (some(forecast), _) => Hour { start, celsius: forecast, source: :forecast }
    (none, some(observed)) => Hour { start, celsius: observed, source: :observed }
    (none, none) => none
  }
}

// The start of each missing hour among the first `count`, in order.
spec fn missing_hours(readings: Readings, first_hour: Moment, count: Int) -> [Moment] {
  range_list(0, count).map(at => first_hour + 1h * at).filter(start => is_missing(readings, start))
}

pub fn Readings.outlook(self, first_hour: Moment) -> Outlook {
  claim if result is :incomplete(listed) { listed == missing_hours(self, first_hour, 48) }
  claim (result is :incomplete(_)) == any at in 0..48 { is_missing(self, first_hour + 1h * at) }
  claim if result is :complete(hours) {
    hours.size == 48 and every at, hour in hours {
      hour.start == first_hour + 1h * at and is_hottest_reading(self, hour)
    }
  }

  var hours = List<Hour>(), missing = List<Moment>()
  for at in 0..hour_count {
    invariant missing == missing_hours(self, first_hour, at)
    invariant if missing.is_empty() {
      hours.size == at and every done, hour in hours {
        hour.start == first_hour + 1h * done and is_hottest_reading(self, hour)
      }
    }

    start = first_hour + 1h * at
    if @hour(start) is some(hour) { hours.push(hour) } else { missing.push(start) }
  }

  if missing.is_empty() { :complete(hours) } else { :incomplete(missing) }
}

const first_hour = Moment.from_seconds(1_800_000_000)

fn reading(after: Duration, celsius: Reported?) -> Reading {
  Reading { time: first_hour + after, celsius }
}

fn steady_forecast(celsius: Reported) -> List<Reading> {
  List.filled_by(48, at => reading(1h * at, celsius))
}

fn complete_hours(forecast: List<Reading>, observations: List<Reading>) -> List<Hour> {
  :complete(hours) =
    Readings { forecast, observations }.outlook(first_hour) else panic("an hour is missing")
  hours
}

test "the hotter of the forecast and the observation is used" {
  hours =
    complete_hours(steady_forecast(30.0), [reading(0h, 33.5), reading(1h, 28.0), reading(2h, 30.0)])
  expect hours[..4].map(hour => "{hour.celsius} {hour.source}")
    == ["33.5 observed", "30 forecast", "30 forecast", "30 forecast"]
}

test "the hottest reading anywhere in an hour counts, in any order" {
  observations = [reading(59m, 31.0), reading(1h, 40.0), reading(20m, 34.0), reading(-1ms, 50.0)]
  hours = complete_hours(
    steady_forecast(30.0) + [reading(47h + 30m, 36.0), reading(48h, 60.0)],
    observations,
  )
  expect hours[0].celsius == 34.0 and hours[1].celsius == 40.0 and hours[47].celsius == 36.0
}

test "a cooler reading doesn't replace a hotter one that came before it" {
  hours = complete_hours(steady_forecast(30.0), [reading(10m, 34.0), reading(20m, 31.0)])
  expect hours[0].celsius == 34.0
}

test "a frost isn't raised to zero" {
  expect complete_hours(steady_forecast(-12.0), []).all(hour => hour.celsius == -12.0)
}

test "an observation is enough for an hour whose forecast was dropped" {
  hours = complete_hours(copy steady_forecast(30.0)[1..], [reading(10m, 25.0)])
  expect hours[0] == Hour { start: first_hour, celsius: 25.0, source: :observed }
}

test "an hour that is absent or null is missing" {
  var forecast = steady_forecast(30.0)
  forecast[5].celsius = none
  forecast.truncate(47)
  expect Readings { forecast, observations: [] }.outlook(first_hour)
    == :incomplete([first_hour + 5h, first_hour + 47h])
}

test "with no readings, every hour is missing" {
  expect Readings { forecast: [], observations: [] }.outlook(first_hour) is :incomplete(missing)
    and missing.size == 48
}

// ## Offsets

test "a sum has no stray digits, and loses none of the reading's" {
  (celsius, offset, sum) = each(
    (30.1, 22, "32.3"),
    (45.25, 80, "53.25"),
    (69.999999999999, 300, "99.999999999999"),
    (70.0, 300, "100"),
    (-90.0, 1, "-89.9"),
    (29.850000000000023, 80, "37.85"),
    (29.850000000000023, 0, "29.850000000000023"),
  )
  expect "{with_offset(celsius, Degrees.units(offset))}" == sum
}

test "a frost that an offset cancels isn't minus zero" {
  expect with_offset(each(-2.2, -2.2000000000000006), 2.2).bits() == 0
}

type Exact12 = Decimal(12)
type ExactReading = Exact12 where -90 <= it <= 70

fn as_sent(celsius: Exact12) -> F64 { celsius.text().to_float() else panic("it's a number") }

test "a sum is just what the server would have sent for that air" (
  celsius: ExactReading,
  offset: Offset,
) {
  sum = celsius + Exact12.units(offset.units * 100_000_000_000)
  expect with_offset(as_sent(celsius), offset) == as_sent(sum)
}

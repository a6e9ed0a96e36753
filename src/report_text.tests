import ./ambient { Reading, Readings }
import ./samples { some_sites }

const first_hour = Moment.from_seconds(1_800_000_000)  // 2027-01-15 08:00

fn forecast_without(missing: [Int]) -> List<Reading> {
  var forecast = List<Reading>()
  for at in 0..48 {
    if not missing.has(at) {
      forecast.push(Reading { time: first_hour + 1h * at, celsius: 30.0 })
    }
  }

  forecast
}

fn report_of(answers: List<weather.Answer>, stop: weather.Stop? = none) -> Report {
  sites = some_sites(answers.size)
  no_plans = Plans.new([], sites, first_hour)
  Report.new(sites, weather.Fetched { answers, stop }, FirstHour.at(first_hour), no_plans, 4)
}

// By hand: the oil has settled at 104 when the hot hour begins. The hot spot then ends it at
// 90.6 + 37.4 * load * load, which is 140 at 114.9%.
test "a site's table has 48 hours, and names the one that limits it" {
  observations: List<Reading> = [Reading { time: first_hour + 30h, celsius: 45.25 }]
  report = report_of([:readings(Readings { forecast: forecast_without([]), observations })])
  expect report.is_all_well()

  lines = report.text().lines().map(line => "{line}")
  expect lines.size == 9 + 48
  expect lines[..10].join("\n") == """
    Allowable load for the 48 hours from 2027-01-15 08:00 UTC
    1 rated, 0 incomplete, 0 not fetched

    Allowance for all hours
    Site    Limiting hour     Load  Overload     MVA  Limit
    Site 0  2027-01-16 14:00  114%      +14%  45.600  hot spot

    Site 0: 114% of 40 MVA, limited by 2027-01-16 14:00
    Hour              Ambient  Source    Load  Overload     MVA  Limit
    2027-01-15 08:00     30.0  forecast  150%      +50%  60.000  maximum load
    """
  expect lines.filter(line => line.contains("<-")) == [
    "2027-01-16 14:00    45.25  observed  114%      +14%  45.600  hot spot      <- limiting hour",
  ]
}

test "sites with no table are listed with their reasons, and get no figures" {
  report = report_of(
    [
      :refused("the server answered with status 404"),
      :readings(Readings { forecast: forecast_without([3, 45, 46, 47]), observations: [] }),
      :not_asked,
    ],
    stop: :long_back_off(1h),
  )
  expect not report.is_all_well()
  expect report.text() == """
    Allowable load for the 48 hours from 2027-01-15 08:00 UTC
    0 rated, 1 incomplete, 2 not fetched
    Stopped early: the server asked for no requests for 3600s, which is over --max-back-off

    Not fetched
    Site 0  the server answered with status 404
    Site 2  the run stopped before its turn

    Incomplete
    Site 1  4 hours missing: 2027-01-15 11:00, 2027-01-17 05:00 to 2027-01-17 07:00

    """
}

fn moment_of(hour: Str) -> Moment {
  time.parse(hour.replace(" ", "T") + ":00Z") else panic("it's an hour")
}

test "the ranges that are printed cover just the missing hours" (is_missing: [Bool; 48], one: u8) {
  missing = List.filled_by(48, at => at).filter(at => is_missing[at] or at == one % 48)
  readings = Readings { forecast: forecast_without(missing), observations: [] }
  lines = report_of([:readings(readings)]).text().lines().map(line => "{line}")
  (count, some(ranges)) = lines[lines.size - 1].cut_text(" missing: ") else panic("it's listed")
  expect count.starts_with("Site 0  {missing.size} hour")

  var printed = List<Moment>()
  for range in ranges.split_text(", ") {
    (first, last) = range.cut_text(" to ")
    var hour = moment_of(first)
    while hour <= moment_of(last else first) {
      printed.push(hour)
      hour += 1h
    }
  }

  expect printed == missing.map(at => first_hour + 1h * at)
}

test "a load at or under the nameplate is no overload" {
  cells = load_cells(some_sites(1)[0], each(0, 96, 100))
  expect cells[1] == "none"
}

test "a temperature is shown exactly" (celsius: Celsius) {
  expect celsius_text(celsius).to_float() == celsius
}

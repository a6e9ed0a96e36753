// Runs in which every site has its own weather and ratings, so that a mix-up would show.
import server/scenarios { Peers, run_command }
import /src/samples { plan_rows }
import /src/sites
import /src/thermal
import ./fake_weather { Forecast, Place, Weather }
import ./helpers { cells, column, command, plan_command, with_list, write_plan }

with scenarios, Peers = Weather {}

// No two have the same value in any rating. Ash and Birch share a latitude, Birch and Cedar a
// longitude, and Ash and Fir a place.
const varied_sites = samples.header + """

  Ash,1,2,40,55,25,4,180,110,140,150,60
  Birch,1,3,25,52,26,6,150,105,120,130,72.5
  Unknown,9,9,31,50,24,3,100,104,131,135,50
  Cedar,4,3,90,49,29,7,90,115,145,170,55
  Gappy,8,8,12,51,23,2,110,103,132,145,51
  Elm,2,1,0.315,60,18,5,240,95,150,200,35
  Fir,1,2,63,45,33,9,60,100,125,140,80
  """

// Each place has its own temperatures, and its own hottest hour.
fn celsius_at(latitude: F64, longitude: F64, hour: Int) -> F64 {
  latitude * 3.0 + longitude + (F64(hour) + latitude * 5.0 + longitude * 2.0) % 24.0
}

// Unknown gets a 404, and Gappy lacks its last hour.
fn varied_weather(failures: List<Int>) -> Weather {
  var forecasts = Map<Place, Forecast>()
  for site in sites.parse(varied_sites) {
    hours = match site.name {
      "Unknown" => 0
      "Gappy" => 47
      else => 48
    }

    place = Place { latitude: "{site.latitude}", longitude: "{site.longitude}" }
    forecasts[place] = List.filled_by(hours, at => celsius_at(site.latitude, site.longitude, at))
  }

  Weather { forecasts, failures }
}

// Returns a site's line in the summary and its table, with one space between columns.
fn expected_text(site: sites.Site) -> (Text, Text) {
  ambients: List<thermal.Ambient> =
    List.filled_by(48, at => celsius_at(site.latitude, site.longitude, at))
  allowances = site.conditions(60, ambients).schedule()
  lowest = allowances.map(allowance => allowance.load).min() else panic("there are hours")

  var summary = "", title = "", rows = ""
  for at, allowance in allowances {
    load = allowance.load
    hour = "2027-03-0{1 + (9 + at) / 24} {((9 + at) % 24).zero_pad(2)}:00"
    overload = if load > 100 { "+{load - 100}%" } else { "none" }
    mva = site.rating_mva.mul_div(load, 100, :down) else panic("it fits")
    cells = "{load}% {overload} {mva} {allowance.limit.label}"
    rows.add("\n{hour} {ambients[at].to_fixed(1)} forecast {cells}")
    if load == lowest and summary.is_empty() {
      rating = site.rating_mva.text().without_trailing_zeros()
      summary = "\n{site.name} {hour} {cells}\n"
      title = "\n{site.name}: {load}% of {rating} MVA, limited by {hour}"
      rows.add(" <- limiting hour")
    }
  }

  (summary, "{title}\nHour Ambient Source Load Overload MVA Limit{rows}")
}

test "each table has its own site's weather and ratings, whichever requests fail" (
  is_failing: [Bool; 7],
) with Peers = varied_weather([1, 2, 3, 4, 5, 6, 7].filter(n => is_failing[n - 1])) {
  with_list(varied_sites, () => {
    run = run_command(command)
    text = run.stdout.lines().map(line => line.words().list().join(" ")).join("\n")
    expect run.exit_code == 1 and text.contains("5 rated, 1 incomplete, 1 not fetched")
    expect text.contains("Not fetched\nUnknown the server answered with status 404\n")
    expect text.contains("Incomplete\nGappy 1 hour missing: 2027-03-03 08:00\n")

    for site in sites.parse(varied_sites) {
      if site.name == "Unknown" or site.name == "Gappy" { continue }
      (summary, hours) = expected_text(site)
      expect text.contains(summary) and text.contains(hours)
    }
  })
}

// Site n of `varied_sites` plans these percentages of its own rating.
fn varied_plan(n: Int) -> List<thermal.Percent> { List.filled_by(48, at => 40 + (at * 7 + n) % 50) }

test "each plan is judged with its own site's weather and ratings"
    with Peers = varied_weather(failures: [1, 4]) {
  listed = sites.parse(varied_sites)
  var rows = ""
  for n, site in reverse listed {
    loads = varied_plan(n).map(percent => "{site.rating_mva.units * percent}e-5")
    rows.add(plan_rows(site.name, 9, loads.map(load => load[..])))
  }

  with_list(varied_sites, () => {
    write_plan(rows)
    run = run_command("{plan_command} --spare-hours 3")
    expect run.stdout.contains("\nPlans: 0 over, 2 unchecked, 5 fit\n")
    for n, site in listed {
      if site.name == "Unknown" or site.name == "Gappy" { continue }
      ambients: List<thermal.Ambient> =
        List.filled_by(48, at => celsius_at(site.latitude, site.longitude, at))
      :fits(spares) = site.conditions(60, ambients).judge(varied_plan(n), 3) else panic("it fits")
      expect column(run, site.name, "Plan") == varied_plan(n).map(load => "{load}%")
      expect column(run, site.name, "Spare") == spares.map(spare => "{spare}%") + cells(2, "-")
    }
  })
}

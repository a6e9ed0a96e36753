// These tests run the real main against a fake weather server, on a simulated machine. Each begins
// on 2027-03-01 at 09:00 UTC.
import tasks
import time
import server/scenarios {
  CommandResult, Peers, peer_address, run_command, set_peer, set_peer_deadline, start_command, wait,
  write_file,
}
import ./fake_weather { Forecast, Place, Weather, air_at, by_site }
import ./samples { Cells, list_of, mill_lane, offset_list, plan_header, plan_rows, site_list }
import ./thermal

with scenarios, Peers = Weather {}

// Runs `scene` on a machine that has this sites.csv, and knows the server's address.
fn with_list(list: Str, scene: fn()) {
  variables: [Str] = ["WEATHER_URL={peer_address("weather")}", "XDG_STATE_HOME=state"]
  scenarios.run(main, autostart: false, settings: variables, files: [("sites.csv", list)], scene)
}

fn with_sites(rows: [Cells], scene: fn()) { with_list(list_of(rows), scene) }

const command = "sites.csv --limit 5"

test "the tables begin with the hour that the run starts in"
    with Peers = Weather { observed: 32.5 } {
  with_list(site_list(2), () => {
    wait(59m)
    run = run_command(command)
    expect run.exit_code == 0 and run.stderr == ""
    expect run.stdout.contains("\n2027-03-01 09:00     32.5  observed  150%")
    expect run.stdout.contains("\n2027-03-03 08:00     30.0  forecast  119%")
    expect run.stdout.count("<- limiting hour") == 2
  })
}

// Without load the oil takes about 12 minutes to cool from 115 to its limit of 110.
test "a run that starts late in an hour doesn't count on that whole hour to cool the oil" {
  with_sites([Cells { start_oil: "115" }], () => {
    wait(59m)
    report = run_command(command).stdout
    expect report.contains("\n2027-03-01 10:00     30.0  forecast    0%")
    expect report.contains("\n2027-03-01 11:00     30.0  forecast  111%")
  })
}

test "a throttled run rates what it can, and lists the rest"
    with Peers = Weather {
      forecasts: by_site(List.filled(20, air_at(30.0)) + [[], air_at(30.0, 47)]),
      back_offs: Map.of_pairs([(3, 5m)]),
    } {
  with_list(site_list(23), () => {
    run = run_command(command)
    expect run.exit_code == 1 and Peers.requests.size == 24
    expect run.stdout.contains("21 rated, 1 incomplete, 1 not fetched\n")
    expect run.stdout.contains("Not fetched\nSite 20  the server answered with status 404\n")
    expect run.stdout.contains("Incomplete\nSite 21  1 hour missing: 2027-03-03 08:00\n")
    expect run.stdout.count("Site 21") == 1
    expect run.stderr.contains("backing off for 300s")
  })
}

test "when the server is down, every site is listed as not fetched" {
  with_list(site_list(2), () => {
    set_peer("weather", :status(500))
    run = run_command(command)
    expect run.exit_code == 1 and run.stdout.contains("0 rated, 0 incomplete, 2 not fetched")
  })
}

test "an interrupted run reports the sites that it has reached" {
  with_list(site_list(8), () => {
    process = start_command(command)
    wait(30s)
    process.signal(each(:int, :term))
    expect process.wait_for_exit(1s) == 1
    expect process.stdout().contains("5 rated, 0 incomplete, 3 not fetched\nStopped early")
    expect run_command(command).exit_code == 0
  })
}

test "a second Ctrl-C doesn't lose the report, and a silent server holds it up for one timeout"
    with Peers = Weather { delay_ms: 3_600_000 } {
  with_list(site_list(2), () => {
    process = start_command(command)
    for _ in 0..2 {
      wait(1s)
      process.signal(:int)
    }

    expect process.wait_for_exit(9s) == 1 and Peers.requests.size == 1
    expect process.stdout().contains("0 rated, 0 incomplete, 2 not fetched\nStopped early")
  })
}

test "a mistake in the input is refused before any request" {
  with_list(site_list(1), () => {
    write_file("bad.csv", list_of([Cells { rating_mva: "-40" }]))
    (arguments, mistake) = each(
      ("bad.csv --limit 5", "rating_mva"),
      ("absent.csv --limit 5", "absent.csv"),
      ("sites.csv", "--limit"),
      ("sites.csv --limit 0", "--limit"),
      ("sites.csv --limit 5 --window 0s", "--window"),
    )
    expect_refusal(run_command(arguments), mistake)
  })
}

test "an option that's given twice is refused by name, before any request" {
  (arguments, option) = each(
    ("--limit 5 --plan north.csv --plan south.csv", "--plan"),
    ("--plan north.csv --limit 5 --plan=north.csv", "--plan"),
    ("--limit 1 --limit 100", "--limit"),
    ("--limit 5 --limit=5", "--limit"),
    ("--limit 5 --window 1m --window 1m", "--window"),
    ("--limit 5 --timeout 10s --timeout 1s", "--timeout"),
    ("--limit 5 --attempts 4 --attempts 4", "--attempts"),
    ("--limit 5 --max-back-off 1m --max-back-off 1h", "--max-back-off"),
    ("--limit 5 --plan north.csv --spare-hours 4 --spare-hours 1", "--spare-hours"),
  )
  with_list(site_list(1), () => {
    write_file("north.csv", plan_header + plan_rows("Site 0", 9, ["58", "58", "58"]))
    write_file("south.csv", plan_header + plan_rows("Site 0"))
    expect_refusal(run_command("sites.csv {arguments}"), "{option} was given twice")
  })
}

// Runs `scene` with WEATHER_URL not set, and again with a value that isn't an address.
fn without_server(scene: fn()) {
  variables: [Str] = [each("XDG_STATE_HOME=state", "WEATHER_URL=nowhere")]
  scenarios.run(main, autostart: false, settings: variables, scene)
}

// The run named the mistake, and stopped before any request.
fn expect_refusal(run: CommandResult, mistake: Str) {
  expect run.exit_code == 2 and run.stdout == "" and run.stderr.contains(mistake)
  expect Peers.requests.is_empty()
}

test "the server's address is required" {
  without_server(() => {
    write_file("sites.csv", site_list(1))
    expect_refusal(run_command(command), "WEATHER_URL")
  })
}

test "a bad list is reported ahead of a bad plan, and both ahead of the server's address" {
  without_server(() => {
    write_plan("Site 0,2027-03-01T09:00:00Z,high\n")
    expect_refusal(run_command(plan_command), "sites.csv")
    write_file("sites.csv", list_of([Cells { rating_mva: "-40" }]))
    expect_refusal(run_command(plan_command), "rating_mva")
    write_file("sites.csv", offset_list(["8"]))
    expect_refusal(run_command(plan_command), "load_mva")
  })
}

test "a list's mistakes are reported with no server" {
  (list, mistake) = each(
    (list_of([]), "it lists no sites"),
    (list_of([mill_lane]) + "B,51.45,-3.16,25\n", "line 3"),
    (
      list_of([Cells { name: "Mill Lane" }, Cells { name: "Mill\u{a0}Lane" }]),
      "more than one site is named",
    ),
  )
  without_server(() => {
    write_file("sites.csv", list)
    expect_refusal(run_command(command), mistake)
  })
}

test "a plan's mistakes are reported with no server, unless the list has one" {
  (site, rows, mistake) = each(
    (mill_lane, "", "it has no rows"),
    (mill_lane, "A,2027-03-01T09:00:00,28\n", "must be a time with a zone"),
    (mill_lane, "a,2027-03-01T09:00:00Z,28\n", "not in the list of sites"),
    (Cells { oil_minutes: "29" }, "A,2027-03-01T09:00:00Z,high\n", "oil_minutes"),
  )
  without_server(() => {
    write_file("sites.csv", list_of([site]))
    write_plan(rows)
    expect_refusal(run_command(plan_command), mistake)
  })
}

test "a list's offsets can be checked with no server" {
  (list, mistake) = each(
    (offset_list(["8", "warm"]), "ambient_offset_c"),
    (offset_list(["30", "30.1"]), "line 3"),
    (offset_list(["8.25"]), "ambient_offset_c"),
    (offset_list(["-0.1"]), "use 0 for air that's cooler"),
    (offset_list(["30", "", "0", "2.2"]), "WEATHER_URL"),
  )
  without_server(() => {
    write_file("sites.csv", list)
    expect_refusal(run_command(command), mistake)
  })
}

test "a slip in the offset's heading is refused before any request" {
  (headings, cells, slip) = each(
    (" ambient_offset_c", " 8", `" ambient_offset_c"`),
    ("Ambient_Offset_C", "8", "Ambient_Offset_C"),
    ("ambient_offset", "8", "not ambient_offset"),
    ("note,ambient_ofset", "walled yard,8", "ambient_ofset"),
    ("OFFSET", "8", "OFFSET"),
  )
  with_list(offset_list([cells], headings), () => {
    run = run_command(command)
    expect_refusal(run, slip)
    expect run.stderr.replace(slip, "").contains("ambient_offset_c")
  })
}

test "other unknown columns are ignored, as all are beside the offset's own" {
  (headings, cells) =
    each(("utc_offset,ambient_offset_c", "1,8"), ("note", "ambient offset not surveyed"))
  without_server(() => {
    write_file("sites.csv", offset_list([cells], headings))
    expect_refusal(run_command(command), "WEATHER_URL")
  })
}

test "a name that an edited list has lost is reported with no server" {
  without_server(() => {
    write_file("sites.csv", site_list(1))
    write_plan(plan_rows("A"))
    expect_refusal(run_command(plan_command), "not in the list of sites\noverload: WEATHER_URL")
  })
}

test "a report that can't be written is a failure" {
  with_list(site_list(1), () => {
    process = start_command(command)
    process.close_output()
    expect process.wait_for_exit(1m) == 3
  })
}

// ## Sites that differ

// No two have the same value in any rating. Ash and Birch share a latitude, Birch and Cedar a
// longitude, and Ash and Fir a place.
const varied_sites = samples.header + """

  Ash,1,2,40,55,25,4,180,110,140,150,60
  Birch,1,3,25,52,26,6,150,105,120,130,72.5
  Unknown,9,9,31,50,24,3,100,104,131,135,50
  Cedar,4,3,90,49,29,7,90,115,145,170,55
  Gappy,8,8,12,51,23,2,110,103,132,145,51
  Elm,2,1,0.315,60,18,5,240,95,150,200,35
  Fir,1,2,63,45,33,9,60,100,125,140,80
  """

// Each place has its own temperatures, and its own hottest hour.
fn celsius_at(latitude: F64, longitude: F64, hour: Int) -> F64 {
  latitude * 3.0 + longitude + (F64(hour) + latitude * 5.0 + longitude * 2.0) % 24.0
}

// Unknown gets a 404, and Gappy lacks its last hour.
fn varied_weather(failures: List<Int>) -> Weather {
  var forecasts = Map<Place, Forecast>()
  for site in sites.parse(varied_sites) {
    hours = match site.name {
      "Unknown" => 0
      "Gappy" => 47
      else => 48
    }

    place = Place { latitude: "{site.latitude}", longitude: "{site.longitude}" }
    forecasts[place] = List.filled_by(hours, at => celsius_at(site.latitude, site.longitude, at))
  }

  Weather { forecasts, failures }
}

// Returns a site's line in the summary and its table, with one space between columns.
fn expected_text(site: sites.Site) -> (Text, Text) {
  ambients: List<thermal.Ambient> =
    List.filled_by(48, at => celsius_at(site.latitude, site.longitude, at))
  allowances = site.conditions(60, ambients).schedule()
  lowest = allowances.map(allowance => allowance.load).min() else panic("there are hours")

  var summary = "", title = "", rows = ""
  for at, allowance in allowances {
    load = allowance.load
    hour = "2027-03-0{1 + (9 + at) / 24} {((9 + at) % 24).zero_pad(2)}:00"
    overload = if load > 100 { "+{load - 100}%" } else { "none" }
    mva = site.rating_mva.mul_div(load, 100, :down) else panic("it fits")
    cells = "{load}% {overload} {mva} {allowance.limit.label}"
    rows.add("\n{hour} {ambients[at].to_fixed(1)} forecast {cells}")
    if load == lowest and summary.is_empty() {
      rating = site.rating_mva.text().without_trailing_zeros()
      summary = "\n{site.name} {hour} {cells}\n"
      title = "\n{site.name}: {load}% of {rating} MVA, limited by {hour}"
      rows.add(" <- limiting hour")
    }
  }

  (summary, "{title}\nHour Ambient Source Load Overload MVA Limit{rows}")
}

test "each table has its own site's weather and ratings, whichever requests fail" (
  is_failing: [Bool; 7],
) with Peers = varied_weather([1, 2, 3, 4, 5, 6, 7].filter(n => is_failing[n - 1])) {
  with_list(varied_sites, () => {
    run = run_command(command)
    text = run.stdout.lines().map(line => line.words().list().join(" ")).join("\n")
    expect run.exit_code == 1 and text.contains("5 rated, 1 incomplete, 1 not fetched")
    expect text.contains("Not fetched\nUnknown the server answered with status 404\n")
    expect text.contains("Incomplete\nGappy 1 hour missing: 2027-03-03 08:00\n")

    for site in sites.parse(varied_sites) {
      if site.name == "Unknown" or site.name == "Gappy" { continue }
      (summary, hours) = expected_text(site)
      expect text.contains(summary) and text.contains(hours)
    }
  })
}

// ## Hot oil

// The report from its line of counts to the summary, or to its end if there are no tables.
fn warnings(run: CommandResult) -> Text {
  (_, some(rest)) = run.stdout.cut('\n') else panic("there is a title")
  rest.cut_text("\nAllowance for all hours\n").0
}

test "a site whose oil starts over its limit is listed first, and keeps its table" {
  with_sites([mill_lane, Cells { start_oil: "118" }], () => {
    run = run_command(command)
    expect run.exit_code == 1 and warnings(run) == """
      2 rated, 0 incomplete, 0 not fetched, 1 too hot

      Too hot
      B  oil starts at 118.0, over 110.0

      """
    (_, some(b_table)) = run.stdout.cut_text("\nB: 0% of 40 MVA") else panic("B has a table")
    expect b_table.contains("\n2027-03-01 09:00     30.0  forecast    0%")
  })
}

test "neither oil at the ceiling nor the winding's assumed heat is too hot" {
  with_sites([Cells { start_oil: "110" }, Cells { start_oil: "100" }], () => {
    run = run_command(command)
    expect run.exit_code == 0 and warnings(run) == "2 rated, 0 incomplete, 0 not fetched\n"
  })
}

test "a site with no table can be too hot, and is then in both sections"
    with Peers = Weather { forecasts: by_site([[], air_at(30.0, 47), air_at(30.0, 47)]) } {
  with_sites([Cells { start_oil: "118.25" }, Cells { start_oil: "111" }, mill_lane], () => {
    run = run_command(command)
    expect run.exit_code == 1 and warnings(run) == """
      0 rated, 2 incomplete, 1 not fetched, 2 too hot

      Too hot
      A  oil starts at 118.25, over 110.0
      B  oil starts at 111.0, over 110.0

      Not fetched
      A  the server answered with status 404

      Incomplete
      B  1 hour missing: 2027-03-03 08:00
      C  1 hour missing: 2027-03-03 08:00

      """
  })
}

test "a run that stops early warns of a hot site that it didn't reach" {
  with_sites([mill_lane, Cells { start_oil: "110.001" }], () => {
    process = start_command("sites.csv --limit 1")
    wait(30s)
    process.signal(:int)
    expect process.wait_for_exit(1s) == 1
    expect process.stdout().contains("""
      1 rated, 0 incomplete, 1 not fetched, 1 too hot
      Stopped early: the run was interrupted

      Too hot
      B  oil starts at 110.001, over 110.0

      Not fetched
      """)
  })
}

test "the ceiling is the hot spot's limit if that is the lower" {
  with_sites([Cells { oil_limit: "140", hot_spot_limit: "110", start_oil: "112" }], () => {
    run = run_command(command)
    expect run.exit_code == 1
    expect run.stdout.contains("\nToo hot\nA  oil starts at 112.0, over 110.0\n\n")
  })
}

// With no load, the oil ends hour 22:00 at 49.4 and hour 23:00 at 51.3.
test "a site that the air alone would overheat is listed, with the first such hour"
    with Peers = Weather { forecasts: by_site([air_at(20.0, 10) + air_at(45.0, 38)]) } {
  with_sites([Cells { oil_limit: "50", start_oil: "30" }], () => {
    run = run_command(command)
    expect run.exit_code == 1 and warnings(run) == """
      1 rated, 0 incomplete, 0 not fetched, 1 too hot

      Too hot
      A  with no load, oil passes 50.0 in hour 2027-03-01 23:00

      """
  })
}

// With no load, the oil peaks at 46.8.
test "a short hot spell isn't too hot, though it allows no load"
    with Peers = Weather {
      forecasts: by_site([air_at(20.0, 10) + air_at(45.0, 3) + air_at(20.0, 35)]),
    } {
  with_sites([Cells { oil_limit: "50", start_oil: "30" }], () => {
    run = run_command(command)
    expect run.exit_code == 0 and warnings(run) == "1 rated, 0 incomplete, 0 not fetched\n"
    expect run.stdout.contains("forecast    0%")
  })
}

test "hot air is no reason for a site with no table, or for one whose oil starts too hot"
    with Peers = Weather { forecasts: by_site([air_at(45.0, 47), air_at(45.0)]) } {
  rows = [Cells { oil_limit: "50", start_oil: "30" }, Cells { oil_limit: "50", start_oil: "51" }]
  with_sites(rows, () => {
    expect warnings(run_command(command)) == """
      1 rated, 1 incomplete, 0 not fetched, 1 too hot

      Too hot
      B  oil starts at 51.0, over 50.0

      Incomplete
      A  1 hour missing: 2027-03-03 08:00

      """
  })
}

// By hand: an hour at 20 cools the oil from 49 to 43.9, and the next at 45 leaves it at 47.3. After
// one minute's cooling, that hour leaves it at 50.9.
test "the warning counts only on the cooling that the first hour has time for"
    with Peers = Weather {
      forecasts: by_site([air_at(20.0, 1) + air_at(45.0, 1) + air_at(20.0, 46)]),
    } {
  (gone, is_listed) = each((0m, false), (59m, true))
  with_sites([Cells { oil_limit: "50", start_oil: "49" }], () => {
    wait(gone)
    report = run_command(command).stdout
    expect report.contains("A  with no load, oil passes 50.0 in hour 2027-03-01 10:00") == is_listed
  })
}

test "a run that can't start gives no warning" {
  with_sites([Cells { start_oil: "118" }], () => {
    (arguments, mistake) = each(
      ("sites.csv", "--limit"),
      ("sites.csv --limit 0", "--limit"),
      ("sites.csv --limit 5 --window 0s", "--window"),
      ("--limit 5", "SITES"),
    )
    run = run_command(arguments)
    expect_refusal(run, mistake)
    expect not run.stderr.contains("oil starts")
  })
}

test "the minutes left are those at the start of the run, however long the fetch takes" {
  with_sites([Cells { start_oil: "115" }, Cells { start_oil: "115" }], () => {
    wait(59m)
    report = run_command("sites.csv --limit 1").stdout
    expect time.time_of_day(Clock.now()).hour == 10
    expect report.count("\n2027-03-01 09:00     30.0  forecast    0%") == 2
    expect report.count("\n2027-03-01 10:00     30.0  forecast    0%") == 2
    expect report.count("\n2027-03-01 11:00     30.0  forecast  111%") == 2
  })
}

test "oil that starts exactly at its limit gets the same table in any minute" {
  gone = each(0m, 43m + 30s, 51m + 30s, 52m + 30s, 59m + 30s)
  at_limits = ["95", "100"].map(limit => Cells { oil_limit: limit, start_oil: limit })
  with_sites(at_limits, () => {
    wait(gone)
    run = run_command(command)
    expect column(run, "A", "Load") == cells(48, "110%")
    expect column(run, "B", "Load") == cells(48, "115%")
    expect run.exit_code == 0
  })
}

// With no load, the oil is at 85, 104 and 114 by 10:00.
test "oil that starts over its limit is allowed a load once it has cooled" {
  (oil_limit, start_oil, gone, least) =
    each(("100", "101", 5m, 115), ("110", "115", 30m, 109), ("110", "118", 50m, 0))
  with_sites([Cells { oil_limit, start_oil }], () => {
    wait(gone)
    run = run_command(command)
    loads = column(run, "A", "Load").filter_map(cell => cell.trim_suffix("%").to_int())
    expect loads[0] == 0 and loads[1] >= least and (loads[1] == 0) == (least == 0)
    expect run.exit_code == 1 and run.stdout.contains("\nToo hot\nA  oil starts at {start_oil}.0, ")
  })
}

// ## Plans

const plan_command = "sites.csv --limit 5 --plan plan.csv"

fn write_plan(rows: Str) { write_file("plan.csv", plan_header + rows) }

// A site's table, from its headings on.
fn table_of(run: CommandResult, name: Str) -> List<Text> {
  (_, some(rest)) = run.stdout.cut_text("\n\n{name}: ") else panic("it has a table")
  rest.lines()[1..50].map(line => "{line}")
}

fn column(run: CommandResult, name: Str, heading: Str) -> List<Text> {
  lines = table_of(run, name)
  position = lines[0].words().list().find(heading) else panic("it has that column")

  // An hour is two words.
  lines[1..].map(line => "{line.words().list()[position + 1]}")
}

fn cells(count: Size, text: Text) -> List<Text> { List.filled(count, text) }

test "a steady plan fits" {
  with_sites([mill_lane], () => {
    write_plan(plan_rows("A"))
    run = run_command(plan_command)
    expect run.exit_code == 0 and run.stderr == "" and warnings(run) == """
      1 rated, 0 incomplete, 0 not fetched
      Plans: 0 over, 0 unchecked, 1 fit

      Plans
      A  fits, least spare 57% (22.800 MVA) from 2027-03-01 09:00

      """
    expect table_of(run, "A")[..2] == [
      "Hour              Ambient  Source    Load  Overload     MVA  Plan  Spare  Limit",
      "2027-03-01 09:00     30.0  forecast  150%      +50%  60.000   70%    57%  maximum load",
    ]
    expect column(run, "A", "Spare") == cells(45, "57%") + cells(3, "-")
  })
}

test "--spare-hours sets how long a spare lasts" {
  with_sites([mill_lane], () => {
    write_plan(plan_rows("A"))
    short = run_command("{plan_command} --spare-hours 1")
    expect column(short, "A", "Spare") == cells(3, "80%") + cells(45, "79%")
    long = run_command("{plan_command} --spare-hours 48")
    expect column(long, "A", "Spare") == cells(1, "49%") + cells(47, "-")
  })
}

// There's no server's address here, and neither file.
test "a wrong option for plans is refused before anything else is looked at" {
  (arguments, mistake) = each(
    ("--plan plan.csv --spare-hours 0", "--spare-hours"),
    ("--plan plan.csv --spare-hours 49", "--spare-hours"),
    ("--spare-hours 4", "--plan"),
    ("--plan", "--plan"),
  )
  scenarios.run(main, autostart: false, () => {
    expect_refusal(run_command("{command} {arguments}"), mistake)
  })
}

test "an evening peak fits, though it's above the table" {
  with_sites([mill_lane], () => {
    write_plan(plan_rows("A", 17, ["52.8", "52.8"]))
    run = run_command(plan_command)
    expect run.exit_code == 0
    expect run.stdout.contains("\nA  fits, least spare 5% (2.000 MVA) from 2027-03-01 15:00\n")
    expect column(run, "A", "Load")[8..10] == ["119%", "119%"]
    expect column(run, "A", "Plan")[7..11] == ["70%", "132%", "132%", "70%"]

    spares = column(run, "A", "Spare")
    expect [10, 11, 14, 18, 19].map(hour => spares[hour - 9]) == ["57%", "45%", "13%", "7%", "52%"]
  })
}

test "a plan that's over gets the first limit that it passes, and its cap" {
  with_sites([mill_lane, mill_lane], () => {
    write_plan(plan_rows("B", 17, ["100"]) + plan_rows("A", 17, ["56", "56", "56", "56", "56"]))
    run = run_command(plan_command)
    expect run.exit_code == 1 and warnings(run) == """
      2 rated, 0 incomplete, 0 not fetched
      Plans: 2 over, 0 unchecked, 0 fit

      Plans
      A  passes hot spot in hour 2027-03-01 18:00, fits if capped at 125% (50.000 MVA)
      B  passes maximum load in hour 2027-03-01 17:00, fits if capped at 149% (59.600 MVA)

      """
    expect column(run, "B", "Plan")[8] == "250%"
    expect column(run, "A", "Spare") + column(run, "B", "Spare") == cells(96, "-")
  })
}

test "no cap is enough for oil that starts too hot" {
  with_sites([Cells { start_oil: "118" }], () => {
    write_plan(plan_rows("A"))
    run = run_command(plan_command)
    expect run.exit_code == 1 and warnings(run) == """
      1 rated, 0 incomplete, 0 not fetched, 1 too hot
      Plans: 1 over, 0 unchecked, 0 fit

      Too hot
      A  oil starts at 118.0, over 110.0

      Plans
      A  passes top oil in hour 2027-03-01 09:00, and no cap is enough

      """
  })
}

test "a plan counts only on the cooling that the first hour has time for" {
  (gone, line) = each(
    (0m, "fits, least spare 4% (1.600 MVA) from 2027-03-01 09:00"),
    (59m, "passes hot spot in hour 2027-03-01 10:00, fits if capped at 118% (47.200 MVA)"),
  )
  with_sites([Cells { start_oil: "105" }], () => {
    write_plan(plan_rows("A", 9, ["20", "50"]))
    wait(gone)
    expect run_command(plan_command).stdout.contains("\nPlans\nA  {line}\n")
  })
}

test "an hour's planned load is its highest row, rounded up" {
  with_sites([mill_lane], () => {
    write_plan(
      plan_rows("A") + """
        A,2027-03-01T12:30:00Z,35.2
        A,2027-03-01T14:30:00+01:00,35.2001
        A,2027-03-01T15:00:00Z,10
        A,2027-03-01T08:59:59Z,500
        """
    )
    expect column(run_command(plan_command), "A", "Plan")
      == cells(3, "70%") + ["88%", "89%"] + cells(43, "70%")
  })
}

// Hourly rows in +05:30, from 14:00 there. They're 28 MVA, but for a peak from 06:00 to 08:00 the
// next day, which is from 00:30 to 02:30 UTC.
fn rows_in_india(peak: Str) -> Text {
  List
    .filled_by(50, at => {
      hour = 14 + at
      load = if hour is 30 | 31 { peak } else { "28" }
      "A,2027-03-0{1 + hour / 24}T{(hour % 24).zero_pad(2)}:00:00+05:30,{load}\n"
    })
    .join("")
}

test "a peak that lasts into an hour can take that hour over" {
  with_sites([mill_lane], () => {
    write_plan(rows_in_india("52.8"))
    run = run_command("{plan_command} --spare-hours 1")
    expect column(run, "A", "Plan") == cells(15, "70%") + cells(3, "132%") + cells(30, "70%")
    expect run.exit_code == 1
      and run.stdout.contains(
        "\nA  passes hot spot in hour 2027-03-02 02:00, fits if capped at 131% (52.400 MVA)\n"
      )
  })
}

test "an hour's spare allows for a peak that lasts into it" {
  with_sites([mill_lane], () => {
    write_plan(rows_in_india("50"))
    run = run_command("{plan_command} --spare-hours 1")
    expect column(run, "A", "Plan") == cells(15, "70%") + cells(3, "125%") + cells(30, "70%")
    expect column(run, "A", "Spare")[15..18] == ["24%", "15%", "8%"]
    expect run.stdout.contains("\nA  fits, least spare 8% (3.200 MVA) from 2027-03-02 02:00\n")
  })
}

test "a load lasts into the first hour too, but not into one with a load at its very start" {
  with_sites([mill_lane, mill_lane], () => {
    peaks = "A,2027-03-01T08:30:00Z,48\nB,2027-03-01T12:30:00Z,48\n"
    write_plan(plan_rows("A", past: 30m) + plan_rows("B") + peaks)
    run = run_command("{plan_command} --spare-hours 1")
    expect column(run, "A", "Plan") == cells(1, "120%") + cells(47, "70%")
    expect column(run, "B", "Plan") == cells(3, "70%") + cells(1, "120%") + cells(44, "70%")
  })
}

test "a load that lasts into an hour doesn't fill it" {
  with_sites([mill_lane], () => {
    write_plan(plan_rows("A", past: 30m).replace("A,2027-03-01T12:30:00.000Z,28\n", ""))
    run = run_command("{plan_command} --spare-hours 1")
    expect run.stdout.contains("\nPlans\nA  1 hour missing: 2027-03-01 12:00\n")
  })
}

// These are for five sites, of which D has none.
fn write_mixed_plans() {
  write_plan(
    plan_rows("Mil Lane")
      + plan_rows("A")
      + plan_rows("B", 9 + 47, [""])
      + plan_rows("C")
      + plan_rows("E", 17, ["56", "56", "56", "56", "56"])
  )
}

fn weather_without_c() -> Weather {
  Weather { forecasts: by_site([air_at(30.0), air_at(30.0), []]) }
}

test "plans that are over come first, then the unchecked, and then those that fit"
    with Peers = weather_without_c() {
  with_sites([mill_lane; 5], () => {
    write_mixed_plans()
    run = run_command(plan_command)
    expect run.exit_code == 1 and warnings(run) == """
      4 rated, 0 incomplete, 1 not fetched
      Plans: 1 over, 3 unchecked, 1 fit

      Not fetched
      C  the server answered with status 404

      Plans
      E         passes hot spot in hour 2027-03-01 18:00, fits if capped at 125% (50.000 MVA)
      B         1 hour missing: 2027-03-03 08:00
      C         no table
      Mil Lane  not in the list of sites
      A         fits, least spare 57% (22.800 MVA) from 2027-03-01 09:00

      """
  })
}

test "a plan changes no figure, and no table but those that were checked"
    with Peers = weather_without_c() {
  with_sites([mill_lane; 5], () => {
    write_mixed_plans()
    plain = run_command(command)
    planned = run_command(plan_command)
    expect not plain.stdout.contains("Plan")
    for name in ["B", "D"] { expect table_of(planned, name) == table_of(plain, name) }
    for name in ["A", "E"] {
      for at, line in table_of(planned, name) {
        expect "{line[..59]}{line[72..]}" == table_of(plain, name)[at]
      }
    }

    summary = plain.stdout.split_text("\n\n").first_where(text => text.starts_with("Allowance for"))
    expect planned.stdout.contains(summary else panic("there is a summary"))
  })
}

// Site n of `varied_sites` plans these percentages of its own rating.
fn varied_plan(n: Int) -> List<thermal.Percent> { List.filled_by(48, at => 40 + (at * 7 + n) % 50) }

test "each plan is judged with its own site's weather and ratings"
    with Peers = varied_weather(failures: [1, 4]) {
  listed = sites.parse(varied_sites)
  var rows = ""
  for n, site in reverse listed {
    loads = varied_plan(n).map(percent => "{site.rating_mva.units * percent}e-5")
    rows.add(plan_rows(site.name, 9, loads.map(load => load[..])))
  }

  with_list(varied_sites, () => {
    write_plan(rows)
    run = run_command("{plan_command} --spare-hours 3")
    expect run.stdout.contains("\nPlans: 0 over, 2 unchecked, 5 fit\n")
    for n, site in listed {
      if site.name == "Unknown" or site.name == "Gappy" { continue }
      ambients: List<thermal.Ambient> =
        List.filled_by(48, at => celsius_at(site.latitude, site.longitude, at))
      :fits(spares) = site.conditions(60, ambients).judge(varied_plan(n), 3) else panic("it fits")
      expect column(run, site.name, "Plan") == varied_plan(n).map(load => "{load}%")
      expect column(run, site.name, "Spare") == spares.map(spare => "{spare}%") + cells(2, "-")
    }
  })
}

// The first run leaves the second a minute to wait.
test "mistakes in the plan are on standard error before any request" {
  with_sites([mill_lane; 5], () => {
    expect run_command(command).exit_code == 0
    write_mixed_plans()
    process = start_command(plan_command)
    wait(30s)
    expect Peers.requests.size == 5 and process.stderr().starts_with("""
      the plan for B can't be checked: 1 hour missing: 2027-03-03 08:00
      the plan for "Mil Lane" can't be checked: not in the list of sites
      an earlier run
      """)
    expect process.wait_for_exit(1m) == 1 and Peers.requests.size == 10
  })
}

test "an unchecked plan is enough to make the exit code 1" {
  with_sites([mill_lane], () => {
    write_plan(each(plan_rows("A") + plan_rows("a"), plan_rows("A", 20, [""])))
    expect run_command(plan_command).exit_code == 1
  })
}

test "missing hours are given before the lack of a table, even in a run that stops early"
    with Peers = Weather { forecasts: by_site([air_at(30.0, 47), air_at(30.0), air_at(30.0)]) } {
  with_sites([mill_lane; 3], () => {
    write_plan(plan_rows("A") + plan_rows("B", 10, ["", ""]) + plan_rows("C"))
    process = start_command("sites.csv --limit 1 --plan plan.csv")
    wait(30s)
    process.signal(:int)
    expect process.wait_for_exit(1s) == 1 and process.stdout().ends_with("""
      0 rated, 1 incomplete, 2 not fetched
      Plans: 0 over, 3 unchecked, 0 fit
      Stopped early: the run was interrupted

      Not fetched
      B  the run stopped before its turn
      C  the run stopped before its turn

      Incomplete
      A  1 hour missing: 2027-03-03 08:00

      Plans
      A  no table
      B  2 hours missing: 2027-03-01 10:00 to 2027-03-01 11:00
      C  no table

      """)
  })
}

test "a bad row in the plan is refused by its line, before any request" {
  row = each("2027-03-01T10:00:00Z,-1", "2027-03-01T10:00:00Z,high", "2027-03-01 10:00,28")
  with_list(site_list(1), () => {
    write_plan("Site 0,2027-03-01T09:00:00Z,28\nSite 0,{row}\n")
    run = run_command(plan_command)
    expect_refusal(run, "line 3")
    expect run.stderr.starts_with("overload: the plan: ")
  })
}

test "a plan that's unreadable or has no rows is refused before any request" {
  with_list(site_list(1), () => {
    write_plan("")
    (file, mistake) = each(("plan.csv", "it has no rows"), ("absent.csv", "absent.csv"))
    expect_refusal(run_command("{command} --plan {file}"), mistake)
  })
}

// ## Offsets

fn heading_of(run: CommandResult, name: Str) -> Text {
  run.stdout.lines().first_where(line => line.starts_with("{name}: ")) else panic("it has a table")
}

test "an offset warms its own site's air, and no other's" {
  with_sites([mill_lane; 3], () => {
    plain = run_command(command)
    write_file("sites.csv", offset_list(["8", "", "0"]))
    run = run_command(command)
    expect run.exit_code == 0
    expect heading_of(run, "A") == "A: 114% of 40 MVA, limited by 2027-03-01 18:00, offset +8.0"
    expect column(run, "A", "Ambient") == cells(48, "38.0")
    expect column(run, "A", "Load")[..6] == ["148%", "132%", "123%", "119%", "116%", "115%"]
    for name in ["B", "C"] {
      expect heading_of(run, name).starts_with("{name}: 119% of 40 MVA")
      expect heading_of(run, name) == heading_of(plain, name)
      expect table_of(run, name) == table_of(plain, name)
    }

    expect run.stdout.count("offset") == 1
  })
}

test "an offset is added to an observation too" with Peers = Weather { observed: 33.5 } {
  with_list(offset_list(["8"]), () => {
    rows = table_of(run_command(command), "A")
    expect rows[1].starts_with("2027-03-01 09:00     41.5  observed  148%")
    expect rows[2].starts_with("2027-03-01 10:00     38.0  forecast  131%")
  })
}

test "an offset changes no request" with Peers = Weather { observed: 33.5 } {
  with_list(offset_list([""]), () => {
    expect run_command(command).exit_code == 0
    write_file("sites.csv", offset_list(["8"]))
    expect run_command(command).exit_code == 0
    expect Peers.requests is [plain, warmed] and plain.query == warmed.query
  })
}

test "an ambient is shown with no stray digits"
    with Peers = Weather { forecasts: by_site([air_at(30.1)]) } {
  with_list(offset_list(["2.2"]), () => {
    run = run_command(command)
    expect column(run, "A", "Ambient") == cells(48, "32.3")
    expect heading_of(run, "A").ends_with(":00, offset +2.2")
  })
}

test "a sum over 70 is used as it is, and an offset fills no gap"
    with Peers = Weather {
      forecasts: by_site([air_at(45.0), air_at(30.0, 3) + [none] + air_at(30.0, 44)]),
    } {
  with_list(offset_list(["30", "8"]), () => {
    run = run_command(command)
    expect column(run, "A", "Ambient") == cells(48, "75.0")
    expect column(run, "A", "Load") == ["139%", "115%", "86%"] + cells(45, "73%")
    expect run.exit_code == 1 and warnings(run) == """
      1 rated, 1 incomplete, 0 not fetched

      Incomplete
      B  1 hour missing: 2027-03-01 12:00

      """
  })
}

test "an offset can make a site too hot" {
  fragile = Cells { oil_limit: "45", start_oil: "40" }
  with_sites([Cells { ..fragile, offset: "8" }, fragile], () => {
    run = run_command(command)
    expect run.exit_code == 1 and warnings(run) == """
      2 rated, 0 incomplete, 0 not fetched, 1 too hot

      Too hot
      A  with no load, oil passes 45.0 in hour 2027-03-01 11:00

      """
  })
}

test "an offset can take a plan over" {
  with_list(offset_list(["8", ""]), () => {
    write_plan(plan_rows("A", 17, ["52.8", "52.8"]) + plan_rows("B", 17, ["52.8", "52.8"]))
    run = run_command(plan_command)
    expect run.exit_code == 1 and warnings(run) == """
      2 rated, 0 incomplete, 0 not fetched
      Plans: 1 over, 0 unchecked, 1 fit

      Plans
      A  passes hot spot in hour 2027-03-01 18:00, fits if capped at 131% (52.400 MVA)
      B  fits, least spare 5% (2.000 MVA) from 2027-03-01 15:00

      """
  })
}

// ## One run after another

test "a second run leaves room for the first one's requests" {
  with_list(site_list(4), () => {
    expect run_command(command).exit_code == 0
    expect run_command(command).exit_code == 0
  })
}

test "a back-off outlasts a run that is killed"
    with Peers = Weather { back_offs: Map.of_pairs([(2, 10m)]) } {
  with_list(site_list(4), () => {
    process = start_command(command)
    wait(5s)
    process.signal(:kill)
    expect process.wait_for_exit(1s) is not none
    expect run_command(command).exit_code == 0 and Peers.requests.size == 6
  })
}

test "a back-off that is on its way at Ctrl-C is kept by the next run"
    with Peers = Weather { back_offs: Map.of_pairs([(1, 10m)]), delay_ms: 8_000 } {
  with_list(site_list(2), () => {
    process = start_command(command)
    wait(1s)
    process.signal(:int)
    expect process.wait_for_exit(10s) == 1
    expect run_command(command).exit_code == 0
  })
}

type ReplyMs = Int where 0 <= it <= 9_000
type SignalMs = Int where 100 <= it <= 30_000
type RequestNumber = Int where 1 <= it <= 3

test "whenever a run is interrupted, every reply is used, and every back-off is kept" (
  delay_ms: ReplyMs,
  signal_ms: SignalMs,
  throttled: RequestNumber,
  is_term: Bool,
) with Peers = Weather { back_offs: Map.of_pairs([(throttled, 10m)]), delay_ms } {
  with_list(site_list(3), () => {
    process = start_command(command)
    wait(1ms * signal_ms)
    process.signal(if is_term { :term } else { :int })
    expect process.wait_for_exit(10s) == 1

    rated = min(Peers.requests.size, throttled - 1)
    expect process.stdout()
      .contains("\n{rated} rated, 0 incomplete, {3 - rated} not fetched\nStopped early")
    expect run_command(command).exit_code == 0
  })
}

test "a back-off that ended one run keeps the next from asking"
    with Peers = Weather { back_offs: Map.of_pairs([(2, each(1h, forever))]) } {
  with_list(site_list(4), () => {
    expect run_command(command).stdout.contains("1 rated, 0 incomplete, 3 not fetched\nStopped")
    wait(30m)
    expect run_command(command).stdout.contains("0 rated, 0 incomplete, 4 not fetched\nStopped")
    expect Peers.requests.size == 2
  })
}

test "without XDG_STATE_HOME, runs allow for each other through the home folder" {
  variables: [Str] = ["WEATHER_URL={peer_address("weather")}", "HOME=home"]
  scenarios.run(
    main,
    autostart: false,
    settings: variables,
    files: [("sites.csv", site_list(4))],
    () => {
      expect run_command(command).exit_code == 0
      expect run_command(command).exit_code == 0
      expect scenarios.read_file("home/.local/state/overload/pace.json") is not none
    },
  )
}

test "of two runs at once, one is refused" {
  with_list(site_list(7), () => {
    runs = tasks.map_index(2, _ => run_command(command))
    expect runs.map(run => run.exit_code).sorted() == [0, 2]
    expect runs.any(run => run.stderr.contains("another run"))
  })
}

test "a damaged record isn't taken for no record" {
  with_list(site_list(1), () => {
    write_file("state/overload/pace.json", "\{")
    expect_refusal(run_command(command), "is damaged")
  })
}

test "whatever fails in one run, the limit holds and the next run works" {
  with_list(site_list(6), () => {
    set_peer_deadline("weather", 10s)
    _ = simulate(() => run_command(command))
    expect run_command(command).exit_code == 0
  })
}

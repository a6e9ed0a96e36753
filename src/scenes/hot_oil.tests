// Runs with oil that starts near or over its ceiling, or that the air would take there.
import time
import server/scenarios { Peers, run_command, start_command, wait }
import /src/samples { Cells, mill_lane }
import ./fake_weather { Weather, air_at, by_site }
import ./helpers { cells, column, command, warnings, with_sites }

with scenarios, Peers = Weather {}

// Without load the oil takes about 12 minutes to cool from 115 to its limit of 110.
test "a run that starts late in an hour doesn't count on that whole hour to cool the oil" {
  with_sites([Cells { start_oil: "115" }], () => {
    wait(59m)
    report = run_command(command).stdout
    expect report.contains("\n2027-03-01 10:00     30.0  forecast    0%")
    expect report.contains("\n2027-03-01 11:00     30.0  forecast  111%")
  })
}

test "a site whose oil starts over its limit is listed first, and keeps its table" {
  with_sites([mill_lane, Cells { start_oil: "118" }], () => {
    run = run_command(command)
    expect run.exit_code == 1 and warnings(run) == """
      2 rated, 0 incomplete, 0 not fetched, 1 too hot

      Too hot
      B  oil starts at 118.0, over 110.0

      """
    (_, some(b_table)) = run.stdout.cut_text("\nB: 0% of 40 MVA") else panic("B has a table")
    expect b_table.contains("\n2027-03-01 09:00     30.0  forecast    0%")
  })
}

test "neither oil at the ceiling nor the winding's assumed heat is too hot" {
  with_sites([Cells { start_oil: "110" }, Cells { start_oil: "100" }], () => {
    run = run_command(command)
    expect run.exit_code == 0 and warnings(run) == "2 rated, 0 incomplete, 0 not fetched\n"
  })
}

test "a site with no table can be too hot, and is then in both sections"
    with Peers = Weather { forecasts: by_site([[], air_at(30.0, 47), air_at(30.0, 47)]) } {
  with_sites([Cells { start_oil: "118.25" }, Cells { start_oil: "111" }, mill_lane], () => {
    run = run_command(command)
    expect run.exit_code == 1 and warnings(run) == """
      0 rated, 2 incomplete, 1 not fetched, 2 too hot

      Too hot
      A  oil starts at 118.25, over 110.0
      B  oil starts at 111.0, over 110.0

      Not fetched
      A  the server answered with status 404

      Incomplete
      B  1 hour missing: 2027-03-03 08:00
      C  1 hour missing: 2027-03-03 08:00

      """
  })
}

test "a run that stops early warns of a hot site that it didn't reach" {
  with_sites([mill_lane, Cells { start_oil: "110.001" }], () => {
    process = start_command("sites.csv --limit 1")
    wait(30s)
    process.signal(:int)
    expect process.wait_for_exit(1s) == 1
    expect process.stdout().contains("""
      1 rated, 0 incomplete, 1 not fetched, 1 too hot
      Stopped early: the run was interrupted

      Too hot
      B  oil starts at 110.001, over 110.0

      Not fetched
      """)
  })
}

test "the ceiling is the hot spot's limit if that is the lower" {
  with_sites([Cells { oil_limit: "140", hot_spot_limit: "110", start_oil: "112" }], () => {
    run = run_command(command)
    expect run.exit_code == 1
    expect run.stdout.contains("\nToo hot\nA  oil starts at 112.0, over 110.0\n\n")
  })
}

// With no load, the oil ends hour 22:00 at 49.4 and hour 23:00 at 51.3.
test "a site that the air alone would overheat is listed, with the first such hour"
    with Peers = Weather { forecasts: by_site([air_at(20.0, 10) + air_at(45.0, 38)]) } {
  with_sites([Cells { oil_limit: "50", start_oil: "30" }], () => {
    run = run_command(command)
    expect run.exit_code == 1 and warnings(run) == """
      1 rated, 0 incomplete, 0 not fetched, 1 too hot

      Too hot
      A  with no load, oil passes 50.0 in hour 2027-03-01 23:00

      """
  })
}

// With no load, the oil peaks at 46.8.
test "a short hot spell isn't too hot, though it allows no load"
    with Peers = Weather {
      forecasts: by_site([air_at(20.0, 10) + air_at(45.0, 3) + air_at(20.0, 35)]),
    } {
  with_sites([Cells { oil_limit: "50", start_oil: "30" }], () => {
    run = run_command(command)
    expect run.exit_code == 0 and warnings(run) == "1 rated, 0 incomplete, 0 not fetched\n"
    expect run.stdout.contains("forecast    0%")
  })
}

test "hot air is no reason for a site with no table, or for one whose oil starts too hot"
    with Peers = Weather { forecasts: by_site([air_at(45.0, 47), air_at(45.0)]) } {
  rows = [Cells { oil_limit: "50", start_oil: "30" }, Cells { oil_limit: "50", start_oil: "51" }]
  with_sites(rows, () => {
    expect warnings(run_command(command)) == """
      1 rated, 1 incomplete, 0 not fetched, 1 too hot

      Too hot
      B  oil starts at 51.0, over 50.0

      Incomplete
      A  1 hour missing: 2027-03-03 08:00

      """
  })
}

// By hand: an hour at 20 cools the oil from 49 to 43.9, and the next at 45 leaves it at 47.3. After
// one minute's cooling, that hour leaves it at 50.9.
test "the warning counts only on the cooling that the first hour has time for"
    with Peers = Weather {
      forecasts: by_site([air_at(20.0, 1) + air_at(45.0, 1) + air_at(20.0, 46)]),
    } {
  (gone, is_listed) = each((0m, false), (59m, true))
  with_sites([Cells { oil_limit: "50", start_oil: "49" }], () => {
    wait(gone)
    report = run_command(command).stdout
    expect report.contains("A  with no load, oil passes 50.0 in hour 2027-03-01 10:00") == is_listed
  })
}

test "the minutes left are those at the start of the run, however long the fetch takes" {
  with_sites([Cells { start_oil: "115" }, Cells { start_oil: "115" }], () => {
    wait(59m)
    report = run_command("sites.csv --limit 1").stdout
    expect time.time_of_day(Clock.now()).hour == 10
    expect report.count("\n2027-03-01 09:00     30.0  forecast    0%") == 2
    expect report.count("\n2027-03-01 10:00     30.0  forecast    0%") == 2
    expect report.count("\n2027-03-01 11:00     30.0  forecast  111%") == 2
  })
}

test "oil that starts exactly at its limit gets the same table in any minute" {
  gone = each(0m, 43m + 30s, 51m + 30s, 52m + 30s, 59m + 30s)
  at_limits = ["95", "100"].map(limit => Cells { oil_limit: limit, start_oil: limit })
  with_sites(at_limits, () => {
    wait(gone)
    run = run_command(command)
    expect column(run, "A", "Load") == cells(48, "110%")
    expect column(run, "B", "Load") == cells(48, "115%")
    expect run.exit_code == 0
  })
}

// With no load, the oil is at 85, 104 and 114 by 10:00.
test "oil that starts over its limit is allowed a load once it has cooled" {
  (oil_limit, start_oil, gone, least) =
    each(("100", "101", 5m, 115), ("110", "115", 30m, 109), ("110", "118", 50m, 0))
  with_sites([Cells { oil_limit, start_oil }], () => {
    wait(gone)
    run = run_command(command)
    loads = column(run, "A", "Load").filter_map(cell => cell.trim_suffix("%").to_int())
    expect loads[0] == 0 and loads[1] >= least and (loads[1] == 0) == (least == 0)
    expect run.exit_code == 1 and run.stdout.contains("\nToo hot\nA  oil starts at {start_oil}.0, ")
  })
}

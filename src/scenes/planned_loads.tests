// Runs with --plan.
import server/scenarios { Peers, run_command, start_command, wait }
import /src/samples { Cells, mill_lane, plan_rows }
import ./fake_weather { Weather, air_at, by_site }
import ./helpers {
  cells, column, command, plan_command, table_of, warnings, with_sites, write_plan,
}

with scenarios, Peers = Weather {}

test "a steady plan fits" {
  with_sites([mill_lane], () => {
    write_plan(plan_rows("A"))
    run = run_command(plan_command)
    expect run.exit_code == 0 and run.stderr == "" and warnings(run) == """
      1 rated, 0 incomplete, 0 not fetched
      Plans: 0 over, 0 unchecked, 1 fit

      Plans
      A  fits, least spare 57% (22.800 MVA) from 2027-03-01 09:00

      """
    expect table_of(run, "A")[..2] == [
      "Hour              Ambient  Source    Load  Overload     MVA  Plan  Spare  Limit",
      "2027-03-01 09:00     30.0  forecast  150%      +50%  60.000   70%    57%  maximum load",
    ]
    expect column(run, "A", "Spare") == cells(45, "57%") + cells(3, "-")
  })
}

test "--spare-hours sets how long a spare lasts" {
  with_sites([mill_lane], () => {
    write_plan(plan_rows("A"))
    short = run_command("{plan_command} --spare-hours 1")
    expect column(short, "A", "Spare") == cells(3, "80%") + cells(45, "79%")
    long = run_command("{plan_command} --spare-hours 48")
    expect column(long, "A", "Spare") == cells(1, "49%") + cells(47, "-")
  })
}

test "an evening peak fits, though it's above the table" {
  with_sites([mill_lane], () => {
    write_plan(plan_rows("A", 17, ["52.8", "52.8"]))
    run = run_command(plan_command)
    expect run.exit_code == 0
    expect run.stdout.contains("\nA  fits, least spare 5% (2.000 MVA) from 2027-03-01 15:00\n")
    expect column(run, "A", "Load")[8..10] == ["119%", "119%"]
    expect column(run, "A", "Plan")[7..11] == ["70%", "132%", "132%", "70%"]

    spares = column(run, "A", "Spare")
    expect [10, 11, 14, 18, 19].map(hour => spares[hour - 9]) == ["57%", "45%", "13%", "7%", "52%"]
  })
}

test "a plan that's over gets the first limit that it passes, and its cap" {
  with_sites([mill_lane, mill_lane], () => {
    write_plan(plan_rows("B", 17, ["100"]) + plan_rows("A", 17, ["56", "56", "56", "56", "56"]))
    run = run_command(plan_command)
    expect run.exit_code == 1 and warnings(run) == """
      2 rated, 0 incomplete, 0 not fetched
      Plans: 2 over, 0 unchecked, 0 fit

      Plans
      A  passes hot spot in hour 2027-03-01 18:00, fits if capped at 125% (50.000 MVA)
      B  passes maximum load in hour 2027-03-01 17:00, fits if capped at 149% (59.600 MVA)

      """
    expect column(run, "B", "Plan")[8] == "250%"
    expect column(run, "A", "Spare") + column(run, "B", "Spare") == cells(96, "-")
  })
}

test "no cap is enough for oil that starts too hot" {
  with_sites([Cells { start_oil: "118" }], () => {
    write_plan(plan_rows("A"))
    run = run_command(plan_command)
    expect run.exit_code == 1 and warnings(run) == """
      1 rated, 0 incomplete, 0 not fetched, 1 too hot
      Plans: 1 over, 0 unchecked, 0 fit

      Too hot
      A  oil starts at 118.0, over 110.0

      Plans
      A  passes top oil in hour 2027-03-01 09:00, and no cap is enough

      """
  })
}

test "a plan counts only on the cooling that the first hour has time for" {
  (gone, line) = each(
    (0m, "fits, least spare 4% (1.600 MVA) from 2027-03-01 09:00"),
    (59m, "passes hot spot in hour 2027-03-01 10:00, fits if capped at 118% (47.200 MVA)"),
  )
  with_sites([Cells { start_oil: "105" }], () => {
    write_plan(plan_rows("A", 9, ["20", "50"]))
    wait(gone)
    expect run_command(plan_command).stdout.contains("\nPlans\nA  {line}\n")
  })
}

test "an hour's planned load is its highest row, rounded up" {
  with_sites([mill_lane], () => {
    write_plan(
      plan_rows("A") + """
        A,2027-03-01T12:30:00Z,35.2
        A,2027-03-01T14:30:00+01:00,35.2001
        A,2027-03-01T15:00:00Z,10
        A,2027-03-01T08:59:59Z,500
        """
    )
    expect column(run_command(plan_command), "A", "Plan")
      == cells(3, "70%") + ["88%", "89%"] + cells(43, "70%")
  })
}

// Hourly rows in +05:30, from 14:00 there. They're 28 MVA, but for a peak from 06:00 to 08:00 the
// next day, which is from 00:30 to 02:30 UTC.
fn rows_in_india(peak: Str) -> Text {
  List
    .filled_by(50, at => {
      hour = 14 + at
      load = if hour is 30 | 31 { peak } else { "28" }
      "A,2027-03-0{1 + hour / 24}T{(hour % 24).zero_pad(2)}:00:00+05:30,{load}\n"
    })
    .join("")
}

test "a peak that lasts into an hour can take that hour over" {
  with_sites([mill_lane], () => {
    write_plan(rows_in_india("52.8"))
    run = run_command("{plan_command} --spare-hours 1")
    expect column(run, "A", "Plan") == cells(15, "70%") + cells(3, "132%") + cells(30, "70%")
    expect run.exit_code == 1
      and run.stdout.contains(
        "\nA  passes hot spot in hour 2027-03-02 02:00, fits if capped at 131% (52.400 MVA)\n"
      )
  })
}

test "an hour's spare allows for a peak that lasts into it" {
  with_sites([mill_lane], () => {
    write_plan(rows_in_india("50"))
    run = run_command("{plan_command} --spare-hours 1")
    expect column(run, "A", "Plan") == cells(15, "70%") + cells(3, "125%") + cells(30, "70%")
    expect column(run, "A", "Spare")[15..18] == ["24%", "15%", "8%"]
    expect run.stdout.contains("\nA  fits, least spare 8% (3.200 MVA) from 2027-03-02 02:00\n")
  })
}

test "a load lasts into the first hour too, but not into one with a load at its very start" {
  with_sites([mill_lane, mill_lane], () => {
    peaks = "A,2027-03-01T08:30:00Z,48\nB,2027-03-01T12:30:00Z,48\n"
    write_plan(plan_rows("A", past: 30m) + plan_rows("B") + peaks)
    run = run_command("{plan_command} --spare-hours 1")
    expect column(run, "A", "Plan") == cells(1, "120%") + cells(47, "70%")
    expect column(run, "B", "Plan") == cells(3, "70%") + cells(1, "120%") + cells(44, "70%")
  })
}

test "a load that lasts into an hour doesn't fill it" {
  with_sites([mill_lane], () => {
    write_plan(plan_rows("A", past: 30m).replace("A,2027-03-01T12:30:00.000Z,28\n", ""))
    run = run_command("{plan_command} --spare-hours 1")
    expect run.stdout.contains("\nPlans\nA  1 hour missing: 2027-03-01 12:00\n")
  })
}

// These are for five sites, of which D has none.
fn write_mixed_plans() {
  write_plan(
    plan_rows("Mil Lane")
      + plan_rows("A")
      + plan_rows("B", 9 + 47, [""])
      + plan_rows("C")
      + plan_rows("E", 17, ["56", "56", "56", "56", "56"])
  )
}

fn weather_without_c() -> Weather {
  Weather { forecasts: by_site([air_at(30.0), air_at(30.0), []]) }
}

test "plans that are over come first, then the unchecked, and then those that fit"
    with Peers = weather_without_c() {
  with_sites([mill_lane; 5], () => {
    write_mixed_plans()
    run = run_command(plan_command)
    expect run.exit_code == 1 and warnings(run) == """
      4 rated, 0 incomplete, 1 not fetched
      Plans: 1 over, 3 unchecked, 1 fit

      Not fetched
      C  the server answered with status 404

      Plans
      E         passes hot spot in hour 2027-03-01 18:00, fits if capped at 125% (50.000 MVA)
      B         1 hour missing: 2027-03-03 08:00
      C         no table
      Mil Lane  not in the list of sites
      A         fits, least spare 57% (22.800 MVA) from 2027-03-01 09:00

      """
  })
}

test "a plan changes no figure, and no table but those that were checked"
    with Peers = weather_without_c() {
  with_sites([mill_lane; 5], () => {
    write_mixed_plans()
    plain = run_command(command)
    planned = run_command(plan_command)
    expect not plain.stdout.contains("Plan")
    for name in ["B", "D"] { expect table_of(planned, name) == table_of(plain, name) }
    for name in ["A", "E"] {
      for at, line in table_of(planned, name) {
        expect "{line[..59]}{line[72..]}" == table_of(plain, name)[at]
      }
    }

    summary = plain.stdout.split_text("\n\n").first_where(text => text.starts_with("Allowance for"))
    expect planned.stdout.contains(summary else panic("there is a summary"))
  })
}

// The first run leaves the second a minute to wait.
test "mistakes in the plan are on standard error before any request" {
  with_sites([mill_lane; 5], () => {
    expect run_command(command).exit_code == 0
    write_mixed_plans()
    process = start_command(plan_command)
    wait(30s)
    expect Peers.requests.size == 5 and process.stderr().starts_with("""
      the plan for B can't be checked: 1 hour missing: 2027-03-03 08:00
      the plan for "Mil Lane" can't be checked: not in the list of sites
      an earlier run
      """)
    expect process.wait_for_exit(1m) == 1 and Peers.requests.size == 10
  })
}

test "an unchecked plan is enough to make the exit code 1" {
  with_sites([mill_lane], () => {
    write_plan(each(plan_rows("A") + plan_rows("a"), plan_rows("A", 20, [""])))
    expect run_command(plan_command).exit_code == 1
  })
}

test "missing hours are given before the lack of a table, even in a run that stops early"
    with Peers = Weather { forecasts: by_site([air_at(30.0, 47), air_at(30.0), air_at(30.0)]) } {
  with_sites([mill_lane; 3], () => {
    write_plan(plan_rows("A") + plan_rows("B", 10, ["", ""]) + plan_rows("C"))
    process = start_command("sites.csv --limit 1 --plan plan.csv")
    wait(30s)
    process.signal(:int)
    expect process.wait_for_exit(1s) == 1 and process.stdout().ends_with("""
      0 rated, 1 incomplete, 2 not fetched
      Plans: 0 over, 3 unchecked, 0 fit
      Stopped early: the run was interrupted

      Not fetched
      B  the run stopped before its turn
      C  the run stopped before its turn

      Incomplete
      A  1 hour missing: 2027-03-03 08:00

      Plans
      A  no table
      B  2 hours missing: 2027-03-01 10:00 to 2027-03-01 11:00
      C  no table

      """)
  })
}

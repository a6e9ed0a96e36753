// Runs with sites whose air is warmer than the server's.
import server/scenarios { Peers, run_command, write_file }
import /src/samples { Cells, mill_lane, offset_list, plan_rows }
import ./fake_weather { Weather, air_at, by_site }
import ./helpers {
  cells, column, command, heading_of, plan_command, table_of, warnings, with_list, with_sites,
  write_plan,
}

with scenarios, Peers = Weather {}

test "an offset warms its own site's air, and no other's" {
  with_sites([mill_lane; 3], () => {
    plain = run_command(command)
    write_file("sites.csv", offset_list(["8", "", "0"]))
    run = run_command(command)
    expect run.exit_code == 0
    expect heading_of(run, "A") == "A: 114% of 40 MVA, limited by 2027-03-01 18:00, offset +8.0"
    expect column(run, "A", "Ambient") == cells(48, "38.0")
    expect column(run, "A", "Load")[..6] == ["148%", "132%", "123%", "119%", "116%", "115%"]
    for name in ["B", "C"] {
      expect heading_of(run, name).starts_with("{name}: 119% of 40 MVA")
      expect heading_of(run, name) == heading_of(plain, name)
      expect table_of(run, name) == table_of(plain, name)
    }

    expect run.stdout.count("offset") == 1
  })
}

test "an offset is added to an observation too" with Peers = Weather { observed: 33.5 } {
  with_list(offset_list(["8"]), () => {
    rows = table_of(run_command(command), "A")
    expect rows[1].starts_with("2027-03-01 09:00     41.5  observed  148%")
    expect rows[2].starts_with("2027-03-01 10:00     38.0  forecast  131%")
  })
}

test "an offset changes no request" with Peers = Weather { observed: 33.5 } {
  with_list(offset_list([""]), () => {
    expect run_command(command).exit_code == 0
    write_file("sites.csv", offset_list(["8"]))
    expect run_command(command).exit_code == 0
    expect Peers.requests is [plain, warmed] and plain.query == warmed.query
  })
}

test "an ambient is shown with no stray digits"
    with Peers = Weather { forecasts: by_site([air_at(30.1)]) } {
  with_list(offset_list(["2.2"]), () => {
    run = run_command(command)
    expect column(run, "A", "Ambient") == cells(48, "32.3")
    expect heading_of(run, "A").ends_with(":00, offset +2.2")
  })
}

test "a sum over 70 is used as it is, and an offset fills no gap"
    with Peers = Weather {
      forecasts: by_site([air_at(45.0), air_at(30.0, 3) + [none] + air_at(30.0, 44)]),
    } {
  with_list(offset_list(["30", "8"]), () => {
    run = run_command(command)
    expect column(run, "A", "Ambient") == cells(48, "75.0")
    expect column(run, "A", "Load") == ["139%", "115%", "86%"] + cells(45, "73%")
    expect run.exit_code == 1 and warnings(run) == """
      1 rated, 1 incomplete, 0 not fetched

      Incomplete
      B  1 hour missing: 2027-03-01 12:00

      """
  })
}

test "an offset can make a site too hot" {
  fragile = Cells { oil_limit: "45", start_oil: "40" }
  with_sites([Cells { ..fragile, offset: "8" }, fragile], () => {
    run = run_command(command)
    expect run.exit_code == 1 and warnings(run) == """
      2 rated, 0 incomplete, 0 not fetched, 1 too hot

      Too hot
      A  with no load, oil passes 45.0 in hour 2027-03-01 11:00

      """
  })
}

test "an offset can take a plan over" {
  with_list(offset_list(["8", ""]), () => {
    write_plan(plan_rows("A", 17, ["52.8", "52.8"]) + plan_rows("B", 17, ["52.8", "52.8"]))
    run = run_command(plan_command)
    expect run.exit_code == 1 and warnings(run) == """
      2 rated, 0 incomplete, 0 not fetched
      Plans: 1 over, 0 unchecked, 1 fit

      Plans
      A  passes hot spot in hour 2027-03-01 18:00, fits if capped at 131% (52.400 MVA)
      B  fits, least spare 5% (2.000 MVA) from 2027-03-01 15:00

      """
  })
}

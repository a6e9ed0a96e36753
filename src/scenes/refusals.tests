// Runs that can't start, because of an option, the list, the plan or the server's address.
import server/scenarios { Peers, run_command, write_file }
import /src/main { on_machine }
import /src/samples { Cells, list_of, mill_lane, offset_list, plan_header, plan_rows, site_list }
import ./fake_weather { Weather }
import ./helpers { command, expect_refusal, plan_command, with_list, with_sites, write_plan }

with scenarios, Peers = Weather {}

// Runs `scene` with WEATHER_URL not set, and again with a value that isn't an address.
fn without_server(scene: fn()) {
  variables: [Str] = [each("XDG_STATE_HOME=state", "WEATHER_URL=nowhere")]
  on_machine(variables, scene: scene)
}

test "a mistake in the input is refused before any request" {
  with_list(site_list(1), () => {
    write_file("bad.csv", list_of([Cells { rating_mva: "-40" }]))
    (arguments, mistake) = each(
      ("bad.csv --limit 5", "rating_mva"),
      ("absent.csv --limit 5", "absent.csv"),
      ("sites.csv", "--limit"),
      ("sites.csv --limit 0", "--limit"),
      ("sites.csv --limit 5 --window 0s", "--window"),
    )
    expect_refusal(run_command(arguments), mistake)
  })
}

test "an option that's given twice is refused by name, before any request" {
  (arguments, option) = each(
    ("--limit 5 --plan north.csv --plan south.csv", "--plan"),
    ("--plan north.csv --limit 5 --plan=north.csv", "--plan"),
    ("--limit 1 --limit 100", "--limit"),
    ("--limit 5 --limit=5", "--limit"),
    ("--limit 5 --window 1m --window 1m", "--window"),
    ("--limit 5 --timeout 10s --timeout 1s", "--timeout"),
    ("--limit 5 --attempts 4 --attempts 4", "--attempts"),
    ("--limit 5 --max-back-off 1m --max-back-off 1h", "--max-back-off"),
    ("--limit 5 --plan north.csv --spare-hours 4 --spare-hours 1", "--spare-hours"),
  )
  with_list(site_list(1), () => {
    write_file("north.csv", plan_header + plan_rows("Site 0", 9, ["58", "58", "58"]))
    write_file("south.csv", plan_header + plan_rows("Site 0"))
    expect_refusal(run_command("sites.csv {arguments}"), "{option} was given twice")
  })
}

test "the server's address is required" {
  without_server(() => {
    write_file("sites.csv", site_list(1))
    expect_refusal(run_command(command), "WEATHER_URL")
  })
}

test "a bad list is reported ahead of a bad plan, and both ahead of the server's address" {
  without_server(() => {
    write_plan("Site 0,2027-03-01T09:00:00Z,high\n")
    expect_refusal(run_command(plan_command), "sites.csv")
    write_file("sites.csv", list_of([Cells { rating_mva: "-40" }]))
    expect_refusal(run_command(plan_command), "rating_mva")
    write_file("sites.csv", offset_list(["8"]))
    expect_refusal(run_command(plan_command), "load_mva")
  })
}

test "a list's mistakes are reported with no server" {
  (list, mistake) = each(
    (list_of([]), "it lists no sites"),
    (list_of([mill_lane]) + "B,51.45,-3.16,25\n", "line 3"),
    (
      list_of([Cells { name: "Mill Lane" }, Cells { name: "Mill\u{a0}Lane" }]),
      "more than one site is named",
    ),
  )
  without_server(() => {
    write_file("sites.csv", list)
    expect_refusal(run_command(command), mistake)
  })
}

test "a plan's mistakes are reported with no server, unless the list has one" {
  (site, rows, mistake) = each(
    (mill_lane, "", "it has no rows"),
    (mill_lane, "A,2027-03-01T09:00:00,28\n", "must be a time with a zone"),
    (mill_lane, "a,2027-03-01T09:00:00Z,28\n", "not in the list of sites"),
    (Cells { oil_minutes: "29" }, "A,2027-03-01T09:00:00Z,high\n", "oil_minutes"),
  )
  without_server(() => {
    write_file("sites.csv", list_of([site]))
    write_plan(rows)
    expect_refusal(run_command(plan_command), mistake)
  })
}

test "a list's offsets can be checked with no server" {
  (list, mistake) = each(
    (offset_list(["8", "warm"]), "ambient_offset_c"),
    (offset_list(["30", "30.1"]), "line 3"),
    (offset_list(["8.25"]), "ambient_offset_c"),
    (offset_list(["-0.1"]), "use 0 for air that's cooler"),
    (offset_list(["30", "", "0", "2.2"]), "WEATHER_URL"),
  )
  without_server(() => {
    write_file("sites.csv", list)
    expect_refusal(run_command(command), mistake)
  })
}

test "a slip in the offset's heading is refused before any request" {
  (headings, cells, slip) = each(
    (" ambient_offset_c", " 8", `" ambient_offset_c"`),
    ("Ambient_Offset_C", "8", "Ambient_Offset_C"),
    ("ambient_offset", "8", "not ambient_offset"),
    ("note,ambient_ofset", "walled yard,8", "ambient_ofset"),
    ("OFFSET", "8", "OFFSET"),
  )
  with_list(offset_list([cells], headings), () => {
    run = run_command(command)
    expect_refusal(run, slip)
    expect run.stderr.replace(slip, "").contains("ambient_offset_c")
  })
}

test "an unknown column is ignored unless it may be a slip for a missing offset's" {
  (headings, cells) =
    each(("utc_offset,ambient_offset_c", "1,8"), ("note", "ambient offset not surveyed"))
  without_server(() => {
    write_file("sites.csv", offset_list([cells], headings))
    expect_refusal(run_command(command), "WEATHER_URL")
  })
}

test "a name that an edited list has lost is reported with no server" {
  without_server(() => {
    write_file("sites.csv", site_list(1))
    write_plan(plan_rows("A"))
    expect_refusal(run_command(plan_command), "not in the list of sites\noverload: WEATHER_URL")
  })
}

test "a run that can't start gives no warning" {
  with_sites([Cells { start_oil: "118" }], () => {
    (arguments, mistake) = each(
      ("sites.csv", "--limit"),
      ("sites.csv --limit 0", "--limit"),
      ("sites.csv --limit 5 --window 0s", "--window"),
      ("--limit 5", "SITES"),
    )
    run = run_command(arguments)
    expect_refusal(run, mistake)
    expect not run.stderr.contains("oil starts")
  })
}

// There's no server's address here, and neither file.
test "a wrong option for plans is refused before anything else is looked at" {
  (arguments, mistake) = each(
    ("--plan plan.csv --spare-hours 0", "--spare-hours"),
    ("--plan plan.csv --spare-hours 49", "--spare-hours"),
    ("--spare-hours 4", "--plan"),
    ("--plan", "--plan"),
  )
  on_machine(scene: () => {
    expect_refusal(run_command("{command} {arguments}"), mistake)
  })
}

test "a bad row in the plan is refused by its line, before any request" {
  row = each("2027-03-01T10:00:00Z,-1", "2027-03-01T10:00:00Z,high", "2027-03-01 10:00,28")
  with_list(site_list(1), () => {
    write_plan("Site 0,2027-03-01T09:00:00Z,28\nSite 0,{row}\n")
    run = run_command(plan_command)
    expect_refusal(run, "line 3")
    expect run.stderr.starts_with("overload: the plan: ")
  })
}

test "a plan that's unreadable or has no rows is refused before any request" {
  with_list(site_list(1), () => {
    write_plan("")
    (file, mistake) = each(("plan.csv", "it has no rows"), ("absent.csv", "absent.csv"))
    expect_refusal(run_command("{command} --plan {file}"), mistake)
  })
}

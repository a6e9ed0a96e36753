import ./samples { first_hour, plan_header, plan_rows, some_sites }

const good_row = "A,2027-03-01T09:00:00Z,28\n"

fn refusal(text: Str) -> Text {
  _ = parse(text) catch e { return "{e}" }
  "accepted"
}

fn only_row(line: Str) -> Row {
  [row] = parse(plan_header + line) else panic("there is one row")
  row
}

test "a load is rounded up to five places, however many it has" {
  (text, expected) = each(
    ("35.2", "35.20000"),
    ("35.200000000000000000000000000000", "35.20000"),
    ("35.200000000000000000000000000001", "35.20001"),
    ("19999.999999999999999999999999999", "20000.00000"),
    ("0000000000000000000000000020000.", "20000.00000"),
    (" +.5 ", "0.50000"),
    ("-0.0", "0.00000"),
    ("5.55E-17", "0.00001"),
    ("0.0352e3", "35.20000"),
    ("2e+4", "20000.00000"),
  )
  expect only_row("A,2027-03-01T09:00:00Z,{text}").load_mva?.text() == expected
}

test "a load with no more than five places is read as the library reads it" (characters: List<u8>) {
  var text = ""
  for at in characters.first_items(6) { text.push("0125.e-+"[at % 8]) }
  if FineMva.read(text) is some(exact) { expect read_away_from_zero(text) == exact }
  if read_away_from_zero(text) is not none { expect text.to_float() is not none }
}

test "a bad load is refused by its line and column" {
  load = each(
    "-1",
    "-0.0000000001",
    "20000.0000000001",
    "99999999999999999999",
    "92233720368547.758071",
    "1e999",
    "1e9223372036854775807",
    "high",
    "NaN",
    "inf",
    " ",
    ".",
    "-+0",
    "1.2.3",
    "1.00000x",
    "1e",
  )
  expect refusal(plan_header + good_row + "A,1999-01-01T00:00:00Z,{load}\n")
    == "load_mva: must be a number from 0 to 20,000, on line 3"
}

test "a time needs its zone, even beside an empty load" {
  bad = each("2027-03-01 10:00", "2027-03-01T10:00:00", "2027-03-01 10:00:00 UTC", "")
  message = refusal(plan_header + good_row + "A,{bad},{each("28", "")}\n")
  expect message.starts_with("time: ") and message.contains("line 3")
}

test "a blank name, a short row and an open quote are refused by their line" {
  row = each(" ,2027-03-01T09:00:00Z,28", "A,2027-03-01T09:00:00Z", "\"A,2027-03-01T09:00:00Z,28")
  expect refusal(plan_header + good_row + row).contains("line 3")
}

test "a file needs its columns and a row, but the row needs no load" {
  expect refusal(plan_header + each("", "\n", ",,\n")) == "it has no rows"
  expect refusal("") != "accepted"
  expect refusal("name,time,load\n" + good_row).contains("load_mva")
  expect only_row("A,2027-03-01T09:00:00Z,").load_mva is none
}

// ## Each site's hours

fn plans_of(rows: Str, site_count: Size = 1) -> Plans {
  Plans.new(parse(plan_header + rows), some_sites(site_count), first_hour)
}

test "the highest row wins in an hour that has one at its start, and other hours' are ignored" {
  others = """
    Site 0,2027-03-01T08:59:59.9999999Z,500
    Site 0,2027-03-01T09:59:59.9999999Z,30
    Site 0,2027-03-01T11:30:00+01:00,32
    Site 0,2027-03-01T11:00:00Z,10
    Site 0,2027-03-01T12:00:00Z,
    Site 0,2027-03-03T08:59:59Z,20000
    Site 0,2027-03-03T09:00:00Z,30000e-1
    Site 0,9999-12-31T23:59:59Z,500

    """
  rows = each(plan_rows("Site 0") + others, others + plan_rows("Site 0"))
  expected: List<Percent> = [75, 80] + List.filled(45, 70) + [50_000]
  expect plans_of(rows).by_site == [:complete(expected)]
}

test "a load of 0 fills its hour, and an empty one doesn't" {
  rows =
    plan_rows("Site 0", hours: 46) + "Site 0,2027-03-03T07:00:00Z,0\nSite 0,2027-03-03T08:00:00Z,\n"
  expect plans_of(rows).by_site == [:incomplete([first_hour + 47h])]
}

test "the highest of the last loads in the hour before counts, unless one is at the very start" {
  (rows, first) = each(
    (["08:00:00Z,48"], 120),
    (["07:59:59.999999Z,48"], 70),
    (["08:59:59.999999Z,48"], 120),
    (["08:40:00Z,32", "08:30:00Z,48"], 80),
    (["08:30:00Z,32", "09:30:00+01:00,48", "08:30:00Z,40"], 120),
    (["08:30:00Z,48", "08:40:00Z,", "09:00:00Z,"], 120),
    (["08:30:00Z,48", "09:00:00.000001Z,0"], 120),
    (["08:30:00Z,48", "09:00:00Z,0"], 70),
  )
  half_past = plan_rows("Site 0", past: 30m)
  plans = plans_of(half_past + rows.map(row => "Site 0,2027-03-01T{row}\n").join(""))
  expected: List<Percent> = [first] + List.filled(47, 70)
  expect plans.by_site == [:complete(expected)]
}

// The times are quarter hours from two hours before the first, so that rows often share one.
type Quarter = Int where -8 <= it < 12
type WholeMva = Int where 0 <= it <= 60
data DrawnRow { quarter: Quarter, mva: WholeMva? }

// Walks through the quarter hours with the load that's on, and shares no code with `plan_of`.
fn slow_plan(rows: [DrawnRow]) -> Plan {
  var on = 0, highest: List<Percent> = [0, 0, 0], is_filled = [false; 3]
  for quarter in -4..12 {
    given = rows.filter(row => row.quarter == quarter).filter_map(row => row.mva).max()
    if given is some(mva) { on = mva }
    if quarter < 0 { continue }
    highest[quarter / 4] = max(highest[quarter / 4], (100 * on).ceil_div(40))
    if given is not none { is_filled[quarter / 4] = true }
  }

  missing = [0, 1, 2].filter(hour => not is_filled[hour]).map(hour => first_hour + 1h * hour)
  if missing.is_empty() { :complete(highest + List.filled(45, 70)) } else { :incomplete(missing) }
}

test "an hour has the highest load that's on in it, and is missing with none of its own" (
  rows: [DrawnRow; 12],
) {
  var text = plan_rows("Site 0").lines()[3..].join("\n")
  for row in rows {
    load = if row.mva is some(mva) { "{mva}" } else { "" }
    text.add("\nSite 0,{time.format(first_hour + 15m * row.quarter)},{load}")
  }

  expect plans_of(text).by_site == [slow_plan(rows)]
}

test "a name whose rows are all ignored has a plan with every hour missing" {
  plans = plans_of("Site 1,2020-01-01T00:00:00Z,28\nOther,2027-03-01T09:00:00Z,\n", 2)
  expect plans.by_site == [none, :incomplete(List.filled_by(48, at => first_hour + 1h * at))]
  expect plans.unknown_names == ["Other"]
}

test "names match as in the list, and an unknown one is given once, as it's first spelled" {
  names = ["Zed ", "SITE 0", "Site\u{a0}0", "Zed", " Site 0\u{200e}", "Ash"]
  plans = plans_of(names.map(name => plan_rows(name, hours: 47)).join("") + plan_rows("Site 0 "))
  expect plans.by_site == [:complete(List.filled(48, 70))]
  expect plans.unknown_names == ["Zed ", "SITE 0", "Ash"]
}

type RatingUnits = Int where 1 <= it <= 10_000_000
type WholePercent = Int where 0 <= it <= 199

test "a whole percent of a rating stays as it is, and the least bit more rounds up" (
  units: RatingUnits,
  percent: WholePercent,
) {
  site = Site { ..some_sites(1)[0], rating_mva: sites.Mva.units(units) }
  exact = FineMva.units(units * percent).text()
  for (text, expected) in [(exact, percent), ("{exact}000000000000000000001", percent + 1)] {
    load = PlannedLoad.read(text) else panic("it's in range")
    expect percent_of(site, load.mva) == expected
  }
}

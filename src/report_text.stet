// Lays out the report that the planners read. This is only tested.
part of report

const unknown_name_text = "not in the list of sites"

// Returns each name whose plan can't be checked whatever is fetched, with the reason.
pub fn plan_mistakes(sites: [Site], planned: Plans) -> List<(Text, Text)> {
  var mistakes = List<(Text, Text)>()
  for at, plan in planned.by_site {
    if plan is some(:incomplete(missing)) { mistakes.push((sites[at].name, missing_text(missing))) }
  }

  for name in planned.unknown_names { mistakes.push((name, unknown_name_text)) }
  mistakes
}

// The lines of the section on plans, by verdict.
data PlanLines { over: List<List<Text>>, unchecked: List<List<Text>>, fit: List<List<Text>> }

fn Report.plan_lines(self) -> PlanLines {
  var lines = PlanLines { over: [], unchecked: [], fit: [] }
  for entry in @entries {
    site = entry.site
    verdict = entry.verdict else continue
    match verdict {
      :judged(_, :over(passed, cap)) =>
        lines.over.push([site.name, over_text(site, passed, cap, @first_hour)])
      :judged(_, :fits(spares)) => lines.fit.push([site.name, fit_text(site, spares, @first_hour)])
      :incomplete(missing) => lines.unchecked.push([site.name, missing_text(missing)])
      :no_table => lines.unchecked.push([site.name, "no table"])
    }
  }

  for name in @unknown_names { lines.unchecked.push([name, unknown_name_text]) }
  lines
}

// What needs attention comes first, then a line for each site, and then the tables.
pub fn Report.text(self) -> Text {
  var too_hot = List<List<Text>>(), unfetched = List<List<Text>>(), incomplete = List<List<Text>>()
  var summary = List<List<Text>>(), tables = ""
  for entry in @entries {
    site = entry.site
    if entry.overheating is some(overheating) {
      too_hot.push([site.name, overheating_text(site, overheating, @first_hour)])
    }

    match entry.outcome {
      :not_fetched(reason) => unfetched.push([site.name, reason])
      :incomplete(missing) => incomplete.push([site.name, missing_text(missing)])
      :rated(rows) => {
        limiting = thermal.limiting_hour(rows.map(row => row.allowance))
        row = rows[limiting]
        summary.push([site.name, hour_text(row.start)] + allowance_cells(site, row.allowance))
        tables.add(site_table(site, rows, limiting, entry.verdict))
      }
    }
  }

  PlanLines { over, unchecked, fit } = @plan_lines()
  verdicts = over + unchecked + fit

  var text = "Allowable load for the {ambient.hour_count} hours from {hour_text(@first_hour)} UTC\n"
  text.add("{summary.size} rated, {incomplete.size} incomplete, {unfetched.size} not fetched")
  text.add(if too_hot.is_empty() { "\n" } else { ", {too_hot.size} too hot\n" })
  if not verdicts.is_empty() {
    text.add("Plans: {over.size} over, {unchecked.size} unchecked, {fit.size} fit\n")
  }

  if @stop is some(stop) { text.add("Stopped early: {stop_text(stop)}\n") }
  if not too_hot.is_empty() { text.add(section("Too hot", too_hot, [])) }
  if not unfetched.is_empty() { text.add(section("Not fetched", unfetched, [])) }
  if not incomplete.is_empty() { text.add(section("Incomplete", incomplete, [])) }
  if not verdicts.is_empty() { text.add(section("Plans", verdicts, [])) }
  if not summary.is_empty() {
    headings: List<Text> = ["Site", "Limiting hour", "Load", "Overload", "MVA", "Limit"]
    text.add(section("Allowance for all hours", [headings] + summary, [
      :left,
      :left,
      :right,
      :right,
      :right,
    ]))
  }

  text + tables
}

fn section(title: Str, rows: [List<Text>], alignments: [unicode.Align]) -> Text {
  "\n{title}\n{unicode.format_table(rows, alignments)}"
}

fn site_table(site: Site, rows: [Row], limiting: Size, verdict: Verdict?) -> Text {
  var lines: List<List<Text>> = [["Hour", "Ambient", "Source", "Load", "Overload", "MVA", "Limit"]]
  for row in rows {
    lines.push(
      [hour_text(row.start), celsius_text(row.celsius), "{row.source}"]
        + allowance_cells(site, row.allowance)
    )
  }

  var alignments: List<unicode.Align> = [:left, :right, :left, :right, :right, :right]
  if verdict is some(:judged(loads, judgment)) {
    // These go before the last column, which is the limit.
    for at, cells in plan_columns(loads, judgment) {
      edit line = lines[at]
      for cell in cells { line.insert(line.size - 1, cell) }
    }

    alignments.extend([:right, :right])
  }

  lines[limiting + 1].push("<- limiting hour")

  name = printf.replace_control_chars(site.name)
  lowest = rows[limiting]
  title =
    "{name}: {lowest.allowance.load}% of {site.rating_mva.text().without_trailing_zeros()} MVA"
  offset = if site.offset() == 0 { "" } else { ", offset +{site.offset()}" }
  section("{title}, limited by {hour_text(lowest.start)}{offset}", lines, alignments)
}

// Returns the headings, and then the cells of each hour.
fn plan_columns(loads: [Percent], judgment: Judgment) -> List<List<Text>> {
  var lines: List<List<Text>> = [["Plan", "Spare"]]
  for hour, load in loads {
    spare: Load? = if judgment is :fits(spares) { spares.get(hour) } else { none }
    lines.push(["{load}%", if spare is some(percent) { "{percent}%" } else { "-" }])
  }

  lines
}

fn allowance_cells(site: Site, allowance: Allowance) -> List<Text> {
  load = allowance.load
  overload = if load > 100 { "+{load - 100}%" } else { "none" }
  ["{load}%", overload, site.mva_at(load).text(), allowance.limit.label]
}

fn hour_text(start: Moment) -> Text {
  "{time.date(start)} {time.time_of_day(start).hour.zero_pad(2)}:00"
}

// This never rounds, so an ambient can't appear to be below its forecast, or hot oil at its
// ceiling.
fn celsius_text(celsius: Celsius) -> Text {
  short = celsius.to_fixed(1)
  if short.to_float() is some(shown) and shown == celsius { short } else { "{celsius}" }
}

fn overheating_text(site: Site, overheating: Overheating, first_hour: Moment) -> Text {
  ceiling = celsius_text(site.transformer().oil_ceiling())
  match overheating {
    :at_start => "oil starts at {celsius_text(site.start_oil_c)}, over {ceiling}"
    :with_no_load(hour) =>
      "with no load, oil passes {ceiling} in hour {hour_text(first_hour + 1h * hour)}"
  }
}

fn load_text(site: Site, load: Load) -> Text { "{load}% ({site.mva_at(load)} MVA)" }

fn over_text(site: Site, passed: thermal.PassedLimit, cap: Load?, first_hour: Moment) -> Text {
  remedy = if cap is some(load) {
    "fits if capped at {load_text(site, load)}"
  } else {
    "and no cap is enough"
  }

  "passes {passed.limit.label} in hour {hour_text(first_hour + 1h * passed.hour)}, {remedy}"
}

// The earliest hour wins a tie.
fn fit_text(site: Site, spares: [Load], first_hour: Moment) -> Text {
  least = spares.find_min_by(spare => spare) else panic("the first hour has a spare")
  "fits, least spare {load_text(site, spares[least])} from {hour_text(first_hour + 1h * least)}"
}

// Hours that follow each other are shown as one range.
fn missing_text(missing: [Moment]) -> Text {
  var ranges = List<Text>()
  for first in missing {
    if missing.has(first - 1h) { continue }
    var last = first
    while missing.has(last + 1h) { last += 1h }
    ranges.push(
      if last == first { hour_text(first) } else { "{hour_text(first)} to {hour_text(last)}" }
    )
  }

  "{missing.size.with_noun("hour", "hours")} missing: {ranges.join(", ")}"
}

fn stop_text(stop: weather.Stop) -> Text {
  match stop {
    :long_back_off(wait) =>
      "the server asked for no requests for {wait}, which is over --max-back-off"
    :interrupted => "the run was interrupted"
  }
}

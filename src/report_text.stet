// Lays out the report that the planners read. This is only tested.
part of report

// What needs attention comes first, then a line for each site, and then the tables.
pub fn Report.text(self) -> Text {
  sections = @sections()
  var text = "Allowable load for the {ambient.hour_count} hours from {hour_text(@first_hour)} UTC\n"
  text.add(sections.counts())
  if @stop is some(stop) { text.add("Stopped early: {stop_text(stop)}\n") }
  text.add(sections.text())
  for entry in @entries {
    if entry.outcome is :rated(rows) { text.add(site_table(entry.site, rows, entry.verdict)) }
  }

  text
}

const unknown_name_text = "not in the list of sites"

// Returns each name whose plan can't be checked whatever is fetched, with the reason.
pub fn plan_mistakes(sites: [Site], planned: Plans) -> List<(Text, Text)> {
  var mistakes = List<(Text, Text)>()
  for at, plan in planned.by_site {
    if plan is some(:incomplete(missing)) { mistakes.push((sites[at].name, missing_text(missing))) }
  }

  for name in planned.unknown_names { mistakes.push((name, unknown_name_text)) }
  mistakes
}

// ## The sections above the tables

// The cells of one line.
type Line = List<Text>

// Each of these lines begins with a name. The last three lists make up the section on plans.
data Sections {
  too_hot: List<Line> = [],
  not_fetched: List<Line> = [],
  incomplete: List<Line> = [],
  rated: List<Line> = [],
  over: List<Line> = [],
  unchecked: List<Line> = [],
  fit: List<Line> = [],
}

fn Report.sections(self) -> Sections {
  var sections = Sections {}
  for entry in @entries {
    sections.add_site(entry, @first_hour)
    if entry.verdict is some(verdict) { sections.add_plan(entry.site, verdict, @first_hour) }
  }

  for name in @unknown_names { sections.unchecked.push([name, unknown_name_text]) }
  sections
}

fn Sections.add_site(edit self, entry: Entry, first_hour: Moment) {
  site = entry.site
  if entry.overheating is some(overheating) {
    @too_hot.push([site.name, overheating_text(site, overheating, first_hour)])
  }

  match entry.outcome {
    :not_fetched(reason) => @not_fetched.push([site.name, reason])
    :incomplete(missing) => @incomplete.push([site.name, missing_text(missing)])
    :rated(rows) => @rated.push(summary_line(site, rows[limiting_row(rows)]))
  }
}

fn Sections.add_plan(edit self, site: Site, verdict: Verdict, first_hour: Moment) {
  match verdict {
    :judged(_, :over(passed, cap)) =>
      @over.push([site.name, over_text(site, passed, cap, first_hour)])
    :judged(_, :fits(spares)) => @fit.push([site.name, fit_text(site, spares, first_hour)])
    :incomplete(missing) => @unchecked.push([site.name, missing_text(missing)])
    :no_table => @unchecked.push([site.name, "no table"])
  }
}

fn Sections.counts(self) -> Text {
  var text = "{@rated.size} rated, {@incomplete.size} incomplete, {@not_fetched.size} not fetched"
  text.add(if @too_hot.is_empty() { "\n" } else { ", {@too_hot.size} too hot\n" })
  if @over.size + @unchecked.size + @fit.size > 0 {
    text.add("Plans: {@over.size} over, {@unchecked.size} unchecked, {@fit.size} fit\n")
  }

  text
}

fn Sections.text(self) -> Text {
  section("Too hot", @too_hot)
    + section("Not fetched", @not_fetched)
    + section("Incomplete", @incomplete)
    + section("Plans", @over + @unchecked + @fit)
    + summary(@rated)
}

// A section with no lines is left out.
fn section(title: Str, lines: [Line], alignments: [unicode.Align] = []) -> Text {
  if lines.is_empty() { "" } else { "\n{title}\n{unicode.format_table(lines, alignments)}" }
}

fn summary(lines: List<Line>) -> Text {
  if lines.is_empty() { return "" }

  headings: Line = ["Site", "Limiting hour", "Load", "Overload", "MVA", "Limit"]
  section("Allowance for all hours", [headings] + lines, [:left, :left, :right, :right, :right])
}

fn summary_line(site: Site, lowest: Row) -> Line {
  Allowance { load, limit } = lowest.allowance
  [site.name, hour_text(lowest.start)] + load_cells(site, load) + [limit.label]
}

// ## A site's table

fn limiting_row(rows: [Row]) -> Size { thermal.limiting_hour(rows.map(row => row.allowance)) }

fn site_table(site: Site, rows: [Row], verdict: Verdict?) -> Text {
  var headings: Line = ["Hour", "Ambient", "Source", "Load", "Overload", "MVA"]
  var alignments: List<unicode.Align> = [:left, :right, :left, :right, :right, :right]
  if verdict is some(:judged(_, _)) {
    headings.append(["Plan", "Spare"])
    alignments.append([:right, :right])
  }

  headings.push("Limit")

  limiting = limiting_row(rows)
  var lines: List<Line> = [headings]
  for hour, row in rows {
    var line: Line = [hour_text(row.start), celsius_text(row.celsius), "{row.source}"]
    line.append(load_cells(site, row.allowance.load))
    if verdict is some(:judged(loads, judgment)) { line.append(plan_cells(loads, judgment, hour)) }
    line.push(row.allowance.limit.label)
    if hour == limiting { line.push("<- limiting hour") }
    lines.push(line)
  }

  section(table_title(site, rows[limiting]), lines, alignments)
}

fn table_title(site: Site, lowest: Row) -> Text {
  name = printf.replace_control_chars(site.name)
  rating = site.rating_mva.text().without_trailing_zeros()
  offset = if site.offset() == 0 { "" } else { ", offset +{site.offset()}" }
  "{name}: {lowest.allowance.load}% of {rating} MVA, limited by {hour_text(lowest.start)}{offset}"
}

fn load_cells(site: Site, load: Load) -> Line {
  overload = if load > 100 { "+{load - 100}%" } else { "none" }
  ["{load}%", overload, site.mva_at(load).text()]
}

fn plan_cells(loads: [Percent], judgment: Judgment, hour: Size) -> Line {
  spare: Load? = if judgment is :fits(spares) { spares.get(hour) } else { none }
  ["{loads[hour]}%", if spare is some(percent) { "{percent}%" } else { "-" }]
}

// ## Phrases

fn hour_text(start: Moment) -> Text {
  "{time.date(start)} {time.time_of_day(start).hour.zero_pad(2)}:00"
}

// This never rounds, so an ambient can't appear to be below its forecast, or hot oil at its
// ceiling.
fn celsius_text(celsius: Celsius) -> Text {
  short = celsius.to_fixed(1)
  if short.to_float() is some(shown) and shown == celsius { short } else { "{celsius}" }
}

fn overheating_text(site: Site, overheating: Overheating, first_hour: Moment) -> Text {
  ceiling = celsius_text(site.transformer().oil_ceiling())
  match overheating {
    :at_start => "oil starts at {celsius_text(site.start_oil_c)}, over {ceiling}"
    :with_no_load(hour) =>
      "with no load, oil passes {ceiling} in hour {hour_text(first_hour + 1h * hour)}"
  }
}

fn load_text(site: Site, load: Load) -> Text { "{load}% ({site.mva_at(load)} MVA)" }

fn over_text(site: Site, passed: thermal.PassedLimit, cap: Load?, first_hour: Moment) -> Text {
  remedy = if cap is some(load) {
    "fits if capped at {load_text(site, load)}"
  } else {
    "and no cap is enough"
  }

  "passes {passed.limit.label} in hour {hour_text(first_hour + 1h * passed.hour)}, {remedy}"
}

// The earliest hour wins a tie.
fn fit_text(site: Site, spares: [Load], first_hour: Moment) -> Text {
  least = spares.find_min_by(spare => spare) else panic("the first hour has a spare")
  "fits, least spare {load_text(site, spares[least])} from {hour_text(first_hour + 1h * least)}"
}

// Hours that follow each other are shown as one range.
fn missing_text(missing: [Moment]) -> Text {
  var ranges = List<Text>()
  for first in missing {
    if missing.has(first - 1h) { continue }
    var last = first
    while missing.has(last + 1h) { last += 1h }
    ranges.push(
      if last == first { hour_text(first) } else { "{hour_text(first)} to {hour_text(last)}" }
    )
  }

  "{missing.size.with_noun("hour", "hours")} missing: {ranges.join(", ")}"
}

fn stop_text(stop: weather.Stop) -> Text {
  match stop {
    :long_back_off(wait) =>
      "the server asked for no requests for {wait}, which is over --max-back-off"
    :interrupted => "the run was interrupted"
  }
}

// Works out each site's table, warning and verdict. report_text.stet lays them out.
part report_text, report_rules

import printf
import time
import unicode
import ./ambient { Hour, Offset, with_offset }
import ./plans { Plan, Plans }
import ./run_start { FirstHour }
import ./sites { Site }
import ./thermal {
  Allowance, Ambient, Celsius, Conditions, Judgment, Load, Minutes, Overheating, Percent,
}
import ./weather

// `celsius` is the site's ambient, which includes its offset.
data Row { start: Moment, celsius: Ambient, source: ambient.Source, allowance: Allowance }

type Outcome = rated(List<Row>) | incomplete(missing: List<Moment>) | not_fetched(reason: Text)
type Verdict = judged(loads: List<Percent>, Judgment) | incomplete(missing: List<Moment>) | no_table

// Only a site that has a plan has a verdict.
data Entry { site: Site, outcome: Outcome, overheating: Overheating?, verdict: Verdict? }

// `unknown_names` have a plan, but aren't in the list of sites.
pub type Report {
  first_hour: Moment,
  entries: List<Entry>,
  unknown_names: List<Text>,
  stop: weather.Stop?,
}

// What the fetch gave for a site's 48 hours.
type Air = complete(List<Hour>) | incomplete(missing: List<Moment>) | not_fetched(reason: Text)

fn air_of(answer: weather.Answer, first_hour: Moment) -> Air {
  // A site is incomplete if it lacks any of its own 48 hours.
  claim match answer {
    :readings(readings) => match readings.outlook(first_hour) {
      :complete(hours) => result is :complete(given) and identical(given, hours)
      :incomplete(missing) => result is :incomplete(listed) and listed == missing
    }
    else => result is :not_fetched(_)
  }

  match answer {
    :failed(reason) | :refused(reason) => :not_fetched(reason)
    :not_asked => :not_fetched("the run stopped before its turn")
    :readings(readings) => match readings.outlook(first_hour) {
      :incomplete(missing) => :incomplete(missing)
      :complete(hours) => :complete(hours)
    }
  }
}

fn rate(hours: [Hour], conditions: Conditions) -> List<Row> {
  require hours.size == conditions.ambients.size

  allowances = conditions.schedule()
  List.filled_by(hours.size, at => Row {
    start: hours[at].start,
    celsius: conditions.ambients[at],
    source: hours[at].source,
    allowance: allowances[at],
  })
}

fn verdict_of(plan: Plan, air: Air, conditions: Conditions, spare_hours: Size) -> Verdict {
  match (plan, air) {
    (:incomplete(missing), _) => :incomplete(missing)
    (:complete(loads), :complete(_)) => :judged(loads, conditions.judge(loads, spare_hours))
    (:complete(_), _) => :no_table
  }
}

fn Entry.new(
  site: Site,
  air: Air,
  plan: Plan?,
  first_minutes: Minutes,
  spare_hours: Size,
) -> Entry {
  claim identical(result.site, site)

  // A site only gets figures if it has all its hours, and then from those and its own offset.
  claim match air {
    :complete(hours) => result.outcome is :rated(rows) and shows_hours(rows, hours, site.offset())
    :incomplete(missing) => result.outcome is :incomplete(listed) and listed == missing
    :not_fetched(_) => result.outcome is :not_fetched(_)
  }

  // The loads, the warning and the verdict are for the very ambients that the rows show.
  claim if result.outcome is :rated(rows) {
    shown = site.conditions(first_minutes, rows.map(row => row.celsius))
    (every at, row in rows { row.allowance == shown.schedule()[at] })
      and result.overheating == shown.overheating()
      and if plan is some(:complete(loads)) {
        result.verdict == some(:judged(loads, shown.judge(loads, spare_hours)))
      }
  }

  // A site with no table is judged by its starting oil alone, and its plan isn't judged.
  claim if result.outcome is not :rated(_) {
    result.overheating == site.conditions(first_minutes, []).overheating()
      and if plan is some(:complete(_)) { result.verdict is some(:no_table) }
  }

  claim (result.overheating is some(:at_start))
    == (site.start_oil_c > site.oil_limit_c or site.start_oil_c > site.hot_spot_limit_c)

  // Every plan gets a verdict, and one with missing hours is never judged.
  claim (result.verdict is none) == (plan is none)
  claim if plan is some(:incomplete(missing)) {
    result.verdict is some(:incomplete(listed)) and listed == missing
  }

  ambients: List<Ambient> = if air is :complete(hours) {
    hours.map(hour => with_offset(hour.celsius, site.offset()))
  } else {
    []
  }

  conditions = site.conditions(first_minutes, ambients)
  outcome: Outcome = match air {
    :complete(hours) => :rated(rate(hours, conditions))
    :incomplete(missing) => :incomplete(missing)
    :not_fetched(reason) => :not_fetched(reason)
  }

  verdict = plan.map(given => verdict_of(given, air, conditions, spare_hours))
  Entry { site, outcome, overheating: conditions.overheating(), verdict }
}

spec fn shows_hours(rows: [Row], hours: [Hour], offset: Offset) -> Bool {
  rows.size == hours.size and every at, row in rows {
    row.start == hours[at].start
      and row.source == hours[at].source
      and identical(row.celsius, with_offset(hours[at].celsius, offset))
      and row.celsius >= hours[at].celsius
  }
}

pub fn Report.new(
  sites: [Site],
  fetched: weather.Fetched,
  first_hour: FirstHour,
  planned: Plans,
  spare_hours: Size,
) -> Report {
  require fetched.answers.size == sites.size, planned.by_site.size == sites.size
  claim result.unknown_names == planned.unknown_names

  // Every site has an entry, which is made from its own answer and its own plan.
  claim result.entries.size == sites.size
  claim every at, entry in result.entries {
    air = air_of(fetched.answers[at], first_hour.start)
    identical(
      entry,
      Entry.new(sites[at], air, planned.by_site[at], first_hour.minutes_left, spare_hours),
    )
  }

  entries = List.filled_by(sites.size, at => {
    air = air_of(fetched.answers[at], first_hour.start)
    Entry.new(sites[at], air, planned.by_site[at], first_hour.minutes_left, spare_hours)
  })

  Report {
    first_hour: first_hour.start,
    entries,
    unknown_names: planned.unknown_names,
    stop: fetched.stop,
  }
}

// The exit code is 0 only if this holds: every site has a table, none is too hot and every plan
// fits.
pub fn Report.is_all_well(self) -> Bool {
  @unknown_names.is_empty() and @entries.all(entry => {
    entry.outcome is :rated(_)
      and entry.overheating is none
      and (entry.verdict is none or entry.verdict is some(:judged(_, :fits(_))))
  })
}

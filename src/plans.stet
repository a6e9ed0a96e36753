// Reads the planned loads from a CSV file, and turns them into one load for each site and hour.
import csv
import time
import ./ambient { hour_count }
import ./sites { Name, Site, visible_name }
import ./thermal { Percent }

// A whole percent of a rating has at most five places. So a load that is rounded up to five rounds
// up to the same percent as all of its digits would.
type FineMva = Decimal(5)
type PlannedMva = FineMva where 0 <= it <= 20_000

data PlannedLoad { mva: PlannedMva }

PlannedLoad is Shown {
  fn text(self) -> Text { @mva.text() }
}

PlannedLoad is FromText {
  misfit = "must be a number from 0 to 20,000"

  fn read(text: Str) -> PlannedLoad? {
    PlannedLoad { mva: try PlannedMva.of(try read_away_from_zero(text.trim())) }
  }
}

// Reads a number as `FineMva.read` does, but rounds the digits that it would refuse.
fn read_away_from_zero(text: Str) -> FineMva? {
  lower = text.lower_ascii()
  (number, exponent_text) = lower.cut('e')
  exponent = try (exponent_text else "0").to_int()
  unsigned = number.strip_prefix("-") else number.trim_prefix("+")
  (whole, fraction) = unsigned.cut('.')
  digits = "{whole}{fraction else ""}"
  if digits.is_empty() or not digits.bytes.all(byte => byte.is_digit()) { return none }
  if not (-999 <= exponent <= 999) { return none }

  kept_size = max(whole.size + exponent + FineMva.places, 0)
  kept = digits.first_bytes(kept_size)
  has_more = digits.bytes[kept.size..].any(byte => byte != '0')
  rounded_down = try "0{kept.pad_end(kept_size, '0')}".to_int()
  units = try rounded_down.checked_add(if has_more { 1 } else { 0 })
  FineMva.units(if number.starts_with("-") { -units } else { units })
}

// The CSV library would read a Moment in more forms than the weather server's.
data PlannedTime { moment: Moment }

PlannedTime is Shown {
  fn text(self) -> Text { time.format(@moment) }
}

PlannedTime is FromText {
  misfit = "must be a time with a zone, such as 2027-03-01T09:00:00Z"

  fn read(text: Str) -> PlannedTime? { PlannedTime { moment: try time.parse(text) } }
}

pub type Row { name: Name, time: PlannedTime, load_mva: PlannedLoad? }
Row is csv.Csv

pub type NoRows {}

NoRows is Shown {
  fn text(self) -> LogLine { "it has no rows" }
}

pub fn parse(text: Str) -> List<Row> {
  rows = csv.decode<Row>(text, ',')
  if rows.is_empty() { fail NoRows {} }
  rows
}

// `incomplete` holds the start of each missing hour.
pub type Plan = complete(List<Percent>) | incomplete(List<Moment>)

// `by_site` follows the list of sites, with none for a site that has no rows. `unknown_names` are
// the file's other names, in its order.
pub data Plans { by_site: List<Plan?>, unknown_names: List<Text> }

// This rounds up, so that a plan is never judged lighter than it is.
fn percent_of(site: Site, mva: PlannedMva) -> Percent {
  claim site.rating_mva.units * (result - 1) < mva.units <= site.rating_mva.units * result

  // A percent of the rating has as many units as the rating, since a load has two more places.
  mva.units.ceil_div(site.rating_mva.units)
}

spec fn is_during(row: Row, start: Moment) -> Bool { 0s <= row.time.moment - start < 1h }

spec fn is_missing(rows: [Row], start: Moment) -> Bool {
  every row in rows { row.load_mva is none or not is_during(row, start) }
}

spec fn is_highest_load(rows: [Row], start: Moment, mva: PlannedMva) -> Bool {
  (any row in rows {
    is_during(row, start) and row.load_mva is some(load) and load.mva == mva
  })
    and every row in rows {
      if is_during(row, start) and row.load_mva is some(load) { load.mva <= mva }
    }
}

fn highest_load(rows: [Row], start: Moment) -> PlannedMva? {
  claim (result is none) == is_missing(rows, start)
  claim if result is some(mva) { is_highest_load(rows, start, mva) }

  var found: PlannedMva? = none
  for row in rows {
    if not (0s <= row.time.moment - start < 1h) { continue }
    load = row.load_mva else continue
    if found is some(so_far) and so_far >= load.mva { continue }
    found = load.mva
  }

  found
}

// A load is on from its row's time until the next load's.
spec fn is_on(rows: [Row], row: Row, moment: Moment) -> Bool {
  row.time.moment <= moment and every next in rows {
    next.load_mva is none or not (row.time.moment < next.time.moment <= moment)
  }
}

spec fn is_on_at_start(rows: [Row], row: Row, start: Moment) -> Bool {
  is_on(rows, row, start) and start - row.time.moment <= 1h
}

// Returns the load that's on as an hour begins: the one at its very start, or else the last in the
// hour before. The highest wins a tie.
fn opening_load(rows: [Row], start: Moment) -> PlannedMva? {
  claim every row in rows {
    if is_on_at_start(rows, row, start) and row.load_mva is some(load) {
      result is some(mva) and load.mva <= mva
    }
  }

  claim if result is some(mva) {
    any row in rows {
      is_on_at_start(rows, row, start) and row.load_mva is some(load) and load.mva == mva
    }
  }

  var found: PlannedMva? = none, found_age = 1h
  for at, row in rows {
    invariant 0s <= found_age <= 1h and (found is not none or found_age == 1h)
    invariant every done in rows[..at] {
      if 0s <= start - done.time.moment <= found_age and done.load_mva is some(load) {
        start - done.time.moment == found_age and found is some(mva) and load.mva <= mva
      }
    }

    invariant if found is some(mva) {
      any done in rows {
        start - done.time.moment == found_age and done.load_mva is some(load) and load.mva == mva
      }
    }

    age = start - row.time.moment
    if not (0s <= age <= found_age) { continue }
    load = row.load_mva else continue
    if age == found_age and found is some(so_far) and so_far >= load.mva { continue }
    (found, found_age) = (load.mva, age)
  }

  found
}

// The start of each missing hour among the first `count`, in order.
spec fn missing_hours(rows: [Row], first_hour: Moment, count: Int) -> [Moment] {
  range_list(0, count).map(at => first_hour + 1h * at).filter(start => is_missing(rows, start))
}

spec fn is_planned_load(site: Site, rows: [Row], start: Moment, percent: Percent) -> Bool {
  highest_load(rows, start) is some(own)
    and percent == percent_of(site, max(own, opening_load(rows, start) else own))
}

// `rows` are the site's own.
fn plan_of(site: Site, rows: [Row], first_hour: Moment) -> Plan {
  claim (result is :incomplete(_)) == any at in 0..48 { is_missing(rows, first_hour + 1h * at) }
  claim match result {
    :incomplete(listed) => listed == missing_hours(rows, first_hour, 48)
    :complete(percents) => percents.size == 48 and every at, percent in percents {
      is_planned_load(site, rows, first_hour + 1h * at, percent)
    }
  }

  var loads = List<Percent>(), missing = List<Moment>()
  for at in 0..hour_count {
    invariant missing == missing_hours(rows, first_hour, at)
    invariant if missing.is_empty() {
      loads.size == at and every done, percent in loads {
        is_planned_load(site, rows, first_hour + 1h * done, percent)
      }
    }

    start = first_hour + 1h * at
    if highest_load(rows, start) is some(own) {
      loads.push(percent_of(site, max(own, opening_load(rows, start) else own)))
    } else {
      missing.push(start)
    }
  }

  if missing.is_empty() { :complete(loads) } else { :incomplete(missing) }
}

// A complete plan is never judged lighter than a load that's on at any moment of an hour. That
// leaves out only a load from over an hour before the first.
pub proof fn load_counts_while_it_is_on(
  site: Site,
  rows: [Row],
  first_hour: Moment,
  hour: Size,
  moment: Moment,
  at: Size,
) {
  require hour < 48, 0s <= moment - (first_hour + 1h * hour) < 1h
  require at < rows.size, is_on(rows, rows[at], moment), first_hour - rows[at].time.moment <= 1h
  claim if plan_of(site, rows, first_hour) is :complete(percents)
      and rows[at].load_mva is some(load) {
    load.mva.units <= site.rating_mva.units * percents[hour]
  }
}

pub fn Plans.new(rows: [Row], site_list: [Site], first_hour: Moment) -> Plans {
  // A site's plan is made from all the rows with its name, and from no others.
  claim result.by_site.size == site_list.size
  claim every at, site in site_list {
    own = rows.filter(row => visible_name(row.name) == visible_name(site.name))
    if result.by_site[at] is some(plan) {
      not own.is_empty() and plan == plan_of(site, own, first_hour)
    } else {
      own.is_empty()
    }
  }

  // No name is passed over.
  claim every row in rows {
    (any site in site_list { visible_name(site.name) == visible_name(row.name) })
      or any name in result.unknown_names { visible_name(name) == visible_name(row.name) }
  }

  rows_by_name = rows.group_by(row => visible_name(row.name))
  by_site = site_list.map(site => {
    rows_by_name.get(visible_name(site.name)).map(own => plan_of(site, own, first_hour))
  })

  listed = Set.of(site_list.map(site => visible_name(site.name)))
  var unknown_names = List<Text>()
  for name, own in rows_by_name {
    invariant every done, _ in rows_by_name {
      _rest.has(done)
        or listed.has(done)
        or any given in unknown_names { visible_name(given) == done }
    }

    if not listed.has(name) { unknown_names.push(own[0].name) }
  }

  Plans { by_site, unknown_names }
}

// Reads the planned loads, which are a CSV file with a row for each site and time.
import csv
import time
import ./sites { Name }

// A whole percent of a rating has at most five places. So a load that is rounded up to five rounds
// up to the same percent as all of its digits would.
type FineMva = Decimal(5)
type PlannedMva = FineMva where 0 <= it <= 20_000

data PlannedLoad { mva: PlannedMva }

PlannedLoad is Shown {
  fn text(self) -> Text { @mva.text() }
}

PlannedLoad is FromText {
  misfit = "must be a number from 0 to 20,000"

  fn read(text: Str) -> PlannedLoad? {
    PlannedLoad { mva: try PlannedMva.of(try read_away_from_zero(text.trim())) }
  }
}

// Reads a number as `FineMva.read` does, but rounds the digits that it would refuse.
fn read_away_from_zero(text: Str) -> FineMva? {
  lower = text.lower_ascii()
  (number, exponent_text) = lower.cut('e')
  exponent = try (exponent_text else "0").to_int()
  unsigned = number.strip_prefix("-") else number.trim_prefix("+")
  (whole, fraction) = unsigned.cut('.')
  digits = "{whole}{fraction else ""}"
  if digits.is_empty() or not digits.bytes.all(byte => byte.is_digit()) { return none }
  if not (-999 <= exponent <= 999) { return none }

  kept_size = max(whole.size + exponent + FineMva.places, 0)
  kept = digits.first_bytes(kept_size)
  has_more = digits.bytes[kept.size..].any(byte => byte != '0')
  rounded_down = try "0{kept.pad_end(kept_size, '0')}".to_int()
  units = try rounded_down.checked_add(if has_more { 1 } else { 0 })
  FineMva.units(if number.starts_with("-") { -units } else { units })
}

// The CSV library would read a Moment in more forms than the weather server's.
data PlannedTime { moment: Moment }

PlannedTime is Shown {
  fn text(self) -> Text { time.format(@moment) }
}

PlannedTime is FromText {
  misfit = "must be a time with a zone, such as 2027-03-01T09:00:00Z"

  fn read(text: Str) -> PlannedTime? { PlannedTime { moment: try time.parse(text) } }
}

pub type Row { name: Name, time: PlannedTime, load_mva: PlannedLoad? }
Row is csv.Csv

pub type NoRows {}

NoRows is Shown {
  fn text(self) -> LogLine { "it has no rows" }
}

pub fn parse(text: Str) -> List<Row> {
  rows = csv.decode<Row>(text, ',')
  if rows.is_empty() { fail NoRows {} }
  rows
}

// Reads the list of substations, which is a CSV file with a row for each.
import csv
import unicode
import ./ambient { Offset }
import ./thermal { Ambient, Celsius, Conditions, LossRatio, Minutes, OilMinutes, Rise, Transformer }

pub type Mva = Decimal(3)
type Rating = Mva where 0 < it <= 10_000
pub type Name = Text where not it.is_blank(), "can't be blank"
type Latitude = F64 where -90.0 <= it <= 90.0
type Longitude = F64 where -180.0 <= it <= 180.0
type MaxLoad = Int where 1 <= it <= 200

pub data Site is csv.Csv {
  name: Name,
  latitude: Latitude,
  longitude: Longitude,
  rating_mva: Rating,
  oil_rise_c: Rise,
  winding_rise_c: Rise,
  loss_ratio: LossRatio,
  oil_minutes: OilMinutes,
  oil_limit_c: Celsius,
  hot_spot_limit_c: Celsius,
  max_load_percent: MaxLoad,
  start_oil_c: Celsius,
  ambient_offset_c: Offset?,
}

const offset_column = "ambient_offset_c"

pub type ListError = no_sites | repeated_name(Text) | misspelled_offset(headings: List<Text>)

ListError is Shown {
  fn text(self) -> LogLine {
    match self {
      :no_sites => "it lists no sites"
      :repeated_name(name) => "more than one site is named {name}"
      :misspelled_offset(headings) => {
        var message: LogLine = "the offset's heading has to be exactly {offset_column}"
        for at, heading in headings {
          message.add(if at == 0 { ", and not {heading}" } else { " or {heading}" })
        }

        message
      }
    }
  }
}

// Drops what a reader can't see: invisible marks, the kind of space, and how an accent was typed.
pub fn visible_name(name: Str) -> Text {
  visible = unicode.split_where(name, unicode.is_default_ignorable).join("")
  unicode.trim(unicode.nfkc(visible))
}

// The offset's column may be left out, and unknown ones are ignored. So a slip in its heading would
// drop every offset.
fn check_offset_heading(headings: [Text]) {
  if headings.has(offset_column) { return }

  slips = headings.filter(heading => {
    lower = heading.lower_ascii()
    lower.contains("ambient") or lower.contains("offset")
  })

  if not slips.is_empty() { fail ListError.misspelled_offset(slips) }
}

pub fn parse(text: Str) -> List<Site> {
  check_offset_heading(csv.named_reader(text, ',').names)
  sites = csv.decode<Site>(text, ',', csv.RecordOptions { allow_missing: [offset_column] })
  if sites.is_empty() { fail ListError.no_sites }

  // The report knows a site only by its name, so a planner could take one's table for the other's.
  var names = Set<Text>()
  for site in sites {
    if not names.add(visible_name(site.name)) { fail ListError.repeated_name(site.name) }
  }

  sites
}

pub fn Site.offset(self) -> Offset { @ambient_offset_c else 0 }

pub fn Site.transformer(self) -> Transformer {
  Transformer {
    oil_rise: @oil_rise_c,
    winding_rise: @winding_rise_c,
    loss_ratio: @loss_ratio,
    oil_lag: thermal.oil_lag(@oil_minutes),
    oil_limit: @oil_limit_c,
    hot_spot_limit: @hot_spot_limit_c,
    max_load: @max_load_percent,
  }
}

pub fn Site.conditions(self, first_minutes: Minutes, ambients: [Ambient]) -> Conditions {
  claim identical(result.transformer, @transformer()) and identical(result.start_oil, @start_oil_c)
  claim result.first_minutes == first_minutes and identical(result.ambients, ambients)

  Conditions { transformer: @transformer(), start_oil: @start_oil_c, first_minutes, ambients }
}

// This rounds down, so that it never allows more than the percentage does.
pub fn Site.mva_at(self, load: thermal.Load) -> Mva {
  claim result * 100 <= @rating_mva * load < (result + 0.001) * 100

  @rating_mva.mul_div(load, 100, :down) else panic("twice a rating fits")
}

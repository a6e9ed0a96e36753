// Inputs that the tests of several modules share.
import time
import ./sites { Site }

// ## Lists of sites

pub const header = "name,latitude,longitude,rating_mva,oil_rise_c,winding_rise_c,loss_ratio,"
  + "oil_minutes,oil_limit_c,hot_spot_limit_c,max_load_percent,start_oil_c"

// Mill Lane's row, with the cells that tests vary. They're text, so that they can be mistakes.
pub data Cells {
  name: Text? = none,  // the letter for its place in the list, from A on
  rating_mva: Text = "40",
  oil_minutes: Text = "180",
  oil_limit: Text = "110",
  hot_spot_limit: Text = "140",
  start_oil: Text = "60",
  offset: Text? = none,  // the list only has this column if some row does
}

pub const mill_lane = Cells {}

// Site n is at latitude n, which is how the fake weather server tells them apart.
pub fn list_of(rows: [Cells], offset_heading: Str = "ambient_offset_c") -> Text {
  has_offsets = rows.any(row => row.offset is not none)
  var text: Text = if has_offsets { "{header},{offset_heading}\n" } else { "{header}\n" }
  for n, row in rows {
    name = row.name else "ABCDE"[n..n + 1]
    text.add("{name},{n},-3.18,{row.rating_mva},55,25,4,{row.oil_minutes},")
    text.add("{row.oil_limit},{row.hot_spot_limit},150,{row.start_oil}")
    text.add(if has_offsets { ",{row.offset else ""}\n" } else { "\n" })
  }

  text
}

pub fn offset_list(offsets: [Str], heading: Str = "ambient_offset_c") -> Text {
  list_of(offsets.map(offset => Cells { offset }), heading)
}

// Lists Site 0, Site 1 and so on.
pub fn site_list(count: Size) -> Text {
  list_of(List.filled_by(count, n => Cells { name: "Site {n}" }))
}

pub fn some_sites(count: Size) -> List<Site> {
  sites.parse(site_list(count)) catch e { panic("the sample is valid") }
}

// ## Plans

pub const plan_header = "name,time,load_mva\n"

// The simulated clock starts in this hour too.
pub const first_hour = Moment.from_seconds(1_803_891_600)  // 2027-03-01 09:00

// A row of 28 MVA, which is 70% of Mill Lane, for each of the `hours` from 09:00. `loads` replace
// those from hour `first` of the day, and each row's time is `past` its hour.
pub fn plan_rows(
  name: Str,
  first: Int = 9,
  loads: [Str] = [],
  hours: Size = 48,
  past: Duration = 0s,
) -> Text {
  rows = List.filled_by(hours, at => {
    "{name},{time.format(first_hour + 1h * at + past)},{loads.get(9 + at - first) else "28"}\n"
  })

  rows.join("")
}

// Inputs that the tests of several modules share.
import ./sites { Site }

pub const header = "name,latitude,longitude,rating_mva,oil_rise_c,winding_rise_c,loss_ratio,"
  + "oil_minutes,oil_limit_c,hot_spot_limit_c,max_load_percent,start_oil_c\n"

pub const offset_header = header.replace("\n", ",ambient_offset_c\n")

// Lists sites from A on, with Mill Lane's ratings and these offsets. Site n is at latitude n.
pub fn offset_list(offsets: [Str]) -> Text {
  var text: Text = offset_header
  for n, offset in offsets {
    text.add("{["A", "B", "C", "D"][n]},{n},-3.18,40,55,25,4,180,110,140,150,60,{offset}\n")
  }

  text
}

// Site n is at latitude n, which is how a fake weather server tells them apart.
pub fn site_list(count: Int) -> Text {
  var text: Text = header
  for n in 0..count {
    text.add("Site {n},{n},-3.18,40,55,25,4,180,110,140,150,60\n")
  }

  text
}

pub fn some_sites(count: Int) -> List<Site> {
  sites.parse(site_list(count)) catch e { panic("the sample is valid") }
}

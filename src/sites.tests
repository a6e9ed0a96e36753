import ./samples { Cells, header, list_of, mill_lane, offset_list, site_list }

fn refusal(text: Str) -> Text {
  _ = parse(text) catch e { return "{e}" }
  "accepted"
}

test "each column reaches its place in the model" {
  [site] = parse(header + "\n\"Mill, North\",51.5,-0.12,0.315,52,26,6,150,105,120,130,61.5\n")
    else panic("there is one site")
  expect site.name == "Mill, North" and site.latitude == 51.5 and site.longitude == -0.12
  conditions = site.conditions(60, [])
  expect conditions.start_oil == 61.5
  expect conditions.transformer == Transformer {
    oil_rise: 52.0,
    winding_rise: 26.0,
    loss_ratio: 6.0,
    oil_lag: (-0.4).exp(),
    oil_limit: 105.0,
    hot_spot_limit: 120.0,
    max_load: 130,
  }

  expect site.mva_at(125) == 0.393  // 0.39375 is rounded down.
}

test "a bad cell is refused by its line and column" {
  message = refusal(list_of([mill_lane, Cells { oil_limit: each("", "hot", "NaN", "900") }]))
  expect message.contains("oil_limit_c") and message.contains("line 3")
}

test "a column can't be left out" {
  expect refusal(site_list(1).replace("start_oil_c", "note")).contains("start_oil_c")
}

test "an offset is 0 if its cell is empty, or there's no such column" {
  expect parse(each(offset_list([""]), site_list(1)))[0].offset() == 0
}

test "an offset is read by its value" {
  (cell, offset) = each(
    ("0", "0.0"),
    ("-0.0", "0.0"),
    ("0.1", "0.1"),
    ("+8", "8.0"),
    (" 8 ", "8.0"),
    ("8.00", "8.0"),
    ("30", "30.0"),
  )
  expect parse(offset_list([cell]))[0].offset().text() == offset
}

test "an offset that can't be used is refused by its line and column" {
  cell = each("warm", "NaN", " ", "8.25", "30.1", "1e30", "-0.1", "-0.01", "-8")
  message = refusal(offset_list(["30", cell]))
  expect message.contains("ambient_offset_c") and message.contains("line 3")
}

// A heading is made of a few of these, and each of its letters may be a capital.
table Piece  | text: Str {
  ambient    | "ambient"
  offset     | "offset"
  misspelled | "ofset"
  unit       | "c"
  underscore | "_"
  space      | " "
  no_break   | "\u{a0}"
}

type Pieces = List<Piece> where it.size <= 5
data Heading { pieces: Pieces, capitals: [Bool; 8], is_first: Bool }

fn Heading.spelled(self) -> Text {
  var text = ""
  for at, letter in @pieces.map(piece => piece.text).join("").char_list() {
    text.add(if @capitals[at % 8] { "{letter}".upper_ascii() } else { "{letter}" })
  }

  text
}

// Adds a column to a list of one site, before or after the others.
fn Heading.added_to(self, list: Str, cell: Str) -> Text {
  [headings, row] = list.lines() else panic("there is one site")
  if @is_first {
    "{@spelled()},{headings}\n{cell},{row}\n"
  } else {
    "{headings},{@spelled()}\n{row},{cell}\n"
  }
}

test "a heading that speaks of an ambient or an offset is refused unless it's exact" (
  heading: Heading,
) {
  if heading.spelled() == "ambient_offset_c" { return }

  list = heading.added_to(site_list(1), "8")
  if heading.pieces.has(:ambient) or heading.pieces.has(:offset) {
    expect refusal(list).contains(heading.spelled()) and refusal(list).contains("ambient_offset_c")
  } else {
    expect parse(list) == parse(site_list(1))
  }
}

test "beside the offset's own column, any other is ignored" (heading: Heading) {
  if heading.spelled() == "ambient_offset_c" { return }
  expect parse(heading.added_to(offset_list(["8"]), "3")) == parse(offset_list(["8"]))
}

test "each heading that may be the offset's is named" {
  list = offset_list(["1,8"], heading: "utc_offset, ambient_offset_c")
  expect refusal(list)
    == "the offset's heading has to be exactly ambient_offset_c, "
      + `and not utc_offset or " ambient_offset_c"`
}

fn named(names: [Str]) -> Text { list_of(names.map(name => Cells { name })) }

test "an empty list and a repeated name are refused" {
  expect refusal(list_of([])) == "it lists no sites"
  expect refusal(named(["Site 0", "Site 0"])) == `more than one site is named "Site 0"`
}

test "names that the report would print alike are refused" {
  (first, second) = each(
    ("Mill Lane", "Mill Lane\u{a0}"),
    ("Mill Lane", "Mill\u{a0}Lane"),
    ("Mill Lane", "Mill Lane\u{200e}"),
    ("Caf\u{e9}", "Cafe\u{301}"),
  )
  expect refusal(named([first, second])).starts_with("more than one site is named")
}

test "names that differ in case or by an accent are different" {
  expect refusal(named(["Site 0", each("SITE 0", "Sit\u{e9} 0")])) == "accepted"
}

const header = "name,time,load_mva\n"
const good_row = "A,2027-03-01T09:00:00Z,28\n"

fn refusal(text: Str) -> Text {
  _ = parse(text) catch e { return "{e}" }
  "accepted"
}

fn only_row(line: Str) -> Row {
  [row] = parse(header + line) else panic("there is one row")
  row
}

test "a load is rounded up to five places, however many it has" {
  (text, expected) = each(
    ("35.2", "35.20000"),
    ("35.200000000000000000000000000000", "35.20000"),
    ("35.200000000000000000000000000001", "35.20001"),
    ("19999.999999999999999999999999999", "20000.00000"),
    ("0000000000000000000000000020000.", "20000.00000"),
    (" +.5 ", "0.50000"),
    ("-0.0", "0.00000"),
    ("5.55E-17", "0.00001"),
    ("0.0352e3", "35.20000"),
    ("2e+4", "20000.00000"),
  )
  expect only_row("A,2027-03-01T09:00:00Z,{text}").load_mva?.text() == expected
}

test "a load with no more than five places is read as the library reads it" (characters: List<u8>) {
  var text = ""
  for at in characters.first_items(6) { text.push("0125.e-+"[at % 8]) }
  if FineMva.read(text) is some(exact) { expect read_away_from_zero(text) == exact }
  if read_away_from_zero(text) is not none { expect text.to_float() is not none }
}

test "a bad load is refused by its line and column" {
  load = each(
    "-1",
    "-0.0000000001",
    "20000.0000000001",
    "99999999999999999999",
    "92233720368547.758071",
    "1e999",
    "1e9223372036854775807",
    "high",
    "NaN",
    "inf",
    " ",
    ".",
    "-+0",
    "1.2.3",
    "1.00000x",
    "1e",
  )
  expect refusal(header + good_row + "A,1999-01-01T00:00:00Z,{load}\n")
    == "load_mva: must be a number from 0 to 20,000, on line 3"
}

test "a time needs its zone, even beside an empty load" {
  bad = each("2027-03-01 10:00", "2027-03-01T10:00:00", "2027-03-01 10:00:00 UTC", "")
  message = refusal(header + good_row + "A,{bad},{each("28", "")}\n")
  expect message.starts_with("time: ") and message.contains("line 3")
}

test "a blank name, a short row and an open quote are refused by their line" {
  row = each(" ,2027-03-01T09:00:00Z,28", "A,2027-03-01T09:00:00Z", "\"A,2027-03-01T09:00:00Z,28")
  expect refusal(header + good_row + row).contains("line 3")
}

test "a file needs its columns and a row, but the row needs no load" {
  expect refusal(header + each("", "\n", ",,\n")) == "it has no rows"
  expect refusal("") != "accepted"
  expect refusal("name,time,load\n" + good_row).contains("load_mva")
  expect only_row("A,2027-03-01T09:00:00Z,").load_mva is none
}

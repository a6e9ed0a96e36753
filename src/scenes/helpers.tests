// What the scenes share: ways to start a run, and to read its report.
import server/scenarios { CommandResult, Peers, peer_address, write_file }
import /src/main { on_machine }
import /src/samples { Cells, list_of, plan_header }
import ./fake_weather { Weather }

with scenarios, Peers = Weather {}

pub const command = "sites.csv --limit 5"

pub const plan_command = "sites.csv --limit 5 --plan plan.csv"

// Runs `scene` on a machine that has this sites.csv, and knows the server's address.
pub fn with_list(list: Str, scene: fn()) {
  variables: [Str] = ["WEATHER_URL={peer_address("weather")}", "XDG_STATE_HOME=state"]
  on_machine(variables, [("sites.csv", list)], scene)
}

pub fn with_sites(rows: [Cells], scene: fn()) { with_list(list_of(rows), scene) }

pub fn write_plan(rows: Str) { write_file("plan.csv", plan_header + rows) }

// The run named the mistake, and stopped before any request.
pub fn expect_refusal(run: CommandResult, mistake: Str) {
  expect run.exit_code == 2 and run.stdout == "" and run.stderr.contains(mistake)
  expect Peers.requests.is_empty()
}

// The report from its line of counts to the summary, or to its end if there are no tables.
pub fn warnings(run: CommandResult) -> Text {
  (_, some(rest)) = run.stdout.cut('\n') else panic("there is a title")
  rest.cut_text("\nAllowance for all hours\n").0
}

pub fn heading_of(run: CommandResult, name: Str) -> Text {
  run.stdout.lines().first_where(line => line.starts_with("{name}: ")) else panic("it has a table")
}

// A site's table, from its headings on.
pub fn table_of(run: CommandResult, name: Str) -> List<Text> {
  (_, some(rest)) = run.stdout.cut_text("\n\n{name}: ") else panic("it has a table")
  rest.lines()[1..50].map(line => "{line}")
}

pub fn column(run: CommandResult, name: Str, heading: Str) -> List<Text> {
  lines = table_of(run, name)
  position = lines[0].words().list().find(heading) else panic("it has that column")

  // An hour is two words.
  lines[1..].map(line => "{line.words().list()[position + 1]}")
}

pub fn cells(count: Size, text: Text) -> List<Text> { List.filled(count, text) }

// overload SITES.csv --limit N [--plan PLAN.csv]
//
// Fetches each substation's weather from the server at WEATHER_URL, and prints how far its
// transformer may be loaded in each of the next 48 hours, and whether its planned loads fit.
import cli
import client
import io
import rate_limit
import settings
import sockets
import system
import tasks
import ./plans { Plans }
import ./report { Report }
import ./run_start { FirstHour }
import ./sites
import ./turns
import ./weather

// Every request goes through the one function that waits for a turn.
claim never uses network except [weather.Server.send_in_turn]

// The fetch is given the waits that the last run left.
claim before weather.Server.fetch_all(owed: given) {
  any turns.begin returned turn { turn.owed == given }
}

// Each back-off is handed to the record for the next run, before any more requests or the report.
claim before weather.Server.send_in_turn { are_back_offs_recorded() }
claim before Report.new { are_back_offs_recorded() }

spec fn are_back_offs_recorded() -> Bool {
  after weather.requested_back_off returned wait {
    wait <= 0s or any turns.Turn.record_back_off(back_off: recorded) returned _ { recorded >= wait }
  }
}

// The report is made from what was fetched, for the same sites and hours.
claim before Report.new(sites: listed, fetched: used, first_hour: first) {
  any weather.Server.fetch_all(sites: asked, first_hour: from_hour) returned got {
    identical(asked, listed) and from_hour == first.start and identical(got, used)
  }
}

// The plans are for those sites and hours too.
claim before Report.new(sites: listed, first_hour: first, planned: used) {
  any Plans.new(site_list: matched, first_hour: from_hour) returned got {
    identical(matched, listed) and from_hour == first.start and got == used
  }
}

// The first hour comes from the run's first look at the clock, since a fetch can take hours.
claim before Report.new(first_hour: first) {
  Clock.now.calls.first() is some(call)
    and call.result is some(started)
    and first == FirstHour.at(started)
}

// Prints each substation's allowable load for the next 48 hours. Set WEATHER_URL to the server.
data Options {
  sites: cli.File,           // the substations and their ratings, as CSV
  limit: Count,              // the server allows N requests in any window
  window: Span = 1m,         // the length of that window
  timeout: Span = 10s,       // how long a request may take
  attempts: Count = 4,       // ask for a site at most N times
  max_back_off: Span = 15m,  // stop fetching if the server asks for a longer wait
  plan: cli.File?,           // check these planned loads, as CSV
  spare_hours: SpareHours?,  // a plan's spare lasts N hours, and not the usual 4
} where spare_hours is none or plan is not none, "--spare-hours needs --plan"

Options is cli.Cli { sites as "SITES" }

type SpareHours = Int where 1 <= it <= 48
const default_spare_hours = 4

// These are the ranges that the rate limiter accepts.
type Count = Int where 1 <= it <= 0x7fff_ffff
type Span = Duration where 0s < it <= 8760h, "must be over 0s, and at most a year"

// The ways that a run can fail. Each one holds the message for the user.
type Failure = cannot_start(Text) | output_lost(Text)

fn Options.terms(self) -> weather.Terms {
  weather.Terms {
    limit: rate_limit.WindowLimit { n: @limit, per: @window },
    timeout: @timeout,
    attempts: @attempts,
    max_back_off: @max_back_off,
  }
}

fn weather_server(terms: weather.Terms) -> weather.Server {
  url = settings.url("WEATHER_URL") else fail settings.invalid("WEATHER_URL", "it isn't set")
  weather.Server.new(url, terms)
}

// Cancels `work` at Ctrl-C or SIGTERM. It may take a timeout to stop, so further signals are
// ignored, or an impatient one would lose the report.
fn until_interrupted(work: fn() -> weather.Fetched) -> weather.Fetched {
  sockets.receive_signals([:int, :term], signals => tasks.cancel_when(work, () => {
    if signals.next() is not none { Log.line("stopping, once any request on its way has ended") }
  }))
}

fn fetch(
  server: weather.Server,
  site_list: [sites.Site],
  first_hour: Moment,
  cool_down: Duration,
) -> weather.Fetched {
  var turn = turns.begin(turns.state_folder(), cool_down) catch e {
    fail Failure.cannot_start("{e}")
  }

  owed = turn.owed
  wait = max(owed.back_off, owed.cool_down)
  if wait > 0s {
    Log.line("an earlier run has left a wait of {wait.round_up(1s)}")
  }

  // A fetch can take hours, so Ctrl-C still leads to a report of the sites that it has reached.
  fetched = with Http = client.new_pool(quiet: true) {
    until_interrupted(() => {
      server.fetch_all(site_list, first_hour, owed, back_off => turn.record_back_off(back_off))
    })
  }

  turn.end()
  fetched
}

fn read_plan(file: Path) -> List<plans.Row> {
  text = io.read_text(file) catch e { fail Failure.cannot_start("{e}") }
  plans.parse(text) catch e { fail Failure.cannot_start("the plan: {e}") }
}

fn run(options: Options) -> u8 {
  text = io.read_text(options.sites.path()) catch e { fail Failure.cannot_start("{e}") }
  site_list = sites.parse(text) catch e { fail Failure.cannot_start("the list of sites: {e}") }
  plan_rows: List<plans.Row> = if options.plan is some(file) { read_plan(file.path()) } else { [] }

  first_hour = FirstHour.at(Clock.now())
  planned = Plans.new(plan_rows, site_list, first_hour.start)

  // A fetch can take hours, so whoever runs it should have the chance to mend the plan first.
  for (name, reason) in report.plan_mistakes(site_list, planned) {
    Log.line("the plan for {name} can't be checked: {system.unquoted_line(reason)}")
  }

  // This comes after the files, so that they can be checked with no server.
  server = weather_server(options.terms()) catch e { fail Failure.cannot_start("{e}") }
  cool_down = options.window + options.timeout
  fetched = fetch(server, site_list, first_hour.start, cool_down)

  spare_hours = options.spare_hours else default_spare_hours
  outcome = Report.new(site_list, fetched, first_hour, planned, spare_hours)
  io.write_stdout(outcome.text()) catch e { fail Failure.output_lost("the report was lost: {e}") }

  if outcome.is_all_well() { 0 } else { 1 }
}

fn report_error(exit_code: u8, message: Str) -> u8 {
  io.report(exit_code, "overload: {system.unquoted_line(message)}")
}

fn main() -> u8 {
  options = cli.read<Options>("overload", reject_repeats: true) catch e { return cli.report(e) }
  run(options) catch failure {
    match failure {
      :cannot_start(message) => report_error(2, message)
      :output_lost(message) => report_error(3, message)
    }
  }
}

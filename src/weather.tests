// These tests script the weather server byte by byte, on a simulated network and clock.
import client
import fake_net
import test_peers { Step, with_peers }
import ./samples { some_sites }

with fake_net, Http = client.new_pool(quiet: true)

const first_hour = Moment.from_seconds(1_800_000_000)
const three_a_minute = Terms { limit: rate_limit.WindowLimit { n: 3, per: 1m }, timeout: 10s }

const one_reading =
  `{"forecast":[{"time":"2027-01-15T08:00:00Z","celsius":31.5}],"observations":[]}`

data Arrival { at_ms: Int, request: Text }
data Run { answers: List<Answer>, arrivals: List<Arrival> }

// The server leaves the connection open, which invites the client to reuse it.
fn reply(status: Int, headers: Str = "", body: Str = "", after_ms: Int = 20) -> List<Step> {
  head = "HTTP/1.1 {status} X\r\n{headers}content-length: {body.size}\r\n\r\n"
  [test_peers.send(after_ms, head + body)]
}

fn good_reply() -> List<Step> { reply(200, body: one_reading) }

// `script` is given the number of each request, from 0, and says how to respond to it.
fn fetch(
  site_count: Int,
  terms: Terms = three_a_minute,
  dials: List<fake_net.ConnectOutcome> = [],
  script: fn(Int) -> List<Step>,
) -> Run {
  server = Server.new("http://weather:80", terms)
  sites = some_sites(site_count)
  var arrivals = List<Arrival>()
  outcome = with_peers(
    100h,
    [test_peers.Server { port: 80, dials }],
    [],
    (event, received) => {
      request = test_peers.read_http_message(edit received) else return []
      arrivals.push(Arrival { at_ms: event.at_ms, request })
      script(arrivals.size - 1)
    },
    () => server.fetch_all(sites, first_hour) catch _ { panic("nothing cancels it") },
  )
  Run { answers: outcome.result else panic("the fetch didn't end"), arrivals }
}

// A request that arrives exactly a window after another counts as being in that window.
fn Run.most_in_any_window(self, window_ms: Int) -> Int {
  counts =
    @arrivals.map(first => @arrivals.count(other => 0 <= other.at_ms - first.at_ms <= window_ms))
  counts.max() else 0
}

fn Run.fetched_count(self) -> Int { @answers.count(answer => answer is :readings(_)) }

test "a site is asked for by its place and hours" {
  run = fetch(1, script: _ => good_reply())
  expect run.arrivals[0].request.starts_with(
    "GET /hourly?latitude=0&longitude=-3.5&from=2027-01-15T08%3A00%3A00.000Z&hours=48 HTTP/1.1"
  )
  forecast: List<ambient.Reading> = [ambient.Reading { time: first_hour, celsius: 31.5 }]
  expect run.answers == [:readings(Readings { forecast, observations: [] })]
}

test "requests use the whole limit, and no more" {
  run = fetch(10, script: _ => good_reply())
  expect run.fetched_count() == 10 and run.most_in_any_window(60_000) == 3
  expect run.arrivals[9].at_ms < 3 * 71_000
}

test "a request that is slow to arrive doesn't crowd the next window" {
  run = fetch(7, dials: [:delay(9_000), :delay(0)], script: _ => good_reply())
  expect run.arrivals[0].at_ms >= 9_000
  expect run.fetched_count() == 7 and run.most_in_any_window(60_000) == 3
}

test "a request that gets no reply isn't resent out of turn" {
  run = fetch(6, script: n => if n % 2 == 1 { [Step { action: :close }] } else { good_reply() })
  expect run.most_in_any_window(60_000) == 3
}

test "a reply that isn't readings is refused" {
  body = each("<html>", `{"forecast":[]}`, one_reading.replace("31.5", "-9999"))
  expect fetch(1, script: _ => reply(200, body: body)).answers is [:refused(reason)]
    and reason.starts_with("the reply can't be read")
}

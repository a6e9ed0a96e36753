// These tests script the weather server byte by byte, on a simulated network and clock.
import client
import fake_net
import test_peers { Step, with_peers }
import ./samples { some_sites }

with fake_net, Http = client.new_pool(quiet: true)

const first_hour = Moment.from_seconds(1_800_000_000)

const three_a_minute = Terms {
  limit: rate_limit.WindowLimit { n: 3, per: 1m },
  timeout: 10s,
  attempts: 4,
  max_back_off: 15m,
}

const one_reading =
  `{"forecast":[{"time":"2027-01-15T08:00:00Z","celsius":31.5}],"observations":[]}`

data Arrival { at_ms: Int, request: Text }
data Run { answers: List<Answer>, stop: Stop?, arrivals: List<Arrival> }

// The server leaves the connection open, which invites the client to reuse it.
fn reply(status: Int, headers: Str = "", body: Str = "", after_ms: Int = 20) -> List<Step> {
  head = "HTTP/1.1 {status} X\r\n{headers}content-length: {body.size}\r\n\r\n"
  [test_peers.send(after_ms, head + body)]
}

fn good_reply() -> List<Step> { reply(200, body: one_reading) }

// `script` is given the number of each request, from 0, and says how to respond to it.
fn fetch(
  site_count: Size,
  terms: Terms = three_a_minute,
  dials: List<fake_net.ConnectOutcome> = [],
  script: fn(Int) -> List<Step>,
) -> Run {
  server = Server.new("http://weather:80", terms)
  sites = some_sites(site_count)
  var arrivals = List<Arrival>()
  outcome = with_peers(
    100h,
    [test_peers.Server { port: 80, dials }],
    [],
    (event, received) => {
      request = test_peers.read_http_message(edit received) else return []
      arrivals.push(Arrival { at_ms: event.at_ms, request })
      script(arrivals.size - 1)
    },
    () => server.fetch_all(sites, first_hour, Owed {}, _ => {}),
  )
  fetched = outcome.result else panic("the fetch didn't end")
  Run { answers: fetched.answers, stop: fetched.stop, arrivals }
}

// A request that arrives exactly a window after another counts as being in that window.
fn Run.most_in_any_window(self, window_ms: Int) -> Int {
  counts =
    @arrivals.map(first => @arrivals.count(other => 0 <= other.at_ms - first.at_ms <= window_ms))
  counts.max() else 0
}

fn Run.fetched_count(self) -> Int { @answers.count(answer => answer is :readings(_)) }

test "a site is asked for by its place and hours" {
  run = fetch(1, script: _ => good_reply())
  expect run.arrivals[0].request.starts_with(
    "GET /hourly?latitude=0&longitude=-3.18&from=2027-01-15T08%3A00%3A00.000Z HTTP/1.1"
  )
  forecast: List<ambient.Reading> = [ambient.Reading { time: first_hour, celsius: 31.5 }]
  expect run.answers == [:readings(Readings { forecast, observations: [] })]
}

test "requests use the whole limit, and no more" {
  run = fetch(10, script: _ => good_reply())
  expect run.fetched_count() == 10 and run.most_in_any_window(60_000) == 3
  expect run.arrivals[9].at_ms < 3 * 71_000
}

test "a request that is slow to arrive doesn't crowd the next window" {
  run = fetch(7, dials: [:delay(9_000), :delay(0)], script: _ => good_reply())
  expect run.arrivals[0].at_ms >= 9_000
  expect run.fetched_count() == 7 and run.most_in_any_window(60_000) == 3
}

test "a request that gets no reply isn't resent out of turn" {
  run = fetch(6, script: n => if n % 2 == 1 { [Step { action: :close }] } else { good_reply() })
  expect run.most_in_any_window(60_000) == 3
}

test "a reply that isn't readings is refused" {
  body = each("<html>", `{"forecast":[]}`, one_reading.replace("31.5", "-9999"))
  expect fetch(1, script: _ => reply(200, body: body)).answers is [:refused(reason)]
    and reason.starts_with("the reply can't be read")
}

fn answers_to(body: Str) -> List<Answer> { fetch(1, script: _ => reply(200, body: body)).answers }

test "a reading is from -90 to 70, though an ambient may be hotter" {
  (celsius, is_read) = each(("-90.1", false), ("-90", true), ("70", true), ("70.1", false))
  expect (answers_to(one_reading.replace("31.5", celsius)) is [:readings(_)]) == is_read
}

// `fields` come after the time.
fn with_observation(fields: Str) -> Text {
  one_reading.replace("[]", `[{"time":"2027-01-15T08:00:00Z"` + fields + "}]")
}

test "an observation whose temperature is absent or in doubt isn't passed over" {
  fields = each(`,"temp":45`, "", `,"celsius":"45"`, `,"celsius":45,"celsius":20`)
  expect answers_to(with_observation(fields)) is [:refused(reason)]
    and reason.contains("observations[0]")
    and reason.contains("celsius")
}

test "a forecast whose temperature is absent isn't passed over" {
  expect answers_to(one_reading.replace("celsius", "temp")) is [:refused(reason)]
    and reason.contains("forecast[0]")
}

test "a null temperature is no reading, and other fields are ignored" {
  expect answers_to(with_observation(`,"celsius":null,"wind":3`)) is [:readings(readings)]
    and readings.observations == [ambient.Reading { time: first_hour, celsius: none }]
}

// ## Back-offs and retries

// Returns the time between the first request, which gets this response, and the second.
fn quiet_ms_after(response: List<Step>) -> Int {
  run = fetch(2, script: n => if n == 0 { response } else { good_reply() })
  expect run.fetched_count() == 2
  run.arrivals[1].at_ms - run.arrivals[0].at_ms
}

test "a back-off holds up every site, whatever the status" {
  response = reply(each(429, 503, 200), "retry-after: 200\r\n", one_reading)
  expect 200_020 <= quiet_ms_after(response) < 201_000
}

test "a busy reply that names no time gets a whole window" {
  response = reply(each(429, 503), each("", "retry-after: soon\r\n"))
  expect 60_020 <= quiet_ms_after(response) < 61_000
}

test "a back-off until a date is measured by the server's clock if that is behind ours" {
  headers = "date: Sat, 01 Jan 2000 00:00:00 GMT\r\nretry-after: Sat, 01 Jan 2000 00:05:00 GMT\r\n"
  expect 300_020 <= quiet_ms_after(reply(429, headers)) < 301_000
}

test "of several Retry-After values, on their own lines or joined, the longest is kept" {
  values = each(
    "1\r\nRetry-After: 300",
    "300\r\nretry-after: 1",
    "soon\r\nretry-after: 300",
    "1, 300",
    "1,300, 2",
    "Sat, 01 Jan 2000 00:05:00 GMT, 1",
    "Sat, 01 Jan 2000 00:00:01 GMT, Sat, 01 Jan 2000 00:05:00 GMT",
  )
  headers = "date: Sat, 01 Jan 2000 00:00:00 GMT\r\nretry-after: {values}\r\n"
  expect 300_020 <= quiet_ms_after(reply(each(429, 200), headers, one_reading)) < 301_000
}

test "a back-off until a date is measured by our clock if that is the earliest" {
  now = Moment.from_seconds(1_800_000_000)  // 2027-01-15 08:00
  headers = web.Headers.of([
    ("date", each("Fri, 15 Jan 2027 08:04:00 GMT", "today")),
    ("retry-after", "Fri, 15 Jan 2027 08:05:00 GMT"),
  ])
  throttled = Reply.of(:response(web.Response { status: 429, headers }))
  expect requested_back_off(throttled, now, 1m) == 5m
}

test "a back-off counts even if its body stalls or breaks off" {
  status = each(429, 500, 200)
  head =
    test_peers.send(20, "HTTP/1.1 {status} X\r\nretry-after: 200\r\ncontent-length: 99\r\n\r\nslow")
  response: List<Step> = if each(false, true) { [head] } else { [head, Step { action: :close }] }
  expect quiet_ms_after(response) >= 200_020
}

test "a reply whose headers are lost, or whose wait can't be read, gets a whole window" {
  bytes = each(
    "HTTP/1.1 429 X\r\nretry-after: 30\r\n",
    "HTTP/1.1 429 X\r\nretry-after: 30\r\ncontent-length: 0\r\ncontent-length: 5\r\n\r\n",
    "HTTP/1.1 302 X\r\nretry-after: 30\r\ncontent-length: 99\r\n\r\nslow",
    "HTTP/1.1 500 X\r\nretry-after: 30 seconds\r\ncontent-length: 0\r\n\r\n",
  )
  expect 60_020 <= quiet_ms_after([test_peers.send(20, bytes), Step { action: :close }]) < 61_000
}

type Status = Int where 200 <= it <= 599
type WithinWindow = Int where 1 <= it <= 60
type Flaw = no_flaw | two_lengths | bad_length | bad_chunks | too_many_headers | unit_on_wait

test "however a reply is garbled or cut off after its Retry-After, a short back-off is kept" (
  status: Status,
  seconds: WithinWindow,
  flaw: Flaw,
  cut_after: u8?,
) {
  unit = if flaw is :unit_on_wait { "s" } else { "" }
  rest: Text = match flaw {
    :no_flaw | :unit_on_wait => "content-length: 4\r\n\r\nslow"
    :two_lengths => "content-length: 4\r\ncontent-length: 5\r\n\r\nslow"
    :bad_length => "content-length: four\r\n\r\nslow"
    :bad_chunks => "transfer-encoding: chunked\r\n\r\nslow\r\n"
    :too_many_headers => "x: y\r\n".repeat(1100) + "\r\n"
  }

  sent = if cut_after is some(size) { rest.first_bytes(Int(size)) } else { rest[..] }
  bytes = "HTTP/1.1 {status} X\r\nretry-after: {seconds}{unit}\r\n{sent}"
  response: List<Step> = [test_peers.send(20, bytes), Step { action: :close }]
  run = fetch(2, script: n => if n == 0 { response } else { good_reply() })
  expect run.arrivals[1].at_ms >= run.arrivals[0].at_ms + 20 + 1000 * seconds
}

test "a failure that can't have asked for a back-off gets none" {
  expect quiet_ms_after(each(reply(500), [Step { action: :close }])) < 1_000
}

test "a body that comes in pieces is read whole, but only until the timeout" {
  gap_ms = each(3_000, 6_000)
  run = fetch(1, script: _ => [
    test_peers.send(20, "HTTP/1.1 200 X\r\ncontent-length: {one_reading.size}\r\n\r\n"),
    test_peers.send(gap_ms, one_reading[..20]),
    test_peers.send(gap_ms, one_reading[20..]),
  ])
  expect run.fetched_count() == if 2 * gap_ms < 10_000 { 1 } else { 0 }
}

test "a body that has no length and is cut short is asked for again" {
  run = fetch(1, script: n => [
    test_peers.send(20, "HTTP/1.1 200 X\r\n\r\n" + one_reading.first_bytes(20 + 100 * n)),
    Step { action: :close },
  ])
  expect run.arrivals.size == 2 and run.fetched_count() == 1
}

test "a back-off that is too long to wait for ends the fetch" {
  run = fetch(3, script: n => if n == 0 {
    good_reply()
  } else {
    reply(429, "retry-after: 200000\r\n")
  })

  expect run.arrivals.size == 2 and run.stop == :long_back_off(200_000s)
  expect run.answers is [:readings(_), :failed(_), :not_asked]
}

test "a failure is tried again after the other sites, and a refusal isn't" {
  run = fetch(2, script: n => reply(if n == 1 { 404 } else { 500 }))
  expect run.arrivals.map(arrival => arrival.request.contains("latitude=0"))
    == [true, false, true, true, true]
  expect run.answers == [
    :failed("the server answered with status 500"),
    :refused("the server answered with status 404"),
  ]
}

test "attempts that aren't needed cost nothing" {
  run = fetch(20, Terms { ..three_a_minute, attempts: Int.max_value() }, script: _ => good_reply())
  expect run.arrivals.size == 20
}

type Mood = good | slow | throttled(seconds: u8) | busy | broken | hangs_up | silent

fn Mood.response(self) -> List<Step> {
  match self {
    :good => good_reply()
    :slow => reply(200, body: one_reading, after_ms: 9_000)
    :throttled(seconds) => reply(429, "retry-after: {seconds}\r\n", after_ms: 500)
    :busy => reply(503)
    :broken => reply(500)
    :hangs_up => [Step { action: :close }]
    :silent => []
  }
}

type SmallLimit = Int where 1 <= it <= 4
type DialMs = Int where 0 <= it <= 12_000

test "whatever the server does, its limit and its back-offs are kept" (
  moods: [Mood; 12],
  dial_delays: [DialMs; 6],
  n: SmallLimit,
) {
  terms = Terms { ..three_a_minute, limit: rate_limit.WindowLimit { n, per: 1m } }
  dials = dial_delays.map(ms => fake_net.ConnectOutcome.delay(ms)) + [:delay(0)]
  run = fetch(5, terms, dials, at => moods[at % 12].response())
  expect run.most_in_any_window(60_000) <= n

  delays_of_arrivals = dial_delays.filter(ms => ms < 10_000)
  for at in 0..run.arrivals.size - 1 {
    :throttled(seconds) = moods[at % 12] else continue

    // No program can obey a reply that reaches it after it has hung up. On the simulated network,
    // sending the request and reading the reply take under 20 ms.
    if delays_of_arrivals.get(at) is some(delay) and delay + 20 + 500 >= 10_000 { continue }
    expect run.arrivals[at + 1].at_ms >= run.arrivals[at].at_ms + 500 + 1000 * Int(seconds)
  }
}

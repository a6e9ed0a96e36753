// Asks the weather server for each site's readings, as fast as its limit allows.
//
// Requests go out one at a time, so none is on its way when the server asks for a back-off. At a
// few requests a minute, sending them side by side would gain nothing.
import json
import rate_limit
import system
import tasks
import time
import web
import ./ambient { Readings }
import ./sites { Site }

shared port Pace = rate_limit.Limiter

// The server's limit, and how patient to be with it.
pub data Terms {
  limit: rate_limit.WindowLimit,
  timeout: Duration,
  attempts: Int,           // for each site
  max_back_off: Duration,  // a longer one ends the fetch
} where limit.n >= 1

// The waits that an earlier run has left: for a back-off, and for its requests to stop counting.
pub data Owed { back_off: Duration = 0s, cool_down: Duration = 0s }

pub type Server { api: web.Client, terms: Terms }

// Asking again may mend a site that `failed`, but not one that was `refused`.
pub type Answer = readings(Readings) | failed(Text) | refused(Text) | not_asked

fn Answer.is_final(self) -> Bool { self is :readings(_) | :refused(_) }

// Why a fetch ended with requests still to make.
pub type Stop = long_back_off(Duration) | interrupted

// `answers` has one for each site, in order.
pub data Fetched { answers: List<Answer>, stop: Stop? }

pub fn Server.new(url: Url, terms: Terms) -> Server {
  // The client would resend a request that's lost on a reused connection, without taking a turn.
  network = web.Network { reuse: :never }
  Server { api: web.Client { site: web.site(url), timeout: terms.timeout, network }, terms }
}

// `headers` are there even if the body then broke off, since they may ask for a back-off.
data Reply { outcome: web.SendResult, headers: web.Headers, has_lost_headers: Bool = false }

fn Reply.of(take outcome: web.SendResult) -> Reply {
  if outcome is :response(response) { return Reply { outcome, headers: response.headers } }

  // The server began a reply, but the client can't give us its headers.
  has_lost_headers = outcome.status() is not none or outcome is :lost(:bad_headers)
  Reply { outcome, headers: web.Headers {}, has_lost_headers }
}

fn Server.send_in_turn(self, site: Site, first_hour: Moment) -> Reply {
  claim before web.Client.open(_, _, _, _) { rate_limit.wait_for_turn returned _ }
  claim web.Client.open.calls.size <= 1
  claim never uses network except [web.Client.open, web.Call.next, web.Http.close]

  rate_limit.wait_for_turn(Pace)

  // Any reply may ask for a back-off, so only its timeout can end a request that's on its way.
  tasks.uncanceled(forever, () => @send(site, first_hour))
}

fn Server.send(self, site: Site, first_hour: Moment) -> Reply {
  // If a body breaks off, `send` drops the headers. `open` keeps those of a 2xx, and
  // `truncate_body` those of an error.
  var call = @api.open(
    "/hourly?latitude={site.latitude}&longitude={site.longitude}&from={time.format(first_hour)}",
    web.Request { truncate_body: true },
    time_limit: @terms.timeout,
  ) catch outcome {
    return Reply.of(outcome)
  }

  var body = List<u8>(), piece = List<u8>()
  loop {
    has_more = call.next(edit piece) catch outcome {
      return Reply { outcome, headers: call.response.headers }
    }

    if not has_more {
      return Reply.of(:response(web.Response { ..call.response, body }))
    }

    body.extend(piece)
  }
}

// Returns all that may be a value of this header. A reply can repeat it, and a proxy can join the
// lines with commas. A date has a comma of its own, so each part is also tried with the next.
fn header_values(headers: web.Headers, name: Str) -> List<Text> {
  var values = List<Text>()
  for line in headers.all(name) {
    parts = line.split(',').list()
    for at, piece in parts {
      values.push(piece.trim())
      if parts.get(at + 1) is some(next) { values.push("{piece},{next}".trim()) }
    }
  }

  values
}

// Reads one value of Retry-After. The library would read only a reply's first.
fn wait_of(value: Str, now: Moment) -> Duration? {
  alone = web.Response { status: 429, headers: web.Headers.of([("retry-after", value)]) }
  alone.retry_after(now, limit: forever)
}

// Returns each readable wait that a reply names.
fn named_waits(headers: web.Headers, now: Moment) -> List<Duration> {
  // Retry-After may be a date, and our clock may be ahead of the server's.
  server_times = header_values(headers, "date").filter_map(date => time.parse_http(date, now))
  earliest = min(now, server_times.min() else now)
  header_values(headers, "retry-after").filter_map(value => wait_of(value, earliest))
}

fn Reply.may_want_back_off(self) -> Bool {
  @outcome.status() is some(429 | 503) or @headers.has("retry-after") or @has_lost_headers
}

// Returns the wait that a reply asks for. If it may want one and names none, that's a whole window.
fn requested_back_off(reply: Reply, now: Moment, window: Duration) -> Duration {
  claim every wait in named_waits(reply.headers, now) { wait <= result }
  claim if named_waits(reply.headers, now).is_empty() {
    result == if reply.may_want_back_off() { window } else { 0s }
  } else {
    named_waits(reply.headers, now).has(result)
  }

  claim if named_waits(reply.headers, now).is_empty()
      and reply.outcome.status() is some(429 | 503) {
    result == window
  }

  named_waits(reply.headers, now).max() else if reply.may_want_back_off() { window } else { 0s }
}

fn answer_of(result: web.SendResult) -> Answer {
  :response(response) = result else return :failed(result.describe())
  if response.status != 200 {
    reason = "the server answered with status {response.status}"
    return if response.status is 408 | 429 | 500..=599 { :failed(reason) } else { :refused(reason) }
  }

  readings = json.decode<Readings>(response.body) catch e {
    reason = "the reply can't be read: {e}"
    return if response.maybe_truncated { :failed(reason) } else { :refused(reason) }
  }

  :readings(readings)
}

// A fetch can take hours, so whoever runs it should see what's wrong before the report comes.
fn log_progress(site: Site, answer: Answer, back_off: Duration) {
  if answer is :failed(reason) | :refused(reason) {
    Log.line("{site.name}: {system.unquoted_line(reason)}")
  }

  if back_off > 0s { Log.line("backing off for {back_off}") }
}

// The server counts a request when it arrives, which may be as late as its timeout.
fn Terms.limiter(self) -> rate_limit.Limiter {
  claim before rate_limit.Limiter.new(limit, margin) { limit == @limit and margin == @timeout }

  rate_limit.Limiter.new(@limit, margin: @timeout)
}

spec fn was_answered(site: Site, first_hour: Moment, answer: Answer) -> Bool {
  any Server.send_in_turn(_, asked, from_hour) returned reply {
    identical(asked, site)
      and from_hour == first_hour
      and identical(answer, answer_of(reply.outcome))
  }
}

spec fn was_paused_for(wait: Duration) -> Bool {
  any rate_limit.Limiter.pause(_, pause) returned _ { pause >= wait }
}

// Sites that failed are asked for again after all the others, which gives an outage time to pass.
pub fn Server.fetch_all(
  self,
  sites: [Site],
  first_hour: Moment,
  owed: Owed,
  on_back_off: fn(Duration),
) -> Fetched {
  claim result.answers.size == sites.size

  // A site's answer comes from a request for that site, whatever failed or was asked for again.
  claim every at, answer in result.answers {
    answer is :not_asked or was_answered(sites[at], first_hour, answer)
  }

  // A second limiter would start its count again.
  claim Terms.limiter.calls.size <= 1

  // Before any request, the limiter is paused for what an earlier run left, and for every back-off.
  claim before Server.send_in_turn(_, _, _) {
    was_paused_for(owed.back_off) and was_paused_for(owed.cool_down)
  }

  claim before Server.send_in_turn(_, _, _) {
    after Server.send_in_turn(_, _, _) returned reply {
      any requested_back_off(seen, _, window) returned wait {
        identical(seen, reply) and window == @terms.limit.per and was_paused_for(wait)
      }
    }
  }

  var answers = List.filled(sites.size, Answer.not_asked), back_off = owed.back_off

  with Pace = @terms.limiter() {
    Pace.pause(max(owed.back_off, owed.cool_down))
    for _ in 0..@terms.attempts {
      if answers.all(answer => answer.is_final()) { break }
      for at, site in sites {
        if answers[at].is_final() { continue }
        if back_off > @terms.max_back_off {
          return Fetched { answers, stop: :long_back_off(back_off) }
        }

        reply = @send_in_turn(site, first_hour) catch _ {
          return Fetched { answers, stop: :interrupted }
        }

        back_off = requested_back_off(reply, Clock.now(), @terms.limit.per)
        Pace.pause(back_off)
        if back_off > 0s { on_back_off(back_off) }
        answers[at] = answer_of(reply.outcome)
        log_progress(site, answers[at], back_off)
      }
    }
  }

  Fetched { answers, stop: none }
}

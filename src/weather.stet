// Asks the weather server for each site's readings, as fast as its limit allows.
//
// Requests go out one at a time, so none is on its way when the server asks for a back-off. At a
// few requests a minute, sending them side by side would gain nothing.
import json
import rate_limit
import time
import web
import ./ambient { Readings }
import ./sites { Site }

shared port Pace = rate_limit.Limiter

// The server's limit, and how patient to be with it.
pub data Terms { limit: rate_limit.WindowLimit, timeout: Duration } where limit.n >= 1

pub type Server { api: web.Client, terms: Terms }

// Asking again may mend a site that `failed`, but not one that was `refused`.
pub type Answer = readings(Readings) | failed(Text) | refused(Text)

pub fn Server.new(url: Url, terms: Terms) -> Server {
  // The client would resend a request that's lost on a reused connection, without taking a turn.
  network = web.Network { reuse: :never }
  Server { api: web.Client { site: web.site(url), timeout: terms.timeout, network }, terms }
}

fn Server.send_in_turn(self, site: Site, first_hour: Moment) -> web.SendResult {
  rate_limit.wait_for_turn(Pace)
  @api.send(
    "/hourly?latitude={site.latitude}&longitude={site.longitude}&from={time.format(first_hour)}&hours={ambient.hour_count}",
    web.Request {},
  )
}

fn answer_of(result: web.SendResult) -> Answer {
  :response(response) = result else return :failed(result.describe())
  if response.status != 200 {
    reason = "the server answered with status {response.status}"
    return if response.status is 408 | 429 | 500..=599 { :failed(reason) } else { :refused(reason) }
  }

  readings = json.decode<Readings>(response.body) catch e {
    reason = "the reply can't be read: {e}"
    return if response.maybe_truncated { :failed(reason) } else { :refused(reason) }
  }

  :readings(readings)
}

// Returns an answer for each site, in order.
pub fn Server.fetch_all(self, sites: [Site], first_hour: Moment) -> List<Answer> {
  // The server counts a request when it arrives, which may be as late as its timeout.
  with Pace = rate_limit.Limiter.new(@terms.limit, margin: @terms.timeout) {
    sites.map(site => answer_of(@send_in_turn(site, first_hour)))
  }
}

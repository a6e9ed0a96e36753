// The weather server for the tests that run the whole command.
import json
import time
import server/scenarios { FakeResponse, PeerRequest, Peers }
import /src/ambient { Reading, Readings, Reported }

// The temperatures from the first hour on. A place whose forecast is empty gets a 404.
pub type Forecast = List<Reported?>

pub fn air_at(celsius: Reported, hours: Size = 48) -> Forecast { List.filled(hours, celsius) }

pub data Place { latitude: Text, longitude: Text }

// This holds the server's two rules, and checks them at every request: no more than five in a
// minute, and none during a back-off. Requests are numbered from 1.
pub shared data Weather {
  forecasts: Map<Place, Forecast> = Map(),  // any other place has 30 degrees in every hour
  observed: Reported? = none,               // in the first hour, at every place
  back_offs: Map<Int, Duration> = Map(),    // the requests that get a 429, and their waits
  failures: List<Int> = [],                 // the requests that get a 500
  delay_ms: Int = 0,                        // before each reply
  requests: List<PeerRequest> = [],
  quiet_until: Moment = Moment.epoch(),
}

// Site n of a sample list gets the nth forecast.
pub fn by_site(forecasts: [Forecast]) -> Map<Place, Forecast> {
  var by_place = Map<Place, Forecast>()
  for n, forecast in forecasts {
    by_place[Place { latitude: "{n}", longitude: "-3.18" }] = forecast
  }

  by_place
}

pub Weather is Peers {
  fn respond(edit self, request: PeerRequest) -> FakeResponse {
    @requests.push(request)
    expect @requests.count(earlier => request.at - earlier.at <= 1m) <= 5
    expect request.at >= @quiet_until

    var response = @readings_for(request)
    if @failures.has(@requests.size) { response = FakeResponse { status: 500 } }
    if @back_offs.get(@requests.size) is some(back_off) {
      @quiet_until = request.at + back_off
      response = FakeResponse { status: 429, headers: [("retry-after", "{back_off.seconds()}")] }
    }

    FakeResponse { ..response, delay_ms: @delay_ms }
  }
}

fn parameter(request: PeerRequest, name: Str) -> Text {
  request.query.get(name) else panic("the request has no {name}")
}

fn Weather.readings_for(self, request: PeerRequest) -> FakeResponse {
  first_hour = time.parse(parameter(request, "from")) else panic("it's a time")
  place = Place {
    latitude: parameter(request, "latitude"),
    longitude: parameter(request, "longitude"),
  }

  hours = @forecasts.get(place) else air_at(30.0)
  if hours.is_empty() { return FakeResponse { status: 404 } }

  forecast =
    List.filled_by(hours.size, at => Reading { time: first_hour + 1h * at, celsius: hours[at] })
  var observations = List<Reading>()
  if @observed is some(celsius) {
    observations.push(Reading { time: first_hour + 20m, celsius })
  }

  FakeResponse { body: json.encode(Readings { forecast, observations }) }
}

// These tests run the real main against a fake weather server, on a simulated machine. Each begins
// on 2027-03-01 at 09:00 UTC.
import json
import tasks
import server/scenarios {
  CommandResult, FakeResponse, PeerRequest, Peers, peer_address, run_command, set_peer,
  set_peer_deadline, start_command, wait, write_file,
}
import ./ambient { Reading, Readings }
import ./samples { site_list }

with scenarios

// The fake holds the server's two rules, so every test here checks them at every request. It allows
// five requests a minute.
shared type Weather {
  arrivals: List<Moment> = [],
  quiet_until: Moment = Moment.epoch(),
  back_offs: Map<Int, Duration> = Map(),  // by the number of the request, from 1
}

Weather is Peers {
  fn respond(edit self, request: PeerRequest) -> FakeResponse {
    @arrivals.push(request.at)
    expect @arrivals.count(at => request.at - at <= 1m) <= 5
    expect request.at >= @quiet_until

    if @back_offs.get(@arrivals.size) is some(back_off) {
      @quiet_until = request.at + back_off
      return FakeResponse { status: 429, headers: [("retry-after", "{back_off.seconds()}")] }
    }

    first_hour = time.parse(request.query.get("from") else "")
      else return FakeResponse { status: 400 }
    match request.query.get("latitude") else "" {
      "20" => FakeResponse { status: 404 }
      "21" => readings_response(first_hour, 47)
      else => readings_response(first_hour, 48)
    }
  }
}

with Peers = Weather {}

fn readings_response(first_hour: Moment, hours: Size) -> FakeResponse {
  forecast = List.filled_by(hours, at => Reading { time: first_hour + 1h * at, celsius: 30.0 })
  observations: List<Reading> = [Reading { time: first_hour + 5m, celsius: 32.5 }]
  FakeResponse { body: json.encode(Readings { forecast, observations }) }
}

fn with_sites(count: Int, scene: fn()) {
  variables: [Str] = ["WEATHER_URL={peer_address("weather")}", "XDG_STATE_HOME=state"]
  scenarios.run(
    main,
    autostart: false,
    settings: variables,
    files: [("sites.csv", site_list(count))],
    scene,
  )
}

const command = "sites.csv --limit 5"

test "the tables begin with the hour that the run starts in" {
  with_sites(2, () => {
    wait(59m)
    run = run_command(command)
    expect run.exit_code == 0 and run.stderr == ""
    expect run.stdout.contains("\n2027-03-01 09:00     32.5  observed  150%")
    expect run.stdout.contains("\n2027-03-03 08:00     30.0  forecast  119%")
    expect run.stdout.count("<- limiting hour") == 2
  })
}

test "a throttled run rates what it can, and lists the rest"
    with Peers = Weather { back_offs: Map.of_pairs([(3, 5m)]) } {
  with_sites(23, () => {
    run = run_command(command)
    expect run.exit_code == 1 and Peers.arrivals.size == 24
    expect run.stdout.contains("21 rated, 1 incomplete, 1 not fetched\n")
    expect run.stdout.contains("Not fetched\nSite 20  the server answered with status 404\n")
    expect run.stdout.contains("Incomplete\nSite 21  1 hour missing: 2027-03-03 08:00\n")
    expect run.stdout.count("Site 21") == 1
    expect run.stderr.contains("backing off for 300s")
  })
}

test "when the server is down, every site is listed as not fetched" {
  with_sites(2, () => {
    set_peer("weather", :status(500))
    run = run_command(command)
    expect run.exit_code == 1 and run.stdout.contains("0 rated, 0 incomplete, 2 not fetched")
  })
}

test "an interrupted run reports the sites that it has reached" {
  with_sites(8, () => {
    process = start_command(command)
    wait(30s)
    process.signal(each(:int, :term))
    expect process.wait_for_exit(1s) == 1
    expect process.stdout().contains("5 rated, 0 incomplete, 3 not fetched\nStopped early")
    expect run_command(command).exit_code == 0
  })
}

test "a mistake in the input is refused before any request" {
  with_sites(1, () => {
    write_file("bad.csv", site_list(1).replace(",40,", ",-40,"))
    run = run_command(
      each(
        "bad.csv --limit 5",
        "absent.csv --limit 5",
        "sites.csv",
        "sites.csv --limit 0",
        "sites.csv --limit 5 --window 0s",
      )
    )
    expect run.exit_code == 2 and run.stdout == "" and Peers.arrivals.is_empty()
  })
}

test "the server's address is required" {
  scenarios.run(main, autostart: false, () => {
    run = run_command(command)
    expect run.exit_code == 2 and run.stderr.contains("WEATHER_URL")
  })
}

test "a report that can't be written is a failure" {
  with_sites(1, () => {
    process = start_command(command)
    process.close_output()
    expect process.wait_for_exit(1m) == 3
  })
}

// ## One run after another

test "a second run leaves room for the first one's requests" {
  with_sites(4, () => {
    expect run_command(command).exit_code == 0
    expect run_command(command).exit_code == 0
  })
}

test "a back-off outlasts a run that is killed"
    with Peers = Weather { back_offs: Map.of_pairs([(2, 10m)]) } {
  with_sites(4, () => {
    process = start_command(command)
    wait(5s)
    process.signal(:kill)
    expect process.wait_for_exit(1s) is not none
    expect run_command(command).exit_code == 0 and Peers.arrivals.size == 6
  })
}

test "a back-off that ended one run keeps the next from asking"
    with Peers = Weather { back_offs: Map.of_pairs([(2, each(1h, forever))]) } {
  with_sites(4, () => {
    expect run_command(command).stdout.contains("1 rated, 0 incomplete, 3 not fetched\nStopped")
    wait(30m)
    expect run_command(command).stdout.contains("0 rated, 0 incomplete, 4 not fetched\nStopped")
    expect Peers.arrivals.size == 2
  })
}

test "without XDG_STATE_HOME, runs allow for each other through the home folder" {
  variables: [Str] = ["WEATHER_URL={peer_address("weather")}", "HOME=home"]
  scenarios.run(
    main,
    autostart: false,
    settings: variables,
    files: [("sites.csv", site_list(4))],
    () => {
      expect run_command(command).exit_code == 0
      expect run_command(command).exit_code == 0
      expect scenarios.read_file("home/.local/state/overload/pace.json") is not none
    },
  )
}

test "of two runs at once, one is refused" {
  with_sites(7, () => {
    runs = tasks.map_index(2, _ => run_command(command))
    expect runs.map(run => run.exit_code).sorted() == [0, 2]
    expect runs.any(run => run.stderr.contains("another run"))
  })
}

test "a damaged record isn't taken for no record" {
  with_sites(1, () => {
    write_file("state/overload/pace.json", "\{")
    run = run_command(command)
    expect run.exit_code == 2 and run.stderr.contains("is damaged") and Peers.arrivals.is_empty()
  })
}

test "whatever fails in one run, the limit holds and the next run works" {
  with_sites(6, () => {
    set_peer_deadline("weather", 10s)
    _ = simulate(() => run_command(command))
    expect run_command(command).exit_code == 0
  })
}

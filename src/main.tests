// These tests, and those in scenes/, run the real main against a fake weather server, on a
// simulated machine. Each begins on 2027-03-01 at 09:00 UTC.
import server/scenarios { Peers, run_command, set_peer, start_command, wait }
import ./samples { site_list }
import ./scenes/fake_weather { Weather, air_at, by_site }
import ./scenes/helpers { command, with_list }

with scenarios, Peers = Weather {}

pub fn on_machine(variables: [Str] = [], files: [(Str, [u8])] = [], scene: fn()) {
  scenarios.run(main, autostart: false, settings: variables, files: files, scene)
}

test "the tables begin with the hour that the run starts in"
    with Peers = Weather { observed: 32.5 } {
  with_list(site_list(2), () => {
    wait(59m)
    run = run_command(command)
    expect run.exit_code == 0 and run.stderr == ""
    expect run.stdout.contains("\n2027-03-01 09:00     32.5  observed  150%")
    expect run.stdout.contains("\n2027-03-03 08:00     30.0  forecast  119%")
    expect run.stdout.count("<- limiting hour") == 2
  })
}

test "a throttled run rates what it can, and lists the rest"
    with Peers = Weather {
      forecasts: by_site(List.filled(20, air_at(30.0)) + [[], air_at(30.0, 47)]),
      back_offs: Map.of_pairs([(3, 5m)]),
    } {
  with_list(site_list(23), () => {
    run = run_command(command)
    expect run.exit_code == 1 and Peers.requests.size == 24
    expect run.stdout.contains("21 rated, 1 incomplete, 1 not fetched\n")
    expect run.stdout.contains("Not fetched\nSite 20  the server answered with status 404\n")
    expect run.stdout.contains("Incomplete\nSite 21  1 hour missing: 2027-03-03 08:00\n")
    expect run.stdout.count("Site 21") == 1
    expect run.stderr.contains("backing off for 300s")
  })
}

test "when the server is down, every site is listed as not fetched" {
  with_list(site_list(2), () => {
    set_peer("weather", :status(500))
    run = run_command(command)
    expect run.exit_code == 1 and run.stdout.contains("0 rated, 0 incomplete, 2 not fetched")
  })
}

test "an interrupted run reports the sites that it has reached" {
  with_list(site_list(8), () => {
    process = start_command(command)
    wait(30s)
    process.signal(each(:int, :term))
    expect process.wait_for_exit(1s) == 1
    expect process.stdout().contains("5 rated, 0 incomplete, 3 not fetched\nStopped early")
    expect run_command(command).exit_code == 0
  })
}

test "a second Ctrl-C doesn't lose the report, and a silent server holds it up for one timeout"
    with Peers = Weather { delay_ms: 3_600_000 } {
  with_list(site_list(2), () => {
    process = start_command(command)
    for _ in 0..2 {
      wait(1s)
      process.signal(:int)
    }

    expect process.wait_for_exit(9s) == 1 and Peers.requests.size == 1
    expect process.stdout().contains("0 rated, 0 incomplete, 2 not fetched\nStopped early")
  })
}

test "a report that can't be written is a failure" {
  with_list(site_list(1), () => {
    process = start_command(command)
    process.close_output()
    expect process.wait_for_exit(1m) == 3
  })
}

// One run after another, or beside it. The fake server checks its rules across all of them.
import tasks
import server/scenarios {
  Peers, peer_address, run_command, set_peer_deadline, start_command, wait, write_file,
}
import /src/main { on_machine }
import /src/samples { site_list }
import ./fake_weather { Weather }
import ./helpers { command, expect_refusal, with_list }

with scenarios, Peers = Weather {}

test "a second run leaves room for the first one's requests" {
  with_list(site_list(4), () => {
    expect run_command(command).exit_code == 0
    expect run_command(command).exit_code == 0
  })
}

test "a back-off outlasts a run that is killed"
    with Peers = Weather { back_offs: Map.of_pairs([(2, 10m)]) } {
  with_list(site_list(4), () => {
    process = start_command(command)
    wait(5s)
    process.signal(:kill)
    expect process.wait_for_exit(1s) is not none
    expect run_command(command).exit_code == 0 and Peers.requests.size == 6
  })
}

test "a back-off that is on its way at Ctrl-C is kept by the next run"
    with Peers = Weather { back_offs: Map.of_pairs([(1, 10m)]), delay_ms: 8_000 } {
  with_list(site_list(2), () => {
    process = start_command(command)
    wait(1s)
    process.signal(:int)
    expect process.wait_for_exit(10s) == 1
    expect run_command(command).exit_code == 0
  })
}

type ReplyMs = Int where 0 <= it <= 9_000
type SignalMs = Int where 100 <= it <= 30_000
type RequestNumber = Int where 1 <= it <= 3

test "whenever a run is interrupted, every reply is used, and every back-off is kept" (
  delay_ms: ReplyMs,
  signal_ms: SignalMs,
  throttled: RequestNumber,
  is_term: Bool,
) with Peers = Weather { back_offs: Map.of_pairs([(throttled, 10m)]), delay_ms } {
  with_list(site_list(3), () => {
    process = start_command(command)
    wait(1ms * signal_ms)
    process.signal(if is_term { :term } else { :int })
    expect process.wait_for_exit(10s) == 1

    rated = min(Peers.requests.size, throttled - 1)
    expect process.stdout()
      .contains("\n{rated} rated, 0 incomplete, {3 - rated} not fetched\nStopped early")
    expect run_command(command).exit_code == 0
  })
}

test "a back-off that ended one run keeps the next from asking"
    with Peers = Weather { back_offs: Map.of_pairs([(2, each(1h, forever))]) } {
  with_list(site_list(4), () => {
    expect run_command(command).stdout.contains("1 rated, 0 incomplete, 3 not fetched\nStopped")
    wait(30m)
    expect run_command(command).stdout.contains("0 rated, 0 incomplete, 4 not fetched\nStopped")
    expect Peers.requests.size == 2
  })
}

test "without XDG_STATE_HOME, runs allow for each other through the home folder" {
  variables: [Str] = ["WEATHER_URL={peer_address("weather")}", "HOME=home"]
  on_machine(variables, [("sites.csv", site_list(4))], () => {
    expect run_command(command).exit_code == 0
    expect run_command(command).exit_code == 0
    expect scenarios.read_file("home/.local/state/overload/pace.json") is not none
  })
}

test "of two runs at once, one is refused" {
  with_list(site_list(7), () => {
    runs = tasks.map_index(2, _ => run_command(command))
    expect runs.map(run => run.exit_code).sorted() == [0, 2]
    expect runs.any(run => run.stderr.contains("another run"))
  })
}

test "a damaged record isn't taken for no record" {
  with_list(site_list(1), () => {
    write_file("state/overload/pace.json", "\{")
    expect_refusal(run_command(command), "is damaged")
  })
}

test "whatever fails in one run, the limit holds and the next run works" {
  with_list(site_list(6), () => {
    set_peer_deadline("weather", 10s)
    _ = simulate(() => run_command(command))
    expect run_command(command).exit_code == 0
  })
}

const now = Moment.from_seconds(1_800_000_000)

fn owed_after(ended: Moment?, back_off_until: Moment = Moment.epoch()) -> Owed {
  Record { back_off_until, ended }.owed(now, 70s)
}

test "a run waits for what is left of the last one's window and back-off" {
  expect no_earlier_run.owed(now, 70s) == Owed {}
  expect owed_after(now - 70s) == Owed {}
  expect owed_after(now - 30s, now + 5m) == Owed { back_off: 5m, cool_down: 40s }
}

test "after a kill, or a clock that was put back, a run waits one whole window" {
  expect owed_after(none) == Owed { cool_down: 70s }
  expect owed_after(now + 24h) == Owed { cool_down: 70s }
}

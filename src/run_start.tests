test "only whole minutes count as left of an hour" {
  start = Moment.from_seconds(1_800_000_000)
  (gone, minutes_left) = each((0s, 60), (1ms, 59), (30m, 30), (59m, 1), (59m + 1ms, 0))
  expect FirstHour.at(start + gone) == FirstHour { start, minutes_left }
}

import ./slow_transformer {
  Drawn, NearLimit, Peaks, Running, Use, Warming, in_changeable_air, realistic, with_low_ceiling,
}

const typical = Transformer {
  oil_rise: 55.0,
  winding_rise: 25.0,
  loss_ratio: 4.0,
  oil_lag: oil_lag(180),
  oil_limit: 110.0,
  hot_spot_limit: 140.0,
  max_load: 150,
}

const mild_air: List<Ambient> = List.filled(48, 30.0)

fn is_near(a: F64, b: F64) -> Bool { (a - b).abs() < 0.01 }

test "the nameplate load holds the rated rises" {
  end = typical.after_hour(Heat { oil: 85.0, winding: 25.0 }, 30.0, 100)
  expect is_near(end.oil, 85.0) and is_near(end.winding, 25.0)
}

// At 120%, the oil heads for 30 + 55 * (1 + 4 * 1.44) / 5 = 104.36, and covers 28.35% of the way.
test "in an hour of overload the winding settles, and the oil only begins to" {
  end = typical.after_hour(Heat { oil: 85.0, winding: 25.0 }, 30.0, 120)
  expect is_near(end.oil, 90.49) and is_near(end.winding, 35.97)
}

// The load that a whole hour allows, with no later ones to leave room for.
fn load_alone(start: Heat, ambient: Ambient) -> Load {
  typical.allowable_load(start, ambient, [], 60)
}

test "each limit can set the allowable load" {
  cold = Heat { oil: 20.0, winding: 25.0 }
  expect load_alone(cold, 20.0) == 150

  warm = Heat { oil: 90.0, winding: 25.0 }
  expect load_alone(warm, 30.0) == 130
  expect typical.limit_passed_now_or_later(warm, 30.0, 131, [], 60) == :hot_spot

  hot = Heat { oil: 109.0, winding: 25.0 }
  expect load_alone(hot, 50.0) == 108
  expect typical.limit_passed_now_or_later(hot, 50.0, 109, [], 60) == :top_oil
}

test "oil that is cooling counts at its starting temperature" {
  // 104 + 25 * 1.2 * 1.2 = 140, however cold the air is.
  expect load_alone(Heat { oil: 104.0, winding: 25.0 }, -20.0) == 120
}

test "oil that starts over its limit allows no load" {
  expect load_alone(Heat { oil: 111.0, winding: 25.0 }, 0.0) == 0
}

test "every time constant has a lag" { expect 0.0 < oil_lag(each(30, 1440)) < 1.0 }

// ## Schedules

fn Transformer.starting(
  self,
  start_oil: Celsius,
  ambients: [Ambient],
  first_minutes: Minutes = 60,
) -> Conditions {
  Conditions { transformer: self, start_oil, first_minutes, ambients }
}

fn loads(transformer: Transformer, start_oil: Celsius, ambients: [Ambient]) -> List<Load> {
  transformer.starting(start_oil, ambients).schedule().map(allowance => allowance.load)
}

// At 30 degrees the hot spot settles at 41 + 69 * load * load, which is 140 at 119.8%.
test "under steady air, the allowance falls to the steady rating" {
  allowed = loads(typical, 60.0, List.filled(48, 30.0))
  expect allowed[0] == 150 and allowed[47] == 119
  expect allowed.reversed().is_sorted()
}

// In air at 55 degrees the unloaded oil heads for 66, so it has to begin that hour at 57.6 or less.
test "the hour before one that is too hot for any load leaves room for it" {
  fragile = Transformer { ..typical, oil_limit: 60.0 }
  expect loads(fragile, 50.0, [30.0]) == [100]
  allowed = loads(fragile, 50.0, [30.0, 55.0])
  expect allowed == [90, 0]

  heat = fragile.after_hour(Heat { oil: 50.0, winding: 25.0 }, 30.0, allowed[0])
  expect fragile.after_hour(heat, 55.0, 0).oil <= 60.0
}

test "no load is allowed before an hour that is too hot whatever was carried" {
  expect loads(Transformer { ..typical, oil_limit: 60.0 }, 59.0, [48.0, 70.0, 0.0]) == [0, 0, 0]
}

// By hand: in air at -20, a whole hour within the limits takes oil at 104 to 94.4 at most, which
// leaves the winding 45.6 degrees to rise in. Half an hour leaves it 40.8, and no time 36.
test "the second hour gains only from the cooling that the first has time for" {
  (minutes, load) = each((60, 135), (30, 127), (0, 119))
  expect typical.starting(104.0, [-20.0, -20.0], minutes).schedule()[1].load == load
}

test "oil that starts exactly at its limit keeps its allowance, whichever minute is left" {
  (oil_limit, load) = each((95.0, 110), (100.0, 115))
  allowances =
    Transformer { ..typical, oil_limit }.starting(oil_limit, mild_air, each(0..61)).schedule()
  expect allowances.map(allowance => allowance.load) == List.filled(48, load)
}

// With no load, eight minutes cool the oil from 112 to under 109.4.
test "oil that has cooled is allowed a load where the hot spot's limit is the ceiling too" {
  transformer = Transformer { ..typical, oil_limit: 140.0, hot_spot_limit: 110.0 }
  expect transformer.starting(112.0, mild_air, 8).schedule()[1].load > 0
}

// At 100% the oil heads for 40 + 65.
test "a load that settles exactly at the oil limit is allowed" {
  transformer = Transformer { ..typical, oil_rise: 65.0, oil_limit: 105.0, oil_lag: oil_lag(45) }
  expect loads(transformer, 60.0, List.filled(48, 40.0)).min() == 100
}

test "the first of the lowest hours is the one that limits" {
  allowances = [120, 110, 110, 130].map(load => Allowance { load, limit: :hot_spot })
  expect limiting_hour(allowances) == 1
}

// ## Drawn transformers

test "hotter hours never raise any hour's allowance" (seed: u64, warming: [Warming; 12]) {
  drawn = in_changeable_air(seed)
  cooler = drawn.allowed_loads()
  for hour, load in drawn.warmed(warming).allowed_loads() { expect load <= cooler[hour] }
}

// The winding starts at about its nameplate rise, so no minute has any excuse.
test "a transformer that starts within its limits and keeps to its table never leaves them" (
  seed: u64,
  use: Use,
) {
  drawn = in_changeable_air(seed)
  allowed = drawn.allowed_loads(use.first_minutes())
  for step in drawn.follow(allowed, Use { ..use, winding_share: 45 }) {
    expect step.oil <= drawn.oil_limit + 1e-9 and step.hot_spot <= drawn.hot_spot_limit + 1e-9
  }
}

// No table can help a transformer that is too hot without having carried anything.
fn expect_safe_table(drawn: Drawn, use: Use) {
  allowed = drawn.allowed_loads(use.first_minutes())
  first_loaded = allowed.find_where(load => load > 0) else return
  for step in drawn.follow(allowed, use) {
    if step.hour >= first_loaded { drawn.expect_within_limits(step) }
  }
}

test "any transformer within its schedule is under its limits at every minute" (
  drawn: Drawn,
  use: Use,
) {
  expect_safe_table(drawn, use)
}

test "a realistic transformer within its schedule is under its limits at every minute" (
  seed: u64,
  use: Use,
) {
  expect_safe_table(realistic(seed), use)
}

test "oil that starts near its limit is within the limits from its first load on" (
  seed: u64,
  over_limit: NearLimit,
  use: Use,
) {
  drawn = realistic(seed)
  expect_safe_table(Drawn { ..drawn, start_oil: drawn.oil_limit + over_limit }, use)
}

// ## Too hot with no load

const low_limit = Transformer { ..typical, oil_limit: 50.0 }

// With no load, the oil heads for 11 degrees above the air.
test "oil that settles exactly at the ceiling isn't over it" {
  transformer = Transformer { ..low_limit, oil_lag: oil_lag(each(30, 40, 180)) }
  start_oil = each(30.0, 50.0)
  minutes = each(0..61)
  expect transformer.starting(start_oil, List.filled(48, 39.0), minutes).overheating() is none
  expect transformer.starting(start_oil, List.filled(48, 39.001), minutes).overheating()
    is some(:with_no_load(_))
}

test "the first hour warms the oil in full, however little of it is left" {
  expect low_limit.starting(49.0, [45.0, 20.0], each(0, 1, 60)).overheating() == :with_no_load(0)
}

// With no load the oil peaks at 46.8, and 65% holds it at 50 in air at 20.
test "the cool hour after a short hot spell allows as much as the next" {
  ambients: List<Ambient> = List.filled(10, 20.0) + List.filled(3, 45.0) + List.filled(35, 20.0)
  expect loads(low_limit, 30.0, ambients)[10..15] == [0, 0, 0, 65, 65]
}

test "oil that only passes its ceiling in the last hour gets a warning" {
  expect low_limit.starting(49.0, List.filled(47, 38.0) + [45.0], 60).overheating()
    == :with_no_load(47)
}

// The seeds are fixed, so that each answer is known to come up.
test "the warning is the one that a minute-by-minute transformer with no load would get" {
  var answers = List<Overheating?>()
  for seed in 0..500 {
    drawn = with_low_ceiling(u64(seed))
    var running = drawn.start(0), expected: Overheating? = none
    if running.oil > drawn.ceiling() { expected = :at_start }
    for hour, ambient in drawn.ambients {
      _ = running.run_hour(ambient, 0.0)
      if expected is none and running.oil > drawn.ceiling() { expected = :with_no_load(hour) }
    }

    expect drawn.conditions(60).overheating() == expected
    answers.push(expected)
  }

  expect answers.has(none) and answers.has(:at_start)
  for hour in 0..12 { expect answers.has(:with_no_load(hour)) }
}

// Unlike `expect_safe_table`, this excuses no minute, even before the first load.
fn expect_warning_or_cool_oil(drawn: Drawn, use: Use) {
  if drawn.conditions(use.first_minutes()).overheating() is not none { return }

  expect drawn.start_oil <= drawn.ceiling()
  for step in drawn.follow(drawn.allowed_loads(use.first_minutes()), use) {
    expect step.oil <= drawn.ceiling() + 1e-9
  }
}

test "with no warning, oil within its schedule is under the ceiling at every minute" (
  drawn: Drawn,
  use: Use,
) {
  expect_warning_or_cool_oil(drawn, use)
}

test "with no warning, oil stays under a ceiling that the air alone comes near" (
  seed: u64,
  use: Use,
) {
  expect_warning_or_cool_oil(with_low_ceiling(seed), use)
}

test "near a low ceiling, a load is only allowed if the limits hold from then on" (
  seed: u64,
  use: Use,
) {
  expect_safe_table(with_low_ceiling(seed), use)
}

// ## No lower than need be

// A table has to be safe for a winding that heats at once, so that is the one to measure it by.
const instant_minutes = 0.01

// The peaks of an hour at this load, and of the `later` hours with none.
fn Running.peaks_if(self, ambient: F64, percent: F64, later: [Ambient] = []) -> Peaks {
  var trial = copy self, peaks = trial.run_hour(ambient, percent)
  for air in later {
    hour = trial.run_hour(air, 0.0)
    peaks = Peaks { oil: max(peaks.oil, hour.oil), hot_spot: max(peaks.hot_spot, hour.hot_spot) }
  }

  peaks
}

// The largest load, not rounded, that ends this hour within the limits, or 0 if there's none.
fn Running.fullest_load(self, ambient: F64) -> F64 {
  var low = 0.0, high = F64(@ratings.max_load)
  for _ in 0..30 {
    middle = (low + high) / 2.0
    var trial = copy self
    _ = trial.run_hour(ambient, middle)
    if trial.oil <= @ratings.oil_limit and trial.hot_spot() <= @ratings.hot_spot_limit {
      low = middle
    } else {
      high = middle
    }
  }

  low
}

fn expect_no_room_to_spare(drawn: Drawn) {
  // The model keeps this much of the hottest winding an hour later, where an instant one keeps
  // none.
  leftover = 0.0025 * drawn.start(100).winding

  var running = drawn.start(0, instant_minutes), unloaded = drawn.start(0)
  for at, allowance in drawn.conditions().schedule() {
    ambient = drawn.ambients[at]
    peaks = running.peaks_if(ambient, F64(allowance.load + 1), drawn.ambients[at + 1..])
    expect match allowance.limit {
      :max_load => allowance.load == drawn.max_load
      :top_oil => peaks.oil > drawn.oil_limit - 1e-4
      :hot_spot => peaks.hot_spot > drawn.hot_spot_limit - leftover - 1e-4
    }

    _ = running.run_hour(ambient, running.fullest_load(ambient))

    // No load is allowed that would take the oil over the ceiling, even in a later hour.
    _ = unloaded.run_hour(ambient, 0.0)
    running.oil = min(running.oil, max(drawn.ceiling(), unloaded.oil))
  }
}

test "after the fullest earlier hours, one percent more reaches the limit that a row names" (
  drawn: Drawn,
) {
  expect_no_room_to_spare(drawn)
}

test "on a realistic transformer, one percent more reaches the limit that a row names" (seed: u64) {
  expect_no_room_to_spare(realistic(seed))
}

// The seeds are fixed, so that a hot spell is known to come up.
test "near a low ceiling, one percent more reaches the limit that a row names" {
  for seed in 0..200 { expect_no_room_to_spare(with_low_ceiling(u64(seed))) }
}

// Returns the most percent that any hour had to spare, when the table was followed exactly.
fn most_to_spare(drawn: Drawn) -> Int {
  var running = drawn.start(0, instant_minutes), most = 0
  for at, allowance in drawn.conditions().schedule() {
    for load in allowance.load + 1..drawn.max_load + 1 {
      peaks = running.peaks_if(drawn.ambients[at], F64(load))
      if peaks.oil > drawn.oil_limit or peaks.hot_spot > drawn.hot_spot_limit { break }
      most = max(most, load - allowance.load)
    }

    _ = running.run_hour(drawn.ambients[at], F64(allowance.load))
  }

  most
}

// The seeds are fixed, because this is about what is usual, and no bound holds for every input.
test "a realistic transformer that follows its table has little to spare in any hour" {
  spare = List.filled_by(300, seed => most_to_spare(realistic(u64(seed))))
  expect spare.all(percent => percent <= 4)
  expect spare.count(percent => percent <= 2) >= 295
}

import random

const typical = Transformer {
  oil_rise: 55.0,
  winding_rise: 25.0,
  loss_ratio: 4.0,
  oil_lag: oil_lag(180),
  oil_limit: 110.0,
  hot_spot_limit: 140.0,
  max_load: 150,
}

fn is_near(a: F64, b: F64) -> Bool { (a - b).abs() < 0.01 }

test "the nameplate load holds the rated rises" {
  end = typical.after_hour(Heat { oil: 85.0, winding: 25.0 }, 30.0, 100)
  expect is_near(end.oil, 85.0) and is_near(end.winding, 25.0)
}

// At 120%, the oil heads for 30 + 55 * (1 + 4 * 1.44) / 5 = 104.36, and covers 28.35% of the way.
test "in an hour of overload the winding settles, and the oil only begins to" {
  end = typical.after_hour(Heat { oil: 85.0, winding: 25.0 }, 30.0, 120)
  expect is_near(end.oil, 90.49) and is_near(end.winding, 35.97)
}

// The load that a whole hour allows, with no later ones to leave room for.
fn load_alone(start: Heat, ambient: Ambient) -> Load {
  typical.allowable_load(start, ambient, [], 60)
}

test "each limit can set the allowable load" {
  cold = Heat { oil: 20.0, winding: 25.0 }
  expect load_alone(cold, 20.0) == 150

  warm = Heat { oil: 90.0, winding: 25.0 }
  expect load_alone(warm, 30.0) == 130
  expect typical.limit_passed_now_or_later(warm, 30.0, 131, [], 60) == :hot_spot

  hot = Heat { oil: 109.0, winding: 25.0 }
  expect load_alone(hot, 50.0) == 108
  expect typical.limit_passed_now_or_later(hot, 50.0, 109, [], 60) == :top_oil
}

test "oil that is cooling counts at its starting temperature" {
  // 104 + 25 * 1.2 * 1.2 = 140, however cold the air is.
  expect load_alone(Heat { oil: 104.0, winding: 25.0 }, -20.0) == 120
}

test "oil that starts over its limit allows no load" {
  expect load_alone(Heat { oil: 111.0, winding: 25.0 }, 0.0) == 0
}

test "every time constant has a lag" { expect 0.0 < oil_lag(each(30, 1440)) < 1.0 }

// ## Schedules

fn Transformer.starting(
  self,
  start_oil: Celsius,
  ambients: [Ambient],
  first_minutes: Minutes = 60,
) -> Conditions {
  Conditions { transformer: self, start_oil, first_minutes, ambients }
}

fn loads(transformer: Transformer, start_oil: Celsius, ambients: [Ambient]) -> List<Load> {
  transformer.starting(start_oil, ambients).schedule().map(allowance => allowance.load)
}

// At 30 degrees the hot spot settles at 41 + 69 * load * load, which is 140 at 119.8%.
test "under steady air, the allowance falls to the steady rating" {
  allowed = loads(typical, 60.0, List.filled(48, 30.0))
  expect allowed[0] == 150 and allowed[47] == 119
  expect allowed.reversed().is_sorted()
}

// In air at 55 degrees the unloaded oil heads for 66, so it has to begin that hour at 57.6 or less.
test "the hour before one that is too hot for any load leaves room for it" {
  fragile = Transformer { ..typical, oil_limit: 60.0 }
  expect loads(fragile, 50.0, [30.0]) == [100]
  allowed = loads(fragile, 50.0, [30.0, 55.0])
  expect allowed == [90, 0]

  heat = fragile.after_hour(Heat { oil: 50.0, winding: 25.0 }, 30.0, allowed[0])
  expect fragile.after_hour(heat, 55.0, 0).oil <= 60.0
}

test "no load is allowed before an hour that is too hot whatever was carried" {
  expect loads(Transformer { ..typical, oil_limit: 60.0 }, 59.0, [48.0, 70.0, 0.0]) == [0, 0, 0]
}

// By hand: in air at -20, a whole hour within the limits takes oil at 104 to 94.4 at most, which
// leaves the winding 45.6 degrees to rise in. Half an hour leaves it 40.8, and no time 36.
test "the second hour gains only from the cooling that the first has time for" {
  (minutes, load) = each((60, 135), (30, 127), (0, 119))
  expect typical.starting(104.0, [-20.0, -20.0], minutes).schedule()[1].load == load
}

test "oil that starts exactly at its limit keeps its allowance, whichever minute is left" {
  (oil_limit, load) = each((95.0, 110), (100.0, 115))
  allowances =
    Transformer { ..typical, oil_limit }.starting(oil_limit, mild_air, each(0..61)).schedule()
  expect allowances.map(allowance => allowance.load) == List.filled(48, load)
}

// With no load, eight minutes cool the oil from 112 to under 109.4.
test "oil that has cooled is allowed a load where the hot spot's limit is the ceiling too" {
  transformer = Transformer { ..typical, oil_limit: 140.0, hot_spot_limit: 110.0 }
  expect transformer.starting(112.0, mild_air, 8).schedule()[1].load > 0
}

// At 100% the oil heads for 40 + 65.
test "a load that settles exactly at the oil limit is allowed, and fits as a plan" {
  transformer = Transformer { ..typical, oil_rise: 65.0, oil_limit: 105.0, oil_lag: oil_lag(45) }
  ambients: List<Ambient> = List.filled(48, 40.0)
  expect loads(transformer, 60.0, ambients).min() == 100
  expect Conditions { ..mild(), transformer, ambients }.first_passed_limit(List.filled(48, 100))
    is none
}

test "the first of the lowest hours is the one that limits" {
  allowances = [120, 110, 110, 130].map(load => Allowance { load, limit: :hot_spot })
  expect limiting_hour(allowances) == 1
}

// ## Drawn transformers

// A transformer and its weather. These can be anything that the program accepts.
data Drawn {
  oil_rise: Rise,
  winding_rise: Rise,
  loss_ratio: LossRatio,
  oil_minutes: OilMinutes,
  oil_limit: Celsius,
  hot_spot_limit: Celsius,
  max_load: Load,
  start_oil: Celsius,
  ambients: [Ambient; 12],
}

type Share = Int where 0 <= it <= 100

// Most `Drawn` values can carry no load or any load, so this draws from real nameplates instead.
// The air moves by up to 4 degrees an hour.
fn realistic(seed: u64) -> Drawn {
  var rng = random.new(seed)
  var air = -10.0 + 50.0 * rng.float(), ambients: [Ambient; 12] = [0.0; 12]
  for edit ambient in ambients {
    air = (air + 8.0 * rng.float() - 4.0).clamp(-30.0, 50.0)
    ambient = air
  }

  oil_limit = 95.0 + 20.0 * rng.float()
  Drawn {
    oil_rise: 40.0 + 25.0 * rng.float(),
    winding_rise: 15.0 + 20.0 * rng.float(),
    loss_ratio: 2.0 + 8.0 * rng.float(),
    oil_minutes: 60 + rng.below(241),
    oil_limit,
    hot_spot_limit: oil_limit + 15.0 + 35.0 * rng.float(),
    max_load: 120 + rng.below(81),
    start_oil: 30.0 + 50.0 * rng.float(),
    ambients,
  }
}

const mill_lane = Drawn {
  oil_rise: 55.0,
  winding_rise: 25.0,
  loss_ratio: 4.0,
  oil_minutes: 180,
  oil_limit: 110.0,
  hot_spot_limit: 140.0,
  max_load: 150,
  start_oil: 60.0,
  ambients: [30.0; 12],
}

// Each end of the range comes up one time in ten.
fn between(edit rng: random.Rng, low: F64, high: F64) -> F64 {
  match rng.below(10) {
    0 => low
    1 => high
    else => low + (high - low) * rng.float()
  }
}

// Mill Lane with any time constant, in air that can jump from one hour to the next. Its oil starts
// within its limit, and the air alone can't take it over.
fn in_changeable_air(seed: u64) -> Drawn {
  var rng = random.new(seed), ambients: [Ambient; 12] = [0.0; 12]
  for edit ambient in ambients { ambient = between(edit rng, -30.0, 50.0) }
  Drawn {
    ..mill_lane,
    oil_minutes: between(edit rng, 30.0, 1440.0).to_int() else panic("it's a number"),
    oil_limit: if rng.below(2) == 0 { 100.0 } else { 110.0 },
    start_oil: between(edit rng, 20.0, 100.0),
    ambients,
  }
}

type Warming = F64 where 0.0 <= it <= 20.0

fn Drawn.warmed(self, warming: [Warming; 12]) -> Drawn {
  var warmer = copy self
  for hour, degrees in warming { warmer.ambients[hour] += degrees }
  warmer
}

fn Drawn.transformer(self) -> Transformer {
  Transformer {
    oil_rise: @oil_rise,
    winding_rise: @winding_rise,
    loss_ratio: @loss_ratio,
    oil_lag: oil_lag(@oil_minutes),
    oil_limit: @oil_limit,
    hot_spot_limit: @hot_spot_limit,
    max_load: @max_load,
  }
}

fn Drawn.conditions(self, first_minutes: Minutes = 60) -> Conditions {
  Conditions {
    transformer: @transformer(),
    start_oil: @start_oil,
    first_minutes,
    ambients: @ambients,
  }
}

fn Drawn.allowed_loads(self, first_minutes: Minutes = 60) -> List<Percent> {
  @conditions(first_minutes).schedule().map(allowance => allowance.load)
}

// Follows README.md's equations a minute at a time, and shares no code with the model.
data Running { ratings: Drawn, oil: F64, winding: F64, winding_minutes: F64 }

// The winding starts at this share of its rise at the maximum load.
fn Drawn.start(self, winding_share: Share, winding_minutes: F64 = 10.0) -> Running {
  most = @winding_rise * (F64(@max_load) / 100.0).powi(2)
  winding = most * F64(winding_share) / 100.0
  Running { ratings: self, oil: @start_oil, winding, winding_minutes }
}

fn Running.hot_spot(self) -> F64 { @oil + @winding }

fn Running.run_minute(edit self, ambient: F64, percent: F64) {
  squared = (percent / 100.0).powi(2)
  losses = (1.0 + @ratings.loss_ratio * squared) / (1.0 + @ratings.loss_ratio)
  oil_step = 1.0 - (-1.0 / F64(@ratings.oil_minutes)).exp()
  @oil += (ambient + @ratings.oil_rise * losses - @oil) * oil_step
  @winding += (@ratings.winding_rise * squared - @winding) * (1.0 - (-1.0 / @winding_minutes).exp())
}

type WindingMinutes = Int where 1 <= it <= 10
type Minute = Int where 0 <= it <= 59

// When and how a transformer starts, and how much of each hour's allowance is left unused.
data Use {
  first_minute: Minute,
  winding_share: Share,
  winding_minutes: WindingMinutes,
  unused: [Share; 12]?,
}

fn Use.first_minutes(self) -> Minutes { 60 - @first_minute }

// One minute of a transformer's life. `oil` and `hot_spot` are at its end.
data Step { hour: Size, oil_before: F64, oil: F64, hot_spot: F64, is_still_cooling: Bool }

// Returns each minute of carrying these loads, less what's left unused.
fn Drawn.follow(self, loads: [Percent], use: Use) -> List<Step> {
  var running = @start(use.winding_share, F64(use.winding_minutes)), steps = List<Step>()
  first_whole_hour = if use.first_minute == 0 { 0 } else { 1 }
  for hour, load in loads {
    unused = use.unused.map(shares => shares[hour]) else 0
    first_minute = if hour == 0 { use.first_minute } else { 0 }
    for _ in first_minute..60 {
      (oil_before, hot_spot_before) = (running.oil, running.hot_spot())
      running.run_minute(@ambients[hour], F64(load * (100 - unused)) / 100.0)
      hot_spot = running.hot_spot()
      is_still_cooling = hour <= first_whole_hour and hot_spot < hot_spot_before
      steps.push(Step { hour, oil_before, oil: running.oil, hot_spot, is_still_cooling })
    }
  }

  steps
}

// No load can undo at once a hot spot that was over its limit when the run began.
fn Drawn.expect_within_limits(self, step: Step) {
  expect step.oil <= @oil_limit + 1e-9
  expect step.hot_spot <= @hot_spot_limit + 1e-9 or step.is_still_cooling
}

test "hotter hours never raise any hour's allowance" (seed: u64, warming: [Warming; 12]) {
  drawn = in_changeable_air(seed)
  cooler = drawn.allowed_loads()
  for hour, load in drawn.warmed(warming).allowed_loads() { expect load <= cooler[hour] }
}

// The winding starts at about its nameplate rise, so no minute has any excuse.
test "a transformer that starts within its limits and keeps to its table never leaves them" (
  seed: u64,
  use: Use,
) {
  drawn = in_changeable_air(seed)
  allowed = drawn.allowed_loads(use.first_minutes())
  for step in drawn.follow(allowed, Use { ..use, winding_share: 45 }) {
    expect step.oil <= drawn.oil_limit + 1e-9 and step.hot_spot <= drawn.hot_spot_limit + 1e-9
  }
}

// No table can help a transformer that is too hot without having carried anything.
fn expect_safe_table(drawn: Drawn, use: Use) {
  allowed = drawn.allowed_loads(use.first_minutes())
  first_loaded = allowed.find_where(load => load > 0) else return
  for step in drawn.follow(allowed, use) {
    if step.hour >= first_loaded { drawn.expect_within_limits(step) }
  }
}

test "any transformer within its schedule is under its limits at every minute" (
  drawn: Drawn,
  use: Use,
) {
  expect_safe_table(drawn, use)
}

test "a realistic transformer within its schedule is under its limits at every minute" (
  seed: u64,
  use: Use,
) {
  expect_safe_table(realistic(seed), use)
}

type NearLimit = F64 where -15.0 <= it <= 15.0

test "oil that starts near its limit is within the limits from its first load on" (
  seed: u64,
  over_limit: NearLimit,
  use: Use,
) {
  drawn = realistic(seed)
  expect_safe_table(Drawn { ..drawn, start_oil: drawn.oil_limit + over_limit }, use)
}

// ## Too hot with no load

const low_limit = Transformer { ..typical, oil_limit: 50.0 }

// With no load, the oil heads for 11 degrees above the air.
test "oil that settles exactly at the ceiling isn't over it" {
  transformer = Transformer { ..low_limit, oil_lag: oil_lag(each(30, 40, 180)) }
  start_oil = each(30.0, 50.0)
  minutes = each(0..61)
  expect transformer.starting(start_oil, List.filled(48, 39.0), minutes).overheating() is none
  expect transformer.starting(start_oil, List.filled(48, 39.001), minutes).overheating()
    is some(:with_no_load(_))
}

test "the first hour warms the oil in full, however little of it is left" {
  expect low_limit.starting(49.0, [45.0, 20.0], each(0, 1, 60)).overheating() == :with_no_load(0)
}

// With no load the oil peaks at 46.8, and 65% holds it at 50 in air at 20.
test "the cool hour after a short hot spell allows as much as the next" {
  ambients: List<Ambient> = List.filled(10, 20.0) + List.filled(3, 45.0) + List.filled(35, 20.0)
  expect loads(low_limit, 30.0, ambients)[10..15] == [0, 0, 0, 65, 65]
}

test "oil that only passes its ceiling in the last hour gets a warning" {
  expect low_limit.starting(49.0, List.filled(47, 38.0) + [45.0], 60).overheating()
    == :with_no_load(47)
}

fn Drawn.ceiling(self) -> F64 { min(@oil_limit, @hot_spot_limit) }

// A realistic transformer, but with one limit so low that the air alone may take its oil there.
fn with_low_ceiling(seed: u64) -> Drawn {
  drawn = realistic(seed)
  var rng = random.new(seed +% 1)
  ceiling = drawn.ambients[0] + 5.0 + 15.0 * rng.float()
  start_oil = ceiling + 1.0 - 10.0 * rng.float()
  if rng.below(2) == 0 {
    Drawn { ..drawn, start_oil, oil_limit: ceiling }
  } else {
    Drawn { ..drawn, start_oil, hot_spot_limit: ceiling }
  }
}

// The seeds are fixed, so that each answer is known to come up.
test "the warning is the one that a minute-by-minute transformer with no load would get" {
  var answers = List<Overheating?>()
  for seed in 0..500 {
    drawn = with_low_ceiling(u64(seed))
    var running = drawn.start(0), expected: Overheating? = none
    if running.oil > drawn.ceiling() { expected = :at_start }
    for hour, ambient in drawn.ambients {
      _ = running.run_hour(ambient, 0.0)
      if expected is none and running.oil > drawn.ceiling() { expected = :with_no_load(hour) }
    }

    expect drawn.conditions(60).overheating() == expected
    answers.push(expected)
  }

  expect answers.has(none) and answers.has(:at_start)
  for hour in 0..12 { expect answers.has(:with_no_load(hour)) }
}

// Unlike `expect_safe_table`, this excuses no minute, even before the first load.
fn expect_warning_or_cool_oil(drawn: Drawn, use: Use) {
  if drawn.conditions(use.first_minutes()).overheating() is not none { return }

  expect drawn.start_oil <= drawn.ceiling()
  for step in drawn.follow(drawn.allowed_loads(use.first_minutes()), use) {
    expect step.oil <= drawn.ceiling() + 1e-9
  }
}

test "with no warning, oil within its schedule is under the ceiling at every minute" (
  drawn: Drawn,
  use: Use,
) {
  expect_warning_or_cool_oil(drawn, use)
}

test "with no warning, oil stays under a ceiling that the air alone comes near" (
  seed: u64,
  use: Use,
) {
  expect_warning_or_cool_oil(with_low_ceiling(seed), use)
}

test "near a low ceiling, a load is only allowed if the limits hold from then on" (
  seed: u64,
  use: Use,
) {
  expect_safe_table(with_low_ceiling(seed), use)
}

// ## No lower than need be

// A table has to be safe for a winding that heats at once, so that is the one to measure it by.
const instant_minutes = 0.01

// The highest temperatures that a transformer has been at.
data Peaks { oil: F64, hot_spot: F64 }

fn Running.run_hour(edit self, ambient: F64, percent: F64) -> Peaks {
  // The winding takes up the new load before the oil has had time to cool.
  winding = @ratings.winding_rise * (percent / 100.0).powi(2)
  var peaks = Peaks { oil: @oil, hot_spot: @oil + winding }
  for _ in 0..60 {
    @run_minute(ambient, percent)
    peaks = Peaks { oil: max(peaks.oil, @oil), hot_spot: max(peaks.hot_spot, @hot_spot()) }
  }

  peaks
}

// The peaks of an hour at this load, and of the `later` hours with none.
fn Running.peaks_if(self, ambient: F64, percent: F64, later: [Ambient] = []) -> Peaks {
  var trial = copy self, peaks = trial.run_hour(ambient, percent)
  for air in later {
    hour = trial.run_hour(air, 0.0)
    peaks = Peaks { oil: max(peaks.oil, hour.oil), hot_spot: max(peaks.hot_spot, hour.hot_spot) }
  }

  peaks
}

// The largest load, not rounded, that ends this hour within the limits, or 0 if there's none.
fn Running.fullest_load(self, ambient: F64) -> F64 {
  var low = 0.0, high = F64(@ratings.max_load)
  for _ in 0..30 {
    middle = (low + high) / 2.0
    var trial = copy self
    _ = trial.run_hour(ambient, middle)
    if trial.oil <= @ratings.oil_limit and trial.hot_spot() <= @ratings.hot_spot_limit {
      low = middle
    } else {
      high = middle
    }
  }

  low
}

fn expect_no_room_to_spare(drawn: Drawn) {
  // The model keeps this much of the hottest winding an hour later, where an instant one keeps
  // none.
  leftover = 0.0025 * drawn.start(100).winding

  var running = drawn.start(0, instant_minutes), unloaded = drawn.start(0)
  for at, allowance in drawn.conditions().schedule() {
    ambient = drawn.ambients[at]
    peaks = running.peaks_if(ambient, F64(allowance.load + 1), drawn.ambients[at + 1..])
    expect match allowance.limit {
      :max_load => allowance.load == drawn.max_load
      :top_oil => peaks.oil > drawn.oil_limit - 1e-4
      :hot_spot => peaks.hot_spot > drawn.hot_spot_limit - leftover - 1e-4
    }

    _ = running.run_hour(ambient, running.fullest_load(ambient))

    // No load is allowed that would take the oil over the ceiling, even in a later hour.
    _ = unloaded.run_hour(ambient, 0.0)
    running.oil = min(running.oil, max(drawn.ceiling(), unloaded.oil))
  }
}

test "after the fullest earlier hours, one percent more reaches the limit that a row names" (
  drawn: Drawn,
) {
  expect_no_room_to_spare(drawn)
}

test "on a realistic transformer, one percent more reaches the limit that a row names" (seed: u64) {
  expect_no_room_to_spare(realistic(seed))
}

// The seeds are fixed, so that a hot spell is known to come up.
test "near a low ceiling, one percent more reaches the limit that a row names" {
  for seed in 0..200 { expect_no_room_to_spare(with_low_ceiling(u64(seed))) }
}

// Returns the most percent that any hour had to spare, when the table was followed exactly.
fn most_to_spare(drawn: Drawn) -> Int {
  var running = drawn.start(0, instant_minutes), most = 0
  for at, allowance in drawn.conditions().schedule() {
    for load in allowance.load + 1..drawn.max_load + 1 {
      peaks = running.peaks_if(drawn.ambients[at], F64(load))
      if peaks.oil > drawn.oil_limit or peaks.hot_spot > drawn.hot_spot_limit { break }
      most = max(most, load - allowance.load)
    }

    _ = running.run_hour(drawn.ambients[at], F64(allowance.load))
  }

  most
}

// The seeds are fixed, because this is about what is usual, and no bound holds for every input.
test "a realistic transformer that follows its table has little to spare in any hour" {
  spare = List.filled_by(300, seed => most_to_spare(realistic(u64(seed))))
  expect spare.all(percent => percent <= 4)
  expect spare.count(percent => percent <= 2) >= 295
}

// ## Plans

const mild_air: List<Ambient> = List.filled(48, 30.0)

fn mild(start_oil: Celsius = 60.0, first_minutes: Minutes = 60) -> Conditions {
  Conditions { transformer: typical, start_oil, first_minutes, ambients: mild_air }
}

// 70% in every hour, but for these loads from hour `first`.
fn plan_with(first: Size, changed: [Percent]) -> List<Percent> {
  var plan: List<Percent> = List.filled(48, 70)
  for at, load in changed { plan[first + at] = load }
  plan
}

test "a plan can peak above the table, since it runs cooler beforehand" {
  expect loads(typical, 60.0, mild_air)[8] == 119
  expect mild().first_passed_limit(plan_with(8, [132, 132])) is none
  expect mild().first_passed_limit(plan_with(8, [140, 140, 140]))
    == PassedLimit { hour: 9, limit: :hot_spot }
}

test "the maximum load is named before the top oil, and that before the hot spot" {
  (load, limit) = each((2_000_000_000, Limit.max_load), (151, Limit.max_load), (150, Limit.top_oil))
  expect mild(118.0).first_passed_limit(plan_with(0, [load])) == PassedLimit { hour: 0, limit }
}

test "a plan that only passes a limit in its last hour is over" {
  expect mild().first_passed_limit(plan_with(47, [150]))
    == PassedLimit { hour: 47, limit: :hot_spot }
}

test "a plan gains only from the cooling that the first hour has time for" {
  expect mild(105.0, 60).first_passed_limit(plan_with(0, [50, 125])) is none
  expect mild(105.0, 1).first_passed_limit(plan_with(0, [50, 125]))
    == PassedLimit { hour: 1, limit: :hot_spot }
}

// The table allows 90% in the first of these hours, to leave room for the second.
test "a plan's verdict names the hour in which the limit is passed" {
  transformer = Transformer { ..typical, oil_limit: 60.0 }
  conditions = Conditions { ..mild(50.0), transformer, ambients: [30.0, 55.0] }
  expect conditions.first_passed_limit([90, 0]) is none
  expect conditions.first_passed_limit([100, 0]) == PassedLimit { hour: 1, limit: :top_oil }
}

// By hand: the second hour ends with the oil at 69.0634, and the winding heads for 56.25 above
// that.
test "a winding that warms is taken to heat at once" {
  (hot_spot_limit, is_over) = each((125.313, true), (125.314, false))
  transformer = Transformer { ..typical, hot_spot_limit }
  conditions = Conditions { ..mild(41.0), transformer, ambients: [30.0, 30.0] }
  expect (conditions.first_passed_limit([0, 150]) is not none) == is_over
}

test "a table with a load in every hour is a plan that fits" (seed: u64, first_minutes: Minutes) {
  drawn = realistic(seed)
  plan = drawn.allowed_loads(first_minutes)
  expect plan.has(0) or drawn.conditions(first_minutes).first_passed_limit(plan) is none
}

// ## Spares and caps

fn spares_of(judgment: Judgment) -> List<Load> {
  :fits(spares) = judgment else panic("the plan fits")
  spares
}

test "a longer spare is smaller, and fewer hours can begin one" {
  steady = plan_with(0, [])
  expect spares_of(mild().judge(steady, 1)) == List.filled(3, 80) + List.filled(45, 79)
  expect spares_of(mild().judge(steady, 4)) == List.filled(45, 57)
  expect spares_of(mild().judge(steady, 48)) == [49]
}

test "a spare leaves room for a later peak" {
  spares = spares_of(mild().judge(plan_with(8, [132, 132]), 4))
  expect spares[..11] == [57, 57, 45, 34, 25, 13, 5, 5, 5, 7, 52]
}

test "a plan at the maximum load fits with nothing to spare, and an empty one has it all" {
  conditions = Conditions { ..mild(), transformer: Transformer { ..typical, max_load: 70 } }
  (load, spare) = each((70, 0), (0, 70))
  expect spares_of(conditions.judge(List.filled(48, load), 48)) == [spare]
}

test "a cap may be the maximum load, or 0%, or there may be none" {
  expect mild().judge(plan_with(0, [151]), 4)
    == :over(PassedLimit { hour: 0, limit: :max_load }, 150)
  expect mild(118.0).judge(plan_with(0, []), 4)
    == :over(PassedLimit { hour: 0, limit: :top_oil }, none)

  // With no load the oil heads for 41, and at 1% for 41.0044.
  fragile = Conditions { ..mild(40.0), transformer: Transformer { ..typical, oil_limit: 41.002 } }
  expect fragile.judge(plan_with(0, []), 4) is :over(_, some(0))
}

type SpareHours = Int where 1 <= it <= 12

// A plan for a drawn transformer. Each hour is a share of `peak`, so that many plans come near a
// limit without being far over it.
data DrawnPlan { peak: Load, shares: [Share; 12], spare_hours: SpareHours }

fn DrawnPlan.loads(self) -> List<Percent> { @shares.map(share => @peak * share / 100) }

fn with_spare(plan: [Percent], first: Int, hours: Int, spare: Int) -> List<Percent> {
  var raised = copy plan
  for hour in first..first + hours { raised[hour] += spare }
  raised
}

fn with_cap(plan: [Percent], cap: Percent) -> List<Percent> { plan.map(load => min(load, cap)) }

// Each plan that a judgment says is safe: with its cap, or with one of its spares.
fn safe_plans(conditions: Conditions, plan: DrawnPlan) -> List<List<Percent>> {
  match conditions.judge(plan.loads(), plan.spare_hours) {
    :over(_, none) => []
    :over(_, some(cap)) => [with_cap(plan.loads(), cap)]
    :fits(spares) => List.filled_by(spares.size, first => {
      with_spare(plan.loads(), first, plan.spare_hours, spares[first])
    })
  }
}

fn Drawn.settled_winding(self, load: Percent) -> F64 { @winding_rise * (F64(load) / 100.0).powi(2) }

fn expect_safe_plans(drawn: Drawn, plan: DrawnPlan, use: Use) {
  for safe_plan in safe_plans(drawn.conditions(use.first_minutes()), plan) {
    expect safe_plan.all(load => load <= drawn.max_load)

    // The quickest winding takes up a load before the oil has had time to cool.
    quickest = safe_plan.map(load => drawn.settled_winding(load))
    for step in drawn.follow(safe_plan, use) {
      drawn.expect_within_limits(step)
      expect step.oil_before + quickest[step.hour] <= drawn.hot_spot_limit + 1e-9
    }
  }
}

test "with a spare added or cut to its cap, a plan is under the limits at every minute" (
  drawn: Drawn,
  plan: DrawnPlan,
  use: Use,
) {
  expect_safe_plans(drawn, plan, use)
}

test "a realistic transformer's spares and caps are safe at every minute, even near a limit" (
  seed: u64,
  over_limit: NearLimit,
  plan: DrawnPlan,
  use: Use,
) {
  drawn = realistic(seed)
  for start in [drawn, Drawn { ..drawn, start_oil: drawn.oil_limit + over_limit }] {
    expect_safe_plans(start, plan, use)
    expect_safe_plans(start, plan, Use { ..use, winding_minutes: 10 })
  }
}

// A spare of 80% in the fourth hour would take a 4-minute winding to 140.09.
test "Mill Lane's spares on a steady plan are safe at every minute, however quick its winding" {
  plan = DrawnPlan { peak: 70, shares: [100; 12], spare_hours: 1 }
  use = Use { first_minute: 0, winding_share: 100, winding_minutes: each(1..11), unused: none }
  expect_safe_plans(mill_lane, plan, use)
}

// Judges whole hours a minute at a time, and shares no code with the model. As README.md says, the
// winding warms at once, and oil that is cooling counts at the temperature it began the hour with.
fn slow_passed_limit(drawn: Drawn, plan: [Percent]) -> PassedLimit? {
  var running = drawn.start(100)
  for hour, load in plan {
    start_oil = running.oil
    running.winding = max(running.winding, drawn.settled_winding(load))
    _ = running.run_hour(drawn.ambients[hour], F64(load))
    oil = max(start_oil, running.oil)
    if load > drawn.max_load { return PassedLimit { hour, limit: :max_load } }
    if oil > drawn.oil_limit { return PassedLimit { hour, limit: :top_oil } }
    if oil + running.winding > drawn.hot_spot_limit {
      return PassedLimit { hour, limit: :hot_spot }
    }
  }

  none
}

// The seeds are fixed, so that each answer is known to come up, and none is a tie for rounding.
test "passed limits, caps and spares are those of a minute-by-minute transformer" {
  var limits = List<Limit>(), fitting = 0
  for seed in 0..100 {
    drawn = realistic(u64(seed))
    var rng = random.new(u64(1000 + seed))
    plan: List<Percent> = List.filled_by(12, _ => 40 + rng.below(60 + seed))
    hours = 1 + seed % 12
    match drawn.conditions(60).judge(plan, hours) {
      :over(passed, cap) => {
        some(percent) = cap else panic("mild air alone passes no limit")
        expect slow_passed_limit(drawn, plan) == passed
        expect slow_passed_limit(drawn, with_cap(plan, percent)) is none
        expect slow_passed_limit(drawn, with_cap(plan, percent + 1)) is not none
        limits.push(passed.limit)
      }
      :fits(spares) => {
        fitting += 1
        expect spares.size == 13 - hours
        for first, spare in spares {
          expect slow_passed_limit(drawn, with_spare(plan, first, hours, spare)) is none
          expect slow_passed_limit(drawn, with_spare(plan, first, hours, spare + 1)) is not none
        }
      }
    }
  }

  expect fitting >= 30 and Limit.all.all(limit => limits.has(limit))
}

type Added = Int where 0 <= it <= 10

test "hotter air and a heavier plan never give a better judgment" (
  seed: u64,
  warming: [Warming; 12],
  plan: DrawnPlan,
  added: [Added; 12],
  first_minutes: Minutes,
) {
  drawn = in_changeable_air(seed)
  heavier: List<Percent> = List.filled_by(12, at => plan.loads()[at] + added[at])
  better = drawn.conditions(first_minutes).judge(plan.loads(), plan.spare_hours)
  worse = drawn.warmed(warming).conditions(first_minutes).judge(heavier, plan.spare_hours)
  match (better, worse) {
    (:fits(more), :fits(less)) => for at, spare in less { expect spare <= more[at] }
    (:over(_, higher), :over(_, lower)) => expect (lower else -1) <= (higher else -1)
    _ => expect worse is :over(_, _)
  }
}

// Transformers for tests to draw, and a slow model that follows one a minute at a time.
import random
import ./thermal {
  Ambient, Celsius, Conditions, Load, LossRatio, Minutes, OilMinutes, Percent, Rise, Transformer,
  oil_lag,
}

// ## Drawn transformers

// A transformer and its weather. These can be anything that the program accepts.
pub data Drawn {
  oil_rise: Rise,
  winding_rise: Rise,
  loss_ratio: LossRatio,
  oil_minutes: OilMinutes,
  oil_limit: Celsius,
  hot_spot_limit: Celsius,
  max_load: Load,
  start_oil: Celsius,
  ambients: [Ambient; 12],
}

pub type Share = Int where 0 <= it <= 100

// Most `Drawn` values can carry no load or any load, so this draws from real nameplates instead.
// The air moves by up to 4 degrees an hour.
pub fn realistic(seed: u64) -> Drawn {
  var rng = random.new(seed)
  var air = -10.0 + 50.0 * rng.float(), ambients: [Ambient; 12] = [0.0; 12]
  for edit ambient in ambients {
    air = (air + 8.0 * rng.float() - 4.0).clamp(-30.0, 50.0)
    ambient = air
  }

  oil_limit = 95.0 + 20.0 * rng.float()
  Drawn {
    oil_rise: 40.0 + 25.0 * rng.float(),
    winding_rise: 15.0 + 20.0 * rng.float(),
    loss_ratio: 2.0 + 8.0 * rng.float(),
    oil_minutes: 60 + rng.below(241),
    oil_limit,
    hot_spot_limit: oil_limit + 15.0 + 35.0 * rng.float(),
    max_load: 120 + rng.below(81),
    start_oil: 30.0 + 50.0 * rng.float(),
    ambients,
  }
}

pub const mill_lane = Drawn {
  oil_rise: 55.0,
  winding_rise: 25.0,
  loss_ratio: 4.0,
  oil_minutes: 180,
  oil_limit: 110.0,
  hot_spot_limit: 140.0,
  max_load: 150,
  start_oil: 60.0,
  ambients: [30.0; 12],
}

// Each end of the range comes up one time in ten.
fn between(edit rng: random.Rng, low: F64, high: F64) -> F64 {
  match rng.below(10) {
    0 => low
    1 => high
    else => low + (high - low) * rng.float()
  }
}

// Mill Lane with any time constant, in air that can jump from one hour to the next. Its oil starts
// within its limit, and the air alone can't take it over.
pub fn in_changeable_air(seed: u64) -> Drawn {
  var rng = random.new(seed), ambients: [Ambient; 12] = [0.0; 12]
  for edit ambient in ambients { ambient = between(edit rng, -30.0, 50.0) }
  Drawn {
    ..mill_lane,
    oil_minutes: between(edit rng, 30.0, 1440.0).to_int() else panic("it's a number"),
    oil_limit: if rng.below(2) == 0 { 100.0 } else { 110.0 },
    start_oil: between(edit rng, 20.0, 100.0),
    ambients,
  }
}

// A realistic transformer, but with one limit so low that the air alone may take its oil there.
pub fn with_low_ceiling(seed: u64) -> Drawn {
  drawn = realistic(seed)
  var rng = random.new(seed +% 1)
  ceiling = drawn.ambients[0] + 5.0 + 15.0 * rng.float()
  start_oil = ceiling + 1.0 - 10.0 * rng.float()
  if rng.below(2) == 0 {
    Drawn { ..drawn, start_oil, oil_limit: ceiling }
  } else {
    Drawn { ..drawn, start_oil, hot_spot_limit: ceiling }
  }
}

pub type NearLimit = F64 where -15.0 <= it <= 15.0

pub type Warming = F64 where 0.0 <= it <= 20.0

pub fn Drawn.warmed(self, warming: [Warming; 12]) -> Drawn {
  var warmer = copy self
  for hour, degrees in warming { warmer.ambients[hour] += degrees }
  warmer
}

fn Drawn.transformer(self) -> Transformer {
  Transformer {
    oil_rise: @oil_rise,
    winding_rise: @winding_rise,
    loss_ratio: @loss_ratio,
    oil_lag: oil_lag(@oil_minutes),
    oil_limit: @oil_limit,
    hot_spot_limit: @hot_spot_limit,
    max_load: @max_load,
  }
}

pub fn Drawn.conditions(self, first_minutes: Minutes = 60) -> Conditions {
  Conditions {
    transformer: @transformer(),
    start_oil: @start_oil,
    first_minutes,
    ambients: @ambients,
  }
}

pub fn Drawn.allowed_loads(self, first_minutes: Minutes = 60) -> List<Percent> {
  @conditions(first_minutes).schedule().map(allowance => allowance.load)
}

pub fn Drawn.ceiling(self) -> F64 { min(@oil_limit, @hot_spot_limit) }

pub fn Drawn.settled_winding(self, load: Percent) -> F64 {
  @winding_rise * (F64(load) / 100.0).powi(2)
}

// ## The slow model

// Follows README.md's equations a minute at a time, and shares no code with the model.
pub data Running { ratings: Drawn, oil: F64, winding: F64, winding_minutes: F64 }

// The winding starts at this share of its rise at the maximum load.
pub fn Drawn.start(self, winding_share: Share, winding_minutes: F64 = 10.0) -> Running {
  most = @winding_rise * (F64(@max_load) / 100.0).powi(2)
  winding = most * F64(winding_share) / 100.0
  Running { ratings: self, oil: @start_oil, winding, winding_minutes }
}

pub fn Running.hot_spot(self) -> F64 { @oil + @winding }

fn Running.run_minute(edit self, ambient: F64, percent: F64) {
  squared = (percent / 100.0).powi(2)
  losses = (1.0 + @ratings.loss_ratio * squared) / (1.0 + @ratings.loss_ratio)
  oil_step = 1.0 - (-1.0 / F64(@ratings.oil_minutes)).exp()
  @oil += (ambient + @ratings.oil_rise * losses - @oil) * oil_step
  @winding += (@ratings.winding_rise * squared - @winding) * (1.0 - (-1.0 / @winding_minutes).exp())
}

// The highest temperatures that a transformer has been at.
pub data Peaks { oil: F64, hot_spot: F64 }

pub fn Running.run_hour(edit self, ambient: F64, percent: F64) -> Peaks {
  // The winding takes up the new load before the oil has had time to cool.
  winding = @ratings.winding_rise * (percent / 100.0).powi(2)
  var peaks = Peaks { oil: @oil, hot_spot: @oil + winding }
  for _ in 0..60 {
    @run_minute(ambient, percent)
    peaks = Peaks { oil: max(peaks.oil, @oil), hot_spot: max(peaks.hot_spot, @hot_spot()) }
  }

  peaks
}

type WindingMinutes = Int where 1 <= it <= 10
type Minute = Int where 0 <= it <= 59

// When and how a transformer starts, and how much of each hour's allowance is left unused.
pub data Use {
  first_minute: Minute,
  winding_share: Share,
  winding_minutes: WindingMinutes,
  unused: [Share; 12]?,
}

pub fn Use.first_minutes(self) -> Minutes { 60 - @first_minute }

// One minute of a transformer's life. `oil` and `hot_spot` are at its end.
pub data Step { hour: Size, oil_before: F64, oil: F64, hot_spot: F64, is_still_cooling: Bool }

// Returns each minute of carrying these loads, less what's left unused.
pub fn Drawn.follow(self, loads: [Percent], use: Use) -> List<Step> {
  var running = @start(use.winding_share, F64(use.winding_minutes)), steps = List<Step>()
  first_whole_hour = if use.first_minute == 0 { 0 } else { 1 }
  for hour, load in loads {
    unused = use.unused.map(shares => shares[hour]) else 0
    first_minute = if hour == 0 { use.first_minute } else { 0 }
    for _ in first_minute..60 {
      (oil_before, hot_spot_before) = (running.oil, running.hot_spot())
      running.run_minute(@ambients[hour], F64(load * (100 - unused)) / 100.0)
      hot_spot = running.hot_spot()
      is_still_cooling = hour <= first_whole_hour and hot_spot < hot_spot_before
      steps.push(Step { hour, oil_before, oil: running.oil, hot_spot, is_still_cooling })
    }
  }

  steps
}

// No load can undo at once a hot spot that was over its limit when the run began.
pub fn Drawn.expect_within_limits(self, step: Step) {
  expect step.oil <= @oil_limit + 1e-9
  expect step.hot_spot <= @hot_spot_limit + 1e-9 or step.is_still_cooling
}

// How hot a transformer gets in an hour, and how much load that allows.
//
// The top oil moves slowly toward the ambient plus a rise that follows the losses. The winding's
// hot spot moves quickly toward a further rise above the oil. Both grow with the load's square.
//
// Plans are in thermal_plans.stet. The two files of rules say what's proved, and lemmas/ says why.
part thermal_plans, thermal_rules, thermal_plan_rules
part lemmas/one_hour, lemmas/hotter_air, lemmas/safety, lemmas/oil_limit, lemmas/planned_loads

// A percentage of the nameplate rating. Loading guides go no higher than twice the nameplate.
pub type Load = Int where 0 <= it <= 200

// The air at a transformer, in degrees Celsius. This has room for any reading plus any offset.
pub type Ambient = F64 where -90.0 <= it <= 100.0

pub type Celsius = F64 where -90.0 <= it <= 250.0
pub type Rise = F64 where 1.0 <= it <= 150.0
pub type LossRatio = F64 where 0.1 <= it <= 100.0
pub type OilMinutes = Int where 30 <= it <= 1440

// The share of a gap in temperature that is still there an hour later.
pub type Lag = F64 where 0.1 <= it <= 0.99

// This is for a time constant of 10 minutes. Real windings are at least that quick.
const winding_lag = 0.0025

pub data Transformer {
  oil_rise: Rise,         // top oil above ambient, at the nameplate load
  winding_rise: Rise,     // hot spot above top oil, at the nameplate load
  loss_ratio: LossRatio,  // load losses at the nameplate load, over no-load losses
  oil_lag: Lag,
  oil_limit: Celsius,
  hot_spot_limit: Celsius,
  max_load: Load,
}

// `oil` is a temperature, and not a rise above the ambient, so that the oil doesn't cool at once
// when the air does. `winding` is the hot spot's rise above the oil.
pub data Heat { oil: F64, winding: F64 }
Heat is vector

fn Heat.times(self, other: Heat) -> Heat {
  Heat { oil: @oil * other.oil, winding: @winding * other.winding }
}

// Rounding can make a mean higher than both its parts, which would put oil at a limit over it.
fn not_over_both(mean: F64, a: F64, b: F64) -> F64 {
  if mean > a and mean > b { max(a, b) } else { mean }
}

// Returns `share` of `a`, and the rest of `b`. It's never hotter than both.
fn blend(a: Heat, b: Heat, share: Heat) -> Heat {
  mean = a * share + b * (1.0 - share)
  Heat {
    oil: not_over_both(mean.oil, a.oil, b.oil),
    winding: not_over_both(mean.winding, a.winding, b.winding),
  }
}

// How much of an hour is still to come. Only a run's first hour can have less than all of it.
pub type Minutes = Int where 0 <= it <= 60

// Returns the most heat that these minutes can leave, if a whole hour leads from `start` to `end`.
// Cooling is quickest at first, so they give at least their share of it.
fn heat_left(start: Heat, end: Heat, minutes: Minutes) -> Heat {
  if minutes == 60 { return end }

  share = F64(minutes) / 60.0
  partway = blend(end, start, Heat { oil: share, winding: share })
  Heat { oil: max(end.oil, partway.oil), winding: max(end.winding, partway.winding) }
}

// Returns the heat that an hour is judged by. The winding heats within minutes, while oil that is
// cooling is still near where it started.
fn peak_heat(start: Heat, end: Heat) -> Heat {
  Heat { oil: max(start.oil, end.oil), winding: end.winding }
}

pub table Limit | label: Str {
  top_oil       | "top oil"
  hot_spot      | "hot spot"
  max_load      | "maximum load"
}

pub fn oil_lag(time_constant: OilMinutes) -> Lag { (-60.0 / F64(time_constant)).exp() }

// The hot spot is never cooler than the oil, so both limits bound the oil.
pub fn Transformer.oil_ceiling(self) -> Celsius { min(@oil_limit, @hot_spot_limit) }

// Returns the rises that this load would reach if it were held for ever.
fn Transformer.settled_rises(self, load: Load) -> Heat {
  claim -1000.0 <= result.oil <= 1000.0 and 0.0 <= result.winding <= 1000.0
  claim follows_loading_guide(self, load, result)

  idle_rise = @oil_rise / (1.0 + @loss_ratio)
  at_nameplate = Heat { oil: @oil_rise - idle_rise, winding: @winding_rise }
  Heat { oil: idle_rise, winding: 0.0 } + at_nameplate * (F64(load * load) / 10_000.0)
}

fn Transformer.after_hour(self, start: Heat, ambient: Ambient, load: Load) -> Heat {
  target = Heat { oil: ambient, winding: 0.0 } + @settled_rises(load)
  blend(start, target, Heat { oil: @oil_lag, winding: winding_lag })
}

fn Transformer.limit_passed_by(self, heat: Heat) -> Limit? {
  if not (heat.oil <= @oil_limit) { return :top_oil }
  if not (heat.oil <= @hot_spot_limit - heat.winding) { return :hot_spot }
  none
}

// Returns a limit that this heat would pass in the `later` hours with no load.
fn Transformer.limit_passed_later(self, start: Heat, later: [Ambient]) -> Limit? {
  claim (result is none) == is_within_limits_later(self, start, later)
  claim if result is some(limit) { is_passed_later(self, limit, start, later) }

  var heat = start
  for hour, ambient in later {
    invariant is_within_limits_later(self, start, later)
      == is_within_limits_later(self, heat, later[hour..])
    invariant every limit: Limit {
      if is_passed_later(self, limit, heat, later[hour..]) {
        is_passed_later(self, limit, start, later)
      }
    }

    heat = @after_hour(heat, ambient, 0)
    if @limit_passed_by(heat) is some(limit) { return limit }
  }

  none
}

// Returns a limit that an hour at this load would pass, then or in one of the `later` hours.
fn Transformer.limit_passed_now_or_later(
  self,
  start: Heat,
  ambient: Ambient,
  load: Load,
  later: [Ambient],
  minutes: Minutes,
) -> Limit? {
  end = @after_hour(start, ambient, load)
  if @limit_passed_by(peak_heat(start, end)) is some(limit) { return limit }

  // In hot enough air the oil goes on warming with no load, so this hour has to leave room for
  // that.
  @limit_passed_later(heat_left(start, end, minutes), later)
}

// Returns the largest load that passes no limit now or later, or 0 if there's none.
fn Transformer.allowable_load(
  self,
  start: Heat,
  ambient: Ambient,
  later: [Ambient],
  minutes: Minutes,
) -> Load {
  claim result <= @max_load
  claim result == 0 or @limit_passed_now_or_later(start, ambient, result, later, minutes) is none
  claim every load in result + 1..=@max_load {
    @limit_passed_now_or_later(start, ambient, load, later, minutes) is not none
  }

  for load in reverse 1..@max_load + 1 {
    if @limit_passed_now_or_later(start, ambient, load, later, minutes) is none { return load }
  }

  0
}

// Returns the most heat that an hour within the limits can leave behind.
//
// This isn't just the heat at the allowable load. That is rounded down to a whole percent, so a
// hotter hour could leave cooler oil, and so raise the next hour's allowance. Here a load that
// would pass a limit counts as having reached it.
fn Transformer.hottest_after(self, start: Heat, ambient: Ambient) -> Heat {
  claim identical(result.oil, hottest_oil(self, start, ambient, @max_load))
  claim identical(result.winding, @after_hour(start, ambient, @max_load).winding)

  ceiling = @oil_ceiling()
  var oil = min(@after_hour(start, ambient, 0).oil, ceiling)
  for load in 1..@max_load + 1 {
    invariant identical(oil, hottest_oil(self, start, ambient, load - 1))

    end = @after_hour(start, ambient, load)
    oil = max(oil, min(end.oil, min(ceiling, @hot_spot_limit - end.winding)))
  }

  Heat { oil, winding: @after_hour(start, ambient, @max_load).winding }
}

// Returns the heat that a schedule assumes these minutes to leave. A transformer that has carried
// a load is within its limits throughout, since a load has to leave room for every later hour. One
// that hasn't may be hotter, and ends with `unloaded_oil`.
fn Transformer.assumed_after(
  self,
  start: Heat,
  ambient: Ambient,
  minutes: Minutes,
  unloaded_oil: F64,
) -> Heat {
  loaded_start = Heat { ..start, oil: min(start.oil, @oil_ceiling()) }
  loaded = heat_left(loaded_start, @hottest_after(start, ambient), minutes)
  Heat { ..loaded, oil: max(loaded.oil, unloaded_oil) }
}

// `limit` is what keeps the load from being any larger.
pub data Allowance { load: Load, limit: Limit }

fn Transformer.allowance(
  self,
  start: Heat,
  ambient: Ambient,
  later: [Ambient],
  minutes: Minutes,
) -> Allowance {
  claim result.load == @allowable_load(start, ambient, later, minutes)
  claim is_held_by_its_limit(self, result, start, ambient, later, minutes)

  load = @allowable_load(start, ambient, later, minutes)
  if load == @max_load { return Allowance { load, limit: :max_load } }

  limit = @limit_passed_now_or_later(start, ambient, load + 1, later, minutes)
    else panic("a larger load passes a limit")
  Allowance { load, limit }
}

// A transformer and the hours ahead of it. This is all that its table, its warning and the judgment
// of a plan depend on, apart from the plan's own loads.
pub data Conditions {
  transformer: Transformer,
  start_oil: Celsius,      // the top oil when the run starts
  first_minutes: Minutes,  // how much of the first hour is left then
  ambients: [Ambient],     // one for each hour
}

fn Conditions.minutes_in(self, hour: Int) -> Minutes {
  if hour == 0 { @first_minutes } else { 60 }
}

// Only the oil is measured, so the winding is taken to be as hot as it's ever allowed to get.
fn Conditions.starting_heat(self) -> Heat {
  Heat { oil: @start_oil, winding: @transformer.settled_rises(@transformer.max_load).winding }
}

// Returns the oil at the end of each hour, with no load from the start.
fn Conditions.unloaded_oil(self) -> List<F64> {
  claim result.size == @ambients.size
  claim every hour, oil in result { identical(oil, unloaded_heat(self, hour + 1).oil) }

  var heat = @starting_heat(), oils = List<F64>()
  for hour, ambient in @ambients {
    invariant identical(heat, unloaded_heat(self, hour))

    heat = heat_left(heat, @transformer.after_hour(heat, ambient, 0), @minutes_in(hour))
    oils.push(heat.oil)
  }

  oils
}

// Returns an allowance for each hour. Each holds even if the earlier ones were used in full.
pub fn Conditions.schedule(self) -> List<Allowance> {
  claim result.size == @ambients.size
  claim every hour in 0..@ambients.size { result[hour].load == allowed_load(self, hour) }
  claim every hour in 0..@ambients.size {
    is_held_by_its_limit(
      @transformer,
      result[hour],
      assumed_heat(self, hour),
      @ambients[hour],
      @ambients[hour + 1..],
      @minutes_in(hour),
    )
  }

  unloaded_oil = @unloaded_oil()
  var heat = @starting_heat(), allowances = List<Allowance>()
  for hour, ambient in @ambients {
    invariant identical(heat, assumed_heat(self, hour))

    minutes = @minutes_in(hour)
    allowances.push(@transformer.allowance(heat, ambient, @ambients[hour + 1..], minutes))
    heat = @transformer.assumed_after(heat, ambient, minutes, unloaded_oil[hour])
  }

  allowances
}

// Why a transformer is too hot, whatever its schedule allows.
pub type Overheating = at_start | with_no_load(hour: Size)

// Says whether the oil starts over its ceiling, or else the first hour that it would end over it
// with no load.
pub fn Conditions.overheating(self) -> Overheating? {
  claim (result is some(:at_start)) == is_over_ceiling(@transformer, @start_oil)
  claim if result is some(:with_no_load(first)) {
    first < @ambients.size
      and is_too_hot_unloaded(self, first)
      and is_over_ceiling(@transformer, @ambients[first] + @transformer.settled_rises(0).oil)
      and every hour in 0..first { not is_too_hot_unloaded(self, hour) }
  }

  claim if result is none {
    every hour in 0..@ambients.size { not is_too_hot_unloaded(self, hour) }
  }

  ceiling = @transformer.oil_ceiling()
  if @start_oil > ceiling { return :at_start }

  first_over = try @unloaded_oil().find_where(oil => oil > ceiling)
  proof only_hot_air_overheats(self, first_over)
  :with_no_load(first_over)
}

// Returns the position of the lowest allowance, which is one that can be held through every hour.
// The earliest wins a tie.
pub fn limiting_hour(allowances: [Allowance]) -> Size {
  require not allowances.is_empty()
  claim result < allowances.size
  claim every allowance in allowances { allowances[result].load <= allowance.load }
  claim every hour in 0..result { allowances[result].load < allowances[hour].load }

  allowances.find_min_by(allowance => allowance.load) else panic("there is an hour")
}

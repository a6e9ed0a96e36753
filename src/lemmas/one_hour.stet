// Facts about a single hour, which the other lemmas build on. Most would be obvious of real
// numbers, and are here because floats round, and may be infinite or NaN.
part of thermal

// ## Floats

// No heat of the program's is NaN, but its type allows that, and then every comparison is false.
spec fn has_no_nan(heat: Heat) -> Bool { not heat.oil.is_nan() and not heat.winding.is_nan() }

// Part of an hour may be none of it, and zero times an infinite heat is NaN. So the lemmas about
// the first hour need its heats to be bounded, above and below. Any bounds that real heats meet
// would do.
spec fn is_bounded(heat: Heat, bound: F64) -> Bool {
  -bound <= heat.oil <= bound and -bound <= heat.winding <= bound
}

// The higher of two numbers is at least either, unless one is NaN.
proof fn max_is_a_bound(low: F64, a: F64, b: F64) {
  require not a.is_nan(), not b.is_nan(), low <= a or low <= b
  claim low <= max(a, b)
}

proof fn sum_is_ordered(a: F64, b: F64, low: F64, high: F64) {
  require a <= b, -3000.0 <= low <= high <= 3000.0
  claim a + low <= b + high

  prove a + low <= b + low
}

// Rounding never swaps the order of two results, even where a value is infinite.
proof fn blend_is_ordered(a: F64, b: F64, low: F64, high: F64, lag: F64) {
  require a <= b, -2000.0 <= low <= high <= 2000.0, 0.001 <= lag <= 0.99
  claim not_over_both(a * lag + low * (1.0 - lag), a, low)
    <= not_over_both(b * lag + high * (1.0 - lag), b, high)

  sum_is_ordered(a * lag, b * lag, low * (1.0 - lag), high * (1.0 - lag))
}

proof fn partway_is_ordered(a: F64, b: F64, low: F64, high: F64, share: F64) {
  require -1000.0 <= a <= b <= 1000.0, -2000.0 <= low <= high <= 2000.0, 0.0 <= share <= 1.0
  claim max(low, not_over_both(low * share + a * (1.0 - share), low, a))
    <= max(high, not_over_both(high * share + b * (1.0 - share), high, b))

  sum_is_ordered(low * share, high * share, a * (1.0 - share), b * (1.0 - share))
}

// ## A whole hour

proof fn cooler_is_within_limits(transformer: Transformer, a: Heat, b: Heat) {
  require is_no_hotter(a, b), is_within_limits(transformer, b)
  claim is_within_limits(transformer, a)
}

proof fn oil_within_limits_is_not_over(transformer: Transformer, heat: Heat) {
  require is_within_limits(transformer, heat), heat.winding >= 0.0
  claim heat.oil <= transformer.hot_spot_limit
}

proof fn rises_are_ordered(transformer: Transformer, light: Load, heavy: Load) {
  require light <= heavy
  claim is_no_hotter(transformer.settled_rises(light), transformer.settled_rises(heavy))

  prove light * light <= heavy * heavy
  prove F64(light * light) / 10_000.0 <= F64(heavy * heavy) / 10_000.0
  prove transformer.oil_rise - transformer.oil_rise / (1.0 + transformer.loss_ratio) >= 0.0
}

proof fn hour_is_ordered(
  transformer: Transformer,
  a: Heat,
  b: Heat,
  cooler: Ambient,
  hotter: Ambient,
  load: Load,
) {
  spec end_a = transformer.after_hour(a, cooler, load)
  spec end_b = transformer.after_hour(b, hotter, load)

  require is_no_hotter(a, b), cooler <= hotter

  claim is_no_hotter(end_a, end_b)
  claim if a.winding == b.winding { end_a.winding == end_b.winding }

  rises = transformer.settled_rises(load)
  blend_is_ordered(a.oil, b.oil, cooler + rises.oil, hotter + rises.oil, transformer.oil_lag)
  blend_is_ordered(a.winding, b.winding, 0.0 + rises.winding, 0.0 + rises.winding, winding_lag)
}

proof fn lighter_is_cooler(
  transformer: Transformer,
  a: Heat,
  b: Heat,
  ambient: Ambient,
  light: Load,
  heavy: Load,
) {
  require is_no_hotter(a, b), light <= heavy
  claim is_no_hotter(
    transformer.after_hour(a, ambient, light),
    transformer.after_hour(b, ambient, heavy),
  )

  rises_are_ordered(transformer, light, heavy)
  low = transformer.settled_rises(light)
  high = transformer.settled_rises(heavy)
  blend_is_ordered(a.oil, b.oil, ambient + low.oil, ambient + high.oil, transformer.oil_lag)
  blend_is_ordered(a.winding, b.winding, 0.0 + low.winding, 0.0 + high.winding, winding_lag)
}

proof fn hour_leaves_no_nan(transformer: Transformer, start: Heat, ambient: Ambient, load: Load) {
  require has_no_nan(start)
  claim has_no_nan(transformer.after_hour(start, ambient, load))

  // Only a NaN fails to be "no hotter" than itself.
  hour_is_ordered(transformer, start, start, ambient, ambient, load)
}

proof fn hour_is_finite(transformer: Transformer, start: Heat, ambient: Ambient, load: Load) {
  require is_bounded(start, 1000.0)
  claim is_bounded(transformer.after_hour(start, ambient, load), 2000.0)
}

proof fn hour_leaves_no_negative_winding(
  transformer: Transformer,
  start: Heat,
  ambient: Ambient,
  load: Load,
) {
  require start.winding >= 0.0
  claim transformer.after_hour(start, ambient, load).winding >= 0.0

  blend_is_ordered(
    0.0,
    start.winding,
    0.0,
    0.0 + transformer.settled_rises(load).winding,
    winding_lag,
  )
}

// An hour ends no hotter than the higher of where it starts and where it would settle.
proof fn hour_is_not_over_both(
  transformer: Transformer,
  start: Heat,
  ambient: Ambient,
  load: Load,
) {
  spec end = transformer.after_hour(start, ambient, load)
  spec rises = transformer.settled_rises(load)

  require has_no_nan(start)

  claim end.oil <= max(start.oil, ambient + rises.oil)
  claim end.winding <= max(start.winding, rises.winding)

  hour_leaves_no_nan(transformer, start, ambient, load)
  prove 0.0 + rises.winding <= rises.winding
}

// ## Part of an hour

proof fn heat_left_is_ordered(start: Heat, a: Heat, b: Heat, minutes: Minutes) {
  require is_bounded(start, 1000.0),
    is_bounded(a, 2000.0),
    is_bounded(b, 2000.0),
    is_no_hotter(a, b)
  claim is_no_hotter(heat_left(start, a, minutes), heat_left(start, b, minutes))
  claim if a.winding == b.winding {
    heat_left(start, a, minutes).winding == heat_left(start, b, minutes).winding
  }

  share = F64(minutes) / 60.0
  partway_is_ordered(start.oil, start.oil, a.oil, b.oil, share)
  partway_is_ordered(start.winding, start.winding, a.winding, b.winding, share)
  if a.winding == b.winding {
    partway_is_ordered(start.winding, start.winding, b.winding, a.winding, share)
  }
}

proof fn heat_left_is_not_over_both(start: Heat, end: Heat, minutes: Minutes) {
  require has_no_nan(start), has_no_nan(end)
  require minutes == 60 or (is_bounded(start, 1000.0) and is_bounded(end, 2000.0))
  claim heat_left(start, end, minutes).oil <= max(start.oil, end.oil)
  claim heat_left(start, end, minutes).winding <= max(start.winding, end.winding)
}

// If a whole first hour ends under `bound`, what's left of it ends under `heat_left` of that bound.
proof fn first_end_is_bounded(conditions: Conditions, load: Load, first_end: Heat, bound: Heat) {
  spec transformer = conditions.transformer
  spec ambients = conditions.ambients
  spec start = conditions.starting_heat()

  require can_end_first_hour(conditions, load, first_end)
  require is_no_hotter(transformer.after_hour(start, ambients[0], load), bound),
    is_bounded(bound, 2000.0)

  claim is_no_hotter(first_end, heat_left(start, bound, conditions.first_minutes))

  hour_is_finite(transformer, start, ambients[0], load)
  end = transformer.after_hour(start, ambients[0], load)
  heat_left_is_ordered(start, end, bound, conditions.first_minutes)
}

// ## The most heat that a load can leave

proof fn hottest_oil_is_finite(
  transformer: Transformer,
  start: Heat,
  ambient: Ambient,
  load: Load,
) {
  require is_bounded(start, 1000.0)
  claim -2000.0 <= hottest_oil(transformer, start, ambient, load) <= 2000.0

  hour_is_finite(transformer, start, ambient, load)
  if load > 0 { hottest_oil_is_finite(transformer, start, ambient, load - 1) }
}

proof fn hottest_heat_is_finite(transformer: Transformer, start: Heat, ambient: Ambient) {
  require is_bounded(start, 1000.0)
  claim is_bounded(transformer.hottest_after(start, ambient), 2000.0)

  hour_is_finite(transformer, start, ambient, transformer.max_load)
  hottest_oil_is_finite(transformer, start, ambient, transformer.max_load)
}

spec fn cut_to_ceiling(transformer: Transformer, heat: Heat) -> Heat {
  Heat { ..heat, oil: min(heat.oil, transformer.oil_ceiling()) }
}

// The heat that `assumed_after` takes a load to leave.
spec fn loaded_heat(
  transformer: Transformer,
  start: Heat,
  ambient: Ambient,
  minutes: Minutes,
) -> Heat {
  end = transformer.hottest_after(start, ambient)
  heat_left(cut_to_ceiling(transformer, start), end, minutes)
}

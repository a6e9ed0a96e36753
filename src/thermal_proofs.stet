// The rules about whole schedules, and the lemmas that prove them.
part of thermal

// At the same starting temperatures, a hotter ambient never gives a larger allowable load, in that
// hour or in any other.
pub proof fn hotter_never_allows_more(cooler: Conditions, hotter: Conditions, hour: Size) {
  require hour < cooler.ambients.size, differ_by_hotter_air(cooler, hotter)
  claim hotter.schedule()[hour].load <= cooler.schedule()[hour].load

  assumed_heat_is_ordered(cooler, hotter, hour)
  allowance_is_ordered(
    cooler.transformer,
    assumed_heat(cooler, hour),
    assumed_heat(hotter, hour),
    cooler.ambients[hour],
    hotter.ambients[hour],
    cooler.ambients[hour + 1..],
    hotter.ambients[hour + 1..],
    cooler.minutes_in(hour),
  )
}

// Under any loads that keep within its schedule, a transformer ends each hour within its limits,
// even an hour that allows no load. It can only be too hot if it hasn't been allowed any load yet,
// and then no schedule could have kept it cooler.
//
// The first hour may be too short for a winding that started too hot to cool. So that one is judged
// by where a whole hour would end, and the rest go on from `first_end`, where it really ends.
pub proof fn schedule_is_safe(conditions: Conditions, loads: [Load], first_end: Heat, hour: Size) {
  spec transformer = conditions.transformer
  spec ambients = conditions.ambients

  require hour < ambients.size, loads.size == ambients.size
  require every at in 0..loads.size { loads[at] <= conditions.schedule()[at].load }

  require can_end_first_hour(conditions, loads[0], first_end)

  claim if hour > 0 {
    is_within_limits(transformer, heat_after(conditions, loads, first_end, hour))
      or every at in 0..=hour { conditions.schedule()[at].load == 0 }
  }

  claim if conditions.schedule()[0].load > 0 {
    is_within_limits(
      transformer,
      transformer.after_hour(conditions.starting_heat(), ambients[0], loads[0]),
    )
  }

  // A winding that's cooler than its oil is only further from the limit.
  raised = Heat { ..first_end, winding: max(first_end.winding, 0.0) }
  schedule_leaves_room(conditions, loads, raised, hour)
  heat_after_is_ordered(conditions, loads, first_end, raised, hour)
  start = conditions.starting_heat()
  allowed = allowed_load(conditions, 0)
  lighter_is_cooler(transformer, start, start, ambients[0], loads[0], allowed)
}

// A transformer that gets no warning, and keeps within its schedule, starts with its oil at or
// under the ceiling and ends every hour so, whether or not it has been allowed any load yet.
pub proof fn oil_is_never_over_without_warning(
  conditions: Conditions,
  loads: [Load],
  first_end: Heat,
  hour: Size,
) {
  spec transformer = conditions.transformer
  spec ambients = conditions.ambients

  require hour < ambients.size, loads.size == ambients.size
  require conditions.overheating() is none
  require every at in 0..loads.size { loads[at] <= conditions.schedule()[at].load }

  require can_end_first_hour(conditions, loads[0], first_end)
  require first_end.winding >= 0.0

  spec oil = heat_after(conditions, loads, first_end, hour).oil
  claim conditions.start_oil <= transformer.oil_limit
    and conditions.start_oil <= transformer.hot_spot_limit
  claim oil <= transformer.oil_limit and oil <= transformer.hot_spot_limit

  if every at in 0..=hour { loads[at] == 0 } {
    unloaded_heat_is_a_bound(conditions, loads, first_end, hour)
  } else {
    schedule_is_safe(conditions, loads, first_end, hour)
    winding_is_never_negative(conditions, loads, first_end, hour)
    if hour == 0 {
      start = conditions.starting_heat()
      hour_leaves_no_negative_winding(transformer, start, ambients[0], loads[0])
      oil_within_limits_is_not_over(
        transformer,
        transformer.after_hour(start, ambients[0], loads[0]),
      )
    }
  }
}

// Say that the oil starts at or under its limit, and the air alone can't take it over. Then
// whatever minute the run starts in, the top oil never holds back a load that would settle within
// the limit.
pub proof fn oil_at_its_limit_is_not_over(conditions: Conditions, hour: Size) {
  spec transformer = conditions.transformer
  spec ambients = conditions.ambients

  require hour < ambients.size, conditions.start_oil <= transformer.oil_limit
  require every ambient in ambients { not heads_over_oil_limit(transformer, ambient, 0) }

  spec row = conditions.schedule()[hour]
  claim if row.limit is :top_oil {
    heads_over_oil_limit(transformer, ambients[hour], row.load + 1)
  }

  unloaded_oil_stays_under(conditions, hour)
  assumed_heat_is_capped(conditions, hour)
  start = assumed_heat(conditions, hour)
  minutes = conditions.minutes_in(hour)
  if row.limit is :top_oil and not heads_over_oil_limit(transformer, ambients[hour], row.load + 1) {
    oil_stays_under(transformer, start, ambients[hour], row.load + 1, minutes)
    end = transformer.after_hour(start, ambients[hour], row.load + 1)
    top_oil_is_not_passed_later(transformer, heat_left(start, end, minutes), ambients[hour + 1..])
  }
}

// If with no load the oil would begin a later hour at or under the ceiling, then however hot it has
// been, that hour allows at least as much as if the run started then, with oil at the ceiling.
pub proof fn cooled_oil_is_not_held_back(conditions: Conditions, hour: Size) {
  spec transformer = conditions.transformer
  spec ambients = conditions.ambients
  spec ceiling = min(transformer.oil_limit, transformer.hot_spot_limit)

  require 0 < hour < ambients.size
  require unloaded_heat(conditions, hour).oil <= ceiling

  spec restarted = Conditions {
    transformer,
    start_oil: ceiling,
    first_minutes: 60,
    ambients: ambients[hour..],
  }

  claim conditions.schedule()[hour].load >= restarted.schedule()[0].load

  assumed_heat_is_capped(conditions, hour)
  allowance_is_ordered(
    transformer,
    assumed_heat(conditions, hour),
    restarted.starting_heat(),
    ambients[hour],
    restarted.ambients[0],
    ambients[hour + 1..],
    restarted.ambients[1..],
    60,
  )
}

spec fn heads_over_oil_limit(transformer: Transformer, ambient: Ambient, load: Int) -> Bool {
  0 <= load <= 200 and ambient + transformer.settled_rises(load).oil > transformer.oil_limit
}

// After part of an hour, a temperature that is rising is short of where the whole hour would take
// it, and one that is falling has gone at least that share of the way.
spec fn can_end_first_hour(conditions: Conditions, load: Load, heat: Heat) -> Bool {
  if conditions.ambients.size == 0 { return false }
  start = conditions.starting_heat()
  end = conditions.transformer.after_hour(start, conditions.ambients[0], load)
  share = F64(conditions.first_minutes) / 60.0
  is_no_hotter(heat, end)
    or (conditions.first_minutes < 60
      and (heat.oil <= end.oil or has_fallen_by(share, start.oil, end.oil, heat.oil))
      and (heat.winding <= end.winding
        or has_fallen_by(share, start.winding, end.winding, heat.winding)))
}

spec fn has_fallen_by(share: F64, start: F64, end: F64, now: F64) -> Bool {
  now <= start and now <= end * share + start * (1.0 - share)
}

// The load that a schedule allows in an hour.
spec fn allowed_load(conditions: Conditions, hour: Int) -> Load {
  ambients = conditions.ambients
  if hour < 0 or hour >= ambients.size { return 0 }
  conditions.transformer.allowable_load(
    assumed_heat(conditions, hour),
    ambients[hour],
    ambients[hour + 1..],
    conditions.minutes_in(hour),
  )
}

// With no load, this heat would end each of the `later` hours within the limits.
spec fn is_within_limits_later(transformer: Transformer, heat: Heat, later: [Ambient]) -> Bool {
  if later.size == 0 { return true }
  next = transformer.after_hour(heat, later[0], 0)
  is_within_limits(transformer, next) and is_within_limits_later(transformer, next, later[1..])
}

spec fn is_within_limits(transformer: Transformer, heat: Heat) -> Bool {
  heat.oil <= transformer.oil_limit and heat.oil <= transformer.hot_spot_limit - heat.winding
}

spec fn is_passed(transformer: Transformer, limit: Limit, heat: Heat) -> Bool {
  match limit {
    :top_oil => not (heat.oil <= transformer.oil_limit)
    :hot_spot => not (heat.oil <= transformer.hot_spot_limit - heat.winding)
    :max_load => false
  }
}

// With no load, this heat would end one of the `later` hours past the limit.
spec fn is_passed_later(
  transformer: Transformer,
  limit: Limit,
  heat: Heat,
  later: [Ambient],
) -> Bool {
  if later.size == 0 { return false }
  next = transformer.after_hour(heat, later[0], 0)
  is_passed(transformer, limit, next) or is_passed_later(transformer, limit, next, later[1..])
}

// One percent more would pass the limit that an allowance names. Oil that is cooling counts at its
// starting temperature.
spec fn is_held_by_its_limit(
  transformer: Transformer,
  allowance: Allowance,
  start: Heat,
  ambient: Ambient,
  later: [Ambient],
  minutes: Minutes,
) -> Bool {
  if allowance.load >= transformer.max_load {
    return allowance.load == transformer.max_load and allowance.limit is :max_load
  }

  end = transformer.after_hour(start, ambient, allowance.load + 1)
  is_passed(transformer, allowance.limit, Heat {
    oil: max(start.oil, end.oil),
    winding: end.winding,
  }) or is_passed_later(transformer, allowance.limit, heat_left(start, end, minutes), later)
}

// These are the settled rises as README.md gives them, to within rounding.
spec fn follows_loading_guide(transformer: Transformer, load: Load, rises: Heat) -> Bool {
  k = F64(load) / 100.0
  ratio = transformer.loss_ratio
  (rises.oil - transformer.oil_rise * (1.0 + ratio * k * k) / (1.0 + ratio)).abs() <= 1e-6
    and (rises.winding - transformer.winding_rise * k * k).abs() <= 1e-6
}

// The heat at the end of an hour, after carrying these loads.
spec fn heat_after(conditions: Conditions, loads: [Load], first_end: Heat, hour: Int) -> Heat {
  if hour <= 0 or hour >= conditions.ambients.size or hour >= loads.size { return first_end }
  conditions.transformer.after_hour(
    heat_after(conditions, loads, first_end, hour - 1),
    conditions.ambients[hour],
    loads[hour],
  )
}

// The heat at the start of an hour, after carrying no load at all.
spec fn unloaded_heat(conditions: Conditions, hour: Int) -> Heat {
  if hour <= 0 or hour > conditions.ambients.size { return conditions.starting_heat() }
  start = unloaded_heat(conditions, hour - 1)
  heat_left(
    start,
    conditions.transformer.after_hour(start, conditions.ambients[hour - 1], 0),
    conditions.minutes_in(hour - 1),
  )
}

spec fn is_over_ceiling(transformer: Transformer, oil: F64) -> Bool {
  oil > transformer.oil_limit or oil > transformer.hot_spot_limit
}

// With no load from the start, the oil ends this hour over the ceiling.
spec fn is_too_hot_unloaded(conditions: Conditions, hour: Int) -> Bool {
  if hour < 0 or hour >= conditions.ambients.size { return false }
  end = unloaded_heat(conditions, hour + 1)
  is_over_ceiling(conditions.transformer, end.oil)
}

// The heat that a schedule assumes at the start of an hour.
spec fn assumed_heat(conditions: Conditions, hour: Int) -> Heat {
  if hour <= 0 or hour > conditions.ambients.size { return conditions.starting_heat() }
  conditions.transformer.assumed_after(
    assumed_heat(conditions, hour - 1),
    conditions.ambients[hour - 1],
    conditions.minutes_in(hour - 1),
    unloaded_heat(conditions, hour).oil,
  )
}

// The oil of `hottest_after`, counting only the loads up to `load`.
spec fn hottest_oil(transformer: Transformer, start: Heat, ambient: Ambient, load: Load) -> F64 {
  end = transformer.after_hour(start, ambient, load)
  if load == 0 { return min(end.oil, transformer.oil_ceiling()) }
  max(
    hottest_oil(transformer, start, ambient, load - 1),
    min(end.oil, min(transformer.oil_ceiling(), transformer.hot_spot_limit - end.winding)),
  )
}

// Rounding never swaps the order of two results, even where a value is infinite.
proof fn blend_is_ordered(a: F64, b: F64, low: F64, high: F64, lag: F64) {
  require a <= b, -2000.0 <= low <= high <= 2000.0, 0.001 <= lag <= 0.99
  claim not_over_both(a * lag + low * (1.0 - lag), a, low)
    <= not_over_both(b * lag + high * (1.0 - lag), b, high)

  sum_is_ordered(a * lag, b * lag, low * (1.0 - lag), high * (1.0 - lag))
}

proof fn sum_is_ordered(a: F64, b: F64, low: F64, high: F64) {
  require a <= b, -3000.0 <= low <= high <= 3000.0
  claim a + low <= b + high

  prove a + low <= b + low
}

spec fn has_no_hotter_oil(a: Heat, b: Heat) -> Bool { a.oil <= b.oil and a.winding == b.winding }

proof fn hour_is_ordered(
  transformer: Transformer,
  a: Heat,
  b: Heat,
  cooler: Ambient,
  hotter: Ambient,
  load: Load,
) {
  spec end_a = transformer.after_hour(a, cooler, load)
  spec end_b = transformer.after_hour(b, hotter, load)

  require is_no_hotter(a, b), cooler <= hotter

  claim is_no_hotter(end_a, end_b)
  claim if a.winding == b.winding { end_a.winding == end_b.winding }

  rises = transformer.settled_rises(load)
  blend_is_ordered(a.oil, b.oil, cooler + rises.oil, hotter + rises.oil, transformer.oil_lag)
  blend_is_ordered(a.winding, b.winding, 0.0 + rises.winding, 0.0 + rises.winding, winding_lag)
}

proof fn hour_leaves_no_nan(transformer: Transformer, start: Heat, ambient: Ambient, load: Load) {
  require has_no_nan(start)
  claim has_no_nan(transformer.after_hour(start, ambient, load))

  // Only a NaN fails to be "no hotter" than itself.
  hour_is_ordered(transformer, start, start, ambient, ambient, load)
}

spec fn is_no_hotter_air(cooler: [Ambient], hotter: [Ambient]) -> Bool {
  cooler.size == hotter.size and every at in 0..cooler.size { cooler[at] <= hotter[at] }
}

proof fn cooler_is_within_limits_later(
  transformer: Transformer,
  a: Heat,
  b: Heat,
  cooler: [Ambient],
  hotter: [Ambient],
) {
  require is_no_hotter(a, b), is_no_hotter_air(cooler, hotter)
  claim if is_within_limits_later(transformer, b, hotter) {
    is_within_limits_later(transformer, a, cooler)
  }

  if cooler.size > 0 {
    rises = transformer.settled_rises(0)
    blend_is_ordered(
      a.oil,
      b.oil,
      cooler[0] + rises.oil,
      hotter[0] + rises.oil,
      transformer.oil_lag,
    )
    blend_is_ordered(a.winding, b.winding, 0.0 + rises.winding, 0.0 + rises.winding, winding_lag)
    next_a = transformer.after_hour(a, cooler[0], 0)
    next_b = transformer.after_hour(b, hotter[0], 0)
    if is_within_limits(transformer, next_b) {
      cooler_is_within_limits(transformer, next_a, next_b)
    }

    cooler_is_within_limits_later(transformer, next_a, next_b, cooler[1..], hotter[1..])
  }
}

// Part of an hour may be none of it, and zero times an infinite heat is NaN. So the lemmas about
// the first hour need its heats to be bounded, above and below. Any bounds that real heats meet
// would do.
spec fn is_bounded(heat: Heat, bound: F64) -> Bool {
  -bound <= heat.oil <= bound and -bound <= heat.winding <= bound
}

proof fn hour_is_finite(transformer: Transformer, start: Heat, ambient: Ambient, load: Load) {
  require is_bounded(start, 1000.0)
  claim is_bounded(transformer.after_hour(start, ambient, load), 2000.0)
}

proof fn hottest_oil_is_finite(
  transformer: Transformer,
  start: Heat,
  ambient: Ambient,
  load: Load,
) {
  require is_bounded(start, 1000.0)
  claim -2000.0 <= hottest_oil(transformer, start, ambient, load) <= 2000.0

  hour_is_finite(transformer, start, ambient, load)
  if load > 0 { hottest_oil_is_finite(transformer, start, ambient, load - 1) }
}

proof fn hottest_heat_is_finite(transformer: Transformer, start: Heat, ambient: Ambient) {
  require is_bounded(start, 1000.0)
  claim is_bounded(transformer.hottest_after(start, ambient), 2000.0)

  hour_is_finite(transformer, start, ambient, transformer.max_load)
  hottest_oil_is_finite(transformer, start, ambient, transformer.max_load)
}

proof fn partway_is_ordered(a: F64, b: F64, low: F64, high: F64, share: F64) {
  require -1000.0 <= a <= b <= 1000.0, -2000.0 <= low <= high <= 2000.0, 0.0 <= share <= 1.0
  claim max(low, not_over_both(low * share + a * (1.0 - share), low, a))
    <= max(high, not_over_both(high * share + b * (1.0 - share), high, b))

  sum_is_ordered(low * share, high * share, a * (1.0 - share), b * (1.0 - share))
}

proof fn heat_left_is_ordered(start: Heat, a: Heat, b: Heat, minutes: Minutes) {
  require is_bounded(start, 1000.0),
    is_bounded(a, 2000.0),
    is_bounded(b, 2000.0),
    is_no_hotter(a, b)
  claim is_no_hotter(heat_left(start, a, minutes), heat_left(start, b, minutes))
  claim if a.winding == b.winding {
    heat_left(start, a, minutes).winding == heat_left(start, b, minutes).winding
  }

  share = F64(minutes) / 60.0
  partway_is_ordered(start.oil, start.oil, a.oil, b.oil, share)
  partway_is_ordered(start.winding, start.winding, a.winding, b.winding, share)
  if a.winding == b.winding {
    partway_is_ordered(start.winding, start.winding, b.winding, a.winding, share)
  }
}

proof fn first_end_is_bounded(conditions: Conditions, load: Load, first_end: Heat, bound: Heat) {
  spec transformer = conditions.transformer
  spec ambients = conditions.ambients
  spec start = conditions.starting_heat()

  require can_end_first_hour(conditions, load, first_end)
  require is_no_hotter(transformer.after_hour(start, ambients[0], load), bound),
    is_bounded(bound, 2000.0)

  claim is_no_hotter(first_end, heat_left(start, bound, conditions.first_minutes))

  hour_is_finite(transformer, start, ambients[0], load)
  end = transformer.after_hour(start, ambients[0], load)
  heat_left_is_ordered(start, end, bound, conditions.first_minutes)
}

proof fn allowance_is_ordered(
  transformer: Transformer,
  a: Heat,
  b: Heat,
  cooler: Ambient,
  hotter: Ambient,
  cooler_later: [Ambient],
  hotter_later: [Ambient],
  minutes: Minutes,
) {
  require is_no_hotter(a, b), cooler <= hotter, is_no_hotter_air(cooler_later, hotter_later)
  require minutes == 60 or (identical(a, b) and is_bounded(a, 1000.0))
  claim transformer.allowable_load(b, hotter, hotter_later, minutes)
    <= transformer.allowable_load(a, cooler, cooler_later, minutes)

  load = transformer.allowable_load(b, hotter, hotter_later, minutes)
  hour_is_ordered(transformer, a, b, cooler, hotter, load)
  if minutes < 60 {
    hour_is_finite(transformer, a, cooler, load)
    heat_left_is_ordered(
      a,
      transformer.after_hour(a, cooler, load),
      transformer.after_hour(b, hotter, load),
      minutes,
    )
  }

  cooler_is_within_limits_later(
    transformer,
    heat_left(a, transformer.after_hour(a, cooler, load), minutes),
    heat_left(b, transformer.after_hour(b, hotter, load), minutes),
    cooler_later,
    hotter_later,
  )
  if load > 0 {
    cooler_is_within_limits(
      transformer,
      peak_heat(a, transformer.after_hour(a, cooler, load)),
      peak_heat(b, transformer.after_hour(b, hotter, load)),
    )
  }
}

proof fn hottest_oil_is_ordered(
  transformer: Transformer,
  a: Heat,
  b: Heat,
  cooler: Ambient,
  hotter: Ambient,
  load: Load,
) {
  require has_no_hotter_oil(a, b), cooler <= hotter
  claim hottest_oil(transformer, a, cooler, load) <= hottest_oil(transformer, b, hotter, load)

  hour_is_ordered(transformer, a, b, cooler, hotter, load)
  if load > 0 {
    hottest_oil_is_ordered(transformer, a, b, cooler, hotter, load - 1)
    end_a = transformer.after_hour(a, cooler, load)
    end_b = transformer.after_hour(b, hotter, load)
    capped_a =
      min(end_a.oil, min(transformer.oil_ceiling(), transformer.hot_spot_limit - end_a.winding))
    capped_b =
      min(end_b.oil, min(transformer.oil_ceiling(), transformer.hot_spot_limit - end_b.winding))
    prove capped_a <= capped_b
  }
}

proof fn unloaded_heat_is_ordered(cooler: Conditions, hotter: Conditions, hour: Size) {
  spec transformer = cooler.transformer

  require hour <= cooler.ambients.size, differ_by_hotter_air(cooler, hotter)

  claim is_no_hotter(unloaded_heat(cooler, hour), unloaded_heat(hotter, hour))

  if hour > 0 {
    unloaded_heat_is_ordered(cooler, hotter, hour - 1)
    a = unloaded_heat(cooler, hour - 1)
    b = unloaded_heat(hotter, hour - 1)
    hour_is_ordered(transformer, a, b, cooler.ambients[hour - 1], hotter.ambients[hour - 1], 0)
    if hour == 1 {
      hour_is_finite(transformer, a, cooler.ambients[0], 0)
      heat_left_is_ordered(
        a,
        transformer.after_hour(a, cooler.ambients[0], 0),
        transformer.after_hour(b, hotter.ambients[0], 0),
        cooler.first_minutes,
      )
    }
  }
}

proof fn unloaded_heat_has_no_nan(conditions: Conditions, hour: Size) {
  require hour <= conditions.ambients.size
  claim has_no_nan(unloaded_heat(conditions, hour))

  // Only a NaN fails to be "no hotter" than itself.
  unloaded_heat_is_ordered(conditions, conditions, hour)
}

spec fn cut_to_ceiling(transformer: Transformer, heat: Heat) -> Heat {
  Heat { ..heat, oil: min(heat.oil, transformer.oil_ceiling()) }
}

// The heat that `assumed_after` takes a load to leave.
spec fn loaded_heat(
  transformer: Transformer,
  start: Heat,
  ambient: Ambient,
  minutes: Minutes,
) -> Heat {
  end = transformer.hottest_after(start, ambient)
  heat_left(cut_to_ceiling(transformer, start), end, minutes)
}

proof fn loaded_heat_is_ordered(
  transformer: Transformer,
  a: Heat,
  b: Heat,
  cooler: Ambient,
  hotter: Ambient,
  minutes: Minutes,
) {
  require has_no_hotter_oil(a, b), cooler <= hotter
  require minutes == 60 or (identical(a, b) and is_bounded(a, 1000.0))
  claim has_no_hotter_oil(
    loaded_heat(transformer, a, cooler, minutes),
    loaded_heat(transformer, b, hotter, minutes),
  )

  hour_is_ordered(transformer, a, b, cooler, hotter, transformer.max_load)
  hottest_oil_is_ordered(transformer, a, b, cooler, hotter, transformer.max_load)
  if minutes < 60 {
    hottest_heat_is_finite(transformer, a, cooler)
    heat_left_is_ordered(
      cut_to_ceiling(transformer, a),
      transformer.hottest_after(a, cooler),
      transformer.hottest_after(b, hotter),
      minutes,
    )
  }
}

proof fn assumed_heat_is_ordered(cooler: Conditions, hotter: Conditions, hour: Size) {
  require hour <= cooler.ambients.size, differ_by_hotter_air(cooler, hotter)
  claim has_no_hotter_oil(assumed_heat(cooler, hour), assumed_heat(hotter, hour))

  if hour > 0 {
    assumed_heat_is_ordered(cooler, hotter, hour - 1)
    a = assumed_heat(cooler, hour - 1)
    b = assumed_heat(hotter, hour - 1)
    minutes = cooler.minutes_in(hour - 1)
    loaded_heat_is_ordered(
      cooler.transformer,
      a,
      b,
      cooler.ambients[hour - 1],
      hotter.ambients[hour - 1],
      minutes,
    )
    unloaded_heat_is_ordered(cooler, hotter, hour)
  }
}

spec fn is_no_hotter(a: Heat, b: Heat) -> Bool { a.oil <= b.oil and a.winding <= b.winding }

// No heat of the program's is NaN, but its type allows that, and then every comparison is false.
spec fn has_no_nan(heat: Heat) -> Bool { not heat.oil.is_nan() and not heat.winding.is_nan() }

proof fn cooler_is_within_limits(transformer: Transformer, a: Heat, b: Heat) {
  require is_no_hotter(a, b), is_within_limits(transformer, b)
  claim is_within_limits(transformer, a)
}

proof fn rises_are_ordered(transformer: Transformer, light: Load, heavy: Load) {
  require light <= heavy
  claim is_no_hotter(transformer.settled_rises(light), transformer.settled_rises(heavy))

  prove light * light <= heavy * heavy
  prove F64(light * light) / 10_000.0 <= F64(heavy * heavy) / 10_000.0
  prove transformer.oil_rise - transformer.oil_rise / (1.0 + transformer.loss_ratio) >= 0.0
}

proof fn lighter_is_cooler(
  transformer: Transformer,
  a: Heat,
  b: Heat,
  ambient: Ambient,
  light: Load,
  heavy: Load,
) {
  require is_no_hotter(a, b), light <= heavy
  claim is_no_hotter(
    transformer.after_hour(a, ambient, light),
    transformer.after_hour(b, ambient, heavy),
  )

  rises_are_ordered(transformer, light, heavy)
  low = transformer.settled_rises(light)
  high = transformer.settled_rises(heavy)
  blend_is_ordered(a.oil, b.oil, ambient + low.oil, ambient + high.oil, transformer.oil_lag)
  blend_is_ordered(a.winding, b.winding, 0.0 + low.winding, 0.0 + high.winding, winding_lag)
}

proof fn hottest_oil_is_a_bound(
  transformer: Transformer,
  start: Heat,
  ambient: Ambient,
  load: Load,
  up_to: Load,
) {
  require has_no_nan(start), load <= up_to
  require load == 0 or is_within_limits(transformer, transformer.after_hour(start, ambient, load))
  claim min(transformer.after_hour(start, ambient, load).oil, transformer.oil_ceiling())
    <= hottest_oil(transformer, start, ambient, up_to)

  // Without these steps the search is long, and doesn't always end in a proof.
  end = transformer.after_hour(start, ambient, load)
  hour_leaves_no_nan(transformer, start, ambient, load)
  if up_to > 0 {
    hottest_oil_is_a_bound(
      transformer,
      start,
      ambient,
      if load < up_to { load } else { 0 },
      up_to - 1,
    )
    lighter_is_cooler(transformer, start, start, ambient, load, up_to)
    top = transformer.after_hour(start, ambient, up_to)
    capped = min(top.oil, min(transformer.oil_ceiling(), transformer.hot_spot_limit - top.winding))
    below = hottest_oil(transformer, start, ambient, up_to - 1)
    max_is_a_bound(min(end.oil, transformer.oil_ceiling()), below, capped)
  }
}

proof fn max_is_a_bound(low: F64, a: F64, b: F64) {
  require not a.is_nan(), not b.is_nan(), low <= a or low <= b
  claim low <= max(a, b)
}

// Up to the ceiling, an hour that keeps within its allowance ends no hotter than `hottest_after`.
proof fn hour_is_bounded(
  transformer: Transformer,
  actual: Heat,
  assumed: Heat,
  ambient: Ambient,
  later: [Ambient],
  minutes: Minutes,
  load: Load,
) {
  require is_no_hotter(actual, assumed)
  require load <= transformer.allowable_load(assumed, ambient, later, minutes)
  claim is_no_hotter(
    cut_to_ceiling(transformer, transformer.after_hour(actual, ambient, load)),
    transformer.hottest_after(assumed, ambient),
  )

  allowed = transformer.allowable_load(assumed, ambient, later, minutes)
  lighter_is_cooler(transformer, actual, assumed, ambient, load, allowed)
  lighter_is_cooler(transformer, actual, assumed, ambient, load, transformer.max_load)
  hottest_oil_is_a_bound(transformer, assumed, ambient, allowed, transformer.max_load)
}

// Once it has been allowed a load, a transformer ends each hour at or under the ceiling. So it ends
// one no hotter than a schedule takes a load to leave it.
proof fn loaded_heat_is_a_bound(
  transformer: Transformer,
  actual: Heat,
  assumed: Heat,
  ambient: Ambient,
  later: [Ambient],
  load: Load,
) {
  spec end = transformer.after_hour(actual, ambient, load)
  spec bound = loaded_heat(transformer, assumed, ambient, 60)

  require is_no_hotter(actual, assumed), actual.winding >= 0.0
  require load <= transformer.allowable_load(assumed, ambient, later, 60)

  claim end.winding <= bound.winding
  claim if is_within_limits(transformer, end) { end.oil <= bound.oil }

  hour_is_bounded(transformer, actual, assumed, ambient, later, 60, load)
  hour_leaves_no_negative_winding(transformer, actual, ambient, load)
  if is_within_limits(transformer, end) { oil_within_limits_is_not_over(transformer, end) }
}

// The same, for the first hour.
proof fn first_loaded_heat_is_a_bound(conditions: Conditions, load: Load, first_end: Heat) {
  require can_end_first_hour(conditions, load, first_end), load <= allowed_load(conditions, 0)

  spec transformer = conditions.transformer
  spec start = conditions.starting_heat()
  spec ambient = conditions.ambients[0]
  spec minutes = conditions.first_minutes
  spec allowed = allowed_load(conditions, 0)
  spec bound = loaded_heat(transformer, start, ambient, minutes)

  claim first_end.winding <= bound.winding
  claim if allowed > 0 { first_end.oil <= bound.oil }

  hour_is_bounded(transformer, start, start, ambient, conditions.ambients[1..], minutes, load)
  hottest_heat_is_finite(transformer, start, ambient)
  hottest = transformer.hottest_after(start, ambient)
  end = transformer.after_hour(start, ambient, load)
  hour_is_finite(transformer, start, ambient, load)
  lighter_is_cooler(transformer, start, start, ambient, load, transformer.max_load)
  first_end_is_bounded(conditions, load, first_end, Heat { ..hottest, oil: end.oil })
  if allowed > 0 {
    fullest = transformer.after_hour(start, ambient, allowed)
    lighter_is_cooler(transformer, start, start, ambient, load, allowed)
    hour_leaves_no_negative_winding(transformer, start, ambient, allowed)
    oil_within_limits_is_not_over(transformer, peak_heat(start, fullest))
    cut = cut_to_ceiling(transformer, start)
    partway_is_ordered(start.oil, cut.oil, hottest.oil, hottest.oil, F64(minutes) / 60.0)
    first_end_is_bounded(conditions, load, first_end, hottest)
  }
}

spec fn keeps_to_schedule(conditions: Conditions, loads: [Load], first_end: Heat) -> Bool {
  0 < loads.size
    and loads.size == conditions.ambients.size
    and (every at in 0..loads.size { loads[at] <= allowed_load(conditions, at) })
    and can_end_first_hour(conditions, loads[0], first_end)
    and first_end.winding >= 0.0
}

// The hour ends no hotter than the next is assumed to start.
spec fn ends_as_assumed(conditions: Conditions, loads: [Load], first_end: Heat, hour: Int) -> Bool {
  is_no_hotter(heat_after(conditions, loads, first_end, hour), assumed_heat(conditions, hour + 1))
}

// The hour ends within the limits, and with no more load so would all the later ones. That's only
// asked once a load has been allowed.
spec fn leaves_room(conditions: Conditions, loads: [Load], first_end: Heat, hour: Int) -> Bool {
  if hour < 0 or hour >= conditions.ambients.size { return false }
  end = heat_after(conditions, loads, first_end, hour)
  ((hour == 0 or is_within_limits(conditions.transformer, end))
      and is_within_limits_later(conditions.transformer, end, conditions.ambients[hour + 1..]))
    or every at in 0..=hour { allowed_load(conditions, at) == 0 }
}

// Each of these two facts needs the other, so they're carried from hour to hour together.
proof fn schedule_leaves_room(conditions: Conditions, loads: [Load], first_end: Heat, hour: Size) {
  require hour < loads.size, keeps_to_schedule(conditions, loads, first_end)
  claim leaves_room(conditions, loads, first_end, hour)
  claim ends_as_assumed(conditions, loads, first_end, hour)

  if hour > 0 { schedule_leaves_room(conditions, loads, first_end, hour - 1) }
  hour_leaves_room(conditions, loads, first_end, hour)
  hour_ends_as_assumed(conditions, loads, first_end, hour)
}

// An hour that allows a load leaves room for all the later ones, and one that doesn't keeps it.
proof fn hour_leaves_room(conditions: Conditions, loads: [Load], first_end: Heat, hour: Size) {
  spec transformer = conditions.transformer
  spec ambients = conditions.ambients

  require hour < loads.size, keeps_to_schedule(conditions, loads, first_end)
  require hour == 0 or leaves_room(conditions, loads, first_end, hour - 1)
  require hour == 0 or ends_as_assumed(conditions, loads, first_end, hour - 1)

  claim leaves_room(conditions, loads, first_end, hour)

  allowed = allowed_load(conditions, hour)
  if allowed > 0 {
    assumed = assumed_heat(conditions, hour)
    actual = if hour == 0 { assumed } else { heat_after(conditions, loads, first_end, hour - 1) }
    lighter_is_cooler(transformer, actual, assumed, ambients[hour], loads[hour], allowed)
    fullest = transformer.after_hour(assumed, ambients[hour], allowed)
    if hour == 0 {
      hour_is_finite(transformer, assumed, ambients[0], allowed)
      first_end_is_bounded(conditions, loads[0], first_end, fullest)
    }

    end = heat_after(conditions, loads, first_end, hour)
    bound = heat_left(assumed, fullest, conditions.minutes_in(hour))
    later = ambients[hour + 1..]
    cooler_is_within_limits_later(transformer, end, bound, later, later)
  }
}

// If a load has been carried, the hour ends within the limits, and so no hotter than `loaded_heat`.
// If none has, it ends no hotter than `unloaded_heat`.
proof fn hour_ends_as_assumed(conditions: Conditions, loads: [Load], first_end: Heat, hour: Size) {
  spec transformer = conditions.transformer

  require hour < loads.size, keeps_to_schedule(conditions, loads, first_end)
  require leaves_room(conditions, loads, first_end, hour)
  require hour == 0 or ends_as_assumed(conditions, loads, first_end, hour - 1)

  claim ends_as_assumed(conditions, loads, first_end, hour)

  assumed = assumed_heat(conditions, hour)
  ambient = conditions.ambients[hour]
  if hour == 0 {
    first_loaded_heat_is_a_bound(conditions, loads[0], first_end)
  } else {
    winding_is_never_negative(conditions, loads, first_end, hour - 1)
    actual = heat_after(conditions, loads, first_end, hour - 1)
    later = conditions.ambients[hour + 1..]
    loaded_heat_is_a_bound(transformer, actual, assumed, ambient, later, loads[hour])
  }

  if every at in 0..=hour { loads[at] == 0 } {
    unloaded_heat_is_a_bound(conditions, loads, first_end, hour)
  }

  // The higher of two oils is only a bound if neither is NaN, and only a NaN fails to be "no
  // hotter" than itself.
  loaded_heat_is_ordered(
    transformer,
    assumed,
    assumed,
    ambient,
    ambient,
    conditions.minutes_in(hour),
  )
  unloaded_heat_has_no_nan(conditions, hour + 1)
}

proof fn unloaded_heat_is_a_bound(
  conditions: Conditions,
  loads: [Load],
  first_end: Heat,
  hour: Size,
) {
  spec transformer = conditions.transformer
  spec ambients = conditions.ambients

  require hour < ambients.size, loads.size == ambients.size
  require every at in 0..=hour { loads[at] == 0 }
  require can_end_first_hour(conditions, 0, first_end)

  claim is_no_hotter(
    heat_after(conditions, loads, first_end, hour),
    unloaded_heat(conditions, hour + 1),
  )

  start = unloaded_heat(conditions, hour)
  if hour == 0 {
    hour_is_finite(transformer, start, ambients[0], 0)
    end = transformer.after_hour(start, ambients[0], 0)
    first_end_is_bounded(conditions, 0, first_end, end)
  } else {
    unloaded_heat_is_a_bound(conditions, loads, first_end, hour - 1)
    actual = heat_after(conditions, loads, first_end, hour - 1)
    lighter_is_cooler(transformer, actual, start, ambients[hour], 0, 0)
  }
}

proof fn winding_is_never_negative(
  conditions: Conditions,
  loads: [Load],
  first_end: Heat,
  hour: Size,
) {
  require first_end.winding >= 0.0
  claim heat_after(conditions, loads, first_end, hour).winding >= 0.0

  if hour > 0 {
    winding_is_never_negative(conditions, loads, first_end, hour - 1)
    if hour < conditions.ambients.size and hour < loads.size {
      start = heat_after(conditions, loads, first_end, hour - 1)
      hour_leaves_no_negative_winding(
        conditions.transformer,
        start,
        conditions.ambients[hour],
        loads[hour],
      )
    }
  }
}

proof fn hour_leaves_no_negative_winding(
  transformer: Transformer,
  start: Heat,
  ambient: Ambient,
  load: Load,
) {
  require start.winding >= 0.0
  claim transformer.after_hour(start, ambient, load).winding >= 0.0

  blend_is_ordered(
    0.0,
    start.winding,
    0.0,
    0.0 + transformer.settled_rises(load).winding,
    winding_lag,
  )
}

proof fn heat_after_is_ordered(
  conditions: Conditions,
  loads: [Load],
  a: Heat,
  b: Heat,
  hour: Size,
) {
  spec ambients = conditions.ambients

  require hour < ambients.size, loads.size == ambients.size, is_no_hotter(a, b)

  claim is_no_hotter(heat_after(conditions, loads, a, hour), heat_after(conditions, loads, b, hour))

  if hour > 0 {
    heat_after_is_ordered(conditions, loads, a, b, hour - 1)
    lighter_is_cooler(
      conditions.transformer,
      heat_after(conditions, loads, a, hour - 1),
      heat_after(conditions, loads, b, hour - 1),
      ambients[hour],
      loads[hour],
      loads[hour],
    )
  }
}

proof fn oil_within_limits_is_not_over(transformer: Transformer, heat: Heat) {
  require is_within_limits(transformer, heat), heat.winding >= 0.0
  claim heat.oil <= transformer.hot_spot_limit
}

proof fn heat_left_is_not_over_both(start: Heat, end: Heat, minutes: Minutes) {
  require has_no_nan(start), has_no_nan(end)
  require minutes == 60 or (is_bounded(start, 1000.0) and is_bounded(end, 2000.0))
  claim heat_left(start, end, minutes).oil <= max(start.oil, end.oil)
  claim heat_left(start, end, minutes).winding <= max(start.winding, end.winding)
}

proof fn hour_is_not_over_both(
  transformer: Transformer,
  start: Heat,
  ambient: Ambient,
  load: Load,
) {
  spec end = transformer.after_hour(start, ambient, load)
  spec rises = transformer.settled_rises(load)

  require has_no_nan(start)

  claim end.oil <= max(start.oil, ambient + rises.oil)
  claim end.winding <= max(start.winding, rises.winding)

  hour_leaves_no_nan(transformer, start, ambient, load)
  prove 0.0 + rises.winding <= rises.winding
}

proof fn oil_stays_under(
  transformer: Transformer,
  start: Heat,
  ambient: Ambient,
  load: Load,
  minutes: Minutes,
) {
  spec end = transformer.after_hour(start, ambient, load)
  spec left = heat_left(start, end, minutes)

  require has_no_nan(start), minutes == 60 or is_bounded(start, 1000.0)
  require start.oil <= transformer.oil_limit, not heads_over_oil_limit(transformer, ambient, load)

  claim end.oil <= transformer.oil_limit and left.oil <= transformer.oil_limit
  claim has_no_nan(left)

  hour_is_not_over_both(transformer, start, ambient, load)
  if minutes < 60 { hour_is_finite(transformer, start, ambient, load) }
  heat_left_is_not_over_both(start, end, minutes)
}

proof fn top_oil_is_not_passed_later(transformer: Transformer, heat: Heat, later: [Ambient]) {
  require has_no_nan(heat), heat.oil <= transformer.oil_limit
  require every ambient in later { not heads_over_oil_limit(transformer, ambient, 0) }
  claim not is_passed_later(transformer, :top_oil, heat, later)

  if later.size > 0 {
    oil_stays_under(transformer, heat, later[0], 0, 60)
    top_oil_is_not_passed_later(transformer, transformer.after_hour(heat, later[0], 0), later[1..])
  }
}

proof fn unloaded_oil_stays_under(conditions: Conditions, hour: Size) {
  spec transformer = conditions.transformer
  spec ambients = conditions.ambients
  spec heat = unloaded_heat(conditions, hour)

  require hour <= ambients.size, conditions.start_oil <= transformer.oil_limit
  require every ambient in ambients { not heads_over_oil_limit(transformer, ambient, 0) }

  claim has_no_nan(heat) and heat.oil <= transformer.oil_limit

  if hour > 0 {
    unloaded_oil_stays_under(conditions, hour - 1)
    start = unloaded_heat(conditions, hour - 1)
    oil_stays_under(transformer, start, ambients[hour - 1], 0, conditions.minutes_in(hour - 1))
  }
}

proof fn hottest_oil_is_capped(
  transformer: Transformer,
  start: Heat,
  ambient: Ambient,
  load: Load,
) {
  require has_no_nan(start)
  claim hottest_oil(transformer, start, ambient, load) <= transformer.oil_ceiling()

  hour_leaves_no_nan(transformer, start, ambient, load)
  if load > 0 { hottest_oil_is_capped(transformer, start, ambient, load - 1) }
}

proof fn loaded_heat_is_capped(
  transformer: Transformer,
  start: Heat,
  ambient: Ambient,
  minutes: Minutes,
) {
  spec hottest_winding = transformer.settled_rises(transformer.max_load).winding

  require has_no_nan(start), start.winding <= hottest_winding
  require minutes == 60 or is_bounded(start, 1000.0)

  claim loaded_heat(transformer, start, ambient, minutes).oil <= transformer.oil_ceiling()
  claim loaded_heat(transformer, start, ambient, minutes).winding <= hottest_winding

  hour_is_not_over_both(transformer, start, ambient, transformer.max_load)
  hottest_oil_is_capped(transformer, start, ambient, transformer.max_load)
  if minutes < 60 { hottest_heat_is_finite(transformer, start, ambient) }
  heat_left_is_not_over_both(
    cut_to_ceiling(transformer, start),
    transformer.hottest_after(start, ambient),
    minutes,
  )
}

// A schedule only takes oil to be over the ceiling if it would be with no load.
proof fn assumed_heat_is_capped(conditions: Conditions, hour: Size) {
  spec transformer = conditions.transformer
  spec heat = assumed_heat(conditions, hour)
  spec unloaded = unloaded_heat(conditions, hour)

  require hour <= conditions.ambients.size

  claim heat.oil <= max(transformer.oil_ceiling(), unloaded.oil)
  claim heat.winding <= transformer.settled_rises(transformer.max_load).winding

  if hour > 0 {
    assumed_heat_is_capped(conditions, hour - 1)
    start = assumed_heat(conditions, hour - 1)
    minutes = conditions.minutes_in(hour - 1)
    loaded_heat_is_capped(transformer, start, conditions.ambients[hour - 1], minutes)
    unloaded_heat_has_no_nan(conditions, hour)
  }
}

// With no load, oil first passes its ceiling in an hour whose air would hold it over that.
proof fn only_hot_air_overheats(conditions: Conditions, hour: Size) {
  spec transformer = conditions.transformer

  require hour < conditions.ambients.size, is_too_hot_unloaded(conditions, hour)
  require not is_over_ceiling(transformer, unloaded_heat(conditions, hour).oil)

  claim is_over_ceiling(transformer, conditions.ambients[hour] + transformer.settled_rises(0).oil)

  unloaded_heat_has_no_nan(conditions, hour)
  start = unloaded_heat(conditions, hour)
  hour_is_not_over_both(transformer, start, conditions.ambients[hour], 0)
  end = transformer.after_hour(start, conditions.ambients[hour], 0)
  heat_left_is_not_over_both(start, end, conditions.minutes_in(hour))
}

// The rules about whole schedules, and the lemmas that prove them.
part of thermal

// At the same starting temperatures, a hotter ambient never gives a larger allowable load, in that
// hour or in any other.
pub proof fn hotter_never_allows_more(
  transformer: Transformer,
  start_oil: Celsius,
  cooler: [Ambient],
  hotter: [Ambient],
  hour: Size,
) {
  require hour < cooler.size, cooler.size == hotter.size
  require every at in 0..cooler.size { cooler[at] <= hotter[at] }
  claim transformer.schedule(start_oil, hotter)[hour].load
    <= transformer.schedule(start_oil, cooler)[hour].load

  assumed_heat_is_ordered(transformer, start_oil, cooler, hotter, hour)
  allowance_is_ordered(
    transformer,
    assumed_heat(transformer, start_oil, cooler, hour),
    assumed_heat(transformer, start_oil, hotter, hour),
    cooler[hour],
    hotter[hour],
    cooler[hour + 1..],
    hotter[hour + 1..],
  )
}

// Under any loads that keep within its schedule, a transformer ends each hour within its limits,
// even an hour that allows no load. It can only be too hot if it hasn't been allowed any load yet,
// and then no schedule could have kept it cooler.
pub proof fn schedule_is_safe(
  transformer: Transformer,
  start_oil: Celsius,
  ambients: [Ambient],
  loads: [Load],
  hour: Size,
) {
  require hour < ambients.size, loads.size == ambients.size
  require every at in 0..loads.size {
    loads[at] <= transformer.schedule(start_oil, ambients)[at].load
  }

  claim is_within_limits(
    transformer,
    actual_heat(transformer, start_oil, ambients, loads, hour + 1),
  ) or every at in 0..=hour { transformer.schedule(start_oil, ambients)[at].load == 0 }

  schedule_leaves_room(transformer, start_oil, ambients, loads, hour)
}

// The load that a schedule allows in an hour.
spec fn allowed_load(
  transformer: Transformer,
  start_oil: Celsius,
  ambients: [Ambient],
  hour: Int,
) -> Load {
  if hour < 0 or hour >= ambients.size { return 0 }
  transformer.allowable_load(
    assumed_heat(transformer, start_oil, ambients, hour),
    ambients[hour],
    ambients[hour + 1..],
  )
}

// This heat is within the limits, and with no load it would end each of the `later` hours so too.
spec fn stays_within_limits(transformer: Transformer, heat: Heat, later: [Ambient]) -> Bool {
  if not is_within_limits(transformer, heat) { return false }
  later.size == 0
    or stays_within_limits(transformer, transformer.after_hour(heat, later[0], 0), later[1..])
}

spec fn is_within_limits(transformer: Transformer, heat: Heat) -> Bool {
  heat.oil <= transformer.oil_limit and heat.oil <= transformer.hot_spot_limit - heat.winding
}

spec fn is_past(transformer: Transformer, limit: Limit, heat: Heat) -> Bool {
  match limit {
    :top_oil => not (heat.oil <= transformer.oil_limit)
    :hot_spot => not (heat.oil <= transformer.hot_spot_limit - heat.winding)
    :max_load => false
  }
}

// This heat is past the limit, or with no load it would end one of the `later` hours past it.
spec fn comes_to_pass(
  transformer: Transformer,
  limit: Limit,
  heat: Heat,
  later: [Ambient],
) -> Bool {
  if is_past(transformer, limit, heat) { return true }
  later.size > 0
    and comes_to_pass(transformer, limit, transformer.after_hour(heat, later[0], 0), later[1..])
}

// One percent more would pass the limit that an allowance names. Oil that is cooling counts at its
// starting temperature.
spec fn is_held_by_its_limit(
  transformer: Transformer,
  allowance: Allowance,
  start: Heat,
  ambient: Ambient,
  later: [Ambient],
) -> Bool {
  if allowance.load >= transformer.max_load {
    return allowance.load == transformer.max_load and allowance.limit is :max_load
  }

  end = transformer.after_hour(start, ambient, allowance.load + 1)
  is_past(transformer, allowance.limit, Heat { oil: max(start.oil, end.oil), winding: end.winding })
    or comes_to_pass(transformer, allowance.limit, end, later)
}

// These are the settled rises as README.md gives them, to within rounding.
spec fn follows_loading_guide(transformer: Transformer, load: Load, rises: Heat) -> Bool {
  k = F64(load) / 100.0
  ratio = transformer.loss_ratio
  (rises.oil - transformer.oil_rise * (1.0 + ratio * k * k) / (1.0 + ratio)).abs() <= 1e-6
    and (rises.winding - transformer.winding_rise * k * k).abs() <= 1e-6
}

// The heat at the start of an hour, after carrying these loads.
spec fn actual_heat(
  transformer: Transformer,
  start_oil: Celsius,
  ambients: [Ambient],
  loads: [Load],
  hour: Int,
) -> Heat {
  if hour <= 0 or hour > ambients.size or hour > loads.size {
    return transformer.starting_heat(start_oil)
  }

  transformer.after_hour(
    actual_heat(transformer, start_oil, ambients, loads, hour - 1),
    ambients[hour - 1],
    loads[hour - 1],
  )
}

// The heat that a schedule assumes at the start of an hour.
spec fn assumed_heat(
  transformer: Transformer,
  start_oil: Celsius,
  ambients: [Ambient],
  hour: Int,
) -> Heat {
  if hour <= 0 or hour > ambients.size { return transformer.starting_heat(start_oil) }
  transformer.hottest_after(
    assumed_heat(transformer, start_oil, ambients, hour - 1),
    ambients[hour - 1],
  )
}

// The oil of `hottest_after`, counting only the loads up to `load`.
spec fn hottest_oil(transformer: Transformer, start: Heat, ambient: Ambient, load: Load) -> F64 {
  end = transformer.after_hour(start, ambient, load)
  if load == 0 { return end.oil }
  max(
    hottest_oil(transformer, start, ambient, load - 1),
    min(end.oil, min(transformer.oil_limit, transformer.hot_spot_limit - end.winding)),
  )
}

// Rounding never swaps the order of two results, even where a value is infinite.
proof fn blend_is_ordered(a: F64, b: F64, low: F64, high: F64, lag: F64) {
  require a <= b, -2000.0 <= low <= high <= 2000.0, 0.001 <= lag <= 0.99
  claim a * lag + low * (1.0 - lag) <= b * lag + high * (1.0 - lag)

  sum_is_ordered(a * lag, b * lag, low * (1.0 - lag), high * (1.0 - lag))
}

proof fn sum_is_ordered(a: F64, b: F64, low: F64, high: F64) {
  require a <= b, -3000.0 <= low <= high <= 3000.0
  claim a + low <= b + high

  prove a + low <= b + low
}

spec fn has_no_hotter_oil(a: Heat, b: Heat) -> Bool { a.oil <= b.oil and a.winding == b.winding }

proof fn hour_is_ordered(
  transformer: Transformer,
  a: Heat,
  b: Heat,
  cooler: Ambient,
  hotter: Ambient,
  load: Load,
) {
  require has_no_hotter_oil(a, b), cooler <= hotter
  claim has_no_hotter_oil(
    transformer.after_hour(a, cooler, load),
    transformer.after_hour(b, hotter, load),
  )

  rises = transformer.settled_rises(load)
  blend_is_ordered(a.oil, b.oil, cooler + rises.oil, hotter + rises.oil, transformer.oil_lag)
  blend_is_ordered(a.winding, b.winding, 0.0 + rises.winding, 0.0 + rises.winding, winding_lag)
}

spec fn is_no_hotter_air(cooler: [Ambient], hotter: [Ambient]) -> Bool {
  cooler.size == hotter.size and every at in 0..cooler.size { cooler[at] <= hotter[at] }
}

proof fn cooler_stays_within_limits(
  transformer: Transformer,
  a: Heat,
  b: Heat,
  cooler: [Ambient],
  hotter: [Ambient],
) {
  require is_no_hotter(a, b), is_no_hotter_air(cooler, hotter)
  claim if stays_within_limits(transformer, b, hotter) {
    stays_within_limits(transformer, a, cooler)
  }

  if is_within_limits(transformer, b) { cooler_is_within_limits(transformer, a, b) }
  if cooler.size > 0 {
    rises = transformer.settled_rises(0)
    blend_is_ordered(
      a.oil,
      b.oil,
      cooler[0] + rises.oil,
      hotter[0] + rises.oil,
      transformer.oil_lag,
    )
    blend_is_ordered(a.winding, b.winding, 0.0 + rises.winding, 0.0 + rises.winding, winding_lag)
    cooler_stays_within_limits(
      transformer,
      transformer.after_hour(a, cooler[0], 0),
      transformer.after_hour(b, hotter[0], 0),
      cooler[1..],
      hotter[1..],
    )
  }
}

proof fn allowance_is_ordered(
  transformer: Transformer,
  a: Heat,
  b: Heat,
  cooler: Ambient,
  hotter: Ambient,
  cooler_later: [Ambient],
  hotter_later: [Ambient],
) {
  require has_no_hotter_oil(a, b), cooler <= hotter, is_no_hotter_air(cooler_later, hotter_later)
  claim transformer.allowable_load(b, hotter, hotter_later)
    <= transformer.allowable_load(a, cooler, cooler_later)

  load = transformer.allowable_load(b, hotter, hotter_later)
  hour_is_ordered(transformer, a, b, cooler, hotter, load)
  cooler_stays_within_limits(
    transformer,
    transformer.after_hour(a, cooler, load),
    transformer.after_hour(b, hotter, load),
    cooler_later,
    hotter_later,
  )
  prove if load > 0 {
    transformer.broken_limit(a, cooler, load, cooler_later) is none
  }
}

proof fn hottest_oil_is_ordered(
  transformer: Transformer,
  a: Heat,
  b: Heat,
  cooler: Ambient,
  hotter: Ambient,
  load: Load,
) {
  require has_no_hotter_oil(a, b), cooler <= hotter
  claim hottest_oil(transformer, a, cooler, load) <= hottest_oil(transformer, b, hotter, load)

  hour_is_ordered(transformer, a, b, cooler, hotter, load)
  if load > 0 {
    hottest_oil_is_ordered(transformer, a, b, cooler, hotter, load - 1)
  }
}

proof fn assumed_heat_is_ordered(
  transformer: Transformer,
  start_oil: Celsius,
  cooler: [Ambient],
  hotter: [Ambient],
  hour: Size,
) {
  require hour <= cooler.size, cooler.size == hotter.size
  require every at in 0..cooler.size { cooler[at] <= hotter[at] }
  claim has_no_hotter_oil(
    assumed_heat(transformer, start_oil, cooler, hour),
    assumed_heat(transformer, start_oil, hotter, hour),
  )

  if hour > 0 {
    assumed_heat_is_ordered(transformer, start_oil, cooler, hotter, hour - 1)
    a = assumed_heat(transformer, start_oil, cooler, hour - 1)
    b = assumed_heat(transformer, start_oil, hotter, hour - 1)
    hour_is_ordered(transformer, a, b, cooler[hour - 1], hotter[hour - 1], transformer.max_load)
    hottest_oil_is_ordered(
      transformer,
      a,
      b,
      cooler[hour - 1],
      hotter[hour - 1],
      transformer.max_load,
    )
  }
}

spec fn is_no_hotter(a: Heat, b: Heat) -> Bool { a.oil <= b.oil and a.winding <= b.winding }

proof fn cooler_is_within_limits(transformer: Transformer, a: Heat, b: Heat) {
  require is_no_hotter(a, b), is_within_limits(transformer, b)
  claim is_within_limits(transformer, a)
}

proof fn rises_are_ordered(transformer: Transformer, light: Load, heavy: Load) {
  require light <= heavy
  claim is_no_hotter(transformer.settled_rises(light), transformer.settled_rises(heavy))

  prove light * light <= heavy * heavy
  prove F64(light * light) / 10_000.0 <= F64(heavy * heavy) / 10_000.0
  prove transformer.oil_rise - transformer.oil_rise / (1.0 + transformer.loss_ratio) >= 0.0
}

proof fn lighter_is_cooler(
  transformer: Transformer,
  a: Heat,
  b: Heat,
  ambient: Ambient,
  light: Load,
  heavy: Load,
) {
  require is_no_hotter(a, b), light <= heavy
  claim is_no_hotter(
    transformer.after_hour(a, ambient, light),
    transformer.after_hour(b, ambient, heavy),
  )

  rises_are_ordered(transformer, light, heavy)
  low = transformer.settled_rises(light)
  high = transformer.settled_rises(heavy)
  blend_is_ordered(a.oil, b.oil, ambient + low.oil, ambient + high.oil, transformer.oil_lag)
  blend_is_ordered(a.winding, b.winding, 0.0 + low.winding, 0.0 + high.winding, winding_lag)
}

proof fn hottest_oil_is_a_bound(
  transformer: Transformer,
  start: Heat,
  ambient: Ambient,
  load: Load,
  up_to: Load,
) {
  require is_no_hotter(start, start), load <= up_to
  require load == 0 or is_within_limits(transformer, transformer.after_hour(start, ambient, load))
  claim transformer.after_hour(start, ambient, load).oil
    <= hottest_oil(transformer, start, ambient, up_to)

  // Without these steps the search is long, and doesn't always end in a proof.
  end = transformer.after_hour(start, ambient, load)
  lighter_is_cooler(transformer, start, start, ambient, load, load)
  if up_to > 0 {
    hottest_oil_is_a_bound(
      transformer,
      start,
      ambient,
      if load < up_to { load } else { 0 },
      up_to - 1,
    )
    lighter_is_cooler(transformer, start, start, ambient, load, up_to)
    top = transformer.after_hour(start, ambient, up_to)
    capped = min(top.oil, min(transformer.oil_limit, transformer.hot_spot_limit - top.winding))
    below = hottest_oil(transformer, start, ambient, up_to - 1)
    max_is_a_bound(end.oil, below, capped)
  }
}

proof fn max_is_a_bound(low: F64, a: F64, b: F64) {
  require a <= a, b <= b, low <= a or low <= b
  claim low <= max(a, b)
}

proof fn assumed_heat_is_a_bound(
  transformer: Transformer,
  start_oil: Celsius,
  ambients: [Ambient],
  loads: [Load],
  hour: Size,
) {
  require hour <= ambients.size, loads.size == ambients.size
  require every at in 0..loads.size {
    loads[at] <= allowed_load(transformer, start_oil, ambients, at)
  }

  claim is_no_hotter(
    actual_heat(transformer, start_oil, ambients, loads, hour),
    assumed_heat(transformer, start_oil, ambients, hour),
  )

  if hour > 0 {
    assumed_heat_is_a_bound(transformer, start_oil, ambients, loads, hour - 1)
    actual = actual_heat(transformer, start_oil, ambients, loads, hour - 1)
    assumed = assumed_heat(transformer, start_oil, ambients, hour - 1)
    ambient = ambients[hour - 1]
    allowed = allowed_load(transformer, start_oil, ambients, hour - 1)
    lighter_is_cooler(transformer, actual, assumed, ambient, loads[hour - 1], allowed)
    lighter_is_cooler(transformer, actual, assumed, ambient, loads[hour - 1], transformer.max_load)
    hottest_oil_is_a_bound(transformer, assumed, ambient, allowed, transformer.max_load)
  }
}

// An hour that allows a load leaves room for all the later ones, and one that doesn't keeps it.
proof fn schedule_leaves_room(
  transformer: Transformer,
  start_oil: Celsius,
  ambients: [Ambient],
  loads: [Load],
  hour: Size,
) {
  require hour < ambients.size, loads.size == ambients.size
  require every at in 0..loads.size {
    loads[at] <= allowed_load(transformer, start_oil, ambients, at)
  }

  claim stays_within_limits(
    transformer,
    actual_heat(transformer, start_oil, ambients, loads, hour + 1),
    ambients[hour + 1..],
  ) or every at in 0..=hour { allowed_load(transformer, start_oil, ambients, at) == 0 }

  allowed = allowed_load(transformer, start_oil, ambients, hour)
  if allowed > 0 {
    assumed_heat_is_a_bound(transformer, start_oil, ambients, loads, hour)
    assumed = assumed_heat(transformer, start_oil, ambients, hour)
    actual = actual_heat(transformer, start_oil, ambients, loads, hour)
    lighter_is_cooler(transformer, actual, assumed, ambients[hour], loads[hour], allowed)
    cooler_stays_within_limits(
      transformer,
      transformer.after_hour(actual, ambients[hour], loads[hour]),
      transformer.after_hour(assumed, ambients[hour], allowed),
      ambients[hour + 1..],
      ambients[hour + 1..],
    )
  } else if hour > 0 {
    schedule_leaves_room(transformer, start_oil, ambients, loads, hour - 1)
  }
}

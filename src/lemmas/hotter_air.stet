// Why hotter air never allows more. Each heat that a schedule works with is at least as high in
// hotter air, and a higher heat never allows a larger load.
part of thermal

proof fn cooler_is_within_limits_later(
  transformer: Transformer,
  a: Heat,
  b: Heat,
  cooler: [Ambient],
  hotter: [Ambient],
) {
  require is_no_hotter(a, b), is_no_hotter_air(cooler, hotter)
  claim if is_within_limits_later(transformer, b, hotter) {
    is_within_limits_later(transformer, a, cooler)
  }

  if cooler.size > 0 {
    rises = transformer.settled_rises(0)
    blend_is_ordered(
      a.oil,
      b.oil,
      cooler[0] + rises.oil,
      hotter[0] + rises.oil,
      transformer.oil_lag,
    )
    blend_is_ordered(a.winding, b.winding, 0.0 + rises.winding, 0.0 + rises.winding, winding_lag)
    next_a = transformer.after_hour(a, cooler[0], 0)
    next_b = transformer.after_hour(b, hotter[0], 0)
    if is_within_limits(transformer, next_b) {
      cooler_is_within_limits(transformer, next_a, next_b)
    }

    cooler_is_within_limits_later(transformer, next_a, next_b, cooler[1..], hotter[1..])
  }
}

// Neither a hotter start nor hotter air, now or later, allows a larger load.
proof fn allowance_is_ordered(
  transformer: Transformer,
  a: Heat,
  b: Heat,
  cooler: Ambient,
  hotter: Ambient,
  cooler_later: [Ambient],
  hotter_later: [Ambient],
  minutes: Minutes,
) {
  require is_no_hotter(a, b), cooler <= hotter, is_no_hotter_air(cooler_later, hotter_later)
  require minutes == 60 or (identical(a, b) and is_bounded(a, 1000.0))
  claim transformer.allowable_load(b, hotter, hotter_later, minutes)
    <= transformer.allowable_load(a, cooler, cooler_later, minutes)

  load = transformer.allowable_load(b, hotter, hotter_later, minutes)
  hour_is_ordered(transformer, a, b, cooler, hotter, load)
  if minutes < 60 {
    hour_is_finite(transformer, a, cooler, load)
    heat_left_is_ordered(
      a,
      transformer.after_hour(a, cooler, load),
      transformer.after_hour(b, hotter, load),
      minutes,
    )
  }

  cooler_is_within_limits_later(
    transformer,
    heat_left(a, transformer.after_hour(a, cooler, load), minutes),
    heat_left(b, transformer.after_hour(b, hotter, load), minutes),
    cooler_later,
    hotter_later,
  )
  if load > 0 {
    cooler_is_within_limits(
      transformer,
      peak_heat(a, transformer.after_hour(a, cooler, load)),
      peak_heat(b, transformer.after_hour(b, hotter, load)),
    )
  }
}

proof fn unloaded_heat_is_ordered(cooler: Conditions, hotter: Conditions, hour: Size) {
  spec transformer = cooler.transformer

  require hour <= cooler.ambients.size, differ_by_hotter_air(cooler, hotter)

  claim is_no_hotter(unloaded_heat(cooler, hour), unloaded_heat(hotter, hour))

  if hour > 0 {
    unloaded_heat_is_ordered(cooler, hotter, hour - 1)
    a = unloaded_heat(cooler, hour - 1)
    b = unloaded_heat(hotter, hour - 1)
    hour_is_ordered(transformer, a, b, cooler.ambients[hour - 1], hotter.ambients[hour - 1], 0)
    if hour == 1 {
      hour_is_finite(transformer, a, cooler.ambients[0], 0)
      heat_left_is_ordered(
        a,
        transformer.after_hour(a, cooler.ambients[0], 0),
        transformer.after_hour(b, hotter.ambients[0], 0),
        cooler.first_minutes,
      )
    }
  }
}

proof fn unloaded_heat_has_no_nan(conditions: Conditions, hour: Size) {
  require hour <= conditions.ambients.size
  claim has_no_nan(unloaded_heat(conditions, hour))

  // Only a NaN fails to be "no hotter" than itself.
  unloaded_heat_is_ordered(conditions, conditions, hour)
}

// A schedule assumes the same winding whatever the air, which keeps the room for the oil the same.
spec fn has_no_hotter_oil(a: Heat, b: Heat) -> Bool { a.oil <= b.oil and a.winding == b.winding }

proof fn hottest_oil_is_ordered(
  transformer: Transformer,
  a: Heat,
  b: Heat,
  cooler: Ambient,
  hotter: Ambient,
  load: Load,
) {
  require has_no_hotter_oil(a, b), cooler <= hotter
  claim hottest_oil(transformer, a, cooler, load) <= hottest_oil(transformer, b, hotter, load)

  hour_is_ordered(transformer, a, b, cooler, hotter, load)
  if load > 0 {
    hottest_oil_is_ordered(transformer, a, b, cooler, hotter, load - 1)
    end_a = transformer.after_hour(a, cooler, load)
    end_b = transformer.after_hour(b, hotter, load)
    capped_a =
      min(end_a.oil, min(transformer.oil_ceiling(), transformer.hot_spot_limit - end_a.winding))
    capped_b =
      min(end_b.oil, min(transformer.oil_ceiling(), transformer.hot_spot_limit - end_b.winding))
    prove capped_a <= capped_b
  }
}

proof fn loaded_heat_is_ordered(
  transformer: Transformer,
  a: Heat,
  b: Heat,
  cooler: Ambient,
  hotter: Ambient,
  minutes: Minutes,
) {
  require has_no_hotter_oil(a, b), cooler <= hotter
  require minutes == 60 or (identical(a, b) and is_bounded(a, 1000.0))
  claim has_no_hotter_oil(
    loaded_heat(transformer, a, cooler, minutes),
    loaded_heat(transformer, b, hotter, minutes),
  )

  hour_is_ordered(transformer, a, b, cooler, hotter, transformer.max_load)
  hottest_oil_is_ordered(transformer, a, b, cooler, hotter, transformer.max_load)
  if minutes < 60 {
    hottest_heat_is_finite(transformer, a, cooler)
    heat_left_is_ordered(
      cut_to_ceiling(transformer, a),
      transformer.hottest_after(a, cooler),
      transformer.hottest_after(b, hotter),
      minutes,
    )
  }
}

proof fn assumed_heat_is_ordered(cooler: Conditions, hotter: Conditions, hour: Size) {
  require hour <= cooler.ambients.size, differ_by_hotter_air(cooler, hotter)
  claim has_no_hotter_oil(assumed_heat(cooler, hour), assumed_heat(hotter, hour))

  if hour > 0 {
    assumed_heat_is_ordered(cooler, hotter, hour - 1)
    a = assumed_heat(cooler, hour - 1)
    b = assumed_heat(hotter, hour - 1)
    minutes = cooler.minutes_in(hour - 1)
    loaded_heat_is_ordered(
      cooler.transformer,
      a,
      b,
      cooler.ambients[hour - 1],
      hotter.ambients[hour - 1],
      minutes,
    )
    unloaded_heat_is_ordered(cooler, hotter, hour)
  }
}

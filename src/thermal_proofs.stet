// The rules about whole schedules, and the lemmas that prove them.
part of thermal

// At the same starting temperatures, a hotter ambient never gives a larger allowable load, in that
// hour or in any other.
pub proof fn hotter_never_allows_more(
  transformer: Transformer,
  start_oil: Celsius,
  cooler: [Ambient],
  hotter: [Ambient],
  hour: Size,
) {
  require hour < cooler.size, cooler.size == hotter.size
  require every at in 0..cooler.size { cooler[at] <= hotter[at] }
  claim transformer.schedule(start_oil, hotter)[hour].load
    <= transformer.schedule(start_oil, cooler)[hour].load

  assumed_heat_is_ordered(transformer, start_oil, cooler, hotter, hour)
  allowance_is_ordered(
    transformer,
    assumed_heat(transformer, start_oil, cooler, hour),
    assumed_heat(transformer, start_oil, hotter, hour),
    cooler[hour],
    hotter[hour],
  )
}

// The heat that a schedule assumes at the start of an hour.
spec fn assumed_heat(
  transformer: Transformer,
  start_oil: Celsius,
  ambients: [Ambient],
  hour: Int,
) -> Heat {
  if hour <= 0 or hour > ambients.size { return transformer.starting_heat(start_oil) }
  transformer.hottest_after(
    assumed_heat(transformer, start_oil, ambients, hour - 1),
    ambients[hour - 1],
  )
}

// The oil of `hottest_after`, counting only the loads up to `load`.
spec fn hottest_oil(transformer: Transformer, start: Heat, ambient: Ambient, load: Load) -> F64 {
  end = transformer.after_hour(start, ambient, load)
  if load == 0 { return end.oil }
  max(
    hottest_oil(transformer, start, ambient, load - 1),
    min(end.oil, min(transformer.oil_limit, transformer.hot_spot_limit - end.winding)),
  )
}

// Rounding never swaps the order of two results, even where a value is infinite.
proof fn blend_is_ordered(a: F64, b: F64, low: F64, high: F64, lag: F64) {
  require a <= b, -2000.0 <= low <= high <= 2000.0, 0.001 <= lag <= 0.99
  claim a * lag + low * (1.0 - lag) <= b * lag + high * (1.0 - lag)

  sum_is_ordered(a * lag, b * lag, low * (1.0 - lag), high * (1.0 - lag))
}

proof fn sum_is_ordered(a: F64, b: F64, low: F64, high: F64) {
  require a <= b, -3000.0 <= low <= high <= 3000.0
  claim a + low <= b + high

  prove a + low <= b + low
  prove b + low <= b + high
}

spec fn has_no_hotter_oil(a: Heat, b: Heat) -> Bool { a.oil <= b.oil and a.winding == b.winding }

proof fn hour_is_ordered(
  transformer: Transformer,
  a: Heat,
  b: Heat,
  cooler: Ambient,
  hotter: Ambient,
  load: Load,
) {
  require has_no_hotter_oil(a, b), cooler <= hotter
  claim has_no_hotter_oil(
    transformer.after_hour(a, cooler, load),
    transformer.after_hour(b, hotter, load),
  )

  rises = transformer.settled_rises(load)
  blend_is_ordered(a.oil, b.oil, cooler + rises.oil, hotter + rises.oil, transformer.oil_lag)
  blend_is_ordered(a.winding, b.winding, 0.0 + rises.winding, 0.0 + rises.winding, winding_lag)
}

proof fn allowance_is_ordered(
  transformer: Transformer,
  a: Heat,
  b: Heat,
  cooler: Ambient,
  hotter: Ambient,
) {
  require has_no_hotter_oil(a, b), cooler <= hotter
  claim transformer.allowable_load(b, hotter) <= transformer.allowable_load(a, cooler)

  hour_is_ordered(transformer, a, b, cooler, hotter, transformer.allowable_load(b, hotter))
}

proof fn hottest_oil_is_ordered(
  transformer: Transformer,
  a: Heat,
  b: Heat,
  cooler: Ambient,
  hotter: Ambient,
  load: Load,
) {
  require has_no_hotter_oil(a, b), cooler <= hotter
  claim hottest_oil(transformer, a, cooler, load) <= hottest_oil(transformer, b, hotter, load)

  hour_is_ordered(transformer, a, b, cooler, hotter, load)
  if load > 0 {
    hottest_oil_is_ordered(transformer, a, b, cooler, hotter, load - 1)
  }
}

proof fn assumed_heat_is_ordered(
  transformer: Transformer,
  start_oil: Celsius,
  cooler: [Ambient],
  hotter: [Ambient],
  hour: Size,
) {
  require hour <= cooler.size, cooler.size == hotter.size
  require every at in 0..cooler.size { cooler[at] <= hotter[at] }
  claim has_no_hotter_oil(
    assumed_heat(transformer, start_oil, cooler, hour),
    assumed_heat(transformer, start_oil, hotter, hour),
  )

  if hour > 0 {
    assumed_heat_is_ordered(transformer, start_oil, cooler, hotter, hour - 1)
    a = assumed_heat(transformer, start_oil, cooler, hour - 1)
    b = assumed_heat(transformer, start_oil, hotter, hour - 1)
    hour_is_ordered(transformer, a, b, cooler[hour - 1], hotter[hour - 1], transformer.max_load)
    hottest_oil_is_ordered(
      transformer,
      a,
      b,
      cooler[hour - 1],
      hotter[hour - 1],
      transformer.max_load,
    )
  }
}

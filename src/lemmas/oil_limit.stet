// Why oil is only taken to be over its limit, or its ceiling, if the air or a load would put it
// there.
part of thermal

// Oil at or under its limit stays so, under a load that would settle within it.
proof fn oil_stays_under(
  transformer: Transformer,
  start: Heat,
  ambient: Ambient,
  load: Load,
  minutes: Minutes,
) {
  spec end = transformer.after_hour(start, ambient, load)
  spec left = heat_left(start, end, minutes)

  require has_no_nan(start), minutes == 60 or is_bounded(start, 1000.0)
  require start.oil <= transformer.oil_limit, not heads_over_oil_limit(transformer, ambient, load)

  claim end.oil <= transformer.oil_limit and left.oil <= transformer.oil_limit
  claim has_no_nan(left)

  hour_is_not_over_both(transformer, start, ambient, load)
  if minutes < 60 { hour_is_finite(transformer, start, ambient, load) }
  heat_left_is_not_over_both(start, end, minutes)
}

proof fn top_oil_is_not_passed_later(transformer: Transformer, heat: Heat, later: [Ambient]) {
  require has_no_nan(heat), heat.oil <= transformer.oil_limit
  require every ambient in later { not heads_over_oil_limit(transformer, ambient, 0) }
  claim not is_passed_later(transformer, :top_oil, heat, later)

  if later.size > 0 {
    oil_stays_under(transformer, heat, later[0], 0, 60)
    top_oil_is_not_passed_later(transformer, transformer.after_hour(heat, later[0], 0), later[1..])
  }
}

proof fn unloaded_oil_stays_under(conditions: Conditions, hour: Size) {
  spec transformer = conditions.transformer
  spec ambients = conditions.ambients
  spec heat = unloaded_heat(conditions, hour)

  require hour <= ambients.size, conditions.start_oil <= transformer.oil_limit
  require every ambient in ambients { not heads_over_oil_limit(transformer, ambient, 0) }

  claim has_no_nan(heat) and heat.oil <= transformer.oil_limit

  if hour > 0 {
    unloaded_oil_stays_under(conditions, hour - 1)
    start = unloaded_heat(conditions, hour - 1)
    oil_stays_under(transformer, start, ambients[hour - 1], 0, conditions.minutes_in(hour - 1))
  }
}

// With no load, oil first passes its ceiling in an hour whose air would hold it over that.
proof fn only_hot_air_overheats(conditions: Conditions, hour: Size) {
  spec transformer = conditions.transformer

  require hour < conditions.ambients.size, is_too_hot_unloaded(conditions, hour)
  require not is_over_ceiling(transformer, unloaded_heat(conditions, hour).oil)

  claim is_over_ceiling(transformer, conditions.ambients[hour] + transformer.settled_rises(0).oil)

  unloaded_heat_has_no_nan(conditions, hour)
  start = unloaded_heat(conditions, hour)
  hour_is_not_over_both(transformer, start, conditions.ambients[hour], 0)
  end = transformer.after_hour(start, conditions.ambients[hour], 0)
  heat_left_is_not_over_both(start, end, conditions.minutes_in(hour))
}

proof fn hottest_oil_is_capped(
  transformer: Transformer,
  start: Heat,
  ambient: Ambient,
  load: Load,
) {
  require has_no_nan(start)
  claim hottest_oil(transformer, start, ambient, load) <= transformer.oil_ceiling()

  hour_leaves_no_nan(transformer, start, ambient, load)
  if load > 0 {
    hottest_oil_is_capped(transformer, start, ambient, load - 1)

    // Without this step the search is long.
    end = transformer.after_hour(start, ambient, load)
    ceiling = transformer.oil_ceiling()
    prove min(end.oil, min(ceiling, transformer.hot_spot_limit - end.winding)) <= ceiling
  }
}

proof fn loaded_heat_is_capped(
  transformer: Transformer,
  start: Heat,
  ambient: Ambient,
  minutes: Minutes,
) {
  spec hottest_winding = transformer.settled_rises(transformer.max_load).winding

  require has_no_nan(start), start.winding <= hottest_winding
  require minutes == 60 or is_bounded(start, 1000.0)

  claim loaded_heat(transformer, start, ambient, minutes).oil <= transformer.oil_ceiling()
  claim loaded_heat(transformer, start, ambient, minutes).winding <= hottest_winding

  hour_is_not_over_both(transformer, start, ambient, transformer.max_load)
  hottest_oil_is_capped(transformer, start, ambient, transformer.max_load)
  if minutes < 60 { hottest_heat_is_finite(transformer, start, ambient) }
  heat_left_is_not_over_both(
    cut_to_ceiling(transformer, start),
    transformer.hottest_after(start, ambient),
    minutes,
  )
}

// A schedule only takes oil to be over the ceiling if it would be with no load.
proof fn assumed_heat_is_capped(conditions: Conditions, hour: Size) {
  spec transformer = conditions.transformer
  spec heat = assumed_heat(conditions, hour)
  spec unloaded = unloaded_heat(conditions, hour)

  require hour <= conditions.ambients.size

  claim heat.oil <= max(transformer.oil_ceiling(), unloaded.oil)
  claim heat.winding <= transformer.settled_rises(transformer.max_load).winding

  if hour > 0 {
    assumed_heat_is_capped(conditions, hour - 1)
    start = assumed_heat(conditions, hour - 1)
    minutes = conditions.minutes_in(hour - 1)
    loaded_heat_is_capped(transformer, start, conditions.ambients[hour - 1], minutes)
    unloaded_heat_has_no_nan(conditions, hour)
  }
}

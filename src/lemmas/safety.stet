// Why a schedule is safe. A transformer that keeps to it is never hotter than it assumes, and each
// load leaves room for the later hours. The last lemma puts those together.
part of thermal

// ## The heat that the loads really leave

proof fn winding_is_never_negative(
  conditions: Conditions,
  loads: [Load],
  first_end: Heat,
  hour: Size,
) {
  require first_end.winding >= 0.0
  claim heat_after(conditions, loads, first_end, hour).winding >= 0.0

  if hour > 0 {
    winding_is_never_negative(conditions, loads, first_end, hour - 1)
    if hour < conditions.ambients.size and hour < loads.size {
      start = heat_after(conditions, loads, first_end, hour - 1)
      hour_leaves_no_negative_winding(
        conditions.transformer,
        start,
        conditions.ambients[hour],
        loads[hour],
      )
    }
  }
}

proof fn heat_after_is_ordered(
  conditions: Conditions,
  loads: [Load],
  a: Heat,
  b: Heat,
  hour: Size,
) {
  spec ambients = conditions.ambients

  require hour < ambients.size, loads.size == ambients.size, is_no_hotter(a, b)

  claim is_no_hotter(heat_after(conditions, loads, a, hour), heat_after(conditions, loads, b, hour))

  if hour > 0 {
    heat_after_is_ordered(conditions, loads, a, b, hour - 1)
    lighter_is_cooler(
      conditions.transformer,
      heat_after(conditions, loads, a, hour - 1),
      heat_after(conditions, loads, b, hour - 1),
      ambients[hour],
      loads[hour],
      loads[hour],
    )
  }
}

// A transformer that has carried no load is no hotter than `unloaded_heat`.
proof fn unloaded_heat_is_a_bound(
  conditions: Conditions,
  loads: [Load],
  first_end: Heat,
  hour: Size,
) {
  spec transformer = conditions.transformer
  spec ambients = conditions.ambients

  require hour < ambients.size, loads.size == ambients.size
  require every at in 0..=hour { loads[at] == 0 }
  require can_end_first_hour(conditions, 0, first_end)

  claim is_no_hotter(
    heat_after(conditions, loads, first_end, hour),
    unloaded_heat(conditions, hour + 1),
  )

  start = unloaded_heat(conditions, hour)
  if hour == 0 {
    hour_is_finite(transformer, start, ambients[0], 0)
    end = transformer.after_hour(start, ambients[0], 0)
    first_end_is_bounded(conditions, 0, first_end, end)
  } else {
    unloaded_heat_is_a_bound(conditions, loads, first_end, hour - 1)
    actual = heat_after(conditions, loads, first_end, hour - 1)
    lighter_is_cooler(transformer, actual, start, ambients[hour], 0, 0)
  }
}

// ## One hour within its allowance

// `hottest_oil` covers each load up to its own that is 0 or ends within the limits.
proof fn hottest_oil_is_a_bound(
  transformer: Transformer,
  start: Heat,
  ambient: Ambient,
  load: Load,
  up_to: Load,
) {
  require has_no_nan(start), load <= up_to
  require load == 0 or is_within_limits(transformer, transformer.after_hour(start, ambient, load))
  claim min(transformer.after_hour(start, ambient, load).oil, transformer.oil_ceiling())
    <= hottest_oil(transformer, start, ambient, up_to)

  // Without these steps the search is long, and doesn't always end in a proof.
  end = transformer.after_hour(start, ambient, load)
  hour_leaves_no_nan(transformer, start, ambient, load)
  if up_to > 0 {
    hottest_oil_is_a_bound(
      transformer,
      start,
      ambient,
      if load < up_to { load } else { 0 },
      up_to - 1,
    )
    lighter_is_cooler(transformer, start, start, ambient, load, up_to)
    top = transformer.after_hour(start, ambient, up_to)
    capped = min(top.oil, min(transformer.oil_ceiling(), transformer.hot_spot_limit - top.winding))
    below = hottest_oil(transformer, start, ambient, up_to - 1)
    max_is_a_bound(min(end.oil, transformer.oil_ceiling()), below, capped)
  }
}

// Up to the ceiling, an hour that keeps within its allowance ends no hotter than `hottest_after`.
proof fn hour_is_bounded(
  transformer: Transformer,
  actual: Heat,
  assumed: Heat,
  ambient: Ambient,
  later: [Ambient],
  minutes: Minutes,
  load: Load,
) {
  require is_no_hotter(actual, assumed)
  require load <= transformer.allowable_load(assumed, ambient, later, minutes)
  claim is_no_hotter(
    cut_to_ceiling(transformer, transformer.after_hour(actual, ambient, load)),
    transformer.hottest_after(assumed, ambient),
  )

  allowed = transformer.allowable_load(assumed, ambient, later, minutes)
  lighter_is_cooler(transformer, actual, assumed, ambient, load, allowed)
  lighter_is_cooler(transformer, actual, assumed, ambient, load, transformer.max_load)
  hottest_oil_is_a_bound(transformer, assumed, ambient, allowed, transformer.max_load)
}

// Once it has been allowed a load, a transformer ends each hour at or under the ceiling. So it ends
// one no hotter than a schedule takes a load to leave it.
proof fn loaded_heat_is_a_bound(
  transformer: Transformer,
  actual: Heat,
  assumed: Heat,
  ambient: Ambient,
  later: [Ambient],
  load: Load,
) {
  spec end = transformer.after_hour(actual, ambient, load)
  spec bound = loaded_heat(transformer, assumed, ambient, 60)

  require is_no_hotter(actual, assumed), actual.winding >= 0.0
  require load <= transformer.allowable_load(assumed, ambient, later, 60)

  claim end.winding <= bound.winding
  claim if is_within_limits(transformer, end) { end.oil <= bound.oil }

  hour_is_bounded(transformer, actual, assumed, ambient, later, 60, load)
  hour_leaves_no_negative_winding(transformer, actual, ambient, load)
  if is_within_limits(transformer, end) { oil_within_limits_is_not_over(transformer, end) }
}

// The same, for the first hour.
proof fn first_loaded_heat_is_a_bound(conditions: Conditions, load: Load, first_end: Heat) {
  require can_end_first_hour(conditions, load, first_end), load <= allowed_load(conditions, 0)

  spec transformer = conditions.transformer
  spec start = conditions.starting_heat()
  spec ambient = conditions.ambients[0]
  spec minutes = conditions.first_minutes
  spec allowed = allowed_load(conditions, 0)
  spec bound = loaded_heat(transformer, start, ambient, minutes)

  claim first_end.winding <= bound.winding
  claim if allowed > 0 { first_end.oil <= bound.oil }

  hour_is_bounded(transformer, start, start, ambient, conditions.ambients[1..], minutes, load)
  hottest_heat_is_finite(transformer, start, ambient)
  hottest = transformer.hottest_after(start, ambient)
  end = transformer.after_hour(start, ambient, load)
  hour_is_finite(transformer, start, ambient, load)
  lighter_is_cooler(transformer, start, start, ambient, load, transformer.max_load)
  first_end_is_bounded(conditions, load, first_end, Heat { ..hottest, oil: end.oil })
  if allowed > 0 {
    fullest = transformer.after_hour(start, ambient, allowed)
    lighter_is_cooler(transformer, start, start, ambient, load, allowed)
    hour_leaves_no_negative_winding(transformer, start, ambient, allowed)
    oil_within_limits_is_not_over(transformer, peak_heat(start, fullest))
    cut = cut_to_ceiling(transformer, start)
    partway_is_ordered(start.oil, cut.oil, hottest.oil, hottest.oil, F64(minutes) / 60.0)
    first_end_is_bounded(conditions, load, first_end, hottest)
  }
}

// ## From hour to hour

// What the rules about safety require of the loads, and of the heat that the first hour leaves.
spec fn keeps_to_schedule(conditions: Conditions, loads: [Load], first_end: Heat) -> Bool {
  0 < loads.size
    and loads.size == conditions.ambients.size
    and (every at in 0..loads.size { loads[at] <= allowed_load(conditions, at) })
    and can_end_first_hour(conditions, loads[0], first_end)
    and first_end.winding >= 0.0
}

// The hour ends no hotter than the next is assumed to start.
spec fn ends_as_assumed(conditions: Conditions, loads: [Load], first_end: Heat, hour: Int) -> Bool {
  is_no_hotter(heat_after(conditions, loads, first_end, hour), assumed_heat(conditions, hour + 1))
}

// The hour ends within the limits, and with no more load so would all the later ones. That's only
// asked once a load has been allowed.
spec fn leaves_room(conditions: Conditions, loads: [Load], first_end: Heat, hour: Int) -> Bool {
  if hour < 0 or hour >= conditions.ambients.size { return false }
  end = heat_after(conditions, loads, first_end, hour)
  ((hour == 0 or is_within_limits(conditions.transformer, end))
      and is_within_limits_later(conditions.transformer, end, conditions.ambients[hour + 1..]))
    or every at in 0..=hour { allowed_load(conditions, at) == 0 }
}

// An hour that allows a load leaves room for all the later ones, and one that doesn't keeps it.
proof fn hour_leaves_room(conditions: Conditions, loads: [Load], first_end: Heat, hour: Size) {
  spec transformer = conditions.transformer
  spec ambients = conditions.ambients

  require hour < loads.size, keeps_to_schedule(conditions, loads, first_end)
  require hour == 0 or leaves_room(conditions, loads, first_end, hour - 1)
  require hour == 0 or ends_as_assumed(conditions, loads, first_end, hour - 1)

  claim leaves_room(conditions, loads, first_end, hour)

  allowed = allowed_load(conditions, hour)
  if allowed > 0 {
    assumed = assumed_heat(conditions, hour)
    actual = if hour == 0 { assumed } else { heat_after(conditions, loads, first_end, hour - 1) }
    lighter_is_cooler(transformer, actual, assumed, ambients[hour], loads[hour], allowed)
    fullest = transformer.after_hour(assumed, ambients[hour], allowed)
    if hour == 0 {
      hour_is_finite(transformer, assumed, ambients[0], allowed)
      first_end_is_bounded(conditions, loads[0], first_end, fullest)
    }

    end = heat_after(conditions, loads, first_end, hour)
    bound = heat_left(assumed, fullest, conditions.minutes_in(hour))
    later = ambients[hour + 1..]
    cooler_is_within_limits_later(transformer, end, bound, later, later)
  }
}

// If a load has been carried, the hour ends within the limits, and so no hotter than `loaded_heat`.
// If none has, it ends no hotter than `unloaded_heat`.
proof fn hour_ends_as_assumed(conditions: Conditions, loads: [Load], first_end: Heat, hour: Size) {
  spec transformer = conditions.transformer

  require hour < loads.size, keeps_to_schedule(conditions, loads, first_end)
  require leaves_room(conditions, loads, first_end, hour)
  require hour == 0 or ends_as_assumed(conditions, loads, first_end, hour - 1)

  claim ends_as_assumed(conditions, loads, first_end, hour)

  assumed = assumed_heat(conditions, hour)
  ambient = conditions.ambients[hour]
  if hour == 0 {
    first_loaded_heat_is_a_bound(conditions, loads[0], first_end)
  } else {
    winding_is_never_negative(conditions, loads, first_end, hour - 1)
    actual = heat_after(conditions, loads, first_end, hour - 1)
    later = conditions.ambients[hour + 1..]
    loaded_heat_is_a_bound(transformer, actual, assumed, ambient, later, loads[hour])
  }

  if every at in 0..=hour { loads[at] == 0 } {
    unloaded_heat_is_a_bound(conditions, loads, first_end, hour)
  }

  // The higher of two oils is only a bound if neither is NaN, and only a NaN fails to be "no
  // hotter" than itself.
  loaded_heat_is_ordered(
    transformer,
    assumed,
    assumed,
    ambient,
    ambient,
    conditions.minutes_in(hour),
  )
  unloaded_heat_has_no_nan(conditions, hour + 1)
}

// Each of these two facts needs the other, so they're carried from hour to hour together.
proof fn schedule_leaves_room(conditions: Conditions, loads: [Load], first_end: Heat, hour: Size) {
  require hour < loads.size, keeps_to_schedule(conditions, loads, first_end)
  claim leaves_room(conditions, loads, first_end, hour)
  claim ends_as_assumed(conditions, loads, first_end, hour)

  if hour > 0 { schedule_leaves_room(conditions, loads, first_end, hour - 1) }
  hour_leaves_room(conditions, loads, first_end, hour)
  hour_ends_as_assumed(conditions, loads, first_end, hour)
}

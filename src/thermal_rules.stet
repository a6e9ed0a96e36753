// The five rules about tables, and every definition that they and thermal.stet's claims rest on.
//
// To trust a rule, read its `require` and `claim` lines, the definitions above it, and the model
// that they call: `after_hour`, `heat_left`, `starting_heat` and `minutes_in`. The lines after a
// rule's claims are its proof. The prover checks those and all of lemmas/, so you needn't.
part of thermal

// ## The terms of the rules

spec fn is_no_hotter(a: Heat, b: Heat) -> Bool { a.oil <= b.oil and a.winding <= b.winding }

spec fn is_no_hotter_air(cooler: [Ambient], hotter: [Ambient]) -> Bool {
  cooler.size == hotter.size and every at in 0..cooler.size { cooler[at] <= hotter[at] }
}

// The two are the same, except that any of `hotter`'s hours may have hotter air.
spec fn differ_by_hotter_air(cooler: Conditions, hotter: Conditions) -> Bool {
  identical(cooler.transformer, hotter.transformer)
    and identical(cooler.start_oil, hotter.start_oil)
    and cooler.first_minutes == hotter.first_minutes
    and is_no_hotter_air(cooler.ambients, hotter.ambients)
}

spec fn is_within_limits(transformer: Transformer, heat: Heat) -> Bool {
  heat.oil <= transformer.oil_limit and heat.oil <= transformer.hot_spot_limit - heat.winding
}

// Held for ever in this air, the load would take the oil over its limit.
spec fn heads_over_oil_limit(transformer: Transformer, ambient: Ambient, load: Int) -> Bool {
  0 <= load <= 200 and ambient + transformer.settled_rises(load).oil > transformer.oil_limit
}

spec fn has_fallen_by(share: F64, start: F64, end: F64, now: F64) -> Bool {
  now <= start and now <= end * share + start * (1.0 - share)
}

// After part of an hour, a temperature that is rising is short of where the whole hour would take
// it, and one that is falling has gone at least that share of the way.
spec fn can_end_first_hour(conditions: Conditions, load: Load, heat: Heat) -> Bool {
  if conditions.ambients.size == 0 { return false }
  start = conditions.starting_heat()
  end = conditions.transformer.after_hour(start, conditions.ambients[0], load)
  share = F64(conditions.first_minutes) / 60.0
  is_no_hotter(heat, end)
    or (conditions.first_minutes < 60
      and (heat.oil <= end.oil or has_fallen_by(share, start.oil, end.oil, heat.oil))
      and (heat.winding <= end.winding
        or has_fallen_by(share, start.winding, end.winding, heat.winding)))
}

// The heat at the end of an hour, after carrying these loads. The first hour ends at `first_end`.
spec fn heat_after(conditions: Conditions, loads: [Load], first_end: Heat, hour: Int) -> Heat {
  if hour <= 0 or hour >= conditions.ambients.size or hour >= loads.size { return first_end }
  conditions.transformer.after_hour(
    heat_after(conditions, loads, first_end, hour - 1),
    conditions.ambients[hour],
    loads[hour],
  )
}

// The heat at the start of an hour, after carrying no load at all.
spec fn unloaded_heat(conditions: Conditions, hour: Int) -> Heat {
  if hour <= 0 or hour > conditions.ambients.size { return conditions.starting_heat() }
  start = unloaded_heat(conditions, hour - 1)
  heat_left(
    start,
    conditions.transformer.after_hour(start, conditions.ambients[hour - 1], 0),
    conditions.minutes_in(hour - 1),
  )
}

// ## The rules

// At the same starting temperatures, a hotter ambient never gives a larger allowable load, in that
// hour or in any other.
pub proof fn hotter_never_allows_more(cooler: Conditions, hotter: Conditions, hour: Size) {
  require hour < cooler.ambients.size, differ_by_hotter_air(cooler, hotter)
  claim hotter.schedule()[hour].load <= cooler.schedule()[hour].load

  assumed_heat_is_ordered(cooler, hotter, hour)
  allowance_is_ordered(
    cooler.transformer,
    assumed_heat(cooler, hour),
    assumed_heat(hotter, hour),
    cooler.ambients[hour],
    hotter.ambients[hour],
    cooler.ambients[hour + 1..],
    hotter.ambients[hour + 1..],
    cooler.minutes_in(hour),
  )
}

// Under any loads that keep within its schedule, a transformer ends each hour within its limits,
// even an hour that allows no load. It can only be too hot if it hasn't been allowed any load yet,
// and then no schedule could have kept it cooler.
//
// The first hour may be too short for a winding that started too hot to cool. So that one is judged
// by where a whole hour would end, and the rest go on from `first_end`, where it really ends.
pub proof fn schedule_is_safe(conditions: Conditions, loads: [Load], first_end: Heat, hour: Size) {
  spec transformer = conditions.transformer
  spec ambients = conditions.ambients

  require hour < ambients.size, loads.size == ambients.size
  require every at in 0..loads.size { loads[at] <= conditions.schedule()[at].load }

  require can_end_first_hour(conditions, loads[0], first_end)

  claim if hour > 0 {
    is_within_limits(transformer, heat_after(conditions, loads, first_end, hour))
      or every at in 0..=hour { conditions.schedule()[at].load == 0 }
  }

  claim if conditions.schedule()[0].load > 0 {
    is_within_limits(
      transformer,
      transformer.after_hour(conditions.starting_heat(), ambients[0], loads[0]),
    )
  }

  // A winding that's cooler than its oil is only further from the limit.
  raised = Heat { ..first_end, winding: max(first_end.winding, 0.0) }
  schedule_leaves_room(conditions, loads, raised, hour)
  heat_after_is_ordered(conditions, loads, first_end, raised, hour)
  start = conditions.starting_heat()
  allowed = allowed_load(conditions, 0)
  lighter_is_cooler(transformer, start, start, ambients[0], loads[0], allowed)
}

// A transformer that gets no warning, and keeps within its schedule, starts with its oil at or
// under the ceiling and ends every hour so, whether or not it has been allowed any load yet.
pub proof fn oil_is_never_over_without_warning(
  conditions: Conditions,
  loads: [Load],
  first_end: Heat,
  hour: Size,
) {
  spec transformer = conditions.transformer
  spec ambients = conditions.ambients

  require hour < ambients.size, loads.size == ambients.size
  require conditions.overheating() is none
  require every at in 0..loads.size { loads[at] <= conditions.schedule()[at].load }

  require can_end_first_hour(conditions, loads[0], first_end)
  require first_end.winding >= 0.0

  spec oil = heat_after(conditions, loads, first_end, hour).oil
  claim conditions.start_oil <= transformer.oil_limit
    and conditions.start_oil <= transformer.hot_spot_limit
  claim oil <= transformer.oil_limit and oil <= transformer.hot_spot_limit

  if every at in 0..=hour { loads[at] == 0 } {
    unloaded_heat_is_a_bound(conditions, loads, first_end, hour)
  } else {
    schedule_is_safe(conditions, loads, first_end, hour)
    winding_is_never_negative(conditions, loads, first_end, hour)
    if hour == 0 {
      start = conditions.starting_heat()
      hour_leaves_no_negative_winding(transformer, start, ambients[0], loads[0])
      oil_within_limits_is_not_over(
        transformer,
        transformer.after_hour(start, ambients[0], loads[0]),
      )
    }
  }
}

// Say that the oil starts at or under its limit, and the air alone can't take it over. Then
// whatever minute the run starts in, the top oil never holds back a load that would settle within
// the limit.
pub proof fn oil_at_its_limit_is_not_over(conditions: Conditions, hour: Size) {
  spec transformer = conditions.transformer
  spec ambients = conditions.ambients

  require hour < ambients.size, conditions.start_oil <= transformer.oil_limit
  require every ambient in ambients { not heads_over_oil_limit(transformer, ambient, 0) }

  spec row = conditions.schedule()[hour]
  claim if row.limit is :top_oil {
    heads_over_oil_limit(transformer, ambients[hour], row.load + 1)
  }

  unloaded_oil_stays_under(conditions, hour)
  assumed_heat_is_capped(conditions, hour)
  start = assumed_heat(conditions, hour)
  minutes = conditions.minutes_in(hour)
  if row.limit is :top_oil and not heads_over_oil_limit(transformer, ambients[hour], row.load + 1) {
    oil_stays_under(transformer, start, ambients[hour], row.load + 1, minutes)
    end = transformer.after_hour(start, ambients[hour], row.load + 1)
    top_oil_is_not_passed_later(transformer, heat_left(start, end, minutes), ambients[hour + 1..])
  }
}

// If with no load the oil would begin a later hour at or under the ceiling, then however hot it has
// been, that hour allows at least as much as if the run started then, with oil at the ceiling.
pub proof fn cooled_oil_is_not_held_back(conditions: Conditions, hour: Size) {
  spec transformer = conditions.transformer
  spec ambients = conditions.ambients
  spec ceiling = min(transformer.oil_limit, transformer.hot_spot_limit)

  require 0 < hour < ambients.size
  require unloaded_heat(conditions, hour).oil <= ceiling

  spec restarted = Conditions {
    transformer,
    start_oil: ceiling,
    first_minutes: 60,
    ambients: ambients[hour..],
  }

  claim conditions.schedule()[hour].load >= restarted.schedule()[0].load

  assumed_heat_is_capped(conditions, hour)
  allowance_is_ordered(
    transformer,
    assumed_heat(conditions, hour),
    restarted.starting_heat(),
    ambients[hour],
    restarted.ambients[0],
    ambients[hour + 1..],
    restarted.ambients[1..],
    60,
  )
}

// ## Further terms, for the claims in thermal.stet

// These are the settled rises as README.md gives them, to within rounding.
spec fn follows_loading_guide(transformer: Transformer, load: Load, rises: Heat) -> Bool {
  k = F64(load) / 100.0
  ratio = transformer.loss_ratio
  (rises.oil - transformer.oil_rise * (1.0 + ratio * k * k) / (1.0 + ratio)).abs() <= 1e-6
    and (rises.winding - transformer.winding_rise * k * k).abs() <= 1e-6
}

spec fn is_passed(transformer: Transformer, limit: Limit, heat: Heat) -> Bool {
  match limit {
    :top_oil => not (heat.oil <= transformer.oil_limit)
    :hot_spot => not (heat.oil <= transformer.hot_spot_limit - heat.winding)
    :max_load => false
  }
}

// With no load, this heat would end one of the `later` hours past the limit.
spec fn is_passed_later(
  transformer: Transformer,
  limit: Limit,
  heat: Heat,
  later: [Ambient],
) -> Bool {
  if later.size == 0 { return false }
  next = transformer.after_hour(heat, later[0], 0)
  is_passed(transformer, limit, next) or is_passed_later(transformer, limit, next, later[1..])
}

// With no load, this heat would end each of the `later` hours within the limits.
spec fn is_within_limits_later(transformer: Transformer, heat: Heat, later: [Ambient]) -> Bool {
  if later.size == 0 { return true }
  next = transformer.after_hour(heat, later[0], 0)
  is_within_limits(transformer, next) and is_within_limits_later(transformer, next, later[1..])
}

// One percent more would pass the limit that an allowance names. Oil that is cooling counts at its
// starting temperature.
spec fn is_held_by_its_limit(
  transformer: Transformer,
  allowance: Allowance,
  start: Heat,
  ambient: Ambient,
  later: [Ambient],
  minutes: Minutes,
) -> Bool {
  if allowance.load >= transformer.max_load {
    return allowance.load == transformer.max_load and allowance.limit is :max_load
  }

  end = transformer.after_hour(start, ambient, allowance.load + 1)
  is_passed(transformer, allowance.limit, Heat {
    oil: max(start.oil, end.oil),
    winding: end.winding,
  }) or is_passed_later(transformer, allowance.limit, heat_left(start, end, minutes), later)
}

// The oil of `hottest_after`, counting only the loads up to `load`.
spec fn hottest_oil(transformer: Transformer, start: Heat, ambient: Ambient, load: Load) -> F64 {
  end = transformer.after_hour(start, ambient, load)
  if load == 0 { return min(end.oil, transformer.oil_ceiling()) }
  max(
    hottest_oil(transformer, start, ambient, load - 1),
    min(end.oil, min(transformer.oil_ceiling(), transformer.hot_spot_limit - end.winding)),
  )
}

// The heat that a schedule assumes at the start of an hour.
spec fn assumed_heat(conditions: Conditions, hour: Int) -> Heat {
  if hour <= 0 or hour > conditions.ambients.size { return conditions.starting_heat() }
  conditions.transformer.assumed_after(
    assumed_heat(conditions, hour - 1),
    conditions.ambients[hour - 1],
    conditions.minutes_in(hour - 1),
    unloaded_heat(conditions, hour).oil,
  )
}

// The load that a schedule allows in an hour.
spec fn allowed_load(conditions: Conditions, hour: Int) -> Load {
  ambients = conditions.ambients
  if hour < 0 or hour >= ambients.size { return 0 }
  conditions.transformer.allowable_load(
    assumed_heat(conditions, hour),
    ambients[hour],
    ambients[hour + 1..],
    conditions.minutes_in(hour),
  )
}

spec fn is_over_ceiling(transformer: Transformer, oil: F64) -> Bool {
  oil > transformer.oil_limit or oil > transformer.hot_spot_limit
}

// With no load from the start, the oil ends this hour over the ceiling.
spec fn is_too_hot_unloaded(conditions: Conditions, hour: Int) -> Bool {
  if hour < 0 or hour >= conditions.ambients.size { return false }
  end = unloaded_heat(conditions, hour + 1)
  is_over_ceiling(conditions.transformer, end.oil)
}

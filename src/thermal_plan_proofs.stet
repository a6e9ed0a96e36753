// The rules about plans, and the lemmas that prove them.
part of thermal

// Under any loads within a plan that fits, with the spare from hour `first` added, or within a plan
// cut to its cap, a transformer keeps to its limits in every hour, however quickly its winding
// heats. `ends` has the heat that each hour really ends with.
pub proof fn judged_plan_is_safe(
  conditions: Conditions,
  plan: [Percent],
  spare_hours: Size,
  first: Size,
  loads: [Load],
  ends: [Heat],
  hour: Size,
) {
  require plan.size == conditions.ambients.size, 1 <= spare_hours, first + spare_hours <= plan.size
  require hour < plan.size, loads.size == plan.size, ends.size == plan.size
  require every at in 0..=hour { can_end_hour(conditions, loads, ends, at) }
  require match conditions.judge(plan, spare_hours) {
    :fits(spares) => every at, load in loads {
      load <= plan[at] or (first <= at < first + spare_hours and load <= plan[at] + spares[first])
    }
    :over(_, some(cap)) => every at, load in loads { load <= plan[at] and load <= cap }
    :over(_, none) => false
  }

  claim ends_hour_safely(conditions, loads, ends, hour)

  match conditions.judge(plan, spare_hours) {
    :fits(spares) => {
      raised = plan_with_change(plan, :added(first, spare_hours), spares[first])
      planned_heat_is_a_bound(conditions, raised, loads, ends, hour)
    }
    :over(_, some(cap)) =>
      planned_heat_is_a_bound(conditions, plan_with_change(plan, :cut, cap), loads, ends, hour)
    :over(_, none) => {}
  }
}

// A plan's cap fits, and no higher one does. If it has none, no cap fits.
pub proof fn cap_is_largest(
  conditions: Conditions,
  plan: [Percent],
  spare_hours: Size,
  other: Size,
) {
  require plan.size == conditions.ambients.size, 1 <= spare_hours <= plan.size
  claim if conditions.judge(plan, spare_hours) is :over(_, cap) {
    plan_fits(conditions, plan_with_change(plan, :cut, other))
      == (cap is some(most) and other <= most)
  }

  // A cap over the maximum load either leaves an hour over that, or cuts nothing.
  if conditions.judge(plan, spare_hours) is :over(_, cap) {
    edge_is_largest(conditions, plan, :cut, cap, other)
  }
}

// A plan fits with a spare added, and with no more than that.
pub proof fn spare_is_largest(
  conditions: Conditions,
  plan: [Percent],
  spare_hours: Size,
  first: Size,
  other: Size,
) {
  require plan.size == conditions.ambients.size, 1 <= spare_hours, first + spare_hours <= plan.size
  claim if conditions.judge(plan, spare_hours) is :fits(spares) {
    plan_fits(conditions, plan_with_change(plan, :added(first, spare_hours), other))
      == (other <= spares[first])
  }

  if conditions.judge(plan, spare_hours) is :fits(spares) {
    edge_is_largest(conditions, plan, :added(first, spare_hours), spares[first], other)
  }

  if other > conditions.transformer.max_load {
    prove limit_passed_in(
      conditions,
      plan_with_change(plan, :added(first, spare_hours), other),
      first,
    ) is not none
  }
}

// A hotter ambient or a heavier plan never gives a larger spare or cap, or makes a plan fit.
pub proof fn hotter_or_heavier_is_never_better(
  cooler: Conditions,
  hotter: Conditions,
  light: [Percent],
  heavy: [Percent],
  spare_hours: Size,
  first: Size,
) {
  require differ_by_hotter_air(cooler, hotter), light.size == heavy.size
  require every hour in 0..light.size { light[hour] <= heavy[hour] }
  require light.size == cooler.ambients.size, 1 <= spare_hours, first + spare_hours <= light.size
  claim match (cooler.judge(light, spare_hours), hotter.judge(heavy, spare_hours)) {
    (:fits(more), :fits(less)) => less[first] <= more[first]
    (:fits(_), :over(_, _)) => true
    (:over(_, higher), :over(_, lower)) => (lower else -1) <= (higher else -1)
    (:over(_, _), :fits(_)) => false
  }

  lighter_plan_fits(cooler, hotter, light, heavy)
  match (cooler.judge(light, spare_hours), hotter.judge(heavy, spare_hours)) {
    (:fits(more), :fits(less)) => edge_is_ordered(
      cooler,
      hotter,
      light,
      heavy,
      :added(first, spare_hours),
      more[first],
      less[first],
    )
    (:over(_, higher), :over(_, some(lower))) =>
      edge_is_ordered(cooler, hotter, light, heavy, :cut, higher, lower)
    _ => {}
  }
}

// If the oil starts at or under its limit, then whatever minute the run starts in, a plan only
// passes the top oil in an hour whose load would settle over it.
pub proof fn planned_oil_at_its_limit_is_not_over(
  conditions: Conditions,
  plan: [Percent],
  spare_hours: Size,
) {
  require plan.size == conditions.ambients.size, 1 <= spare_hours <= plan.size
  require conditions.start_oil <= conditions.transformer.oil_limit
  claim if conditions.judge(plan, spare_hours) is :over(PassedLimit { hour, limit: :top_oil }, _) {
    heads_over_oil_limit(conditions.transformer, conditions.ambients[hour], plan[hour])
  }

  if conditions.judge(plan, spare_hours) is :over(PassedLimit { hour, limit: :top_oil }, _) {
    planned_oil_stays_under(conditions, plan, hour)
    start = planned_heat(conditions, plan, hour)
    hour_is_not_over_both(conditions.transformer, start, conditions.ambients[hour], plan[hour])
  }
}

// A winding of any speed moves toward its settled rise, and goes at least as far as the slowest
// would. So it ends an hour no hotter than the higher of those.
spec fn hottest_end(transformer: Transformer, start: Heat, ambient: Ambient, load: Load) -> Heat {
  slowest = transformer.after_hour(start, ambient, load)
  settled = transformer.settled_rises(load).winding
  if slowest.winding < settled { Heat { oil: slowest.oil, winding: settled } } else { slowest }
}

// This hour of the loads can lead to its heat in `ends`. The first is as for `schedule_is_safe`,
// since its winding starts at its hottest.
spec fn can_end_hour(conditions: Conditions, loads: [Load], ends: [Heat], hour: Int) -> Bool {
  if hour < 0 or hour >= min(loads.size, min(ends.size, conditions.ambients.size)) { return false }
  if hour == 0 { return can_end_first_hour(conditions, loads[0], ends[0]) }

  ambient = conditions.ambients[hour]
  is_no_hotter(
    ends[hour],
    hottest_end(conditions.transformer, ends[hour - 1], ambient, loads[hour]),
  )
}

// With any winding, an hour of these loads ends within the limits, and would even if its oil hadn't
// cooled at all. The first is taken to be a whole hour.
spec fn ends_hour_safely(conditions: Conditions, loads: [Load], ends: [Heat], hour: Int) -> Bool {
  transformer = conditions.transformer
  if hour < 0 or hour >= min(loads.size, min(ends.size, conditions.ambients.size)) { return false }
  start = if hour == 0 { conditions.starting_heat() } else { ends[hour - 1] }
  end = hottest_end(transformer, start, conditions.ambients[hour], loads[hour])
  loads[hour] <= transformer.max_load
    and is_within_limits(transformer, end)
    and is_within_limits(transformer, Heat { oil: start.oil, winding: end.winding })
}

// The heat that a plan leaves at the start of an hour, if it has kept to the maximum load.
spec fn planned_heat(conditions: Conditions, plan: [Int], hour: Int) -> Heat {
  transformer = conditions.transformer
  if hour <= 0 or hour > plan.size or hour > conditions.ambients.size {
    return conditions.starting_heat()
  }

  start = planned_heat(conditions, plan, hour - 1)
  load = plan[hour - 1]
  if not (0 <= load <= transformer.max_load) { return start }
  heat_left(
    start,
    transformer.after_planned_hour(start, conditions.ambients[hour - 1], load),
    conditions.minutes_in(hour - 1),
  )
}

// The first limit that an hour passes. Oil that is cooling counts at its starting temperature.
spec fn limit_passed_in(conditions: Conditions, plan: [Int], hour: Int) -> Limit? {
  transformer = conditions.transformer
  if hour < 0 or hour >= plan.size or hour >= conditions.ambients.size { return none }
  if not (0 <= plan[hour] <= transformer.max_load) { return :max_load }

  start = planned_heat(conditions, plan, hour)
  end = transformer.after_planned_hour(start, conditions.ambients[hour], plan[hour])
  peak = Heat { oil: max(start.oil, end.oil), winding: end.winding }
  if is_passed(transformer, :top_oil, peak) { return :top_oil }
  if is_passed(transformer, :hot_spot, peak) { return :hot_spot }
  none
}

spec fn plan_fits(conditions: Conditions, plan: [Int]) -> Bool {
  every hour in 0..plan.size { limit_passed_in(conditions, plan, hour) is none }
}

spec fn is_first_passed(conditions: Conditions, plan: [Int], passed: PassedLimit) -> Bool {
  limit_passed_in(conditions, plan, passed.hour) == some(passed.limit)
    and every hour in 0..passed.hour { limit_passed_in(conditions, plan, hour) is none }
}

spec fn plan_with_change(plan: [Int], change: Change, percent: Int) -> [Int] {
  range_list(0, plan.size).map(hour => match change {
    :cut => if plan[hour] > percent { percent } else { plan[hour] }
    :added(first, hours) => if first <= hour < first + hours {
      plan[hour] + percent
    } else {
      plan[hour]
    }
  })
}

// The changed plan fits with this percentage, and one more is too much. None means that 0% is.
spec fn is_edge_of_fitting(
  conditions: Conditions,
  plan: [Int],
  change: Change,
  edge: Load?,
) -> Bool {
  percent = edge else return not plan_fits(conditions, plan_with_change(plan, change, 0))
  most = conditions.transformer.max_load
  percent <= most
    and plan_fits(conditions, plan_with_change(plan, change, percent))
    and (percent == most or not plan_fits(conditions, plan_with_change(plan, change, percent + 1)))
}

spec fn differ_by_hotter_air(cooler: Conditions, hotter: Conditions) -> Bool {
  identical(cooler.transformer, hotter.transformer)
    and identical(cooler.start_oil, hotter.start_oil)
    and cooler.first_minutes == hotter.first_minutes
    and is_no_hotter_air(cooler.ambients, hotter.ambients)
}

spec fn is_no_heavier(light: [Int], heavy: [Int]) -> Bool {
  light.size == heavy.size and every hour in 0..light.size { 0 <= light[hour] <= heavy[hour] }
}

proof fn planned_hour_is_ordered(
  transformer: Transformer,
  a: Heat,
  b: Heat,
  cooler: Ambient,
  hotter: Ambient,
  light: Load,
  heavy: Load,
) {
  require is_no_hotter(a, b), cooler <= hotter, light <= heavy
  claim is_no_hotter(
    transformer.after_planned_hour(a, cooler, light),
    transformer.after_planned_hour(b, hotter, heavy),
  )

  rises_are_ordered(transformer, light, heavy)
  low = transformer.settled_rises(light)
  high = transformer.settled_rises(heavy)
  blend_is_ordered(a.oil, b.oil, cooler + low.oil, hotter + high.oil, transformer.oil_lag)
  blend_is_ordered(a.winding, b.winding, 0.0 + low.winding, 0.0 + high.winding, winding_lag)
}

proof fn planned_hour_is_finite(
  transformer: Transformer,
  start: Heat,
  ambient: Ambient,
  load: Load,
) {
  require is_bounded(start, 1000.0)
  claim is_bounded(transformer.after_planned_hour(start, ambient, load), 2000.0)
}

proof fn planned_heat_is_ordered(
  cooler: Conditions,
  hotter: Conditions,
  light: [Int],
  heavy: [Int],
  hour: Size,
) {
  require differ_by_hotter_air(cooler, hotter), is_no_heavier(light, heavy)
  require hour <= light.size, light.size == cooler.ambients.size, plan_fits(hotter, heavy)
  claim is_no_hotter(planned_heat(cooler, light, hour), planned_heat(hotter, heavy, hour))

  if hour > 0 {
    planned_heat_is_ordered(cooler, hotter, light, heavy, hour - 1)
    prove limit_passed_in(hotter, heavy, hour - 1) is none
    transformer = cooler.transformer
    a = planned_heat(cooler, light, hour - 1)
    b = planned_heat(hotter, heavy, hour - 1)
    planned_hour_is_ordered(
      transformer,
      a,
      b,
      cooler.ambients[hour - 1],
      hotter.ambients[hour - 1],
      light[hour - 1],
      heavy[hour - 1],
    )
    if hour == 1 {
      planned_hour_is_finite(transformer, a, cooler.ambients[0], light[0])
      heat_left_is_ordered(
        a,
        transformer.after_planned_hour(a, cooler.ambients[0], light[0]),
        transformer.after_planned_hour(a, hotter.ambients[0], heavy[0]),
        cooler.first_minutes,
      )
    }
  }
}

proof fn lighter_hour_fits(
  cooler: Conditions,
  hotter: Conditions,
  light: [Int],
  heavy: [Int],
  hour: Size,
) {
  require differ_by_hotter_air(cooler, hotter), is_no_heavier(light, heavy)
  require hour < light.size, light.size == cooler.ambients.size, plan_fits(hotter, heavy)
  claim limit_passed_in(cooler, light, hour) is none

  planned_heat_is_ordered(cooler, hotter, light, heavy, hour)
  transformer = cooler.transformer
  a = planned_heat(cooler, light, hour)
  b = planned_heat(hotter, heavy, hour)
  planned_hour_is_ordered(
    transformer,
    a,
    b,
    cooler.ambients[hour],
    hotter.ambients[hour],
    light[hour],
    heavy[hour],
  )
  end_a = transformer.after_planned_hour(a, cooler.ambients[hour], light[hour])
  end_b = transformer.after_planned_hour(b, hotter.ambients[hour], heavy[hour])
  cooler_is_within_limits(transformer, peak_heat(a, end_a), peak_heat(b, end_b))
}

proof fn lighter_plan_fits(cooler: Conditions, hotter: Conditions, light: [Int], heavy: [Int]) {
  require differ_by_hotter_air(cooler, hotter), is_no_heavier(light, heavy)
  require light.size == cooler.ambients.size
  claim if plan_fits(hotter, heavy) { plan_fits(cooler, light) }

  if plan_fits(hotter, heavy) {
    prove every hour in 0..light.size { limit_passed_in(cooler, light, hour) is none } by {
      lighter_hour_fits(cooler, hotter, light, heavy, hour)
    }
  }
}

// Up to the maximum load, the percentages that fit are just those up to the edge.
proof fn edge_is_largest(
  conditions: Conditions,
  plan: [Percent],
  change: Change,
  edge: Load?,
  other: Size,
) {
  require plan.size == conditions.ambients.size, is_edge_of_fitting(conditions, plan, change, edge)
  claim (edge is some(most) and other <= most)
    == (other <= conditions.transformer.max_load
      and plan_fits(conditions, plan_with_change(plan, change, other)))

  tried = plan_with_change(plan, change, other)
  match edge {
    none => lighter_plan_fits(conditions, conditions, plan_with_change(plan, change, 0), tried)
    some(most) if other <= most =>
      lighter_plan_fits(conditions, conditions, tried, plan_with_change(plan, change, most))
    some(most) =>
      lighter_plan_fits(conditions, conditions, plan_with_change(plan, change, most + 1), tried)
  }
}

proof fn edge_is_ordered(
  cooler: Conditions,
  hotter: Conditions,
  light: [Percent],
  heavy: [Percent],
  change: Change,
  more: Load?,
  less: Load,
) {
  require differ_by_hotter_air(cooler, hotter), is_no_heavier(light, heavy)
  require light.size == cooler.ambients.size
  require is_edge_of_fitting(cooler, light, change, more),
    is_edge_of_fitting(hotter, heavy, change, some(less))
  claim more is some(percent) and less <= percent

  lighter_plan_fits(
    cooler,
    hotter,
    plan_with_change(light, change, less),
    plan_with_change(heavy, change, less),
  )
  edge_is_largest(cooler, light, change, more, less)
}

// Loads within a plan that fits leave no more heat than the plan is judged by.
proof fn planned_heat_is_a_bound(
  conditions: Conditions,
  plan: [Int],
  loads: [Load],
  ends: [Heat],
  hour: Size,
) {
  spec transformer = conditions.transformer
  spec ambients = conditions.ambients

  require hour < plan.size, plan.size == ambients.size, loads.size == plan.size
  require plan_fits(conditions, plan), every at in 0..plan.size { loads[at] <= plan[at] }
  require ends.size == plan.size, every at in 0..=hour { can_end_hour(conditions, loads, ends, at) }

  claim is_no_hotter(ends[hour], planned_heat(conditions, plan, hour + 1))
  claim ends_hour_safely(conditions, loads, ends, hour)

  prove limit_passed_in(conditions, plan, hour) is none
  if hour > 0 {
    planned_heat_is_a_bound(conditions, plan, loads, ends, hour - 1)
  }

  assumed = planned_heat(conditions, plan, hour)
  actual = if hour == 0 { assumed } else { ends[hour - 1] }
  planned_hour_is_a_bound(transformer, actual, assumed, ambients[hour], loads[hour], plan[hour])
  if hour == 0 {
    planned_hour_is_finite(transformer, assumed, ambients[0], plan[0])
    bound = transformer.after_planned_hour(assumed, ambients[0], plan[0])
    first_end_is_bounded(conditions, loads[0], ends[0], bound)
  }
}

proof fn planned_hour_is_a_bound(
  transformer: Transformer,
  actual: Heat,
  assumed: Heat,
  ambient: Ambient,
  load: Load,
  planned: Load,
) {
  spec end = hottest_end(transformer, actual, ambient, load)
  spec bound = transformer.after_planned_hour(assumed, ambient, planned)

  require is_no_hotter(actual, assumed), load <= planned
  require is_within_limits(transformer, peak_heat(assumed, bound))

  claim is_no_hotter(end, bound)
  claim is_no_hotter(transformer.after_hour(actual, ambient, load), end)
  claim is_within_limits(transformer, end)
  claim is_within_limits(transformer, Heat { oil: actual.oil, winding: end.winding })

  lighter_is_cooler(transformer, actual, assumed, ambient, load, planned)
  rises_are_ordered(transformer, load, planned)
  cooler_is_within_limits(transformer, end, peak_heat(assumed, bound))
}

// Until a plan passes a limit, each hour starts with its oil at or under its own.
proof fn planned_oil_stays_under(conditions: Conditions, plan: [Int], hour: Size) {
  spec transformer = conditions.transformer
  spec heat = planned_heat(conditions, plan, hour)

  require hour <= plan.size, plan.size == conditions.ambients.size
  require conditions.start_oil <= transformer.oil_limit
  require every earlier in 0..hour { limit_passed_in(conditions, plan, earlier) is none }

  claim has_no_nan(heat) and heat.oil <= transformer.oil_limit

  if hour > 0 {
    planned_oil_stays_under(conditions, plan, hour - 1)
    prove limit_passed_in(conditions, plan, hour - 1) is none
    start = planned_heat(conditions, plan, hour - 1)
    ambient = conditions.ambients[hour - 1]
    load = plan[hour - 1]
    hour_leaves_no_nan(transformer, start, ambient, load)
    if hour == 1 { planned_hour_is_finite(transformer, start, ambient, load) }
    end = transformer.after_planned_hour(start, ambient, load)
    heat_left_is_not_over_both(start, end, conditions.minutes_in(hour - 1))
  }
}

// The lemmas behind thermal_plan_rules.stet.
part of thermal

// ## A lighter plan in cooler air still fits

spec fn is_no_heavier(light: [Int], heavy: [Int]) -> Bool {
  light.size == heavy.size and every hour in 0..light.size { 0 <= light[hour] <= heavy[hour] }
}

proof fn planned_hour_is_ordered(
  transformer: Transformer,
  a: Heat,
  b: Heat,
  cooler: Ambient,
  hotter: Ambient,
  light: Load,
  heavy: Load,
) {
  require is_no_hotter(a, b), cooler <= hotter, light <= heavy
  claim is_no_hotter(
    transformer.after_planned_hour(a, cooler, light),
    transformer.after_planned_hour(b, hotter, heavy),
  )

  rises_are_ordered(transformer, light, heavy)
  low = transformer.settled_rises(light)
  high = transformer.settled_rises(heavy)
  blend_is_ordered(a.oil, b.oil, cooler + low.oil, hotter + high.oil, transformer.oil_lag)
  blend_is_ordered(a.winding, b.winding, 0.0 + low.winding, 0.0 + high.winding, winding_lag)
}

proof fn planned_hour_is_finite(
  transformer: Transformer,
  start: Heat,
  ambient: Ambient,
  load: Load,
) {
  require is_bounded(start, 1000.0)
  claim is_bounded(transformer.after_planned_hour(start, ambient, load), 2000.0)
}

proof fn planned_heat_is_ordered(
  cooler: Conditions,
  hotter: Conditions,
  light: [Int],
  heavy: [Int],
  hour: Size,
) {
  require differ_by_hotter_air(cooler, hotter), is_no_heavier(light, heavy)
  require hour <= light.size, light.size == cooler.ambients.size, plan_fits(hotter, heavy)
  claim is_no_hotter(planned_heat(cooler, light, hour), planned_heat(hotter, heavy, hour))

  if hour > 0 {
    planned_heat_is_ordered(cooler, hotter, light, heavy, hour - 1)
    prove limit_passed_in(hotter, heavy, hour - 1) is none
    transformer = cooler.transformer
    a = planned_heat(cooler, light, hour - 1)
    b = planned_heat(hotter, heavy, hour - 1)
    planned_hour_is_ordered(
      transformer,
      a,
      b,
      cooler.ambients[hour - 1],
      hotter.ambients[hour - 1],
      light[hour - 1],
      heavy[hour - 1],
    )
    if hour == 1 {
      planned_hour_is_finite(transformer, a, cooler.ambients[0], light[0])
      heat_left_is_ordered(
        a,
        transformer.after_planned_hour(a, cooler.ambients[0], light[0]),
        transformer.after_planned_hour(a, hotter.ambients[0], heavy[0]),
        cooler.first_minutes,
      )
    }
  }
}

proof fn lighter_hour_fits(
  cooler: Conditions,
  hotter: Conditions,
  light: [Int],
  heavy: [Int],
  hour: Size,
) {
  require differ_by_hotter_air(cooler, hotter), is_no_heavier(light, heavy)
  require hour < light.size, light.size == cooler.ambients.size, plan_fits(hotter, heavy)
  claim limit_passed_in(cooler, light, hour) is none

  planned_heat_is_ordered(cooler, hotter, light, heavy, hour)
  transformer = cooler.transformer
  a = planned_heat(cooler, light, hour)
  b = planned_heat(hotter, heavy, hour)
  planned_hour_is_ordered(
    transformer,
    a,
    b,
    cooler.ambients[hour],
    hotter.ambients[hour],
    light[hour],
    heavy[hour],
  )
  end_a = transformer.after_planned_hour(a, cooler.ambients[hour], light[hour])
  end_b = transformer.after_planned_hour(b, hotter.ambients[hour], heavy[hour])
  cooler_is_within_limits(transformer, peak_heat(a, end_a), peak_heat(b, end_b))
}

proof fn lighter_plan_fits(cooler: Conditions, hotter: Conditions, light: [Int], heavy: [Int]) {
  require differ_by_hotter_air(cooler, hotter), is_no_heavier(light, heavy)
  require light.size == cooler.ambients.size
  claim if plan_fits(hotter, heavy) { plan_fits(cooler, light) }

  if plan_fits(hotter, heavy) {
    prove every hour in 0..light.size { limit_passed_in(cooler, light, hour) is none } by {
      lighter_hour_fits(cooler, hotter, light, heavy, hour)
    }
  }
}

// ## Caps and spares

// Up to the maximum load, the percentages that fit are just those up to the edge.
proof fn edge_is_largest(
  conditions: Conditions,
  plan: [Percent],
  change: Change,
  edge: Load?,
  other: Size,
) {
  require plan.size == conditions.ambients.size, is_edge_of_fitting(conditions, plan, change, edge)
  claim (edge is some(most) and other <= most)
    == (other <= conditions.transformer.max_load
      and plan_fits(conditions, plan_with_change(plan, change, other)))

  tried = plan_with_change(plan, change, other)
  match edge {
    none => lighter_plan_fits(conditions, conditions, plan_with_change(plan, change, 0), tried)
    some(most) if other <= most =>
      lighter_plan_fits(conditions, conditions, tried, plan_with_change(plan, change, most))
    some(most) =>
      lighter_plan_fits(conditions, conditions, plan_with_change(plan, change, most + 1), tried)
  }
}

proof fn edge_is_ordered(
  cooler: Conditions,
  hotter: Conditions,
  light: [Percent],
  heavy: [Percent],
  change: Change,
  more: Load?,
  less: Load,
) {
  require differ_by_hotter_air(cooler, hotter), is_no_heavier(light, heavy)
  require light.size == cooler.ambients.size
  require is_edge_of_fitting(cooler, light, change, more),
    is_edge_of_fitting(hotter, heavy, change, some(less))
  claim more is some(percent) and less <= percent

  lighter_plan_fits(
    cooler,
    hotter,
    plan_with_change(light, change, less),
    plan_with_change(heavy, change, less),
  )
  edge_is_largest(cooler, light, change, more, less)
}

// ## The heat that a plan leaves

proof fn planned_hour_is_a_bound(
  transformer: Transformer,
  actual: Heat,
  assumed: Heat,
  ambient: Ambient,
  load: Load,
  planned: Load,
) {
  spec end = hottest_end(transformer, actual, ambient, load)
  spec bound = transformer.after_planned_hour(assumed, ambient, planned)

  require is_no_hotter(actual, assumed), load <= planned
  require is_within_limits(transformer, peak_heat(assumed, bound))

  claim is_no_hotter(end, bound)
  claim is_no_hotter(transformer.after_hour(actual, ambient, load), end)
  claim is_within_limits(transformer, end)
  claim is_within_limits(transformer, Heat { oil: actual.oil, winding: end.winding })

  lighter_is_cooler(transformer, actual, assumed, ambient, load, planned)
  rises_are_ordered(transformer, load, planned)
  cooler_is_within_limits(transformer, end, peak_heat(assumed, bound))
}

// Loads within a plan that fits leave no more heat than the plan is judged by.
proof fn planned_heat_is_a_bound(
  conditions: Conditions,
  plan: [Int],
  loads: [Load],
  ends: [Heat],
  hour: Size,
) {
  spec transformer = conditions.transformer
  spec ambients = conditions.ambients

  require hour < plan.size, plan.size == ambients.size, loads.size == plan.size
  require plan_fits(conditions, plan), every at in 0..plan.size { loads[at] <= plan[at] }
  require ends.size == plan.size, every at in 0..=hour { can_end_hour(conditions, loads, ends, at) }

  claim is_no_hotter(ends[hour], planned_heat(conditions, plan, hour + 1))
  claim ends_hour_safely(conditions, loads, ends, hour)

  prove limit_passed_in(conditions, plan, hour) is none
  if hour > 0 {
    planned_heat_is_a_bound(conditions, plan, loads, ends, hour - 1)
  }

  assumed = planned_heat(conditions, plan, hour)
  actual = if hour == 0 { assumed } else { ends[hour - 1] }
  planned_hour_is_a_bound(transformer, actual, assumed, ambients[hour], loads[hour], plan[hour])
  if hour == 0 {
    planned_hour_is_finite(transformer, assumed, ambients[0], plan[0])
    bound = transformer.after_planned_hour(assumed, ambients[0], plan[0])
    first_end_is_bounded(conditions, loads[0], ends[0], bound)
  }
}

// Until a plan passes a limit, each hour starts with its oil at or under its own.
proof fn planned_oil_stays_under(conditions: Conditions, plan: [Int], hour: Size) {
  spec transformer = conditions.transformer
  spec heat = planned_heat(conditions, plan, hour)

  require hour <= plan.size, plan.size == conditions.ambients.size
  require conditions.start_oil <= transformer.oil_limit
  require every earlier in 0..hour { limit_passed_in(conditions, plan, earlier) is none }

  claim has_no_nan(heat) and heat.oil <= transformer.oil_limit

  if hour > 0 {
    planned_oil_stays_under(conditions, plan, hour - 1)
    start = planned_heat(conditions, plan, hour - 1)
    ambient = conditions.ambients[hour - 1]
    load = plan[hour - 1]
    hour_leaves_no_nan(transformer, start, ambient, load)
    if hour == 1 { planned_hour_is_finite(transformer, start, ambient, load) }
    end = transformer.after_planned_hour(start, ambient, load)
    heat_left_is_not_over_both(start, end, conditions.minutes_in(hour - 1))
  }
}

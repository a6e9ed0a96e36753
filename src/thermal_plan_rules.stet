// The five rules about plans, and the definitions that they and thermal_plans.stet's claims rest
// on.
//
// Read it as you would thermal_rules.stet, whose terms it also uses.
part of thermal

// ## The terms of the rules

// The heat that a plan leaves at the start of an hour, if it has kept to the maximum load.
spec fn planned_heat(conditions: Conditions, plan: [Int], hour: Int) -> Heat {
  transformer = conditions.transformer
  if hour <= 0 or hour > plan.size or hour > conditions.ambients.size {
    return conditions.starting_heat()
  }

  start = planned_heat(conditions, plan, hour - 1)
  load = plan[hour - 1]
  if not (0 <= load <= transformer.max_load) { return start }
  heat_left(
    start,
    transformer.after_planned_hour(start, conditions.ambients[hour - 1], load),
    conditions.minutes_in(hour - 1),
  )
}

// The first limit that an hour passes. Oil that is cooling counts at its starting temperature.
spec fn limit_passed_in(conditions: Conditions, plan: [Int], hour: Int) -> Limit? {
  transformer = conditions.transformer
  if hour < 0 or hour >= plan.size or hour >= conditions.ambients.size { return none }
  if not (0 <= plan[hour] <= transformer.max_load) { return :max_load }

  start = planned_heat(conditions, plan, hour)
  end = transformer.after_planned_hour(start, conditions.ambients[hour], plan[hour])
  peak = Heat { oil: max(start.oil, end.oil), winding: end.winding }
  if is_passed(transformer, :top_oil, peak) { return :top_oil }
  if is_passed(transformer, :hot_spot, peak) { return :hot_spot }
  none
}

spec fn plan_fits(conditions: Conditions, plan: [Int]) -> Bool {
  every hour in 0..plan.size { limit_passed_in(conditions, plan, hour) is none }
}

spec fn is_first_passed(conditions: Conditions, plan: [Int], passed: PassedLimit) -> Bool {
  limit_passed_in(conditions, plan, passed.hour) == some(passed.limit)
    and every hour in 0..passed.hour { limit_passed_in(conditions, plan, hour) is none }
}

spec fn plan_with_change(plan: [Int], change: Change, percent: Int) -> [Int] {
  range_list(0, plan.size).map(hour => match change {
    :cut => if plan[hour] > percent { percent } else { plan[hour] }
    :added(first, hours) => if first <= hour < first + hours {
      plan[hour] + percent
    } else {
      plan[hour]
    }
  })
}

// The changed plan fits with this percentage, and one more is too much. None means that 0% is.
spec fn is_edge_of_fitting(
  conditions: Conditions,
  plan: [Int],
  change: Change,
  edge: Load?,
) -> Bool {
  percent = edge else return not plan_fits(conditions, plan_with_change(plan, change, 0))
  most = conditions.transformer.max_load
  percent <= most
    and plan_fits(conditions, plan_with_change(plan, change, percent))
    and (percent == most or not plan_fits(conditions, plan_with_change(plan, change, percent + 1)))
}

// A winding of any speed moves toward its settled rise, and goes at least as far as the slowest
// would. So it ends an hour no hotter than the higher of those.
spec fn hottest_end(transformer: Transformer, start: Heat, ambient: Ambient, load: Load) -> Heat {
  slowest = transformer.after_hour(start, ambient, load)
  settled = transformer.settled_rises(load).winding
  if slowest.winding < settled { Heat { oil: slowest.oil, winding: settled } } else { slowest }
}

// This hour of the loads can lead to its heat in `ends`. The first is as for `schedule_is_safe`,
// since its winding starts at its hottest.
spec fn can_end_hour(conditions: Conditions, loads: [Load], ends: [Heat], hour: Int) -> Bool {
  if hour < 0 or hour >= min(loads.size, min(ends.size, conditions.ambients.size)) { return false }
  if hour == 0 { return can_end_first_hour(conditions, loads[0], ends[0]) }

  ambient = conditions.ambients[hour]
  is_no_hotter(
    ends[hour],
    hottest_end(conditions.transformer, ends[hour - 1], ambient, loads[hour]),
  )
}

// With any winding, an hour of these loads ends within the limits, and would even if its oil hadn't
// cooled at all. The first is taken to be a whole hour.
spec fn ends_hour_safely(conditions: Conditions, loads: [Load], ends: [Heat], hour: Int) -> Bool {
  transformer = conditions.transformer
  if hour < 0 or hour >= min(loads.size, min(ends.size, conditions.ambients.size)) { return false }
  start = if hour == 0 { conditions.starting_heat() } else { ends[hour - 1] }
  end = hottest_end(transformer, start, conditions.ambients[hour], loads[hour])
  loads[hour] <= transformer.max_load
    and is_within_limits(transformer, end)
    and is_within_limits(transformer, Heat { oil: start.oil, winding: end.winding })
}

// ## The rules

// Under any loads within a plan that fits, with the spare from hour `first` added, or within a plan
// cut to its cap, a transformer keeps to its limits in every hour, however quickly its winding
// heats. `ends` has the heat that each hour really ends with.
pub proof fn judged_plan_is_safe(
  conditions: Conditions,
  plan: [Percent],
  spare_hours: Size,
  first: Size,
  loads: [Load],
  ends: [Heat],
  hour: Size,
) {
  require plan.size == conditions.ambients.size, 1 <= spare_hours, first + spare_hours <= plan.size
  require hour < plan.size, loads.size == plan.size, ends.size == plan.size
  require every at in 0..=hour { can_end_hour(conditions, loads, ends, at) }
  require match conditions.judge(plan, spare_hours) {
    :fits(spares) => every at, load in loads {
      load <= plan[at] or (first <= at < first + spare_hours and load <= plan[at] + spares[first])
    }
    :over(_, some(cap)) => every at, load in loads { load <= plan[at] and load <= cap }
    :over(_, none) => false
  }

  claim ends_hour_safely(conditions, loads, ends, hour)

  match conditions.judge(plan, spare_hours) {
    :fits(spares) => {
      raised = plan_with_change(plan, :added(first, spare_hours), spares[first])
      planned_heat_is_a_bound(conditions, raised, loads, ends, hour)
    }
    :over(_, some(cap)) =>
      planned_heat_is_a_bound(conditions, plan_with_change(plan, :cut, cap), loads, ends, hour)
    :over(_, none) => {}
  }
}

// A plan's cap fits, and no higher one does. If it has none, no cap fits.
pub proof fn cap_is_largest(
  conditions: Conditions,
  plan: [Percent],
  spare_hours: Size,
  other: Size,
) {
  require plan.size == conditions.ambients.size, 1 <= spare_hours <= plan.size
  claim if conditions.judge(plan, spare_hours) is :over(_, cap) {
    plan_fits(conditions, plan_with_change(plan, :cut, other))
      == (cap is some(most) and other <= most)
  }

  // A cap over the maximum load either leaves an hour over that, or cuts nothing.
  if conditions.judge(plan, spare_hours) is :over(_, cap) {
    edge_is_largest(conditions, plan, :cut, cap, other)
  }
}

// A plan fits with a spare added, and with no more than that.
pub proof fn spare_is_largest(
  conditions: Conditions,
  plan: [Percent],
  spare_hours: Size,
  first: Size,
  other: Size,
) {
  require plan.size == conditions.ambients.size, 1 <= spare_hours, first + spare_hours <= plan.size
  claim if conditions.judge(plan, spare_hours) is :fits(spares) {
    plan_fits(conditions, plan_with_change(plan, :added(first, spare_hours), other))
      == (other <= spares[first])
  }

  if conditions.judge(plan, spare_hours) is :fits(spares) {
    edge_is_largest(conditions, plan, :added(first, spare_hours), spares[first], other)
  }

  if other > conditions.transformer.max_load {
    prove limit_passed_in(
      conditions,
      plan_with_change(plan, :added(first, spare_hours), other),
      first,
    ) is not none
  }
}

// A hotter ambient or a heavier plan never gives a larger spare or cap, or makes a plan fit.
pub proof fn hotter_or_heavier_is_never_better(
  cooler: Conditions,
  hotter: Conditions,
  light: [Percent],
  heavy: [Percent],
  spare_hours: Size,
  first: Size,
) {
  require differ_by_hotter_air(cooler, hotter), light.size == heavy.size
  require every hour in 0..light.size { light[hour] <= heavy[hour] }
  require light.size == cooler.ambients.size, 1 <= spare_hours, first + spare_hours <= light.size
  claim match (cooler.judge(light, spare_hours), hotter.judge(heavy, spare_hours)) {
    (:fits(more), :fits(less)) => less[first] <= more[first]
    (:fits(_), :over(_, _)) => true
    (:over(_, higher), :over(_, lower)) => (lower else -1) <= (higher else -1)
    (:over(_, _), :fits(_)) => false
  }

  lighter_plan_fits(cooler, hotter, light, heavy)
  match (cooler.judge(light, spare_hours), hotter.judge(heavy, spare_hours)) {
    (:fits(more), :fits(less)) => edge_is_ordered(
      cooler,
      hotter,
      light,
      heavy,
      :added(first, spare_hours),
      more[first],
      less[first],
    )
    (:over(_, higher), :over(_, some(lower))) =>
      edge_is_ordered(cooler, hotter, light, heavy, :cut, higher, lower)
    _ => {}
  }
}

// If the oil starts at or under its limit, then whatever minute the run starts in, a plan only
// passes the top oil in an hour whose load would settle over it.
pub proof fn planned_oil_at_its_limit_is_not_over(
  conditions: Conditions,
  plan: [Percent],
  spare_hours: Size,
) {
  require plan.size == conditions.ambients.size, 1 <= spare_hours <= plan.size
  require conditions.start_oil <= conditions.transformer.oil_limit
  claim if conditions.judge(plan, spare_hours) is :over(PassedLimit { hour, limit: :top_oil }, _) {
    heads_over_oil_limit(conditions.transformer, conditions.ambients[hour], plan[hour])
  }

  if conditions.judge(plan, spare_hours) is :over(PassedLimit { hour, limit: :top_oil }, _) {
    planned_oil_stays_under(conditions, plan, hour)
    start = planned_heat(conditions, plan, hour)
    hour_is_not_over_both(conditions.transformer, start, conditions.ambients[hour], plan[hour])
  }
}

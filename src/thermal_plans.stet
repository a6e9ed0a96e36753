// Follows a transformer through the loads that are planned for it.
part of thermal

// A planned percentage of the nameplate rating. Unlike a Load, it may be far more than is safe.
pub type Percent = Size

// A limit that a plan passes, and the hour in which it does.
pub data PassedLimit { hour: Size, limit: Limit }

// `winding_lag` is the slowest that a winding can be, which is only the safe side while it cools. A
// table's never warms, since it starts every hour at its hottest. A plan's warms at once.
fn Transformer.after_planned_hour(self, start: Heat, ambient: Ambient, load: Load) -> Heat {
  end = @after_hour(start, ambient, load)
  Heat { oil: end.oil, winding: max(end.winding, @settled_rises(load).winding) }
}

// `plan` has a load for each hour. Unlike in a table, an hour needn't look ahead, since the later
// ones are judged from the heat that it leaves.
fn Conditions.first_passed_limit(self, plan: [Percent]) -> PassedLimit? {
  require plan.size == @ambients.size
  claim (result is none) == plan_fits(self, plan)
  claim if result is some(passed) { is_first_passed(self, plan, passed) }

  transformer = @transformer
  var heat = @starting_heat()
  for hour, load in plan {
    invariant identical(heat, planned_heat(self, plan, hour))
    invariant every earlier in 0..hour { limit_passed_in(self, plan, earlier) is none }

    if load > transformer.max_load { return PassedLimit { hour, limit: :max_load } }

    end = transformer.after_planned_hour(heat, @ambients[hour], load)
    if transformer.limit_passed_by(peak_heat(heat, end)) is some(limit) {
      return PassedLimit { hour, limit }
    }

    heat = heat_left(heat, end, @minutes_in(hour))
  }

  none
}

// The ways to try a plan with some percentage: as a cap on every hour, or added to a run of them.
type Change = cut | added(first: Size, hours: Size)

fn changed(plan: [Percent], change: Change, percent: Load) -> List<Percent> {
  claim result == plan_with_change(plan, change, percent)

  List.filled_by(plan.size, hour => match change {
    :cut => min(plan[hour], percent)
    :added(first, hours) => plan[hour] + if first <= hour < first + hours { percent } else { 0 }
  })
}

// Returns the largest percentage, up to the maximum load, with which the changed plan fits.
fn Conditions.largest_fitting(self, plan: [Percent], change: Change) -> Load? {
  require plan.size == @ambients.size
  claim is_edge_of_fitting(self, plan, change, result)

  if @first_passed_limit(changed(plan, change, 0)) is not none { return none }

  // A larger percentage never cools an hour, so the search can halve its range.
  var fitting: Load = 0, too_much = @transformer.max_load + 1
  while fitting + 1 < too_much {
    invariant fitting < too_much <= @transformer.max_load + 1

    // The answer is at least `fitting`, which is known to fit.
    invariant plan_fits(self, plan_with_change(plan, change, fitting))

    // The answer is below `too_much`, which is either over the maximum load or known not to fit.
    invariant too_much > @transformer.max_load
      or not plan_fits(self, plan_with_change(plan, change, too_much))

    middle = (fitting + too_much) / 2
    if @first_passed_limit(changed(plan, change, middle)) is none {
      fitting = middle
    } else {
      too_much = middle
    }
  }

  fitting
}

// A plan that's over has no cap if it would be over even with no load. One that fits has a spare
// for each hour that is early enough to begin a run of `spare_hours`.
pub type Judgment = over(PassedLimit, cap: Load?) | fits(spares: List<Load>)

pub fn Conditions.judge(self, plan: [Percent], spare_hours: Size) -> Judgment {
  require plan.size == @ambients.size, 1 <= spare_hours <= plan.size
  claim (result is :fits(_)) == plan_fits(self, plan)
  claim match result {
    :over(passed, cap) =>
      is_first_passed(self, plan, passed) and is_edge_of_fitting(self, plan, :cut, cap)
    :fits(spares) => spares.size == plan.size - spare_hours + 1 and every first, spare in spares {
      is_edge_of_fitting(self, plan, :added(first, spare_hours), some(spare))
    }
  }

  if @first_passed_limit(plan) is some(passed) {
    return :over(passed, @largest_fitting(plan, :cut))
  }

  :fits(List.filled_by(plan.size - spare_hours + 1, first => {
    @largest_fitting(plan, :added(first, spare_hours)) else panic("it fits with nothing added")
  }))
}

// Follows a transformer through the loads that are planned for it.
part of thermal

// A planned percentage of the nameplate rating. Unlike a Load, it may be far more than is safe.
pub type Percent = Size

// All that decides whether a plan fits, apart from its loads. The fields are as for `schedule`.
pub data Conditions {
  transformer: Transformer,
  start_oil: Celsius,
  first_minutes: Minutes,
  ambients: [Ambient],
}

// A limit that a plan passes, and the hour in which it does.
pub data Breach { hour: Size, limit: Limit }

// `winding_lag` is rounded up, which is only the safe side for a winding that is cooling. A table's
// never warms, since it starts every hour at its hottest, but a plan's does.
const warming_winding_lag = 0.002478

fn Transformer.after_planned_hour(self, start: Heat, ambient: Ambient, load: Load) -> Heat {
  end = @after_hour(start, ambient, load)
  target = @settled_rises(load).winding
  warmed = start.winding * warming_winding_lag + target * (1.0 - warming_winding_lag)
  Heat { oil: end.oil, winding: max(end.winding, warmed) }
}

// `plan` has a load for each hour. Unlike in a table, an hour needn't look ahead, since the later
// ones are judged from the heat that it leaves.
fn Conditions.first_breach(self, plan: [Percent]) -> Breach? {
  require plan.size == @ambients.size

  transformer = @transformer
  var heat = transformer.starting_heat(@start_oil)
  for hour, load in plan {
    if load > transformer.max_load { return Breach { hour, limit: :max_load } }

    end = transformer.after_planned_hour(heat, @ambients[hour], load)
    if transformer.passed_limit(peak_heat(heat, end)) is some(limit) {
      return Breach { hour, limit }
    }

    heat = heat_left(heat, end, minutes_in(hour, @first_minutes))
  }

  none
}

// These also use the helpers of thermal.tests.
import random
import ./slow_transformer {
  Drawn, NearLimit, Share, Use, Warming, in_changeable_air, mill_lane, realistic,
}

fn mild(start_oil: Celsius = 60.0, first_minutes: Minutes = 60) -> Conditions {
  typical.starting(start_oil, mild_air, first_minutes)
}

// 70% in every hour, but for these loads from hour `first`.
fn plan_with(first: Size, changed: [Percent]) -> List<Percent> {
  var plan: List<Percent> = List.filled(48, 70)
  for at, load in changed { plan[first + at] = load }
  plan
}

test "a plan can peak above the table, since it runs cooler beforehand" {
  expect loads(typical, 60.0, mild_air)[8] == 119
  expect mild().first_passed_limit(plan_with(8, [132, 132])) is none
  expect mild().first_passed_limit(plan_with(8, [140, 140, 140]))
    == PassedLimit { hour: 9, limit: :hot_spot }
}

// At 100% the oil heads for 40 + 65.
test "a plan that settles exactly at the oil limit fits" {
  transformer = Transformer { ..typical, oil_rise: 65.0, oil_limit: 105.0, oil_lag: oil_lag(45) }
  ambients: List<Ambient> = List.filled(48, 40.0)
  expect transformer.starting(60.0, ambients).first_passed_limit(List.filled(48, 100)) is none
}

test "the maximum load is named before the top oil, and that before the hot spot" {
  (load, limit) = each((2_000_000_000, Limit.max_load), (151, Limit.max_load), (150, Limit.top_oil))
  expect mild(118.0).first_passed_limit(plan_with(0, [load])) == PassedLimit { hour: 0, limit }
}

test "a plan that only passes a limit in its last hour is over" {
  expect mild().first_passed_limit(plan_with(47, [150]))
    == PassedLimit { hour: 47, limit: :hot_spot }
}

test "a plan gains only from the cooling that the first hour has time for" {
  expect mild(105.0, 60).first_passed_limit(plan_with(0, [50, 125])) is none
  expect mild(105.0, 1).first_passed_limit(plan_with(0, [50, 125]))
    == PassedLimit { hour: 1, limit: :hot_spot }
}

// The table allows 90% in the first of these hours, to leave room for the second.
test "a plan's verdict names the hour in which the limit is passed" {
  transformer = Transformer { ..typical, oil_limit: 60.0 }
  conditions = Conditions { ..mild(50.0), transformer, ambients: [30.0, 55.0] }
  expect conditions.first_passed_limit([90, 0]) is none
  expect conditions.first_passed_limit([100, 0]) == PassedLimit { hour: 1, limit: :top_oil }
}

// By hand: the second hour ends with the oil at 69.0634, and the winding heads for 56.25 above
// that.
test "a winding that warms is taken to heat at once" {
  (hot_spot_limit, is_over) = each((125.313, true), (125.314, false))
  transformer = Transformer { ..typical, hot_spot_limit }
  conditions = Conditions { ..mild(41.0), transformer, ambients: [30.0, 30.0] }
  expect (conditions.first_passed_limit([0, 150]) is not none) == is_over
}

test "a table with a load in every hour is a plan that fits" (seed: u64, first_minutes: Minutes) {
  drawn = realistic(seed)
  plan = drawn.allowed_loads(first_minutes)
  expect plan.has(0) or drawn.conditions(first_minutes).first_passed_limit(plan) is none
}

// ## Spares and caps

fn spares_of(judgment: Judgment) -> List<Load> {
  :fits(spares) = judgment else panic("the plan fits")
  spares
}

test "a longer spare is smaller, and fewer hours can begin one" {
  steady = plan_with(0, [])
  expect spares_of(mild().judge(steady, 1)) == List.filled(3, 80) + List.filled(45, 79)
  expect spares_of(mild().judge(steady, 4)) == List.filled(45, 57)
  expect spares_of(mild().judge(steady, 48)) == [49]
}

test "a spare leaves room for a later peak" {
  spares = spares_of(mild().judge(plan_with(8, [132, 132]), 4))
  expect spares[..11] == [57, 57, 45, 34, 25, 13, 5, 5, 5, 7, 52]
}

test "a plan at the maximum load fits with nothing to spare, and an empty one has it all" {
  conditions = Conditions { ..mild(), transformer: Transformer { ..typical, max_load: 70 } }
  (load, spare) = each((70, 0), (0, 70))
  expect spares_of(conditions.judge(List.filled(48, load), 48)) == [spare]
}

test "a cap may be the maximum load, or 0%, or there may be none" {
  expect mild().judge(plan_with(0, [151]), 4)
    == :over(PassedLimit { hour: 0, limit: :max_load }, 150)
  expect mild(118.0).judge(plan_with(0, []), 4)
    == :over(PassedLimit { hour: 0, limit: :top_oil }, none)

  // With no load the oil heads for 41, and at 1% for 41.0044.
  fragile = Conditions { ..mild(40.0), transformer: Transformer { ..typical, oil_limit: 41.002 } }
  expect fragile.judge(plan_with(0, []), 4) is :over(_, some(0))
}

type SpareHours = Int where 1 <= it <= 12

// A plan for a drawn transformer. Each hour is a share of `peak`, so that many plans come near a
// limit without being far over it.
data DrawnPlan { peak: Load, shares: [Share; 12], spare_hours: SpareHours }

fn DrawnPlan.loads(self) -> List<Percent> { @shares.map(share => @peak * share / 100) }

fn with_spare(plan: [Percent], first: Int, hours: Int, spare: Int) -> List<Percent> {
  var raised = copy plan
  for hour in first..first + hours { raised[hour] += spare }
  raised
}

fn with_cap(plan: [Percent], cap: Percent) -> List<Percent> { plan.map(load => min(load, cap)) }

// Each plan that a judgment says is safe: with its cap, or with one of its spares.
fn safe_plans(conditions: Conditions, plan: DrawnPlan) -> List<List<Percent>> {
  match conditions.judge(plan.loads(), plan.spare_hours) {
    :over(_, none) => []
    :over(_, some(cap)) => [with_cap(plan.loads(), cap)]
    :fits(spares) => List.filled_by(spares.size, first => {
      with_spare(plan.loads(), first, plan.spare_hours, spares[first])
    })
  }
}

fn expect_safe_plans(drawn: Drawn, plan: DrawnPlan, use: Use) {
  for safe_plan in safe_plans(drawn.conditions(use.first_minutes()), plan) {
    expect safe_plan.all(load => load <= drawn.max_load)

    // The quickest winding takes up a load before the oil has had time to cool.
    quickest = safe_plan.map(load => drawn.settled_winding(load))
    for step in drawn.follow(safe_plan, use) {
      drawn.expect_within_limits(step)
      expect step.oil_before + quickest[step.hour] <= drawn.hot_spot_limit + 1e-9
    }
  }
}

test "with a spare added or cut to its cap, a plan is under the limits at every minute" (
  drawn: Drawn,
  plan: DrawnPlan,
  use: Use,
) {
  expect_safe_plans(drawn, plan, use)
}

test "a realistic transformer's spares and caps are safe at every minute, even near a limit" (
  seed: u64,
  over_limit: NearLimit,
  plan: DrawnPlan,
  use: Use,
) {
  drawn = realistic(seed)
  for start in [drawn, Drawn { ..drawn, start_oil: drawn.oil_limit + over_limit }] {
    expect_safe_plans(start, plan, use)
    expect_safe_plans(start, plan, Use { ..use, winding_minutes: 10 })
  }
}

// A spare of 80% in the fourth hour would take a 4-minute winding to 140.09.
test "Mill Lane's spares on a steady plan are safe at every minute, however quick its winding" {
  plan = DrawnPlan { peak: 70, shares: [100; 12], spare_hours: 1 }
  use = Use { first_minute: 0, winding_share: 100, winding_minutes: each(1..11), unused: none }
  expect_safe_plans(mill_lane, plan, use)
}

// Judges whole hours a minute at a time, and shares no code with the model. As README.md says, the
// winding warms at once, and oil that is cooling counts at the temperature it began the hour with.
fn slow_passed_limit(drawn: Drawn, plan: [Percent]) -> PassedLimit? {
  var running = drawn.start(100)
  for hour, load in plan {
    start_oil = running.oil
    running.winding = max(running.winding, drawn.settled_winding(load))
    _ = running.run_hour(drawn.ambients[hour], F64(load))
    oil = max(start_oil, running.oil)
    if load > drawn.max_load { return PassedLimit { hour, limit: :max_load } }
    if oil > drawn.oil_limit { return PassedLimit { hour, limit: :top_oil } }
    if oil + running.winding > drawn.hot_spot_limit {
      return PassedLimit { hour, limit: :hot_spot }
    }
  }

  none
}

// The seeds are fixed, so that each answer is known to come up, and none is a tie for rounding.
test "passed limits, caps and spares are those of a minute-by-minute transformer" {
  var limits = List<Limit>(), fitting = 0
  for seed in 0..100 {
    drawn = realistic(u64(seed))
    var rng = random.new(u64(1000 + seed))
    plan: List<Percent> = List.filled_by(12, _ => 40 + rng.below(60 + seed))
    hours = 1 + seed % 12
    match drawn.conditions(60).judge(plan, hours) {
      :over(passed, cap) => {
        some(percent) = cap else panic("mild air alone passes no limit")
        expect slow_passed_limit(drawn, plan) == passed
        expect slow_passed_limit(drawn, with_cap(plan, percent)) is none
        expect slow_passed_limit(drawn, with_cap(plan, percent + 1)) is not none
        limits.push(passed.limit)
      }
      :fits(spares) => {
        fitting += 1
        expect spares.size == 13 - hours
        for first, spare in spares {
          expect slow_passed_limit(drawn, with_spare(plan, first, hours, spare)) is none
          expect slow_passed_limit(drawn, with_spare(plan, first, hours, spare + 1)) is not none
        }
      }
    }
  }

  expect fitting >= 30 and Limit.all.all(limit => limits.has(limit))
}

type Added = Int where 0 <= it <= 10

test "hotter air and a heavier plan never give a better judgment" (
  seed: u64,
  warming: [Warming; 12],
  plan: DrawnPlan,
  added: [Added; 12],
  first_minutes: Minutes,
) {
  drawn = in_changeable_air(seed)
  heavier: List<Percent> = List.filled_by(12, at => plan.loads()[at] + added[at])
  better = drawn.conditions(first_minutes).judge(plan.loads(), plan.spare_hours)
  worse = drawn.warmed(warming).conditions(first_minutes).judge(heavier, plan.spare_hours)
  match (better, worse) {
    (:fits(more), :fits(less)) => for at, spare in less { expect spare <= more[at] }
    (:over(_, higher), :over(_, lower)) => expect (lower else -1) <= (higher else -1)
    _ => expect worse is :over(_, _)
  }
}

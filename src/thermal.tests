const typical = Transformer {
  oil_rise: 55.0,
  winding_rise: 25.0,
  loss_ratio: 4.0,
  oil_lag: oil_lag(180),
  oil_limit: 110.0,
  hot_spot_limit: 140.0,
  max_load: 150,
}

fn is_near(a: F64, b: F64) -> Bool { (a - b).abs() < 0.01 }

test "the nameplate load holds the rated rises" {
  end = typical.after_hour(Heat { oil: 85.0, winding: 25.0 }, 30.0, 100)
  expect is_near(end.oil, 85.0) and is_near(end.winding, 25.0)
}

// At 120%, the oil heads for 30 + 55 * (1 + 4 * 1.44) / 5 = 104.36, and covers 28.35% of the way.
test "in an hour of overload the winding settles, and the oil only begins to" {
  end = typical.after_hour(Heat { oil: 85.0, winding: 25.0 }, 30.0, 120)
  expect is_near(end.oil, 90.49) and is_near(end.winding, 35.97)
}

test "each limit can set the allowable load" {
  cold = Heat { oil: 20.0, winding: 25.0 }
  expect typical.allowable_load(cold, 20.0) == 150

  warm = Heat { oil: 90.0, winding: 25.0 }
  expect typical.allowable_load(warm, 30.0) == 130
  expect typical.broken_limit(warm, 30.0, 131) == :hot_spot

  hot = Heat { oil: 109.0, winding: 25.0 }
  expect typical.allowable_load(hot, 50.0) == 108
  expect typical.broken_limit(hot, 50.0, 109) == :top_oil
}

test "oil that is cooling counts at its starting temperature" {
  // 104 + 25 * 1.2 * 1.2 = 140, however cold the air is.
  expect typical.allowable_load(Heat { oil: 104.0, winding: 25.0 }, -20.0) == 120
}

test "oil that starts over its limit allows no load" {
  expect typical.allowable_load(Heat { oil: 111.0, winding: 25.0 }, 0.0) == 0
}

test "every time constant has a lag" { expect 0.0 < oil_lag(each(30, 1440)) < 1.0 }

// ## Schedules

fn loads(transformer: Transformer, start_oil: Celsius, ambients: [Ambient]) -> List<Load> {
  transformer.schedule(start_oil, ambients).map(allowance => allowance.load)
}

// At 30 degrees the hot spot settles at 41 + 69 * load * load, which is 140 at 119.8%.
test "under steady air, the allowance falls to the steady rating" {
  allowed = loads(typical, 60.0, List.filled(48, 30.0))
  expect allowed[0] == 150 and allowed[47] == 119
  expect allowed.reversed().is_sorted()
}

test "the first of the lowest hours is the one that limits" {
  allowances = [120, 110, 110, 130].map(load => Allowance { load, limit: :hot_spot })
  expect limiting_hour(allowances) == 1
}

// Generated transformers are mostly too odd to carry any load, so these vary a real one.
data Case {
  start_oil: StartOil,
  oil_minutes: OilMinutes,
  has_low_oil_limit: Bool,
  hours: [Hour; 12],
}

data Hour { ambient: Mild, warming: Warming, held_back: Load }
type StartOil = F64 where 20.0 <= it <= 100.0
type Mild = F64 where -30.0 <= it <= 50.0
type Warming = F64 where 0.0 <= it <= 20.0

fn Case.transformer(self) -> Transformer {
  oil_limit = if @has_low_oil_limit { 100.0 } else { 110.0 }
  Transformer { ..typical, oil_lag: oil_lag(@oil_minutes), oil_limit }
}

fn Case.ambients(self) -> List<Ambient> { @hours.map(hour => hour.ambient) }

test "hotter hours never raise any hour's allowance" (case: Case) {
  cooler = loads(case.transformer(), case.start_oil, case.ambients())
  warmed: List<Ambient> = case.hours.map(hour => hour.ambient + hour.warming)
  for hour, load in loads(case.transformer(), case.start_oil, warmed) {
    expect load <= cooler[hour]
  }
}

// This integrates the loading guide's equations a minute at a time, and shares no code with the
// model. It looks inside each hour, where the model only looks at the ends.
test "within its schedule, a transformer is under its limits at every minute" (
  case: Case,
  is_fully_used: Bool,
  is_winding_quick: Bool,
) {
  transformer = case.transformer()
  winding_minutes = if is_winding_quick { 4.0 } else { 10.0 }
  var oil: F64 = case.start_oil, winding = 25.0
  for at, allowed in loads(transformer, case.start_oil, case.ambients()) {
    hour = case.hours[at]
    load = F64(if is_fully_used { allowed } else { max(allowed - hour.held_back, 0) }) / 100.0
    oil_target = hour.ambient + 55.0 * (1.0 + 4.0 * load * load) / 5.0
    for _ in 0..60 {
      oil += (oil_target - oil) * (1.0 - (-1.0 / F64(case.oil_minutes)).exp())
      winding += (25.0 * load * load - winding) * (1.0 - (-1.0 / winding_minutes).exp())
      expect oil <= transformer.oil_limit + 1e-9 and oil + winding <= 140.0 + 1e-9
    }
  }
}

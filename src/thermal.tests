const typical = Transformer {
  oil_rise: 55.0,
  winding_rise: 25.0,
  loss_ratio: 4.0,
  oil_lag: oil_lag(180),
  oil_limit: 110.0,
  hot_spot_limit: 140.0,
  max_load: 150,
}

fn is_near(a: F64, b: F64) -> Bool { (a - b).abs() < 0.01 }

test "the nameplate load holds the rated rises" {
  end = typical.after_hour(Heat { oil: 85.0, winding: 25.0 }, 30.0, 100)
  expect is_near(end.oil, 85.0) and is_near(end.winding, 25.0)
}

// At 120%, the oil heads for 30 + 55 * (1 + 4 * 1.44) / 5 = 104.36, and covers 28.35% of the way.
test "in an hour of overload the winding settles, and the oil only begins to" {
  end = typical.after_hour(Heat { oil: 85.0, winding: 25.0 }, 30.0, 120)
  expect is_near(end.oil, 90.49) and is_near(end.winding, 35.97)
}

test "each limit can set the allowable load" {
  cold = Heat { oil: 20.0, winding: 25.0 }
  expect typical.allowable_load(cold, 20.0) == 150

  warm = Heat { oil: 90.0, winding: 25.0 }
  expect typical.allowable_load(warm, 30.0) == 130
  expect typical.broken_limit(warm, 30.0, 131) == :hot_spot

  hot = Heat { oil: 109.0, winding: 25.0 }
  expect typical.allowable_load(hot, 50.0) == 108
  expect typical.broken_limit(hot, 50.0, 109) == :top_oil
}

test "oil that is cooling counts at its starting temperature" {
  // 104 + 25 * 1.2 * 1.2 = 140, however cold the air is.
  expect typical.allowable_load(Heat { oil: 104.0, winding: 25.0 }, -20.0) == 120
}

test "oil that starts over its limit allows no load" {
  expect typical.allowable_load(Heat { oil: 111.0, winding: 25.0 }, 0.0) == 0
}

test "every time constant has a lag" { expect 0.0 < oil_lag(each(30, 1440)) < 1.0 }

import ./samples { at }

test "a tide may be taken to either end of its range, and not a millimeter more" {
  sign = each(1.0, -1.0)
  for change in 1..=5000 {
    what_if = WhatIf { name: "springs", tide_change_m: sign * F64(change) / 1000.0 }
    (most, beyond) = (sign * F64(20_000 - change) / 1000.0, sign * F64(20_001 - change) / 1000.0)
    expect what_if.readings([at("20:00"), at("20:01", tide: most)])[1].tide_m == sign * 20.0
    expect what_if.readings([at("20:00"), at("20:01", tide: beyond)]) fails OutOfRange {
      index: 1,
      ..,
    }
  }
}

test "a speed may be taken to the end of its range by any round factor" {
  for thousandths in 1000..=3000 {
    if 20_000_000_000 % thousandths != 0 { continue }
    (factor, millionths) = (F64(thousandths) / 1000.0, F64(20_000_000_000 / thousandths))
    reading = at("20:01", wind: (millionths / 1e5, 0.0), current: (millionths / 1e6, 0.0))
    what_if = WhatIf { name: "wild", wind_factor: factor, current_factor: factor }
    changed = what_if.readings([at("20:00"), reading])[1]
    expect changed.wind_knots.is_near(200.0, 1e-9) and changed.current_knots.is_near(20.0, 1e-9)
  }
}

test "a bearing goes on round past north" {
  expect veered(350.0, 30.0) == 20.0 and veered(10.0, -30.0) == 340.0
  expect 0.0 <= veered(0.0, -1e-30) <= 360.0
}

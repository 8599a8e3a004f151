import random
import ./model
import ./samples { any_what_if, at, level, rough_weather }

fn expect_model_night(weather: Weather, what_if: WhatIf) {
  forecast = Night(level(6.0), weather)
  night = what_if.night(level(6.0), weather)
  expect night.start == forecast.start and night.frames.size == forecast.frames.size
  for frame, conditions in night.frames {
    wanted = model.changed(forecast, what_if, frame)
    expect (conditions.wind - wanted.wind).length() < 1e-9
    expect (conditions.current - wanted.current).length() < 1e-9
    expect conditions.tide.is_near(wanted.tide, 1e-9)
  }
}

test "a what-if changes the weather of every frame, with calms and between frames too" (seed: u64) {
  var rng = random.new(seed)
  var weather = rough_weather(edit rng)
  weather.push(at(each("00:04", "00:04:01"), wind: (30.0, 360.0)))
  for edit reading in weather {
    if rng.below(4) == 0 { reading.wind_knots = 0.0 }
  }

  expect_model_night(weather, any_what_if("odd", edit rng))
}

test "a wind that reverses still turns clockwise, however it's veered" {
  weather: List<Reading> = [
    at("22:00:00", wind: (15.0, 332.3)),
    at("22:00:04", wind: (15.0, 152.3)),
  ]
  for tenths in -1800..=1800 {
    expect_model_night(weather, WhatIf { name: "veered", wind_veer: F64(tenths) / 10.0 })
  }
}

test "a wind may be six hours late or early, in a short night or a long one" {
  weather: List<Reading> = [
    at("19:00", wind: (5.0, 10.0)),
    at(each("19:01", "07:00"), wind: (25.0, 100.0), tide: 2.0),
  ]
  expect_model_night(weather, WhatIf { name: "late", wind_late_minutes: each(-360, 360) })
}

test "a what-if that changes nothing is the forecast, to the last bit" (seed: u64) {
  var rng = random.new(seed)
  var weather = rough_weather(edit rng)
  weather[1].wind_from = each(0.0, 123.4, 360.0)
  expect WhatIf { name: "same" }.night(level(6.0), weather) == Night(level(6.0), weather)
}

test "a what-if's tide isn't expected" {
  what_if = WhatIf { name: "surge", tide_change_m: each(-2.0, 2.0) }
  night = what_if.night(level(6.0), [at("20:00", tide: 1.3), at("20:01")])
  expect night.expected_high_tide == 1.3
}

test "a tide may be taken to either end of its range, and not a millimeter more" {
  sign = each(1.0, -1.0)
  for change in 1..=5000 {
    what_if = WhatIf { name: "springs", tide_change_m: sign * F64(change) / 1000.0 }
    (most, beyond) = (sign * F64(20_000 - change) / 1000.0, sign * F64(20_001 - change) / 1000.0)
    expect what_if.readings([at("20:00"), at("20:01", tide: most)])[1].tide_m == sign * 20.0
    expect what_if.readings([at("20:00"), at("20:01", tide: beyond)]) fails OutOfRange {
      index: 1,
      ..,
    }
  }
}

test "a speed may be taken to the end of its range by any round factor" {
  for thousandths in 1000..=3000 {
    if 20_000_000_000 % thousandths != 0 { continue }
    (factor, millionths) = (F64(thousandths) / 1000.0, F64(20_000_000_000 / thousandths))
    reading = at("20:01", wind: (millionths / 1e5, 0.0), current: (millionths / 1e6, 0.0))
    what_if = WhatIf { name: "wild", wind_factor: factor, current_factor: factor }
    changed = what_if.readings([at("20:00"), reading])[1]
    expect changed.wind_knots.is_near(200.0, 1e-9) and changed.current_knots.is_near(20.0, 1e-9)
  }
}

test "a bearing goes on round past north" {
  expect veered(350.0, 30.0) == 20.0 and veered(10.0, -30.0) == 340.0
  expect 0.0 <= veered(0.0, -1e-30) <= 360.0
}

// Which scenarios and options are refused, and with what message.
import json
import server/scenarios { CommandResult, read_file, run_command }
import ./main { two_boats_file, with_file, with_scenario }
import ./samples { anchorage, anchored, at, level, place, sloop, steady, trying }
import ./scenario { Scenario }
import ./what_if { WhatIf }

fn expect_refusal(source: Str, message: Str) {
  with_file(source, () => {
    expect run_command("night.json")
      == CommandResult { exit_code: 1, stderr: "anchorage: {message}\n" }
  })
}

test "a mistake in the scenario is named" with scenarios {
  (right, wrong, message) = each(
    (`"chain_m": 30`, `"chain_m": -3`, `"boats[0].chain_m": must be 1 to 2000`),
    (`"chain_m": 30`, `"chain_m": "NaN"`, `"boats[0].chain_m": must be 1 to 2000`),
    (`"chain_m": 30`, `"chain_m": 30, "scope": 0.9`, `"boats[0].scope": must be 1 to 20`),
    (`"chain_m": 30`, `"chain_m": 30, "scope": 20.01`, `"boats[0].scope": must be 1 to 20`),
    (`"chain_m": 30`, `"chain_m": 30, "scope": "NaN"`, `"boats[0].scope": must be 1 to 20`),
    (`"Latecomer"`, `"Latecomer", "scope": 0`, `"newcomer.scope": must be 1 to 20`),
    (`"draft_m": 1.1,`, "", `"boats[0].draft_m": is needed`),
    (`"wind_knots": 12, "wind_from": 270`, `"wind_knots": 0`, `"weather[0].wind_from": is needed`),
    (
      `"wind_knots": 12, "wind_from": 270`,
      `"wind_knots": 0, "wind_from": 361`,
      `"weather[0].wind_from": must be 0 to 360`,
    ),
    (`"beam_m": 6.5`, `"beam_m": 16.5`, `"boats[0]": beam_m can't be more than length_m`),
    ("02:00", "25:00", `"weather[1].time": must be a time of day, such as 09:30`),
    ("Petrel", " ", `"boats[1].name": must be one line that isn't blank`),
    ("Petrel", `Pet\nrel`, `"boats[1].name": must be one line that isn't blank`),
    ("Latecomer", "Petrel", "two boats are named Petrel"),
    (
      `"east": 190`,
      `"east": -1`,
      "the spot at -1 m east, 50 m north is off the chart, which covers 0 to 200 m east and 0 to 100 m north",
    ),
    ("Petrel", "meringue", "two boats are named meringue"),
    (
      `"east": 110`,
      `"east": 210`,
      "the anchor of Petrel is off the chart, which covers 0 to 200 m east and 0 to 100 m north",
    ),
  )
  expect_refusal(two_boats_file.replace(right, wrong), message)
}

fn wren_for_ten_minutes(north: F64) -> Scenario {
  anchorage(level(5.0, width: 200.0), steady(10m, wind: (15.0, 0.0)), [
    anchored(sloop("Wren"), place(100.0, north)),
  ])
}

test "an anchor that's a millimeter off the chart is refused" with scenarios {
  expect_refusal(
    json.encode(wren_for_ten_minutes(north: 200.001)),
    "the anchor of Wren is off the chart, which covers 0 to 200 m east and 0 to 200 m north",
  )
}

test "a frame after the last is a wrong option, and the message gives the last" with scenarios {
  message = "anchorage: --from and --to must be in order, and within frames 0 to 300\n"
  with_scenario(wren_for_ten_minutes(north: 100.0), () => {
    expect run_command("night.json -o night.svg --from 0 --to 301")
      == CommandResult { exit_code: 2, stderr: message }
  })
}

// The other tests' files are written by `json.encode`, which leaves nothing out.
test "a field that's left out has its default" {
  needed = """
    "seabed": {json.encode(level(6.0))}, "weather": {json.encode(steady(1m))}, "boats": []
    """
  least = scenario.parse("\{{needed}}")
  expect least.title == "A Night at Anchor" and least.close_m == 5.0
  expect least.newcomer is none and least.what_ifs.is_empty()

  more = scenario.parse("""
    \{{needed}, "newcomer": {json.encode(sloop("Latecomer"))}, "what_ifs": [\{"name": "same"}]}
    """)
  expect more.newcomer == trying(sloop("Latecomer"), spots: [])
  expect more.what_ifs == [WhatIf { name: "same" }]
}

// The wind rises from 15 to 70 knots, in a current of 8 and then on a tide of -16 m.
fn gale(what_ifs: List<WhatIf> = []) -> Scenario {
  anchorage(
    level(25.0),
    [
      at("22:00", wind: (15.0, 0.0), current: (8.0, 0.0)),
      at("22:10", wind: (70.0, 0.0), tide: -16.0),
    ],
    [anchored(sloop("Wren"), place(100.0, 100.0))],
    what_ifs: what_ifs,
  )
}

// The scenario's file, with its what-ifs written by hand, so that they can be wrong.
pub fn with_what_ifs_written(given: Scenario, what_ifs: Str) -> Text {
  source = json.encode(given)
  start = source.strip_suffix(`"what_ifs":[]}`) else panic("it already has what-ifs")
  "{start}\"what_ifs\": [{what_ifs}]}"
}

test "a what-if's name follows the rules for a boat's" with scenarios {
  (what_ifs, message) = each(
    (`{"name": "Forecast", "wind_veer": 10}`, "two nights are named Forecast"),
    (`{"name": "late"}, {"name": "LATE"}`, "two nights are named LATE"),
    (`{"name": " "}`, `"what_ifs[0].name": must be one line that isn't blank`),
    (`{"name": "a\nb"}`, `"what_ifs[0].name": must be one line that isn't blank`),
    (`{"wind_veer": 10}`, `"what_ifs[0].name": is needed`),
  )
  expect_refusal(with_what_ifs_written(gale(), what_ifs), message)
}

test "a what-if with a bad field is refused by name" with scenarios {
  (field, value, reason) = each(
    ("wind_veer", "180.1", "must be -180 to 180"),
    ("wind_veer", "-180.1", "must be -180 to 180"),
    ("wind_factor", "3.01", "must be 0 to 3"),
    ("current_factor", "-0.01", "must be 0 to 3"),
    ("wind_late_minutes", "361", "must be -360 to 360"),
    ("wind_late_minutes", "-361", "must be -360 to 360"),
    ("wind_late_minutes", "1.5", "must be a whole number"),
    ("tide_change_m", "5.01", "must be -5 to 5"),
    ("tide_change_m", "-5.01", "must be -5 to 5"),
  )
  what_ifs = `{"name": "good"}, {"` + "{field}\": {value}" + `, "name": "odd"}`
  expect_refusal(
    with_what_ifs_written(gale(), what_ifs),
    "\"what_ifs[1].{field}\": {reason} (in the what-if odd)",
  )
}

test "a what-if that would take a reading out of its range is refused by name" with scenarios {
  (hurricane, reading) = each(
    (WhatIf { name: "hurricane", wind_factor: 3.0 }, "weather[1].wind_knots"),
    (
      WhatIf { name: "hurricane", wind_factor: 3.0, wind_late_minutes: 60 },
      "weather[1].wind_knots",
    ),
    (WhatIf { name: "hurricane", current_factor: 2.51 }, "weather[0].current_knots"),
    (WhatIf { name: "hurricane", tide_change_m: -4.01 }, "weather[1].tide_m"),
  )
  expect_refusal(
    json.encode(gale([WhatIf { name: "veered", wind_veer: 10.0 }, hurricane])),
    "the what-if hurricane would take {reading} out of its range",
  )
}

test "there may be 12 what-ifs, and one may have a boat's name" with scenarios {
  dozen = `{"name": "Wren"}` + List.filled_by(11, i => ", \{\"name\": \"{i}\"}").join("")
  expect scenario.parse(with_what_ifs_written(gale(), dozen)).what_ifs.size == 12
  expect_refusal(
    with_what_ifs_written(gale(), dozen + `, {"name": "one more"}`),
    `"what_ifs": can't be more than 12`,
  )
}

test "an unknown night is a wrong option, and nothing is saved" with scenarios {
  with_scenario(gale([WhatIf { name: "veered", wind_veer: 10.0 }]), () => {
    message = "anchorage: no night is named backed (the scenario has forecast, veered)\n"
    expect run_command("night.json --night backed -o night.svg")
      == CommandResult { exit_code: 2, stderr: message }
    expect read_file("night.svg") is none
  })
}

test "a damaged scenario is read or refused, and doesn't panic" (position: u16, new_byte: u8?) {
  var input = copy two_boats_file.bytes
  index = Int(position) % input.size
  if new_byte is some(byte) { input[index] = byte } else { input.truncate(index) }
  _ = scenario.parse(input) catch e { expect not e.message.is_empty() }
}

test "a damaged what-if is read or refused, and doesn't panic" (position: u8, new_byte: u8?) {
  what_if = `{"name": "a", "wind_veer": -10, "wind_factor": 2, "wind_late_minutes": 5}`
  var input = with_what_ifs_written(gale(), what_if).into_bytes()
  index = input.size - 1 - Int(position) % 90
  if new_byte is some(byte) { input[index] = byte } else { input.truncate(index) }
  _ = scenario.parse(input) catch e { expect not e.message.is_empty() }
}

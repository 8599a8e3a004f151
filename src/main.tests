// These tests run the real main on a simulated machine. This file has the options and the files,
// and the helpers for running it. Each main_*.tests has one more subject.
import json
import server/scenarios { CommandResult, check_all_or_nothing, read_file, run_command }

pub const two_boats_file: Str = embed "../examples/two-boats.json"

pub fn two_boats() -> Scenario { scenario.parse(two_boats_file) }

// The same, but over in a minute.
pub fn two_boats_briefly() -> Scenario {
  var given = two_boats()
  given.weather[1].time = given.weather[0].time.plus(1m)
  given
}

// Runs the scene on a machine where night.json holds this text.
pub fn with_file(source: Str, scene: fn()) {
  scenarios.run(main, autostart: false, files: [("night.json", source)], scene)
}

pub fn with_scenario(given: Scenario, scene: fn()) { with_file(json.encode(given), scene) }

pub fn expect_report(given: Scenario, wanted: Str, options: Str = "") {
  with_scenario(given, () => {
    expect run_command("night.json {options}") == CommandResult { stdout: "{wanted}\n" }
  })
}

// The picture of night.json.
pub fn drawn(options: Str) -> Text {
  expect run_command("night.json -o night.svg {options}").exit_code == 0
  read_file("night.svg") else panic("no picture was saved")
}

// The first three sections of a report with no boats.
pub const empty_anchorage = """
  Boats: none

  Close approaches (hulls under 5 m apart): none

  Dragging and grounding: none
  """

pub const two_boats_report = """
  Wind against tide
  22:00:00 to 02:00:00, in frames 0 to 7200, 2s apart

  Boats:
    boat       chain  farthest out  most pull    hold  least under keel
    Meringue  30.0 m        28.9 m      64 kg  700 kg            4.94 m
    Petrel    30.0 m        28.8 m      69 kg  600 kg            3.84 m

  Close approaches (hulls under 5 m apart):
    boat      neighbor     frames               time   closest
    Meringue  Petrel    6108-7200  01:23:36-02:00:00  touching

  Dragging and grounding: none

  Spots for Latecomer (1 clear of 3 tried):
    spot                    verdict
    80 m east, 55 m north   close to Meringue in frame 6844, at 01:48:08
    150 m east, 45 m north  clear, with 28.0 m to the nearest boat
    190 m east, 50 m north  swings off the chart in frame 0, at 22:00:00
  Suggested spot: 150 m east, 45 m north

  """

test "the report names both boats of a close approach, and its frames" with scenarios {
  with_file(two_boats_file, () => {
    expect run_command("night.json") == CommandResult { stdout: two_boats_report }
  })
}

test "the forecast may be asked for by name, even with no what-ifs" with scenarios {
  with_file(two_boats_file, () => {
    expect run_command("night.json --night Forecast") == CommandResult { stdout: two_boats_report }
  })
}

test "several frames are animated, and one is a still" with scenarios {
  with_file(two_boats_file, () => {
    expect drawn("--from 6000 --to 6200 --seconds 7").contains("dur='7s'")
    expect not drawn("--to 0").contains("<animate")
  })
}

test "bad options leave the files alone" with scenarios {
  options = each("-o night.json", "-o night.svg --to 7201", "-o night.svg --from 5 --to 4")
  with_file(two_boats_file, () => {
    expect run_command("night.json {options}").exit_code == 2
    expect read_file("night.json") == two_boats_file and read_file("night.svg") is none
  })
}

test "whatever fails, the picture is saved whole or not at all" with scenarios {
  with_scenario(two_boats_briefly(), () => { check_all_or_nothing("night.json -o night.svg") })
}

test "a missing file, and help" with scenarios {
  with_file(two_boats_file, () => {
    expect run_command("x")
      == CommandResult { exit_code: 2, stderr: "anchorage: \"x\": no such file or folder\n" }
    expect run_command("--help").stdout.contains("usage")
  })
}

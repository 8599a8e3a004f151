// These tests run the real main on a simulated machine.
import server/scenarios { CommandResult, check_all_or_nothing, read_file, run_command, write_file }
import ./drawing

const two_boats: Str = embed "../examples/two-boats.json"

fn with_tool(scene: fn()) {
  scenarios.run(main, autostart: false, files: [("night.json", two_boats)], scene)
}

const two_boats_report = """
  Wind against tide
  22:00:00 to 02:00:00, in frames 0 to 7200, 2s apart

  Boats:
    boat       chain  farthest out  most pull    hold  least under keel
    Meringue  30.0 m        28.9 m      64 kg  700 kg            4.94 m
    Petrel    30.0 m        28.8 m      69 kg  600 kg            3.84 m

  Close approaches (hulls under 5 m apart):
    boat      neighbor     frames               time   closest
    Meringue  Petrel    6108-7200  01:23:36-02:00:00  touching

  Dragging and grounding: none

  Spots for Latecomer (1 clear of 3 tried):
    spot                    verdict
    80 m east, 55 m north   close to Meringue in frame 6844, at 01:48:08
    150 m east, 45 m north  clear, with 28.0 m to the nearest boat
    190 m east, 50 m north  swings off the chart in frame 0, at 22:00:00
  Suggested spot: 150 m east, 45 m north

  """

test "the report names both boats of a close approach, and its frames" with scenarios {
  with_tool(() => {
    expect run_command("night.json") == CommandResult { stdout: two_boats_report }
  })
}

test "the report tells of dragging, drifting and grounding" with scenarios {
  with_tool(() => {
    adrift = two_boats.replace(
      `30, "chain_kg_per_m": 2.2, "hold_kg": 700`,
      `2, "chain_kg_per_m": 2.2, "hold_kg": 700`,
    )
    write_file("night.json", adrift.replace(`"draft_m": 1.9`, `"draft_m": 9`))
    printed = run_command("night.json").stdout.words().list().join(" ")
    expect printed.contains("Meringue drags ") and printed.contains("Meringue off the chart ")
    expect printed.contains("Meringue anchor off the bottom 0-7200 22:00:00-02:00:00")
    expect printed.contains("Petrel aground 0-7200 22:00:00-02:00:00")
  })
}

test "with no spots listed, a grid is tried and its roomiest five are printed" with scenarios {
  with_tool(() => {
    (start, _) = two_boats.replace("02:00", "22:01").cut_text(`"spots"`)
    write_file("night.json", start + `"spots": []}}`)
    printed = run_command("night.json").stdout
    expect printed.contains("of 300 tried") and printed.count("clear, with") == 5
  })
}

test "no spot is suggested when none is clear" with scenarios {
  with_tool(() => {
    write_file("night.json", two_boats.replace(`"draft_m": 1.7`, `"draft_m": 9`))
    expect run_command("night.json").stdout
      .ends_with("aground in frame 0, at 22:00:00\nNo spot can be suggested.\n")
  })
}

test "a mistake in the scenario is named" with scenarios {
  (right, wrong, message) = each(
    (`"chain_m": 30`, `"chain_m": -3`, `"boats[0].chain_m": must be 1 to 2000`),
    (`"chain_m": 30`, `"chain_m": "NaN"`, `"boats[0].chain_m": must be 1 to 2000`),
    (`"draft_m": 1.1,`, "", `"boats[0].draft_m": is needed`),
    ("6.5", "16.5", `"boats[0]": beam_m can't be more than length_m`),
    ("02:00", "25:00", `"weather[1].time": must be a time of day, such as 09:30`),
    ("Petrel", " ", `"boats[1].name": must be one line that isn't blank`),
    ("Petrel", `Pet\nrel`, `"boats[1].name": must be one line that isn't blank`),
    ("Latecomer", "Petrel", "two boats are named Petrel"),
    (
      "190",
      "-1",
      "the spot at -1 m east, 50 m north is off the chart, which covers 0 to 200 m east and 0 to 100 m north",
    ),
    ("Petrel", "meringue", "two boats are named meringue"),
    (
      `"east": 110`,
      `"east": 210`,
      "the anchor of Petrel is off the chart, which covers 0 to 200 m east and 0 to 100 m north",
    ),
  )
  with_tool(() => {
    write_file("night.json", two_boats.replace(right, wrong))
    expect run_command("night.json")
      == CommandResult { exit_code: 1, stderr: "anchorage: {message}\n" }
  })
}

fn drawn(options: Str) -> Text {
  expect run_command("night.json -o night.svg {options}").exit_code == 0
  read_file("night.svg") else panic("no picture was saved")
}

test "both boats have a halo from the first logged frame, and not before" with scenarios {
  with_tool(() => {
    halo = "fill='{drawing.close_color}' fill-opacity"
    expect drawn("--from 6107 --to 6107").count(halo) == 0
    expect drawn("--from 6108 --to 6108").count(halo) == 2
  })
}

test "the timeline has the log's frames, and the instruments have the frame's weather"
    with scenarios {
  with_tool(() => {
    svg = drawn("--from 7200")
    expect svg.count("Meringue and Petrel: frames 6108-7200") == 2
    for words in ["wind from W", "10 kn", "current to W", "1.0 kn", "0.5 m", "02", ":00"] {
      expect svg.contains("<text>{words}</text>")
    }
  })
}

test "several frames are animated, and one is a still" with scenarios {
  with_tool(() => {
    expect drawn("--from 6000 --to 6200 --seconds 7").contains("dur='7s'")
    expect not drawn("--to 0").contains("<animate")
  })
}

test "a name can't add markup to the picture" with scenarios {
  with_tool(() => {
    write_file("night.json", two_boats.replace("Petrel", "<script>&"))
    svg = drawn("--to 0")
    expect svg.contains("&lt;script&gt;&amp;") and not svg.contains("<script")
  })
}

test "bad options leave the files alone" with scenarios {
  options = each("-o night.json", "-o night.svg --to 7201", "-o night.svg --from 5 --to 4")
  with_tool(() => {
    expect run_command("night.json {options}").exit_code == 2
    expect read_file("night.json") == two_boats and read_file("night.svg") is none
  })
}

test "whatever fails, the picture is saved whole or not at all" with scenarios {
  with_tool(() => {
    write_file("night.json", two_boats.replace("02:00", "22:01"))
    check_all_or_nothing("night.json -o night.svg")
  })
}

test "a missing file, and help" with scenarios {
  with_tool(() => {
    expect run_command("x")
      == CommandResult { exit_code: 2, stderr: "anchorage: \"x\": no such file or folder\n" }
    expect run_command("--help").stdout.contains("usage")
  })
}

test "a damaged scenario is read or refused, and doesn't panic" (position: u16, new_byte: u8?) {
  var input = copy two_boats.bytes
  index = Int(position) % input.size
  if new_byte is some(byte) { input[index] = byte } else { input.truncate(index) }
  _ = scenario.parse(input) catch e { expect not e.message.is_empty() }
}

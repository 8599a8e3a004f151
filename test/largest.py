#!/usr/bin/env python3
# Runs the built program, $PROGRAM, on an empty anchorage and on the longest night in a crowded one,
# and checks that each picture is XML whose animations a browser will accept.
import json
import os
import subprocess
import xml.etree.ElementTree as xml
from pathlib import Path

cove = json.loads((Path(__file__).parent.parent / "examples/cove.json").read_text())


def run(scenario):
    Path("night.json").write_text(json.dumps(scenario))
    command = [os.environ["PROGRAM"], "night.json", "-o", "night.svg"]
    report = subprocess.check_output(command, text=True)

    animations = xml.parse("night.svg").findall(".//*[@keyTimes]")
    assert animations
    for animation in animations:
        times = [float(time) for time in animation.get("keyTimes").split(";")]
        values = [value.split() for value in animation.get("values").split(";")]
        assert len(times) == len(values) and len({len(value) for value in values}) == 1
        assert times[0] == 0 and times == sorted(set(times))
        assert times[-1] == 1 or animation.get("calcMode") == "discrete"

    return report


assert "Boats: none" in run({**cove, "boats": [], "newcomer": None})

depths = [[4 + (row * column) % 3 for column in range(200)] for row in range(200)]
boats = [
    {
        **cove["boats"][i % 6],
        "name": f"Boat {i}",
        "anchor": {"east": 100 + 60 * (i % 8), "north": 100 + 60 * (i // 8)},
    }
    for i in range(24)
]
report = run({
    **cove,
    "seabed": {"spacing_m": 5, "depths_m": depths},
    "weather": cove["weather"] + cove["weather"][:1],
    "boats": boats,
})
assert "in frames 0 to 43200" in report and "Suggested spot" in report

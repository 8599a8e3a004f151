#!/usr/bin/env python3
# Runs the built program, $PROGRAM, on an empty anchorage and on the longest night in a crowded one,
# and checks that each picture is XML whose animations a browser will accept. It also times
# what-ifs.
import json
import os
import subprocess
import xml.etree.ElementTree as xml
from pathlib import Path

cove = json.loads((Path(__file__).parent.parent / "examples/cove.json").read_text())


def run(scenario, *options):
    Path("night.json").write_text(json.dumps(scenario))
    command = [os.environ["PROGRAM"], "night.json", "-o", "night.svg", *options]
    report = subprocess.check_output(command, text=True)

    animations = xml.parse("night.svg").findall(".//*[@keyTimes]")
    assert animations
    for animation in animations:
        times = [float(time) for time in animation.get("keyTimes").split(";")]
        values = [value.split() for value in animation.get("values").split(";")]
        assert len(times) == len(values) and len({len(value) for value in values}) == 1
        assert times[0] == 0 and times == sorted(set(times))
        assert times[-1] == 1 or animation.get("calcMode") == "discrete"

    return report


assert "Boats: none" in run({**cove, "boats": [], "newcomer": None})

depths = [[4 + (row * column) % 3 for column in range(200)] for row in range(200)]
boats = [
    {
        **cove["boats"][i % 6],
        "name": f"Boat {i}",
        "anchor": {"east": 100 + 60 * (i % 8), "north": 100 + 60 * (i // 8)},
    }
    for i in range(24)
]
crowded = {
    **cove,
    "seabed": {"spacing_m": 5, "depths_m": depths},
    "weather": cove["weather"] + cove["weather"][:1],
    "boats": boats,
}
report = run(crowded)
assert "in frames 0 to 43200" in report and "Suggested spot" in report

dozen = [
    {"name": f"night {i}", "wind_veer": 30 * i - 180, "wind_late_minutes": 60 * i - 360}
    for i in range(12)
]
newcomer = {**cove["newcomer"], "spots": [{"east": 800, "north": 800}]}
report = run({**crowded, "newcomer": newcomer, "what_ifs": dozen}, "--night", "night 11")
assert "(1 clear of 1 tried, in 13 nights)" in report

longest = {"scope": 20, "chain_m": 2000}
scoped = [{**boat, **longest} for boat in boats]
report = run({**crowded, "boats": scoped, "newcomer": {**cove["newcomer"], **longest}})
assert "2000.0 m" not in report and " m of chain" in report


# Processor time hardly depends on what else the machine is doing.
def seconds(scenario):
    start = os.times().children_user
    run(scenario)
    return os.times().children_user - start


four = [
    {"name": "backed", "wind_veer": -15},
    {"name": "veered", "wind_veer": 15},
    {"name": "lighter", "wind_factor": 0.75},
    {"name": "windier", "wind_factor": 1.25},
]
assert seconds({**cove, "what_ifs": four}) <= 2 * seconds(cove)

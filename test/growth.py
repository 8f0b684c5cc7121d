#!/usr/bin/env python3
"""Doubles a club, and checks how each screen's work grows. Work is counted, and not timed."""
import re
import subprocess
from pathlib import Path

SIZE = 200

# Every open home screen runs every two seconds, so its work should only double. A coach's screens
# search from each result, so theirs may be four times as much.
MAX_GROWTH = {"home": 2.5, "ladder": 4.5, "results": 4.5, "round": 4.5}


def evaluate(*lines):
    return subprocess.run(
        ["stet", "eval", "src/growth.tests", "--cost"],
        cwd=Path(__file__).resolve().parent.parent,
        input="\n".join(lines), text=True, stdout=subprocess.PIPE, check=True,
    ).stdout


shapes = re.search(r"=> \[(.*)\]", evaluate("Shape.all"))[1].split(", ")
cases = [(screen, shape) for screen in MAX_GROWTH for shape in shapes]
report = evaluate(*(f"open(:{screen}, :{shape}, {size})" for screen, shape in cases for size in (SIZE, 2 * SIZE)))
costs = [int(units) for units in re.findall(r"cost: (\d+) units", report)]
assert len(costs) == 2 * len(cases) == len(re.findall(r"=> \d+$", report, re.M)), report

too_fast = [
    f"{screen}, {shape}: {large / small:.1f} times the work"
    for (screen, shape), small, large in zip(cases, costs[0::2], costs[1::2])
    if large > small * MAX_GROWTH[screen]
]
assert not too_fast, "\n".join(too_fast)

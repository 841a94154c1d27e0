#!/usr/bin/env python3
"""Checks that the package's work stays in proportion to what it's given and what it gives back.

Each job in tests/workloads.tests is done on a small graph and a large one of each shape. Work is
counted by `stet eval --cost`, and not timed, so a busy machine doesn't change the result.
"""

import json
import subprocess
import sys

SMALL, LARGE = 200, 1600

# How much more each unit of traffic may cost on the large graph. Quadratic work approaches 8.
MAX_GROWTH = 1.5

line = f"traffic(each(jobs()), each(Shape.all), each(Bulk.all), each({SMALL}, {LARGE}))"
command = ["stet", "eval", "tests/workloads.tests", "--cost", "--json", "--for", "5m", line]
[result] = json.loads(subprocess.run(command, stdout=subprocess.PIPE, check=True).stdout)["lines"]
assert result["outcome"] == "ran" and result["is_complete"] and result["cases"], result

# The work for each unit of traffic, by job, shape and bulk, and then by size.
rates = {}
for case in result["cases"]:
    assert case["ending"] == "finished", case
    job, shape, bulk, size = case["choices"]
    rates.setdefault((job, shape, bulk), {})[int(size)] = case["work"] / int(case["results"][0])

growths = {use: rate[LARGE] / rate[SMALL] for use, rate in rates.items()}
too_costly = {use: growth for use, growth in growths.items() if growth > MAX_GROWTH}
for (job, shape, bulk), growth in too_costly.items():
    print(f"{job}, {shape}, bulk {bulk}: a unit of traffic costs {growth:.1f} times as much")

sys.exit(1 if too_costly else 0)

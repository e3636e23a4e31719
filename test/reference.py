#!/usr/bin/env python3
"""Compares the built program, $PROGRAM, with a solver that shares none of its methods.

Voltages come from the equation's closed form, by Lambert's W. Peaks come from no scan: between two
currents at which bypass diodes turn on, power is concave, so each such stretch has one maximum.
"""
import math
import os
import random
import re
import subprocess
from collections import namedtuple

Module = namedtuple(
    "Module",
    "light_current saturation_current voltage_scale series_resistance shunt_resistance bypass_drop",
)


def log_lambert_w_of_exp(x):
    """Returns ln W(exp(x)), which is the u with exp(u) + u = x, by Newton's method."""
    u = math.log(x) if x > 1 else x
    for _ in range(12):
        u -= (math.exp(u) + u - x) / (math.exp(u) + 1)
    return u


def cell_voltage(module, current):
    light, saturation, scale, series, shunt, _ = module
    offset = math.log(saturation * shunt / scale)
    u = log_lambert_w_of_exp(offset + (light + saturation - current) * shunt / scale)
    return scale * (u - offset) - current * series


def power(modules, current):
    return current * sum(max(cell_voltage(m, current), -m.bypass_drop) for m in modules)


def bypass_current(module):
    low, high = 0.0, 1000.0
    for _ in range(70):
        middle = (low + high) / 2
        if cell_voltage(module, middle) > -module.bypass_drop:
            low = middle
        else:
            high = middle
    return low


def true_maximum(modules):
    edges = sorted({0.0, *map(bypass_current, modules)})
    best = 0.0
    for low, high in zip(edges, edges[1:]):
        for _ in range(70):
            third = (high - low) / 3
            if power(modules, low + third) < power(modules, high - third):
                low += third
            else:
                high -= third
        best = max(best, power(modules, low))
    return best


def run(modules, *options):
    """Returns the answer's power and current, and the margin that the report allows itself."""
    with open("modules.csv", "w") as file:
        for row in [Module._fields, *modules]:
            print(*row, sep=",", file=file)
    report = subprocess.check_output([os.environ["PROGRAM"], *options, "modules.csv"], text=True)
    watts, amperes = re.match(r"Highest power point: (\S+) W at (\S+) A", report).groups()
    return float(watts), float(amperes), float(re.search(r"at most about (\S+) W", report)[1])


def random_module(rng):
    return Module(
        light_current=rng.choice([9.0, rng.uniform(0.1, 9), rng.uniform(8, 9)]),
        saturation_current=10 ** rng.uniform(-12, -7),
        voltage_scale=rng.uniform(0.5, 2.5),
        series_resistance=rng.uniform(0, 1),
        shunt_resistance=10 ** rng.uniform(1, 5),
        bypass_drop=rng.choice([0.0, 0.5, 1.5]),
    )


def check(modules):
    expected = true_maximum(modules)
    rounding = expected * 6e-6  # The report has six significant digits.

    watts, amperes, _ = run(modules)
    assert abs(watts - expected) <= rounding, (modules, watts, expected)
    # Rounding the current can cost power at a sharp peak, so look across that rounding.
    nearby = max(power(modules, amperes * (1 + step * 1e-6)) for step in range(-5, 6))
    assert abs(nearby - expected) <= rounding, (modules, amperes, expected)

    # A coarse scan may miss the highest peak, but by no more than it admits.
    watts, _, margin = run(modules, "--steps", "5")
    assert watts - rounding <= expected <= watts + margin + rounding, (modules, watts, margin)


rng = random.Random(1)
for size in [*range(1, 13)] * 4 + [30, 90]:
    check([random_module(rng) for _ in range(size)])

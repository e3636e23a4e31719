#!/usr/bin/env python3
"""Compares the built program, $PROGRAM, with a solver that shares none of its methods.

Voltages come from the equation's closed form, by Lambert's W. Peaks come from no scan: between two
currents at which bypass diodes turn on, power is concave, so each such stretch has one maximum.
An inverter's limits only cut those stretches short.
"""
import math
import os
import random
import re
import subprocess
from collections import namedtuple

Module = namedtuple(
    "Module",
    "light_current saturation_current voltage_scale series_resistance shunt_resistance bypass_drop",
)

# The searches end at this current, in amperes. It only has to be above every peak and every current
# at which a bypass diode turns on, and no module here has a light current above 9 A.
SEARCH_END = 1000.0


def log_lambert_w_of_exp(x):
    """Returns ln W(exp(x)), which is the u with exp(u) + u = x, by Newton's method."""
    u = math.log(x) if x > 1 else x
    for _ in range(12):
        u -= (math.exp(u) + u - x) / (math.exp(u) + 1)
    return u


def cell_voltage(module, current):
    light, saturation, scale, series, shunt, _ = module
    offset = math.log(saturation * shunt / scale)
    u = log_lambert_w_of_exp(offset + (light + saturation - current) * shunt / scale)
    return scale * (u - offset) - current * series


def voltage(modules, current):
    return sum(max(cell_voltage(m, current), -m.bypass_drop) for m in modules)


def power(modules, current):
    return current * voltage(modules, current)


def last_current(is_low_enough, high):
    low = 0.0
    for _ in range(70):
        middle = (low + high) / 2
        if is_low_enough(middle):
            low = middle
        else:
            high = middle
    return low


def bypass_current(module):
    lowest = -module.bypass_drop
    return last_current(lambda current: cell_voltage(module, current) > lowest, SEARCH_END)


def best_current(modules, first=0.0, last=SEARCH_END):
    edges = sorted({first, last, *(c for c in map(bypass_current, modules) if first < c < last)})
    summits = [first]
    for low, high in zip(edges, edges[1:]):
        for _ in range(70):
            third = (high - low) / 3
            if power(modules, low + third) < power(modules, high - third):
                low += third
            else:
                high -= third
        summits.append(low)
    return max(summits, key=lambda current: power(modules, current))


def run_program(modules, *options):
    """Returns the finished process, whatever its exit code."""
    with open("modules.csv", "w") as file:
        for row in [Module._fields, *modules]:
            print(*row, sep=",", file=file)
    command = [os.environ["PROGRAM"], *options, "modules.csv"]
    return subprocess.run(command, text=True, capture_output=True)


def reported_answer(modules, *options):
    """Returns the first answer's power and current, and the margin that it allows itself."""
    outcome = run_program(modules, *options)
    outcome.check_returncode()
    watts, amperes = re.match(r".*: (\S+) W at (\S+) A", outcome.stdout).groups()
    margin = re.search(r"at most about (\S+) W", outcome.stdout)[1]
    return float(watts), float(amperes), float(margin)


def random_module(rng):
    return Module(
        light_current=rng.choice([9.0, rng.uniform(0.1, 9), rng.uniform(8, 9)]),
        saturation_current=10 ** rng.uniform(-12, -7),
        voltage_scale=rng.uniform(0.5, 2.5),
        series_resistance=rng.uniform(0, 1),
        shunt_resistance=10 ** rng.uniform(1, 5),
        bypass_drop=rng.choice([0.0, 0.5, 1.5]),
    )


def check(modules):
    expected = power(modules, best_current(modules))
    rounding = expected * 6e-6  # The report has six significant digits.

    watts, amperes, _ = reported_answer(modules)
    assert abs(watts - expected) <= rounding, (modules, watts, expected)
    # Rounding the current can cost power at a sharp peak, so look across that rounding.
    nearby = max(power(modules, amperes * (1 + step * 1e-6)) for step in range(-5, 6))
    assert abs(nearby - expected) <= rounding, (modules, amperes, expected)

    # A coarse scan may miss the highest peak, but by no more than it admits.
    watts, _, margin = reported_answer(modules, "--steps", "5")
    assert watts - rounding <= expected <= watts + margin + rounding, (modules, watts, margin)


def shows(text, number):
    return math.isclose(float(text), number, rel_tol=6e-6, abs_tol=1e-9)


def check_limits(modules, limits):
    """Returns what holds the best point, or None if no point is within the limits."""
    options = [f"--{name}={value}" for name, value in limits.items()]
    outcome = run_program(modules, *options)
    context = (modules, limits, outcome)

    lowest, highest = limits.get("min-voltage", -math.inf), limits.get("max-voltage", math.inf)
    top = min(max(m.light_current for m in modules), limits.get("max-current", math.inf))
    open_circuit = voltage(modules, 0.0)
    if open_circuit < lowest or voltage(modules, top) > highest:
        assert outcome.returncode == 4 and outcome.stdout == "", context
        assert shows(outcome.stderr.split()[-2], open_circuit), context
        return None

    first = last_current(lambda current: voltage(modules, current) > highest, top)
    last = last_current(lambda current: voltage(modules, current) >= lowest, top)
    amperes = best_current(modules, first, last)
    volts, watts = voltage(modules, amperes), power(modules, amperes)
    unlimited = power(modules, best_current(modules))
    bypassed = [n for n, m in enumerate(modules, 1) if amperes > bypass_current(m)]
    gaps = {
        "minimum voltage": volts - lowest,
        "maximum voltage": highest - volts,
        "maximum current": limits.get("max-current", math.inf) - amperes,
    }
    holder = next((name for name, gap in gaps.items() if gap < 1e-6), "none")

    assert outcome.returncode == 0, context
    block = dict(line.split(": ") for line in outcome.stdout.splitlines()[:6])
    assert block["Held by"] == holder, (holder, context)
    assert block["Bypassed modules"] == (", ".join(map(str, bypassed)) or "none"), context
    for heading, numbers in {
        "Within the limits": [watts, amperes, volts],
        "Cost of the limits": [unlimited - watts, 100 * (1 - watts / unlimited)],
        "Open-circuit voltage": [open_circuit],
        "Allowed currents": [first, last],
    }.items():
        figures = re.findall(r"-?\d[\d.e+-]*", block[heading])
        assert len(figures) == len(numbers) and all(map(shows, figures, numbers)), (numbers, context)

    coarse, _, margin = reported_answer(modules, "--steps", "5", *options)
    assert coarse * (1 - 6e-6) <= watts <= (coarse + margin) * (1 + 6e-6), (coarse, context)
    return holder


def check_cliff(modules, highest):
    """With no shunts, the voltage can fall far past the maximum from one float to the next."""
    first = last_current(lambda current: voltage(modules, current) > highest, 9.0)
    beyond = best_current(modules, first * (1 + 1e-12))
    expected = max(first * highest, power(modules, beyond))

    watts, _, _ = reported_answer(modules, f"--max-voltage={highest}")
    assert shows(watts, expected), (modules, highest, watts, expected)


def random_limits(rng, modules):
    open_circuit = voltage(modules, 0.0)
    lowest = open_circuit * rng.uniform(0, 1.05)
    limits = {
        "min-voltage": lowest,
        "max-voltage": lowest + open_circuit * 10 ** rng.uniform(-4, 0),
        "max-current": rng.uniform(0.1, 10),
    }
    return dict(rng.sample(sorted(limits.items()), rng.randint(1, 3)))


rng = random.Random(1)
for size in [*range(1, 13)] * 4 + [30, 90]:
    check([random_module(rng) for _ in range(size)])

holders = set()
for size in [*range(1, 9)] * 6 + [30]:
    modules = [random_module(rng) for _ in range(size)]
    holders.add(check_limits(modules, random_limits(rng, modules)))
assert holders == {"minimum voltage", "maximum voltage", "maximum current", "none", None}, holders

for size in [*range(1, 7)] * 4:
    changes = dict(shunt_resistance=1e18, bypass_drop=rng.choice([0.5, 1000.0]))
    changes["saturation_current"] = rng.choice([1e-10, 1e-20])
    modules = [random_module(rng)._replace(**changes) for _ in range(size)]
    check_cliff(modules, voltage(modules, 0.0) * rng.uniform(0.01, 0.7))

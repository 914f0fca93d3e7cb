#!/usr/bin/env python3
"""Checks the rules on what the built program prints for thousands of charts.

The arithmetic is Python's own exact fractions, so it shares nothing with the program.
"""
import os
import random
import subprocess
from collections import Counter
from decimal import Decimal, getcontext
from fractions import Fraction

getcontext().prec = 1000
rng = random.Random(1)

EXTREMES = ["-1.7976931348623157e308", "-1", "-5e-324", "-0", "0", "5e-324", "1e-320", "0.1",
            "0.30000000000000004", "1", "1." + "0" * 400 + "1", "1e22", "1.7976931348623157e308"]
WIDTHS = [1, 30, 100, 240, 400, 800, 5000, 2**31 - 1]


def random_number(exponent):
    size = 10 ** rng.choice([1, 2, 3, 17])
    return Decimal(rng.randint(-size // 3, size)).scaleb(exponent)


def random_range():
    exponent = rng.choice([rng.randint(-8, 8), rng.randint(-300, 280)])
    first = random_number(exponent)
    second = rng.choice([
        random_number(exponent),
        random_number(rng.randint(-300, 280)),
        first + random_number(exponent - rng.randint(0, 20)),
        first,
    ])
    return [str(value) for value in sorted([first, second])]


def labels_of(drawing):
    """Returns the labels below a bar and a rule, in order of their values."""
    return sorted(" ".join(drawing[2:]).split(), key=Fraction)


def check(scale, low, high, lines):
    change = lines[0].split()[1]
    split = next(i for i, line in enumerate(lines) if line.startswith("  new"))
    old, new = labels_of(lines[2:split]), labels_of(lines[split:])
    assert (change == "refused") == (scale == "log" and low <= 0)
    if change == "refused":
        assert not new
        return change

    ticks = [Fraction(label) for label in new]
    assert len(ticks) >= 2 and ticks[0] <= low and high <= ticks[-1]
    assert len(set(ticks)) == len(ticks)
    assert all(label.startswith("-") == (tick < 0) for label, tick in zip(new, ticks))
    if scale == "linear":
        assert len({b - a for a, b in zip(ticks, ticks[1:])}) == 1
    else:
        assert ticks[0] > 0

    was = [Fraction(label) for label in old]
    has_negative_zero = any(label.startswith("-") and Fraction(label) == 0 for label in old)
    if not old or len(set(old)) < len(old) or has_negative_zero:
        assert change == "fixed"
    elif change != "fixed":
        has_same_ends = (was[0], was[-1]) == (ticks[0], ticks[-1])
        assert change == ("same" if old == new else "relabeled" if was == ticks
                          else "respaced" if has_same_ends else "rescaled")
    return change


ranges = [[low, high] for i, low in enumerate(EXTREMES) for high in EXTREMES[i:]]
charts = [(scale, *ends, width) for ends in ranges for scale in ["linear", "log"] for width in WIDTHS]
charts += [(rng.choice(["linear", "log"]), *random_range(), rng.choice(WIDTHS)) for _ in range(20_000)]
table = "name,scale,min,max,width\n" + "".join("c,%s,%s,%s,%d\n" % chart for chart in charts)

run = subprocess.run([os.environ["PROGRAM"]], input=table, capture_output=True, text=True)
assert (run.returncode, run.stderr) == (1, ""), run.stderr
*blocks, summary = run.stdout.split("\n\n")
assert len(blocks) == len(charts)

counts = Counter()
for (scale, low, high, _), block in zip(charts, blocks):
    try:
        counts[check(scale, Fraction(low), Fraction(high), block.split("\n"))] += 1
    except AssertionError:
        print(block)
        raise

kinds = ["refused", "fixed", "rescaled", "respaced", "relabeled"]
different = len(charts) - counts["same"]
tally = ", ".join(f"{counts[kind]:,} {kind}" for kind in kinds)
assert summary == f"{different:,} of {len(charts):,} charts would look different: {tally}\n", summary

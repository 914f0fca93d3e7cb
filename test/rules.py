#!/usr/bin/env python3
"""Checks the rules on what the built program prints for thousands of charts.

The arithmetic is Python's own exact fractions, so it shares nothing with the program.
"""
import math
import os
import random
import re
import subprocess
from collections import Counter, namedtuple
from decimal import Decimal, getcontext
from fractions import Fraction

getcontext().prec = 1000
rng = random.Random(1)

EXTREMES = ["-1.7976931348623157e308", "-1", "-5e-324", "-0", "0", "5e-324", "1e-320", "0.1",
            "0.30000000000000004", "1", "1." + "0" * 400 + "1", "1e22", "1.7976931348623157e308"]
WIDTHS = [1, 30, 100, 240, 400, 800, 5000, 2**31 - 1]

# A drawing's rule is 60 columns long and starts at column 10. No label starts before column 2.
RULE, MARGIN, FIRST_COLUMN = 60, 10, 2

Chart = namedtuple("Chart", "scale low high width")
Label = namedtuple("Label", "text start")


def random_number(exponent):
    size = 10 ** rng.choice([1, 2, 3, 17])
    return Decimal(rng.randint(-size // 3, size)).scaleb(exponent)


def random_range():
    exponent = rng.choice([rng.randint(-8, 8), rng.randint(-300, 280)])
    first = random_number(exponent)
    second = rng.choice([
        random_number(exponent),
        random_number(rng.randint(-300, 280)),
        first + random_number(exponent - rng.randint(0, 20)),
        first,
    ])
    return [str(value) for value in sorted([first, second])]


def ln(ratio):
    if Fraction(1, 2) < ratio < 2:
        return math.log1p(ratio - 1)
    return math.log(ratio.numerator) - math.log(ratio.denominator)


def position(scale, ticks, value):
    """Returns where a value is, from 0 at the first tick to 1 at the last.

    It's exact on a linear axis. A logarithmic one that's too short for floats is as good as linear.
    """
    first, last = ticks[0], ticks[-1]
    if scale == "linear" or (last - first) * 10**30 < first:
        return (value - first) / (last - first)
    return ln(value / first) / ln(last / first) if value > 0 else -math.inf


def labels_in(drawing):
    """Returns the labels below a bar and a rule, a line at a time."""
    return [Label(word[0], word.start()) for line in drawing[2:] for word in re.finditer(r"\S+", line)]


def columns_for(scale, ticks, value):
    """Returns the column that's nearest to a value, or both if it's halfway between two."""
    exact = float(min(max(position(scale, ticks, value), 0), 1) * RULE)
    return {MARGIN + round(exact - 0.001), MARGIN + round(exact + 0.001)}


def check_drawing(drawing, chart, ticks, labels):
    """Checks that the bar and the marks are at their values, and each label is under its own mark."""
    bar, rule = drawing[:2]
    assert bar.index("#") in columns_for(chart.scale, ticks, chart.low)
    assert bar.rindex("#") in columns_for(chart.scale, ticks, chart.high)

    marks = {column for column, glyph in enumerate(rule) if glyph == "+"}
    unlabeled, drawn = set(marks), labels_in(drawing)
    for tick, text in zip(ticks, labels):
        own_marks = columns_for(chart.scale, ticks, tick) & marks
        starts = {max(mark - len(text) // 2, FIRST_COLUMN) for mark in own_marks}

        # Where several labels start in one column, the earlier tick's is on the higher line.
        label = next((label for label in drawn if label.start in starts and label.text == text), None)
        assert label, f"{text} isn't under its tick"
        assert label == next(other for other in drawn if other.start == label.start)
        drawn.remove(label)
        unlabeled -= own_marks
    assert not drawn and not unlabeled


def check(chart, lines):
    scale, low, high, _ = chart
    change = lines[0].split()[1]
    split = next(i for i, line in enumerate(lines) if line.startswith("  new"))
    old, new = (sorted((label.text for label in labels_in(drawing)), key=Fraction)
                for drawing in [lines[2:split], lines[split:]])
    assert (change == "refused") == (scale == "log" and low <= 0)
    if change == "refused":
        assert not new
        return change

    ticks = [Fraction(label) for label in new]
    assert len(ticks) >= 2 and ticks[0] <= low and high <= ticks[-1]
    assert len(set(ticks)) == len(ticks)
    assert all(label.startswith("-") == (tick < 0) for label, tick in zip(new, ticks))
    if scale == "linear":
        assert len({b - a for a, b in zip(ticks, ticks[1:])}) == 1
    else:
        assert ticks[0] > 0
    check_drawing(lines[split:], chart, ticks, new)

    was = [Fraction(label) for label in old]
    has_negative_zero = any(label.startswith("-") and Fraction(label) == 0 for label in old)
    if not old or len(set(old)) < len(old) or has_negative_zero:
        assert change == "fixed"
    elif change != "fixed":
        has_same_ends = (was[0], was[-1]) == (ticks[0], ticks[-1])
        assert change == ("same" if old == new else "relabeled" if was == ticks
                          else "respaced" if has_same_ends else "rescaled")
    return change


ranges = [[low, high] for i, low in enumerate(EXTREMES) for high in EXTREMES[i:]]
charts = [(scale, *ends, width) for ends in ranges for scale in ["linear", "log"] for width in WIDTHS]
charts += [(rng.choice(["linear", "log"]), *random_range(), rng.choice(WIDTHS)) for _ in range(20_000)]
table = "name,scale,min,max,width\n" + "".join("c,%s,%s,%s,%d\n" % chart for chart in charts)

run = subprocess.run([os.environ["PROGRAM"]], input=table, capture_output=True, text=True)
assert (run.returncode, run.stderr) == (1, ""), run.stderr
*blocks, summary = run.stdout.split("\n\n")
assert len(blocks) == len(charts)

counts = Counter()
for (scale, low, high, width), block in zip(charts, blocks):
    try:
        counts[check(Chart(scale, Fraction(low), Fraction(high), width), block.split("\n"))] += 1
    except AssertionError:
        print(block)
        raise

kinds = ["refused", "fixed", "rescaled", "respaced", "relabeled"]
different = len(charts) - counts["same"]
tally = ", ".join(f"{counts[kind]:,} {kind}" for kind in kinds)
assert summary == f"{different:,} of {len(charts):,} charts would look different: {tally}\n", summary

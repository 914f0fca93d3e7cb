#!/usr/bin/env python3
"""Checks the rules on what the built program prints for thousands of charts."""
import math
from decimal import Decimal
from fractions import Fraction

from checks import check_each
from model import Row, difference, faults_in, has_round_step, is_ladder, magnitude, old_axis, position
from program import labels_in, new_axis
from samples import everyday_chart, random_range, rng

EXTREMES = ["-1.7976931348623157e308", "-1", "-5e-324", "-0", "0", "5e-324", "1e-320", "0.1",
            "0.30000000000000004", "1", "1." + "0" * 400 + "1", "1e22", "1.7976931348623157e308"]
WIDTHS = [1, 30, 100, 240, 400, 800, 5000, 2**31 - 1]

# A drawing's rule is 60 columns long and starts at column 10. No label starts before column 2.
RULE, MARGIN, FIRST_COLUMN = 60, 10, 2


def chart_of_few_floats():
    """Returns a chart so narrow that the gaps between floats show, written in one of three ways."""
    low = rng.uniform(-10, 10) * 10.0 ** rng.randint(-20, 25)
    gap = math.ulp(low)
    write = rng.choice([repr, Decimal, lambda end: Decimal(end) + Decimal(gap) * rng.randint(-4, 4) / 10])
    return Row("linear", str(write(low)), str(write(low + gap * rng.randint(1, 60))), rng.choice(WIDTHS))


def columns_for(scale, ticks, value):
    """Returns the column that's nearest to a value, or both if it's halfway between two."""
    if not ticks[0] < value < ticks[-1]:
        return {MARGIN if value <= ticks[0] else MARGIN + RULE}
    exact = float(position(scale, ticks, value)) * RULE
    return {MARGIN + round(exact - 0.001), MARGIN + round(exact + 0.001)}


def check_drawing(drawing, chart, axis, faults=()):
    """Checks that the bar and the marks are at their values, and each label is under its own mark."""
    (bar, rule), (ticks, labels) = drawing[:2], axis
    assert ("<<" in bar, ">>" in bar) == ("data runs off the bottom" in faults, "data runs off the top" in faults)
    assert bar.index("#") in columns_for(chart.scale, ticks, chart.low)
    assert bar.rindex("#") in columns_for(chart.scale, ticks, chart.high)

    marks = {column for column, glyph in enumerate(rule) if glyph == "+"}
    unlabeled, drawn = set(marks), labels_in(drawing)
    for tick, text in zip(ticks, labels):
        own_marks = columns_for(chart.scale, ticks, tick) & marks
        starts = {max(mark - len(text) // 2, FIRST_COLUMN) for mark in own_marks}

        # Where several labels start in one column, the earlier tick's is on the higher line.
        label = next((label for label in drawn if label.start in starts and label.text == text), None)
        assert label, f"{text} isn't under its tick"
        assert label == next(other for other in drawn if other.start == label.start)
        drawn.remove(label)
        unlabeled -= own_marks
    assert not drawn and not unlabeled


def check_overhang_is_real(chart, old, bar):
    """Today's chart is drawn from floats, so its bar can only pass an end if the floats do."""
    low, high = chart.floats
    assert "<<" not in bar or low < float(old.ticks[0]), "the data doesn't run off the bottom"
    assert ">>" not in bar or high > float(old.ticks[-1]), "the data doesn't run off the top"


def check_new_axis(chart, new):
    (ticks, labels), low, high = new, chart.low, chart.high
    assert len(ticks) >= 2 and ticks[0] <= low and high <= ticks[-1]
    assert len(set(ticks)) == len(ticks)
    assert all(label.startswith("-") == (tick < 0) for label, tick in zip(labels, ticks))
    if chart.scale == "linear":
        assert has_round_step(ticks)
    else:
        assert ticks[0] > 0
        assert is_ladder(ticks) or (has_round_step(ticks) and magnitude(high) - magnitude(low) <= 1)

    if low < high:
        assert low < ticks[1] and ticks[-2] < high  # No tick is there for nothing.
    elif chart.scale == "linear":
        last_digit = Fraction(10) ** (Decimal(low.numerator) / low.denominator).normalize().as_tuple().exponent
        assert ticks == [low - last_digit, low, low + last_digit]
    else:
        assert ticks[0] < low < ticks[-1]


def check(chart, entry):
    """Checks one chart's part of the report, and returns its change and its old axis's faults."""
    change, reason, _, old_drawing, new_drawing = entry
    old = old_axis(chart)
    rounded = chart._replace(low=Fraction(repr(chart.floats[0])), high=Fraction(repr(chart.floats[1])))
    faults = faults_in(rounded, old)
    if old:
        check_overhang_is_real(chart, old, old_drawing[0])
        check_drawing(old_drawing, rounded, old, faults)
    else:
        assert old_drawing == ["  old     no usable axis"]

    if chart.scale == "log" and chart.low <= 0:
        assert (change, new_drawing) == ("refused", ["  new     refused"])
        return [change, *faults]

    new = new_axis(entry)
    check_new_axis(chart, new)
    check_drawing(new_drawing, chart, new)

    if faults:
        assert (change, reason) == ("fixed", ", ".join(faults))
    else:
        assert change == difference(old, new)
    return [change, *faults]


def main():
    ranges = [[low, high] for i, low in enumerate(EXTREMES) for high in EXTREMES[i:]]
    rows = [Row(scale, *ends, width) for ends in ranges for scale in ["linear", "log"] for width in WIDTHS]
    rows += [Row(rng.choice(["linear", "log"]), *random_range(), rng.choice(WIDTHS)) for _ in range(20_000)]
    rows += [everyday_chart() for _ in range(10_000)]
    rows += [chart_of_few_floats() for _ in range(1000)]
    counts, summary = check_each(rows, check)

    # Each of the six changes and the six faults was seen many times, so no check passed by default.
    assert len(counts) == 12 and min(counts.values()) >= 20, counts

    kinds = ["refused", "fixed", "rescaled", "respaced", "relabeled"]
    different = len(rows) - counts["same"]
    tally = ", ".join(f"{counts[kind]:,} {kind}" for kind in kinds)
    assert summary == f"{different:,} of {len(rows):,} charts would look different: {tally}\n", summary


if __name__ == "__main__":
    main()

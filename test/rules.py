#!/usr/bin/env python3
"""Checks the rules on what the built program prints for thousands of charts."""
import math
from decimal import Decimal
from fractions import Fraction

from checks import check_drawing, check_each, check_new_axis
from model import Row, difference, faults_in, old_axis
from program import new_axis
from samples import everyday_chart, random_range, rng

EXTREMES = ["-1.7976931348623157e308", "-1", "-5e-324", "-0", "0", "5e-324", "1e-320", "0.1",
            "0.30000000000000004", "1", "1." + "0" * 400 + "1", "1e22", "1.7976931348623157e308"]
WIDTHS = [1, 30, 100, 240, 400, 800, 5000, 2**31 - 1]


def chart_of_few_floats():
    """Returns a chart so narrow that the gaps between floats show, written in one of three ways."""
    low = rng.uniform(-10, 10) * 10.0 ** rng.randint(-20, 25)
    gap = math.ulp(low)
    write = rng.choice([repr, Decimal, lambda end: Decimal(end) + Decimal(gap) * rng.randint(-4, 4) / 10])
    return Row("linear", str(write(low)), str(write(low + gap * rng.randint(1, 60))), rng.choice(WIDTHS))


def check_overhang_is_real(chart, old, bar):
    """Today's chart is drawn from floats, so its bar can only pass an end if the floats do."""
    low, high = chart.floats
    assert "<<" not in bar or low < float(old.ticks[0]), "the data doesn't run off the bottom"
    assert ">>" not in bar or high > float(old.ticks[-1]), "the data doesn't run off the top"


def check(chart, entry):
    """Checks one chart's part of the report, and returns its change and its old axis's faults."""
    change, reason, _, old_drawing, new_drawing = entry
    old = old_axis(chart)
    rounded = chart._replace(low=Fraction(repr(chart.floats[0])), high=Fraction(repr(chart.floats[1])))
    faults = faults_in(rounded, old)
    if old:
        check_overhang_is_real(chart, old, old_drawing[0])
        check_drawing(old_drawing, rounded, old, faults)
    else:
        assert old_drawing == ["  old     no usable axis"]

    if chart.scale == "log" and chart.low <= 0:
        assert (change, new_drawing) == ("refused", ["  new     refused"])
        return [change, *faults]

    new = new_axis(entry)
    check_new_axis(chart, new)
    check_drawing(new_drawing, chart, new)

    if faults:
        assert (change, reason) == ("fixed", ", ".join(faults))
    else:
        assert change == difference(old, new)
    return [change, *faults]


def main():
    ranges = [[low, high] for i, low in enumerate(EXTREMES) for high in EXTREMES[i:]]
    rows = [Row(scale, *ends, width) for ends in ranges for scale in ["linear", "log"] for width in WIDTHS]
    rows += [Row(rng.choice(["linear", "log"]), *random_range(), rng.choice(WIDTHS)) for _ in range(20_000)]
    rows += [everyday_chart() for _ in range(10_000)]
    rows += [chart_of_few_floats() for _ in range(1000)]
    counts, summary = check_each(rows, check)

    # Each of the six changes and the six faults was seen many times, so no check passed by default.
    assert len(counts) == 12 and min(counts.values()) >= 20, counts

    kinds = ["refused", "fixed", "rescaled", "respaced", "relabeled"]
    different = len(rows) - counts["same"]
    tally = ", ".join(f"{counts[kind]:,} {kind}" for kind in kinds)
    assert summary == f"{different:,} of {len(rows):,} charts would look different: {tally}\n", summary


if __name__ == "__main__":
    main()

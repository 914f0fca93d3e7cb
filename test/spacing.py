#!/usr/bin/env python3
"""Checks that labels keep 8 pixels apart, and that a chart is only crowded when it has to be.

For a crowded chart, it tries every other axis that NOTES.md allows.
"""
import math
from decimal import Decimal
from fractions import Fraction

import old_module
from rules import (ROUND_STEPS, Axis, everyday_chart, magnitude, new_axis, position, random_range,
                   rng, run)

PIXELS_BETWEEN_LABELS = 8
TOLERABLE_WASTE = Fraction(3, 4)
STRIDES = [1, 2, 3, 5, 10, 20, 30, 50, 100, 200, 300, 500, 1000]


def count_overlaps(chart, axis):
    """Returns how many pairs of labels are certainly too close, and how many may be.

    Those only differ where a gap comes from a logarithm, and is within a float's error of the limit.
    """
    pixels = [position(chart.scale, axis.ticks, tick) * chart.width for tick in axis.ticks]
    halves = [Fraction(old_module.label_width(label), 2) for label in axis.labels]
    gaps = [(pixels[i] - halves[i]) - (pixels[i - 1] + halves[i - 1]) for i in range(1, len(pixels))]
    return [sum(gap + (error if isinstance(gap, float) else 0) < PIXELS_BETWEEN_LABELS for gap in gaps)
            for error in [0.001, -0.001]]


def waste(chart, ticks):
    """Slides the data to the start of the axis, so that a whole number of decades stays exact."""
    end = ticks[0] * chart.high / chart.low if chart.scale == "log" else ticks[0] + chart.high - chart.low
    return 1 - position(chart.scale, ticks, end)


def labeled(values):
    plain = [f"{value:f}" for value in values]
    scientific = [f"{value.normalize():e}".replace("e+0", "").replace("+", "") for value in values]
    is_worth_it = max(map(len, plain)) - max(map(len, scientific)) >= 5
    return Axis([Fraction(value) for value in values], scientific if is_worth_it else plain)


def even_ticks(chart):
    """Yields the ticks for each round step, from a hundredth of the data's span to ten times it."""
    span = chart.high - chart.low
    for power in range(magnitude(span) - 2, magnitude(span) + 3):
        for digits in ROUND_STEPS:
            step = (Decimal(int(digits * 10)).scaleb(power - 1)).normalize()
            first, last = math.floor(chart.low / Fraction(step)), math.ceil(chart.high / Fraction(step))
            if last - first <= 30:
                yield [step * count for count in range(first, last + 1)]


def ladder_ticks(chart):
    for digits, stride in [([1, 2, 5], 1), ([1, 3], 1)] + [([1], stride) for stride in STRIDES]:
        decades = range(magnitude(chart.low) // stride * stride, magnitude(chart.high) + stride + 1, stride)
        if len(decades) * len(digits) <= 30:
            rungs = [Decimal(digit).scaleb(decade) for decade in decades for digit in digits]
            first = max(rung for rung in rungs if rung <= chart.low)
            last = min(rung for rung in rungs if rung >= chart.high)
            yield [rung for rung in rungs if first <= rung <= last]


def allowed_axes(chart):
    if chart.scale == "linear":
        return map(labeled, even_ticks(chart))
    is_short = magnitude(chart.high) - magnitude(chart.low) <= 1
    even = [ticks for ticks in even_ticks(chart) if ticks[0] > 0] if is_short else []
    return map(labeled, [*ladder_ticks(chart), *even])


def check(chart, entry):
    if entry.change == "refused":
        assert not entry.is_crowded
        return []

    chosen = new_axis(entry)
    certain, possible = count_overlaps(chart, chosen)
    assert possible > 0 if entry.is_crowded else certain == 0
    if chart.low == chart.high or not entry.is_crowded:
        return [(chart.scale, entry.is_crowded)]

    others = list(allowed_axes(chart))
    assert chosen in others
    for other in others:
        if waste(chart, other.ticks) <= TOLERABLE_WASTE:
            assert max(count_overlaps(chart, other)) >= certain, f"{other.labels} would fit better"
    return [(chart.scale, entry.is_crowded)]


def main():
    rows = [everyday_chart() for _ in range(15_000)]
    rows += [(rng.choice(["linear", "log"]), *random_range(), rng.randint(1, 900)) for _ in range(5_000)]
    counts, _ = run(rows, check)

    # Both scales had many crowded charts and many others.
    assert len(counts) == 4 and min(counts.values()) >= 100, counts


if __name__ == "__main__":
    main()

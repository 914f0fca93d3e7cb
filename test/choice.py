#!/usr/bin/env python3
"""Checks that no allowed axis rates better than the one that's chosen.

Many of the charts are made to be exactly at a limit, which random ones almost never are.
"""
import math
from decimal import Decimal
from fractions import Fraction

import old_module
from rules import (everyday_chart, has_round_step, is_ladder, leading_digits, magnitude, new_axis,
                   position, rng, run)
from spacing import (PIXELS_BETWEEN_LABELS, STRIDES, TOLERABLE_WASTE, allowed_axes, count_overlaps,
                     labeled, waste)

MAX_INTERVALS = 15
STEP_COSTS = {1: 0, 2: 0.1, Fraction(5, 2): 0.3, 5: 0.1}
EVEN_VALUES_COST = 0.3
ROUNDING_IN_A_COST = 1e-5


def roundness_costs(chart, ticks):
    """Yields a cost for each pattern that the ticks follow."""
    if chart.scale == "linear":
        yield STEP_COSTS[leading_digits(ticks[1] - ticks[0])]
        return
    if has_round_step(ticks) and magnitude(chart.high) - magnitude(chart.low) <= 1:
        yield STEP_COSTS[leading_digits(ticks[1] - ticks[0])] + EVEN_VALUES_COST
    if is_ladder(ticks):
        digits = set(map(leading_digits, ticks))
        yield 0.3 if 3 in digits else 0.2 if digits != {1} else 0.1 if ticks[1] > 10 * ticks[0] else 0


def cost(chart, ticks):
    """Weighs roundness, spacing and wasted room."""
    ideal_intervals = min(max(chart.width / 80, 2), 10)
    places = [position(chart.scale, ticks, tick) for tick in ticks]
    errors = [abs(math.log2((b - a) * ideal_intervals)) for a, b in zip(places, places[1:])]
    return min(roundness_costs(chart, ticks)) + 0.5 * sum(errors) / len(errors) + 2 * waste(chart, ticks)


def ranks(chart, axis, is_whole=False):
    """Returns the best and the worst that an axis can rank, given the floats. The lowest wins."""
    is_wasteful, weighed = waste(chart, axis.ticks) > TOLERABLE_WASTE, cost(chart, axis.ticks)
    certain, possible = count_overlaps(chart, axis)

    # The longer an axis is, the more of it the same data leaves unused.
    length = axis.ticks[-1] / axis.ticks[0] if is_wasteful and is_whole and chart.scale == "log" else 0
    return (is_wasteful, certain, length, weighed), (is_wasteful, possible, length, weighed + ROUNDING_IN_A_COST)


def check(chart, entry):
    if entry.change == "refused" or chart.low == chart.high:
        return []

    chosen, _ = ranks(chart, new_axis(entry))
    for other in allowed_axes(chart):
        if len(other.ticks) - 1 <= MAX_INTERVALS:
            assert chosen <= ranks(chart, other)[1], f"{other.labels} would be better"
    return [chart.scale]


def chart_that_just_fits():
    """Returns a chart that has an axis whose closest labels are 8 pixels apart, or as near as can be."""
    scale, intervals = rng.choice(["linear", "linear", "log"]), rng.randint(1, MAX_INTERVALS)
    if scale == "linear":
        step, size = Decimal(rng.choice(["1", "2", "2.5", "5"])), 10 ** rng.randint(1, 22)
        first = rng.randint(-size, size)
        ticks = [step * (first + i) for i in range(intervals + 1)]
    else:
        stride, first = rng.choice(STRIDES[:5]), rng.randint(-20, 10)
        ticks = [Decimal(1).scaleb(stride * (first + i)) for i in range(intervals + 1)]
    widths = [old_module.label_width(label) for label in labeled(ticks).labels]
    gap = max(a + b for a, b in zip(widths, widths[1:])) / 2 + PIXELS_BETWEEN_LABELS
    return scale, ticks[0], ticks[-1], math.ceil(gap * intervals)


def chart_that_fills_a_quarter():
    """Returns a narrow chart whose data is exactly a quarter of a round step or stride."""
    start, width = Decimal(rng.randint(1, 99)), rng.randint(15, 50)
    if rng.random() < 0.3:
        return "linear", start, start + Decimal(rng.choice([10, 20, 25, 50])) / 4, width
    low = start.scaleb(rng.randint(-80, 80))
    return "log", low, low.scaleb(rng.choice([20, 100, 200]) // 4), width


def main():
    makers = [everyday_chart, chart_that_just_fits, chart_that_fills_a_quarter]
    counts, _ = run([make() for make in makers for _ in range(2000)], check)
    assert len(counts) == 2 and min(counts.values()) >= 1000, counts


if __name__ == "__main__":
    main()

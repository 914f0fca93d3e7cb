#!/usr/bin/env python3
"""Checks that no allowed axis rates better than the one that's chosen.

Many of the charts are made to be exactly at a limit, which random ones almost never are.
"""
from decimal import Decimal

from checks import check_each
from model import MAX_INTERVALS, STRIDES, Row, allowed_axes, labeled, ranks
from program import new_axis
from samples import everyday_chart, rng, width_that_just_fits


def check(chart, entry):
    if entry.change == "refused" or chart.low == chart.high:
        return []

    chosen, _ = ranks(chart, new_axis(entry))
    for other in allowed_axes(chart):
        if len(other.ticks) - 1 <= MAX_INTERVALS:
            assert chosen <= ranks(chart, other)[1], f"{other.labels} would be better"
    return [chart.scale]


def chart_that_just_fits():
    """Returns a chart that has an axis whose closest labels are 8 pixels apart, or as near as can be."""
    scale, intervals = rng.choice(["linear", "linear", "log"]), rng.randint(1, MAX_INTERVALS)
    if scale == "linear":
        step, size = Decimal(rng.choice(["1", "2", "2.5", "5"])), 10 ** rng.randint(1, 22)
        first = rng.randint(-size, size)
        ticks = [step * (first + i) for i in range(intervals + 1)]
    else:
        stride, first = rng.choice(STRIDES[:5]), rng.randint(-20, 10)
        ticks = [Decimal(1).scaleb(stride * (first + i)) for i in range(intervals + 1)]
    return Row(scale, str(ticks[0]), str(ticks[-1]), width_that_just_fits(labeled(ticks).labels))


def chart_that_fills_a_quarter():
    """Returns a narrow chart whose data is exactly a quarter of a round step or stride."""
    start, width = Decimal(rng.randint(1, 99)), rng.randint(15, 50)
    if rng.random() < 0.3:
        return Row("linear", str(start), str(start + Decimal(rng.choice([10, 20, 25, 50])) / 4), width)
    low = start.scaleb(rng.randint(-80, 80))
    return Row("log", str(low), str(low.scaleb(rng.choice([20, 100, 200]) // 4)), width)


def main():
    makers = [everyday_chart, chart_that_just_fits, chart_that_fills_a_quarter]
    counts, _ = check_each([make() for make in makers for _ in range(2000)], check)
    assert len(counts) == 2 and min(counts.values()) >= 1000, counts


if __name__ == "__main__":
    main()

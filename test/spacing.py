#!/usr/bin/env python3
"""Checks that labels keep 8 pixels apart, and that a chart is only crowded when it has to be.

For a crowded chart, it tries every other axis that NOTES.md allows.
"""
from checks import check_crowding, check_each
from model import TOLERABLE_WASTE, Row, allowed_axes, count_overlaps, waste
from program import new_axis
from samples import everyday_chart, random_range, rng


def check(chart, entry):
    if entry.change == "refused":
        assert not entry.is_crowded
        return []

    chosen = new_axis(entry)
    check_crowding(chart, entry, chosen)
    if chart.low == chart.high or not entry.is_crowded:
        return [(chart.scale, entry.is_crowded)]

    certain, _ = count_overlaps(chart, chosen)
    others = list(allowed_axes(chart))
    assert chosen in others
    for other in others:
        if waste(chart, other.ticks) <= TOLERABLE_WASTE:
            assert max(count_overlaps(chart, other)) >= certain, f"{other.labels} would fit better"
    return [(chart.scale, entry.is_crowded)]


def main():
    rows = [everyday_chart() for _ in range(15_000)]
    rows += [Row(rng.choice(["linear", "log"]), *random_range(), rng.randint(1, 900)) for _ in range(5_000)]
    counts, _ = check_each(rows, check)

    # Both scales had many crowded charts and many others.
    assert len(counts) == 4 and min(counts.values()) >= 100, counts


if __name__ == "__main__":
    main()

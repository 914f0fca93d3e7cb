#!/usr/bin/env python3
"""Checks what the built program prints for charts that ask for whole ticks, values or a group.

A plain model works out which rows are bad, and the single chart whose axis each other row should get.
"""
import math
from collections import Counter
from decimal import Decimal
from fractions import Fraction

from checks import check_only_new_axis_differs, showing
from model import (TOLERABLE_WASTE, Row, chart_of, is_refused, is_whole, is_wrong, ranks, single_charts,
                   waste, whole_axes)
from program import entries, new_axis, parse, run
from samples import narrow_whole_chart, random_group, rng

seen = Counter()


def check_chart(row, entry, plain, single):
    """`plain` is the entry that the row gets if it asks for nothing, and `single` has the axis to expect."""
    chart, new = chart_of(row), new_axis(entry)
    assert new == new_axis(single)
    assert all(new.ticks[0] <= Fraction(v) <= new.ticks[-1] for v in [row.min, row.max, *row.include.split()])
    assert row.whole != "yes" or is_whole(new)
    check_only_new_axis_differs(chart, entry, new, plain)
    seen["wider than its crowded group"] += single.is_crowded and not entry.is_crowded


def check_file(rows):
    singles = single_charts(rows)
    kept = [i for i, row in enumerate(rows) if i in singles or is_refused(row) and not is_wrong(row)]
    report = run(rows)
    blocks, bad_lines = report.blocks, report.bad_lines
    assert len(blocks) == len(kept) and bad_lines == sorted(i + 2 for i in set(range(len(rows))) - set(kept))
    seen.update("wrong" if is_wrong(rows[line - 2]) else "mixed" for line in bad_lines)

    expected = dict(zip(singles, entries(singles.values())))
    for i, block, plain in zip(kept, blocks, entries([Row(*rows[i][:4]) for i in kept])):
        with showing(block):
            if is_refused(rows[i]) or rows[i] == Row(*rows[i][:4]):
                assert parse(block) == plain
            else:
                check_chart(rows[i], parse(block), plain, expected[i])

    assert sorted(run(rng.sample(rows, len(rows))).blocks) == sorted(blocks)
    changed = [block for block in blocks if not block.startswith("c: same")]
    assert run(rows, "--changed").blocks == changed
    seen["hidden member"] += sum("group" in block for block in set(blocks) - set(changed))


def check_whole_is_best(rows):
    for row, entry, plain in zip(rows, entries(rows), entries([row._replace(whole="no") for row in rows])):
        chart, new = chart_of(row), new_axis(entry)
        assert is_whole(new), row
        if is_whole(new_axis(plain)):
            assert entry == plain, row
            seen["already whole"] += 1
        elif chart.low < chart.high:
            best, _ = ranks(chart, new, is_whole=True)
            for other in whole_axes(chart):
                assert best <= ranks(chart, other, is_whole=True)[1], f"{other.labels} would be better for {row}"
            seen["mostly unused on a log scale"] += row.scale == "log" and waste(chart, new.ticks) > TOLERABLE_WASTE
            seen[f"made whole on a {row.scale} scale"] += 1
        elif row.scale == "linear":
            assert new.ticks == [math.floor(chart.low), math.ceil(chart.low)], row
            seen["flat"] += 1


def short_whole_chart():
    """Returns a chart whose best axis is likely to have fractions."""
    scale = rng.choice(["linear", "log"])
    low = 1 + Decimal(rng.randint(-500 if scale == "linear" else 0, rng.choice([20, 500, 10**6]))) / rng.choice([1, 100])
    high = low + Decimal(rng.randint(0, 30)) / rng.choice([1, 1, 10, 1000])
    return Row(scale, str(low), str(high), rng.randint(1, rng.choice([60, 900])), "yes")


def main():
    rows = [row for i in range(2000) for row in random_group(rng.choice(["", f"g{i}", f"G{i - 1}"]))]
    rng.shuffle(rows)
    check_file(rows)
    check_whole_is_best([short_whole_chart() for _ in range(4000)] + [narrow_whole_chart() for _ in range(2000)])

    # Each case was seen many times, so no check passed by default.
    assert len(seen) == 9 and min(seen.values()) >= 20, seen


if __name__ == "__main__":
    main()

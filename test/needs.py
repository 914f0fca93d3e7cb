#!/usr/bin/env python3
"""Checks what the built program prints for charts that ask for whole ticks, values or a group.

A plain model works out which rows are bad, and the single chart whose axis each other row should get.
"""
import math
import os
import re
import subprocess
from collections import Counter, defaultdict, namedtuple
from decimal import Decimal
from fractions import Fraction

from choice import MAX_INTERVALS, ranks
from rules import (Chart, check_drawing, difference, everyday_chart, is_ladder, magnitude, new_axis,
                   old_axis, parse, random_range, rng)
from spacing import TOLERABLE_WASTE, allowed_axes, count_overlaps, labeled, waste

Row = namedtuple("Row", "scale min max width whole include group", defaults=["", "", ""])
seen = Counter()


def chart_of(row):
    return Chart(row.scale, Fraction(row.min), Fraction(row.max), row.width, (float(row.min), float(row.max)))


def report(rows, *options):
    """Returns each chart's part of the report, and the lines of the bad rows."""
    table = f"name,{','.join(Row._fields)}\n" + "".join("c,%s,%s,%s,%d,%s,%s,%s\n" % row for row in rows)
    result = subprocess.run([os.environ["PROGRAM"], *options], input=table, capture_output=True, text=True)
    assert result.returncode == (2 if result.stderr else 1 if "refused" in result.stdout else 0), result.stderr
    bad_lines = [int(re.match(r"ticks: line (\d+): ", line)[1]) for line in result.stderr.splitlines()]
    return result.stdout.split("\n\n")[:-1], bad_lines


def entries(rows):
    blocks, _ = report(rows)
    assert len(blocks) == len(rows)
    return map(parse, blocks)


def is_refused(row):
    return row.scale == "log" and Fraction(row.min) <= 0


def is_wrong(row):
    included = [Fraction(value) for value in row.include.split()]
    lowest = min([Fraction(row.min), *included])
    return row.scale == "log" and (any(value <= 0 for value in included) or row.whole == "yes" and 0 < lowest < 1)


def single_charts(rows):
    """Maps the index of each row that gets an axis to a chart that would get the same one alone."""
    groups, singles = defaultdict(list), {}
    for index, row in enumerate(rows):
        if not is_wrong(row) and not is_refused(row):
            groups[row.group or index].append(index)
    for indexes in groups.values():
        members = [rows[index] for index in indexes]
        if len({(row.scale, row.whole == "yes") for row in members}) == 1:
            values = sorted((v for row in members for v in [row.min, row.max, *row.include.split()]), key=Fraction)
            single = Row(members[0].scale, values[0], values[-1], min(row.width for row in members), members[0].whole)
            singles.update(dict.fromkeys(indexes, single))
    return singles


def is_whole(axis):
    return all(tick.denominator == 1 for tick in axis.ticks)


def check_chart(row, entry, plain, single):
    """`plain` is the entry that the row gets if it asks for nothing, and `single` has the axis to expect."""
    chart, new = chart_of(row), new_axis(entry)
    assert new == new_axis(single)
    assert all(new.ticks[0] <= Fraction(v) <= new.ticks[-1] for v in [row.min, row.max, *row.include.split()])
    assert row.whole != "yes" or is_whole(new)
    check_drawing(entry.new_drawing, chart, new)

    certain, possible = count_overlaps(chart, new)
    assert possible > 0 if entry.is_crowded else certain == 0
    seen["wider than its crowded group"] += single.is_crowded and not entry.is_crowded

    assert entry.old_drawing == plain.old_drawing
    if plain.change == "fixed":
        assert (entry.change, entry.reason) == ("fixed", plain.reason)
    else:
        assert entry.change == difference(old_axis(chart), new)


def check_file(rows):
    singles = single_charts(rows)
    kept = [i for i, row in enumerate(rows) if i in singles or is_refused(row) and not is_wrong(row)]
    blocks, bad_lines = report(rows)
    assert len(blocks) == len(kept) and bad_lines == sorted(i + 2 for i in set(range(len(rows))) - set(kept))
    seen.update("wrong" if is_wrong(rows[line - 2]) else "mixed" for line in bad_lines)

    expected = dict(zip(singles, entries(singles.values())))
    for i, block, plain in zip(kept, blocks, entries([Row(*rows[i][:4]) for i in kept])):
        try:
            if is_refused(rows[i]) or rows[i] == Row(*rows[i][:4]):
                assert parse(block) == plain
            else:
                check_chart(rows[i], parse(block), plain, expected[i])
        except AssertionError:
            print(block)
            raise

    assert sorted(report(rng.sample(rows, len(rows)))[0]) == sorted(blocks)
    changed = [block for block in blocks if not block.startswith("c: same")]
    assert report(rows, "--changed")[0] == changed
    seen["hidden member"] += sum("group" in block for block in set(blocks) - set(changed))


def is_too_long(chart, ticks):
    """Whether a step or a stride is beyond what NOTES.md allows for data that's narrower than 1."""
    if chart.scale == "log" and is_ladder(ticks):
        return magnitude(ticks[1] / ticks[0]) > 4 * (magnitude(chart.high) - magnitude(chart.low) + 1)
    return ticks[1] - ticks[0] > 10


def whole_axes(chart):
    is_narrow = chart.high - chart.low < 1
    for axis in filter(is_whole, allowed_axes(chart)):
        if len(axis.ticks) - 1 <= MAX_INTERVALS and not (is_narrow and is_too_long(chart, axis.ticks)):
            yield axis
    for step in [1, 2, 5, 10] if is_narrow else []:
        counts = range(math.floor(chart.low / step), math.ceil(chart.high / step) + 1)
        if chart.scale == "linear" or counts[0] > 0:
            yield labeled([Decimal(count * step) for count in counts])


def check_whole_is_best(rows):
    for row, entry, plain in zip(rows, entries(rows), entries([row._replace(whole="no") for row in rows])):
        chart, new = chart_of(row), new_axis(entry)
        assert is_whole(new), row
        if is_whole(new_axis(plain)):
            assert entry == plain, row
            seen["already whole"] += 1
        elif chart.low < chart.high:
            best, _ = ranks(chart, new, is_whole=True)
            for other in whole_axes(chart):
                assert best <= ranks(chart, other, is_whole=True)[1], f"{other.labels} would be better for {row}"
            seen["mostly unused on a log scale"] += row.scale == "log" and waste(chart, new.ticks) > TOLERABLE_WASTE
            seen[f"made whole on a {row.scale} scale"] += 1
        elif row.scale == "linear":
            assert new.ticks == [math.floor(chart.low), math.ceil(chart.low)], row
            seen["flat"] += 1


def random_group(name):
    """Yields the rows of a group, some of which don't belong in it."""
    scale, whole = rng.choice(["linear", "log"]), rng.choice(["yes", "no", ""])
    for _ in range(rng.choice([1, 2, 2, 3, 8])):
        other_scale, low, high, width = everyday_chart()
        ends = random_range() if rng.random() < 0.05 else [low, high]
        values = [rng.choice(["0", "1", low, everyday_chart()[2]]) for _ in range(rng.choice([0, 0, 1, 3]))]
        row = Row(scale, *ends, width, whole, " ".join(values), name)
        yield rng.choice([row] * 10 + [row._replace(scale=other_scale), row._replace(whole="no")])


def short_whole_chart():
    """Returns a chart whose best axis is likely to have fractions."""
    scale = rng.choice(["linear", "log"])
    low = 1 + Decimal(rng.randint(-500 if scale == "linear" else 0, rng.choice([20, 500, 10**6]))) / rng.choice([1, 100])
    high = low + Decimal(rng.randint(0, 30)) / rng.choice([1, 1, 10, 1000])
    return Row(scale, str(low), str(high), rng.randint(1, rng.choice([60, 900])), "yes")


def narrow_whole_chart():
    """Returns a logarithmic chart near a round number, whose whole axes are all likely to be mostly unused."""
    near = Decimal(rng.choice([1, 1, 2, 3, 5, 12])).scaleb(rng.choice([0, 1, 3, rng.randint(0, 25)]))
    low = max(near + Decimal(rng.randint(-200, 200)) / rng.choice([100, 10_000]), 1)
    high = low + Decimal(rng.randint(1, 60)).scaleb(-rng.choice([2, 3, 25]))
    return Row("log", str(low), str(high), rng.randint(1, rng.choice([80, 900])), "yes")


def main():
    rows = [row for i in range(2000) for row in random_group(rng.choice(["", f"g{i}", f"G{i - 1}"]))]
    rng.shuffle(rows)
    check_file(rows)
    check_whole_is_best([short_whole_chart() for _ in range(4000)] + [narrow_whole_chart() for _ in range(2000)])

    # Each case was seen many times, so no check passed by default.
    assert len(seen) == 9 and min(seen.values()) >= 20, seen


if __name__ == "__main__":
    main()

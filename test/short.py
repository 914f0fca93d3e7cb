#!/usr/bin/env python3
"""Checks what the built program prints with --short against a plain model, and against its usual report."""
from collections import Counter
from decimal import Decimal
from fractions import Fraction

from checks import check_new_axis, check_only_new_axis_differs, showing
from model import (MAX_INTERVALS, UNITS, Row, allowed_axes, chart_of, has_extra_digits, is_in_short_range,
                   is_refused, is_whole, ranks, short_label, shown, single_charts, value_of, whole_axes)
from program import new_axis, parse, run
from samples import narrow_whole_chart, random_group, random_range, rng, width_that_just_fits

seen = Counter()


def check_is_best(single, new):
    """`single` is the row that would get this axis if it were alone."""
    chart, asks_for_whole = chart_of(single), single.whole == "yes"
    if asks_for_whole:
        assert is_whole(new)
    else:
        check_new_axis(chart, new)
    if chart.low == chart.high:
        return

    best, _ = ranks(chart, new, asks_for_whole)
    for other in map(shown, (whole_axes if asks_for_whole else allowed_axes)(chart)):
        assert other.ticks != new.ticks or other.labels == new.labels
        if len(other.ticks) - 1 <= MAX_INTERVALS:
            assert best <= ranks(chart, other, asks_for_whole)[1], f"{other.labels} would be better"


def check_chart(row, entry, usual, single):
    """`usual` is the entry that the row gets without --short."""
    chart, new, usual_new = chart_of(row), new_axis(entry, value_of), new_axis(usual)
    assert new == shown(usual_new if new.ticks == usual_new.ticks else new)
    has_letters = any(label[-1] in UNITS for label in new.labels)
    assert is_in_short_range(new.ticks) or not has_letters
    assert len(set(new.labels)) == len(new.labels)
    assert new.ticks[0] <= Fraction(single.min) and Fraction(single.max) <= new.ticks[-1]
    check_is_best(single, new)
    check_only_new_axis_differs(chart, entry, new, usual)

    seen[f"{'short' if has_letters else 'usual'} on a {row.scale} scale"] += 1
    seen["other ticks"] += new.ticks != usual_new.ticks
    seen["no longer crowded"] += usual.is_crowded and not entry.is_crowded
    seen["more than three digits"] += has_extra_digits(new.labels)
    seen["too long"] += is_in_short_range(new.ticks) and not has_letters
    seen["too large"] += new.ticks[-1] == 10**15
    seen["too small"] += 0 < new.ticks[0] < Fraction(1, 1000) and 10_000 <= new.ticks[-1] < 10**15
    return new


def check_file(rows):
    report, usual_report = run(rows, "--short"), run(rows)
    assert report.bad_lines == usual_report.bad_lines
    kept = sorted(set(range(len(rows))) - {line - 2 for line in report.bad_lines})
    assert len(report.blocks) == len(usual_report.blocks) == len(kept)

    singles, axes = single_charts(rows), {}
    for i, block, usual in zip(kept, report.blocks, usual_report.blocks):
        with showing(block):
            assert block.split("\n")[1] == usual.split("\n")[1]  # This is the data line.
            if is_refused(rows[i]):
                assert block == usual
            else:
                new = check_chart(rows[i], parse(block), parse(usual), singles[i])
                assert axes.setdefault(rows[i].group or i, new) == new

    changed = [block for block in report.blocks if not block.startswith("c: same")]
    assert run(rows, "--short", "--changed").blocks == changed


def chart_near_a_limit():
    """Returns a chart with an end at or near a value where a letter starts, or short labels start or stop."""
    def near(power):
        return Decimal(rng.choice([1000, 1000, 999, 1001, rng.randint(300, 3000)])).scaleb(power - 3)

    scale, end = rng.choice(["linear", "log"]), near(rng.choice([3, 4, 4, 6, 9, 12, 15]))
    other = rng.choice([near(-3), near(rng.randint(-5, 15)), end, end - end.scaleb(-rng.randint(0, 8))])
    sign = rng.choice([1, -1]) if scale == "linear" else 1
    width = rng.randint(1, rng.choice([150, 900]))
    return Row(scale, *map(str, sorted([sign * end, sign * other])), width, rng.choice(["", "", "yes"]))


def chart_whose_short_labels_just_fit():
    """Returns a chart that has an axis whose closest labels are 8 pixels apart, or a little closer."""
    step = Fraction(rng.choice([10, 20, 25, 50]) * 10 ** rng.randint(2, 12))
    first, intervals = rng.randint(-20, 20), rng.randint(1, 10)
    ticks = [step * (first + i) for i in range(intervals + 1)]
    width = width_that_just_fits([short_label(tick) for tick in ticks])
    return Row("linear", str(ticks[0]), str(ticks[-1]), width - rng.randint(0, 1))


def main():
    rows = [row for i in range(600) for row in random_group(rng.choice(["", f"g{i}"]))]
    rows += [Row(rng.choice(["linear", "log"]), *random_range(), rng.randint(1, 900)) for _ in range(500)]
    rows += [chart_near_a_limit() for _ in range(3000)]
    rows += [chart_whose_short_labels_just_fit() for _ in range(1000)]
    rows += [narrow_whole_chart() for _ in range(500)]
    rng.shuffle(rows)
    check_file(rows)

    # Each case was seen many times, so no check passed by default.
    assert len(seen) == 10 and min(seen.values()) >= 20, seen


if __name__ == "__main__":
    main()

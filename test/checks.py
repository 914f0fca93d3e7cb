"""Checks of the report that several scripts make."""
from collections import Counter
from contextlib import contextmanager
from decimal import Decimal
from fractions import Fraction

from model import (chart_of, count_overlaps, difference, has_round_step, is_ladder, magnitude, old_axis,
                   position)
from program import labels_in, parse, run

# A drawing's rule is 60 columns long and starts at column 10. No label starts before column 2.
RULE, MARGIN, FIRST_COLUMN = 60, 10, 2


@contextmanager
def showing(block):
    """Prints a chart's part of the report if a check of it fails."""
    try:
        yield
    except AssertionError:
        print(block)
        raise


def check_each(rows, check_entry):
    """Checks each chart in a report that has a refused chart and no bad row.

    Returns a count of all that the checks returned, and the summary.
    """
    report = run(rows)
    assert report.exit_code == 1 and len(report.blocks) == len(rows)

    counts = Counter()
    for row, block in zip(rows, report.blocks):
        with showing(block):
            counts.update(check_entry(chart_of(row), parse(block)))
    return counts, report.summary


def columns_for(scale, ticks, value):
    """Returns the column that's nearest to a value, or both if it's halfway between two."""
    if not ticks[0] < value < ticks[-1]:
        return {MARGIN if value <= ticks[0] else MARGIN + RULE}
    exact = float(position(scale, ticks, value)) * RULE
    return {MARGIN + round(exact - 0.001), MARGIN + round(exact + 0.001)}


def check_drawing(drawing, chart, axis, faults=()):
    """Checks that the bar and the marks are at their values, and each label is under its own mark."""
    (bar, rule), (ticks, labels) = drawing[:2], axis
    assert ("<<" in bar, ">>" in bar) == ("data runs off the bottom" in faults, "data runs off the top" in faults)
    assert bar.index("#") in columns_for(chart.scale, ticks, chart.low)
    assert bar.rindex("#") in columns_for(chart.scale, ticks, chart.high)

    marks = {column for column, glyph in enumerate(rule) if glyph == "+"}
    unlabeled, drawn = set(marks), labels_in(drawing)
    for tick, text in zip(ticks, labels):
        own_marks = columns_for(chart.scale, ticks, tick) & marks
        starts = {max(mark - len(text) // 2, FIRST_COLUMN) for mark in own_marks}

        # Where several labels start in one column, the earlier tick's is on the higher line.
        label = next((label for label in drawn if label.start in starts and label.text == text), None)
        assert label, f"{text} isn't under its tick"
        assert label == next(other for other in drawn if other.start == label.start)
        drawn.remove(label)
        unlabeled -= own_marks
    assert not drawn and not unlabeled


def check_new_axis(chart, new):
    (ticks, labels), low, high = new, chart.low, chart.high
    assert len(ticks) >= 2 and ticks[0] <= low and high <= ticks[-1]
    assert len(set(ticks)) == len(ticks)
    assert all(label.startswith("-") == (tick < 0) for label, tick in zip(labels, ticks))
    if chart.scale == "linear":
        assert has_round_step(ticks)
    else:
        assert ticks[0] > 0
        assert is_ladder(ticks) or (has_round_step(ticks) and magnitude(high) - magnitude(low) <= 1)

    if low < high:
        assert low < ticks[1] and ticks[-2] < high  # No tick is there for nothing.
    elif chart.scale == "linear":
        last_digit = Fraction(10) ** (Decimal(low.numerator) / low.denominator).normalize().as_tuple().exponent
        assert ticks == [low - last_digit, low, low + last_digit]
    else:
        assert ticks[0] < low < ticks[-1]


def check_crowding(chart, entry, new):
    """Checks that the report says that the labels are crowded if they are, and only then."""
    certain, possible = count_overlaps(chart, new)
    assert possible > 0 if entry.is_crowded else certain == 0


def check_only_new_axis_differs(chart, entry, new, plain):
    """Checks an entry against `plain`, which is the same chart's without some column or option.

    The old axis and its faults have to stay, and all else has to follow from the new axis.
    """
    check_drawing(entry.new_drawing, chart, new)
    check_crowding(chart, entry, new)

    assert entry.old_drawing == plain.old_drawing
    if plain.change == "fixed":
        assert (entry.change, entry.reason) == ("fixed", plain.reason)
    else:
        assert entry.change == difference(old_axis(chart), new)

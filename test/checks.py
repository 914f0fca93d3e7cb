"""Checks of the report that several scripts make."""
from collections import Counter
from contextlib import contextmanager

from model import chart_of
from program import parse, run


@contextmanager
def showing(block):
    """Prints a chart's part of the report if a check of it fails."""
    try:
        yield
    except AssertionError:
        print(block)
        raise


def check_each(rows, check_entry):
    """Checks each chart in a report that has a refused chart and no bad row.

    Returns a count of all that the checks returned, and the summary.
    """
    report = run(rows)
    assert report.exit_code == 1 and len(report.blocks) == len(rows)

    counts = Counter()
    for row, block in zip(rows, report.blocks):
        with showing(block):
            counts.update(check_entry(chart_of(row), parse(block)))
    return counts, report.summary

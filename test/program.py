"""Runs the built program, $PROGRAM, and takes its report apart."""
import os
import re
import subprocess
from collections import namedtuple
from fractions import Fraction

from model import Axis, Row

# `blocks` has each chart's part of the report, and `bad_lines` the line numbers of the bad rows.
Report = namedtuple("Report", "exit_code blocks summary bad_lines")
Entry = namedtuple("Entry", "change reason is_crowded old_drawing new_drawing")
Label = namedtuple("Label", "text start")


def csv_of(rows):
    """Leaves out a column that's empty in every row, so that files without it are tried too."""
    columns = [column for column in Row._fields if any(getattr(row, column) != "" for row in rows)]
    lines = [["name", *columns]] + [["c", *(str(getattr(row, column)) for column in columns)] for row in rows]
    return "".join(",".join(cells) + "\n" for cells in lines)


def run(rows, *options):
    result = subprocess.run([os.environ["PROGRAM"], *options], input=csv_of(rows), capture_output=True, text=True)
    assert result.returncode == (2 if result.stderr else 1 if "refused" in result.stdout else 0), result.stderr
    bad_lines = [int(re.match(r"ticks: line (\d+): ", line)[1]) for line in result.stderr.splitlines()]
    *blocks, summary = result.stdout.split("\n\n")
    return Report(result.returncode, blocks, summary, bad_lines)


def parse(block):
    headline, _, *lines = block.split("\n")
    change, reason, warning = re.fullmatch(r"c: (\w+) \((.*?)(; the new labels are crowded)?\)", headline).groups()
    split = next(i for i, line in enumerate(lines) if line.startswith("  new"))
    return Entry(change, reason, bool(warning), lines[:split], lines[split:])


def entries(rows):
    """Returns an entry for each row. None of them may be bad."""
    blocks = run(rows).blocks
    assert len(blocks) == len(rows)
    return map(parse, blocks)


def labels_in(drawing):
    """Returns the labels below a bar and a rule, a line at a time."""
    return [Label(word[0], word.start()) for line in drawing[2:] for word in re.finditer(r"\S+", line)]


def new_axis(entry, value_of=Fraction):
    # Sorting hides where the labels are drawn, which check_drawing then looks at.
    labels = sorted((label.text for label in labels_in(entry.new_drawing)), key=value_of)
    return Axis([value_of(label) for label in labels], labels)

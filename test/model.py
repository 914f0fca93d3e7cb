"""A slow, plain model of the rules in README.md and NOTES.md, which the scripts here share.

The arithmetic is Python's own exact fractions, and the old axes come straight from the C module, so
it shares no code with the rest of the program.
"""
import math
import re
from collections import defaultdict, namedtuple
from decimal import Decimal, getcontext
from fractions import Fraction

import old_module

getcontext().prec = 1000

HALF_A_PIXEL = Fraction(1, 2)
PIXELS_BETWEEN_LABELS = 8
TOLERABLE_WASTE = Fraction(3, 4)
MAX_INTERVALS = 15
ROUND_STEPS = [1, 2, Fraction(5, 2), 5]
STRIDES = [1, 2, 3, 5, 10, 20, 30, 50, 100, 200, 300, 500, 1000]
STEP_COSTS = {1: 0, 2: 0.1, Fraction(5, 2): 0.3, 5: 0.1}
EVEN_VALUES_COST = 0.3
ROUNDING_IN_A_COST = 1e-5
UNITS = {"": 1, "k": 10**3, "M": 10**6, "B": 10**9, "T": 10**12}

Row = namedtuple("Row", "scale min max width whole include group", defaults=["", "", ""])
Chart = namedtuple("Chart", "scale low high width floats")
Axis = namedtuple("Axis", "ticks labels")


# -- Rows and groups


def chart_of(row):
    return Chart(row.scale, Fraction(row.min), Fraction(row.max), row.width, (float(row.min), float(row.max)))


def is_refused(row):
    return row.scale == "log" and Fraction(row.min) <= 0


def is_wrong(row):
    included = [Fraction(value) for value in row.include.split()]
    lowest = min([Fraction(row.min), *included])
    return row.scale == "log" and (any(value <= 0 for value in included) or row.whole == "yes" and 0 < lowest < 1)


def single_charts(rows):
    """Maps the index of each row that gets an axis to a chart that would get the same one alone."""
    groups, singles = defaultdict(list), {}
    for index, row in enumerate(rows):
        if not is_wrong(row) and not is_refused(row):
            groups[row.group or index].append(index)
    for indexes in groups.values():
        members = [rows[index] for index in indexes]
        if len({(row.scale, row.whole == "yes") for row in members}) == 1:
            values = sorted((v for row in members for v in [row.min, row.max, *row.include.split()]), key=Fraction)
            single = Row(members[0].scale, values[0], values[-1], min(row.width for row in members), members[0].whole)
            singles.update(dict.fromkeys(indexes, single))
    return singles


# -- Values and distances


def magnitude(value):
    """Returns the power of ten of a positive decimal's first digit."""
    return (Decimal(value.numerator) / value.denominator).adjusted()


def leading_digits(value):
    return value / Fraction(10) ** magnitude(value)


def log10(ratio):
    """Returns a fraction for a power of ten, and otherwise a float."""
    top, bottom = ratio.as_integer_ratio()
    decades = math.log10(top) - math.log10(bottom)
    if top * bottom == 10 ** abs(round(decades)) and 1 in (top, bottom):
        return Fraction(round(decades))
    return decades if abs(decades) > 0.1 else math.log1p((top - bottom) / bottom) / math.log(10)


def position(scale, ticks, value):
    """Returns where a value is, from 0 at the first tick to 1 at the last.

    A logarithmic axis that's too short for floats is as good as linear.
    """
    first, last = ticks[0], ticks[-1]
    if scale == "log" and (decades := log10(last / first)) > 1e-30:
        return log10(value / first) / decades if value > 0 else -math.inf
    return (value - first) / (last - first)


# -- The old axis, and how a new one differs


def old_axis(chart):
    """Returns what the C module draws, or None if that's no scale. A float is its shortest decimal."""
    found = old_module.ticks(chart.scale, *chart.floats, chart.width)
    if not found or not all(math.isfinite(value) for value, _ in found):
        return None
    ticks = [Fraction(repr(value)) for value, _ in found]
    if ticks[0] >= ticks[-1] or (chart.scale == "log" and ticks[0] <= 0):
        return None
    return Axis(ticks, [label for _, label in found])


def faults_in(chart, old):
    if not old:
        return ["no usable axis"]

    def pixel(value):
        return position(chart.scale, old.ticks, value) * chart.width

    printed = [Fraction(label) for label in old.labels]
    faults = {
        "repeated labels": len(set(old.labels)) < len(old.labels),
        "negative zero": any(label[0] == "-" and value == 0 for label, value in zip(old.labels, printed)),
        "label doesn't match its tick":
            any(value != tick and abs(pixel(value) - pixel(tick)) >= HALF_A_PIXEL
                for value, tick in zip(printed, old.ticks)),
        "data runs off the top": pixel(chart.high) - chart.width >= HALF_A_PIXEL,
        "data runs off the bottom": -pixel(chart.low) >= HALF_A_PIXEL,
    }
    return [fault for fault, is_there in faults.items() if is_there]


def difference(old, new):
    was = [Fraction(label) for label in old.labels]
    has_same_ends = (was[0], was[-1]) == (new.ticks[0], new.ticks[-1])
    return ("same" if old.labels == new.labels else "relabeled" if was == new.ticks
            else "respaced" if has_same_ends else "rescaled")


# -- Labels


def labeled(values):
    """Returns an axis with these ticks and their usual labels."""
    plain = [f"{value:f}" for value in values]
    scientific = [f"{value.normalize():e}".replace("e+0", "").replace("+", "") for value in values]
    is_worth_it = max(map(len, plain)) - max(map(len, scientific)) >= 5
    return Axis([Fraction(value) for value in values], scientific if is_worth_it else plain)


def value_of(label):
    number, letter = re.fullmatch(r"(.*\d)([kMBT]?)", label).groups()
    return Fraction(number) * UNITS[letter]


def is_in_short_range(ticks):
    sizes = [abs(tick) for tick in ticks]
    is_ruled_out = any(size >= 10**15 or 0 < size < Fraction(1, 1000) for size in sizes)
    return max(sizes) >= 10_000 and not is_ruled_out


def short_label(tick):
    letter = max((letter for letter in UNITS if abs(tick) >= UNITS[letter]), key=UNITS.get, default="")
    count = Decimal(tick.numerator) / tick.denominator / UNITS[letter]
    return f"{count.normalize():f}{letter}"


def has_extra_digits(labels):
    return any(re.search(r"(\d\.?){4}[kMBT]", label) for label in labels)


def shown(usual):
    """Returns an axis with the labels that --short gives it."""
    if not is_in_short_range(usual.ticks):
        return usual
    short = list(map(short_label, usual.ticks))
    is_longer = max(map(len, short)) > max(map(len, usual.labels))
    return usual if has_extra_digits(short) and is_longer else Axis(usual.ticks, short)


# -- The axes that are allowed


def has_round_step(ticks):
    """Whether the ticks are consecutive multiples of a round step."""
    step = ticks[1] - ticks[0]
    return (leading_digits(step) in ROUND_STEPS and ticks[0] % step == 0
            and all(b - a == step for a, b in zip(ticks, ticks[1:])))


def is_ladder(ticks):
    """Whether the ticks are 1-2-5 or 1-3 in each decade, or powers of ten an equal distance apart."""
    rungs = [(leading_digits(tick), magnitude(tick)) for tick in ticks]
    for digits in [[1], [1, 2, 5], [1, 3]]:
        if all(digit in digits for digit, _ in rungs):
            places = [decade * len(digits) + digits.index(digit) for digit, decade in rungs]
            gaps = {b - a for a, b in zip(places, places[1:])}
            if gaps == {1} or (digits == [1] and len(gaps) == 1):
                return True
    return False


def even_ticks(chart):
    """Yields the ticks for each round step, from a hundredth of the data's span to ten times it."""
    span = chart.high - chart.low
    for power in range(magnitude(span) - 2, magnitude(span) + 3):
        for digits in ROUND_STEPS:
            step = (Decimal(int(digits * 10)).scaleb(power - 1)).normalize()
            first, last = math.floor(chart.low / Fraction(step)), math.ceil(chart.high / Fraction(step))
            if last - first <= 30:
                yield [step * count for count in range(first, last + 1)]


def ladder_ticks(chart):
    for digits, stride in [([1, 2, 5], 1), ([1, 3], 1)] + [([1], stride) for stride in STRIDES]:
        decades = range(magnitude(chart.low) // stride * stride, magnitude(chart.high) + stride + 1, stride)
        if len(decades) * len(digits) <= 30:
            rungs = [Decimal(digit).scaleb(decade) for decade in decades for digit in digits]
            first = max(rung for rung in rungs if rung <= chart.low)
            last = min(rung for rung in rungs if rung >= chart.high)
            yield [rung for rung in rungs if first <= rung <= last]


def allowed_axes(chart):
    if chart.scale == "linear":
        return map(labeled, even_ticks(chart))
    is_short = magnitude(chart.high) - magnitude(chart.low) <= 1
    even = [ticks for ticks in even_ticks(chart) if ticks[0] > 0] if is_short else []
    return map(labeled, [*ladder_ticks(chart), *even])


def is_whole(axis):
    return all(tick.denominator == 1 for tick in axis.ticks)


def is_too_long(chart, ticks):
    """Whether a step or a stride is beyond what NOTES.md allows for data that's narrower than 1."""
    if chart.scale == "log" and is_ladder(ticks):
        return magnitude(ticks[1] / ticks[0]) > 4 * (magnitude(chart.high) - magnitude(chart.low) + 1)
    return ticks[1] - ticks[0] > 10


def whole_axes(chart):
    is_narrow = chart.high - chart.low < 1
    for axis in filter(is_whole, allowed_axes(chart)):
        if len(axis.ticks) - 1 <= MAX_INTERVALS and not (is_narrow and is_too_long(chart, axis.ticks)):
            yield axis
    for step in [1, 2, 5, 10] if is_narrow else []:
        counts = range(math.floor(chart.low / step), math.ceil(chart.high / step) + 1)
        if chart.scale == "linear" or counts[0] > 0:
            yield labeled([Decimal(count * step) for count in counts])


# -- The order of preference


def count_overlaps(chart, axis):
    """Returns how many pairs of labels are certainly too close, and how many may be.

    Those only differ where a gap comes from a logarithm, and is within a float's error of the limit.
    """
    pixels = [position(chart.scale, axis.ticks, tick) * chart.width for tick in axis.ticks]
    halves = [Fraction(old_module.label_width(label), 2) for label in axis.labels]
    gaps = [(pixels[i] - halves[i]) - (pixels[i - 1] + halves[i - 1]) for i in range(1, len(pixels))]
    return [sum(gap + (error if isinstance(gap, float) else 0) < PIXELS_BETWEEN_LABELS for gap in gaps)
            for error in [0.001, -0.001]]


def waste(chart, ticks):
    """Slides the data to the start of the axis, so that a whole number of decades stays exact."""
    end = ticks[0] * chart.high / chart.low if chart.scale == "log" else ticks[0] + chart.high - chart.low
    return 1 - position(chart.scale, ticks, end)


def roundness_costs(chart, ticks):
    """Yields a cost for each pattern that the ticks follow."""
    if chart.scale == "linear":
        yield STEP_COSTS[leading_digits(ticks[1] - ticks[0])]
        return
    if has_round_step(ticks) and magnitude(chart.high) - magnitude(chart.low) <= 1:
        yield STEP_COSTS[leading_digits(ticks[1] - ticks[0])] + EVEN_VALUES_COST
    if is_ladder(ticks):
        digits = set(map(leading_digits, ticks))
        yield 0.3 if 3 in digits else 0.2 if digits != {1} else 0.1 if ticks[1] > 10 * ticks[0] else 0


def cost(chart, ticks):
    """Weighs roundness, spacing and wasted room."""
    ideal_intervals = min(max(chart.width / 80, 2), 10)
    places = [position(chart.scale, ticks, tick) for tick in ticks]
    errors = [abs(math.log2((b - a) * ideal_intervals)) for a, b in zip(places, places[1:])]
    return min(roundness_costs(chart, ticks)) + 0.5 * sum(errors) / len(errors) + 2 * waste(chart, ticks)


def ranks(chart, axis, is_whole=False):
    """Returns the best and the worst that an axis can rank, given the floats. The lowest wins."""
    is_mostly_unused, weighed = waste(chart, axis.ticks) > TOLERABLE_WASTE, cost(chart, axis.ticks)
    certain, possible = count_overlaps(chart, axis)

    # The longer an axis is, the more of it the same data leaves unused.
    length = axis.ticks[-1] / axis.ticks[0] if is_mostly_unused and is_whole and chart.scale == "log" else 0
    return ((is_mostly_unused, certain, length, weighed),
            (is_mostly_unused, possible, length, weighed + ROUNDING_IN_A_COST))

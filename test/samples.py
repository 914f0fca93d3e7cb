"""Random charts that several scripts draw. A script gets the same ones on every run."""
import math
import random
from decimal import Decimal

import old_module
from model import PIXELS_BETWEEN_LABELS, Row

rng = random.Random(1)


def random_number(exponent):
    size = 10 ** rng.choice([1, 2, 3, 17])
    return Decimal(rng.randint(-size // 3, size)).scaleb(exponent)


def random_range():
    exponent = rng.choice([rng.randint(-8, 8), rng.randint(-300, 280)])
    first = random_number(exponent)
    second = rng.choice([
        random_number(exponent),
        random_number(rng.randint(-300, 280)),
        first + random_number(exponent - rng.randint(0, 20)),
        first,
    ])
    return [str(value) for value in sorted([first, second])]


def everyday_chart():
    """Returns a chart with few digits and little room, where ties and near misses are common."""
    exponent = rng.choice([0, 0, -1, -2, rng.randint(-8, 8)])
    low = rng.choice([0, rng.randint(-20, 20), rng.randint(1, 200), rng.randint(1, 10**7)])
    high = low + rng.randint(0, rng.choice([20, 200, 10**5]))
    width = rng.choice([rng.randint(1, 150), rng.randrange(100, 900, 20)])
    ends = [str(Decimal(end).scaleb(exponent)) for end in [low, high]]
    return Row(rng.choice(["linear", "linear", "log"]), *ends, width)


def random_group(name):
    """Yields the rows of a group, some of which don't belong in it."""
    scale, whole = rng.choice(["linear", "log"]), rng.choice(["yes", "no", ""])
    for _ in range(rng.choice([1, 2, 2, 3, 8])):
        other_scale, low, high, width, *_ = everyday_chart()
        ends = random_range() if rng.random() < 0.05 else [low, high]
        values = [rng.choice(["0", "1", low, everyday_chart().max]) for _ in range(rng.choice([0, 0, 1, 3]))]
        row = Row(scale, *ends, width, whole, " ".join(values), name)
        yield rng.choice([row] * 10 + [row._replace(scale=other_scale), row._replace(whole="no")])


def narrow_whole_chart():
    """Returns a logarithmic chart near a round number, whose whole axes are all likely to be mostly unused."""
    near = Decimal(rng.choice([1, 1, 2, 3, 5, 12])).scaleb(rng.choice([0, 1, 3, rng.randint(0, 25)]))
    low = max(near + Decimal(rng.randint(-200, 200)) / rng.choice([100, 10_000]), 1)
    high = low + Decimal(rng.randint(1, 60)).scaleb(-rng.choice([2, 3, 25]))
    return Row("log", str(low), str(high), rng.randint(1, rng.choice([80, 900])), "yes")


def width_that_just_fits(labels):
    """Returns the least width at which these labels keep 8 pixels apart, if they're evenly spaced."""
    widths = [old_module.label_width(label) for label in labels]
    gap = max(a + b for a, b in zip(widths, widths[1:])) / 2 + PIXELS_BETWEEN_LABELS
    return math.ceil(gap * (len(labels) - 1))

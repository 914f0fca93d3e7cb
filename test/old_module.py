"""Calls the C module in legacy/ directly, so that the scripts needn't take the program's word for it."""
import ctypes
import subprocess
from pathlib import Path

MAX_TICKS = 32


class Tick(ctypes.Structure):
    _fields_ = [("value", ctypes.c_double), ("label", ctypes.c_char * 32)]


source = Path(__file__).resolve().parent.parent / "legacy" / "axis.c"
subprocess.run(["cc", "-shared", "-fPIC", "-ffp-contract=off", source, "-lm", "-o", "axis.so"], check=True)
library = ctypes.CDLL("./axis.so")
library.axis_label_width.restype = ctypes.c_size_t


def label_width(label):
    return library.axis_label_width(label.encode(), ctypes.c_size_t(len(label)))


def ticks(scale, low, high, width):
    """Returns the value and the label of each tick, given the ends of the data as floats."""
    choose = library.axis_linear_ticks if scale == "linear" else library.axis_log_ticks
    found = (Tick * MAX_TICKS)()
    count = choose(ctypes.c_double(low), ctypes.c_double(high), width, found)
    return [(tick.value, tick.label.decode()) for tick in found[:count]]

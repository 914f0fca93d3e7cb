#!/usr/bin/env python3
"""Checks that 100,000 charts take about as long with groups, of any size, as without."""
import os
import random
import subprocess

COUNT = 100_000
rng = random.Random(1)

# The lowest value has very many digits, so comparing it with each of the others would be slow.
rows = [f"c,linear,0.{'1' * 50_000},5,400"]
rows += [f"c,linear,{rng.randint(1, 999)},{rng.randint(1000, 9999)},{rng.randint(10, 900)}" for _ in range(COUNT - 1)]


def cpu_seconds(group_of):
    table = "name,scale,min,max,width,group\n" + "".join(f"{row},{group_of(i)}\n" for i, row in enumerate(rows))
    before = os.times()
    result = subprocess.run([os.environ["PROGRAM"], "--brief"], input=table, capture_output=True, text=True, check=True)
    after = os.times()
    assert result.stdout.count("\n") == COUNT + 1
    return after.children_user + after.children_system - before.children_user - before.children_system


without = cpu_seconds(lambda i: "")
for size in [1, 300, COUNT]:
    grouped = cpu_seconds(lambda i: i % (COUNT // size))
    assert grouped < 2 * without, f"groups of {size} took {grouped:.1f} s, against {without:.1f} s with none"

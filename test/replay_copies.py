#!/usr/bin/env python3
"""Runs replay.py's checks on large plants that need copies of whole lists."""
import random
import sys

sys.dont_write_bytecode = True  # The import would leave a folder in test/.
from replay import Station, check

rng = random.Random(1)

# Each station takes the next run of a long table, and one more takes two commands in reverse.
table = {f"g{i}": rng.randbytes(2) for i in range(10_004)}
names = list(table)
sliding = [Station(f"s{i}", 1, names[i : i + 5], []) for i in range(10_000)]
assert check(sliding + [Station("odd", 1, ["g1", "g0"], [])], table) == 4

# Two kinds of station are cabled by turns, and each kind needs its own copy of g0 and g1.
by_turns = [Station(f"s{i}", 1, ["g0", "g1", f"g{2 + i % 2}"], []) for i in range(10_000)]
assert check(by_turns, {name: table[name] for name in names[:4]}) == 4

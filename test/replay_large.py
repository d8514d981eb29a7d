#!/usr/bin/env python3
"""Runs replay.py's checks on large plants. It's a separate script so that the two run at once."""
import gc
import random
import sys

sys.dont_write_bytecode = True  # The import would leave a folder in test/.
from replay import NARROW_BITS, TINY_SIZES, Station, check, random_plant, random_value

gc.disable()  # Nothing here makes cycles, and looking for them is slow.
rng = random.Random(1)
check(*random_plant(rng, station_count=6, max_fields=3, sizes=[1, 65_535, 65_536, 200_000]))
check(*random_plant(rng, station_count=100_000, max_fields=3, sizes=TINY_SIZES))
check(*random_plant(rng, station_count=4, max_fields=50_000, sizes=TINY_SIZES))
check(*random_plant(rng, station_count=20_000, max_fields=6, sizes=NARROW_BITS))

# These packs never come to whole bytes, so each is a station's whole memory.
points = {"g": "1", "b/r": "0"}
points |= {f"{name}{i}": random_value(rng, "8") for name in ("g", "b/r") for i in range(50_000)}
commands, readings = ([name for name in points if name[0] == first] for first in "gb")
takers = [Station(name, 1, commands, []) for name in ("a1", "a2")]
assert check(takers + [Station("b", 1, [], readings)], points) == 0

# A logger takes every station's command through one window, which only one order allows.
setpoints = {f"g{i}": rng.randbytes(2) for i in range(50_000)}
logger = Station("logger", 1, rng.sample(list(setpoints), len(setpoints)), [])
actuators = [Station(f"at_{name}", 1, [name], []) for name in setpoints]
assert check([logger] + actuators, setpoints) == 0

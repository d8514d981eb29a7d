#!/usr/bin/env python3
"""Checks that each plant is printed exactly as it was recorded, unless its message is now shorter.

Commissioned plants rely on their offsets. These plants are small and short of windows, so that
different layouts often tie. For each, offsets.txt has the length and a checksum of the report.

The record was printed by the program as it was at commit ec52389, which added the file, before the
planner could copy whole lists. Making it again from a later build would hide offsets that moved.
"""
import os
import random
import subprocess
import zlib
from pathlib import Path


def next_recorded_plant(rng):
    """Draws the plants that offsets.txt is about, so neither the draws nor their order may change.

    That's why this doesn't use replay.py's random plants, which are free to change.
    """

    def below(limit):
        return int(rng.random() * limit)  # Python only promises that random() stays the same.

    def size():
        return ["1", "1", "2", "4 bits"][below(4)]

    lines, taken = [], set()
    for number in range(2 + below(5)):
        shared = list(dict.fromkeys(f"g{below(4)}" for _ in range(1 + below(3))))
        taken.update(shared)
        fields = [f"command {name}" for name in shared]
        if below(4) == 0:
            fields.insert(below(len(fields) + 1), f"command own {size()}")
        readings = [f"reading r {1 + below(4)}"] * (below(3) == 0)
        lines.append(f"station s{number} windows {1 + len(readings) + (below(4) == 0)}")
        lines += fields + readings
    return "\n".join([f"shared {name} {size()}" for name in sorted(taken)] + lines)


def length_and_checksum(text):
    report = subprocess.check_output(os.environ["PROGRAM"], input=text.encode())
    return int(report.split()[1]), f"{zlib.crc32(report) & 0xffff:04x}"


if __name__ == "__main__":
    rng = random.Random(1)
    records = Path(__file__).with_name("offsets.txt").read_text().split()
    assert len(records) == 1000
    for record in records:
        text = next_recorded_plant(rng)
        length, checksum = length_and_checksum(text)
        if length >= int(record.split(":")[0]):
            assert f"{length}:{checksum}" == record, text

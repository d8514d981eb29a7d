#!/usr/bin/env python3
"""Checks what the built program prints, on random plants of up to 100,000 stations.

This plays the controller and the stations from the printed tables alone. It fills the message with
labels in place of bytes, so that a wrong byte can't pass by having the right value.
"""
import os
import random
import subprocess
from collections import defaultdict, namedtuple

Station = namedtuple("Station", "name max_windows commands readings")


def random_plant(rng, station_count, max_fields):
    """Returns the stations, and each field's value by its full name."""
    shared = [f"g{i}" for i in range(max_fields)]
    stations = []
    for number in range(station_count):
        name = f"s{number}"
        commands = [f"{name}/c{i}" for i in range(rng.randint(0, max_fields))]
        commands += rng.sample(shared, rng.randint(0, max_fields))
        if rng.random() < 0.7:
            rng.shuffle(commands)
        readings = [f"{name}/r{i}" for i in range(rng.randint(0, max_fields))]
        spare = rng.choice([0, 0, 1, 2, max_fields])
        stations.append(Station(name, bool(commands) + bool(readings) + spare, commands, readings))

    fields = dict.fromkeys(field for s in stations for field in s.commands + s.readings)
    return stations, {field: rng.randbytes(rng.randint(1, 4)) for field in fields}


def plant_text(stations, values):
    def declare(kind, field):
        return f"{kind} {field.split('/')[-1]} {len(values[field])} = {values[field].hex()}"

    lines = [declare("shared", field) for field in values if "/" not in field]
    for station in stations:
        lines.append(f"station {station.name} windows {station.max_windows}")
        lines += [declare("command", f) if "/" in f else f"command {f}" for f in station.commands]
        lines += [declare("reading", field) for field in station.readings]
    return "\n".join(lines)


def read_report(text):
    """Returns the message's size, and the windows and trace rows under each station and action."""
    rows = defaultdict(list)
    for line in text.splitlines():
        match line.split():
            case ["Message:", number, *_]:
                size = int(number.replace(",", ""))
            case [station, "uses", *_] | ["At", station]:
                pass
            case ["commands" | "readings" as kind, *numbers]:
                rows[station, kind].append(tuple(map(int, numbers)))
            case ["takes" | "writes" as action, field, "at", offset, value, *_]:
                rows[station, action].append((field, int(offset), bytes.fromhex(value)))
            case ["reads", field, "at", offset, value]:
                rows["controller", "reads"].append((field, int(offset), bytes.fromhex(value)))
    return size, rows


def check(stations, values):
    def labels(fields):
        return [(field, i) for field in fields for i in range(len(values[field]))]

    def traced(name, action, fields):
        found = rows[name, action]
        assert [(f, value) for f, _, value in found] == [(f, values[f]) for f in fields], name
        return [(offset, labels([field])) for field, offset, _ in found]

    def mapped(windows):
        """The offset in the message of each byte of a station's memory."""
        offsets = []
        for offset, window_size, local in windows:
            assert local == len(offsets) and 0 <= offset < offset + window_size <= size
            offsets += range(offset, offset + window_size)
        return offsets

    plant = plant_text(stations, values)
    size, rows = read_report(subprocess.check_output(os.environ["PROGRAM"], input=plant, text=True))
    assert size <= sum(len(values[field]) for s in stations for field in s.commands + s.readings)

    message = [None] * size
    for station in stations:
        for offset, field in traced(station.name, "takes", station.commands):
            message[offset : offset + len(field)] = field

    for station in stations:
        commands, readings = rows[station.name, "commands"], rows[station.name, "readings"]
        assert len(commands) + len(readings) <= station.max_windows, station
        assert [message[at] for at in mapped(commands)] == labels(station.commands), station
        assert set(mapped(commands)).isdisjoint(mapped(readings)), station
        for at, label in zip(mapped(readings), labels(station.readings), strict=True):
            message[at] = label
        for offset, field in traced(station.name, "writes", station.readings):
            assert message[offset : offset + len(field)] == field, station

    for offset, field in traced("controller", "reads", [f for s in stations for f in s.readings]):
        assert message[offset : offset + len(field)] == field, field


rng = random.Random(1)
for _ in range(200):
    check(*random_plant(rng, station_count=rng.randint(0, 12), max_fields=4))
check(*random_plant(rng, station_count=100_000, max_fields=3))
check(*random_plant(rng, station_count=4, max_fields=50_000))

#!/usr/bin/env python3
"""Checks every line that the built program prints, on small random plants.

This plays the stations from the printed tables, on the bytes of the first dump, and expects to end
with the second. Each byte also has a label that says whose it is, so that a wrong one can't pass by
having the right value. It then plays the controller from the address list alone, and expects to
send the first dump and to find every reading in the second.

A byte field's value is bytes here, and a bit field's is a string of binary digits. A block is a
tuple of the fields that are placed together: one byte field, or a pack. `values` always gives each
field's value by its full name, and `contents` gives each block's bytes.

replay_large.py runs the same checks on plants of up to 100,000 stations.
"""
import csv
import os
import random
import subprocess
from collections import defaultdict, deque, namedtuple

Station = namedtuple("Station", "name max_windows commands readings")
# Its stations list blocks, in place of their fields.
PackedPlant = namedtuple("PackedPlant", "stations contents values")
# `takes` and `writes` have each station's blocks, each with its start and end in the message.
Layout = namedtuple("Layout", "size takes writes")

TINY_SIZES = [1, 2, 3, 4]
# These fall on both sides of where a value is cut short, a dump wraps and a number gets a comma.
MIXED_SIZES = TINY_SIZES * 3 + [15, 16, 17, 19, 20, 21, 255, 256, 999, 1000]
# A size in quotes is a number of bits. The narrow ones often add up to whole bytes.
NARROW_BITS = [1, "1", "1", "2", "4", "4", "4", "6", "8"]
MIXED_BITS = MIXED_SIZES + [str(count) for count in range(1, 33)]
# The address list has to quote the names of some stations' fields.
NAME_ENDINGS = ["", "", ",east", '"', ";a"]

# The random plants have to bring up each of these often enough to test it.
RARE_CASES = [
    "a bit field that runs on",
    "a bit field that's sent again",
    "a command that's sent again",
    "a name that's quoted",
    "a pack that's shared",
    "a reading over several commands",
    "a refusal",
    "a value that's cut short",
    "spare bits over a command",
    "the declared order with copies",
]
seen = dict.fromkeys(RARE_CASES, 0)


def fewest_windows(commands, readings):
    return bool(commands) + bool(readings)


def is_bits(value):
    return isinstance(value, str)


def random_value(rng, size):
    return f"{rng.getrandbits(int(size)):0{size}b}" if is_bits(size) else rng.randbytes(size)


def random_plant(rng, station_count, max_fields, sizes):
    """Returns the stations, and each field's value by its full name."""
    shared = [f"g{i}" for i in range(max_fields)]
    stations = []
    for number in range(station_count):
        name = f"s{number}{NAME_ENDINGS[number % len(NAME_ENDINGS)]}"
        commands = [f"{name}/c{i}" for i in range(rng.randint(0, max_fields))]
        commands += rng.sample(shared, rng.randint(0, max_fields))
        if rng.random() < 0.7:
            rng.shuffle(commands)
        readings = [f"{name}/r{i}" for i in range(rng.randint(0, max_fields))]
        windows = fewest_windows(commands, readings) + rng.choice([0, 0, 1, 2, max_fields])
        stations.append(Station(name, windows, commands, readings))

    fields = dict.fromkeys(field for s in stations for field in s.commands + s.readings)
    return stations, {field: random_value(rng, rng.choice(sizes)) for field in fields}


def plant_of_few_kinds(rng, station_count, sizes):
    """Like random_plant, but each station takes one of a few overlapping runs of shared commands.

    The odd run is shuffled, and the odd station has a command of its own.
    """
    shared = [f"g{i}" for i in range(6)]
    kinds = [shared[rng.randint(0, 2) : rng.randint(3, 6)] for _ in range(4)]
    for kind in kinds:
        if rng.random() < 0.4:
            kind[1:] = rng.sample(kind[1:], len(kind) - 1)

    stations = []
    for number in range(station_count):
        commands = rng.choice(kinds) + [f"s{number}/c"] * (rng.random() < 0.1)
        readings = [f"s{number}/r"] * (rng.random() < 0.2)
        windows = fewest_windows(commands, readings) + rng.choice([0, 0, 0, 1])
        stations.append(Station(f"s{number}", windows, commands, readings))

    taken = [field for s in stations for field in s.commands + s.readings]
    fields = dict.fromkeys([field for field in shared if field in taken] + taken)
    return stations, {field: random_value(rng, rng.choice(sizes)) for field in fields}


def plant_text(stations, values):
    def declare(kind, field):
        value = values[field]
        rest = f"bits = {value}" if is_bits(value) else f"= {value.hex()}"
        return f"{kind} {field.split('/')[-1]} {len(value)} {rest}"

    lines = [declare("shared", field) for field in values if "/" not in field]
    for station in stations:
        lines.append(f"station {station.name} windows {station.max_windows}")
        lines += [declare("command", f) if "/" in f else f"command {f}" for f in station.commands]
        lines += [declare("reading", field) for field in station.readings]
    return "\n".join(lines)


def blocks_of(fields, values):
    blocks, bit_count = [], 0
    for field in fields:
        if is_bits(values[field]) and bit_count % 8:
            blocks[-1].append(field)
        else:
            blocks.append([field])
        bit_count = bit_count + len(values[field]) if is_bits(values[field]) else 0
    return list(map(tuple, blocks))


def block_bytes(block, values):
    if not is_bits(values[block[0]]):
        return values[block[0]]
    digits = "".join(values[field] for field in reversed(block))
    return int(digits, 2).to_bytes((len(digits) + 7) // 8, "little")


def packed(stations, values):
    stations = [
        s._replace(commands=blocks_of(s.commands, values), readings=blocks_of(s.readings, values))
        for s in stations
    ]
    contents = {b: block_bytes(b, values) for s in stations for b in s.commands + s.readings}
    return PackedPlant(stations, contents, values)


def spans(block, offset, values):
    """Gives each of the block's fields with its start and end in the message, counted in bits."""
    end = 8 * offset
    for field in block:
        start, end = end, end + len(values[field]) * (1 if is_bits(values[field]) else 8)
        yield field, start, end


def run(text, *options):
    command = [os.environ["PROGRAM"], *options]
    return subprocess.run(command, input=text, text=True, capture_output=True)


def counted(number, noun):
    return f"{number:,} {noun}{'' if number == 1 else 's'}"


class Report:
    """The lines that are left to check, with each run of spaces made one."""

    def __init__(self, text):
        self.lines = deque(" ".join(line.split()) for line in text.splitlines())
        self.addresses = defaultdict(dict)  # For each action, the field at each first bit.

    def expect(self, *lines):
        for line in lines:
            found = self.lines.popleft()
            assert found == line, f"expected {line!r}, but got {found!r}"

    def lines_starting(self, prefix):
        while self.lines and self.lines[0].startswith(prefix):
            yield self.lines.popleft()

    def summary(self, size_without_reuse):
        """Returns the message's size, and the lines about commands that are sent again."""
        size = int(self.lines[0].split()[1].replace(",", ""))
        self.expect(f"Message: {counted(size, 'byte')} ({size_without_reuse:,} with no reuse)")
        return size, list(iter(self.lines.popleft, ""))

    def window_table(self, station, message_size):
        """Returns the offset in the message of each byte of the station's two memories."""
        heading = self.lines.popleft()
        if station.commands or station.readings:
            self.expect("maps offset size local")

        memories, used = [], 0
        for kind in "commands ", "readings ":
            offsets = []
            for line in self.lines_starting(kind):
                offset, size, local = map(int, line.split()[1:])
                assert local == len(offsets) and 0 <= offset < offset + size <= message_size, line
                offsets += range(offset, offset + size)
                used += 1
            memories.append(offsets)

        assert heading == f"{station.name} uses {used} of {counted(station.max_windows, 'window')}"
        assert used <= station.max_windows, heading
        return memories

    def dump(self, size):
        message = bytearray()
        while len(message) < size:
            offset, digits = self.lines.popleft().split(":")
            assert int(offset) == len(message) and len(message) % 20 == 0, offset
            message += bytes.fromhex(digits)
        assert len(message) == size
        return message

    def expect_row(self, action, field, first_bit, value, overwritten=()):
        if is_bits(value):
            address, shown = f"{first_bit // 8}.{first_bit % 8}", value
            seen["a bit field that runs on"] += first_bit % 8 > 0 and first_bit % 8 + len(value) > 8
        else:
            address, shown = first_bit // 8, value[:16].hex() + ("..." if len(value) > 16 else "")
            seen["a value that's cut short"] += len(value) > 16
        note = " over " + ", ".join(overwritten) if overwritten else ""
        self.expect(f"{action} {field} at {address} {shown}{note}")
        self.addresses[action][first_bit] = field
        seen["a reading over several commands"] += len(overwritten) > 1


def place(blocks, offsets, contents):
    """Splits a station's memory into its blocks, and gives each one's start and end."""
    placed, local = [], 0
    for block in blocks:
        start, size = offsets[local], len(contents[block])
        assert offsets[local : local + size] == list(range(start, start + size)), block
        placed.append((block, start, start + size))
        local += size
    assert local == len(offsets), blocks
    return placed


def read_layout(report, plant, size):
    report.expect("Window tables")
    takes, writes = [], []
    for station in plant.stations:
        commands, readings = report.window_table(station, size)
        assert set(commands).isdisjoint(readings), station
        takes.append(place(station.commands, commands, plant.contents))
        writes.append(place(station.readings, readings, plant.contents))
    return Layout(size, takes, writes)


class Copies:
    """The copies of the commands that the stations' windows find in the message.

    A byte's label is its block, and where that copy of the block starts. A bit's is its field, and
    where that copy of the field starts.
    """

    def __init__(self, plant, layout):
        self.byte_labels, self.bit_labels = [None] * layout.size, [None] * (8 * layout.size)
        self.block_starts, self.field_starts = defaultdict(set), defaultdict(set)
        for taken in layout.takes:
            for block, start, end in taken:
                if start in self.block_starts[block]:
                    seen["a pack that's shared"] += len(block) > 1
                    continue
                self.byte_labels[start:end] = [(block, start)] * (end - start)
                self.block_starts[block].add(start)
                for field, low, high in spans(block, start, plant.values):
                    self.bit_labels[low:high] = [(field, low)] * (high - low)
                    self.field_starts[field].add(low)

    def blocks(self):
        """Each copy's block, by rising address."""
        return [label[0] for label in dict.fromkeys(self.byte_labels) if label]

    def fields_under(self, low, high):
        """The field of each copy that has any of these bits."""
        return [label[0] for label in dict.fromkeys(self.bit_labels[low:high]) if label]


def sent_again_lines(copies, values):
    lines = []
    for field, value in values.items():
        if (times := len(copies.field_starts.get(field, ()))) > 1:
            reason = "" if is_bits(value) else ", to save windows"
            lines.append(f"{field} is sent {times:,} times{reason}")
            seen[f"a {'bit field' if is_bits(value) else 'command'} that's sent again"] += 1
    return lines


def play_pass(report, plant, layout, copies):
    """Checks the trace, and returns the message as it's sent and as it comes back."""
    stations, contents, values = plant
    report.expect("", "One pass", "The controller sends")
    sent = report.dump(layout.size)
    message, labels = bytearray(sent), list(copies.byte_labels)
    assert not any(byte for byte, label in zip(message, labels) if label is None)

    def expect_intact(action, placed):
        for block, start, end in placed:
            assert message[start:end] == contents[block], block
            assert labels[start:end] == [(block, start)] * (end - start), block
            for field, low, _ in spans(block, start, values):
                report.expect_row(action, field, low, values[field])

    for station, taken, written in zip(stations, layout.takes, layout.writes):
        report.expect(f"At {station.name}")
        expect_intact("takes", taken)
        for block, start, end in written:
            for field, low, high in spans(block, start, values):
                overwritten = copies.fields_under(low, high)
                report.expect_row("writes", field, low, values[field], overwritten)
            seen["spare bits over a command"] += any(copies.bit_labels[high : 8 * end])
            message[start:end] = contents[block]
            labels[start:end] = [(block, start)] * (end - start)

    report.expect("The controller gets back")
    assert report.dump(layout.size) == message
    for written in layout.writes:
        expect_intact("reads", written)
    return sent, message


def size_of(blocks, contents):
    return sum(len(contents[block]) for block in blocks)


def shortest_possible(stations, contents):
    """The most that's needed at one station, with each command counted once."""
    needed, commands_size, shortest = set(), 0, 0
    readings_size = size_of((block for s in stations for block in s.readings), contents)
    for station in reversed(stations):
        commands_size += size_of(set(station.commands) - needed, contents)
        needed.update(station.commands)
        shortest = max(shortest, commands_size + readings_size)
        readings_size -= size_of(station.readings, contents)
    return shortest


def each_list_once(stations):
    """The blocks of each different list of commands, from the last station's to the first's."""
    lists = dict.fromkeys(tuple(s.commands) for s in reversed(stations))
    return [block for blocks in lists for block in blocks]


def declared_order(stations, values):
    """A pack comes where its latest field is declared. In a tie, a lone field comes first."""
    line = {field: at for at, field in enumerate(sorted(values, key=lambda f: "/" in f))}
    blocks = dict.fromkeys(block for s in stations for block in s.commands)
    return sorted(blocks, key=lambda block: (max(map(line.get, block)), len(block) > 1))


def out_of_reach(stations, order):
    """The stations whose windows can't reach their commands in this order."""
    slot = {block: at for at, block in enumerate(order)}

    def can_reach(station):
        slots = list(map(slot.get, station.commands))
        if None in slots:
            return False
        joins = sum(low + 1 == high for low, high in zip(slots, slots[1:]))
        return len(slots) - joins + bool(station.readings) <= station.max_windows

    return [s for s in stations if not can_reach(s)]


def order_with_copies(stations, order, odd_ones):
    """The part of the order that the other stations take, and the copies that have to follow it."""
    odd_names = {s.name for s in odd_ones}
    in_reach = {block for s in stations if s.name not in odd_names for block in s.commands}
    shared_part = [block for block in order if block in in_reach]
    return shared_part, each_list_once(out_of_reach(odd_ones, shared_part))


def tightest_fit(takes, writes):
    """The least length at which the readings so far are always above the commands still needed."""
    needed_end, tightest = 0, 0
    readings_size = sum(end - start for written in writes for _, start, end in written)
    for taken, written in zip(reversed(takes), reversed(writes)):
        needed_end = max([needed_end] + [end for _, _, end in taken])
        tightest = max(tightest, needed_end + readings_size)
        readings_size -= sum(end - start for _, start, end in written)
    return tightest


def check_address_list(text, report, values):
    """Expects a row for each address in the report's trace, and returns the rows' cells."""
    expected = ["kind,name,byte,bit,bits"]
    for kind, action in ("command", "takes"), ("reading", "reads"):
        for first_bit, field in sorted(report.addresses[action].items()):
            name = '"' + field.replace('"', '""') + '"' if "," in field or '"' in field else field
            bits = len(values[field]) * (1 if is_bits(values[field]) else 8)
            expected.append(f"{kind},{name},{first_bit // 8},{first_bit % 8},{bits}")
            seen["a name that's quoted"] += name != field

    result = run(text, "--addresses")
    assert (result.returncode, result.stderr) == (0, ""), result.stderr
    for found, line in zip(result.stdout.split("\n"), expected + [""], strict=True):
        assert found == line, f"expected {line!r}, but got {found!r}"
    return csv.reader(result.stdout.splitlines()[1:], strict=True)


def play_controller(rows, values, sent, returned):
    """Puts the commands into a message of zeros and finds the readings, by these rows alone."""
    message = bytearray(len(sent))
    for kind, field, *numbers in rows:
        start, bit, bits = map(int, numbers)
        end = start + (bit + bits + 7) // 8
        value = values[field]
        number = int(value, 2) if is_bits(value) else int.from_bytes(value, "little")
        if kind == "command":
            merged = int.from_bytes(message[start:end], "little") | number << bit
            message[start:end] = merged.to_bytes(end - start, "little")
        else:
            found = int.from_bytes(returned[start:end], "little") >> bit
            assert found & ((1 << bits) - 1) == number, field
    assert message == sent


def check_length(plant, layout, sent_blocks):
    """Checks the bounds on the message's length, and returns how many bytes too long it is."""
    stations, contents, values = plant
    size = layout.size
    readings_size = size_of((block for s in stations for block in s.readings), contents)
    order = declared_order(stations, values)
    odd_ones = out_of_reach(stations, order)
    assert size <= size_of(each_list_once(stations), contents) + readings_size
    assert size <= size_of(order + each_list_once(odd_ones), contents) + readings_size
    assert size <= size_of(sent_blocks, contents) + readings_size
    assert size == tightest_fit(layout.takes, layout.writes)

    excess = size - shortest_possible(stations, contents)
    assert excess >= 0

    # A message with copies is too long by no more than those copies. The only way to exceed that is
    # to send exactly the declared order with copies, whose shared part can hold used-up bytes.
    extra = size_of(sent_blocks, contents) - size_of(order, contents)
    shared_part, copied = order_with_copies(stations, order, odd_ones)
    if 0 < extra < excess:
        assert sent_blocks == shared_part + copied
        assert excess <= extra + size_of(shared_part, contents)
    if shared_part and copied:
        seen["the declared order with copies"] += sent_blocks == shared_part + copied
    return excess


def check(stations, values):
    """Checks the report and the list, and returns how many bytes too long the message is."""
    text = plant_text(stations, values)
    result = run(text)
    assert (result.returncode, result.stderr) == (0, ""), result.stderr
    report, plant = Report(result.stdout), packed(stations, values)

    listed = size_of((b for s in plant.stations for b in s.commands + s.readings), plant.contents)
    size, sent_again = report.summary(listed)
    assert size <= listed

    layout = read_layout(report, plant, size)
    copies = Copies(plant, layout)
    assert sent_again == sent_again_lines(copies, values)

    sent, returned = play_pass(report, plant, layout, copies)
    assert not report.lines, report.lines[0]

    play_controller(check_address_list(text, report, values), values, sent, returned)
    return check_length(plant, layout, copies.blocks())


def check_with_spare_windows(stations, values):
    roomy = [
        s._replace(max_windows=len(blocks_of(s.commands, values)) + bool(s.readings))
        for s in stations
    ]
    assert check(roomy, values) == 0


def check_refusal(rng, stations, values):
    """Leaves up to two stations short of a window, and expects the first of them to be named."""
    stations = list(stations)
    busy = [at for at, s in enumerate(stations) if s.commands or s.readings]
    for at in sorted(rng.sample(busy, min(len(busy), 2)), reverse=True):
        name, _, commands, readings = stations[at]
        needed = fewest_windows(commands, readings)
        supported = rng.randrange(needed)
        stations[at] = Station(name, supported, commands, readings)

        reason = f"station {name} needs {counted(needed, 'window')}, but supports {supported}"
        for options in [], ["--addresses"]:
            result = run(plant_text(stations, values), *options)
            assert (result.returncode, result.stdout) == (1, ""), reason
            assert result.stderr == f"plant-image: {reason}\n", result.stderr
        seen["a refusal"] += 1


if __name__ == "__main__":
    rng = random.Random(1)
    bit_plants = [NARROW_BITS] * 300 + [MIXED_BITS] * 100 + [["4", "4", "12", 1]] * 200
    for sizes in [TINY_SIZES] * 200 + [MIXED_SIZES] * 100 + bit_plants:
        plant = random_plant(rng, station_count=rng.randint(0, 12), max_fields=4, sizes=sizes)
        check(*plant)
        check_with_spare_windows(*plant)
        check_refusal(rng, *plant)
    for sizes in [TINY_SIZES, NARROW_BITS, ["4", "4", "12", 1]] * 200:
        check(*plant_of_few_kinds(rng, station_count=rng.randint(2, 16), sizes=sizes))
    for case in RARE_CASES:
        assert seen[case] >= 100, f"{case} came up only {seen[case]} times"

# plant-image

Maps a plant's sensor and actuator fields into one message that passes through a chain of stations.
A station writes its readings over commands that earlier stations have finished with, so the message
stays short. The command prints each station's window table, and traces one simulated pass.

    stet build -o tmp/plant-image
    tmp/plant-image examples/ore.plant
    tmp/plant-image --addresses examples/ore.plant > addresses.csv

It reads standard input if there's no file. It exits with 1 if the plant has a mistake or can't be
mapped, 2 for a wrong argument or a file that can't be read, and 3 if the output can't be written.

## Describing a plant

List the stations in the order that the message visits them, and each one's fields in the order of
its memory.

    shared stop 1 = 00          # a command for several stations, listed before any station

    station crusher windows 3   # how many windows it supports
      command speed 2 = 01f4    # a name, a size in bytes and a value in hex
      command stop              # with no size, this takes the shared command
      reading load 1

    station belt windows 2
      command stop
      reading weight 2 = 0abc

Values are only for the simulated pass, and one that's left out is made up. A size is from 1 to
4,294,967,295 bytes.

A name is one word, with no `/` or `#`, so leave a space between a name and a comment. It can't hold
any Unicode white space, such as a no-break space, or the invisible U+00AD, U+200B, U+2060 or
U+FEFF, and the error says which one it has. Other look-alike names aren't detected, such as a Latin
`a` and a Cyrillic `а`. A station can't have a command and a reading with one name.

Lines end with LF or CR LF, and are counted by LF. A comment can't hold U+2028, U+2029, U+0085, a
form feed or a vertical tab, which an editor may show as a line break. It needn't be UTF-8. A
byte-order mark at the file's start is skipped.

The plant above gives:

    Message: 4 bytes (7 with no reuse)

    Window tables
      crusher uses 3 of 3 windows
        maps      offset  size  local
        commands       1     2      0
        commands       0     1      2
        readings       3     1      0
      belt uses 2 of 2 windows
        maps      offset  size  local
        commands       0     1      0
        readings       1     2      0

    One pass
      The controller sends
        0: 00 01 f4 00
      At crusher
        takes   crusher/speed  at 1  01f4
        takes   stop           at 0  00
        writes  crusher/load   at 3  01
      At belt
        takes   stop         at 0  00
        writes  belt/weight  at 1  0abc  over crusher/speed
      The controller gets back
        0: 00 0a bc 01
        reads  crusher/load  at 3  01
        reads  belt/weight   at 1  0abc

A window maps `size` bytes at `offset` in the message to the offset `local` in the station's command
memory, or from there in its reading memory. A station needs one window for its commands and one for
its readings. It uses any others to reach shared commands. If it has too few for that, the commands
are put in another order, or else one is sent again and the summary says so.

"With no reuse" adds up every station's two memories, so it counts a shared command for each station
that takes it. src/layout.stet has a picture of the layout.

### How long the message can be

However few windows the stations have, the message is never longer than any of these:

- Its length with no reuse.
- Each different list of commands once, plus all the readings. Two stations' lists are the same if
  they have the same commands in the same order, wherever the stations are in the chain.
- Every command once, plus all the readings, plus each different list once more if some station that
  has it can't reach it with its windows when the commands lie once each in the declared order.

A pack of bit fields counts as one command or reading. So it pays to declare shared commands in the
order that most stations take them.

### Bit fields

Wherever a size goes, `N bit` or `N bits` makes a bit field of 1 to 32 bits. Its value is exactly N
binary digits, highest first, and one that's left out is all ones.

    station feeder windows 1
      command run 1 bit = 1
      command mode 3 bits = 101

    station bin windows 1
      reading level 2 bits = 10

A bit field starts at the next free bit of the station's command memory or reading memory, low bits
first, and a byte field at the next whole byte. The trace gives its lowest bit as `BYTE.BIT`:

    The controller sends
      0: 0b
    At feeder
      takes  feeder/run   at 0.0  1
      takes  feeder/mode  at 0.1  101
    At bin
      writes  bin/level  at 0.0  10  over feeder/run, feeder/mode

Neighboring bit fields make a pack. It ends as soon as it comes to whole bytes, or else before a
byte field or at the list's end, with zeros in its spare bits. A pack is placed like a byte field.
Stations share one if it has the same shared commands in the same order, and nothing else. Any other
pack has its own copy of a shared bit field, and the summary counts the copies. NOTES.md has the
rules in full.

## The controller's address list

With `--addresses`, before or after any file name, the command prints a list for the controller to
import, in place of the whole report. It's comma-separated, with LF line ends. For the first plant
above, it is:

    kind,name,byte,bit,bits
    command,stop,0,0,8
    command,crusher/speed,1,0,16
    reading,belt/weight,1,0,16
    reading,crusher/load,3,0,8

The commands come first and then the readings, each by rising address. `byte` and `bit` say where
the field starts in the message, as the trace does, and `bits` is its size. A byte field has bit 0,
and 8 bits for each byte. Packs, spare bits and unused bytes get no row. A name is as in the trace,
but one with a comma or a double quote is put in double quotes, with its own doubled.

A byte field is sent in the order that its hex digits are written, so `01f4` is `01` and then `f4`,
and the list gives its first byte. Which end is lowest is up to the station and the controller.

**A command that's sent more than once has a row for each copy,** all with the same name. The
controller has to put the command at every one of them, since different stations read them.

A plant that's refused gets no heading, and the exit codes are the same as for the report.

## What's proved

These hold for every plant, in any run that doesn't run out of memory. They're about the plant as
the program has read it and packed it. That it has the file's names, sizes, order and window counts,
and that each pack ends where the rule says, is only tested.

Under "The layout" and "The message's length", a pack counts as one command or reading. The terms
that the claims use are in src/rules.stet and src/printed.stet.

**The program**
- It never panics, whatever the input. Reading, planning and each step of the simulated pass always
  end.
- The plant that's read lists only commands that exist, no station lists one twice, and no field is
  empty.

**Bit fields**
- Packing leaves each station with the fields that it declared, in order. A pack has the fewest
  bytes that hold its fields' bits, one after another.
- In the simulated pass, each command bit reaches its station's memory as it was sent, and each
  reading bit returns at its address. Spare bits are zeros, so no old command bit returns in them.

**The layout**
- A station's windows cover just the commands that it lists, in order, whatever their values.
- In the simulated pass, every station receives exactly its own commands, so none is overwritten
  before its last reader has seen it. No station writes over its own commands either.
- Every reading is intact in the message that returns, in its station's window.
- Bytes that carry no command leave the controller as zeros.
- No station gets more windows than it supports.
- The planner refuses a plant exactly when a station can't have one window for its commands, if it
  has any, and another for its readings, if it has any.

**The message's length**
- It's never longer than it would be with no reuse, or than the commands that it sends plus all the
  readings.
- It keeps both of the other bounds in "How long the message can be": each different list once, and
  the declared order with a copy of each list that's out of a station's reach.
- It's never longer than the *peak*, which is the most bytes in use at any one station: the commands
  that it and later stations list, and the readings that it and earlier ones write. Like "no reuse",
  this counts a shared command for each station that takes it.
- If every station has ample windows, no byte command or pack is sent twice, and the length is
  exactly the peak with each counted once. A shared bit field is still sent in every different pack
  that holds it.

A station has *ample* windows if, besides one for any readings, it has one for each of its commands.
So does one with 2k + 1, where k of its commands are taken by a later station too. The whole peak is
needed at once, since a station doesn't write over its own commands, so with ample windows no layout
could be shorter. That last step is an argument, and isn't proved.

**What's printed**
- The summary, the tables and the address list that are printed are those of the layout that was
  planned. The list is printed only with the option, and the report only without it. Nothing is
  printed to standard output for a plant that's refused.
- The summary is right to the byte: the length, the figure with no reuse, and the "sent N times"
  lines, which count a bit field in every pack that holds it. So is each "uses N of M" heading.
- A window table has a row for each of the station's windows, in order, with its offset, size and
  local offset. This proof stops at the cells, before they're lined up in columns.
- A station's `takes`, `writes` and `reads` rows have each field's name and value, and the offset
  that its windows map it to. Each bit field has its own row, with its lowest bit's address and its
  binary digits. This proof stops at the rows, before they're put together as a trace.
- The address list is right to the byte: its heading, its quoting, and a row for each reading and
  each copy of a command, at the same address as in the trace's rows. Every command that a station
  takes is listed where that station's windows find it.
- The list has the commands and then the readings, each by rising address.

## What's only tested

The replay scripts in test/ check every line of the built program's output, on random plants with up
to 100,000 stations, fields of up to 200,000 bytes and packs of up to 50,000 bit fields, and on
plants that must be refused. They also play a controller that has only the address list.

- That the file is read as it's meant, that a file with no mistake reaches the planner, the wording
  of errors, and the exit codes.
- Which characters a comment or a name may hold. Every Unicode character is tried.
- That packs are cut where the rule says, that stations with the same pack share it, and that packs
  with the same place in the declared order come as NOTES.md says.
- That a plant's offsets don't move from one version to the next, unless its message gets shorter.
  test/offsets.py compares 1,000 plants with a record of how they were printed.
- Lining up the columns, putting the trace together, its two dumps and its "over" notes.
- That the list has no copy of a command that no station takes, and that a CSV reader gets each name
  back as it was.
- How much is shared when any station's windows aren't ample. The layout is still proved safe, and
  within the bounds above. But a heuristic chooses it, and it can be many times longer than the
  shortest, as when the stations' lists all differ and few of them follow the declared order.
- That the message is no longer than every field or pack counted once, if each station has one
  window for all its commands, or one for each, and there's any order that they can all reach.

A plant of 100,000 stations and 1.2 million fields takes a second or two and under 400 MB, or about
600 MB if they're all wide bit fields. The simulated pass holds real bytes, so a large field takes
about three times its size in memory, however many stations take it, or more if it's sent again. The
address list needs no pass, and for that plant takes about half the time and 70% of the memory.

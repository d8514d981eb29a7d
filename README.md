# plant-image

An ore plant's controller sends one message through a chain of stations on every cycle. Each station
takes its *commands* from some of the message's bytes, and writes its *readings* into others. This
program decides where each of those fields goes. It keeps the message short by putting readings over
commands that earlier stations have finished with.

A station reaches the message through *windows*, and supports only a few. A window maps one run of
whole bytes in one direction: from the message to the station's command memory, or from its reading
memory to the message. The program prints the windows to set up at each station, and traces one
simulated pass of the message.

## An example

The file examples/ore.plant describes four stations, of which three take the shared command `stop`.

    # A small grinding circuit, in the order that the message visits it.
    shared stop 1 = 00

    station crusher windows 3
      command stop
      command speed 2 = 01f4
      command gap 2 = 0096
      reading current 2 = 0a3c

    station belt windows 2
      command stop
      command speed 2 = 0078
      reading tonnage 4 = 000186a0

    station mill windows 3
      command water 2 = 012c
      command stop
      reading power 2 = 1388

    station sump windows 1
      reading level 2 = 02ee

From the project's top folder, build the program and run it on that file:

    stet build -o tmp/plant-image
    tmp/plant-image examples/ore.plant

It prints this report:

    Message: 11 bytes (21 with no reuse)

    Window tables
      crusher uses 3 of 3 windows
        maps      offset  size  local
        commands       2     1      0
        commands       5     4      1
        readings       9     2      0
      belt uses 2 of 2 windows
        maps      offset  size  local
        commands       2     3      0
        readings       5     4      0
      mill uses 2 of 3 windows
        maps      offset  size  local
        commands       0     3      0
        readings       3     2      0
      sump uses 1 of 1 window
        maps      offset  size  local
        readings       1     2      0

    One pass
      The controller sends
         0: 01 2c 00 00 78 01 f4 00 96 00 00
      At crusher
        takes   stop             at 2  00
        takes   crusher/speed    at 5  01f4
        takes   crusher/gap      at 7  0096
        writes  crusher/current  at 9  0a3c
      At belt
        takes   stop          at 2  00
        takes   belt/speed    at 3  0078
        writes  belt/tonnage  at 5  000186a0  over crusher/speed, crusher/gap
      At mill
        takes   mill/water  at 0  012c
        takes   stop        at 2  00
        writes  mill/power  at 3  1388  over belt/speed
      At sump
        writes  sump/level  at 1  02ee  over mill/water, stop
      The controller gets back
         0: 01 02 ee 13 88 00 01 86 a0 0a 3c
        reads  crusher/current  at 9  0a3c
        reads  belt/tonnage     at 5  000186a0
        reads  mill/power       at 3  1388
        reads  sump/level       at 1  02ee

The first line gives the message's length. The figure "with no reuse" adds up every station's two
memories, so it counts a shared command for each station that takes it.

Each row of a window table maps `size` bytes at `offset` in the message to the offset `local` in the
station's command memory, or from there in its reading memory. A station needs one window for its
commands and one for its readings. It uses any others to reach shared commands, as the crusher does
for `stop`. If it has too few for that, the commands are put in another order, or else one is sent
again, and a line below the first says so.

The trace shows what each station takes and writes, and "over" names the commands whose bytes a
reading reuses. src/layout.stet has a picture of the layout.

The program reads standard input if it's given no file. It exits with 1 if the plant has a mistake
or can't be mapped, 2 for a wrong argument or a file that can't be read, and 3 if the output can't
be written.

## Describing a plant

List the stations in the order that the message visits them, and each one's fields in the order of
its memory. A `#` starts a comment. These are the kinds of line:

    shared stop 1 = 00          # a command for several stations, listed before any station

    station crusher windows 3   # how many windows it supports
      command speed 2 = 01f4    # a name, a size in bytes and a value in hex
      command stop              # with no size, this takes the shared command
      reading load 1

Values are only for the simulated pass, and one that's left out is made up. A size is from 1 to
4,294,967,295 bytes.

A name is one word, with no `/` or `#`, so leave a space between a name and a comment. It can't hold
any Unicode white space, such as a no-break space, or the invisible U+00AD, U+200B, U+2060 or
U+FEFF, and the error says which one it has. Other look-alike names aren't detected, such as a Latin
`a` and a Cyrillic `а`. A station can't have a command and a reading with one name.

Lines end with LF or CR LF, and are counted by LF. A comment can't hold U+2028, U+2029, U+0085, a
form feed or a vertical tab, which an editor may show as a line break. It needn't be UTF-8. A
byte-order mark at the file's start is skipped.

### Bit fields

Wherever a size goes, `N bit` or `N bits` makes a bit field of 1 to 32 bits. Its value is exactly N
binary digits, highest first, and one that's left out is all ones.

    station feeder windows 1
      command run 1 bit = 1
      command mode 3 bits = 101

    station bin windows 1
      reading level 2 bits = 10

A bit field starts at the next free bit of the station's command memory or reading memory, where bit
0 is a byte's lowest. Its low bits come first, and it may run on into the next byte. A byte field
starts at the next whole byte. The trace gives a bit field's lowest bit as `BYTE.BIT`, so for this
plant it begins:

    The controller sends
      0: 0b
    At feeder
      takes  feeder/run   at 0.0  1
      takes  feeder/mode  at 0.1  101
    At bin
      writes  bin/level  at 0.0  10  over feeder/run, feeder/mode

A *pack* is one or more neighboring bit fields that are placed together, just as a byte field of the
same size would be. Here `run` and `mode` make one pack, and `level` another. A pack ends as soon as
it comes to whole bytes, or else before a byte field or at the list's end, with zeros in its spare
bits. Stations share a pack if it has the same shared commands in the same order, and nothing else.
Any other pack has its own copy of a shared bit field, and the report counts the copies.

## How long the message can be

The *declared order* has each command once, in the order that the file declares them. A pack comes
where the latest-declared of its fields does, and NOTES.md says how ties go. A station can *reach*
an order if it has a window for each run of its commands that are neighbors there, besides one for
any readings.

However few windows the stations have, the message is never longer than any of these:

- Its length with no reuse.
- Each different list of commands once, plus all the readings. Two stations' lists are the same if
  they have the same commands in the same order, wherever the stations are in the chain.
- Every command once, plus all the readings, plus each different list once more if some station that
  has it can't reach the declared order.

A pack counts here as one command or reading. Because of the last bound, it pays to declare shared
commands in the order that most stations take them.

## The controller's address list

With `--addresses`, before or after any file name, the program prints a list for the controller to
import, in place of the whole report. It's comma-separated, with LF line ends. For the example, run:

    tmp/plant-image --addresses examples/ore.plant

It prints this list:

    kind,name,byte,bit,bits
    command,mill/water,0,0,16
    command,stop,2,0,8
    command,belt/speed,3,0,16
    command,crusher/speed,5,0,16
    command,crusher/gap,7,0,16
    reading,sump/level,1,0,16
    reading,mill/power,3,0,16
    reading,belt/tonnage,5,0,32
    reading,crusher/current,9,0,16

The commands come first and then the readings, each by rising address. `byte` and `bit` say where
the field starts in the message, as the trace does, and `bits` is its size. A byte field has bit 0,
and 8 bits for each byte. Packs, spare bits and unused bytes get no row. A name is as in the trace,
but one with a comma or a double quote is put in double quotes, with its own doubled.

A byte field is sent in the order that its hex digits are written, so `01f4` is `01` and then `f4`,
and the list gives its first byte. Which end is lowest is up to the station and the controller.

**A command that's sent more than once has a row for each copy,** all with the same name. The
controller has to put the command at every one of them, since different stations read them.

A plant that's refused gets no heading, and the exit codes are the same as for the report.

## What to watch for

- **A file that's cut short may still be a valid plant,** since nothing marks a plant's end. It's
  then mapped with no error, though it may lack stations or fields, or have `reading r 12` as
  `reading r 1`.
- **A name that starts with `=` is listed as it is,** so a spreadsheet that opens the address list
  may run it as a formula.
- **A huge field costs its size in memory, even for the address list.** A mistyped size can
  therefore take 4 GB.
- **A new version of the program may move a plant's offsets, but only if its message gets shorter.**
  Compare the first lines of the old and new reports before you replace a commissioned plant's
  windows or address list.

## What's proved

`stet prove --thorough` checks the proofs, and `stet test --thorough --scripts` runs the tests.

The statements below hold for every plant, in any run that doesn't run out of memory. They're about
the plant as the program has read it and packed it. That it has the file's names, sizes, order and
window counts, and that each pack ends where the rule says, is only tested.

Under "The layout" and "The message's length", a pack counts as one command or reading. The terms
that the claims use are in src/rules.stet and src/printed.stet. Each claim is on the function that
it's about, or else in src/promises.stet.

**The program**
- It never panics, whatever the input. Reading, planning and each step of the simulated pass always
  end.
- The plant that's read lists only commands that exist, no station lists one twice, and no field is
  empty.

**Bit fields**
- Packing leaves each station with the fields that it declared, in order. A pack has the fewest
  bytes that hold its fields' bits, one after another.
- In the simulated pass, each command bit reaches its station's memory as it was sent, and each
  reading bit returns at its address. Spare bits are zeros, so no old command bit returns in them.

**The layout**
- A station's windows cover just the commands that it lists, in order, whatever their values.
- In the simulated pass, every station receives exactly its own commands, so none is overwritten
  before its last reader has seen it. No station writes over its own commands either.
- Every reading is intact in the message that returns, in its station's window.
- Bytes that carry no command leave the controller as zeros.
- No station gets more windows than it supports.
- The planner refuses a plant exactly when a station can't have one window for its commands, if it
  has any, and another for its readings, if it has any.

**The message's length**
- It's never longer than it would be with no reuse, or than the commands that it sends plus all the
  readings.
- It keeps both of the other bounds in "How long the message can be": each different list once, and
  the declared order with a copy of each list that's out of a station's reach.
- It's never longer than the *peak*, which is the most bytes in use at any one station: the commands
  that it and later stations list, and the readings that it and earlier ones write. Like "no reuse",
  this counts a shared command for each station that takes it.
- If every station has ample windows, no byte command or pack is sent twice, and the length is
  exactly the peak with each counted once. A shared bit field is still sent in every different pack
  that holds it.

A station has *ample* windows if, besides one for any readings, it has one for each of its commands.
So does one with 2k + 1, where k of its commands are taken by a later station too. The whole peak is
needed at once, since a station doesn't write over its own commands, so with ample windows no layout
could be shorter. That last step is an argument, and isn't proved.

**What's printed**
- The summary that opens the report, the tables and the address list that are printed are those of
  the layout that was planned. The list is printed only with the option, and the report only without
  it. Nothing is printed to standard output for a plant that's refused.
- The summary is right to the byte: the length, the figure with no reuse, and the "sent N times"
  lines, which count a bit field in every pack that holds it. So is each "uses N of M" heading.
- A window table has a row for each of the station's windows, in order, with its offset, size and
  local offset. This proof stops at the cells, before they're lined up in columns.
- A station's `takes`, `writes` and `reads` rows have each field's name and value, and the offset
  that its windows map it to. Each bit field has its own row, with its lowest bit's address and its
  binary digits. This proof stops at the rows, before they're put together as a trace.
- The address list is right to the byte: its heading, its quoting, and a row for each reading and
  each copy of a command, at the same address as in the trace's rows. Every command that a station
  takes is listed where that station's windows find it.
- The list has the commands and then the readings, each by rising address.

## What's only tested

The replay scripts in test/ check every line of the built program's output, on random plants with up
to 100,000 stations, fields of up to 200,000 bytes and packs of up to 50,000 bit fields, and on
plants that must be refused. They also play a controller that has only the address list. These
scripts and the other tests check the following, which isn't proved:

- The file is read as it's meant, and one with no mistake reaches the planner. Errors have the right
  words and exit codes.
- A comment or a name may hold just the characters that are allowed. Every Unicode character is
  tried.
- Packs are cut where the rule says, and stations with the same pack share it. Packs with the same
  place in the declared order come as NOTES.md says.
- A plant's offsets don't move from one version to the next, unless its message gets shorter.
  test/offsets.py compares 1,000 plants with a record of how they were printed.
- The columns line up, the trace is put together from its rows, and its two dumps and its "over"
  notes are right.
- The list has no copy of a command that no station takes, and a CSV reader gets each name back as
  it was.
- Commands are still shared when a station's windows aren't ample. The layout is then proved safe,
  and within the bounds above. But a heuristic chooses it, and it can be many times longer than the
  shortest, as when the stations' lists all differ and few of them follow the declared order.
- The message is no longer than every field or pack counted once, if each station has one window for
  all its commands, or one for each, and there's any order that they can all reach.

A plant of 100,000 stations and 1.2 million fields takes a second or two and under 400 MB, or about
600 MB if they're all wide bit fields. The simulated pass holds real bytes, so a large field takes
about three times its size in memory, however many stations take it, or more if it's sent again. The
address list needs no pass, and for that plant takes about half the time and 70% of the memory.

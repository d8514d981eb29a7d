# Notes

## Open questions
None.

## Rules that must always hold
1. Every station receives exactly its own commands, bit for bit as the controller sent them. No
   command is overwritten before its last reader has seen it.
2. Every reading returns to the controller intact, at its printed address, whatever shares its byte.
   No old command bit comes back in a reading's spare bits.
3. No station gets more windows than it supports.
4. The message is never longer than any of these:
   - what it would be with no reuse. In the cases that README.md lists, that holds even with a
     shared command counted once.
   - each different list of commands once, plus all the readings.
   - every command once, plus each different list that a station can't reach in the declared order,
     plus all the readings.
5. A plant is only refused for its windows if no layout could serve it.
6. If every station has ample windows, as README.md defines them, no command is sent twice.
7. The printed tables and offsets are those of the layout that keeps these rules.
8. No change to the program makes a plant's message longer. A plant that's still accepted, and
   doesn't get shorter, is printed exactly as before, since commissioned plants rely on its offsets.
9. The address list's addresses are those of the layout that the report shows for the same plant.
   A controller that goes by the list alone keeps rules 1 and 2.

Rules 4 and 6 count packs in place of bit fields.

## Other rules
- A mistake in the plant's file is reported with its line, and nothing else is printed.
- Bytes of the message that carry no command leave the controller as zeros.
- In the trace's rows, a value of more than 16 bytes is cut short with `...`. The dumps have it whole.
- A shared command that no station takes is a mistake, and so is a station's own command that has a
  shared one's name.
- A station can't have a command and a reading with one name.
- A byte field is sent in the order that its hex digits are written. Which end is lowest is up to
  the station and the controller.
- Outside a comment, a form feed parts words as a space does.
- A station that can't spare a window for every shared command shares the runs with the most bytes
  first. This is a heuristic, so another choice may sometimes give a shorter message.
- A command is sent twice, even where it needn't be, if that lets readings reuse enough bytes to
  make the message no longer.
- A plant whose listed fields add up to 2^63 bytes or more is a mistake, reported at the file's end.
- "With no reuse" adds up every station's two memories, in whole bytes, so a shared command counts
  for each station that takes it.
- The planner uses the shortest layout that it tries, even if a longer one keeps the bounds too.
- The planner needn't search for the best order of commands, even if giving a station another window
  then sometimes lengthens the message.
- A station doesn't write over its own commands.
- A window is one run of whole bytes, in one direction.
- There's no further limit on the message's length, and an empty plant maps to 0 bytes.

### Bit fields
- `N bit` or `N bits` in place of a size makes a bit field, where N is from 1 to 32. Its value is
  exactly N binary digits, highest first, and one that's left out is all ones. Any other N or value
  is a mistake.
- Commands and readings are packed separately, each in the order listed. A bit field starts at the
  next free bit, where bit 0 is a byte's lowest. Its low bits come first, and it may run on into the
  next byte. A byte field starts at the next whole byte.
- Neighboring bit fields make a pack, which ends at the first field that brings it to a whole number
  of bytes, or else before a byte field or at the list's end. Spare bits fill its last byte, and are
  sent and written as zeros.
- A pack is placed just as a byte field of its size would be. Stations share a pack if it holds the
  same shared commands, in the same order, and nothing else. Any other pack is its station's own,
  with a copy of each shared bit field in it.
- In the declared order, a pack comes where the latest-declared of its fields does. If several packs
  have that place, one with just that field comes first. The others follow in the order of the first
  station that takes each.
- A bit field that's in the message more than once, for whatever cause, gets a "sent N times" line
  with no reason. These lines and the byte commands' go together, in the order declared.
- Every bit field has its own rows, with its lowest bit's address as `at BYTE.BIT` and its value in
  N binary digits. A `takes` row gives the copy that the station's windows reach.
- An "over" note names the commands with a bit that the reading's own bits replace, by rising
  address. Spare bits count on neither side. A command is named once for each copy that's replaced.

### The address list
- `--addresses`, before or after any file name, prints the list in place of the whole report. A
  plant that's refused gets no heading, and the exit codes are the same.
- The heading `kind,name,byte,bit,bits` always comes first, then the commands, then the readings,
  each by rising address. Packs, spare bits and unused bytes get no row. Lines end with LF.
- Each copy of a command has its own row, under one name, and the controller has to fill them all.
- A name is as in the trace. It's quoted, with its own double quotes doubled, only if it has a comma
  or a double quote. One that starts with `=` is left as it is.
- `byte` and `bit` are the address of the field's lowest bit, and `bits` is its size, in plain
  decimal. A byte field has its first byte, bit 0, and 8 bits for each byte.

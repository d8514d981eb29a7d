# Notes

## Open questions
None.

## Rules that must always hold
1. Every station receives exactly its own commands, bit for bit as the controller sent them. No
   command is overwritten before its last reader has seen it.
2. Every reading returns to the controller intact, at its printed address, whatever shares its byte.
   No old command bit comes back in a reading's spare bits.
3. No station gets more windows than it supports.
4. The message is never longer than any of these:
   - what it would be with no reuse. In the cases that README.md lists, that holds even with a
     shared command counted once.
   - each different list of commands once, plus all the readings.
   - every command once, plus each different list that a station can't reach in the declared order,
     plus all the readings.
5. A plant is only refused for its windows if no layout could serve it.
6. If every station has ample windows, as README.md defines them, no command is sent twice.
7. The report and the address list of a plant both show the one layout that keeps these rules. A
   controller that goes by the list alone keeps rules 1 and 2.
8. No change to the program makes a plant's message longer. A plant that's still accepted, and
   doesn't get shorter, is printed exactly as before, since commissioned plants rely on its offsets.

Rules 4 and 6 count packs in place of bit fields.

## Other rules

### The plant's file
- A mistake is reported with its line, and nothing else is printed.
- A shared command that no station takes is a mistake, and so is a station's own command that has a
  shared one's name.
- Outside a comment, a form feed parts words as a space does.
- A plant whose listed fields add up to 2^63 bytes or more is a mistake, reported at the file's end.
  There's no other limit on the message's length, and an empty plant maps to 0 bytes.

### Choosing a layout
- The planner uses the shortest layout that it tries, even if a longer one keeps the bounds too. So
  a command may be sent twice where it needn't be, if that lets readings reuse enough bytes to make
  the message no longer.
- The planner needn't search for the shortest layout, even if giving a station another window then
  sometimes lengthens the message. A station that can't spare a window for every shared command
  shares the runs with the most bytes first.
- If several packs have the same place in the declared order, one with just the field that's
  declared there comes first. The others follow in the order of the first station that takes each.

### What's printed
- In the trace's rows, a value of more than 16 bytes is cut short with `...`. The dumps have it
  whole.
- A bit field that's in the message more than once, for whatever cause, gets a "sent N times" line
  with no reason. These lines and the byte commands' go together, in the order declared.
- An "over" note names the commands with a bit that the reading's own bits replace, by rising
  address. Spare bits count on neither side. A command is named once for each copy that's replaced.
- The address list's numbers are in plain decimal.

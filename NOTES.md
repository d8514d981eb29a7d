# Notes

## Open questions
- **What is the length "with no reuse"?** It's taken to be the length when no byte serves two
  stations: the sum of every field on every station's list, so a command that three stations take
  counts three times. Counting it once gives a length that some plants can't meet. Two stations that
  list the same two commands in opposite orders, with one window each, need one of them sent twice.
  The figure can flatter the tool, though: one byte that three stations take, in a plant with no
  readings, is "1 byte (3 with no reuse)". The alternative is to print the commands as they're sent
  plus the readings, which the message never exceeds either.
- **Must the planner find every order that sends each command once?** It matches such an order in
  the cases that README.md lists, and can miss one otherwise. Take stations that list `a b c x` and
  `c a y`, with two command windows each. `b c x a y` would serve both, but `c` is sent twice. Never
  missing would take a search, which could be very slow on a large plant. For the same reason,
  giving a station another window can now and then make the message longer.
- **May a station write over its own commands?** Some hardware can, and the message would be shorter.
  The spec says that a station writes "into others", and reuses what "earlier stations have finished
  with", so it may not.
- **What is a window?** It's taken to be one run of the message's bytes, mapped in one direction to
  one run of the station's memory, where the fields lie in the order listed, with no gaps. Fields are
  whole bytes.
- **Is there a longest message?** The spec gives none, so a mistyped size of 2000000000 is mapped,
  and takes 6 GB of memory. A limit such as the bus's frame size would report it as a mistake.
- **Is an empty plant a mistake?** It's mapped to a message of 0 bytes. Nor does a file mark its
  end, so one that's cut short between lines can be mapped as a smaller plant.

## Rules that must always hold
1. Every station receives exactly its own commands, as the controller sent them. No command is
   overwritten before its last reader has seen it.
2. Every reading returns to the controller intact.
3. No station gets more windows than it supports.
4. The message is never longer than it would be with no reuse. In the cases that README.md lists,
   that holds even with a shared command counted once.
5. A plant is only refused for its windows if no layout could serve it.
6. If every station has ample windows, as README.md defines them, no command is sent twice.
7. The printed tables and offsets are those of the layout that keeps these rules.

## Other rules
- A mistake in the plant's file is reported with its line, and nothing else is printed.
- Bytes of the message that carry no command leave the controller as zeros.
- In the trace's rows, a value of more than 16 bytes is cut short with `...`. The dumps have it whole.
- A shared command that no station takes is a mistake, and so is a station's own command that has a
  shared one's name.
- A station that can't spare a window for every shared command shares the runs with the most bytes
  first. This is a heuristic, so another choice may sometimes give a shorter message.
- A command is sent twice, even where it needn't be, if that lets readings reuse enough bytes to
  make the message no longer.
- A plant whose listed fields add up to 2^63 bytes or more is a mistake, reported at the file's end.

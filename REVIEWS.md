# Reviews

## 2027-01-07, after the address list

**No bug found.**

### What I tried
- 40,000 small random plants, with byte and bit fields and few windows. A separate model filled the
  message from the address list alone, and played it bit by bit through the window tables. Every
  command and reading arrived. Where the message was longer than each field once, and there were at
  most seven commands or packs, I tried every order. README.md's promises about length held.
- Odd text: names with quotes, commas, keywords or other scripts, comments beside each kind of word,
  odd line ends, UTF-16, and sizes and values at and past each limit.
- Arguments, links, pipes, closed streams, a full disk, a file cut at each byte, a plant given
  twice, and the program's own output as its input.
- Large plants of several shapes: 1.2 million fields, a pack of 100,000 fields, one reading over
  100,000 commands, and 100,000 stations that share 1 MB. The slowest took 4 s.

### For the owner to decide
The written rules allow each of these, but each could hurt a user. The worst is first.

1. **Stations with the very same commands can each get a copy, so a message can be 50 times longer
   than it need be.** Declare `shared stop 1`, `shared clock 4`, `shared speed 2` and
   `shared rate 2`. Add 100 stations with one window each, which take `stop clock speed` and
   `stop clock rate` by turns. The message is 700 bytes, and "stop is sent 100 times, to save
   windows". Two runs of 7 bytes would serve them all with the same windows, and the program does
   print 14 bytes if the 50 of each kind are listed together. NOTES.md lets the heuristic miss a
   shorter message. Is a miss of this size acceptable?
2. **The address list doesn't give a field's byte order.** `command x 2 = 01f4` is sent as `01 f4`,
   and `command x 16 bits = 0000000111110100` as `f4 01`. Both get the row `command,a/x,0,0,16`. A
   controller that treats 01f4 as a number, and puts its lowest bit where the row says, swaps the
   byte field's bytes. Should README.md say which end of a byte field is lowest?
3. **A command that's sent again has several rows with one name,** which is the open question in
   NOTES.md. In the plant of item 1, `stop` has 100. An import that keeps one row for each name
   would leave 99 stations without it, and `--addresses` gives no warning.
4. **Some damaged files are mapped as another plant, with exit code 0.**
   - A file that's cut short within `command run 1 bit` can give a field of 8 bits, and one cut
     within `reading r 12` a field of 1 byte. An empty input gives just the heading.
   - A comment runs on past U+2028, NEL or a form feed, though a lone CR is refused. So a file that
     starts with a comment, and ends its lines with U+2028, is an empty plant.
5. **Names can mislead whoever reads the list.** `shared =1+1 1` gives the cell `=1+1`, which a
   spreadsheet would run. A station can also have both `x` and `x` followed by a zero-width or
   no-break space, and their rows look like two copies of one command.
6. **A mistyped size is costly, even for the list.** `command c 4294967295` lists correctly, but
   takes 9 s and 4 GB, so a few such lines would use up a machine's memory.

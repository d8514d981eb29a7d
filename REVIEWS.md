# Reviews

## 2027-01-07, after the address list

**No bug found.**

### What I tried
- 40,000 small random plants, with byte and bit fields and few windows. A separate model filled the
  message from the address list alone, and played it bit by bit through the window tables. Every
  command and reading arrived. Where the message was longer than each field once, and there were at
  most seven commands or packs, I tried every order. README.md's promises about length held.
- Odd text: names with quotes, commas, keywords or other scripts, comments beside each kind of word,
  odd line ends, UTF-16, and sizes and values at and past each limit.
- Arguments, links, pipes, closed streams, a full disk, a file cut at each byte, a plant given
  twice, and the program's own output as its input.
- Large plants of several shapes: 1.2 million fields, a pack of 100,000 fields, one reading over
  100,000 commands, and 100,000 stations that share 1 MB. The slowest took 4 s.

### For the owner to decide
The written rules allow each of these, but each could hurt a user. The worst is first.

1. **Stations with the very same commands can each get a copy, so a message can be 50 times longer
   than it need be.** Declare `shared stop 1`, `shared clock 4`, `shared speed 2` and
   `shared rate 2`. Add 100 stations with one window each, which take `stop clock speed` and
   `stop clock rate` by turns. The message is 700 bytes, and "stop is sent 100 times, to save
   windows". Two runs of 7 bytes would serve them all with the same windows, and the program does
   print 14 bytes if the 50 of each kind are listed together. NOTES.md lets the heuristic miss a
   shorter message. Is a miss of this size acceptable?
2. **The address list doesn't give a field's byte order.** `command x 2 = 01f4` is sent as `01 f4`,
   and `command x 16 bits = 0000000111110100` as `f4 01`. Both get the row `command,a/x,0,0,16`. A
   controller that treats 01f4 as a number, and puts its lowest bit where the row says, swaps the
   byte field's bytes. Should README.md say which end of a byte field is lowest?
3. **A command that's sent again has several rows with one name,** which is the open question in
   NOTES.md. In the plant of item 1, `stop` has 100. An import that keeps one row for each name
   would leave 99 stations without it, and `--addresses` gives no warning.
4. **Some damaged files are mapped as another plant, with exit code 0.**
   - A file that's cut short within `command run 1 bit` can give a field of 8 bits, and one cut
     within `reading r 12` a field of 1 byte. An empty input gives just the heading.
   - A comment runs on past U+2028, NEL or a form feed, though a lone CR is refused. So a file that
     starts with a comment, and ends its lines with U+2028, is an empty plant.
5. **Names can mislead whoever reads the list.** `shared =1+1 1` gives the cell `=1+1`, which a
   spreadsheet would run. A station can also have both `x` and `x` followed by a zero-width or
   no-break space, and their rows look like two copies of one command.
6. **A mistyped size is costly, even for the list.** `command c 4294967295` lists correctly, but
   takes 9 s and 4 GB, so a few such lines would use up a machine's memory.

## 2027-01-07, a second look

**One small bug, in an exit code. I found none in mapping, the report or the address list.**

### Bug
1. **The help exits with 101 if it can't be written.** Run `plant-image --help > /dev/full`, or
   `plant-image -h >&-`. The right code is 3, since README.md says "3 if the output can't be
   written", and the report and the list do give 3. The program prints "The program couldn't write
   its standard output." and exits with 101, which README.md doesn't list. No data is harmed.

### What I tried
- Rules 8 and 10 of NOTES.md, against builds of the older commits. On 54,000 random plants, some
  with a line moved or repeated, the output, errors and exit codes were those from before
  `--addresses`. The 28,000 with no bit fields also matched the build from before there were any.
  Both tickets' cases pass.
- 107,000 plants built from a known order, with up to 60 shared commands or packs and 40 stations,
  put through test/replay.py's checks. None was longer than each field once.
- Every Unicode character in a name, but for ASCII white space, `/` and `#`. Each is refused, or
  comes out unchanged in the trace's rows, its "over" notes and the list.
- Slow and non-blocking pipes, a named pipe, a socket, a terminal that hangs up, signals, and a
  file-size limit at the output's last byte. No run that was cut short exited with 0.
- 13 large plants, such as a station with 100,000 windows, 1,000 stations that each take 1,000
  commands in another order, and a very long note among 100,000 rows. The slowest took 4 s, and
  README.md's figures for time and memory held.

### For the owner to decide
The six points above are still open. These are new, with the worst first.

1. **One small station can undo the sharing of all the others.** Declare `g0` to `g118`, each shared
   and of 2 bytes. Add 100 stations with one window each, where station N, from 0, takes the 20
   commands from `gN` on. The message is 238 bytes. Now add a last station with one window, which
   takes `g1` and then `g0`. The message is 4,004 bytes, the same as with no reuse, though 242 would
   do with a copy for that station alone. The summary has 118 "sent N times" lines, and doesn't
   name the station. Unlike point 1 above, no two stations have the same commands. Should the
   others keep their sharing?
2. **"A pack comes where its last field is declared" can be read in two ways.** The program goes by
   whichever field is declared last in the file, and not by the pack's own last field. Declare
   `shared a 4 bits`, `shared b 4 bits`, `shared c 1` and `shared d 1`. Station p has one window,
   and takes `a b c`. Station q has two, and takes `c` and two 1-byte commands of its own. Station r
   has two, and takes `b a c d`. By the pack's own last field, the windows reach the declared order,
   so README.md promises 6 bytes. The program gives 7. The ticket settles this "as the program has
   it", so I don't count it as a bug. Should NOTES.md say which is meant, and how two packs with the
   same place are ordered?
3. **A station can't have a command and a reading with one name,** and neither README.md nor
   NOTES.md says so. `command speed 2` and then `reading speed 2`, as for a set speed and a measured
   one, is refused with "this station already has a field with this name". The list's `kind` would
   tell them apart. Is that the rule?

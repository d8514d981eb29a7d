// These tests run the real main on a simulated machine.
import server/scenarios { CommandResult, run_command, start_command, write_file }

const ore_plant: [u8] = embed "../examples/ore.plant"

const two_stations = """
  station crusher windows 2
    command speed 2 = 01f4
    reading load 1 = 7f
  station belt windows 2
    command run 1 = 01
    reading weight 2 = 0abc
  """

const two_stations_report = """
  Message: 4 bytes (6 with no reuse)

  Window tables
    crusher uses 2 of 2 windows
      maps      offset  size  local
      commands       1     2      0
      readings       3     1      0
    belt uses 2 of 2 windows
      maps      offset  size  local
      commands       0     1      0
      readings       1     2      0

  One pass
    The controller sends
      0: 01 01 f4 00
    At crusher
      takes   crusher/speed  at 1  01f4
      writes  crusher/load   at 3  7f
    At belt
      takes   belt/run     at 0  01
      writes  belt/weight  at 1  0abc  over crusher/speed
    The controller gets back
      0: 01 0a bc 7f
      reads  crusher/load  at 3  7f
      reads  belt/weight   at 1  0abc

  """

fn with_tool(scene: fn()) {
  scenarios.run(main, autostart: false, files: [("in", two_stations)], scene)
}

test "a plant is read from a file or from standard input" with scenarios {
  with_tool(() => {
    expected = CommandResult { stdout: two_stations_report }
    expect run_command("in") == expected
    expect run_command(each("", "-"), input: two_stations) == expected
  })
}

test "a mistake in the plant exits with 1, and a missing file with 2" with scenarios {
  with_tool(() => {
    expect run_command("", input: "\nreading x 1") == CommandResult {
      exit_code: 1,
      stderr: "plant-image: line 2: a field needs a `station` line above it\n",
    }

    expect run_command("x")
      == CommandResult { exit_code: 2, stderr: "plant-image: \"x\": no such file or folder\n" }
  })
}

test "a station with too few windows is named, and no layout is printed" with scenarios {
  with_tool(() => {
    expect run_command("", input: "station a windows 1\ncommand x 1\nreading y 1")
      == CommandResult {
        exit_code: 1,
        stderr: "plant-image: station a needs 2 windows, but supports 1\n",
      }
  })
}

test "the help is printed in place of anything else" with scenarios {
  help = """
    usage: plant-image [options] [FILE]
    Maps a plant's fields into one message. Reads standard input if there's no FILE.
      --addresses  print the controller's address list, as CSV, in place of the report
      -h, --help

    """
  with_tool(() => {
    expect run_command(each("--help", "-h", "in --addresses -h")) == CommandResult { stdout: help }
    expect run_command("--bad")
      == CommandResult { exit_code: 2, stderr: "plant-image: unknown option --bad (see --help)\n" }
  })
}

test "a reader that goes away ends the tool with 141" with scenarios {
  with_tool(() => {
    process = start_command(each("in", "--help"))
    process.close_output()
    expect process.wait_for_exit(1m) == 141
  })
}

fn expect_report(plant: Str, report: Str) {
  with_tool(() => {
    expect run_command("", input: plant) == CommandResult { stdout: report }
  })
}

test "bit fields share a byte, and readings reuse it bit by bit" with scenarios {
  plant = """
    station feeder windows 2
      command run 1 bit = 1
      reading running 1 bit = 1
      command mode 3 bits = 101
      command lamps 4 bits = 1111
    station belt windows 2
      command run 1 bit = 1
      command reverse 1 bit = 0
      reading drift 2 bits = 10
      reading rope 1 bit = 0
    station bin windows 1
      reading high 1 bit = 1
      reading low 1 bit = 0
      reading chute 1 bit = 1
    """
  expect_report(plant, """
    Message: 3 bytes (5 with no reuse)

    Window tables
      feeder uses 2 of 2 windows
        maps      offset  size  local
        commands       1     1      0
        readings       2     1      0
      belt uses 2 of 2 windows
        maps      offset  size  local
        commands       0     1      0
        readings       1     1      0
      bin uses 1 of 1 window
        maps      offset  size  local
        readings       0     1      0

    One pass
      The controller sends
        0: 01 fb 00
      At feeder
        takes   feeder/run      at 1.0  1
        takes   feeder/mode     at 1.1  101
        takes   feeder/lamps    at 1.4  1111
        writes  feeder/running  at 2.0  1
      At belt
        takes   belt/run      at 0.0  1
        takes   belt/reverse  at 0.1  0
        writes  belt/drift    at 1.0  10  over feeder/run, feeder/mode
        writes  belt/rope     at 1.2  0   over feeder/mode
      At bin
        writes  bin/high   at 0.0  1  over belt/run
        writes  bin/low    at 0.1  0  over belt/reverse
        writes  bin/chute  at 0.2  1
      The controller gets back
        0: 05 02 01
        reads  feeder/running  at 2.0  1
        reads  belt/drift      at 1.0  10
        reads  belt/rope       at 1.2  0
        reads  bin/high        at 0.0  1
        reads  bin/low         at 0.1  0
        reads  bin/chute       at 0.2  1

    """)
}

test "a bit field can run on into other bytes, and byte fields start at whole ones" with scenarios {
  plant = """
    station valve windows 2
      command open 1 bit
      command position 12 bits = 101010111100
      command ramp 1 = 7f
      command trim 3 bit = 011
    station scale windows 1
      reading steady 1 bits = 0
      reading count 32 bits = 10000000000000000000000100000011
      reading tare 2 = 0abc
      reading range 2 bits
    """
  expect_report(plant, """
    Message: 8 bytes (12 with no reuse)

    Window tables
      valve uses 1 of 2 windows
        maps      offset  size  local
        commands       0     4      0
      scale uses 1 of 1 window
        maps      offset  size  local
        readings       0     8      0

    One pass
      The controller sends
        0: 79 15 7f 03 00 00 00 00
      At valve
        takes  valve/open      at 0.0  1
        takes  valve/position  at 0.1  101010111100
        takes  valve/ramp      at 2    7f
        takes  valve/trim      at 3.0  011
      At scale
        writes  scale/steady  at 0.0  0                                 over valve/open
        writes  scale/count   at 0.1  10000000000000000000000100000011  over valve/position, valve/ramp, valve/trim
        writes  scale/tare    at 5    0abc
        writes  scale/range   at 7.0  11
      The controller gets back
        0: 06 02 00 00 01 0a bc 03
        reads  scale/steady  at 0.0  0
        reads  scale/count   at 0.1  10000000000000000000000100000011
        reads  scale/tare    at 5    0abc
        reads  scale/range   at 7.0  11

    """)
}

test "a station's own pack has a copy of a shared bit field" with scenarios {
  plant = """
    shared stop 1 bit = 1
    station crusher windows 4
      command stop
      command run 1 bit = 0
      reading load 1 = 2a
    station belt windows 4
      command run 1 bit = 1
      command slow 1 bit = 0
      command stop
      reading load 1 = 11
    station mill windows 4
      command stop
      command run 1 bit = 1
      reading load 1 = 63
    """
  expect_report(plant, """
    Message: 4 bytes (6 with no reuse)
      stop is sent 3 times

    Window tables
      crusher uses 2 of 4 windows
        maps      offset  size  local
        commands       2     1      0
        readings       3     1      0
      belt uses 2 of 4 windows
        maps      offset  size  local
        commands       1     1      0
        readings       2     1      0
      mill uses 2 of 4 windows
        maps      offset  size  local
        commands       0     1      0
        readings       1     1      0

    One pass
      The controller sends
        0: 03 05 01 00
      At crusher
        takes   stop          at 2.0  1
        takes   crusher/run   at 2.1  0
        writes  crusher/load  at 3    2a
      At belt
        takes   belt/run   at 1.0  1
        takes   belt/slow  at 1.1  0
        takes   stop       at 1.2  1
        writes  belt/load  at 2    11  over stop, crusher/run
      At mill
        takes   stop       at 0.0  1
        takes   mill/run   at 0.1  1
        writes  mill/load  at 1    63  over belt/run, belt/slow, stop
      The controller gets back
        0: 03 63 11 2a
        reads  crusher/load  at 3  2a
        reads  belt/load     at 2  11
        reads  mill/load     at 1  63

    """)
}

test "packs of just the same shared commands are sent once" with scenarios {
  plant = """
    shared stop 1 bit = 0
    shared recipe 7 bits = 1000011
    shared horn 1 bit = 1
    station crusher windows 4
      command stop
      command recipe
      command run 1 bit = 1
      reading tripped 1 bit = 0
    station belt windows 4
      command horn
      command speed 2 = 0078
      command stop
      command recipe
      reading tonnage 2 = 0186
    station beacon windows 1
      command horn
    """
  expect_report(plant, """
    Message: 7 bytes (10 with no reuse)

    Window tables
      crusher uses 2 of 4 windows
        maps      offset  size  local
        commands       3     2      0
        readings       6     1      0
      belt uses 2 of 4 windows
        maps      offset  size  local
        commands       0     4      0
        readings       4     2      0
      beacon uses 1 of 1 window
        maps      offset  size  local
        commands       0     1      0

    One pass
      The controller sends
        0: 01 00 78 86 01 00 00
      At crusher
        takes   stop             at 3.0  0
        takes   recipe           at 3.1  1000011
        takes   crusher/run      at 4.0  1
        writes  crusher/tripped  at 6.0  0
      At belt
        takes   horn          at 0.0  1
        takes   belt/speed    at 1    0078
        takes   stop          at 3.0  0
        takes   recipe        at 3.1  1000011
        writes  belt/tonnage  at 4    0186     over crusher/run
      At beacon
        takes  horn  at 0.0  1
      The controller gets back
        0: 01 00 78 86 01 86 00
        reads  crusher/tripped  at 6.0  0
        reads  belt/tonnage     at 4    0186

    """)
}

test "bit fields and byte commands that are sent again are listed together" with scenarios {
  plant = """
    shared stop 1 bit = 1
    shared clock 2 = 1234
    shared reset 1 bit = 0
    station a windows 1
      command clock
      command stop
      command reset
      command speed 1 = 0a
    station b windows 1
      command clock
      command stop
      command reset
      command speed 1 = 0b
    station c windows 1
      command reset
      command stop
    """
  expect_report(plant, """
    Message: 9 bytes (9 with no reuse)
      stop is sent 3 times
      clock is sent 2 times, to save windows
      reset is sent 3 times

    Window tables
      a uses 1 of 1 window
        maps      offset  size  local
        commands       5     4      0
      b uses 1 of 1 window
        maps      offset  size  local
        commands       1     4      0
      c uses 1 of 1 window
        maps      offset  size  local
        commands       0     1      0

    One pass
      The controller sends
        0: 02 12 34 01 0b 12 34 01 0a
      At a
        takes  clock    at 5    1234
        takes  stop     at 7.0  1
        takes  reset    at 7.1  0
        takes  a/speed  at 8    0a
      At b
        takes  clock    at 1    1234
        takes  stop     at 3.0  1
        takes  reset    at 3.1  0
        takes  b/speed  at 4    0b
      At c
        takes  reset  at 0.0  0
        takes  stop   at 0.1  1
      The controller gets back
        0: 02 12 34 01 0b 12 34 01 0a

    """)
}

test "a byte field can be called bit or bits" with scenarios {
  plant = """
    shared stop 1 = 00
    station crusher windows 3
      command speed 2 = 01f4
      command stop
      reading bits 1 = 01
    station belt windows 2
      command stop
      reading bit 2 = 0abc
    """
  expect_report(plant, """
    Message: 4 bytes (7 with no reuse)

    Window tables
      crusher uses 3 of 3 windows
        maps      offset  size  local
        commands       1     2      0
        commands       0     1      2
        readings       3     1      0
      belt uses 2 of 2 windows
        maps      offset  size  local
        commands       0     1      0
        readings       1     2      0

    One pass
      The controller sends
        0: 00 01 f4 00
      At crusher
        takes   crusher/speed  at 1  01f4
        takes   stop           at 0  00
        writes  crusher/bits   at 3  01
      At belt
        takes   stop      at 0  00
        writes  belt/bit  at 1  0abc  over crusher/speed
      The controller gets back
        0: 00 0a bc 01
        reads  crusher/bits  at 3  01
        reads  belt/bit      at 1  0abc

    """)
}

test "a mistake in a bit field is reported with its line, and nothing is printed" with scenarios {
  too_wide = """
    station scale windows 1
      reading steady 1 bit
      reading count 33 bits
    """
  too_few_digits = """
    station valve windows 1
      command open 1 bit = 1
      command mode 3 bits = 001
      command trim 3 bits = 01
    """
  with_tool(() => {
    expect run_command("", input: too_wide) == CommandResult {
      exit_code: 1,
      stderr: "plant-image: line 3: a bit field has from 1 to 32 bits\n",
    }

    expect run_command("", input: too_few_digits) == CommandResult {
      exit_code: 1,
      stderr: "plant-image: line 4: a value needs one binary digit for each bit of the field\n",
    }
  })
}

// The option works with a file, on either side of its name, and with standard input.
fn expect_addresses(plant: Str, list: Str) {
  with_tool(() => {
    write_file("plant", plant)
    expected = CommandResult { stdout: list }
    expect run_command(each("--addresses plant", "plant --addresses")) == expected
    expect run_command(each("--addresses", "- --addresses"), input: plant) == expected
  })
}

test "the address list has the commands and then the readings, by rising address" with scenarios {
  plant = """
    shared stop 1 = 00
    station crusher windows 3
      command speed 2 = 01f4
      command stop
      reading load 1
    station belt windows 2
      command stop
      reading weight 2 = 0abc
    """
  expect_addresses(plant, """
    kind,name,byte,bit,bits
    command,stop,0,0,8
    command,crusher/speed,1,0,16
    reading,belt/weight,1,0,16
    reading,crusher/load,3,0,8

    """)
}

test "the address list has a row for each bit field, and none for a pack" with scenarios {
  plant = """
    station feeder windows 2
      command run 1 bit
      command mode 3 bits = 101
      command rate 12 bits
      command ramp 1
      reading running 1 bit
    station bin windows 1
      reading high 1 bit
      reading level 10 bits
      reading temperature 2
    """
  expect_addresses(plant, """
    kind,name,byte,bit,bits
    command,feeder/run,0,0,1
    command,feeder/mode,0,1,3
    command,feeder/rate,0,4,12
    command,feeder/ramp,2,0,8
    reading,bin/high,0,0,1
    reading,bin/level,0,1,10
    reading,bin/temperature,2,0,16
    reading,feeder/running,4,0,1

    """)
}

test "a shared pack's fields are listed once, by their own names" with scenarios {
  plant = """
    shared stop 1 bit = 0
    shared reset 1 bit
    station pump windows 4
      command stop
      command reset
      command speed 2
      reading flow 2
    station valve windows 4
      command stop
      command reset
      reading open 1 bit
      reading shut 1 bit
    """
  expect_addresses(plant, """
    kind,name,byte,bit,bits
    command,stop,0,0,1
    command,reset,0,1,1
    command,pump/speed,1,0,16
    reading,valve/open,2,0,1
    reading,valve/shut,2,1,1
    reading,pump/flow,3,0,16

    """)
}

test "a listed name is quoted if it has a comma or a double quote" with scenarios {
  plant = """
    station mill,east windows 2
      command feed 1
      reading 6"pipe 2
    station Ölpumpe windows 1
      reading a;b 1 bit
    """
  expect_addresses(plant, """
    kind,name,byte,bit,bits
    command,"mill,east/feed",0,0,8
    reading,Ölpumpe/a;b,0,0,1
    reading,"mill,east/6""pipe",1,0,16

    """)
}

test "the address list's numbers have no separators" with scenarios {
  plant = """
    station scanner windows 2
      command recipe 1500
      command start 1 bit
      reading profile 2000
    station idle windows 0
    """
  expect_addresses(plant, """
    kind,name,byte,bit,bits
    command,scanner/recipe,0,0,12000
    command,scanner/start,1500,0,1
    reading,scanner/profile,1501,0,16000

    """)
}

test "a plant with no fields gets just the list's heading" with scenarios {
  expect_addresses("# Nothing is wired yet.\n", "kind,name,byte,bit,bits\n")
}

test "a plant that's refused gets no heading, and the same message and exit code" with scenarios {
  mistaken = "station belt windows 2\n  command speed 2\n  reading weight 0\n"
  short_of_windows = "station belt windows 1\n  command speed 2\n  reading weight 2\n"
  with_tool(() => {
    expect run_command("--addresses", input: mistaken) == CommandResult {
      exit_code: 1,
      stderr: "plant-image: line 3: a size is a number of bytes from 1 to 4294967295\n",
    }

    expect run_command("--addresses", input: short_of_windows) == CommandResult {
      exit_code: 1,
      stderr: "plant-image: station belt needs 2 windows, but supports 1\n",
    }

    expect run_command("--addresses x")
      == CommandResult { exit_code: 2, stderr: "plant-image: \"x\": no such file or folder\n" }
  })
}

test "hidden text is explained, and nothing is printed" with scenarios {
  swallowed = "station a windows 2\ncommand x 1 # speed\u{2028}command y 1\nreading r 1\n"
  look_alike = "station a windows 1\ncommand x 1\ncommand x\u{a0} 1\n"
  with_tool(() => {
    options = each("", "--addresses")
    expect run_command(options, input: swallowed) == CommandResult {
      exit_code: 1,
      stderr: "plant-image: line 2: a comment can't contain U+2028, U+2029, U+0085, a form feed or "
        + "a vertical tab, which may look like a line break, so end the line with LF\n",
    }

    expect run_command(options, input: look_alike) == CommandResult {
      exit_code: 1,
      stderr: "plant-image: line 3: a name can't contain white space or an invisible character, "
        + "but this one has U+00A0, so retype it\n",
    }
  })
}

test "names in any script are listed, and a comment may have invisible characters" with scenarios {
  plant = """
    \u{feff}# Åsen\u{a0}mill\u{200b}
    station Åsen windows 2
    command värme 2 # 20\u{a0}kW
    reading 温度 1
    """
  expect_addresses(plant, """
    kind,name,byte,bit,bits
    command,Åsen/värme,0,0,16
    reading,Åsen/温度,2,0,8

    """)
}

test "stations with the same list share one copy of it" with scenarios {
  plant = """
    shared stop 1 = 00
    shared clock 4 = 12345678
    shared speed 2 = 01f4
    shared rate 2 = 0064
    station a windows 1
      command stop
      command clock
      command speed
    station b windows 1
      command stop
      command clock
      command rate
    station c windows 1
      command stop
      command clock
      command speed
    station d windows 2
      command stop
      command clock
      command rate
      reading log 7 = a1a2a3a4a5a6a7
    """
  expect_report(plant, """
    Message: 14 bytes (35 with no reuse)
      stop is sent 2 times, to save windows
      clock is sent 2 times, to save windows

    Window tables
      a uses 1 of 1 window
        maps      offset  size  local
        commands       7     7      0
      b uses 1 of 1 window
        maps      offset  size  local
        commands       0     7      0
      c uses 1 of 1 window
        maps      offset  size  local
        commands       7     7      0
      d uses 2 of 2 windows
        maps      offset  size  local
        commands       0     7      0
        readings       7     7      0

    One pass
      The controller sends
         0: 00 12 34 56 78 00 64 00 12 34 56 78 01 f4
      At a
        takes  stop   at 7   00
        takes  clock  at 8   12345678
        takes  speed  at 12  01f4
      At b
        takes  stop   at 0  00
        takes  clock  at 1  12345678
        takes  rate   at 5  0064
      At c
        takes  stop   at 7   00
        takes  clock  at 8   12345678
        takes  speed  at 12  01f4
      At d
        takes   stop   at 0  00
        takes   clock  at 1  12345678
        takes   rate   at 5  0064
        writes  d/log  at 7  a1a2a3a4a5a6a7  over stop, clock, speed
      The controller gets back
         0: 00 12 34 56 78 00 64 a1 a2 a3 a4 a5 a6 a7
        reads  d/log  at 7  a1a2a3a4a5a6a7

    """)
  expect_addresses(plant, """
    kind,name,byte,bit,bits
    command,stop,0,0,8
    command,clock,1,0,32
    command,rate,5,0,16
    command,stop,7,0,8
    command,clock,8,0,32
    command,speed,12,0,16
    reading,d/log,7,0,56

    """)
}

test "a station that can't reach the declared order gets a copy for itself" with scenarios {
  plant = """
    shared g0 2 = 1011
    shared g1 2 = 2021
    shared g2 2 = 3031
    shared g3 2 = 4041
    shared g4 2 = 5051
    station odd windows 1
      command g3
      command g1
    station a windows 2
      command g0
      command g1
      command g2
      reading level 4 = c1c2c3c4
    station b windows 1
      command g1
      command g2
      command g3
    station c windows 1
      command g2
      command g3
      command g4
    """
  expect_report(plant, """
    Message: 14 bytes (26 with no reuse)
      g1 is sent 2 times, to save windows
      g3 is sent 2 times, to save windows

    Window tables
      odd uses 1 of 1 window
        maps      offset  size  local
        commands      10     4      0
      a uses 2 of 2 windows
        maps      offset  size  local
        commands       0     6      0
        readings      10     4      0
      b uses 1 of 1 window
        maps      offset  size  local
        commands       2     6      0
      c uses 1 of 1 window
        maps      offset  size  local
        commands       4     6      0

    One pass
      The controller sends
         0: 10 11 20 21 30 31 40 41 50 51 40 41 20 21
      At odd
        takes  g3  at 10  4041
        takes  g1  at 12  2021
      At a
        takes   g0       at 0   1011
        takes   g1       at 2   2021
        takes   g2       at 4   3031
        writes  a/level  at 10  c1c2c3c4  over g3, g1
      At b
        takes  g1  at 2  2021
        takes  g2  at 4  3031
        takes  g3  at 6  4041
      At c
        takes  g2  at 4  3031
        takes  g3  at 6  4041
        takes  g4  at 8  5051
      The controller gets back
         0: 10 11 20 21 30 31 40 41 50 51 c1 c2 c3 c4
        reads  a/level  at 10  c1c2c3c4

    """)
}

test "the example plant is read from its file" with scenarios {
  report = """
    Message: 11 bytes (21 with no reuse)

    Window tables
      crusher uses 3 of 3 windows
        maps      offset  size  local
        commands       2     1      0
        commands       5     4      1
        readings       9     2      0
      belt uses 2 of 2 windows
        maps      offset  size  local
        commands       2     3      0
        readings       5     4      0
      mill uses 2 of 3 windows
        maps      offset  size  local
        commands       0     3      0
        readings       3     2      0
      sump uses 1 of 1 window
        maps      offset  size  local
        readings       1     2      0

    One pass
      The controller sends
         0: 01 2c 00 00 78 01 f4 00 96 00 00
      At crusher
        takes   stop             at 2  00
        takes   crusher/speed    at 5  01f4
        takes   crusher/gap      at 7  0096
        writes  crusher/current  at 9  0a3c
      At belt
        takes   stop          at 2  00
        takes   belt/speed    at 3  0078
        writes  belt/tonnage  at 5  000186a0  over crusher/speed, crusher/gap
      At mill
        takes   mill/water  at 0  012c
        takes   stop        at 2  00
        writes  mill/power  at 3  1388  over belt/speed
      At sump
        writes  sump/level  at 1  02ee  over mill/water, stop
      The controller gets back
         0: 01 02 ee 13 88 00 01 86 a0 0a 3c
        reads  crusher/current  at 9  0a3c
        reads  belt/tonnage     at 5  000186a0
        reads  mill/power       at 3  1388
        reads  sump/level       at 1  02ee

    """
  with_tool(() => {
    write_file("ore.plant", ore_plant)
    expect run_command("ore.plant") == CommandResult { stdout: report }
  })
}

test "commands are reordered for a logger, in a file with CR LF and a form feed" with scenarios {
  plant = """
    shared feed 1 = 11
    shared water 2 = 2122
    shared air 1 = 31
    station logger windows 1
    command air
    command feed
    command water
    station feeder windows 1
    command feed
    station\u{c}pump windows 1
    command water
    station blower windows 1
    command air

    """
  report = """
    Message: 4 bytes (8 with no reuse)

    Window tables
      logger uses 1 of 1 window
        maps      offset  size  local
        commands       0     4      0
      feeder uses 1 of 1 window
        maps      offset  size  local
        commands       1     1      0
      pump uses 1 of 1 window
        maps      offset  size  local
        commands       2     2      0
      blower uses 1 of 1 window
        maps      offset  size  local
        commands       0     1      0

    One pass
      The controller sends
        0: 31 11 21 22
      At logger
        takes  air    at 0  31
        takes  feed   at 1  11
        takes  water  at 2  2122
      At feeder
        takes  feed  at 1  11
      At pump
        takes  water  at 2  2122
      At blower
        takes  air  at 0  31
      The controller gets back
        0: 31 11 21 22

    """
  with_tool(() => {
    expect run_command("-", input: plant.replace("\n", "\r\n")) == CommandResult { stdout: report }
  })
}

test "long values are cut short, and a station with no fields is still shown" with scenarios {
  plant = """
    station mixer windows 1
    command recipe 21
    station coupler windows 0
    station scanner windows 1
    reading profile 17
    """
  expect_report(plant, """
    Message: 21 bytes (38 with no reuse)

    Window tables
      mixer uses 1 of 1 window
        maps      offset  size  local
        commands       0    21      0
      coupler uses 0 of 0 windows
      scanner uses 1 of 1 window
        maps      offset  size  local
        readings       4    17      0

    One pass
      The controller sends
         0: 01 02 03 04 05 06 07 08 09 0a 0b 0c 0d 0e 0f 10 11 12 13 14
        20: 15
      At mixer
        takes  mixer/recipe  at 0  0102030405060708090a0b0c0d0e0f10...
      At coupler
      At scanner
        writes  scanner/profile  at 4  161718191a1b1c1d1e1f202122232425...  over mixer/recipe
      The controller gets back
         0: 01 02 03 04 16 17 18 19 1a 1b 1c 1d 1e 1f 20 21 22 23 24 25
        20: 26
        reads  scanner/profile  at 4  161718191a1b1c1d1e1f202122232425...

    """)
}

test "each copy of a list has its own rows in the address list" with scenarios {
  plant = """
    shared p 1
    shared q 1
    shared r 1
    station a windows 1
    command p
    command q
    command r
    station b windows 1
    command p
    command r
    """
  expect_addresses(plant, """
    kind,name,byte,bit,bits
    command,p,0,0,8
    command,r,1,0,8
    command,p,2,0,8
    command,q,3,0,8
    command,r,4,0,8

    """)
}

test "an empty plant gets a report with just its headings" with scenarios {
  expect_report(
    "",
    """
      Message: 0 bytes (0 with no reuse)

      Window tables

      One pass
        The controller sends
        The controller gets back

      """,
  )
}

test "a mistake in a name, or a missing file, is named in the error" with scenarios {
  comment_in_name =
    "shared valve 1\nstation a windows 1\ncommand valve\nstation b windows 1\ncommand valve#2 4\n"
  four_mistakes = "station a windows 1\ncommand a/x\u{a0} 0 # speed\u{2028}\n"
  (arguments, input, exit_code, error) = each(
    ("", comment_in_name, 1, "line 5"),
    ("", four_mistakes, 1, "U+00A0"),
    ("--addresses missing.plant", "", 2, "missing.plant"),
  )

  with_tool(() => {
    run = run_command(arguments, input: input)
    expect run.exit_code == exit_code and run.stdout == "" and run.stderr.contains(error)
  })
}

// These tests run the real main on a simulated machine.
import server/scenarios { CommandResult, run_command, start_command }

const two_stations = """
  station crusher windows 2
    command speed 2 = 01f4
    reading load 1 = 7f
  station belt windows 2
    command run 1 = 01
    reading weight 2 = 0abc
  """

const two_stations_report = """
  Message: 4 bytes (6 with no reuse)

  Window tables
    crusher uses 2 of 2 windows
      maps      offset  size  local
      commands       1     2      0
      readings       3     1      0
    belt uses 2 of 2 windows
      maps      offset  size  local
      commands       0     1      0
      readings       1     2      0

  One pass
    The controller sends
      0: 01 01 f4 00
    At crusher
      takes   crusher/speed  at 1  01f4
      writes  crusher/load   at 3  7f
    At belt
      takes   belt/run     at 0  01
      writes  belt/weight  at 1  0abc  over crusher/speed
    The controller gets back
      0: 01 0a bc 7f
      reads  crusher/load  at 3  7f
      reads  belt/weight   at 1  0abc

  """

fn with_tool(scene: fn()) {
  scenarios.run(main, autostart: false, files: [("in", two_stations)], scene)
}

test "a plant is read from a file or from standard input" with scenarios {
  with_tool(() => {
    expected = CommandResult { stdout: two_stations_report }
    expect run_command("in") == expected
    expect run_command(each("", "-"), input: two_stations) == expected
  })
}

test "a mistake in the plant exits with 1, and a missing file with 2" with scenarios {
  with_tool(() => {
    expect run_command("", input: "\nreading x 1") == CommandResult {
      exit_code: 1,
      stderr: "plant-image: line 2: a field needs a `station` line above it\n",
    }

    expect run_command("x")
      == CommandResult { exit_code: 2, stderr: "plant-image: \"x\": no such file or folder\n" }
  })
}

test "a station with too few windows is named, and no layout is printed" with scenarios {
  with_tool(() => {
    expect run_command("", input: "station a windows 1\ncommand x 1\nreading y 1")
      == CommandResult {
        exit_code: 1,
        stderr: "plant-image: station a needs 2 windows, but supports 1\n",
      }
  })
}

test "a reader that goes away ends the tool with 141" with scenarios {
  with_tool(() => {
    process = start_command("in")
    process.close_output()
    expect process.wait_for_exit(1m) == 141
  })
}

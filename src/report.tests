import ./layout { plan }
import ./parse { parse }

fn plant_with_windows(count: Int) -> Plant {
  parse("""
    shared stop 1
    station a windows {count}
      command speed 2
      command stop
    station b windows 1
      command gap 1
      command stop
    station coupler windows 0
    """)
}

test "the summary names a command that's sent more than once" {
  tight = plant_with_windows(1)
  expect summary(tight, plan(tight))
    == "Message: 5 bytes (5 with no reuse)\n  stop is sent 2 times, to save windows\n"

  roomy = plant_with_windows(2)
  expect summary(roomy, plan(roomy)) == "Message: 4 bytes (5 with no reuse)\n"
}

test "a station's command windows follow each other in its memory" {
  plant = plant_with_windows(3)
  expect window_tables(plant, plan(plant)) == """

    Window tables
      a uses 2 of 3 windows
        maps      offset  size  local
        commands       2     2      0
        commands       1     1      2
      b uses 1 of 1 window
        maps      offset  size  local
        commands       0     2      0
      coupler uses 0 of 0 windows

    """
}

test "a bit field that's sent again gets a line with no reason, in the order declared" {
  plant = parse("""
    shared horn 1 bit
    shared clock 1
    shared stop 1 bit
    shared once 1 bit
    station a windows 1
      command stop
      command horn
      command clock
      command x 1
    station b windows 1
      command stop
      command horn
      command clock
      command y 1 bit
    station c windows 1
      command once
      command stop
    """)
  expect summary(plant, plan(plant)) == """
    Message: 7 bytes (7 with no reuse)
      horn is sent 2 times
      clock is sent 2 times, to save windows
      stop is sent 3 times

    """
}

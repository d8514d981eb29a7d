import ./plant { Field }

// Each command is a letter, and has one byte, except that w has five.
fn letters() -> Plant {
  commands = List.filled_by(128, id => {
    Field.of_bytes("", List.filled(if id == 'w' { 5 } else { 1 }, u8(id)))
  })

  Plant.of(commands, []) else panic("a plant with no stations can't be too large")
}

// Adds the stations, which are listed last first, and returns the letters in the stack.
fn stacked(stations: [(Str, Int)]) -> Text {
  plant = letters()
  var stack = CommandStack.new()
  for (commands, max_windows) in stations {
    wanted = commands.bytes.map(letter => CommandId(letter))
    expect stack.add_station(plant, wanted, max_windows).size <= max_windows
  }

  stack.ids.map(id => u8(id)).utf8_lossy()
}

test "a shared command is sent once if there's a window for it, and again if there isn't" {
  expect stacked([("sa", 1), ("sb", 2)]) == "sab"
  expect stacked([("sa", 1), ("sb", 1)]) == "sasb"
}

test "sharing from the middle of a list takes three windows" {
  expect stacked([("sa", 1), ("bsc", 3)]) == "sabc"
  expect stacked([("sa", 1), ("bsc", 2)]) == "sabsc"
}

test "neighbors share one window, but only in the same order" {
  expect stacked([("sta", 1), ("st", 1)]) == "sta"
  expect stacked([("sta", 1), ("ts", 1)]) == "stats"
  expect stacked([("sta", 1), ("ts", 2)]) == "sta"
}

test "a pair is found behind a later copy of its first command" {
  expect stacked([("st", 1), ("sa", 1), ("st", 1)]) == "stsa"
}

test "the largest run gets the spare window" {
  expect stacked([("swa", 1), ("wbs", 2)]) == "swabs"
  expect stacked([("wsa", 1), ("sbw", 2)]) == "wsasb"
}

test "a command on top of the stack is shared without a window of its own" {
  expect stacked([("as", 1), ("sb", 1)]) == "asb"
  expect stacked([("tas", 1), ("sbt", 2)]) == "tasb"
}

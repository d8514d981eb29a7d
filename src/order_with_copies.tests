import ./plant { Field }

// Each command is a letter of one byte, and each station is its commands and its number of windows.
// Returns the letters that are sent, and then the offsets that each station's windows cover.
fn placed(order: Str, stations: [(Str, Size)]) -> Text {
  commands = List.filled_by(128, id => Field.of_bytes("{id}", [u8(id)]))
  listed = stations.map(((wanted, max_windows)) => {
    Station { name: "", max_windows, commands: ids_of(wanted) }
  })

  plant = Plant.of(commands, listed) else panic("it's small")
  var sent = OrderWithCopies.of(plant, ids_of(order)) else panic("it's small")
  var tables = ""
  for at in 0..stations.size {
    windows = sent.add_station(plant, at) else panic("it's small")
    tables.add(" | " + windows.map(window => "{window.offset}..{window.end()}").join(" "))
  }

  sent.ids.map(id => u8(id)).utf8_lossy() + tables
}

fn ids_of(letters: Str) -> List<CommandId> { letters.bytes.map(letter => CommandId(letter)) }

test "neighbors in the order share a window, and other commands get their own" {
  expect placed("abcd", [("bcd", 1), ("abd", 2), ("ba", 2)])
    == "abcd | 1..4 | 0..2 3..4 | 1..2 0..1"
}

test "a list is copied if it takes too many windows, or has a command that the order lacks" {
  expect placed("abc", [("ac", 1), ("ax", 2)]) == "abcacax | 3..5 | 5..7"
}

test "stations with the same list read one copy, and no other station looks in it" {
  expect placed("ab", [("xy", 1), ("bx", 1), ("xy", 1)]) == "abxybx | 2..4 | 4..6 | 2..4"
}

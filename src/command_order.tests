import ./parse { parse }
import ./samples { StationShape, name_of, sample_plant }

// Each station is its number of windows and a letter for each shared command that it takes.
fn order_for(stations: [(Int, Str)]) -> Text {
  var text = "", letters = Set<Char>()
  for at, (windows, commands) in stations {
    text.add("station s{at} windows {windows}\n")
    for letter in commands.chars {
      text.add("command {letter}\n")
      _ = letters.add(letter)
    }
  }

  plant = parse(letters.map(letter => "shared {letter} 1\n").join("") + text)
  joined_order(plant).map(id => name_of(plant.commands[id])).join("")
}

test "lists that overlap are joined, but never into a ring" {
  expect order_for([(1, "cd"), (1, "ab"), (1, "bc")]) == "abcd"
  expect order_for([(1, "ab"), (1, "bc"), (1, "ca")]) == "abc"
}

test "the station with fewer windows chooses first" {
  expect order_for([(2, "abc"), (1, "ad")]) == "adbc"
}

test "a station makes no more joins than it needs" {
  expect order_for([(2, "abc"), (2, "bdc")]) == "cabd"
}

test "the order has every command once" (stations: List<StationShape>) {
  plant = sample_plant(stations)
  expect joined_order(plant).sorted() == List.filled_by(plant.commands.size, id => CommandId(id))
}

test "the declared order has packs in place of their members" {
  plant = parse("""
    shared p 1 bit
    shared q 1 bit
    shared r 1
    station a windows 1
      command r
      command q
      command p
      command x 1
    station b windows 1
      command y 1 bit
      command p
      command z 1
    """)
  expect declared_order(plant).map(id => plant.members(id)) == [[1, 0], [2], [3], [4, 0], [5]]
}

test "of packs with the same latest field, that field alone comes first, and then the first taken" {
  plant = parse("""
    shared p 1 bit
    shared q 1 bit
    shared r 1 bit
    station a windows 1
      command r
      command q
    station b windows 1
      command p
      command r
    station c windows 1
      command r
    station d windows 1
      command q
    """)
  expect declared_order(plant).map(id => plant.members(id)) == [[1], [2], [2, 1], [0, 2]]
}

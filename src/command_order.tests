import ./parse { parse }
import ./samples { StationShape, sample_plant }

// Each station is its number of windows and a letter for each shared command that it takes.
fn order_for(stations: [(Int, Str)]) -> Text {
  var text = "", letters = Set<Char>()
  for at, (windows, commands) in stations {
    text.add("station s{at} windows {windows}\n")
    for letter in commands.chars {
      text.add("command {letter}\n")
      _ = letters.add(letter)
    }
  }

  plant = parse(letters.map(letter => "shared {letter} 1\n").join("") + text)
  joined_order(plant).map(id => plant.commands[id].name).join("")
}

test "lists that overlap are joined, but never into a ring" {
  expect order_for([(1, "cd"), (1, "ab"), (1, "bc")]) == "abcd"
  expect order_for([(1, "ab"), (1, "bc"), (1, "ca")]) == "abc"
}

test "the station with fewer windows chooses first" {
  expect order_for([(2, "abc"), (1, "ad")]) == "adbc"
}

test "a station makes no more joins than it needs" {
  expect order_for([(2, "abc"), (2, "bdc")]) == "cabd"
}

test "the order has every command once" (stations: List<StationShape>) {
  plant = sample_plant(stations)
  expect joined_order(plant).sorted() == List.filled_by(plant.commands.size, id => CommandId(id))
}

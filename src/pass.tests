import ./layout { WindowTable, plan }
import ./parse { parse }
import ./samples { StationShape, sample_plant }

const two_stations = """
  station a windows 2
    command x 2 = a1a2
    reading y 1 = a3
  station b windows 2
    command x 1 = b1
    reading y 2 = b2b3
  """

data WholePass { sent: List<u8>, received: List<List<u8>>, returned: List<u8> }

fn simulate_pass(plant: Plant, layout: Layout) -> WholePass {
  var pass = Pass.start(plant, layout)
  sent = copy pass.message
  received = plant.stations.map(_ => pass.visit_next(plant, layout))
  WholePass { sent, received, returned: pass.message }
}

test "a pass, worked by hand" {
  plant = parse(two_stations)
  expect simulate_pass(plant, plan(plant)) == WholePass {
    sent: [0xb1, 0xa1, 0xa2, 0],
    received: [[0xa1, 0xa2], [0xb1]],
    returned: [0xb1, 0xb2, 0xb3, 0xa3],
  }
}

// The program can never pass such a layout. This shows that the simulation would expose one.
test "a layout that overwrites a command too early shows in the pass" {
  plant = parse(two_stations)
  var layout = plan(plant)
  layout.tables[0].readings = Window { offset: 0, size: 1 }
  expect simulate_pass(plant, layout).received[1] == [0xa3]
}

test "every command is delivered, and every reading returns" (stations: List<StationShape>) {
  plant = sample_plant(stations)
  layout = plan(plant)
  pass = simulate_pass(plant, layout)
  for at, station in plant.stations {
    expect pass.received[at] == station.commands.flat_map(id => plant.commands[id].value)

    window = layout.tables[at].readings else Window { offset: 0, size: 0 }
    expect pass.returned[window.offset..window.end()]
      == station.readings.flat_map(reading => reading.value)
  }
}

import tasks
import ./layout { plan }
import ./parse { parse }

fn pass_trace(plant: Plant, layout: Layout) -> Text {
  var output = List<u8>()
  write_trace(plant, layout, piece => output.extend(piece))
  output.utf8_lossy()
}

fn trace_of(text: Str) -> Text {
  plant = parse(text)
  pass_trace(plant, plan(plant))
}

test "a reading names each command that it overwrites, even in part, and no other" {
  text = trace_of("""
    station a windows 1
      command w 1
      command x 2
      command y 1
      command z 1
    station b windows 1
      reading first 2
      reading second 2
      reading third 1
    """)
  expect text.contains("""
      At b
        writes  b/first   at 0  0607  over a/w, a/x
        writes  b/second  at 2  0809  over a/x, a/y
        writes  b/third   at 4  0a    over a/z

    """)
}

test "a long value is cut short in its row, and whole in the dump" {
  expect trace_of("station a windows 1\nreading x 21").ends_with("""
      The controller gets back
         0: 01 02 03 04 05 06 07 08 09 0a 0b 0c 0d 0e 0f 10 11 12 13 14
        20: 15
        reads  a/x  at 0  0102030405060708090a0b0c0d0e0f10...

    """)
}

test "the trace shows what the pass delivered, and not what was meant" {
  plant = parse("""
    station a windows 1
      reading y 1 = ee
    station b windows 2
      command x 1 = 01
      reading y 1 = ff
    """)
  var damaged = plan(plant)
  for edit table in damaged.tables { table.readings = Window { offset: 0, size: 1 } }
  text = pass_trace(plant, damaged)
  expect text.contains("takes   b/x  at 0  ee\n") and text.contains("reads  a/y  at 0  ff\n")
}

test "a large command that many stations take isn't held in memory once for each" {
  stations = List.filled_by(2000, at => "station s{at} windows 1\ncommand recipe\n")
  plant = "shared recipe 50000\n" + stations.join("")
  text = tasks.isolated(limits: tasks.Limits { memory: 16 << 20 }, () => trace_of(plant))
  expect text.count("takes  recipe  at 0  ") == 2000
}

test "memory follows the fields that are declared, however many stations take them" {
  (station_count, shared_size, own_size) =
    each((1, 100_000, 50_000), (40, 100_000, 0), (400, 20_000, 100))
  own = if own_size == 0 { "" } else { "{each("command", "reading")} own {own_size}\n" }
  stations = List.filled_by(station_count, at => "station s{at} windows 3\ncommand all\n{own}")
  text = "shared all {shared_size}\n" + stations.join("")

  declared_size = shared_size + station_count * own_size
  limits = tasks.Limits { memory: 8 * declared_size + (1 << 20) }
  stations_traced = tasks.isolated(limits: limits, () => {
    plant = parse(text)
    var count = 0
    write_trace(plant, plan(plant), piece => { count += Int(piece.starts_with("  At ")) })
    count
  })

  expect stations_traced == station_count
}

test "a bit field's rows have its lowest bit's address, and all its digits" {
  text = trace_of("""
    station a windows 2
      command x 1 = 7f
      command mode 3 bits = 110
      reading count 32 bits = 10000000000000000000000100000011
    """)
  expect text.ends_with("""
      At a
        takes   a/x      at 0    7f
        takes   a/mode   at 1.0  110
        writes  a/count  at 2.0  10000000000000000000000100000011
      The controller gets back
        0: 7f 06 03 01 00 80
        reads  a/count  at 2.0  10000000000000000000000100000011

    """)
}

test "a bit field's rows show what the pass delivered too" {
  plant = parse("""
    station a windows 1
      reading y 3 bits = 001
    station b windows 2
      command x 3 bits = 010
      reading y 3 bits = 100
    """)
  var damaged = plan(plant)
  for edit table in damaged.tables { table.readings = Window { offset: 0, size: 1 } }
  text = pass_trace(plant, damaged)
  expect text.contains("takes   b/x  at 0.0  001\n") and text.contains("reads  a/y  at 0.0  100\n")
}

test "a reading names the commands whose bits it replaces, and spare bits count on neither side" {
  text = trace_of("""
    station a windows 1
      command w 2 bits
      command x 3 bits
      command y 1
      command z 1 bit
      command hidden 7 bits
    station b windows 1
      reading first 3 bits
      reading second 2 bits
      reading third 3 bits
      reading fourth 9 bits
    """)
  expect text.contains("""
      At b
        writes  b/first   at 0.0  111        over a/w, a/x
        writes  b/second  at 0.3  11         over a/x
        writes  b/third   at 0.5  111
        writes  b/fourth  at 1.0  111111111  over a/y, a/z
      The controller gets back
        0: ff ff 01

    """)
}

test "a byte reading names each copy of a bit field that it replaces" {
  text = trace_of("""
    shared stop 1 bit
    station a windows 1
      command stop
      command run 1 bit
    station b windows 1
      command stop
    station c windows 1
      reading level 2
    """)
  expect text.contains("writes  c/level  at 0  0102  over stop, stop, a/run\n")
}

import ./layout { plan }
import ./parse { parse }

fn list_of(text: Str) -> Text {
  plant = parse(text)
  address_list(plant, plan(plant))
}

test "a command that's sent again has a row for each copy" {
  text = list_of("""
    shared stop 1 bit
    shared clock 2
    shared reset 1 bit
    station a windows 1
      command clock
      command stop
      command reset
      command speed 1
    station b windows 1
      command clock
      command stop
      command reset
      command speed 1
    station c windows 1
      command reset
      command stop
    """)
  expect text == """
    kind,name,byte,bit,bits
    command,reset,0,0,1
    command,stop,0,1,1
    command,clock,1,0,16
    command,stop,3,0,1
    command,reset,3,1,1
    command,b/speed,4,0,8
    command,clock,5,0,16
    command,stop,7,0,1
    command,reset,7,1,1
    command,a/speed,8,0,8

    """
}

test "a bit field may start in any byte of its pack, and spare bits get no row" {
  text = list_of("""
    station a windows 1
      reading last 3 bits
    station idle windows 0
    station b windows 1
      reading first 1
      reading steady 1 bit
      reading count 32 bits
      reading range 9 bits
      reading low 1 bit
    """)
  expect text == """
    kind,name,byte,bit,bits
    reading,b/first,0,0,8
    reading,b/steady,1,0,1
    reading,b/count,1,1,32
    reading,b/range,5,1,9
    reading,b/low,6,2,1
    reading,a/last,7,0,3

    """
}

test "a name is quoted for a comma or a double quote" {
  (name, cell) = each((",", `","`), (`"`, `""""`), (`"a"`, `"""a"""`), (`a"",b`, `"a"""",b"`))
  expect list_of("shared {name} 1\nstation a windows 1\ncommand {name}")
    == "kind,name,byte,bit,bits\ncommand,{cell},0,0,8\n"
}

test "no other name is quoted or changed" {
  name = each("=1+1", "-x", "a;b", "it's", `\.`, "007", "\u{200d}a", "a\u{301}b", "“a”")
  expect list_of("shared {name} 1\nstation a windows 1\ncommand {name}")
    == "kind,name,byte,bit,bits\ncommand,{name},0,0,8\n"
}

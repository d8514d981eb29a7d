import ./plant { BitField }

test "a byte field has one span, of all its bits" {
  field = Field.of_bytes("speed", [1, 0xf4])
  expect spans_of(field, 24) == [Span { name: "speed", start: 24, end: 40 }]
}

test "a pack's spans follow one another, and leave out its spare bits" {
  pack = Field.of_bits([
    BitField { name: "run", bits: [true] },
    BitField { name: "count", bits: List.filled(9, false) },
  ])

  expect spans_of(pack, 8)
    == [Span { name: "run", start: 8, end: 9 }, Span { name: "count", start: 9, end: 18 }]
}

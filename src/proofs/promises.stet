part of promises

proof fn bytes_have_pack(bytes: [u8], offset: Int, pack: Field) {
  require pack.is_pack(), 0 <= offset, offset + pack.value.size <= bytes.size
  require bytes[offset..offset + pack.value.size] == pack.value
  claim has_pack_at(bytes, offset, pack)

  // Each bit at the offset is the same bit of the pack's own bytes.
  prove every at in 0..8 * pack.value.size {
    is_set(bytes, 8 * offset + at) == is_set(pack.value, at)
  }

  // And those have each field's bits in place.
  prove every i, field in bit_fields_in(pack) {
    every k, bit in field.bits {
      is_set(bytes, 8 * offset + all_bits(bit_fields_in(pack)[..i]).size + k) == bit
    }
  } by {
    bits_in_pack(pack, i)
  }
}

proof fn lines_stay(plant: Plant, sent: [CommandId], count: Int, more: Int) {
  require all_exist(sent, plant.commands.size), 0 <= count <= more <= sent.size
  claim command_lines(plant, sent, count).is_prefix_of(command_lines(plant, sent, more))

  if count < more { lines_stay(plant, sent, count, more - 1) }
}

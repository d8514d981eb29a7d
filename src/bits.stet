// Bits in bytes. Bit 0 is the first byte's lowest, and bit 8 is the next byte's.
import ./rules { holds_bits, is_set }

// No list has more items than a Size can count, so an Int can count the bits in a list of bytes.
pub const max_list_size = 1 << 56

// A bit field's value, with its lowest bit first.
pub type Bits = List<Bool> where 1 <= it.size <= 32

pub fn bit_at(bytes: [u8], at: Int) -> Bool {
  proved require 0 <= at < 8 * bytes.size
  claim result == is_set(bytes, at)

  ((bytes[at / 8] >> (at % 8)) & 1) == 1
}

// Any spare bits in the last byte are zeros.
pub fn to_bytes(bits: [Bool]) -> List<u8> {
  claim holds_bits(result, bits)

  var bytes = List.filled(bits.size.ceil_div(8), u8(0))
  for at, bit in bits {
    if bit { bytes[at / 8] |= 1 << (at % 8) }
  }

  bytes
}

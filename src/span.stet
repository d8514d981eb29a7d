// Finds where each declared field lies in a byte field or a pack, for the trace and the address
// list.
import ./bits { max_list_size }
import ./plant { Field }
import ./rules { all_bits }

// A byte field or a bit field, and where it starts and ends, counted in bits.
pub data Span { name: Str, start: Int, end: Int }

// Whether these are the one span of a byte field at this bit, or a span for each field of a pack.
pub spec fn are_spans_of(spans: [Span], field: Field, first_bit: Int) -> Bool {
  match field.kind {
    :byte_field(name) =>
      spans.size == 1 and is_span(spans[0], name, first_bit, 8 * field.value.size)
    :pack(bit_fields) => spans.size == bit_fields.size and every i, bit_field in bit_fields {
      is_span(
        spans[i],
        bit_field.name,
        first_bit + all_bits(bit_fields[..i]).size,
        bit_field.bits.size,
      )
    }
  }
}

spec fn is_span(span: Span, name: [u8], start: Int, bit_count: Int) -> Bool {
  span.name == name and span.start == start and span.end == start + bit_count
}

// The spans follow one another from `first_bit`. A pack's spare bits are in none of them.
pub fn spans_of(field: Field, first_bit: Int) -> List<Span> {
  proved require 0 <= first_bit <= 8 * max_list_size
  claim are_spans_of(result, field, first_bit)

  match field.kind {
    :byte_field(name) => [Span { name, start: first_bit, end: first_bit + 8 * field.value.size }]
    :pack(bit_fields) => {
      var spans = List<Span>(), start = first_bit
      for at, bit_field in bit_fields {
        invariant start == first_bit + all_bits(bit_fields[..at]).size

        end = start + bit_field.bits.size
        spans.push(Span { name: bit_field.name, start, end })
        start = end
      }

      spans
    }
  }
}

// Rules about several calls. This file is only here for its proofs, and callers can't import it.

import cursor/bits { bit_at }
import ./core/slot
import ./beacon { Layout }

// Packing an unpacked raw value is never refused, and gives the original bits, whatever `target`
// held before. Its other bits stay as they were.
pub fn unpack_then_pack(layout: Layout, index: Int, original: [u8], edit target: [u8]) {
  require 0 <= index < layout.fields.size
  require original.size == layout.frame_size, target.size == layout.frame_size
  spec field = layout.fields[index]
  claim never panics
  claim succeeds
  claim every position in 0..8 * layout.frame_size {
    bit_at(target, position)
      == if field.offset <= position < field.offset + field.width {
        bit_at(original, position)
      } else {
        bit_at(old target, position)
      }
  }

  var record = layout.new_record()
  layout.unpack(original, edit record)
  layout.pack(index, record.raw[index], edit target)
}

// A field's raw value and calibrated value depend on no bits but its own.
pub fn unpack_two(layout: Layout, index: Int, a: [u8], b: [u8]) -> Bool {
  require 0 <= index < layout.fields.size, a.size == layout.frame_size, b.size == layout.frame_size
  spec field = layout.fields[index]
  proved require every position in field.offset..field.offset + field.width {
    bit_at(a, position) == bit_at(b, position)
  }

  claim succeeds and result

  var first = layout.new_record(), second = layout.new_record()
  layout.unpack(a, edit first)
  layout.unpack(b, edit second)
  proof slot.bits_decide_raw(first.raw[index], second.raw[index], field.width, field.is_signed)
  first.raw[index] == second.raw[index] and first.values[index] == second.values[index]
}

// Reads and writes the bits of one field in a frame.
//
// A position in the frame is counted in the field's own order.

import cursor/bits { word_matches }
import cursor/low_bits

must not panic

// In `big` order, bit 0 is the most significant bit of the frame's first byte, and a field's most
// significant bit comes first. In `little` order, both are the least significant.
pub type Order = big | little

// How a field's bits make a number. In `sign_magnitude`, the most significant bit is set for a
// negative number, and the others are its magnitude.
pub type Sign = unsigned | twos_complement | sign_magnitude

// The raw value of a set sign bit with a magnitude of 0. It can't be 0, or packing it would clear
// the sign bit, and it's the only Int that no sign and magnitude stand for.
pub const negative_zero = Int.min_value()

pub type Width = Int where 1 <= it <= 64
type Skip = Int where 0 <= it < 64

// Where a field's bits are, and how they make a number. The field begins `skip` bits into the
// eight bytes at `window`, which are read with a single load.
pub type Slot {
  window: Size,
  skip: Skip,
  pub readonly width: Width,
  pub readonly sign: Sign,
  pub readonly order: Order,
} where sign != :unsigned or width < 64

pub fn Slot.new(order: Order, offset: Int, width: Width, sign: Sign, frame_size: Size) -> Slot {
  require 0 <= offset <= 8 * frame_size - width, sign != :unsigned or width < 64
  claim result.offset() == offset and result.width == width and result.sign == sign
  claim result.order == order

  // A load that would cross the frame's end is slower, so the last fields share its last 8 bytes.
  window = min(offset / 8, max(frame_size - 8, 0))
  Slot { window, skip: offset - 8 * window, width, sign, order }
}

pub fn Slot.offset(self) -> Int { 8 * @window + @skip }

// The lowest plain number that the bits can stand for.
pub fn Slot.min_number(self) -> Int {
  claim result == match @sign {
    :unsigned => 0
    :twos_complement => -(1 << (@width - 1))
    :sign_magnitude => 1 - (1 << (@width - 1))
  }

  match @sign {
    :unsigned => 0
    :twos_complement => Int.min_value() >> (64 - @width)
    :sign_magnitude => -@max_number()
  }
}

pub fn Slot.max_number(self) -> Int {
  claim result == (1 << (if @sign == :unsigned { @width } else { @width - 1 })) - 1

  Int.max_value() >> (if @sign == :unsigned { 63 - @width } else { 64 - @width })
}

pub fn Slot.can_hold(self, raw: Int) -> Bool {
  claim result == is_in_range(raw, @width, @sign)

  @min_number() <= raw <= @max_number() or (@sign == :sign_magnitude and raw == negative_zero)
}

// Whether `width` bits can have this raw value.
pub spec fn is_in_range(raw: Int, width: Width, sign: Sign) -> Bool {
  match sign {
    :unsigned => 0 <= raw < 1 << width
    :twos_complement => -(1 << (width - 1)) <= raw < 1 << (width - 1)
    :sign_magnitude => raw == negative_zero or raw.abs() < 1 << (width - 1)
  }
}

// The number that a raw value stands for.
pub spec fn number_of(raw: Int, sign: Sign) -> Int {
  if sign == :sign_magnitude and raw == negative_zero { 0 } else { raw }
}

// A number whose lowest bits, in two's complement, are the ones that `raw` is sent as.
pub spec fn pattern_of(raw: Int, width: Width, sign: Sign) -> Int {
  if sign == :sign_magnitude and raw < 0 {
    -(1 << (width - 1)) + number_of(raw, sign).abs()
  } else {
    raw
  }
}

pub spec fn bit_at(frame: [u8], order: Order, position: Int) -> Int {
  match order {
    :big => bits.bit_at(frame, position)
    :little => low_bits.bit_at(frame, position)
  }
}

// Which bit of a number, counting from its least significant, is `i` bits into its field.
pub spec fn place_of(order: Order, width: Int, i: Int) -> Int {
  match order {
    :big => width - 1 - i
    :little => i
  }
}

// Whether the `width` bits at `offset` are the lowest bits of `pattern`.
pub spec fn has_bits(frame: [u8], order: Order, offset: Int, width: Int, pattern: Int) -> Bool {
  every i in 0..width {
    bit_at(frame, order, offset + i) == Int(has_bit(u64.wrap(pattern), place_of(order, width, i)))
  }
}

// Whether two frames are the same, apart from the `width` bits at `offset`.
pub spec fn differs_only_in(
  before: [u8],
  after: [u8],
  order: Order,
  offset: Int,
  width: Int,
) -> Bool {
  after.size == before.size and every position in 0..8 * before.size {
    offset <= position < offset + width
      or bit_at(after, order, position) == bit_at(before, order, position)
  }
}

// A raw value, and the number that it stands for. They differ only for a negative zero, but to look
// for that after the read made every field a tenth slower.
pub data Reading { raw: Int, number: Int }

pub inline fn Slot.read(self, frame: [u8]) -> Reading {
  claim is_in_range(result.raw, @width, @sign) and result.number == number_of(result.raw, @sign)
  claim has_bits(frame, @order, @offset(), @width, pattern_of(result.raw, @width, @sign))

  word = match @order {
    :big => @load_big(frame)
    :little => @load_little(frame)
  }

  // A sign and a magnitude are first taken as two's complement, which is negative just when the
  // sign bit is set, and fits an Int even at 64 bits. One `top_bits` above this `if` would be
  // slower.
  if @sign == :sign_magnitude {
    return from_sign_magnitude(top_bits(word, @width, :twos_complement), @width)
  }

  raw = top_bits(word, @width, @sign)
  Reading { raw, number: raw }
}

// Only simulators and tests pack frames, so this goes one bit at a time.
pub fn Slot.write(self, raw: Int, edit frame: [u8]) {
  require @offset() + @width <= 8 * frame.size
  proved require is_in_range(raw, @width, @sign)
  claim has_bits(frame, @order, @offset(), @width, pattern_of(raw, @width, @sign))
  claim differs_only_in(old frame, frame, @order, @offset(), @width)

  pattern = if @sign == :sign_magnitude { to_sign_magnitude(raw, @width) } else { raw }
  for i in 0..@width {
    invariant every k in 0..i {
      bit_at(frame, @order, @offset() + k)
        == Int(has_bit(u64.wrap(pattern), place_of(@order, @width, k)))
    }

    place = if @order == :big { @width - 1 - i } else { i }
    set_bit(edit frame, @order, @offset() + i, (u64.wrap(pattern) >> place) & 1 == 1)
  }
}

fn set_bit(edit frame: [u8], order: Order, position: Int, is_set: Bool) {
  require 0 <= position < 8 * frame.size
  claim bit_at(frame, order, position) == Int(is_set)
  claim differs_only_in(old frame, frame, order, position, 1)

  place = if order == :big { 7 - position % 8 } else { position % 8 }
  frame[position / 8] = with_bit(frame[position / 8], place, is_set)
}

fn with_bit(byte: u8, place: Int, is_set: Bool) -> u8 {
  require 0 <= place < 8
  claim every k in 0..8 {
    Int(result >> k) % 2 == if k == place { Int(is_set) } else { Int(byte >> k) % 2 }
  }

  mask = u8(1) << place
  if is_set { byte | mask } else { byte & ~mask }
}

// Returns a word whose top bits are those of a `big` field.
inline fn Slot.load_big(self, frame: [u8]) -> u64 {
  claim word_matches(result, frame, @offset(), @width)

  first = bits.peek_at(frame, 8 * @window)
  proof bits.shift_matches(first, frame, 8 * @window, 64, @skip)
  if @skip + @width <= 64 { return first <<% @skip }

  // A field of more than 57 bits can reach into a ninth byte.
  join(first, bits.peek_at(frame, 8 * @window + 64), @skip)
}

// Returns a word whose top bits are those of a `little` field.
inline fn Slot.load_little(self, frame: [u8]) -> u64 {
  claim every i in 0..@width {
    Int(has_bit(result, 64 - @width + i)) == low_bits.bit_at(frame, @offset() + i)
  }

  first = low_bits.peek_at(frame, 8 * @window)
  end = @skip + @width
  if end <= 64 { return first <<% (64 - end) }

  // The ninth byte has the field's most significant bits.
  join(low_bits.peek_at(frame, 8 * @window + 64), first, 128 - end)
}

// Returns the 64 bits that begin `skip` bits into two words.
inline fn join(first: u64, second: u64, skip: Skip) -> u64 {
  require skip > 0
  claim every i in 0..64 {
    has_bit(result, 63 - i)
      == if skip + i < 64 { has_bit(first, 63 - skip - i) } else { has_bit(second, 127 - skip - i) }
  }

  (first <<% skip) | (second >> (64 - skip))
}

// Returns the word's top `width` bits as a number, which is in two's complement unless it's
// unsigned.
inline fn top_bits(word: u64, width: Width, sign: Sign) -> Int {
  require sign != :unsigned or width < 64
  claim is_in_range(result, width, if sign == :unsigned { :unsigned } else { :twos_complement })
  claim every i in 0..64 {
    if i < width {
      has_bit(u64.wrap(result), width - 1 - i) == has_bit(word, 63 - i)
    }
  }

  if sign == :unsigned { Int(word >> (64 - width)) } else { Int.wrap(word) >> (64 - width) }
}

// `pattern` is the field's bits, read as two's complement.
inline fn from_sign_magnitude(pattern: Int, width: Width) -> Reading {
  proved require is_in_range(pattern, width, :twos_complement)
  claim is_in_range(result.raw, width, :sign_magnitude)
  claim pattern_of(result.raw, width, :sign_magnitude) == pattern
  claim result.number == number_of(result.raw, :sign_magnitude)

  magnitude = pattern & (Int.max_value() >> (64 - width))
  number = if pattern < 0 { -magnitude } else { magnitude }
  Reading { raw: if magnitude == 0 and pattern != 0 { negative_zero } else { number }, number }
}

fn to_sign_magnitude(raw: Int, width: Width) -> Int {
  proved require is_in_range(raw, width, :sign_magnitude)
  claim result == pattern_of(raw, width, :sign_magnitude)

  sign_bit = Int.min_value() >> (64 - width)
  if raw >= 0 { raw } else if raw == negative_zero { sign_bit } else { sign_bit - raw }
}

// Only one raw value in a field's range has the field's bits.
pub proof fn bits_decide_raw(a: Int, b: Int, width: Width, sign: Sign) {
  require sign != :unsigned or width < 64
  require is_in_range(a, width, sign), is_in_range(b, width, sign)

  spec sent_a = pattern_of(a, width, sign)
  spec sent_b = pattern_of(b, width, sign)

  require every k in 0..64 {
    k >= width or has_bit(u64.wrap(sent_a), k) == has_bit(u64.wrap(sent_b), k)
  }

  claim a == b

  low_bits_agree(u64.wrap(sent_a), u64.wrap(sent_b), width)
  prove sent_a == top_bits(u64.wrap(sent_a) <<% (64 - width), width, sign)
  prove sent_b == top_bits(u64.wrap(sent_b) <<% (64 - width), width, sign)
}

proof fn low_bits_agree(a: u64, b: u64, count: Width) {
  require every k in 0..64 { k >= count or has_bit(a, k) == has_bit(b, k) }
  claim a <<% (64 - count) == b <<% (64 - count) by bits
}

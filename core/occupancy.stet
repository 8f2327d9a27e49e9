// Finds the fields that clash: those that have different orders, and share a bit of the frame.

import ./slot { Order, Slot }

must not panic

// The slots that have been added, and the bits that they take. A frame may be far too large for a
// bitmap, so `words` has only the words that are in use. Bit k of the word at `(order, index)` is
// set if a slot of that order takes position `64 * index + k`.
pub type Occupancy { pub readonly slots: List<Slot>, words: Map<(Order, Int), u64> }
  claim every taken in @slots {
    every position in taken.offset()..taken.offset() + taken.width {
      is_marked(@words, taken.order, position)
    }
  }

pub fn Occupancy.new() -> Occupancy {
  claim result.slots.is_empty()

  Occupancy { slots: [], words: Map() }
}

pub fn Occupancy.add(edit self, added: Slot) {
  claim @slots == old @slots + [added]

  for index in first_word(added)..=last_word(added) {
    @words.get_or_insert((added.order, index), 0) |= mask(added, index)
  }

  @slots.push(added)
}

// Returns the index of the first slot that clashes with this one.
pub fn Occupancy.first_clash(self, wanted: Slot) -> Int? {
  claim if result is some(found) { 0 <= found < @slots.size and clash(@slots[found], wanted) }
  claim every index, taken in @slots {
    if clash(taken, wanted) { result is some(found) and found <= index }
  }

  // Searching the slots for every field would take quadratic time, so the words are asked first.
  other = if wanted.order == :big { Order.little } else { Order.big }
  for index in first_word(wanted)..=last_word(wanted) {
    if @words.get((other, index)) is some(word) and mirror(word) & mask(wanted, index) != 0 {
      return @slots.find_where(taken => taken.order == other and meets_mirrored(taken, wanted))
    }
  }

  none
}

fn first_word(of: Slot) -> Int { of.offset() / 64 }
fn last_word(of: Slot) -> Int { (of.offset() + of.width - 1) / 64 }

// Returns the slot's bits in the word at `index`.
fn mask(of: Slot, index: Int) -> u64 {
  require first_word(of) <= index <= last_word(of)

  start = of.offset() - 64 * index
  (u64.max_value() <<% max(start, 0)) & (u64.max_value() >> max(64 - start - of.width, 0))
}

// Converts a word to the other order's positions, by reversing the bits of each byte.
fn mirror(word: u64) -> u64 { word.reverse_bits().swap_bytes() }

// Whether two slots of different orders share a bit.
fn meets_mirrored(a: Slot, b: Slot) -> Bool {
  for index in max(first_word(a), first_word(b))..=min(last_word(a), last_word(b)) {
    if mirror(mask(a, index)) & mask(b, index) != 0 { return true }
  }

  false
}

spec fn is_marked(words: Map<(Order, Int), u64>, order: Order, position: Int) -> Bool {
  words.get((order, position / 64)) is some(word) and has_bit(word, position % 64)
}

pub spec fn clash(a: Slot, b: Slot) -> Bool {
  a.order != b.order and share_a_bit(a.offset(), a.width, b.offset(), b.width)
}

// Whether two fields of different orders share a bit of the frame.
pub spec fn share_a_bit(offset: Int, width: Int, other_offset: Int, other_width: Int) -> Bool {
  any position in offset..offset + width {
    other_offset <= in_other_order(position) < other_offset + other_width
  }
}

// The two orders count the same bytes, but each byte's bits from opposite ends.
pub spec fn in_other_order(position: Int) -> Int { 8 * (position / 8) + 7 - position % 8 }

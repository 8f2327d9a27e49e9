// Finds the fields that clash: those that have different orders, and share a bit of the frame.

import ./slot { Order, Slot }

must not panic

// The slots that have been added, and the bits that they take. A frame may be far too large for a
// bitmap, so `words` has only the words that are in use. Bit k of the word at `(order, index)` is
// set if a slot of that order takes position `64 * index + k`.
pub type Occupancy { pub readonly slots: List<Slot>, words: Map<(Order, Int), u64> }
  claim every taken in @slots {
    every position in taken.offset()..taken.offset() + taken.width {
      is_marked(@words, taken.order, position)
    }
  }

pub fn Occupancy.new() -> Occupancy {
  claim result.slots.is_empty()

  Occupancy { slots: [], words: Map() }
}

pub fn Occupancy.add(edit self, added: Slot) {
  claim @slots == old @slots + [added]

  mark(edit @words, added)
  @slots.push(added)
}

fn mark(edit words: Map<(Order, Int), u64>, added: Slot) {
  claim every position in added.offset()..added.offset() + added.width {
    is_marked(words, added.order, position)
  }

  claim keeps_marks(old words, words)

  for index in first_word(added)..last_word(added) + 1 {
    invariant every position in added.offset()..added.offset() + added.width {
      if position < 64 * index { is_marked(words, added.order, position) }
    }

    key = (added.order, index)
    words[key] = union(words.get(key) else 0, mask(added, index))
  }
}

fn union(a: u64, b: u64) -> u64 {
  claim every k in 0..64 { has_bit(result, k) == (has_bit(a, k) or has_bit(b, k)) }

  a | b
}

spec fn keeps_marks(before: Map<(Order, Int), u64>, after: Map<(Order, Int), u64>) -> Bool {
  every order: Order {
    every position: Int {
      if position >= 0 and is_marked(before, order, position) { is_marked(after, order, position) }
    }
  }
}

// Returns the index of the first slot that clashes with this one.
pub fn Occupancy.first_clash(self, wanted: Slot) -> Int? {
  claim if result is some(found) { 0 <= found < @slots.size and clash(@slots[found], wanted) }
  claim every index, taken in @slots {
    if clash(taken, wanted) { result is some(found) and found <= index }
  }

  // Searching the slots for every field would take quadratic time, so the words are asked first.
  other = if wanted.order == :big { Order.little } else { Order.big }
  if not meets_marks(@words, other, wanted) { return none }
  @slots.find_where(taken => taken.order == other and meets_slot(taken, wanted))
}

// Whether any of the slot's bits is marked in `order`, which is the other one.
fn meets_marks(words: Map<(Order, Int), u64>, order: Order, wanted: Slot) -> Bool {
  claim every position: Int {
    if position >= 0
        and takes(wanted, in_other_order(position))
        and is_marked(words, order, position) {
      result
    }
  }

  for index in first_word(wanted)..last_word(wanted) + 1 {
    invariant every position in 0..64 * index {
      not (takes(wanted, in_other_order(position)) and is_marked(words, order, position))
    }

    if words.get((order, index)) is some(word) and meets_word(word, index, wanted) { return true }
  }

  false
}

fn first_word(of: Slot) -> Int { of.offset() / 64 }
fn last_word(of: Slot) -> Int { (of.offset() + of.width - 1) / 64 }

// Returns the slot's bits in the word at `index`.
fn mask(of: Slot, index: Int) -> u64 {
  require first_word(of) <= index <= last_word(of)
  claim every k in 0..64 { has_bit(result, k) == takes(of, 64 * index + k) }

  start = of.offset() - 64 * index
  (u64.max_value() <<% max(start, 0)) & (u64.max_value() >> max(64 - start - of.width, 0))
}

// Converts a word to the other order's positions, by reversing the bits of each byte.
fn mirror(word: u64) -> u64 {
  claim every k in 0..64 { has_bit(result, k) == has_bit(word, in_other_order(k)) }

  word.reverse_bits().swap_bytes()
}

// Whether the slot has any of the bits of the other order's word at `index`.
fn meets_word(word: u64, index: Int, wanted: Slot) -> Bool {
  require first_word(wanted) <= index <= last_word(wanted)
  claim result == any position in 64 * index..64 * index + 64 {
    has_bit(word, position % 64) and takes(wanted, in_other_order(position))
  }

  own = mirror(mask(wanted, index))
  prove every k in 0..64 {
    has_bit(own, k) == takes(wanted, in_other_order(64 * index + k))
  }

  intersect(word, own)
}

fn intersect(a: u64, b: u64) -> Bool {
  claim result == any k in 0..64 { has_bit(a, k) and has_bit(b, k) }

  a & b != 0
}

// Whether two slots of different orders share a bit.
fn meets_slot(a: Slot, b: Slot) -> Bool {
  claim result == share_a_bit(a.offset(), a.width, b.offset(), b.width)

  for index in max(first_word(a), first_word(b))..min(last_word(a), last_word(b)) + 1 {
    invariant every position in 0..64 * index {
      not (takes(a, position) and takes(b, in_other_order(position)))
    }

    if meets_word(mask(a, index), index, b) { return true }
  }

  false
}

spec fn takes(of: Slot, position: Int) -> Bool { of.offset() <= position < of.offset() + of.width }

spec fn is_marked(words: Map<(Order, Int), u64>, order: Order, position: Int) -> Bool {
  words.get((order, position / 64)) is some(word) and has_bit(word, position % 64)
}

pub spec fn clash(a: Slot, b: Slot) -> Bool {
  a.order != b.order and share_a_bit(a.offset(), a.width, b.offset(), b.width)
}

// Whether two fields of different orders share a bit of the frame.
pub spec fn share_a_bit(offset: Int, width: Int, other_offset: Int, other_width: Int) -> Bool {
  any position in offset..offset + width {
    other_offset <= in_other_order(position) < other_offset + other_width
  }
}

// The two orders count the same bytes, but each byte's bits from opposite ends.
pub spec fn in_other_order(position: Int) -> Int { 8 * (position / 8) + 7 - position % 8 }

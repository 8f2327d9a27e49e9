import ../test/plain

// The second slot is tried at every position around the first, and across the ends of words.
test "two slots clash just when the plain version says so" {
  (order, other) =
    each((Order.big, Order.little), (:little, :big), (:big, :big), (:little, :little))
  (offset, width) = each((0, 1), (3, 2), (61, 6), (63, 1), (64, 64), (65, 64), (7, 58))
  var occupancy = Occupancy()
  occupancy.add(Slot(order, offset, width, :twos_complement, 32))
  taken = plain.bits_of(order, offset, width)
  for other_width in [1, 2, 7, 8, 9, 63, 64] {
    for other_offset in 0..140 {
      is_shared = taken.has_any(plain.bits_of(other, other_offset, other_width))
      expect occupancy.first_clash(Slot(other, other_offset, other_width, :twos_complement, 32))
        == if order != other and is_shared { some(0) } else { none }
    }
  }
}

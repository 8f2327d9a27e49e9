// Checks a field by itself, and turns it into the form that's quickest to unpack.

import ../beacon { Field, Problem }
import ./calibration { Calibration }
import ./slot { Slot, Width }

must not panic

pub data Decoder { slot: Slot, calibration: Calibration }

// Checks the field's width and place. This is apart from `Decoder.new` because a shared bit is
// reported after those, and ahead of the calibration.
pub fn slot_for(field: Field, frame_size: Size) -> Slot fails Problem {
  claim succeeds == field.fits(frame_size)
  claim if succeeds { is_slot_of(field, result) }
  claim if fails Problem(problem) { field.has_problem(problem, frame_size) }

  width = Width.of(field.width) else fail :bad_width
  if width == 64 and field.sign() == :unsigned { fail :bad_width }
  if not (0 <= field.offset <= 8 * frame_size - width) { fail :outside_frame }
  Slot(field.order, field.offset, width, field.sign(), frame_size)
}

// Checks the field's calibration.
pub fn Decoder.new(field: Field, slot: Slot) -> Decoder fails Problem {
  // If this were a `proved require`, a program that says `must not panic` couldn't be released with
  // the package. slow/unattended.sh tries that.
  require is_slot_of(field, slot)
  claim succeeds == field.can_be_calibrated()
  claim if succeeds { result.slot == slot and result.calibrates(field) }
  claim if fails Problem(problem) {
    every frame_size: Size { field.has_problem(problem, frame_size) }
  }

  // One alone is likely to be meant as a scale, but would read the same in every frame.
  if field.coefficients.size < 2 { fail :too_few_coefficients }
  if not field.denominator.is_power_of_two() { fail :bad_denominator }

  calibration = Calibration(
    field.coefficients,
    field.denominator,
    slot.min_number(),
    slot.max_number(),
  ) catch e {
    fail :overflow(e.number)
  }

  Decoder { slot, calibration }
}

// This isn't a spec function, since the `require` above may run.
fn is_slot_of(field: Field, slot: Slot) -> Bool {
  slot.order == field.order
    and slot.offset() == field.offset
    and slot.width == field.width
    and slot.sign == field.sign()
}

// ## Terms for the claims

pub spec fn Decoder.is_for(self, field: Field, frame_size: Size) -> Bool {
  is_slot_of(field, @slot) and field.offset + field.width <= 8 * frame_size and @calibrates(field)
}

spec fn Decoder.calibrates(self, field: Field) -> Bool {
  @calibration.coefficients == field.coefficients
    and @calibration.denominator() == field.denominator
    and @calibration.low == @slot.min_number()
    and @calibration.high == @slot.max_number()
}

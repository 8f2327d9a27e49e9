// The terms that the claims on `Layout` and its calls are stated in. None of this runs.

part of beacon

import ./calibration { is_rounded }
import ./names { is_first_invisible }
import ./occupancy { share_a_bit }
import ./polynomial { horner, is_safe_at }
import ./slot { has_bits, is_in_range, pattern_of }

// ## What a field's bits mean

// Whether the field's width and signedness allow this raw value.
pub spec fn Field.permits(self, raw: Int) -> Bool {
  1 <= @width <= 64 and is_in_range(raw, @width, @sign())
}

// Whether some setting of the field's bits stands for this number.
spec fn Field.can_stand_for(self, number: Int) -> Bool {
  @permits(number) and number_of(number, @sign()) == number
}

// Whether `raw` is the number that the field's bits stand for in this frame, or `negative_zero` if
// that's what they are.
pub spec fn Field.has_raw(self, frame: [u8], raw: Int) -> Bool {
  @permits(raw) and has_bits(frame, @order, @offset, @width, pattern_of(raw, @width, @sign()))
}

// Whether `value` is the polynomial's exact value at the number that `raw` stands for, rounded half
// away from zero.
pub spec fn Field.has_value(self, raw: Int, value: Int) -> Bool {
  is_rounded(value, horner(@coefficients, number_of(raw, @sign()), 0), @denominator)
}

// ## A field among the others

spec fn is_acceptable(fields: [Field], index: Int, frame_size: Size) -> Bool {
  0 <= index < fields.size
    and is_visible(fields[index].name)
    and not repeats_name(fields, index)
    and not clashes_with_earlier(fields, index)
    and fields[index].is_safe(frame_size)
}

spec fn repeats_name(fields: [Field], index: Int) -> Bool {
  0 <= index < fields.size
    and any earlier in 0..index { fields[earlier].name == fields[index].name }
}

spec fn clashes_with_earlier(fields: [Field], index: Int) -> Bool {
  0 <= index < fields.size
    and any earlier in 0..index { fields[earlier].clashes_with(fields[index]) }
}

// Whether the two fields have different orders, and share a bit of the frame.
spec fn Field.clashes_with(self, other: Field) -> Bool {
  @order != other.order and share_a_bit(@offset, @width, other.offset, other.width)
}

// Whether this is the name of the first field that clashes with the one at `index`.
spec fn is_first_clash(fields: [Field], index: Int, name: Str) -> Bool {
  0 <= index < fields.size and any first in 0..index {
    fields[first].name == name
      and fields[first].clashes_with(fields[index])
      and every earlier in 0..first { not fields[earlier].clashes_with(fields[index]) }
  }
}

// Whether the first field that can't be accepted has this name, and really has this problem.
spec fn is_first_fault(fields: [Field], frame_size: Size, name: Str, problem: Problem) -> Bool {
  any index, field in fields {
    field.name == name
      and not is_acceptable(fields, index, frame_size)
      and (if not is_visible(field.name) {
        problem is :invisible_character(char) and is_first_invisible(field.name, char)
      } else if repeats_name(fields, index) {
        problem == :duplicate_name
      } else if field.fits(frame_size) and clashes_with_earlier(fields, index) {
        problem is :shares_bits(other) and is_first_clash(fields, index, other)
      } else {
        field.has_problem(problem, frame_size)
      })
      and every earlier in 0..index { is_acceptable(fields, earlier, frame_size) }
  }
}

// ## A field by itself

// Whether this is true of the field by itself, without looking at its name or at the others.
internal spec fn Field.has_problem(self, problem: Problem, frame_size: Size) -> Bool {
  match problem {
    :invisible_character(_) | :duplicate_name | :shares_bits(_) => false
    :bad_width => @width < 1 or @width > 64 or (@width == 64 and @sign() == :unsigned)
    :outside_frame => @offset < 0 or @offset + @width > 8 * frame_size
    :too_few_coefficients => @coefficients.size < 2
    :bad_denominator => not @denominator.is_power_of_two()
    :overflow(number) => @first_overflows_at(number)
  }
}

spec fn Field.first_overflows_at(self, number: Int) -> Bool {
  @can_stand_for(number) and not is_safe_at(@coefficients, number) and every lower: Int {
    if lower < number and @can_stand_for(lower) { is_safe_at(@coefficients, lower) }
  }
}

spec fn Field.is_safe(self, frame_size: Size) -> Bool { @fits(frame_size) and @can_be_calibrated() }

internal spec fn Field.fits(self, frame_size: Size) -> Bool {
  1 <= @width <= (if @sign() == :unsigned { 63 } else { 64 })
    and 0 <= @offset
    and @offset + @width <= 8 * frame_size
}

internal spec fn Field.can_be_calibrated(self) -> Bool {
  @coefficients.size >= 2 and @denominator.is_power_of_two() and every number: Int {
    if @can_stand_for(number) { is_safe_at(@coefficients, number) }
  }
}

// Finds the characters that an operator can't see, or can't tell from a space, and spells them out.

must not panic

pub fn first_invisible(text: Str) -> Char? {
  claim (result is none) == is_visible(text)
  claim if result is some(char) { is_first_invisible(text, char) }

  text.chars.first_where(char => is_invisible(char))
}

// Replaces each invisible character with its code, as in `<U+200B>`.
pub fn show_invisible(text: Str) -> Text {
  claim is_visible(result)
  claim if is_visible(text) { result == text }

  var shown = ""
  for char in text.chars {
    invariant is_visible(shown)
    invariant if is_visible(text) { shown + _rest == text and is_visible(_rest) }

    if is_invisible(char) { shown.add("<{code_of(char)}>") } else { shown.push_char(char) }
  }

  shown
}

pub fn code_of(char: Char) -> Text { "U+{Int(char).hex(4).upper_ascii()}" }

fn is_invisible(char: Char) -> Bool {
  char is '\u{0}'..='\u{1f}' | '\u{7f}'..='\u{a0}' | '\u{ad}' | '\u{2000}'..='\u{200f}'
    | '\u{2028}'..='\u{202f}' | '\u{205f}'..='\u{206f}' | '\u{3000}' | '\u{feff}'
}

// Whether the text has none of the listed characters.
pub spec fn is_visible(text: Str) -> Bool {
  every char in text.char_list() { not is_listed(Int(char)) }
}

// Whether the text has this character, and it's the first that's listed.
pub spec fn is_first_invisible(text: Str, char: Char) -> Bool {
  chars = text.char_list()
  is_listed(Int(char)) and any index in 0..chars.size {
    chars[index] == char and every earlier in 0..index { not is_listed(Int(chars[earlier])) }
  }
}

// This is README.md's list. It's kept apart from the code's, so that one slip can't change both.
spec fn is_listed(code: Int) -> Bool {
  0x0000 <= code <= 0x001f
    or 0x007f <= code <= 0x00a0
    or code == 0x00ad
    or 0x2000 <= code <= 0x200f
    or 0x2028 <= code <= 0x202f
    or 0x205f <= code <= 0x206f
    or code == 0x3000
    or code == 0xfeff
}

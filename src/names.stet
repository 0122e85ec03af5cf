// When two people's names count as the same.
import unicode

// This ignores five zero-width characters, how words are spaced, and the case of A to Z. It doesn't
// catch other look-alikes.
pub fn are_same(name: Str, other: Str) -> Bool { as_read(name) == as_read(other) }

fn as_read(name: Str) -> Text {
  visible = unicode.split_where(name, is_zero_width).join("")
  unicode.words(visible).join(" ").lower_ascii()
}

fn is_zero_width(c: Char) -> Bool { c is '\u{200b}'..='\u{200d}' | '\u{2060}' | '\u{feff}' }

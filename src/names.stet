// When two people's names count as the same.
import unicode

// This ignores what a page doesn't show, and the case of A to Z. It doesn't catch letters that only
// look alike.
pub fn are_same(name: Str, other: Str) -> Bool { as_read(name) == as_read(other) }

fn as_read(name: Str) -> Text {
  visible = unicode.split_where(name, is_zero_width).join("")
  unicode.words(visible).join(" ").lower_ascii()
}

fn is_zero_width(c: Char) -> Bool { c is '\u{200b}'..='\u{200d}' | '\u{2060}' | '\u{feff}' }

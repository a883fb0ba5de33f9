// The kinds of text that callers send.
import unicode

// An id that people choose, for a school, a recipe or a band. It has just one spelling, so two ids
// can't look alike.
pub type Slug = Text where is_slug(it), "must be 1 to 64 lower-case letters, digits, - or _"

pub type Name = Text where is_filled(it, 200), "must be 1 to 200 characters, and not blank"

pub type Comment = Text where is_filled(it, 4000), "must be 1 to 4000 characters, and not blank"

fn is_slug(text: Str) -> Bool {
  1 <= text.size <= 64 and text.bytes.all(byte => byte is 'a'..='z' | '0'..='9' | '-' | '_')
}

fn is_filled(text: Str, max_chars: Int) -> Bool {
  not unicode.trim(text).is_empty() and text.char_count() <= max_chars
}

expect is_slug("k-5") and is_slug("a".repeat(64))
expect not is_slug(each("", "K-5", "a/b", "..", "a".repeat(65)))
expect is_filled("é".repeat(3), 3)
expect not is_filled(each("", " \t", "abcd"), 3)

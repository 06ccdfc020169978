// Checking and comparing the names that people type.
import unicode

// Names that differ only in their case, their spacing or invisible characters have the same key.
pub fn key(name: Str) -> Text {
  var shown = ""
  for char in unicode.nfkc(name).chars {
    if not char.is_space() and not unicode.is_default_ignorable(char) { shown.push_char(char) }
  }

  unicode.name_key(shown)
}

expect key(each("bear  BROOK", "Bear\u{a0}Bro\u{ad}ok", "Ｂear\u{3000}Brook")) == key("Bear Brook")
expect key("Zoe\u{308}") == key("ZOË") and key("Zoë") != key("Zoe")

// Whether it has only letters, their accents, digits, spaces and punctuation. Other characters can
// be blank or reverse the text, and so make a name look like another.
pub fn is_plain(name: Str) -> Bool {
  var is_after_letter = false
  for char in name.chars {
    if is_never_drawn(char) { return false }
    category = unicode.category(char)
    if is_after_letter and category is :nonspacing_mark | :spacing_mark { continue }
    is_after_letter = unicode.is_letter(char)
    is_punctuation = category.label.starts_with("P")
    if not (is_after_letter or is_punctuation or category is :decimal_number | :space_separator) {
      return false
    }
  }

  true
}

// Unicode counts some of these as letters or marks. It doesn't list the Egyptian blanks or the
// Khitan filler as ignorable.
fn is_never_drawn(char: Char) -> Bool {
  unicode.is_default_ignorable(char) or char is '\u{13441}' | '\u{13442}' | '\u{16fe4}'
}

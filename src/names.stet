// Comparing the names that people type.
import unicode

// Names that differ only in their case, their spacing or invisible characters have the same key.
pub fn key(name: Str) -> Text {
  var shown = ""
  for char in unicode.nfkc(name).chars {
    if not char.is_space() and not unicode.is_default_ignorable(char) { shown.push_char(char) }
  }

  unicode.name_key(shown)
}

expect key(each("bear  BROOK", "Bear\u{a0}Bro\u{ad}ok", "Ｂear\u{3000}Brook")) == key("Bear Brook")
expect key("Zoe\u{308}") == key("ZOË") and key("Zoë") != key("Zoe")

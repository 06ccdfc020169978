test "names from around the world are plain" {
  expect is_plain(
    each(
      "Zoe\u{308} O’Brien",
      "Nguye\u{302}\u{303}n",
      "Kaʻiulani",
      "Пётр",
      "محمّد ٢",
      "שָׂרָה",
      "น้ำฝน",
      "山田\u{3000}太郎",
      "ジョン・スミス",
      "김민준",
      "Smith & Jones, Jr.",
    )
  )
}

test "a symbol, a line break, an unseen letter or an accent with no letter isn't plain" {
  expect not is_plain(
    each(
      "Ann 🌲",
      "Ann+",
      "Ann\tLee",
      "Ann\u{2028}Lee",
      "Ann\u{3164}",
      "Ann\u{fe0f}",
      "Ann\u{20dd}",
      "\u{301}Ann",
      "Ann \u{301}",
      "Ann\u{e000}",
    )
  )
}

const blanks: [Char] = ['\u{13441}', '\u{13442}', '\u{16fe4}']

expect blanks.all(blank => not is_plain("Lab manager{blank}"))

// The ranges' ends are included.
fn chars_with(property: Str) -> List<Char> {
  ranges = unicode.property_ranges(property) else panic("Unicode has that property")
  var chars = List<Char>()
  for ends in ranges.chunks(2) {
    for code in ends[0]..=ends[1] { chars.push(Char(code)) }
  }

  chars
}

test "no character that's hidden, turns the text, or isn't writing can be anywhere in a plain name" {
  property = each("Bidi_Control", "Default_Ignorable_Code_Point", "Cc", "Cf", "Co", "S", "Zl", "Zp")
  for char in chars_with(property) {
    expect not is_plain("{char}Ann") and not is_plain("Ann{char}")
  }
}

test "every letter, digit, space and mark of punctuation that's drawn can be in a plain name" {
  for char in chars_with(each("L", "Nd", "Zs", "P", "Mn", "Mc")) {
    expect is_plain("A{char}") or unicode.is_default_ignorable(char) or blanks.has(char)
  }
}

// The last two are İ and its lower case, typed with a separate dot.
const spellings_of_i: List<Text> = ["i", "I", "ı", "İ", "I\u{307}", "i\u{307}"]

test "a name has the same key in capitals, whatever its letters" {
  for code in 0..0x1_F000 {
    letter = Char.of(u32(code)) else continue
    if not unicode.is_lower(letter) and not unicode.is_upper(letter) { continue }
    name = "{letter}"
    expect key(unicode.upper(name)) == key(name) and key(unicode.lower(name)) == key(name)
  }
}

test "any i may stand for another, anywhere in a name" (before: Text, after: Text) {
  for i in spellings_of_i { expect key(before + i + after) == key(before + "i" + after) }
}

test "an accent still counts, on an i or on another letter" {
  for code in 0x300..=0x333 {
    accent = Char.of(u32(code)) else panic("these are all accents")
    for i in spellings_of_i {
      expect key("{i}{accent}") == key(unicode.nfc("i{accent}"))
      expect (key("{i}{accent}") == key("i")) == (accent == '\u{307}')
      expect key("{i}z{accent}") != key("iz")
    }
  }
}

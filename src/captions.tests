test "a caption is kept as it is" {
  text = each("", " ", " El Malecón,  #2 ", "\u{FEFF}n\u{303}\u{2028}", "📷\u{10FFFF}")
  expect parse(text) == text
}

test "the limit is 200 bytes, and not 200 characters" {
  longest = each("a".repeat(200), "ñ".repeat(100), "📷".repeat(50))
  expect parse(longest) == longest
  expect parse(longest + "a") is none
}

test "just the control characters are refused, wherever they are" {
  for code in 0..0x200 {
    char = Char.of(u32(code)) else panic("it's below the surrogates")
    for text in ["{char}", "{char}ñ", "a{char}b", "ñ{char}"] {
      expect (parse(text) is none) == (code < 32 or 127 <= code < 160)
    }
  }
}

test "bytes that aren't UTF-8 are refused" {
  // These are a Latin-1 ñ, half of an ñ, an overlong newline and a surrogate.
  expect parse(each<List<u8>>([0xF1, 'o'], ['a', 0xC3], [0xC0, 0x8A], [0xED, 0xA0, 0x80])) is none
}

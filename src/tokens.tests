test "a line is split into tokens, up to its comment" {
  expect Line(1, "żółć_2>=-3 \"a # b\" 0..1 # no").tokens == [
    :word("żółć_2"),
    :symbol(">="),
    :symbol("-"),
    :digits("3"),
    :quoted("a # b"),
    :digits("0"),
    :symbol(".."),
    :digits("1"),
  ]
}

test "stray text is refused" {
  expect Line(7, "a & b") fails Mistake { line: 7, message: "unexpected character & (U+0026)" }
  expect Line(7, "\"open") fails Mistake { line: 7, message: "a closing quote is missing" }
}

fn number_in(text: Str) -> Number {
  var line = Line(1, text)
  line.read_number()
}

test "every 32-bit number is read" (number: i32) { expect number_in("{number}") == number }

test "a larger number is refused" {
  text = each("2147483648", "-2147483649", "99999999999999999999999")
  expect number_in(text) fails Mistake { line: 1, message: "{text} doesn't fit in 32 bits" }
}

test "a keyword isn't a name" {
  expect Line(1, "not").peek_name() is none and Line(1, "note").peek_name() == "note"
}

test "every letter makes the same name, whether or not its accents are written apart" {
  for code in 0..0x11_0000 {
    c = Char.of(u32(code)) else continue
    if not unicode.is_letter(c) { continue }
    expect Line(1, unicode.nfd("_{c}")).peek_name() is some(name)
      and Line(1, "_{c}").peek_name() == name
      and unicode.nfd(name) == unicode.nfd("_{c}")
  }
}

// Splits a line of a story file into tokens, and reads them in turn.
import scan
import unicode
import ./story { Number }

pub data Mistake { line: Int, message: Text }

type Token = word(Str) | digits(Str) | quoted(Str) | symbol(Str)

pub type Line {
  pub readonly number: Int,
  tokens: List<Token>,
  rests: List<Str>,  // the line's text from each token on
  at: Size = 0,
}

const decimal = ascii_set("0123456789")

// A symbol comes before any shorter one that it begins with.
const symbols: List<Text> = [
  "==", "!=", "<=", ">=", "+=", "-=", "..", "<", ">", "=", "+", "-", "(", ")", ",", ":",
]

const keywords: List<Text> = [
  "flag", "counter", "character", "scene", "claim", "when", "speaks", "plays", "set", "clear", "if",
  "never", "always", "not", "and", "or", "implies", "true", "false",
]

fn is_name_char(c: Char) -> Bool {
  c == '_' or c.is_digit() or unicode.is_letter(c) or is_mark(c)
}

// An accent or a vowel sign. The invisible marks are left out.
fn is_mark(c: Char) -> Bool {
  unicode.category(c) is :nonspacing_mark | :spacing_mark and not unicode.is_default_ignorable(c)
}

fn is_line_break(c: Char) -> Bool { c is '\n'..='\r' | '\u{85}' | '\u{2028}' | '\u{2029}' }

pub fn Line.new(number: Int, text: Str) -> Line {
  // A comment would hide what the writer sees as the next line.
  for c in unicode.trim(text).chars {
    if not is_line_break(c) { continue }
    message = "{code_of(c)} breaks the line here, but only LF or CR LF may"
    fail Mistake { line: number, message }
  }

  var input = scan.new(text, scan.Comments { line: "#" })
  var tokens = List<Token>(), rests = List<Str>()
  while input.skip_to_token() is not none {
    rests.push(input.rest)
    tokens.push(read_token(edit input, number))
  }

  Line { number, tokens, rests }
}

fn read_token(edit input: scan.Scanner, line: Int) -> Token {
  if input.eat("\"") {
    text = input.eat_until('"')
    if not input.eat("\"") { fail Mistake { line, message: "a closing quote is missing" } }
    return :quoted(text)
  }

  word = input.eat_chars_while(is_name_char)
  if not word.is_empty() {
    return if word.bytes.all(byte => decimal.has(byte)) { :digits(word) } else { :word(word) }
  }

  start = input.offset()
  for symbol in symbols {
    if input.eat(symbol) { return :symbol(input.text_since(start)) }
  }

  c = input.peek() else panic("the caller found a token here")
  fail Mistake { line, message: "unexpected character {c} ({code_of(c)})" }
}

fn code_of(c: Char) -> Text { "U+{Int(c).hex(4).upper_ascii()}" }

pub fn Line.is_at_end(self) -> Bool { @at == @tokens.size }

pub fn Line.mistake(self, message: Str) -> Mistake { Mistake { line: @number, message } }

pub fn Line.expected(self, what: Str) -> Mistake {
  found = match @tokens.get(@at) {
    none => "the end of the line"
    some(:quoted(text)) => "\"{text}\""
    some(:word(text) | :digits(text) | :symbol(text)) => "`{text}`"
  }

  @mistake("expected {what}, but found {found}")
}

// Consumes a keyword or a symbol if it comes next.
pub fn Line.eat(edit self, wanted: Str) -> Bool {
  is_next = @tokens.get(@at) is some(:word(text) | :symbol(text)) and text == wanted
  if is_next { @at += 1 }
  is_next
}

// Returns whether the next tokens are spelled like this, with no space between them.
pub fn Line.goes_on_with(self, spelling: Str) -> Bool {
  @rests.get(@at) is some(rest) and rest.starts_with(spelling)
}

pub fn Line.skip(edit self, wanted: Str) {
  if not @eat(wanted) { fail @expected("`{wanted}`") }
}

pub fn Line.finish(self) {
  if not @is_at_end() { fail @expected("the end of the line") }
}

// A name is the same whether or not its accents are written as characters of their own.
pub fn Line.peek_name(self) -> Text? {
  some(:word(word)) = @tokens.get(@at) else return none
  if keywords.has(word) { none } else { unicode.nfc(word) }
}

pub fn Line.read_name(edit self, what: Str) -> Text {
  name = @peek_name() else fail @expected(what)
  @at += 1
  name
}

pub fn Line.read_quoted(edit self, what: Str) -> Text {
  some(:quoted(text)) = @tokens.get(@at) else fail @expected(what)
  @at += 1
  text
}

pub fn Line.has_digits_next(self) -> Bool { @tokens.get(@at) is some(:digits(_)) }

// Reads digits whose sign, if they have one, has been consumed.
pub fn Line.read_digits(edit self, is_negative: Bool) -> Number {
  some(:digits(digits)) = @tokens.get(@at) else fail @expected("a number")
  text = if is_negative { "-{digits}" } else { "{digits}" }
  number = text.to_int().map(wide => Number.of(wide)) else none
  checked = number else fail @mistake("{text} doesn't fit in 32 bits")
  @at += 1
  checked
}

pub fn Line.read_number(edit self) -> Number {
  is_negative = @eat("-")
  @read_digits(is_negative)
}

// Reads one or more items, with commas between them.
pub fn Line.read_list(edit self, read_item: fn(edit Line) fails Mistake) {
  read_item(edit self)
  while @eat(",") { read_item(edit self) }
}

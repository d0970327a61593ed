import ./play

const sample = """
  claim "Ola is silent": never ola speaks when gone
  scene part   # a comment
    when not gone
    when trust < 2
    speaks ola
    trust -= 1 - gold
    set gone, sad
    clear happy if trust < 0
  scene idle
  flag gone, sad = false, happy = true
  counter trust -2..2 = 0, gold 0..9
  character ola
  claim "No idling": never idle plays
  claim "Sad alone": always gone implies sad
  """

test "names can be used above their declarations" {
  story = parse(sample)
  expect story.scenes.map(scene => scene.name) == ["part", "idle"]
  expect play.replay(story, [0, 1]) is some(states)
    and states == [[0, 0, 1, 0, 0], [1, 1, 0, -1, 0], [1, 1, 0, -1, 0]]
  expect play.replay(story, [0, 0]) is none
}

test "each counter adds a claim, after the writer's" {
  claims = parse(sample).claims
  expect claims.map(each => "{each.line} {each.title}") == [
    "1 Ola is silent",
    "13 No idling",
    "14 Sad alone",
    "11 trust stays within -2..2",
    "11 gold stays within 0..9",
  ]
  expect claims[0].forbids == :scenes([0], :is_set(0))
  expect claims[1].forbids == :scenes([1], no_condition())
  expect claims[2].forbids == :state(:opposite(:any_of([:opposite(:is_set(0)), :is_set(1)])))
  expect claims[3].forbids == :overflow(3)
}

test "`stays`, `possible` and `unless` are names wherever a name can come" {
  text = "flag stays, possible\nscene unless\nset stays\nclaim \"x\": stays possible"
  expect parse("{text} possible").claims[0].forbids == :dead_end(:state(:is_set(1)), :any_of([]))
  expect parse("{text} unless plays when stays unless possible").claims[0].forbids
    == :dead_end(:scenes([0], :is_set(0)), :is_set(1))
}

test "a name can have accents and vowel signs that are characters of their own" {
  expect parse("flag z\u{307}al, नमस्ते\nscene s\nset żal").variables.map(each => each.name)
    == ["żal", "नमस्ते"]
}

test "a file saved on Windows reads the same" {
  expect parse("\u{feff}{sample.replace("\n", "\r\n")}") == parse(sample)
}

// These are all of Unicode's line breaks. An editor shows what follows one as a line of its own.
test "a comment never hides the line below it, however its own line ends" {
  ending = each("\n", "\r\n", "\r", "\u{b}", "\u{c}", "\u{85}", "\u{2028}", "\u{2029}")
  (lines, at) = (sample.lines(), each(0..13))
  text = "{lines[..=at].join("\n")} # a note{ending}{lines[at + 1..].join("\n")}"
  if ending.has('\n') {
    expect parse(text) == parse(sample)
  } else {
    expect parse(text) fails Mistake { line: at + 1, .. }
  }
}

test "a mistake is reported with its line" {
  (text, message) = each(
    ("flag a", "`a` is declared twice"),
    ("scene gold", "`gold` is declared twice"),
    ("flag if", "expected a name, but found `if`"),
    ("flag c = 1", "expected true or false, but found `1`"),
    ("counter c 3..1", "the range 3..1 is empty"),
    ("counter c 0..3 = 4", "4 isn't within 0..3"),
    ("when a", "`when` goes above a scene's effects"),
    ("speaks a", "expected a character, but found `a`"),
    ("set gold", "expected a flag, but found `gold`"),
    ("set a b", "expected the end of the line, but found `b`"),
    ("set a, b if not a", "with `if`, each flag needs a line of its own"),
    ("a = 1", "expected when, speaks, set, clear or a counter, but found `a`"),
    ("gold == 1", "expected =, += or -=, but found `==`"),
    ("claim never a", "expected the claim's title, in quotes, but found `never`"),
    ("claim \"x\": a", "expected never, always or stays possible, but found `a`"),
    ("claim \"x\": stays a", "expected `possible`, but found `a`"),
    ("claim \"x\": stays possible", "expected a condition, but found the end of the line"),
    ("claim \"x\": stays possible a unless", "expected a condition, but found the end of the line"),
    ("claim \"x\": stays possible unless a", "`unless` isn't declared"),
    ("claim \"x\": never a unless b", "expected the end of the line, but found `unless`"),
    ("claim \"x\": always a unless b", "expected the end of the line, but found `unless`"),
    ("claim \"x\": never s speaks", "expected `plays`, but found `speaks`"),
  )
  expect parse("flag a, b\ncounter gold 0..1\nscene s\nset a\n{text}") fails Mistake {
    line: 5,
    message,
  }
}

test "swapping the two characters of any operator is a mistake, however it's spaced" {
  (before, after) = (each("", " ", "\t"), each("", " ", "\t"))
  operand = each("1", "-1", "fear", "-fear", "1 - fear", "fear if trust > 0")
  opening = each("trust", "when trust", "trust = 0 if trust")
  operator = each("+=", "-=", "!=", "<=", ">=")
  slip = "{opening}{before}{operator[1..]}{operator[..1]}{after}{operand}"
  expect parse("counter trust -3..3, fear 0..2\nscene s\n{slip}") fails Mistake { line: 3, .. }
}

test "an effect with a negative value is read the same with any spaces that keep `=-` apart" {
  (before, after, operator) = (each("", " "), each("", " "), each("+=", "-=", "= ", "=\t"))
  head = "counter trust -3..3\nscene s\ntrust"
  expect parse("{head}{before}{operator}-{after}1") == parse("{head} {operator} -1")
}

test "a counter is accepted exactly if its range is at most 10,000" (number: i32, small: u16) {
  size = each(0, 10_000, 10_001, Int(small), Int(number).abs(), 4_294_967_295)
  low = each(Int(number), -2_147_483_648, 2_147_483_647 - size)
  if low + size > 2_147_483_647 { return }

  text = "flag calm\ncounter trust 0..3, mood {low}..{low + size}"
  if size <= 10_000 {
    expect parse(text).claims[1].title == "mood stays within {low}..{low + size}"
  } else {
    message = "`mood` is too wide: a counter's highest value may be at most 10,000 above its lowest"
    expect parse(text) fails Mistake { line: 2, message }
  }
}

test "a declaration or a claim ends the scene above it" {
  message = "expected flag, counter, character, scene or claim, but found `set`"
  expect parse("flag a\nscene s\n{each("flag b", "claim \"x\": never a")}\nset a") fails Mistake {
    line: 4,
    message,
  }
}

test "another encoding is refused" {
  expect parse(concat(["\nflag ", [u8(0xbf)]])) fails Mistake {
    line: 2,
    message: "the line isn't UTF-8",
  }
}

test "a damaged file is read or refused, with no panic" (position: u16, new_byte: u8?) {
  var file = copy sample.bytes
  at = Int(position) % file.size
  if new_byte is some(byte) { file[at] = byte } else { file.truncate(at) }
  _ = parse(file) catch mistake { expect 1 <= mistake.line <= 15 }
}

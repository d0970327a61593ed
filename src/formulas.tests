import ./play
import ./tokens { Mistake }

fn parse(text: Str) -> Condition {
  var names = Names(), line = Line(1, text)
  for id, flag in ["a", "b", "c"] { names[flag] = :flag(id) }
  names["gold"] = :counter(3)
  names["ola"] = :character(0)
  condition = read_condition(edit line, names)
  line.finish()
  condition
}

test "operators bind in the usual order" {
  (a, b, c) = (each(false, true), each(false, true), each(false, true))
  state: List<i32> = [i32(Int(a)), i32(Int(b)), i32(Int(c)), 0]
  expect play.is_true(parse("not a and b or c"), state) == (((not a) and b) or c)
  expect play.is_true(parse("not (a or b) or not not c"), state) == (not (a or b) or c)
  expect play.is_true(parse("a or b implies c"), state) == (not (a or b) or c)
  expect play.is_true(parse("a implies b implies c"), state) == (not a or not b or c)
}

test "sums are compared" {
  gold = each(-3..4)
  state: List<i32> = [0, 0, 0, i32(gold)]
  expect play.is_true(parse("gold == 1"), state) == (gold == 1)
  expect play.is_true(parse("gold != 1"), state) == (gold != 1)
  expect play.is_true(parse("-gold < -1"), state) == (gold > 1)
  expect play.is_true(parse("gold + gold - 1 <= 1"), state) == (gold <= 1)
  expect play.is_true(parse("2 - gold > gold"), state) == (gold < 1)
  expect play.is_true(parse("not gold >= 1"), state) == (gold < 1)
}

test "a mistake says what was expected" {
  (text, message) = each(
    ("", "expected a condition, but found the end of the line"),
    ("a and ola", "expected a condition, but found `ola`"),
    ("d", "`d` isn't declared"),
    ("gold", "expected a comparison, such as `>= 1`, but found the end of the line"),
    ("gold > a", "expected a number or a counter, but found `a`"),
    ("a == 1", "expected the end of the line, but found `==`"),
    ("(a", "expected `)`, but found the end of the line"),
  )
  expect parse(text) fails Mistake { line: 1, message }
}

test "endless nesting is refused" {
  expect parse(each("(", "a implies ").repeat(100_000)) fails Mistake {
    line: 1,
    message: "the condition is nested too deeply",
  }
}

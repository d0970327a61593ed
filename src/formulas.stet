// Reads conditions and sums. From the loosest to the tightest, the operators are `implies`, `or`,
// `and`, `not` and the comparisons.
import ./story { Comparison, Condition, SceneId, Sum, VariableId }
import ./tokens { Line }

// What a declared name stands for. Names of all kinds share one table.
pub type Meaning = flag(VariableId) | counter(VariableId) | scene(SceneId) | character(Size)
pub type Names = Map<Text, Meaning>

// Returns the meaning of the next token, if it's a name, without consuming it.
pub fn peek_meaning(line: Line, names: Names) -> Meaning? {
  name = try line.peek_name()
  names.get(name) else fail line.mistake("`{name}` isn't declared")
}

pub fn read_flag(edit line: Line, names: Names) -> VariableId {
  some(:flag(flag)) = peek_meaning(line, names) else fail line.expected("a flag")
  _ = line.read_name("a flag")
  flag
}

pub fn read_counter(edit line: Line, names: Names) -> VariableId {
  some(:counter(counter)) = peek_meaning(line, names) else fail line.expected("a counter")
  _ = line.read_name("a counter")
  counter
}

pub fn read_condition(edit line: Line, names: Names) -> Condition {
  read_implication(edit line, names) catch TooDeep {} {
    fail line.mistake("the condition is nested too deeply")
  }
}

fn read_implication(edit line: Line, names: Names) -> Condition {
  max_depth 200

  var choices: List<Condition> = [read_conjunction(edit line, names)]
  while line.eat("or") { choices.push(read_conjunction(edit line, names)) }
  premise: Condition = if choices.size == 1 { choices.remove(0) } else { :any_of(choices) }
  if not line.eat("implies") { return premise }

  :any_of([:opposite(premise), read_implication(edit line, names)])
}

fn read_conjunction(edit line: Line, names: Names) -> Condition {
  var parts: List<Condition> = [read_negation(edit line, names)]
  while line.eat("and") { parts.push(read_negation(edit line, names)) }
  if parts.size == 1 { parts.remove(0) } else { :all_of(parts) }
}

fn read_negation(edit line: Line, names: Names) -> Condition {
  var is_negated = false
  while line.eat("not") { is_negated = not is_negated }
  inner = read_test(edit line, names)
  if is_negated { :opposite(inner) } else { inner }
}

fn read_test(edit line: Line, names: Names) -> Condition {
  if line.eat("(") {
    inner = read_implication(edit line, names)
    line.skip(")")
    return inner
  }

  if peek_meaning(line, names) is some(:flag(_)) { return :is_set(read_flag(edit line, names)) }

  left = read_sum(edit line, names, "a condition")
  for comparison in Comparison.all {
    if line.eat(comparison.symbol) {
      return :compare(left, comparison, read_sum(edit line, names))
    }
  }

  fail line.expected("a comparison, such as `>= 1`")
}

// Reads numbers and counters that are joined by + and -. With `is_negated`, each sign is reversed.
pub fn read_sum(
  edit line: Line,
  names: Names,
  what: Str = "a number or a counter",
  is_negated: Bool = false,
) -> Sum {
  var sum: Sum = [], is_minus = line.eat("-")
  loop {
    if line.has_digits_next() {
      sum.push(:number(line.read_digits(is_minus != is_negated)))
    } else if peek_meaning(line, names) is some(:counter(_)) {
      counter = read_counter(edit line, names)
      sum.push(if is_minus != is_negated { :minus(counter) } else { :plus(counter) })
    } else {
      fail line.expected(if sum.is_empty() { what } else { "a number or a counter" })
    }

    is_minus = line.eat("-")
    if not is_minus and not line.eat("+") { return sum }
  }
}

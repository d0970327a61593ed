// Reads a story file. README.md describes the format.
//
// Declarations are read first, scenes next and claims last, so a name can be used above the line
// that declares it.
import ./formulas {
  Meaning, Names, peek_meaning, read_condition, read_counter, read_flag, read_sum,
}
import ./story { Claim, Condition, Effect, Forbidden, Scene, SceneId, Story, Sum, Variable }
import ./story { VariableId, max_range, no_condition }
import ./tokens { Line, Mistake }

type Reader {
  story: Story = Story { variables: [], scenes: [], claims: [] },
  names: Names = Names(),
  scenes_by_character: List<List<SceneId>> = [],
  range_claims: List<Claim> = [],
}

// The story's claims are the writer's, and then one for the range of each counter.
pub fn parse(file: [u8]) -> Story fails Mistake {
  var reader = Reader {}, open_scene: SceneId? = none
  var scene_lines = List<(SceneId, Line)>(), claim_lines = List<Line>(), number = 0
  for bytes in (file.strip_prefix("\u{feff}") else file).split('\n') {
    number += 1
    text = bytes.utf8() else fail Mistake { line: number, message: "the line isn't UTF-8" }
    var line = Line(number, text)
    if line.is_at_end() { continue }

    if line.eat("scene") {
      open_scene = reader.declare_scene(edit line)
    } else if line.eat("claim") {
      claim_lines.push(line)
      open_scene = none
    } else if reader.read_declarations(edit line) {
      open_scene = none
    } else {
      scene = open_scene else fail line.expected("flag, counter, character, scene or claim")
      scene_lines.push((scene, line))
    }
  }

  for edit entry in scene_lines { reader.read_scene_line(entry.0, edit entry.1) }
  for edit line in claim_lines { reader.read_claim(edit line) }
  reader.story.claims.append(reader.range_claims)
  reader.story
}

fn Reader.declare(edit self, edit line: Line, meaning: Meaning) -> Text {
  name = line.read_name("a name")
  if @names.has(name) { fail line.mistake("`{name}` is declared twice") }
  @names[name] = meaning
  name
}

fn Reader.declare_scene(edit self, edit line: Line) -> SceneId {
  scene = @story.scenes.size
  name = @declare(edit line, :scene(scene))
  line.finish()
  @story.scenes.push(Scene { name, line: line.number, condition: no_condition(), effects: [] })
  scene
}

// Returns false if the line doesn't declare flags, counters or characters.
fn Reader.read_declarations(edit self, edit line: Line) -> Bool {
  if line.eat("flag") {
    line.read_list((edit rest) => @declare_flag(edit rest))
  } else if line.eat("counter") {
    line.read_list((edit rest) => @declare_counter(edit rest))
  } else if line.eat("character") {
    line.read_list((edit rest) => @declare_character(edit rest))
  } else {
    return false
  }

  line.finish()
  true
}

fn Reader.declare_flag(edit self, edit line: Line) {
  name = @declare(edit line, :flag(@story.variables.size))
  var is_set = false
  if line.eat("=") {
    is_set = line.eat("true")
    if not is_set and not line.eat("false") { fail line.expected("true or false") }
  }

  start: i32 = if is_set { 1 } else { 0 }
  @story.variables.push(Variable { name, kind: :flag, low: 0, high: 1, start })
}

fn Reader.declare_counter(edit self, edit line: Line) {
  counter = @story.variables.size
  name = @declare(edit line, :counter(counter))
  low = line.read_number()
  line.skip("..")
  high = line.read_number()
  start = if line.eat("=") { line.read_number() } else { low }
  if low > high { fail line.mistake("the range {low}..{high} is empty") }
  if not low <= start <= high { fail line.mistake("{start} isn't within {low}..{high}") }
  if Int(high) - low > max_range {
    limit = "at most {max_range.with_commas()} above its lowest"
    fail line.mistake("`{name}` is too wide: a counter's highest value may be {limit}")
  }

  title = "{name} stays within {low}..{high}"
  @range_claims.push(Claim { title, line: line.number, forbids: :overflow(counter) })
  @story.variables.push(Variable { name, kind: :counter, low, high, start })
}

fn Reader.declare_character(edit self, edit line: Line) {
  _ = @declare(edit line, :character(@scenes_by_character.size))
  @scenes_by_character.push([])
}

fn Reader.read_scene_line(edit self, id: SceneId, edit line: Line) {
  edit scene = @story.scenes[id]
  if line.eat("when") {
    if not scene.effects.is_empty() { fail line.mistake("`when` goes above a scene's effects") }
    :all_of(parts) = edit scene.condition else panic("a scene starts with an empty `all_of`")
    parts.push(read_condition(edit line, @names))
  } else if line.eat("speaks") {
    line.read_list((edit rest) => {
      some(:character(who)) = peek_meaning(rest, @names) else fail rest.expected("a character")
      _ = rest.read_name("a character")
      @scenes_by_character[who].push(id)
    })
  } else {
    scene.effects.append(read_effects(edit line, @names))
  }

  line.finish()
}

fn read_effects(edit line: Line, names: Names) -> List<Effect> {
  var changes = List<(VariableId, Sum)>()
  if line.eat("set") {
    line.read_list((edit rest) => changes.push((read_flag(edit rest, names), [:number(1)])))
  } else if line.eat("clear") {
    line.read_list((edit rest) => changes.push((read_flag(edit rest, names), [:number(0)])))
  } else if peek_meaning(line, names) is some(:counter(_)) {
    counter = read_counter(edit line, names)
    changes.push((counter, read_new_value(edit line, names, counter)))
  } else {
    fail line.expected("when, speaks, set, clear or a counter")
  }

  var condition = no_condition()
  if line.eat("if") {
    // In `set a, b if not a`, nobody could tell whether b is meant to be set.
    if changes.size > 1 {
      fail line.mistake("with `if`, each flag needs a line of its own")
    }

    condition = read_condition(edit line, names)
  }

  changes.map(((variable, value)) => Effect { variable, value, condition })
}

fn read_new_value(edit line: Line, names: Names, counter: VariableId) -> Sum {
  if line.goes_on_with("=-") {
    fail line.mistake("`=-` is unclear: write `-=` to subtract, or `= -` to give a negative value")
  }

  if line.eat("=") { return read_sum(edit line, names) }
  is_negated = line.eat("-=")
  if not is_negated and not line.eat("+=") { fail line.expected("=, += or -=") }

  var sum: Sum = [:plus(counter)]
  sum.append(read_sum(edit line, names, is_negated: is_negated))
  sum
}

fn Reader.read_claim(edit self, edit line: Line) {
  title = line.read_quoted("the claim's title, in quotes")
  line.skip(":")
  forbids = @read_forbidden(edit line)
  line.finish()
  @story.claims.push(Claim { title, line: line.number, forbids })
}

fn Reader.read_forbidden(self, edit line: Line) -> Forbidden {
  if line.eat("always") { return :state(:opposite(read_condition(edit line, @names))) }
  if line.eat("never") { return @read_target(edit line) }
  if not line.eat("stays") { fail line.expected("never, always or stays possible") }

  line.skip("possible")
  target = @read_target(edit line)
  :dead_end(
    target,
    if line.eat("unless") { read_condition(edit line, @names) } else { :any_of([]) },
  )
}

fn Reader.read_target(self, edit line: Line) -> Forbidden {
  (scenes, verb): (List<SceneId>, Str) = match peek_meaning(line, @names) {
    some(:scene(scene)) => ([scene], "plays")
    some(:character(who)) => (@scenes_by_character[who], "speaks")
    else => return :state(read_condition(edit line, @names))
  }

  _ = line.read_name("a scene or a character")
  line.skip(verb)
  :scenes(scenes, if line.eat("when") { read_condition(edit line, @names) } else { no_condition() })
}

// What a story is made of. play.stet says what it means to play one.

// Positions in a Story's lists.
pub type VariableId = Size
pub type SceneId = Size

// Every number in a story fits in 32 bits, so that sums of them fit in 64.
pub type Number = i32

pub data Story { variables: List<Variable>, scenes: List<Scene>, claims: List<Claim> }

pub type Kind = flag | counter

// How far a counter's highest value may be above its lowest. A search can take a step for each.
pub const max_range = 10_000

// A flag is a variable from 0 to 1.
pub data Variable { name: Text, kind: Kind, low: Number, high: Number, start: Number }
  where low <= start <= high and Int(high) - low <= max_range

// A scene can be played, any number of times, whenever its condition is true.
pub data Scene { name: Text, line: Int, condition: Condition, effects: List<Effect> }

// Gives the variable a new value if the condition is true. It sees the scene's earlier effects.
pub data Effect { variable: VariableId, value: Sum, condition: Condition }

pub type Sum = List<Term>
pub type Term = number(Number) | plus(VariableId) | minus(VariableId)

pub type Condition =
  | is_set(VariableId)
  | compare(Sum, Comparison, Sum)
  | opposite(Condition)
  | all_of(List<Condition>)
  | any_of(List<Condition>)

pub table Comparison | symbol: Str | if_less: Bool | if_equal: Bool | if_greater: Bool {
  equal              | "=="        | false         | true           | false
  different          | "!="        | true          | false          | true
  less               | "<"         | true          | false          | false
  at_most            | "<="        | true          | true           | false
  greater            | ">"         | false         | false          | true
  at_least           | ">="        | false         | true           | true
}

pub data Claim { title: Text, line: Int, forbids: Forbidden }

// The thing that a claim says never happens.
pub type Forbidden =
  | state(Condition)                  // The game is in a state where the condition is true.
  | scenes(List<SceneId>, Condition)  // One of the scenes begins in such a state.
  | overflow(VariableId)              // A scene takes the counter out of its range.
  | dead_end(Forbidden, Condition)    // The target can no longer happen, and the excuse is false.

pub fn no_condition() -> Condition { :all_of([]) }

pub fn Variable.allows(self, value: Int) -> Bool { @low <= value <= @high }

// Returns how many bits the variable takes.
pub fn Variable.width(self) -> Size { u64(Int(@high) - @low).bit_width() }

// Returns the story as it would be if a new game began in this state.
pub fn Story.resumed_at(self, state: [Number]) -> Story {
  claim result.scenes == @scenes and result.variables.size == @variables.size
  claim every id, variable in result.variables {
    variable.low == @variables[id].low
      and variable.high == @variables[id].high
      and state.get(id) == variable.start
  }

  variables = List.filled_by(@variables.size, id => Variable { ..@variables[id], start: state[id] })
  Story { variables, scenes: @scenes, claims: [] }
}

pub fn variables_in(sum: Sum) -> List<VariableId> {
  sum.filter_map(term => if term is :plus(variable) | :minus(variable) { variable } else { none })
}

// Returns the variables that a condition reads, in the order they're written, with any repeats.
pub fn Condition.variables(self) -> List<VariableId> {
  match self {
    :is_set(flag) => [flag]
    :compare(left, _, right) => variables_in(left) + variables_in(right)
    :opposite(inner) => inner.variables()
    :all_of(parts) | :any_of(parts) => parts.flat_map(part => part.variables())
  }
}

pub fn Effect.inputs(self) -> List<VariableId> { variables_in(@value) + @condition.variables() }

// Returns each variable that a scene reads or changes, once.
pub fn Scene.variables(self) -> List<VariableId> {
  claim every effect in @effects { result.has(effect.variable) }

  var found = Set.of(@condition.variables())
  for effect in @effects {
    found.add(effect.variable)
    found.extend(effect.inputs())
  }

  found.keys()
}

// Plays scenes knowing only a few of the variables. Whatever the others hold, what really happens
// is proved to be among the things that it says may happen.
import ./goals { Goal }
import ./rules
import ./story { Condition, Effect, Number, Scene, Term, Variable, VariableId }

// The values of some variables, in their order.
pub type Row = List<Number>

pub spec fn row_of(ids: [VariableId], state: [Number]) -> [Number] {
  ids.map(id => state.get(id) else 0)
}

pub data Glimpse { variables: [Variable], ids: [VariableId], row: [Number] }

pub spec fn Glimpse.is_of(self, state: [Number]) -> Bool { @row == row_of(@ids, state) }

fn Glimpse.value_of(self, term: Term) -> Int? {
  claim every state: List<Number> {
    if @is_of(state) and result is some(value) { value == rules.value_of(term, state) }
  }

  match term {
    :number(number) => Int(number)
    :plus(id) => Int(@row[try @ids.find(id)])
    :minus(id) => -Int(@row[try @ids.find(id)])
  }
}

fn Glimpse.total(self, sum: [Term]) -> Int? {
  claim every state: List<Number> {
    if @is_of(state) and result is some(value) { value == rules.total(sum, state) }
  }

  var total = 0
  for term in sum { total += try @value_of(term) }

  total
}

fn Glimpse.may_be(self, condition: Condition, wanted: Bool) -> Bool {
  claim every state: List<Number> {
    if @is_of(state) and rules.is_true(condition, state) == wanted { result }
  }

  match condition {
    :is_set(flag) => {
      value = @value_of(:plus(flag)) else return true
      (value == 1) == wanted
    }
    :compare(left, comparison, right) => {
      (some(a), some(b)) = (@total(left), @total(right)) else return true
      wanted
        == if a < b {
          comparison.if_less
        } else if a == b {
          comparison.if_equal
        } else {
          comparison.if_greater
        }
    }
    :opposite(inner) => @may_be(inner, not wanted)
    :all_of(parts) | :any_of(parts) => {
      needs_all = wanted == (condition is :all_of(_))
      for part in parts {
        if @may_be(part, wanted) != needs_all { return not needs_all }
      }

      needs_all
    }
  }
}

fn Glimpse.with_value(self, id: VariableId, value: Number) -> Row {
  claim every state: List<Number> {
    if @is_of(state) and id < state.size { result == row_of(@ids, state.with_item_at(id, value)) }
  }

  List.filled_by(@ids.size, at => if @ids[at] == id { value } else { @row[at] })
}

// If the sum isn't known, it tries every value in the variable's range. That would be slow for a
// wide counter, so stages.stet doesn't follow a wide act that's set from another counter.
fn Glimpse.after_effect(self, effect: Effect) -> List<Row> {
  claim every state: List<Number> {
    if @is_of(state) and rules.after_effect(@variables, effect, state) is some(next) {
      result.has(row_of(@ids, next))
    }
  }

  var rows = List<Row>()
  if @may_be(effect.condition, true) {
    (variable, value) = (@variables[effect.variable], @total(effect.value))
    (low, high) = (
      max(Int(variable.low), value else variable.low),
      min(Int(variable.high), value else variable.high),
    )
    for each_value in low..high + 1 {
      invariant every state: List<Number> {
        if @is_of(state)
            and rules.is_true(effect.condition, state)
            and rules.total(effect.value, state) < each_value
            and rules.after_effect(@variables, effect, state) is some(next) {
          rows.has(row_of(@ids, next))
        }
      }

      rows.push(@with_value(effect.variable, Number(each_value)))
    }
  }

  if @may_be(effect.condition, false) { rows.push(@row) }
  rows
}

fn advance(variables: [Variable], ids: [VariableId], edit rows: List<Row>, effect: Effect) {
  claim follow(variables, ids, old rows, effect, rows)

  if not ids.has(effect.variable) { return }
  earlier = replace(edit rows, [])
  for at, row in earlier {
    invariant follow(variables, ids, earlier[..at], effect, rows)

    found = Glimpse { variables, ids, row }.after_effect(effect)
    rows.append(found.filter(next => not rows.has(next)))
  }
}

spec fn follow(
  variables: [Variable],
  ids: [VariableId],
  before: [Row],
  effect: Effect,
  after: [Row],
) -> Bool {
  every state: List<Number> {
    if before.has(row_of(ids, state))
        and rules.after_effect(variables, effect, state) is some(next) {
      after.has(row_of(ids, next))
    }
  }
}

fn Glimpse.after_effects(self, effects: [Effect]) -> List<Row> {
  claim @may_end_in(effects, result)

  var rows: List<Row> = [@row]
  for effect in effects { advance(@variables, @ids, edit rows, effect) }

  rows
}

spec fn Glimpse.may_end_in(self, effects: [Effect], rows: [Row]) -> Bool {
  every state: List<Number> {
    if @is_of(state) and rules.after_effects(@variables, effects, state) is some(next) {
      rows.has(row_of(@ids, next))
    }
  }
}

// Returns the rows that a scene may leave.
pub fn Glimpse.after_scene(self, scene: Scene) -> List<Row> {
  claim every state: List<Number> {
    if @is_of(state) and rules.after_scene(@variables, scene, state) is some(next) {
      result.has(row_of(@ids, next))
    }
  }

  if @may_be(scene.condition, true) { @after_effects(scene.effects) } else { [] }
}

fn Glimpse.may_overflow(self, effect: Effect) -> Bool {
  claim every state: List<Number> {
    if @is_of(state)
        and state.size == @variables.size
        and rules.after_effect(@variables, effect, state) is none {
      result
    }
  }

  is_allowed = @total(effect.value) is some(value) and @variables[effect.variable].allows(value)
  not is_allowed and @may_be(effect.condition, true)
}

pub fn Glimpse.may_pass(self, goal: Goal) -> Bool {
  claim every state: List<Number> {
    if @is_of(state) and state.size == @variables.size and goal.is_passed(@variables, state) {
      result
    }
  }

  if not @may_be(goal.condition, true) { return false }
  last = goal.effects.last() else return true
  @after_effects(goal.effects[..goal.effects.size - 1])
    .any(row => Glimpse { ..self, row }.may_overflow(last))
}

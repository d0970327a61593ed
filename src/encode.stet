// Turns any scene or goal into a diagram over the bits of a state. It's needed only for those that
// tie groups together, as `trust = gold` does, or that have a wide counter.
//
// Each bit has an even level, and its next value has the odd level after that. Where a diagram
// doesn't test a bit's next value, the bit keeps its value. A scene gives a state at most one
// successor, so the test of a bit that it changes is never reduced away.
//
// A diagram is for one stage, in which the counter of the stages is just a number.
import ./bdd { Bdd, Level, Pool, empty, full }
import ./charts { Chart }
import ./goals { Goal }
import ./layout { Bits, Layout }
import ./story { Condition, Effect, Number, Scene, Sum, Variable, VariableId }
import ./words { Word }

fn current_level(bit: Size) -> Level { Level(2 * bit) }
fn next_level(bit: Size) -> Level { Level(2 * bit + 1) }

// What the variables hold partway through a scene, in terms of the state in which it began.
type Values { layout: read Layout, stage: Size, changed: Map<VariableId, Word> = Map() }

fn Values.diagrams(self) -> List<Bdd> { @changed.values().flat_map(word => word) }

fn Values.of(self, edit pool: Pool, variable: VariableId) -> Word {
  if @changed.get(variable) is some(word) { return word }
  if @layout.stages.ids.has(variable) { return words.constant(@layout.stages.rows[@stage][0]) }

  field = @layout.fields[variable]
  stored = words.unsigned(field.bits.map(bit => pool.bit(current_level(bit))))
  if field.low == 0 { stored } else { words.add(edit pool, stored, words.constant(field.low)) }
}

fn Values.total(self, edit pool: Pool, sum: Sum) -> Word {
  mark = pool.mark()
  var total = words.constant(0)
  for term in sum {
    total = match term {
      :number(number) => words.add(edit pool, total, words.constant(number))
      :plus(variable) => words.add(edit pool, total, @of(edit pool, variable))
      :minus(variable) => words.subtract(edit pool, total, @of(edit pool, variable))
    }

    pool.release(mark, keeping: total)
  }

  total
}

fn Values.where_true(self, edit pool: Pool, condition: Condition) -> Bdd {
  mark = pool.mark()
  var states = empty
  match condition {
    :is_set(flag) => states = @of(edit pool, flag)[0]
    :compare(left, comparison, right) => {
      gap = words.subtract(edit pool, @total(edit pool, left), @total(edit pool, right))
      (less, equal) = (words.where_negative(gap), words.where_zero(edit pool, gap))
      if comparison.if_greater { states = pool.complement(pool.union(less, equal)) }
      if comparison.if_equal { states = pool.union(states, equal) }
      if comparison.if_less { states = pool.union(states, less) }
    }
    :opposite(inner) => states = pool.complement(@where_true(edit pool, inner))
    :all_of(parts) => {
      states = full
      for part in parts {
        states = pool.intersection(states, @where_true(edit pool, part))
        pool.release(mark, keeping: [states])
      }
    }
    :any_of(parts) => for part in parts {
      states = pool.union(states, @where_true(edit pool, part))
      pool.release(mark, keeping: [states])
    }
  }

  pool.release(mark, keeping: [states])
  states
}

// Plays effects from some states, and returns those in which none of them overflows.
fn Values.play(
  edit self,
  edit pool: Pool,
  variables: [Variable],
  effects: [Effect],
  from: Bdd,
) -> Bdd {
  mark = pool.mark()
  var playable = from
  for effect in effects {
    variable = variables[effect.variable]
    applies = @where_true(edit pool, effect.condition)
    value = @total(edit pool, effect.value)
    outside = where_outside(edit pool, value, variable.low, variable.high)
    playable = pool.difference(playable, pool.intersection(applies, outside))

    before = @of(edit pool, effect.variable)
    @changed[effect.variable] = words.choose(edit pool, applies, value, before)
    pool.release(mark, keeping: @diagrams() + [playable])
  }

  playable
}

// Relates each state in which a scene can be played to the next, if it leads from one stage to the
// other.
pub fn scene_relation(
  edit pool: Pool,
  variables: [Variable],
  layout: Layout,
  scene: Scene,
  from: Size,
  to: Size,
) -> Bdd {
  var values = Values { layout, stage: from }
  open = values.where_true(edit pool, scene.condition)
  playable = values.play(edit pool, variables, scene.effects, open)
  relate(edit pool, playable, values, to)
}

pub fn goal_states(
  edit pool: Pool,
  variables: [Variable],
  layout: Layout,
  goal: Goal,
  stage: Size,
) -> Bdd {
  var values = Values { layout, stage }
  var open = values.where_true(edit pool, goal.condition)
  if goal.chart is some(chart) {
    open = pool.intersection(open, charted_states(edit pool, layout, chart))
  }

  if goal.effects.is_empty() { return open }

  last = goal.effects.size - 1
  before_last = values.play(edit pool, variables, goal.effects[..last], open)
  after_last = values.play(edit pool, variables, goal.effects[last..], before_last)
  pool.difference(before_last, after_last)
}

fn charted_states(edit pool: Pool, layout: Layout, chart: Chart) -> Bdd {
  bits = chart.ids.map(id => layout.fields[id].bits)
  var sets: List<Bdd> = [empty, full]
  for decision in chart.decisions {
    is_set = pool.bit(current_level(bits[decision.place][decision.bit]))
    sets.push(pool.choose(is_set, sets[decision.if_set], sets[decision.if_clear]))
  }

  sets[chart.top]
}

fn where_outside(edit pool: Pool, value: Word, low: Number, high: Number) -> Bdd {
  below = words.where_negative(words.subtract(edit pool, value, words.constant(low)))
  above = words.where_negative(words.subtract(edit pool, words.constant(high), value))
  pool.union(below, above)
}

// Ties the next value of each variable that a scene changes to what the scene leaves in it.
fn relate(edit pool: Pool, playable: Bdd, values: Values, next_stage: Size) -> Bdd {
  mark = pool.mark()
  var relation = playable
  for variable, value in values.changed {
    if values.layout.stages.ids.has(variable) {
      wanted = words.constant(values.layout.stages.rows[next_stage][0])
      arrives = words.where_zero(edit pool, words.subtract(edit pool, value, wanted))
      relation = pool.intersection(relation, arrives)
      continue
    }

    field = values.layout.fields[variable]
    stored =
      words.low_bits(words.subtract(edit pool, value, words.constant(field.low)), field.bits.size)
    for at, bit in field.bits {
      disagrees = pool.exclusive_or(pool.bit(next_level(bit)), stored[at])
      relation = pool.difference(relation, disagrees)
    }

    pool.release(mark, keeping: [relation])
  }

  relation
}

pub fn first_bit(pool: Pool, diagram: Bdd) -> Size { pool.top_level(diagram) / 2 }

// Returns each pattern that some bits may go to, with what's then left of a diagram that tests no
// earlier bit.
pub fn outcomes(pool: Pool, diagram: Bdd, bits: Bits, from: Int) -> List<(Int, Bdd)> {
  var found: List<(Int, Bdd)> = [(0, diagram)]
  for at in 0..bits.width {
    (bit, before) = (bits.first + at, (from >> (bits.width - 1 - at)) & 1)
    for (to, rest) in replace(edit found, []) {
      (if_off, if_on) = pool.branches(rest, current_level(bit))
      (to_off, to_on) = pool.branches(if before == 1 { if_on } else { if_off }, next_level(bit))
      for after, below in [to_off, to_on] {
        if below != empty and (after == before or to_off != to_on) {
          found.push((2 * to + after, below))
        }
      }
    }
  }

  found
}

// Turns a story's conditions and scenes into diagrams.
import ./bdd { Bdd, Pool, empty, full }
import ./layout { Layout }
import ./story { Condition, Forbidden, Number, Scene, Story, Sum, VariableId }
import ./words { Word }

pub data EncodedScene {
  open: Bdd,                           // the states in which it can begin
  relation: Bdd,                       // from each state in which it can be played to the next
  overflows: List<(VariableId, Bdd)>,  // the states in which it takes a counter out of its range
}

// What the variables hold partway through a scene, in terms of the state in which it began.
type Values { layout: read Layout, changed: Map<VariableId, Word> = Map() }

fn Values.diagrams(self) -> List<Bdd> { @changed.values().flat_map(word => word) }

fn states_of(overflows: [(VariableId, Bdd)]) -> List<Bdd> { overflows.map(((_, states)) => states) }

fn Values.of(self, edit pool: Pool, variable: VariableId) -> Word {
  if @changed.get(variable) is some(word) { return word }

  field = @layout.fields[variable]
  stored = words.unsigned(field.bits().map(bit => pool.bit(bdd.current_level(bit))))
  if field.low == 0 { stored } else { words.add(edit pool, stored, words.constant(field.low)) }
}

fn Values.total(self, edit pool: Pool, sum: Sum) -> Word {
  mark = pool.mark()
  var total = words.constant(0)
  for term in sum {
    total = match term {
      :number(number) => words.add(edit pool, total, words.constant(number))
      :plus(variable) => words.add(edit pool, total, @of(edit pool, variable))
      :minus(variable) => words.subtract(edit pool, total, @of(edit pool, variable))
    }

    pool.release(mark, keeping: total)
  }

  total
}

fn Values.where_true(self, edit pool: Pool, condition: Condition) -> Bdd {
  mark = pool.mark()
  var states = empty
  match condition {
    :is_set(flag) => states = @of(edit pool, flag)[0]
    :compare(left, comparison, right) => {
      gap = words.subtract(edit pool, @total(edit pool, left), @total(edit pool, right))
      (less, equal) = (words.where_negative(gap), words.where_zero(edit pool, gap))
      if comparison.if_greater { states = pool.complement(pool.union(less, equal)) }
      if comparison.if_equal { states = pool.union(states, equal) }
      if comparison.if_less { states = pool.union(states, less) }
    }
    :opposite(inner) => states = pool.complement(@where_true(edit pool, inner))
    :all_of(parts) => {
      states = full
      for part in parts {
        states = pool.intersection(states, @where_true(edit pool, part))
        pool.release(mark, keeping: [states])
      }
    }
    :any_of(parts) => for part in parts {
      states = pool.union(states, @where_true(edit pool, part))
      pool.release(mark, keeping: [states])
    }
  }

  pool.release(mark, keeping: [states])
  states
}

// Returns the set that has just this state.
pub fn only_state(edit pool: Pool, layout: Layout, state: [Number]) -> Bdd {
  mark = pool.mark()
  var set = full
  for bit in reverse 0..layout.bit_count() {
    level = bdd.current_level(bit)
    is_on = pool.bit(level)
    set = if layout.bit_at(state, level) {
      pool.intersection(set, is_on)
    } else {
      pool.difference(set, is_on)
    }

    pool.release(mark, keeping: [set])
  }

  set
}

pub fn encode_scene(edit pool: Pool, story: Story, layout: Layout, scene: Scene) -> EncodedScene {
  mark = pool.mark()
  var values = Values { layout }, overflows = List<(VariableId, Bdd)>()
  open = values.where_true(edit pool, scene.condition)
  var playable = open
  for effect in scene.effects {
    variable = story.variables[effect.variable]
    applies = values.where_true(edit pool, effect.condition)
    value = values.total(edit pool, effect.value)
    outside = where_outside(edit pool, value, variable.low, variable.high)
    overflow = pool.intersection(playable, pool.intersection(applies, outside))
    if overflow != empty { overflows.push((effect.variable, overflow)) }
    playable = pool.difference(playable, overflow)

    before = values.of(edit pool, effect.variable)
    values.changed[effect.variable] = words.choose(edit pool, applies, value, before)
    pool.release(mark, keeping: values.diagrams() + states_of(overflows) + [open, playable])
  }

  relation = relate(edit pool, playable, values)
  pool.release(mark, keeping: states_of(overflows) + [open, relation])
  EncodedScene { open, relation, overflows }
}

fn where_outside(edit pool: Pool, value: Word, low: Number, high: Number) -> Bdd {
  below = words.where_negative(words.subtract(edit pool, value, words.constant(low)))
  above = words.where_negative(words.subtract(edit pool, words.constant(high), value))
  pool.union(below, above)
}

// Ties the next value of each variable that a scene changes to what the scene leaves in it.
fn relate(edit pool: Pool, playable: Bdd, values: Values) -> Bdd {
  mark = pool.mark()
  var relation = playable
  for variable, value in values.changed {
    field = values.layout.fields[variable]
    stored =
      words.low_bits(words.subtract(edit pool, value, words.constant(field.low)), field.width)
    for at, bit in field.bits() {
      disagrees = pool.exclusive_or(pool.bit(bdd.next_level(bit)), stored[at])
      relation = pool.difference(relation, disagrees)
    }

    pool.release(mark, keeping: [relation])
  }

  relation
}

// Returns the states of `within` that a claim forbids, or in which a scene that it forbids can
// begin.
pub fn forbidden_states(
  edit pool: Pool,
  layout: Layout,
  scenes: [EncodedScene],
  forbids: Forbidden,
  within: Bdd,
) -> Bdd {
  values = Values { layout }
  match forbids {
    :state(condition) => pool.intersection(within, values.where_true(edit pool, condition))
    :scenes(ids, condition) => {
      candidates = pool.intersection(within, values.where_true(edit pool, condition))
      in_any(edit pool, candidates, ids.map(id => scenes[id].open))
    }
    :overflow(counter) => {
      overflows = scenes.flat_map(scene => scene.overflows.filter(((id, _)) => id == counter))
      in_any(edit pool, within, states_of(overflows))
    }
  }
}

// Narrows each set before it's added, since their union over all states can be far larger.
fn in_any(edit pool: Pool, candidates: Bdd, sets: [Bdd]) -> Bdd {
  mark = pool.mark()
  var found = empty
  for set in sets {
    found = pool.union(found, pool.intersection(candidates, set))
    pool.release(mark, keeping: [found])
  }

  found
}

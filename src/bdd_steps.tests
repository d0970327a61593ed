import random
import ./audit { Audit }

// The plain version of a state is a number whose digits are the blocks' values. The first two
// blocks are the stage.
const counts: List<ValueCount> = [2, 2, 3, 1, 5, 2]
const state_count = 120

fn values_of(state: Int) -> List<Value> {
  [state / 60, state / 30 % 2, state / 10 % 3, 0, state / 2 % 5, state % 2].map(
    value => Value(value)
  )
}

// For each block, what each value becomes, if the rule allows that value.
type Rule = List<List<Value?>>

fn any_rule(edit rng: random.Rng) -> Rule {
  List.filled_by(counts.size, block => {
    is_touched = rng.chance(0.5)
    List.filled_by(counts[block], value => {
      if not is_touched { return some(Value(value)) }
      lowest = if block < stage_blocks { value } else { 0 }
      if rng.chance(0.2) { none } else { Value(lowest + rng.below(counts[block] - lowest)) }
    })
  })
}

fn follow(rule: Rule, state: Int) -> Int? {
  var next = 0
  for block, value in values_of(state) { next = next * counts[block] + (try rule[block][value]) }
  next
}

fn relation_of(edit all: Relations, rule: Rule) -> Relation? {
  var rest = identity
  for block, results in reverse rule {
    var moves = List<Move>()
    for from, found in results {
      if found is some(to) { moves.push(Move { from: Value(from), to, rest }) }
    }

    rest = try all.add(Block(block), moves)
  }

  rest
}

// Returns one relation that does what either of two does, by merging them at the first block after
// the stage.
fn tangled(edit all: Relations, a: Relation, b: Relation) -> Relation {
  var merged = List<Passage>()
  for (from, to), moves in (all.passages_of(a) + all.passages_of(b)).group_by(
    move => (move.from, move.to)
  ) {
    below = moves.flat_map(move => all.moves_at(move.rest, 2))
    merged.push(Passage { from, to, rest: all.add(2, below) else panic("it has moves") })
  }

  all.add_passages(merged) else panic("it has moves")
}

fn Pool.of_states(edit self, states: Set<Int>) -> Bdd {
  mark = @mark()
  var set = empty
  for state in states {
    set = @union(set, @states_with(values_of(state).map(value => some(value)), counts))
    @release(mark, keeping: [set])
  }

  set
}

data Sample {
  rules: List<Rule>,
  chosen: List<Relation>,
  states: Set<Int>,
  all: Relations,
  forward: Steps,
  backward: Steps,
}

fn Pool.sample(edit self, seed: Int, state_draws: Int) -> Sample {
  var rng = random.new(seed), all = Relations(counts)
  rules = List.filled_by(rng.below(9), _ => any_rule(edit rng))
  var chosen = rules.filter_map(rule => relation_of(edit all, rule))
  if chosen.size >= 2 and rng.chance(0.5) {
    last = chosen.remove(chosen.size - 1)
    chosen[0] = tangled(edit all, chosen[0], last)
  }

  reversed = all.reversed(chosen)
  states = Set.of(List.filled_by(state_draws, _ => rng.below(state_count)))
  Sample {
    rules,
    states,
    forward: @steps(all, chosen),
    backward: @steps(all, reversed),
    chosen,
    all,
  }
}

fn plain_expand(is_forward: Bool, states: Set<Int>, rules: [Rule]) -> Set<Int> {
  var grown = copy states
  for before in 0..state_count {
    for after in rules.filter_map(rule => follow(rule, before)) {
      if is_forward and states.has(before) { grown.add(after) }
      if not is_forward and states.has(after) { grown.add(before) }
    }
  }

  grown
}

test "a set advances as its states do" (is_forward: Bool, seed: u32, size: u8) {
  var pool = Pool(160)
  sample = pool.sample(seed, size % 16)
  steps = if is_forward { sample.forward } else { sample.backward }
  mark = pool.mark()
  var states = sample.states, set = pool.of_states(states)
  for _ in 0..4 {
    set = pool.expand(sample.all, steps, set)
    pool.release(mark, keeping: [set])
    states = plain_expand(is_forward, states, sample.rules)
    expect set == pool.of_states(states)
  }
}

test "saturation finds what repeated steps do" (is_forward: Bool, seed: u32) {
  var pool = Pool(160)
  sample = pool.sample(seed, 1)
  var states = sample.states, size = 0
  steps = if is_forward { sample.forward } else { sample.backward }
  saturated = pool.saturate(sample.all, steps, pool.of_states(states))
  while states.size > size {
    size = states.size
    states = plain_expand(is_forward, states, sample.rules)
  }

  expect saturated == pool.of_states(states)
}

test "an audit accepts all that a step leads to, and notices any state that's missing" {
  for seed in 0..100 {
    var pool = Pool(10_000)
    sample = pool.sample(seed, 1 + seed % 40)
    grown = plain_expand(true, sample.states, sample.rules)
    (before, after) = (pool.of_states(sample.states), pool.of_states(grown))
    for state in 0..state_count {
      only = pool.of_states(Set.of([state]))
      lacking = [pool.difference(after, only), pool.complement(only)]
      audit = Audit { pool, all: sample.all }
      for set in lacking {
        expect audit.is_chain(sample.chosen, [empty, before, set]) == not grown.has(state)
      }

      expect audit.has_state(after, values_of(state)) == grown.has(state)
      expect audit.avoids(sample.chosen, [empty, only])
        == sample.rules.all(rule => follow(rule, state) is none)
    }
  }
}

fn Pool.leave_room_for(edit self, spare: Int) {
  while @nodes.size < @max_nodes - spare { _ = @make(Level(100 + @nodes.size), empty, full) }
}

// A diagram that's freed too soon no longer equals the same set when that's built again.
test "a collection at any point of an operation leaves its result intact" {
  (operation, collects_again) = (each(0..6), each(false, true))
  for seed in 0..30 {
    var original = Pool(1000)
    sample = original.sample(seed, 6)
    set = original.of_states(sample.states)
    for spare in 0..200 {
      var pool = copy original
      pool.leave_room_for(spare)
      first = pool.operate(operation, set, sample)
      if pool.collections == 0 { break }
      if collects_again { pool.make_room([]) }
      pool.memos.fill(empty_slot)
      expect first == pool.operate(operation, set, sample)
    }
  }
}

fn Pool.operate(edit self, operation: Int, set: Bdd, sample: Sample) -> Bdd {
  match operation {
    0 => @expand(sample.all, sample.forward, set)
    1 => @expand(sample.all, sample.backward, set)
    2 => @saturate(sample.all, sample.forward, set)
    3 => @saturate(sample.all, sample.backward, set)
    4 => @union(set, @bit(level_of(5, 0)))
    else => @state_intersection(set, @bit(level_of(5, 0)), counts)
  }
}

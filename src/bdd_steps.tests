type Bit = Int where 0 <= it < 6

// If the bit `test` has the value `wanted`, it copies `source` to `target`, perhaps inverted, and
// sets the bit `also`.
data Move { test: Bit, wanted: Bool, source: Bit, target: Bit, inverts: Bool, also: Bit }

fn is_on(state: Int, bit: Int) -> Bool { (state >> bit) & 1 == 1 }

fn Move.after(self, state: Int) -> Int? {
  if is_on(state, @test) != @wanted { return none }
  value = Int(is_on(state, @source) != @inverts)
  ((state | (1 << @also)) & ~(1 << @target)) | (value << @target)
}

fn Pool.literal(edit self, level: Level, value: Bool) -> Bdd {
  bit = @bit(level)
  if value { bit } else { @complement(bit) }
}

fn Pool.relation(edit self, move: Move) -> Bdd {
  mark = @mark()
  guard = @literal(current_level(move.test), move.wanted)
  opposite = @literal(current_level(move.source), move.inverts)
  copies = @exclusive_or(@bit(next_level(move.target)), opposite)
  sets = if move.also == move.target { full } else { @bit(next_level(move.also)) }
  relation = @intersection(guard, @intersection(copies, sets))
  @release(mark, keeping: [relation])
  relation
}

fn Pool.of_states(edit self, states: Set<Int>) -> Bdd {
  mark = @mark()
  var set = empty
  for state in states {
    var only = full
    for bit in reverse 0..6 {
      only = @intersection(only, @literal(current_level(bit), is_on(state, bit)))
    }

    set = @union(set, only)
    @release(mark, keeping: [set])
  }

  set
}

fn plain_expand(direction: Direction, states: Set<Int>, moves: [Move]) -> Set<Int> {
  var grown = copy states
  for before in 0..64 {
    for after in moves.filter_map(move => move.after(before)) {
      if direction is :forward and states.has(before) { grown.add(after) }
      if direction is :backward and states.has(after) { grown.add(before) }
    }
  }

  grown
}

test "a set advances as its states do" (direction: Direction, moves: List<Move>, seeds: List<u8>) {
  var pool = Pool(150 + 10 * moves.size), states = Set.of(seeds.map(seed => Int(seed % 64)))
  steps = pool.steps(moves.map(move => pool.relation(move)))
  mark = pool.mark()
  var set = pool.of_states(states)
  for _ in 0..4 {
    set = pool.expand(direction, set, steps)
    pool.release(mark, keeping: [set])
    states = plain_expand(direction, states, moves)
    expect set == pool.of_states(states)
  }
}

test "saturation finds what repeated steps do" (moves: List<Move>, seed: u8) {
  var pool = Pool(150 + 10 * moves.size), states = Set.of([Int(seed % 64)]), size = 0
  steps = pool.steps(moves.map(move => pool.relation(move)))
  saturated = pool.saturate(pool.of_states(states), steps)
  while states.size > size {
    size = states.size
    states = plain_expand(:forward, states, moves)
  }

  expect saturated == pool.of_states(states)
}

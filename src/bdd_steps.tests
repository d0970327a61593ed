import random

type Bit = Int where 0 <= it < 6

// If the bit `test` has the value `wanted`, it copies `source` to `target`, perhaps inverted, and
// sets the bit `also`.
data Move { test: Bit, wanted: Bool, source: Bit, target: Bit, inverts: Bool, also: Bit }

fn is_on(state: Int, bit: Int) -> Bool { (state >> bit) & 1 == 1 }

fn Move.after(self, state: Int) -> Int? {
  if is_on(state, @test) != @wanted { return none }
  value = Int(is_on(state, @source) != @inverts)
  ((state | (1 << @also)) & ~(1 << @target)) | (value << @target)
}

fn Pool.literal(edit self, level: Level, value: Bool) -> Bdd {
  bit = @bit(level)
  if value { bit } else { @complement(bit) }
}

fn Pool.relation(edit self, move: Move) -> Bdd {
  mark = @mark()
  guard = @literal(current_level(move.test), move.wanted)
  opposite = @literal(current_level(move.source), move.inverts)
  copies = @exclusive_or(@bit(next_level(move.target)), opposite)
  sets = if move.also == move.target { full } else { @bit(next_level(move.also)) }
  relation = @intersection(guard, @intersection(copies, sets))
  @release(mark, keeping: [relation])
  relation
}

fn Pool.of_states(edit self, states: Set<Int>) -> Bdd {
  mark = @mark()
  var set = empty
  for state in states {
    var only = full
    for bit in reverse 0..6 {
      only = @intersection(only, @literal(current_level(bit), is_on(state, bit)))
    }

    set = @union(set, only)
    @release(mark, keeping: [set])
  }

  set
}

fn plain_expand(direction: Direction, states: Set<Int>, moves: [Move]) -> Set<Int> {
  var grown = copy states
  for before in 0..64 {
    for after in moves.filter_map(move => move.after(before)) {
      if direction is :forward and states.has(before) { grown.add(after) }
      if direction is :backward and states.has(after) { grown.add(before) }
    }
  }

  grown
}

test "a set advances as its states do" (direction: Direction, moves: List<Move>, seeds: List<u8>) {
  var pool = Pool(150 + 10 * moves.size), states = Set.of(seeds.map(seed => Int(seed % 64)))
  steps = pool.steps(moves.map(move => pool.relation(move)))
  mark = pool.mark()
  var set = pool.of_states(states)
  for _ in 0..4 {
    set = pool.expand(direction, set, steps)
    pool.release(mark, keeping: [set])
    states = plain_expand(direction, states, moves)
    expect set == pool.of_states(states)
  }
}

test "saturation finds what repeated steps do" (moves: List<Move>, seed: u8) {
  var pool = Pool(150 + 10 * moves.size), states = Set.of([Int(seed % 64)]), size = 0
  steps = pool.steps(moves.map(move => pool.relation(move)))
  saturated = pool.saturate(pool.of_states(states), steps)
  while states.size > size {
    size = states.size
    states = plain_expand(:forward, states, moves)
  }

  expect saturated == pool.of_states(states)
}

fn any_move(edit rng: random.Rng) -> Move {
  [test, source, target, also] = List.filled_by(4, _ => Bit(rng.below(6))) else panic("it has four")
  Move { test, wanted: rng.chance(0.5), source, target, inverts: rng.chance(0.5), also }
}

fn Pool.leave_room_for(edit self, spare: Int) {
  while @nodes.size < @max_nodes - spare { _ = @make(Level(100 + @nodes.size), empty, full) }
}

// A diagram that's freed too soon no longer equals the same set when that's built again.
test "a collection at any point of an operation leaves its result intact" {
  (operation, collects_again) = (each(0..5), each(false, true))
  for seed in 0..30 {
    var rng = random.new(seed), original = Pool(2000)
    moves = List.filled_by(5, _ => any_move(edit rng))
    states = Set.of(List.filled_by(6, _ => rng.below(64)))
    steps = original.steps(moves.map(move => original.relation(move)))
    set = original.of_states(states)
    kept = Set.of([0, 3, 4, 5].map(current_level))
    for spare in 0..200 {
      var pool = copy original
      pool.leave_room_for(spare)
      first = pool.operate(operation, set, steps, kept)
      if pool.collections == 0 { break }
      if collects_again { pool.make_room([]) }
      pool.memos.fill(Memo {})
      expect first == pool.operate(operation, set, steps, kept)
    }
  }
}

fn Pool.operate(edit self, operation: Int, set: Bdd, steps: Steps, kept: Set<Level>) -> Bdd {
  match operation {
    0 => @expand(:forward, set, steps)
    1 => @expand(:backward, set, steps)
    2 => @saturate(set, steps)
    3 => @union(set, @bit(current_level(4)))
    else => @project(set, kept)
  }
}

// Relations between a packed state and the next one, as tables that the diagrams are advanced by.
//
// A state is a list of blocks, and each block has one of a few values. A relation lists the moves
// of the first block that it touches, and each move names the relation that later blocks then
// follow. A block that's passed over keeps its value, so the rest of a set is never visited.
part stage_digits

pub const max_values = 16

pub type Block = u32
pub type Value = u8 where it < max_values
pub type ValueCount = Int where 1 <= it <= max_values

// Equal relations have equal numbers, so scenes that end alike share their work.
pub type Relation = u32
pub const identity: Relation = 0

pub data Move { from: Value, to: Value, rest: Relation }

// Likewise for the stage as a whole.
pub data Passage { from: Size, to: Size, rest: Relation }

// `end` is the block after the last that it touches. One that changes nothing is a test. In a
// tangled one, what a block does depends on the value of another.
pub data Table { block: Block, end: Block, is_test: Bool, is_tangled: Bool, moves: List<Move> }

pub type Relations {
  pub readonly value_counts: List<ValueCount>,
  pub readonly tables: List<Table>,
  known: Map<(Block, List<Move>), Relation> = Map(),
}
  // The identity touches no block.
  claim @tables.size > 0 and @tables[identity].block == @value_counts.size
  claim every method { @extends(old self) }

// Tables are only ever added, so a relation keeps its meaning.
pub spec fn Relations.extends(self, earlier: Relations) -> Bool {
  @value_counts == earlier.value_counts and earlier.tables.is_prefix_of(@tables)
}

pub fn Relations.new(take value_counts: List<ValueCount>) -> Relations {
  nothing = Table {
    block: Block(value_counts.size),
    end: 0,
    is_test: true,
    is_tangled: false,
    moves: [],
  }

  Relations { value_counts, tables: [nothing] }
}

// A packed state has a value for each block.
pub spec fn Relations.fits(self, state: [Value]) -> Bool {
  state.size == @value_counts.size and every block, value in state { value < @value_counts[block] }
}

// What a relation means, for the blocks from this one on.
pub spec fn Relations.allows(
  self,
  relation: Relation,
  before: [Value],
  after: [Value],
  block: Int,
) -> Bool {
  decreases before.size - block

  if not (0 <= block < before.size and block < after.size) { return true }
  if @tables.get(relation) is some(table) and table.block == block {
    any move in table.moves {
      move.from == before[block]
        and move.to == after[block]
        and @allows(move.rest, before, after, block + 1)
    }
  } else {
    before[block] == after[block] and @allows(relation, before, after, block + 1)
  }
}

// Each state of a path leads to the next by one of the scenes.
pub spec fn Relations.is_path(self, scenes: [Relation], path: [List<Value>]) -> Bool {
  path.size > 0 and (every state in path { @fits(state) }) and every at in 1..path.size {
    any scene in scenes { @allows(scene, path[at - 1], path[at], 0) }
  }
}

pub spec fn Relations.passes_any(self, tests: [Relation], state: [Value]) -> Bool {
  any relation in tests { @allows(relation, state, state, 0) }
}

// Returns none for the relation that has no moves, which no state can follow.
pub fn Relations.add(edit self, block: Block, take moves: List<Move>) -> Relation? {
  claim (result is none) == (old moves).is_empty()

  rest = (try moves.first()).rest
  moves.sort_by(move => (move.from, move.to, move.rest))
  moves.dedup()
  stays = moves.all(move => move.from == move.to)
  if stays and moves.size == @value_counts[block] and moves.all(move => move.rest == rest) {
    return rest
  }

  relation = @known.get_or_insert((block, moves), Relation(@tables.size))
  if relation == @tables.size {
    var end = block + 1
    for move in moves { end = max(end, @tables[move.rest].end) }
    is_test = stays and moves.all(move => @tables[move.rest].is_test)
    is_tangled = @tables[rest].is_tangled or moves.any(move => move.rest != rest)
    @tables.push(Table { block, end, is_test, is_tangled, moves })
  }

  relation
}

// Returns a relation's moves at a block, which mustn't be past the first that it touches.
pub fn Relations.moves_at(self, relation: Relation, block: Block) -> List<Move> {
  if @tables[relation].block == block { return @tables[relation].moves }
  List.filled_by(@value_counts[block], value => Move {
    from: Value(value),
    to: Value(value),
    rest: relation,
  })
}

pub fn Relations.add_passages(edit self, passages: [Passage]) -> Relation? {
  claim (result is none) == passages.is_empty()

  numbering = numbering_in(@value_counts)
  var written = passages.map(each => WrittenPassage {
    from: numbering.digits_of(each.from),
    to: numbering.digits_of(each.to),
    rest: each.rest,
  })

  written.sort_by(each => (each.from.high, each.to.high))
  var highs = List<Move>()
  for run in written.chunks_by(each => (each.from.high, each.to.high)) {
    lows = run.map(each => Move { from: each.from.low, to: each.to.low, rest: each.rest })
    rest = @add(low_block, lows) else panic("a run has a passage")
    highs.push(Move { from: run[0].from.high, to: run[0].to.high, rest })
  }

  @add(high_block, highs)
}

data WrittenPassage { from: Digits, to: Digits, rest: Relation }

pub fn Relations.passages_of(self, relation: Relation) -> List<Passage> {
  numbering = numbering_in(@value_counts)
  var passages = List<Passage>()
  for high in @moves_at(relation, high_block) {
    for low in @moves_at(high.rest, low_block) {
      passages.push(Passage {
        from: numbering.stage_of(high.from, low.from),
        to: numbering.stage_of(high.to, low.to),
        rest: low.rest,
      })
    }
  }

  passages
}

// Returns the relations that lead back to where these came from.
pub fn Relations.reversed(edit self, relations: [Relation]) -> List<Relation> {
  var done = Map<Relation, Relation>()
  relations.map(relation => @reverse_one(relation, edit done))
}

fn Relations.reverse_one(
  edit self,
  relation: Relation,
  edit done: Map<Relation, Relation>,
) -> Relation {
  if @tables[relation].is_test { return relation }
  if done.get(relation) is some(answer) { return answer }

  Table { block, moves, .. } = copy @tables[relation]
  back = moves.map(move => Move {
    from: move.to,
    to: move.from,
    rest: @reverse_one(move.rest, edit done),
  })

  answer = @add(block, back) else panic("a table has a move")
  done[relation] = answer
  answer
}

// Returns relations that do to the blocks that are seen whatever these can, and touch no others.
pub fn Relations.seen_through(edit self, is_seen: [Bool], relations: [Relation]) -> List<Relation> {
  var done = Map<Relation, List<Relation>>()
  done[identity] = [identity]
  Set.of(relations.flat_map(relation => @see_one(is_seen, relation, edit done))).keys()
}

fn Relations.see_one(
  edit self,
  is_seen: [Bool],
  relation: Relation,
  edit done: Map<Relation, List<Relation>>,
) -> List<Relation> {
  if done.get(relation) is some(answer) { return answer }

  Table { block, moves, .. } = copy @tables[relation]
  seen = moves.flat_map(move => @see_one(is_seen, move.rest, edit done)
    .map(rest => Move { ..move, rest }))
  answer: List<Relation> = if is_seen[block] {
    [@add(block, seen) else panic("a table has a move")]
  } else {
    Set.of(seen.map(move => move.rest)).keys()
  }

  done[relation] = answer
  answer
}

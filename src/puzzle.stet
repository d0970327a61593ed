// One claim's slice of a story, as relations that are ready to be searched.
//
// Its sets leave a block free until the first stage that uses it, and a variable free after the
// last stage that reads it. So they don't grow with the history of the earlier acts.
import ./bdd { Bdd, Pool, empty }
import ./climbs
import ./compile { Compiled }
import ./evidence { Game }
import ./goals { Goal }
import ./groups { Order }
import ./layout { Bits, Layout }
import ./play
import ./relations { Block, Move, Passage, Relation, Relations, Value, identity }
import ./relations { high_block, low_block, stage_blocks }
import ./shadows { Slice }
import ./stages { Span, no_span }
import ./story { Effect, Story, VariableId }

pub data Puzzle {
  slice: read Slice,
  goals: [Goal],
  climb: VariableId?,  // the counter that's expected to be most of the way
  layout: Layout,
  relations: Relations,
  scenes: List<Relation>,
  tests: List<Relation>,
  entry: Relation,  // what follows each change of stage
  new_game: List<Value>,
  unused: List<List<Bool>>,  // for each stage, whether each block is still to be used
  start: List<Value?>,
  is_hemmed_in: Bool = false,  // It's expected to reach far fewer states than a sketch of it does.
}

pub fn Puzzle.new(
  edit pool: Pool,
  story: Story,
  order: Order,
  slice: Slice,
  goals: [Goal],
  climb: VariableId?,
) -> Puzzle {
  claim if succeeds {
    identical(result.slice, slice) and identical(result.goals, goals)
  }

  // Working out what to forget leaves the scenes' tables as they were compiled.
  claim if succeeds {
    any Compiled.new returned made {
      result.scenes == made.scenes and result.relations.extends(made.relations)
    }
  }

  own_order = if climb is some(counter) { climbs.on_top(order, counter) } else { copy order }
  var compiled = Compiled(edit pool, story.variables, slice.scenes, own_order)
  tests = goals.filter_map(goal => compiled.test_for(edit pool, story.variables, goal))

  // From the first stage in which each variable is used, to the last in which it's read.
  var lives = story.variables.map(_ => no_span)
  for at, scene in slice.scenes {
    add_uses(edit lives, scene.condition.variables(), scene.effects, compiled.spans[at])
  }

  for goal in goals {
    add_uses(
      edit lives,
      goal.condition.variables() + goal.charted(),
      goal.effects,
      compiled.span_of(story.variables, goal),
    )
  }

  layout = compiled.layout
  new_game = layout.pack(play.new_game(story)) else panic("a new game can come up")
  blocks = List.filled_by(layout.blocks.size, at => Lifetime {
    bits: layout.blocks[at],
    lives: layout.sources_of(Block(at)).map(source => lives[source.owner]),
  })

  entry = entry_relation(edit compiled.relations, compiled.scenes, blocks, new_game)
  start = List.filled_by(blocks.size, at => {
    if at < stage_blocks or blocks[at].has_begun(0) { some(new_game[at]) } else { none }
  })

  unused = List.filled_by(
    layout.stages.rows.size,
    stage => blocks.map(block => not block.has_begun(stage)),
  )

  Puzzle {
    slice,
    goals,
    climb,
    layout,
    scenes: compiled.scenes,
    relations: compiled.relations,
    tests,
    entry,
    new_game,
    unused,
    start,
  }
}

pub fn Puzzle.game(self) -> Game {
  Game { all: @relations, scenes: @scenes, tests: @tests, new_game: @new_game }
}

// It has the same game, though it may have gained tables that the game doesn't use.
pub spec fn Puzzle.is_still(self, earlier: Puzzle) -> Bool {
  @relations.extends(earlier.relations)
    and @scenes == earlier.scenes
    and @tests == earlier.tests
    and @new_game == earlier.new_game
}

// Returns the states in which each block that's seen, and still to be used, is as a new game has
// it. A search's sets stand for just their states that are among these.
pub fn Puzzle.real_states(self, edit pool: Pool, is_seen: [Bool]) -> Bdd {
  (counts, mark) = (@relations.value_counts, pool.mark())
  var states = empty
  for stage, is_unused in @unused {
    var values: List<Value?> = List.filled_by(counts.size, at => if is_seen[at] and is_unused[at] {
      @new_game[at]
    } else {
      none
    })

    digits = @layout.numbering.digits_of(stage)
    (values[high_block], values[low_block]) = (digits.high, digits.low)
    states = pool.state_union(states, pool.states_with(values, counts), counts)
    pool.release(mark, keeping: [states])
  }

  states
}

fn add_uses(edit lives: [Span], tested: [VariableId], effects: [Effect], span: Span) {
  for id in tested + effects.flat_map(effect => effect.inputs()) {
    lives[id] = Span {
      first: min(lives[id].first, span.first),
      last: max(lives[id].last, span.last),
    }
  }

  for effect in effects {
    lives[effect.variable].first = min(lives[effect.variable].first, span.first)
  }
}

// A block, and the life of each of its bits.
data Lifetime { bits: Bits, lives: List<Span> }

fn Lifetime.has_begun(self, stage: Int) -> Bool { @lives.any(life => life.first <= stage) }

// Returns the bits of a pattern that may still be read.
fn Lifetime.live_bits(self, stage: Int) -> Int {
  var mask = 0
  for life in @lives { mask = 2 * mask + Int(stage <= life.last) }
  mask
}

fn entry_relation(
  edit all: Relations,
  scenes: [Relation],
  blocks: [Lifetime],
  new_game: [Value],
) -> Relation {
  crossings = scenes.flat_map(scene => all.passages_of(scene)).filter(each => each.from < each.to)
  var entries = List<Passage>()
  for (from, to) in Set.of(crossings.map(each => (each.from, each.to))) {
    var rest = identity
    for at in reverse stage_blocks..blocks.size {
      rest = all.add(Block(at), blocks[at].entry_moves(from, to, new_game[at], rest)) else rest
    }

    entries.push(Passage { from, to, rest })
  }

  all.add_passages(entries) else identity
}

// Gives a block its first value if it's about to be used, and frees the bits that won't be read
// again. There are no moves if it needs neither.
fn Lifetime.entry_moves(
  self,
  old_stage: Int,
  stage: Int,
  first: Value,
  rest: Relation,
) -> List<Move> {
  (is_new, live) = (not @has_begun(old_stage), @live_bits(stage))
  if not @has_begun(stage) or (not is_new and live == @live_bits(old_stage)) { return [] }

  patterns = @bits.all_patterns()
  var moves = List<Move>()
  for from in 0..patterns.size {
    kept = patterns[if is_new { first } else { from }] & live
    for to, pattern in patterns {
      if pattern & live == kept { moves.push(Move { from: Value(from), to: Value(to), rest }) }
    }
  }

  moves
}

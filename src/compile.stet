// Turns a story's scenes and goals into relations between packed states.
import ./bdd { Bdd, Pool, empty, full }
import ./encode
import ./goals { Goal }
import ./groups { Group }
import ./layout { Bits, Layout }
import ./parts { Ending, Split, Splitter, each_pattern }
import ./relations { Move, Relation, Relations, identity }
import ./stages { Span }
import ./story { Scene, Variable }

pub type Compiled {
  pub readonly layout: Layout,
  pub relations: Relations,
  pub readonly scenes: List<Relation> = [],  // without those that plainly can't be played
  pub readonly spans: List<Span>,            // for every scene
  splitter: Splitter,
}

pub fn Compiled.new(
  edit pool: Pool,
  variables: [Variable],
  scenes: [Scene],
  order: [Group],
) -> Compiled {
  var splitter = Splitter(variables, order)
  splits = scenes.map(scene => splitter.split(scene.condition, scene.effects))
  layout = Layout(variables, order, splitter.reachable_patterns(splits))
  var compiled = Compiled {
    relations: Relations(layout.value_counts()),
    layout,
    spans: splits.map(stages.span_of),
    splitter,
  }

  for at, split in splits {
    mark = pool.mark()
    found = if split.is_exact {
      compiled.chain(split, :played)
    } else {
      diagram = encode.scene_relation(edit pool, variables, compiled.layout, scenes[at])
      compiled.tabulate(pool, diagram)
    }

    pool.release(mark)
    if found is some(relation) { compiled.scenes.push(relation) }
  }

  compiled
}

// Returns none if no combination of the blocks' values passes the goal.
pub fn Compiled.test_for(edit self, edit pool: Pool, goal: Goal) -> Relation? {
  split = @splitter.split(goal.condition, goal.effects, :overflowed)
  if split.is_exact { return @chain(split, :overflowed) }

  mark = pool.mark()
  diagram = encode.goal_states(edit pool, @splitter.variables, @layout, goal)
  found = @tabulate(pool, diagram)
  pool.release(mark)
  found
}

pub fn Compiled.span_of(edit self, goal: Goal) -> Span {
  stages.span_of(@splitter.split(goal.condition, []))
}

// Most scenes treat each block on its own, so their tables are just linked in order. A goal's
// effects only decide which states pass, and change nothing.
fn Compiled.chain(edit self, split: Split, ending: Ending) -> Relation? {
  var rest = identity
  for part in split.parts.sorted_by(each => -each.group) {
    block = @layout.group_blocks[part.group]
    bits = @layout.blocks[block]
    var moves = List<Move>()
    each_pattern(bits.patterns, from => each_pattern(part.next[from], to => {
      moves.push(move_of(bits, from, if ending is :played { to } else { from }, rest))
    }))

    rest = try @relations.add(block, moves)
  }

  rest
}

fn move_of(bits: Bits, from: Int, to: Int, rest: Relation) -> Move {
  (some(before), some(after)) = (bits.value_of(from), bits.value_of(to)) else {
    panic("a scene leads out of the patterns that can come up")
  }

  Move { from: before, to: after, rest }
}

// Reads the tables off a diagram that encode.stet made.
fn Compiled.tabulate(edit self, pool: Pool, diagram: Bdd) -> Relation? {
  var done = Map<Bdd, Relation?>()
  (done[empty], done[full]) = (none, identity)
  @tabulate_node(pool, diagram, edit done)
}

fn Compiled.tabulate_node(
  edit self,
  pool: Pool,
  diagram: Bdd,
  edit done: Map<Bdd, Relation?>,
) -> Relation? {
  if done.get(diagram) is some(answer) { return answer }

  block = @layout.bit_blocks[encode.first_bit(pool, diagram)]
  bits = @layout.blocks[block]
  var moves = List<Move>()
  each_pattern(bits.patterns, from => {
    for (to, below) in encode.outcomes(pool, diagram, bits, from) {
      if @tabulate_node(pool, below, edit done) is some(rest) {
        moves.push(move_of(bits, from, to, rest))
      }
    }
  })

  answer = @relations.add(block, moves)
  done[diagram] = answer
  answer
}

// Turns a story's scenes and goals into relations between packed states.
import ./bdd { Bdd, Pool, PoolFull, empty, full }
import ./encode
import ./goals { Goal }
import ./groups { Order }
import ./layout { Bits, Layout }
import ./outlines { Moves, Outlines, Pairs }
import ./parts { Splitter, each_pattern }
import ./relations { Move, Passage, Relation, Relations, Value, identity }
import ./stages { Span }
import ./story { Scene, Variable, VariableId }

pub type Compiled {
  pub readonly layout: Layout,
  pub readonly outlines: Outlines,
  pub relations: Relations,
  pub readonly scenes: List<Relation> = [],  // without those that plainly can't be played
  pub readonly spans: List<Span>,            // for every scene
  splitter: Splitter,
}

pub fn Compiled.new(
  edit pool: Pool,
  variables: [Variable],
  scenes: [Scene],
  order: Order,
) -> Compiled {
  claim if succeeds { result.outlines.cover(variables, scenes) }

  var splitter = Splitter(variables, order)
  splits = scenes.map(scene => splitter.split(scene.condition, scene.effects))
  patterns = splitter.reachable_patterns(splits)
  outlines = Outlines(
    variables.size,
    stages.outline(variables, scenes, order.stage) else panic("the stage's counter only goes up"),
    List.filled_by(order.groups.size, group => splitter.outline(group, patterns[group])),
  )

  layout = Layout(variables, order, patterns, outlines.stages)
  moves = outlines.moves_of_all(variables, scenes) else panic("a group's patterns are incomplete")
  var compiled = Compiled {
    relations: Relations(layout.value_counts()),
    layout,
    outlines,
    spans: moves.map(each => stages.span_of(each.stages)),
    splitter,
  }

  for at, split in splits {
    found = if split.is_exact {
      compiled.chain(moves[at])
    } else {
      compiled.tabulate_stages(
        edit pool,
        moves[at].stages,
        scenes[at].variables(),
        (edit lent, packing, from, to) => encode.scene_relation(
          edit lent,
          variables,
          packing,
          scenes[at],
          from,
          to,
        ),
      )
    }

    if found is some(relation) { compiled.scenes.push(relation) }
  }

  compiled
}

// Returns none if no combination of the blocks' values passes the goal.
pub fn Compiled.test_for(
  edit self,
  edit pool: Pool,
  variables: [Variable],
  goal: Goal,
) -> Relation? {
  claim if succeeds and result is none and are_empty_diagrams_right() {
    @outlines.rule_out(variables, goal)
  }

  if goal.chart is none and @splitter.split(goal.condition, goal.effects, :overflowed).is_exact {
    @chain(@outlines.passing(variables, goal))
  } else {
    @encode_test(edit pool, variables, goal)
  }
}

// This is only tested. A goal that ties groups together, or has a wide counter or a chart, is made
// into a diagram, and if that has none of the groups' rows then no mix of them passes the goal.
pub spec fn are_empty_diagrams_right() -> Bool {
  every Compiled.encode_test(compiled, _, variables, goal) returned found {
    found is not none or compiled.outlines.rule_out(variables, goal)
  }
}

fn Compiled.encode_test(
  edit self,
  edit pool: Pool,
  variables: [Variable],
  goal: Goal,
) -> Relation? {
  @tabulate_stages(
    edit pool,
    @layout.stages.passing(variables, goal),
    goal.variables(),
    (edit lent, packing, stage, _) => encode.goal_states(
      edit lent,
      variables,
      packing,
      goal,
      stage,
    ),
  )
}

pub fn Compiled.span_of(self, variables: [Variable], goal: Goal) -> Span {
  stages.span_of(@layout.stages.passing(variables, goal))
}

// Most scenes and goals treat each block on its own, so their tables are just linked in order.
fn Compiled.chain(edit self, moves: Moves) -> Relation? {
  claim (result is none) == moves.are_blocked()

  var rest = identity
  parts = moves.groups.sorted_by(each => -each.group)
  for at, part in parts {
    invariant every done in parts[..at] { done.pairs.size > 0 }

    table = part.pairs.map(((from, to)) => Move { from: Value(from), to: Value(to), rest })
    rest = try @relations.add(@layout.group_blocks[part.group], table)
  }

  @relations.add_passages(moves.stages.map(((from, to)) => Passage { from, to, rest }))
}

fn move_of(bits: Bits, from: Int, to: Int, rest: Relation) -> Move {
  (some(before), some(after)) = (bits.value_of(from), bits.value_of(to)) else {
    panic("a scene leads out of the patterns that can come up")
  }

  Move { from: before, to: after, rest }
}

// Makes a diagram for each pair of stages, or one for all if the stage isn't among `mentioned`.
fn Compiled.tabulate_stages(
  edit self,
  edit pool: Pool,
  pairs: Pairs,
  mentioned: [VariableId],
  diagram_for: fn(edit Pool, Layout, Size, Size) -> Bdd fails PoolFull,
) -> Relation? {
  (mark, differs) = (pool.mark(), @layout.stages.ids.any(id => mentioned.has(id)))
  var passages = List<Passage>(), found: Relation? = none
  for at, (from, to) in pairs {
    if at == 0 or differs {
      diagram = diagram_for(edit pool, @layout, from, to)
      found = @tabulate(pool, diagram)
      pool.release(mark)
    }

    if found is some(rest) { passages.push(Passage { from, to, rest }) }
  }

  @relations.add_passages(passages)
}

// Reads the tables off a diagram that encode.stet made.
fn Compiled.tabulate(edit self, pool: Pool, diagram: Bdd) -> Relation? {
  var done = Map<Bdd, Relation?>()
  (done[empty], done[full]) = (none, identity)
  @tabulate_node(pool, diagram, edit done)
}

fn Compiled.tabulate_node(
  edit self,
  pool: Pool,
  diagram: Bdd,
  edit done: Map<Bdd, Relation?>,
) -> Relation? {
  if done.get(diagram) is some(answer) { return answer }

  block = @layout.bit_blocks[encode.first_bit(pool, diagram)]
  bits = @layout.blocks[block]
  var moves = List<Move>()
  each_pattern(bits.patterns, from => {
    for (to, below) in encode.outcomes(pool, diagram, bits, from) {
      if @tabulate_node(pool, below, edit done) is some(rest) {
        moves.push(move_of(bits, from, to, rest))
      }
    }
  })

  answer = @relations.add(block, moves)
  done[diagram] = answer
  answer
}

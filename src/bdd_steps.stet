// Advances whole sets of states, by relations between a state and the next one.
//
// The first blocks are the stage. Each stage has its own choice of the relations, which then begin
// at later blocks, and it's in those that nearly all of the work is done.
part of bdd

import ./relations { Move, Passage, Relation, Relations, identity, stage_blocks }

// The relations that stay within one stage.
type Stage {
  moves: List<List<Move>>,  // for each block, those of the relations that begin there
  is_tangled: List<Bool>,   // for each block, whether any of those is
  next_block: List<Block>,  // for each block, the first from there on that has moves
  fire_tags: u32,           // Each operation has a tag for every block, from these on.
  settle_tags: u32,
  expand_tags: u32,
  image_tag: u32,  // This one is shared by all blocks and stages.
}

// A move to another stage, which has no new relation that begins at `settled_from` or later.
data Crossing { from: Size, to: Size, relations: [Relation; 2], settled_from: Block }

// A choice of relations.
pub type Steps { stages: List<Stage>, crossings: List<Crossing>, image_tag: u32 }

// After each step to a later stage, `entry` is followed too, by its move between the same stages.
// Going back, it comes before the step.
pub fn Pool.steps(
  edit self,
  all: Relations,
  chosen: [Relation],
  entry: Relation = identity,
) -> Steps {
  stage_count = numbering_in(all.value_counts).stage_count()
  var within = List.filled(stage_count, Set<Relation>()), between = List<Passage>()
  for relation in chosen {
    for move in all.passages_of(relation) {
      if move.from != move.to {
        between.push(move)
      } else if not all.tables[move.rest].is_test {
        within[move.from].add(move.rest)
      }
    }
  }

  entries = Map.of(all.passages_of(entry), each => ((each.from, each.to), each.rest))
  crossings = between.sorted_by(move => move.from).map(move => {
    then = entries.get((move.from, move.to)) else identity
    var settled_from = max(all.tables[move.rest].end, all.tables[then].end)
    for relation in within[move.to].difference(within[move.from]) {
      settled_from = max(settled_from, all.tables[relation].block + 1)
    }

    relations = if move.from < move.to { [move.rest, then] } else { [then, move.rest] }
    Crossing { from: move.from, to: move.to, relations, settled_from }
  })

  image_tag = @new_tags(1)
  Steps { stages: within.map(each => @stage(all, each, image_tag)), crossings, image_tag }
}

fn Pool.stage(edit self, all: Relations, chosen: Set<Relation>, image_tag: u32) -> Stage {
  blocks = all.value_counts.size
  var moves = List.filled(blocks, List<Move>()), next_block = List.filled(blocks + 1, Block(blocks))
  var is_tangled = List.filled(blocks, false)
  for relation in chosen {
    table = all.tables[relation]
    moves[table.block].extend(table.moves)
    if table.is_tangled { is_tangled[table.block] = true }
  }

  for block in reverse 0..blocks {
    moves[block].sort_by(move => move.from)
    next_block[block] = if moves[block].is_empty() { next_block[block + 1] } else { Block(block) }
  }

  (fire_tags, settle_tags, expand_tags) = (@new_tags(blocks), @new_tags(blocks), @new_tags(blocks))
  Stage { moves, is_tangled, next_block, fire_tags, settle_tags, expand_tags, image_tag }
}

// Returns every state that any number of steps lead to from the set. They all have to go through
// the stages in the same direction.
pub fn Pool.saturate(edit self, all: Relations, steps: Steps, set: Bdd) -> Bdd {
  require steps.crossings.all(crossing => crossing.from < crossing.to)
    or steps.crossings.all(crossing => crossing.from > crossing.to)

  mark = @mark()
  var branches = @split_stages(set, all.value_counts)
  for at, stage in steps.stages {
    branches[at] =
      @hold(@settle(all, stage, branches[at], stage_blocks, Block(all.value_counts.size)))
  }

  is_forward = steps.crossings.all(crossing => crossing.from < crossing.to)
  for at in 0..steps.crossings.size {
    crossing = steps.crossings[if is_forward { at } else { steps.crossings.size - 1 - at }]
    arrived = @cross(all, steps.image_tag, branches[crossing.from], crossing)
    settled = @settle(all, steps.stages[crossing.to], arrived, stage_blocks, crossing.settled_from)
    _ = @add_to(edit branches[crossing.to], settled, all.value_counts)
  }

  @join_stages(mark, branches, all.value_counts)
}

// It holds its result.
fn Pool.cross(edit self, all: Relations, tag: u32, set: Bdd, crossing: Crossing) -> Bdd {
  var image = set
  for relation in crossing.relations { image = @hold(@image(all, tag, image, relation)) }
  image
}

// Returns all that a stage's relations lead to from the set, counting only those that begin at
// `from` or later. Such a set is called settled, and its nodes from `end` on already are.
//
// This is saturation: the later blocks are settled before any move of this one is tried. The
// diagrams on the way then stay close to the size of the result, where those of a breadth-first
// search would also have to tell states apart by their distance.
fn Pool.settle(edit self, all: Relations, stage: Stage, set: Bdd, from: Block, end: Block) -> Bdd {
  if set <= full or stage.next_block[from] >= end { return set }
  if @recall(stage.settle_tags + from, set, empty) is some(answer) { return answer }

  block = min(@top_block(set), stage.next_block[from])
  (count, mark) = (all.value_counts[block], @mark())
  var branches = @split(set, block, count)
  for edit branch in branches[..count] {
    branch = @hold(@settle(all, stage, branch, block + 1, end))
  }

  @exhaust_moves(all, stage, edit branches, block)
  @release(mark)
  @remember(stage.settle_tags + from, set, empty, @join(edit branches, block, count))
}

// Makes a block's moves until they add nothing to its branches, which are settled and held.
inline fn Pool.exhaust_moves(
  edit self,
  all: Relations,
  stage: Stage,
  edit branches: Branches,
  block: Block,
) {
  if stage.moves[block].is_empty() { return }
  if stage.is_tangled[block] { return @exhaust_tangled(all, stage, edit branches, block) }

  mark = @mark()
  for move in stage.moves[block] {
    @foresee_step(stage.fire_tags + block + 1, branches[move.from], move.rest)
  }

  var pending = u32.max_value()  // a bit for each value whose branch has grown
  loop {
    var again: u32 = 0
    for move in stage.moves[block] {
      if (pending >> move.from) & 1 == 0 { continue }
      image = @fire(all, stage, branches[move.from], move.rest, block + 1)
      if not @add_to(edit branches[move.to], image, all.value_counts) { continue }
      if move.to > move.from { pending |= 1 << move.to } else { again |= 1 << move.to }
    }

    if again == 0 { return }
    pending = again
    @release(mark, keeping: branches)
  }
}

// A tangled relation leads to many small pieces, so they're put together before they're settled.
fn Pool.exhaust_tangled(
  edit self,
  all: Relations,
  stage: Stage,
  edit branches: Branches,
  block: Block,
) {
  mark = @mark()
  var done = [empty; max_values]
  while not is_same(branches, done) {
    earlier = replace(edit done, branches)
    for move in stage.moves[block] {
      if branches[move.from] == earlier[move.from] { continue }
      image = @image(all, stage.image_tag, branches[move.from], move.rest)
      _ = @add_to(edit branches[move.to], image, all.value_counts)
    }

    for at, edit branch in branches {
      if branch != done[at] {
        branch = @hold(@settle(all, stage, branch, block + 1, Block(all.value_counts.size)))
      }
    }

    @release(mark, keeping: branches[..] + done)
  }
}

// Follows a relation from a settled set, and settles what it leads to.
inline fn Pool.fire(
  edit self,
  all: Relations,
  stage: Stage,
  set: Bdd,
  relation: Relation,
  from: Block,
) -> Bdd {
  if set == empty or relation == identity { return set }
  @recall(stage.fire_tags + from, set, relation) else @fire_anew(all, stage, set, relation, from)
}

fn Pool.fire_anew(
  edit self,
  all: Relations,
  stage: Stage,
  set: Bdd,
  relation: Relation,
  from: Block,
) -> Bdd {
  table = all.tables[relation]
  block = min(min(@top_block(set), table.block), stage.next_block[from])
  (count, mark) = (all.value_counts[block], @mark())
  before = @split(set, block, count)
  var after = [empty; max_values]
  @advance(
    all,
    relation,
    block,
    before,
    edit after,
    stage.fire_tags + block + 1,
    (edit pool, branch, rest) => pool.fire(all, stage, branch, rest, block + 1),
  )
  var answer = set
  if not is_same(after, before) {
    @exhaust_moves(all, stage, edit after, block)
    answer = @join(edit after, block, count)
  }

  @release(mark)
  @remember(stage.fire_tags + from, set, relation, answer)
}

// Follows a relation from a set, and no further.
inline fn Pool.image(edit self, all: Relations, tag: u32, set: Bdd, relation: Relation) -> Bdd {
  if set == empty or relation == identity { return set }
  @recall(tag, set, relation) else @image_anew(all, tag, set, relation)
}

fn Pool.image_anew(edit self, all: Relations, tag: u32, set: Bdd, relation: Relation) -> Bdd {
  table = all.tables[relation]
  block = min(@top_block(set), table.block)
  (count, mark) = (all.value_counts[block], @mark())
  before = @split(set, block, count)
  var after = [empty; max_values]
  @advance(
    all,
    relation,
    block,
    before,
    edit after,
    tag,
    (edit pool, branch, rest) => pool.image(all, tag, branch, rest),
  )
  @release(mark)
  @remember(
    tag,
    set,
    relation,
    if is_same(after, before) { set } else { @join(edit after, block, count) },
  )
}

// Takes a block's branches through a relation, and holds them. `follow` does the later blocks, and
// its memos have this tag.
inline fn Pool.advance(
  edit self,
  all: Relations,
  relation: Relation,
  block: Block,
  before: Branches,
  edit after: Branches,
  tag: u32,
  follow: fn(edit Pool, Bdd, Relation) -> Bdd fails PoolFull,
) {
  table = all.tables[relation]
  if block == table.block {
    for move in table.moves { @foresee_step(tag, before[move.from], move.rest) }
    for move in table.moves {
      image = follow(edit self, before[move.from], move.rest)
      _ = @add_to(edit after[move.to], image, all.value_counts)
    }
  } else {
    count = all.value_counts[block]
    for at in 0..count { @foresee_step(tag, before[at], relation) }
    for at in 0..count { after[at] = @hold(follow(edit self, before[at], relation)) }
  }
}

inline fn Pool.foresee_step(self, tag: u32, set: Bdd, relation: Relation) {
  if set == empty or relation == identity { return }
  @foresee(tag, set, relation)
  @nodes.prefetch(set)
}

// Returns the set along with every state that's one step from it.
pub fn Pool.expand(edit self, all: Relations, steps: Steps, set: Bdd) -> Bdd {
  mark = @mark()
  before = @split_stages(set, all.value_counts)
  var after = copy before
  for at, stage in steps.stages {
    after[at] = @hold(@expand_from(all, stage, before[at], stage_blocks))
  }

  for crossing in steps.crossings {
    image = @cross(all, steps.image_tag, before[crossing.from], crossing)
    _ = @add_to(edit after[crossing.to], image, all.value_counts)
  }

  @join_stages(mark, after, all.value_counts)
}

// Makes each block's moves from just the nodes there, so the blocks above are walked once for all.
fn Pool.expand_from(edit self, all: Relations, stage: Stage, set: Bdd, from: Block) -> Bdd {
  if set <= full or stage.next_block[from] == all.value_counts.size { return set }
  if @recall(stage.expand_tags + from, set, empty) is some(answer) { return answer }

  block = min(@top_block(set), stage.next_block[from])
  (count, mark) = (all.value_counts[block], @mark())
  before = @split(set, block, count)
  var after = copy before
  for edit branch in after[..count] { branch = @hold(@expand_from(all, stage, branch, block + 1)) }

  for move in stage.moves[block] {
    image = @image(all, stage.image_tag, before[move.from], move.rest)
    _ = @add_to(edit after[move.to], image, all.value_counts)
  }

  @release(mark)
  answer = if is_same(after, before) { set } else { @join(edit after, block, count) }
  @remember(stage.expand_tags + from, set, empty, answer)
}

// Returns the states of a set that pass any of the tests.
pub fn Pool.passing(edit self, all: Relations, steps: Steps, set: Bdd, tests: [Relation]) -> Bdd {
  mark = @mark()
  var found = empty
  for relation in tests {
    _ = @add_to(edit found, @image(all, steps.image_tag, set, relation), all.value_counts)
    @release(mark, keeping: [found])
  }

  found
}

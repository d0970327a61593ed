// Checks that scenes lead from one set of states only into another.
//
// It only reads the diagrams, so it can't fill the pool. It shares no memos or steps with the
// operations that made the sets, and takes nothing about those on trust.
part proofs/audit

import ./bdd { Bdd, Branches, Pool, empty, full, slot_of }
import ./relations { Block, Move, Relation, Relations, Value, identity, max_values }

pub data Audit { pool: read Pool, all: read Relations }

// What a diagram means, for the blocks from this one on.
pub spec fn Audit.has(self, set: Bdd, state: [Value], block: Int) -> Bool {
  decreases state.size - block

  if set <= full or not (0 <= block < state.size and block < @all.value_counts.size) {
    return set == full
  }

  if not (@split(set, block) returns _) { return false }  // It names a node that isn't there.
  branches = @split(set, block) else return @has(set, state, block + 1)
  @has(branches[state[block]], state, block + 1)
}

pub spec data Step { before: List<Value>, after: List<Value> }

pub spec fn Audit.fits(self, step: Step) -> Bool {
  @all.fits(step.before) and @all.fits(step.after)
}

pub spec fn Audit.is_by(self, scenes: [Relation], step: Step) -> Bool {
  step.before == step.after
    or any scene in scenes { @all.allows(scene, step.before, step.after, 0) }
}

// The target has all of the source, and all that a scene leads to from there.
pub spec fn Audit.is_link(self, scenes: [Relation], source: Bdd, target: Bdd) -> Bool {
  every step: Step {
    if @fits(step) and @has(source, step.before, 0) and @is_by(scenes, step) {
      @has(target, step.after, 0)
    }
  }
}

// From this block on, the relation leads from `source` only into `target`.
data Fact { source: Bdd, target: Bdd, relation: Relation = identity, from: Block = 0 }

inline fn Fact.is_obvious(self) -> Bool {
  @source == empty or @target == full or (@relation == identity and @source == @target)
}

// A fact that has been confirmed is kept in one slot of a table, until another takes its place.
inline fn Fact.slot(self, size: Size) -> Int {
  slot_of(@relation +% (@from <<% 20), @source, @target, size)
}

// A fact is the size of a memo, so eight eighths take about the room that the pool's memos did.
fn Audit.new_table(self, eighths: u8) -> List<Fact> {
  claim every fact in result { fact.source == empty }

  List.filled((64 + (@pool.memos_needed() + @all.tables.size) / 8) * eighths, Fact {
    source: empty,
    target: empty,
  })
}

// A fact's two sets, taken apart at a block.
data Fork { sources: Branches, targets: Branches, block: Block }

inline fn Fork.after(self, from: Int, to: Int, relation: Relation) -> Fact {
  Fact { source: @sources[from], target: @targets[to], relation, from: @block + 1 }
}

inline fn Audit.fork(self, fact: Fact, block: Block) -> Fork {
  claim result.block == block
    and if block < @all.value_counts.size { @is_fork(fact.source, fact.target, result) }

  Fork { sources: @branches(fact.source, block), targets: @branches(fact.target, block), block }
}

// Returns none if the set doesn't test this block first.
inline fn Audit.split(self, set: Bdd, block: Int) -> Branches? {
  if set <= full or @pool.top_block(set) != block { return none }
  @pool.split(set, Block(block), @all.value_counts[block])
}

inline fn Audit.branches(self, set: Bdd, block: Block) -> Branches {
  @split(set, block) else [set; max_values]
}

pub fn Audit.has_state(self, set: Bdd, state: [Value]) -> Bool {
  claim if @all.fits(state) { result == @has(set, state, 0) }

  var rest = set
  for block, value in state {
    invariant if @all.fits(state) { @has(rest, state, block) == @has(set, state, 0) }

    rest = @branches(rest, Block(block))[value]
  }

  rest == full
}

// Returns whether none of the sets has a state that passes any of the tests.
pub fn Audit.avoids(self, tests: [Relation], sets: [Bdd]) -> Bool {
  claim if result {
    every set in sets {
      every state: List<Value> {
        if @all.fits(state) and @has(set, state, 0) { not @all.passes_any(tests, state) }
      }
    }
  }

  var known = @new_table(eighths: 8)
  for source in sets {
    for relation in tests {
      if not @leads(Fact { source, target: empty, relation }, edit known) { return false }
    }
  }

  true
}

// Returns whether each set has all of the one before it, and all that a scene leads to from there.
pub fn Audit.is_chain(self, scenes: [Relation], sets: [Bdd]) -> Bool {
  claim if result {
    every at in 1..sets.size { @is_link(scenes, sets[at - 1], sets[at]) }
  }

  var known = @new_table(eighths: 7)
  for digit in 0..@all.value_counts[0] {
    if not @is_chain_from(Value(digit), scenes, sets, edit known) { return false }
  }

  true
}

// Checks the states that have this value in block 0, which is the high digit of their stage.
fn Audit.is_chain_from(
  self,
  digit: Value,
  scenes: [Relation],
  sets: [Bdd],
  edit known: [Fact],
) -> Bool {
  proved require @all.value_counts.size > 0 and digit < @all.value_counts[0]
  proved require @are_true(known)
  claim @are_true(known)
  claim if result {
    every at in 1..sets.size { @is_link_from(digit, scenes, sets[at - 1], sets[at]) }
  }

  moves = @first_moves(digit, scenes)
  var walked = @new_table(eighths: 1)
  for at in 1..sets.size {
    fork = @fork(Fact { source: sets[at - 1], target: sets[at] }, 0)
    if not @moves_lead(moves[0], fork, edit known) { return false }
    if not @all_lead(moves, fork.after(digit, digit, identity), edit walked, edit known) {
      return false
    }

    proof link_by_branches(self, moves, digit, scenes, sets[at - 1], sets[at], fork)
  }

  true
}

// Returns the moves that scenes begin with from this digit, by block. Block 0's lead to other
// digits.
fn Audit.first_moves(self, digit: Value, scenes: [Relation]) -> List<List<Move>> {
  proved require @all.value_counts.size > 0 and digit < @all.value_counts[0]
  claim result.size > 0 and every scene in scenes { @begins_among(result, digit, scene) }

  var moves = List.filled(@all.value_counts.size + 1, List<Move>())
  for scene in scenes {
    firsts = @all.moves_at(scene, 0)
    for count, first in firsts {
      invariant every done in firsts[..count] { done.from != digit or @is_among(moves, done) }

      if first.from == digit { @add_moves(edit moves, first) }
    }
  }

  moves
}

fn Audit.add_moves(self, edit moves: [List<Move>], first: Move) {
  claim @is_among(moves, first) and has_all(moves, old moves)

  rest = @all.tables[first.rest]
  if first.to == first.from { moves[rest.block].extend(rest.moves) } else { moves[0].push(first) }
}

// Confirms a fact for doing nothing, and for beginning with any of the moves. So the blocks above
// a scene are walked once for all scenes. Only such facts go in `walked`.
fn Audit.all_lead(
  self,
  moves: [List<Move>],
  fact: Fact,
  edit walked: [Fact],
  edit known: [Fact],
) -> Bool {
  proved require @are_true(known), @are_walked(moves, walked)
  claim @are_true(known) and @are_walked(moves, walked)
  claim if result { @is_walked(moves, fact) }

  if fact.source == empty or fact.target == full { return true }
  if walked[fact.slot(walked.size)] == fact { return true }

  (top, end) = (@top_block(fact), @all.value_counts.size)
  var block = fact.from
  while block < top and block < end and moves[block].is_empty() { block += 1 }
  if block >= end { return false }

  fork = @fork(fact, block)
  for at in 0..@all.value_counts[block] {
    if not @all_lead(moves, fork.after(at, at, identity), edit walked, edit known) { return false }
  }

  if not @moves_lead(moves[block], fork, edit known) { return false }
  proof walked_by_branches(self, moves, fact, fork)
  walked[fact.slot(walked.size)] = fact
  true
}

inline fn Audit.top_block(self, fact: Fact) -> Block {
  min(@pool.top_block(fact.source), @pool.top_block(fact.target))
}

inline fn Audit.moves_lead(self, moves: [Move], fork: Fork, edit known: [Fact]) -> Bool {
  proved require @are_true(known)
  claim @are_true(known)
  claim if result {
    every move in moves { @is_true(fork.after(move.from, move.to, move.rest)) }
  }

  for move in moves { @foresee(fork.after(move.from, move.to, move.rest), known) }
  for move in moves {
    if not @leads(fork.after(move.from, move.to, move.rest), edit known) { return false }
  }

  true
}

inline fn Audit.foresee(self, fact: Fact, known: [Fact]) {
  if fact.is_obvious() { return }
  known.prefetch(fact.slot(known.size))
  @pool.prefetch(fact.source)
  @pool.prefetch(fact.target)
}

inline fn Audit.leads(self, fact: Fact, edit known: [Fact]) -> Bool {
  proved require @are_true(known)
  claim @are_true(known)
  claim if result { @is_true(fact) }

  proof obvious_is_true(self, fact)
  fact.is_obvious() or known[fact.slot(known.size)] == fact or @leads_anew(fact, edit known)
}

fn Audit.leads_anew(self, fact: Fact, edit known: [Fact]) -> Bool {
  proved require @are_true(known)
  claim @are_true(known)
  claim if result { @is_true(fact) }

  table = @all.tables[fact.relation]
  block = min(table.block, @top_block(fact))
  if not fact.from <= block < @all.value_counts.size { return false }

  (count, fork) = (@all.value_counts[block], @fork(fact, block))
  if block == table.block {
    if not @moves_lead(table.moves, fork, edit known) { return false }
  } else {
    for at in 0..count { @foresee(fork.after(at, at, fact.relation), known) }
    for at in 0..count {
      if not @leads(fork.after(at, at, fact.relation), edit known) { return false }
    }
  }

  proof true_by_branches(self, fact, fork)
  known[fact.slot(known.size)] = fact
  true
}

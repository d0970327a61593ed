// Why a fact that the audit confirms is true.
part of audit

spec fn Audit.is_true(self, fact: Fact) -> Bool {
  opaque
  every step: Step {
    if @fits(step)
        and @has(fact.source, step.before, fact.from)
        and @all.allows(fact.relation, step.before, step.after, fact.from) {
      @has(fact.target, step.after, fact.from)
    }
  }
}

spec fn Audit.are_true(self, facts: [Fact]) -> Bool {
  every fact in facts { fact.source == empty or @is_true(fact) }
}

spec fn Audit.is_fork(self, source: Bdd, target: Bdd, fork: Fork) -> Bool {
  opaque
  fork.block < @all.value_counts.size and every step: Step {
    if @fits(step) {
      @has(source, step.before, fork.block)
          == @has(fork.sources[step.before[fork.block]], step.before, fork.block + 1)
        and @has(target, step.after, fork.block)
          == @has(fork.targets[step.after[fork.block]], step.after, fork.block + 1)
    }
  }
}

// From this block on, the step changes nothing until it begins with one of the moves, if it does.
spec fn Audit.begins_with(self, moves: [List<Move>], step: Step, block: Int) -> Bool {
  decreases step.before.size - block

  if not (0 <= block < step.before.size and block < step.after.size) { return true }
  (step.before[block] == step.after[block] and @begins_with(moves, step, block + 1))
    or (block < moves.size and @makes_one(moves[block], step, block))
}

spec fn Audit.makes_one(self, moves: [Move], step: Step, block: Int) -> Bool {
  any move in moves {
    step.before.get(block) == move.from
      and step.after.get(block) == move.to
      and @all.allows(move.rest, step.before, step.after, block + 1)
  }
}

spec fn Audit.is_walked(self, moves: [List<Move>], fact: Fact) -> Bool {
  opaque
  every step: Step {
    if @fits(step)
        and @has(fact.source, step.before, fact.from)
        and @begins_with(moves, step, fact.from) {
      @has(fact.target, step.after, fact.from)
    }
  }
}

spec fn Audit.are_walked(self, moves: [List<Move>], facts: [Fact]) -> Bool {
  every fact in facts { fact.source == empty or @is_walked(moves, fact) }
}

spec fn has_all(moves: [List<Move>], earlier: [List<Move>]) -> Bool {
  moves.size == earlier.size and every block, listed in earlier {
    every move in listed { moves[block].has(move) }
  }
}

spec fn Audit.is_among(self, moves: [List<Move>], first: Move) -> Bool {
  if first.from != first.to { return moves.size > 0 and moves[0].has(first) }
  @all.tables.get(first.rest) is some(rest)
    and rest.block < moves.size
    and every move in rest.moves { moves[rest.block].has(move) }
}

spec fn Audit.begins_among(self, moves: [List<Move>], digit: Value, scene: Relation) -> Bool {
  if @all.tables.get(scene) is some(table) and table.block == 0 {
    every first in table.moves { first.from != digit or @is_among(moves, first) }
  } else {
    @is_among(moves, Move { from: digit, to: digit, rest: scene })
  }
}

spec fn Audit.is_link_from(
  self,
  digit: Value,
  scenes: [Relation],
  source: Bdd,
  target: Bdd,
) -> Bool {
  every step: Step {
    if @fits(step)
        and step.before.first() == digit
        and @has(source, step.before, 0)
        and @is_by(scenes, step) {
      @has(target, step.after, 0)
    }
  }
}

spec fn Audit.skips_to(self, set: Bdd, block: Int) -> Bool {
  @pool.top_block(set) returns _ and block <= @pool.top_block(set)
}

proof fn set_skips(audit: Audit, set: Bdd, state: [Value], from: Int, to: Int) {
  require audit.all.fits(state), 0 <= from <= to <= state.size, audit.skips_to(set, to)
  decreases to - from
  claim audit.has(set, state, from) == audit.has(set, state, to)

  if from < to { set_skips(audit, set, state, from + 1, to) }
}

proof fn identity_stays(audit: Audit, set: Bdd, step: Step, block: Int) {
  require audit.fits(step), 0 <= block, audit.has(set, step.before, block)
  require audit.all.allows(identity, step.before, step.after, block)
  decreases step.before.size - block
  claim audit.has(set, step.after, block)

  if set <= full or block >= step.before.size { return }
  if audit.split(set, block) is some(branches) {
    identity_stays(audit, branches[step.before[block]], step, block + 1)
  } else {
    identity_stays(audit, set, step, block + 1)
  }
}

proof fn obvious_is_true(audit: Audit, fact: Fact) {
  claim if fact.is_obvious() { audit.is_true(fact) }

  prove every step: Step {
    if audit.fits(step)
        and audit.has(fact.source, step.before, fact.from)
        and audit.all.allows(identity, step.before, step.after, fact.from) {
      audit.has(fact.source, step.after, fact.from)
    }
  } by {
    identity_stays(audit, fact.source, step, fact.from)
  }
}

proof fn true_by_branches(audit: Audit, fact: Fact, fork: Fork) {
  require fact.from <= fork.block < audit.all.value_counts.size,
    audit.skips_to(fact.source, fork.block),
    audit.skips_to(fact.target, fork.block)
  require audit.is_fork(fact.source, fact.target, fork)
  require audit.all.tables.get(fact.relation) is some(table)
    and fork.block <= table.block
    and if fork.block == table.block {
      every move in table.moves { audit.is_true(fork.after(move.from, move.to, move.rest)) }
    } else {
      every at in 0..audit.all.value_counts[fork.block] {
        audit.is_true(fork.after(at, at, fact.relation))
      }
    }

  claim audit.is_true(fact)

  prove every step: Step {
    if audit.fits(step)
        and audit.has(fact.source, step.before, fact.from)
        and audit.all.allows(fact.relation, step.before, step.after, fact.from) {
      audit.has(fact.target, step.after, fact.from)
    }
  } by {
    set_skips(audit, fact.source, step.before, fact.from, fork.block)
  }
}

proof fn walked_by_branches(audit: Audit, moves: [List<Move>], fact: Fact, fork: Fork) {
  require fact.from <= fork.block < audit.all.value_counts.size, fork.block < moves.size
  require fact.from == fork.block
    or (audit.skips_to(fact.source, fork.block) and audit.skips_to(fact.target, fork.block))
  require audit.is_fork(fact.source, fact.target, fork)
  require every block in fact.from..fork.block { moves[block].size == 0 }
  require every move in moves[fork.block] {
    audit.is_true(fork.after(move.from, move.to, move.rest))
  }

  require every at in 0..audit.all.value_counts[fork.block] {
    audit.is_walked(moves, fork.after(at, at, identity))
  }

  claim audit.is_walked(moves, fact)

  prove every step: Step {
    if audit.fits(step)
        and audit.has(fact.source, step.before, fact.from)
        and audit.begins_with(moves, step, fact.from) {
      audit.has(fact.target, step.after, fact.from)
    }
  } by {
    if fact.from < fork.block {
      set_skips(audit, fact.source, step.before, fact.from, fork.block)
    }
  }
}

proof fn scene_begins(audit: Audit, moves: [List<Move>], scene: Relation, step: Step) {
  require audit.fits(step), step.before.size > 0, moves.size > 0
  require audit.begins_among(moves, step.before[0], scene)
  require audit.all.allows(scene, step.before, step.after, 0)
  claim audit.begins_with(moves, step, 0)

  if audit.all.tables.get(scene) is some(table) and table.block == 0 {
    prove every first in table.moves {
      if first.from == step.before[0]
          and first.to == first.from
          and audit.all.allows(first.rest, step.before, step.after, 1) {
        audit.begins_with(moves, step, 1)
      }
    }
  }
}

proof fn link_by_branches(
  audit: Audit,
  moves: [List<Move>],
  digit: Value,
  scenes: [Relation],
  source: Bdd,
  target: Bdd,
  fork: Fork,
) {
  require audit.all.value_counts.size > 0,
    moves.size > 0,
    fork.block == 0,
    audit.is_fork(source, target, fork)
  require every scene in scenes { audit.begins_among(moves, digit, scene) }
  require every move in moves[0] { audit.is_true(fork.after(move.from, move.to, move.rest)) }
  require audit.is_walked(moves, fork.after(digit, digit, identity))
  claim audit.is_link_from(digit, scenes, source, target)

  prove every step: Step {
    if audit.fits(step)
        and step.before[0] == digit
        and audit.has(source, step.before, 0)
        and audit.is_by(scenes, step) {
      audit.has(target, step.after, 0)
    }
  } by {
    prove every scene in scenes {
      if audit.all.allows(scene, step.before, step.after, 0) { audit.begins_with(moves, step, 0) }
    } by {
      scene_begins(audit, moves, scene, step)
    }
  }
}

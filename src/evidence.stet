// Confirms what a search says about a claim, from sets of states that the search hands in. It's
// proved for any sets, so it doesn't matter how they were made.
import ./audit { Audit, Step }
import ./bdd { Bdd, Pool }
import ./goals { Goal, have_distance }
import ./relations { Relation, Relations, Value }
import ./rules { Distance }
import ./story { Scene, Variable }

// Scenes and goals as they were compiled, for all stages at once, with nothing forgotten or unseen.
pub data Game { all: read Relations, scenes: [Relation], tests: [Relation], new_game: [Value] }

pub spec fn Game.has_distance(self, distance: Distance) -> Bool {
  every path: List<List<Value>> {
    if @all.is_path(@scenes, path)
        and path[0] == @new_game
        and @all.passes_any(@tests, path[path.size - 1]) {
      distance.allows(path.size - 1)
    }
  }
}

// The goals are no nearer by the rules of play than they are by the tables.
pub spec fn Game.translates(self, variables: [Variable], scenes: [Scene], goals: [Goal]) -> Bool {
  every distance: Distance {
    if @has_distance(distance) { have_distance(variables, scenes, goals, distance) }
  }
}

// The first set has the new game, and each has all that's at most a scene from the one before it.
pub spec fn Game.is_covered(self, pool: Pool, sets: [Bdd]) -> Bool {
  audit = Audit { pool, all: @all }
  (sets.size == 0 or not @all.fits(@new_game) or audit.has(sets[0], @new_game, 0))
    and every at in 1..sets.size { audit.is_link(@scenes, sets[at - 1], sets[at]) }
}

fn Game.check_cover(self, pool: Pool, sets: [Bdd]) -> Bool {
  claim if result { @is_covered(pool, sets) }

  audit = Audit { pool, all: @all }
  sets.is_empty() or (audit.has_state(sets[0], @new_game) and audit.is_chain(@scenes, sets))
}

// Returns whether the set has the new game, and no new state can be reached from it.
pub fn Game.is_complete(self, pool: Pool, states: Bdd) -> Bool {
  claim if result { @is_covered(pool, [states, states]) }

  @check_cover(pool, [states, states])
}

// Returns whether no state of a complete set passes a goal.
pub fn Game.has_no_way(self, pool: Pool, states: Bdd) -> Bool {
  proved require @is_covered(pool, [states, states])
  claim if result { @has_distance(:unreachable) }

  proof paths_are_covered(self, pool, [states, states])
  Audit { pool, all: @all }.avoids(@tests, [states])
}

// Returns whether the sets show that a way to a goal needs a scene for each of them.
pub fn Game.has_no_shorter_way(self, pool: Pool, sets: [Bdd]) -> Bool {
  claim if result { @has_distance(:at_least(sets.size)) }

  proof paths_are_covered(self, pool, sets)
  @check_cover(pool, sets) and Audit { pool, all: @all }.avoids(@tests, sets)
}

proof fn paths_are_covered(game: Game, pool: Pool, sets: [Bdd]) {
  claim every path: List<List<Value>> {
    if game.is_covered(pool, sets)
        and game.all.is_path(game.scenes, path)
        and path[0] == game.new_game {
      is_in_its_set(Audit { pool, all: game.all }, sets, path, path.size - 1)
    }
  } by {
    state_is_covered(game, pool, sets, path, path.size - 1)
  }
}

// A set that follows itself stands for all of the later ones too.
spec fn is_in_its_set(audit: Audit, sets: [Bdd], path: [List<Value>], at: Int) -> Bool {
  state = path.get(at) else return false
  if sets.size == 2 and sets[0] == sets[1] { return audit.has(sets[0], state, 0) }
  at >= sets.size or audit.has(sets[at], state, 0)
}

proof fn state_is_covered(game: Game, pool: Pool, sets: [Bdd], path: [List<Value>], at: Int) {
  require game.is_covered(pool, sets), game.all.is_path(game.scenes, path)
  require path[0] == game.new_game, 0 <= at < path.size
  claim is_in_its_set(Audit { pool, all: game.all }, sets, path, at)

  if at == 0 { return }
  state_is_covered(game, pool, sets, path, at - 1)
}

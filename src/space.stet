// All of the states that a story can reach.
import big { Nat }
import ./audit { Audit }
import ./bdd { Bdd, Pool }
import ./compile { Compiled }
import ./play
import ./relations { Relation, Value }
import ./story { Story }

// Only `explore` makes one, so whoever has a Space has every reachable state.
pub type Space { pool: Pool, compiled: read Compiled, new_game: List<Value>, reachable: Bdd }

pub fn explore(take pool: Pool, story: Story, compiled: Compiled) -> Space {
  // The set that's kept has the new game, and no scene leads out of it.
  claim if succeeds {
    is_complete(_, _, result.new_game, result.reachable) returned true
  }

  all = compiled.relations
  steps = pool.steps(all, compiled.scenes)
  new_game = compiled.layout.pack(play.new_game(story)) else panic("a new game can come up")
  start = pool.states_with(new_game.map(value => some(value)), all.value_counts)
  reachable = pool.saturate(all, steps, start)

  pool.forget_all()  // Checking and counting then need no more memory than exploring did.
  if not is_complete(pool, compiled, new_game, reachable) { panic("saturation missed a state") }
  Space { pool, compiled, new_game, reachable }
}

// A set that has the new game, and that no scene leads out of, has every reachable state.
fn is_complete(pool: Pool, compiled: Compiled, new_game: [Value], states: Bdd) -> Bool {
  audit = Audit { pool, all: compiled.relations }
  audit.has_state(states, new_game) and audit.is_chain(compiled.scenes, [states, states])
}

pub fn Space.state_count(self) -> Nat {
  @pool.count_states(@reachable, @compiled.relations.value_counts)
}

// Returns whether any playthrough comes to a state that passes one of the tests.
pub fn Space.can_reach(self, tests: [Relation]) -> Bool {
  not Audit { pool: @pool, all: @compiled.relations }.avoids(tests, [@reachable])
}

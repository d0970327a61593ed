// All of the states that a story can reach.
import big { Nat }
import ./bdd { Bdd, Pool, PoolFull }
import ./compile { Compiled }
import ./evidence { Game }
import ./play
import ./relations { Relation, Value }
import ./story { Story }

// Only `explore` makes one, so whoever has a Space has every reachable state.
pub type Space { pool: Pool, compiled: read Compiled, new_game: List<Value>, reachable: Bdd }
  // The set has the new game, and no scene leads out of it.
  claim game_of(@compiled, @new_game, []).is_covered(@pool, [@reachable, @reachable])

fn game_of(compiled: Compiled, new_game: [Value], tests: [Relation]) -> Game {
  Game { all: compiled.relations, scenes: compiled.scenes, tests, new_game }
}

// It fails as for a full pool if the budget runs out.
pub fn explore(
  take pool: Pool,
  story: Story,
  compiled: Compiled,
  budget: Int = Int.max_value(),
) -> Space {
  // The set that's kept was checked to be complete.
  claim if succeeds { Game.is_complete(_, _, result.reachable) returned true }

  all = compiled.relations
  steps = pool.steps(all, compiled.scenes)
  new_game = compiled.layout.pack(play.new_game(story)) else panic("a new game can come up")
  start = pool.states_with(new_game.map(value => some(value)), all.value_counts)
  reachable = pool.within_budget(budget, (edit lent) => lent.saturate(all, steps, start))
    else fail PoolFull {}

  pool.forget_all()  // Checking and counting then need no more memory than exploring did.
  if not game_of(compiled, new_game, []).is_complete(pool, reachable) {
    panic("saturation missed a state")
  }

  Space { pool, compiled, new_game, reachable }
}

pub fn Space.game(self, tests: [Relation]) -> Game { game_of(@compiled, @new_game, tests) }

pub fn Space.state_count(self) -> Nat {
  @pool.count_states(@reachable, @compiled.relations.value_counts)
}

// Returns whether any playthrough comes to a state that passes one of the tests.
pub fn Space.can_reach(self, tests: [Relation]) -> Bool {
  claim result or @game(tests).has_distance(:unreachable)

  not @game(tests).has_no_way(@pool, @reachable)
}

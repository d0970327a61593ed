// All of the states that a story can reach.
import big { Nat }
import ./bdd { Bdd, Mark, MaxNodes, Pool, Steps, empty }
import ./compile { Compiled }
import ./play
import ./relations { Relation, Relations }
import ./story { Story }

// Only `explore` makes one, so whoever has a Space has every reachable state.
pub type Space {
  pool: Pool,
  all: read Relations,
  steps: Steps,
  start: Bdd,
  reachable: Bdd,
  explored: Mark,
}

pub fn explore(take pool: Pool, story: Story, compiled: Compiled) -> Space {
  all = compiled.relations
  steps = pool.steps(all, compiled.scenes)
  first = compiled.layout.pack(play.new_game(story)) else panic("a new game can come up")
  start = pool.states_with(first.map(value => some(value)), all.value_counts)
  reachable = pool.saturate(all, steps, start)
  Space { explored: pool.mark(), pool, all, steps, start, reachable }
}

// A set that has the new game, and that no scene leads out of, has every reachable state.
fn is_complete(edit pool: Pool, all: Relations, steps: Steps, states: Bdd, start: Bdd) -> Bool {
  pool.difference(start, states) == empty and pool.expand(all, steps, states) == states
}

pub fn confirm_complete(edit pool: Pool, all: Relations, steps: Steps, states: Bdd, start: Bdd) {
  claim if succeeds { is_complete(_, all, steps, states, start) returned true }

  if not is_complete(edit pool, all, steps, states, start) { panic("saturation missed a state") }
}

pub fn Space.state_count(take self) -> Nat {
  @pool.forget_all()  // Counting then needs no more memory than exploring did.
  @pool.count_states(@reachable, @all.value_counts)
}

// Returns whether any playthrough comes to a state that passes one of the tests.
pub fn Space.can_reach(edit self, tests: [Relation]) -> Bool {
  // It's only denied once a further round of every scene has found no new state.
  claim if succeeds and not result { confirm_complete(_, _, _, @reachable, @start) returned _ }

  @pool.release(@explored)  // The last question may have filled the pool.
  is_reached = @pool.passing(@all, @steps, @reachable, tests) != empty
  if not is_reached {
    confirm_complete(edit @pool, @all, @steps, @reachable, @start)
  }

  is_reached
}

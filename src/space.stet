// The states that a story can reach, and the shortest ways to them.
import big { Nat }
import ./bdd { Bdd, Mark, MaxNodes, Pool, PoolFull, Steps, empty, full }
import ./compile { Compiled }
import ./goals
import ./groups { Group }
import ./play { State }
import ./story { Forbidden, SceneId, Story }

// Only `explore` makes one, so whoever has a Space has every reachable state.
pub type Space {
  pool: Pool,
  compiled: Compiled,
  forward: Steps,
  backward: Steps,
  start: Bdd,
  reachable: Bdd,
  explored: Mark,
}

pub fn explore(story: Story, order: [Group], max_nodes: MaxNodes) -> Space {
  // The search ends only when one more round of every scene finds no new state.
  claim if succeeds {
    is_complete(_, _, result.reachable, result.start, result.forward) returned true
  }

  var pool = Pool(max_nodes)
  var compiled = Compiled(edit pool, story.variables, story.scenes, order)
  reversed = compiled.relations.reversed(compiled.scenes)
  all = compiled.relations
  (forward, backward) = (pool.steps(all, compiled.scenes), pool.steps(all, reversed))
  first = compiled.layout.pack(play.new_game(story)) else panic("a new game can come up")
  start = pool.states_with(first.map(value => some(value)), all.value_counts)
  reachable = pool.saturate(all, forward, start)
  if not is_complete(edit pool, compiled, reachable, start, forward) {
    panic("saturation missed a state")
  }

  explored = pool.mark()
  Space { pool, compiled, forward, backward, start, reachable, explored }
}

// A set that has the new game, and that no scene leads out of, has every reachable state.
fn is_complete(edit pool: Pool, compiled: Compiled, states: Bdd, start: Bdd, steps: Steps) -> Bool {
  pool.difference(start, states) == empty
    and pool.expand(compiled.relations, steps, states) == states
}

pub fn Space.state_count(self) -> Nat {
  @pool.count_states(@reachable, @compiled.relations.value_counts)
}

// Returns whether any playthrough comes to what a claim forbids.
pub fn Space.can_reach(edit self, story: Story, forbids: Forbidden) -> Bool {
  @forbidden_states(story, forbids, @reachable) != empty
}

// Returns a shortest sequence that comes to what a claim forbids, which has to be reachable. Among
// the shortest it prefers earlier scenes, so the answer doesn't depend on the order of the bits.
pub fn Space.shortest_sequence(edit self, story: Story, forbids: Forbidden) -> List<SceneId> {
  var state = play.new_game(story), sequence = List<SceneId>()
  for closer in reverse @waypoints(@forbidden_states(story, forbids, full)) {
    (scene, next) = @step_into(story, state, closer)
    sequence.push(scene)
    state = next
  }

  if forbids is not :state(_) {
    ids = List.filled_by(story.scenes.size, id => id)
    last = ids.find_where(id => play.is_forbidden_scene(story, forbids, id, state))
    sequence.push(last else panic("the walk ends where a forbidden scene can begin"))
  }

  sequence
}

// Returns a set for each scene of a shortest way from the new game to the target, from the last.
// Item n has only states that are at most n scenes from the target, and all of those that are on a
// shortest way.
//
// A search from the new game has to count the scenes of every side quest, and one from the target
// has to weigh every way to get there. Either can be far slower, so they share the work equally.
fn Space.waypoints(edit self, target: Bdd) -> List<Bdd> {
  var ahead = Rings { outer: @start }, behind = Rings { outer: target }
  while @pool.intersection(ahead.outer, behind.outer) == empty {
    if ahead.work <= behind.work {
      ahead.widen(edit @pool, (edit pool, ring) => pool.expand(@compiled.relations, @forward, ring))
    } else {
      behind.widen(edit @pool, (edit pool, ring) => {
        prune(edit pool, pool.expand(@compiled.relations, @backward, ring), @reachable)
      })
    }
  }

  // The two have met. The rest of the way back stays within the new game's rings.
  behind.outer = @pool.intersection(ahead.outer, behind.outer)
  for within in reverse ahead.inner {
    behind.widen(edit @pool, (edit pool, ring) => {
      pool.intersection(pool.expand(@compiled.relations, @backward, ring), within)
    })
  }

  behind.inner
}

// Drops unreachable states, which would swamp a backward search, as far as the bits that the set
// already tests can tell. Dropping them all would make it test every side quest's flags too.
fn prune(edit pool: Pool, set: Bdd, reachable: Bdd) -> Bdd {
  var kept = Set<bdd.Level>()
  for level in pool.support(set) {
    for at in 0..bdd.levels_per_block {
      kept.add(level.round_down(bdd.levels_per_block) + bdd.Level(at))
    }
  }

  pool.intersection(set, pool.project(reachable, kept))
}

// The sets that a breadth-first search has had after each step, and the work that they took.
type Rings { inner: List<Bdd> = [], outer: Bdd, work: Int = 0 }

fn Rings.widen(edit self, edit pool: Pool, step: fn(edit Pool, Bdd) -> Bdd fails PoolFull) {
  (mark, work_before) = (pool.mark(), pool.work)
  wider = step(edit pool, @outer)
  if wider == @outer {
    panic("a search for a reachable state finds new states until it ends")
  }

  pool.release(mark, keeping: [wider])
  @inner.push(@outer)
  @outer = wider
  @work += pool.work - work_before
}

fn Space.step_into(self, story: Story, state: State, closer: Bdd) -> (SceneId, State) {
  for id, scene in story.scenes {
    if play.play(story, scene, state) is :played(next) and @has(closer, next) { return (id, next) }
  }

  panic("each waypoint is one scene from the next")
}

fn Space.has(self, set: Bdd, state: State) -> Bool {
  @compiled.layout.pack(state) is some(values)
    and @pool.has_state(set, values, @compiled.relations.value_counts)
}

// Each question begins here, and drops what the last one held, even if that one filled the pool.
fn Space.forbidden_states(edit self, story: Story, forbids: Forbidden, within: Bdd) -> Bdd {
  @pool.release(@explored)
  tests = @compiled.tests(edit @pool, goals.of(story, forbids))
  @pool.passing(@compiled.relations, @forward, within, tests)
}

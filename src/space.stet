// The states that a story can reach, and the shortest ways to them.
import big { Nat }
import ./bdd { Bdd, Mark, MaxNodes, Pool, PoolFull, Steps, empty, full }
import ./encode { EncodedScene }
import ./layout { Layout }
import ./play { State }
import ./story { Forbidden, SceneId, Story, VariableId }

// Only `explore` makes one, so whoever has a Space has every reachable state.
pub type Space {
  pool: Pool,
  layout: Layout,
  scenes: List<EncodedScene>,
  steps: Steps,
  start: Bdd,
  reachable: Bdd,
  explored: Mark,
}

pub fn explore(story: Story, order: [VariableId], max_nodes: MaxNodes) -> Space {
  // The search ends only when one more round of every scene finds no new state.
  claim if succeeds {
    is_complete(_, result.reachable, result.start, result.steps) returned true
  }

  var pool = Pool(max_nodes)
  layout = Layout(story.variables, order)
  scenes = story.scenes.map(scene => encode.encode_scene(edit pool, story, layout, scene))
  steps = pool.steps(scenes.map(scene => scene.relation))
  start = encode.only_state(edit pool, layout, play.new_game(story))
  reachable = pool.saturate(start, steps)
  if not is_complete(edit pool, reachable, start, steps) { panic("saturation missed a state") }

  explored = pool.mark()
  Space { pool, layout, scenes, steps, start, reachable, explored }
}

// A set that has the new game, and that no scene leads out of, has every reachable state.
fn is_complete(edit pool: Pool, states: Bdd, start: Bdd, steps: Steps) -> Bool {
  pool.difference(start, states) == empty and pool.expand(:forward, states, steps) == states
}

pub fn Space.state_count(self) -> Nat {
  // A set of states leaves every bit's next value free, and each of those doubles the pool's count.
  bits = @layout.bit_count()
  @pool.count(@reachable, bdd.current_level(bits)).shr(bits)
}

// Returns whether any playthrough comes to what a claim forbids.
pub fn Space.can_reach(edit self, forbids: Forbidden) -> Bool {
  @forbidden_states(forbids, @reachable) != empty
}

// Returns a shortest sequence that comes to what a claim forbids, which has to be reachable. Among
// the shortest it prefers earlier scenes, so the answer doesn't depend on the order of the bits.
pub fn Space.shortest_sequence(edit self, story: Story, forbids: Forbidden) -> List<SceneId> {
  var state = play.new_game(story), sequence = List<SceneId>()
  for closer in reverse @waypoints(@forbidden_states(forbids, full)) {
    (scene, next) = @step_into(story, state, closer)
    sequence.push(scene)
    state = next
  }

  if forbids is not :state(_) {
    ids = List.filled_by(story.scenes.size, id => id)
    last = ids.find_where(id => play.is_forbidden_scene(story, forbids, id, state))
    sequence.push(last else panic("the walk ends where a forbidden scene can begin"))
  }

  sequence
}

// Returns a set for each scene of a shortest way from the new game to the target, from the last.
// Item n has only states that are at most n scenes from the target, and all of those that are on a
// shortest way.
//
// A search from the new game has to count the scenes of every side quest, and one from the target
// has to weigh every way to get there. Either can be far slower, so they share the work equally.
fn Space.waypoints(edit self, target: Bdd) -> List<Bdd> {
  var ahead = Rings { outer: @start }, behind = Rings { outer: target }
  while @pool.intersection(ahead.outer, behind.outer) == empty {
    if ahead.work <= behind.work {
      ahead.widen(edit @pool, (edit pool, ring) => pool.expand(:forward, ring, @steps))
    } else {
      behind.widen(edit @pool, (edit pool, ring) => {
        prune(edit pool, pool.expand(:backward, ring, @steps), @reachable)
      })
    }
  }

  // The two have met. The rest of the way back stays within the new game's rings.
  behind.outer = @pool.intersection(ahead.outer, behind.outer)
  for within in reverse ahead.inner {
    behind.widen(edit @pool, (edit pool, ring) => {
      pool.intersection(pool.expand(:backward, ring, @steps), within)
    })
  }

  behind.inner
}

// Drops unreachable states, which would swamp a backward search, as far as the bits that the set
// already tests can tell. Dropping them all would make it test every side quest's flags too.
fn prune(edit pool: Pool, set: Bdd, reachable: Bdd) -> Bdd {
  pool.intersection(set, pool.project(reachable, pool.support(set)))
}

// The sets that a breadth-first search has had after each step, and the work that they took.
type Rings { inner: List<Bdd> = [], outer: Bdd, work: Int = 0 }

fn Rings.widen(edit self, edit pool: Pool, step: fn(edit Pool, Bdd) -> Bdd fails PoolFull) {
  (mark, work_before) = (pool.mark(), pool.work)
  wider = step(edit pool, @outer)
  if wider == @outer {
    panic("a search for a reachable state finds new states until it ends")
  }

  pool.release(mark, keeping: [wider])
  @inner.push(@outer)
  @outer = wider
  @work += pool.work - work_before
}

fn Space.step_into(self, story: Story, state: State, closer: Bdd) -> (SceneId, State) {
  for id, scene in story.scenes {
    if play.play(story, scene, state) is :played(next) and @has(closer, next) { return (id, next) }
  }

  panic("each waypoint is one scene from the next")
}

fn Space.has(self, set: Bdd, state: State) -> Bool {
  @pool.contains(set, level => @layout.bit_at(state, level))
}

// Each question begins here, and drops what the last one held, even if that one filled the pool.
fn Space.forbidden_states(edit self, forbids: Forbidden, within: Bdd) -> Bdd {
  @pool.release(@explored)
  encode.forbidden_states(edit @pool, @layout, @scenes, forbids, within)
}

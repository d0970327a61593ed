// The states that a story can reach, and the shortest ways to them.
import big { Nat }
import ./bdd { Bdd, Mark, MaxNodes, Pool, Steps, empty }
import ./encode { EncodedScene }
import ./layout { Layout }
import ./play { State }
import ./story { Forbidden, SceneId, Story, VariableId }

// Only `explore` makes one, so whoever has a Space has every reachable state.
pub type Space {
  pub readonly pool: Pool,
  layout: Layout,
  scenes: List<EncodedScene>,
  steps: Steps,
  reachable: Bdd,
  explored: Mark,
}

pub fn explore(story: Story, order: [VariableId], max_nodes: MaxNodes) -> Space {
  // The search ends only when one more round of every scene finds no new state.
  claim if succeeds { is_complete returned true }

  var pool = Pool(max_nodes)
  layout = Layout(story.variables, order)
  scenes = story.scenes.map(scene => encode.encode_scene(edit pool, story, layout, scene))
  steps = pool.steps(scenes.map(scene => scene.relation))
  start = encode.only_state(edit pool, layout, play.new_game(story))
  reachable = pool.saturate(start, steps)
  if not is_complete(edit pool, reachable, start, steps) { panic("saturation missed a state") }

  explored = pool.mark()
  Space { pool, layout, scenes, steps, reachable, explored }
}

// A set that has the new game, and that no scene leads out of, has every reachable state.
fn is_complete(edit pool: Pool, states: Bdd, start: Bdd, steps: Steps) -> Bool {
  pool.difference(start, states) == empty and pool.expand(:forward, states, steps) == states
}

pub fn Space.state_count(self) -> Nat {
  // A set of states leaves every bit's next value free, and each of those doubles the pool's count.
  bits = @layout.bit_count()
  @pool.count(@reachable, bdd.current_level(bits)).shr(bits)
}

// Returns whether any playthrough comes to what a claim forbids.
pub fn Space.can_reach(edit self, forbids: Forbidden) -> Bool {
  @forbidden_states(forbids) != empty
}

// Returns a shortest sequence that comes to what a claim forbids, which has to be reachable. Among
// the shortest it prefers earlier scenes, so the answer doesn't depend on the order of the bits.
pub fn Space.shortest_sequence(edit self, story: Story, forbids: Forbidden) -> List<SceneId> {
  var state = play.new_game(story), sequence = List<SceneId>()
  for closer in reverse @rings(@forbidden_states(forbids), state) {
    (scene, next) = @step_into(story, state, closer)
    sequence.push(scene)
    state = next
  }

  if forbids is not :state(_) {
    ids = List.filled_by(story.scenes.size, id => id)
    last = ids.find_where(id => play.is_forbidden_scene(story, forbids, id, state))
    sequence.push(last else panic("the walk ends where a forbidden scene can begin"))
  }

  sequence
}

// Item n has the states that are at most n scenes from the target. The list stops just short of
// the new game. Searching backward leaves free whatever has no bearing on the target, where a
// search from the new game would have to count the scenes of every side quest.
fn Space.rings(edit self, target: Bdd, new_game: State) -> List<Bdd> {
  var rings = List<Bdd>(), ring = target
  while not @has(ring, new_game) {
    rings.push(ring)
    mark = @pool.mark()
    wider = @pool.intersection(@pool.expand(:backward, ring, @steps), @reachable)
    if wider == ring { panic("a reachable state has a way back to the new game") }
    @pool.release(mark, keeping: [wider])
    ring = wider
  }

  rings
}

fn Space.step_into(self, story: Story, state: State, ring: Bdd) -> (SceneId, State) {
  for id, scene in story.scenes {
    if play.play(story, scene, state) is :played(next) and @has(ring, next) { return (id, next) }
  }

  panic("each ring is one scene from the next")
}

fn Space.has(self, set: Bdd, state: State) -> Bool {
  @pool.contains(set, level => @layout.bit_at(state, level))
}

// Each question begins here, and drops what the last one held, even if that one filled the pool.
fn Space.forbidden_states(edit self, forbids: Forbidden) -> Bdd {
  @pool.release(@explored)
  encode.forbidden_states(edit @pool, @layout, @scenes, forbids, @reachable)
}

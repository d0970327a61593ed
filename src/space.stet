// The states that a story can reach.
import big { Nat }
import ./bdd { Bdd, Mark, MaxNodes, Pool, Steps, empty }
import ./encode { EncodedScene }
import ./layout { Layout }
import ./play
import ./story { Forbidden, Story, VariableId }

// Only `explore` makes one, so whoever has a Space has every reachable state.
pub type Space {
  pub readonly pool: Pool,
  layout: Layout,
  scenes: List<EncodedScene>,
  steps: Steps,
  reachable: Bdd,
  explored: Mark,
}

pub fn explore(story: Story, order: [VariableId], max_nodes: MaxNodes) -> Space {
  // The search ends only when one more round of every scene finds no new state.
  claim if succeeds { is_complete returned true }

  var pool = Pool(max_nodes)
  layout = Layout(story.variables, order)
  scenes = story.scenes.map(scene => encode.encode_scene(edit pool, story, layout, scene))
  steps = pool.steps(scenes.map(scene => scene.relation))
  start = encode.only_state(edit pool, layout, play.new_game(story))
  reachable = pool.saturate(start, steps)
  if not is_complete(edit pool, reachable, start, steps) { panic("saturation missed a state") }

  explored = pool.mark()
  Space { pool, layout, scenes, steps, reachable, explored }
}

// A set that has the new game, and that no scene leads out of, has every reachable state.
fn is_complete(edit pool: Pool, states: Bdd, start: Bdd, steps: Steps) -> Bool {
  pool.difference(start, states) == empty and pool.expand(:forward, states, steps) == states
}

pub fn Space.state_count(self) -> Nat {
  // A set of states leaves every bit's next value free, and each of those doubles the pool's count.
  bits = @layout.bit_count()
  @pool.count(@reachable, bdd.current_level(bits)).shr(bits)
}

// Returns whether any playthrough comes to what a claim forbids.
pub fn Space.can_reach(edit self, forbids: Forbidden) -> Bool {
  @forbidden_states(forbids) != empty
}

// Each question begins here, and drops what the last one held, even if that one filled the pool.
fn Space.forbidden_states(edit self, forbids: Forbidden) -> Bdd {
  @pool.release(@explored)
  encode.forbidden_states(edit @pool, @layout, @scenes, forbids, @reachable)
}

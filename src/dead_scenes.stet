// Finds the scenes that no playthrough can begin, by claiming of each that it never plays.
import ./bdd { MaxNodes }
import ./findings { Verdict }
import ./groups { Order }
import ./inquiry
import ./rules
import ./space { Space }
import ./story { Claim, Forbidden, SceneId, Story, no_condition }
import ./verdicts

pub type Fate = can_play | dead | undecided

table fate_of(never_plays: Verdict) -> Fate {
  :holds                         => :dead
  :broken(_) or :broken_untraced => :can_play
  :undecided                     => :undecided
}

// Some sequence can be played from a new game, up to this scene's beginning.
spec fn can_begin(story: Story, id: SceneId) -> Bool {
  any sequence: List<SceneId> {
    sequence.last() == id
      and rules.after_way(story.variables, story.scenes, sequence[..sequence.size - 1])
        is some(state)
      and story.scenes.get(id) is some(scene)
      and rules.is_true(scene.condition, state)
  }
}

// How much work the searches get for each scene, before all of the states are explored.
const scene_budget = 250_000

// Returns the fate of each scene, in order.
pub fn judge(
  story: Story,
  order: Order,
  max_nodes: MaxNodes,
  budget: Int = scene_budget,
) -> List<Fate> {
  claim result.size == story.scenes.size

  // No playthrough can begin a scene that's called dead.
  claim if inquiry.are_tables_right() {
    every id, fate in result {
      if fate is :dead { not can_begin(story, id) }
    }
  }

  // One can begin each scene that's said to play. That's only tested if it took all of the states.
  claim if Space.can_reach never called {
    every id, fate in result {
      if fate is :can_play { can_begin(story, id) }
    }
  }

  count = story.scenes.size
  unplayed = List.filled_by(count, id => Claim {
    title: story.scenes[id].name,
    line: story.scenes[id].line,
    forbids: :scenes([id], no_condition()),
  })

  // These aren't judged again, but they show which counters a slice can leave out.
  ranges = story.claims.filter(each => each.forbids is :overflow(_))
  asked = Story { ..story, claims: unplayed + ranges }
  verdicts.judge_untraced(asked, count, order, max_nodes, budget * count).map(fate_of)
}

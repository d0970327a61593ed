// Finds the scenes that no playthrough can begin, by claiming of each that it never plays.
import ./bdd { MaxNodes }
import ./groups { Group }
import ./story { Claim, Story, no_condition }
import ./verdicts { Verdict }

pub type Fate = can_play | dead | undecided

table fate_of(never_plays: Verdict) -> Fate {
  :holds                         => :dead
  :broken(_) or :broken_untraced => :can_play
  :undecided                     => :undecided
}

// How much work the searches get for each scene, before all of the states are explored.
const scene_budget = 250_000

// Returns the fate of each scene, in order.
pub fn judge(
  story: Story,
  order: [Group],
  max_nodes: MaxNodes,
  budget: Int = scene_budget,
) -> List<Fate> {
  count = story.scenes.size
  unplayed = List.filled_by(count, id => Claim {
    title: story.scenes[id].name,
    line: story.scenes[id].line,
    forbids: :scenes([id], no_condition()),
  })

  // These aren't judged again, but they show which counters a slice can leave out.
  ranges = story.claims.filter(each => each.forbids is :overflow(_))
  asked = Story { ..story, claims: unplayed + ranges }
  verdicts.judge_untraced(asked, count, order, max_nodes, budget * count).map(fate_of)
}

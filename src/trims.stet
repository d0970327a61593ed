// Cuts the unused end off the act's range, if the act would otherwise have too many stages.
//
// A scene that ends an act may test a flag and not the act. Seen alone, the act can then climb
// through its whole range, and it takes a search to show that no playthrough goes that far.
part proofs/trims

import ./bdd { MaxNodes }
import ./inquiry
import ./order { Ordering }
import ./rules
import ./stages
import ./story { Claim, Effect, Forbidden, Number, Scene, SceneId, Story, Variable, VariableId }
import ./verdicts

// The stories have the same playthroughs, and the same ones break any claim but `stays possible`.
spec fn plays_alike(story: Story, other: Story) -> Bool {
  story.scenes == other.scenes
    and story.claims == other.claims
    and (every way: List<SceneId> {
      rules.after_way(story.variables, story.scenes, way)
        == rules.after_way(other.variables, other.scenes, way)
    })
    and every forbids: Forbidden, sequence: List<SceneId> {
      breaks_alike(story, other, forbids, sequence)
    }
}

spec fn breaks_alike(story: Story, other: Story, forbids: Forbidden, sequence: [SceneId]) -> Bool {
  forbids is :dead_end(_, _)
    or rules.breaks(story, forbids, sequence) == rules.breaks(other, forbids, sequence)
}

pub fn trim(take story: Story, max_nodes: MaxNodes) -> Story {
  claim if inquiry.are_tables_right() { plays_alike(old story, result) }
  claim before bdd.Pool.new(bound) { bound == max_nodes }

  for counter in stages.candidates(story) {
    high = stages.last_that_fits(story, counter) else continue
    if high > story.variables[counter].high { panic("a stage is within the range") }

    var trimmed = copy story
    trimmed.variables[counter] = Variable { ..story.variables[counter], high }
    if stages.find(trimmed) == [counter] and never_overflows(trimmed, counter, max_nodes) {
      proof no_playthrough_differs(story, trimmed, counter)
      return trimmed
    }
  }

  story
}

fn never_overflows(story: Story, counter: VariableId, max_nodes: MaxNodes) -> Bool {
  claim if result and inquiry.are_tables_right() { stays_in_range(story, counter) }

  range = Claim { title: story.variables[counter].name, line: 0, forbids: :overflow(counter) }
  asked = Story { ..story, claims: [range] }
  verdicts.first_plainly_holds(asked, Ordering.auto.of(story), max_nodes)
}

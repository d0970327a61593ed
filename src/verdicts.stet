// Decides each of a story's claims.
import big { Nat }
import ./bdd { MaxNodes, PoolFull }
import ./groups { Group }
import ./play
import ./space { Space }
import ./story { Forbidden, SceneId, Story, VariableId }

pub type Verdict =
  | holds
  | broken(List<SceneId>)
  | broken_untraced  // The pool filled up in the search for a shortest sequence.
  | undecided        // The pool filled up before the claim could be judged.

// There's a verdict for each claim, in order, and a count unless the pool filled up first.
pub data Findings { state_count: Nat?, verdicts: List<Verdict> }

pub fn check(story: Story, order: [Group], max_nodes: MaxNodes) -> Findings {
  claim result.verdicts.size == story.claims.size

  // Every sequence can be played from a new game, and breaks the claim that it's given for.
  claim every at, verdict in result.verdicts {
    if verdict is :broken(sequence) { play.breaks(story, story.claims[at].forbids, sequence) }
  }

  // Nothing passes, and no count is given, unless the search for states came to its end.
  claim if result.state_count is not none or result.verdicts.has(:holds) {
    space.explore returned _
  }

  var explored = space.explore(story, order, max_nodes) catch PoolFull {} {
    return Findings { state_count: none, verdicts: List.filled(story.claims.size, :undecided) }
  }

  var verdicts = List<Verdict>()
  for each_claim in story.claims {
    verdicts.push(judge(edit explored, story, each_claim.forbids))
  }

  Findings { state_count: explored.state_count(), verdicts }
}

fn judge(edit explored: Space, story: Story, forbids: Forbidden) -> Verdict {
  claim if result is :broken(sequence) { play.breaks(story, forbids, sequence) }
  claim if result is :holds { Space.can_reach(_, _, forbids) returned false }

  is_broken = explored.can_reach(story, forbids) catch PoolFull {} { return :undecided }
  if not is_broken { return :holds }

  sequence = explored.shortest_sequence(story, forbids) catch PoolFull {} {
    return :broken_untraced
  }

  if not play.breaks(story, forbids, sequence) { panic("a sequence doesn't break its claim") }

  :broken(sequence)
}

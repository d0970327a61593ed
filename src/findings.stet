// What a run finds out about a story: a verdict on each claim, and the count of its states.
import big { Nat }
import ./bdd { MaxNodes, Pool, PoolFull }
import ./compile { Compiled }
import ./dead_ends
import ./groups { Order }
import ./rules
import ./search
import ./space
import ./story { Forbidden, SceneId, Story }

pub type Verdict =
  | holds
  | broken(List<SceneId>)
  | broken_untraced  // The pool filled up before a sequence was found, and known to be shortest.
  | undecided        // The pool filled up before the claim could be judged.

pub fn Verdict.is_broken(self) -> Bool { self is :broken(_) | :broken_untraced }

pub type Count =
  | exactly(Nat)
  | unknown      // The pool filled up.
  | not_counted  // It hasn't been tried.

// There's a verdict for each claim, in order.
pub data Findings { verdicts: List<Verdict>, state_count: Count = :not_counted }

// No playthrough breaks a claim that holds, and none is shorter than a sequence that's given.
pub spec fn is_right(story: Story, forbids: Forbidden, verdict: Verdict) -> Bool {
  every other: List<SceneId> {
    if rules.breaks(story, forbids, other) {
      verdict is not :holds and if verdict is :broken(sequence) { sequence.size <= other.size }
    }
  }
}

// The sequence can be played, and breaks the claim. It takes a search to see that it ends in a dead
// end, so that rests on the tables.
pub spec fn is_real(story: Story, forbids: Forbidden, sequence: [SceneId]) -> Bool {
  if forbids is :dead_end(_, excuse) {
    rules.after_way(story.variables, story.scenes, sequence) is some(state)
      and not rules.is_true(excuse, state)
      and if search.are_tables_right() { rules.breaks(story, forbids, sequence) }
  } else {
    rules.breaks(story, forbids, sequence)
  }
}

// If a `never` claim is called broken, some playthrough breaks it.
pub spec fn is_replayed(story: Story, forbids: Forbidden, verdict: Verdict) -> Bool {
  verdict is :holds | :undecided
    or forbids is :dead_end(_, _)
    or any sequence: List<SceneId> { rules.breaks(story, forbids, sequence) }
}

// Only a claim about dead ends rests on a chart.
pub spec fn is_charted_right(forbids: Forbidden) -> Bool {
  forbids is not :dead_end(_, _) or dead_ends.are_charts_right()
}

pub fn Findings.with_count(take self, story: Story, order: Order, max_nodes: MaxNodes) -> Findings {
  claim result.verdicts == old @verdicts
  claim result.state_count is not :not_counted
  claim if result.state_count is :exactly(_) and (old @state_count) is not :exactly(_) {
    space.explore returned _
  }

  if @state_count is :not_counted {
    @state_count = Count.exactly(count(story, order, max_nodes)) catch PoolFull {} { :unknown }
  }

  self
}

fn count(story: Story, order: Order, max_nodes: MaxNodes) -> Nat {
  claim if succeeds { space.explore returned _ }

  var pool = Pool(max_nodes)
  whole = Compiled(edit pool, story.variables, story.scenes, order)
  space.explore(pool, story, whole).state_count()
}

// Decides each of a story's claims, by turns of searching their slices and exploring all of the
// states, so that whichever is cheap isn't kept waiting for the other.
import ./bdd { MaxNodes, PoolFull }
import ./findings { Findings, Verdict, is_charted_right, is_real, is_replayed, is_right }
import ./folds
import ./groups { Order }
import ./inquiry { Inquiry, are_searched_out, are_tables_right }
import ./outlines { Outlines }
import ./rounds { Round }
import ./search
import ./space { Space }
import ./story { Story }

// How much work one claim's search gets before all of the states are explored. If they fit, they
// decide every claim that's left at once, where each one's slice might cost as much as they do.
pub const first_budget = 8_000_000

// With hundreds of claims, the searches and then the states each get this much before either gets
// more. It's about half a second, and enough for the searches of a studio's largest story.
const brief_budget = 2_500_000

// A trial is kept short, since a climb is usually the quicker search.
const trial_divisor = 8

// The verdicts are usually known long before the count, which is left for `with_count`. But if they
// take an exploration of all of the states, and a count is wanted, it's tried then.
//
// Only one pool is in use at a time, so the bound covers the whole run.
pub fn judge(
  story: Story,
  order: Order,
  max_nodes: MaxNodes,
  budget: Int = first_budget,
  wants_count: Bool = true,
  is_folded: Bool = false,
) -> Findings {
  claim result.verdicts.size == story.claims.size

  // Every sequence can be played from a new game, and breaks the claim that it's given for.
  claim every at, verdict in result.verdicts {
    if verdict is :broken(sequence) { is_real(story, story.claims[at].forbids, sequence) }
  }

  // A claim passes only after no new states can be reached.
  claim if result.verdicts.has(:holds) {
    Outlines.moves_of_all(_, story.variables, story.scenes) returned some(_)
      and any Inquiry.new returned made { are_searched_out(made.questions, result.verdicts) }
  }

  // Every claim that passes is true, and every sequence is a shortest one.
  claim if are_tables_right() {
    every at, verdict in result.verdicts {
      if is_charted_right(story.claims[at].forbids) {
        is_right(story, story.claims[at].forbids, verdict)
      }
    }
  }

  // Once a way to break a claim has been found, no lack of room can hide that one is broken.
  claim if search.walk returned some(_) { result.verdicts.any(verdict => verdict.is_broken()) }

  // No count is given unless the search for states came to its end.
  claim if result.state_count is :exactly(_) { space.explore returned _ }

  claim if not wants_count {
    result.state_count is :not_counted and Space.state_count never called
  }

  // No sequence is reordered unless it's to be folded.
  claim if not is_folded { folds.gather_each never called }

  var verdicts: List<Verdict> = List.filled(story.claims.size, :undecided)
  inquiry = Inquiry(story, order, max_nodes) catch PoolFull {} {
    return Findings { verdicts, state_count: if wants_count { :unknown } else { :not_counted } }
  }

  trial_budget = budget / trial_divisor
  Round { aim: :sequences, budget: trial_budget, kind: :trial }.search(inquiry, edit verdicts)
  Round { aim: :sequences, budget, kind: :climb }.search(inquiry, edit verdicts)
  Round { aim: :sequences, budget }.search(inquiry, edit verdicts)
  state_count = inquiry.explore(edit verdicts, wants_count)
  Round { aim: :sequences }.search(inquiry, edit verdicts)
  prove inquiry.are_grounded(verdicts)
  prove are_searched_out(inquiry.questions, verdicts)
  prove every at, verdict in verdicts {
    if verdict is :broken(sequence) { is_real(story, story.claims[at].forbids, sequence) }
  }

  if is_folded { folds.gather_each(inquiry, edit verdicts) }
  prove are_searched_out(inquiry.questions, verdicts)
  Findings { verdicts, state_count }
}

// Judges the first of a story's claims, and spends nothing on a sequence for one that's known to be
// broken. The budget is for all of them together.
pub fn judge_untraced(
  story: Story,
  count: Size,
  order: Order,
  max_nodes: MaxNodes,
  budget: Int,
) -> List<Verdict> {
  require count <= story.claims.size
  claim result.size == count

  // A claim passes only after no new states can be reached, and is true.
  claim if result.has(:holds) {
    Outlines.moves_of_all(_, story.variables, story.scenes) returned some(_)
      and any Inquiry.new returned made { are_searched_out(made.questions, result) }
  }

  claim if are_tables_right() {
    every at, verdict in result {
      if is_charted_right(story.claims[at].forbids) {
        is_right(story, story.claims[at].forbids, verdict)
      }
    }
  }

  // Unless it took all of the states to see that one is broken, a sequence for it was replayed.
  claim if Space.can_reach never called {
    every at, verdict in result { is_replayed(story, story.claims[at].forbids, verdict) }
  }

  var verdicts: List<Verdict> = List.filled(count, :undecided)
  inquiry = Inquiry(story, order, max_nodes) catch PoolFull {} { return verdicts }
  Round { aim: :verdicts, budget: min(budget, brief_budget) }.search(inquiry, edit verdicts)
  prove inquiry.are_grounded(verdicts)
  _ = inquiry.explore(edit verdicts, wants_count: false, budget: brief_budget)
  Round { aim: :verdicts, budget }.search(inquiry, edit verdicts)
  prove inquiry.are_grounded(verdicts)
  _ = inquiry.explore(edit verdicts, wants_count: false)
  Round { aim: :verdicts }.search(inquiry, edit verdicts)
  prove inquiry.are_grounded(verdicts)
  verdicts
}

// Returns whether one short search shows that the story's first claim holds.
pub fn first_plainly_holds(story: Story, order: Order, max_nodes: MaxNodes) -> Bool {
  require story.claims.size > 0
  claim if result and are_tables_right() and is_charted_right(story.claims[0].forbids) {
    is_right(story, story.claims[0].forbids, :holds)
  }

  var verdicts: List<Verdict> = [:undecided]
  inquiry = Inquiry(story, order, max_nodes) catch PoolFull {} { return false }
  Round { aim: :verdicts, budget: first_budget }.search(inquiry, edit verdicts)
  verdicts[0] is :holds
}

// A round gives each claim that's still open one search, for as long as its budget lasts.
import ./bdd { Pool, PoolFull }
import ./climbs
import ./findings { Verdict, is_real, is_replayed }
import ./inquiry { Inquiry }
import ./questions { distance_is_right }
import ./search
import ./story { VariableId }

// Each of its searches may do as much work as the budget.
pub data Round { aim: Aim, budget: Int = Int.max_value(), kind: SearchKind = :ordinary }

// A claim whose counter climbs gets two more searches, before the ordinary ones that any claim
// gets. Each has a new pool, so they can only add to what's answered.
pub type SearchKind =
  | trial  // a short ordinary one, which is quicker if the climb turns out not to matter
  | climb  // one that follows the counter
  | ordinary

// What's wanted of the claims. A search is a gamble if exploring all of the states would have told
// as much, so a round's gambles share a part of one budget. That's a small part if sequences are
// wanted, since the searches that find those aren't counted.
pub table Aim | gamble_divisor: Int {
  sequences   | 8
  verdicts    | 1
}

table is_open(aim: Aim, verdict: Verdict) -> Bool {
  _          | :undecided       => true
  :sequences | :broken_untraced => true
  _          | _                => false
}

table was_gamble(aim: Aim, verdict: Verdict) -> Bool {
  :sequences | :broken(_) => false
  _          | _          => true
}

// A pool doesn't count the work of compiling a slice, which is about this much for each scene.
const setup_work_per_scene = 32

pub fn Round.search(self, inquiry: Inquiry, edit verdicts: [Verdict]) {
  require verdicts.size <= inquiry.story.claims.size
  claim every id, verdict in verdicts {
    verdict == (old verdicts)[id] or inquiry.has_grounds(id, verdict)
  }

  claim every at, verdict in verdicts {
    if verdict is :broken(sequence) and verdict != (old verdicts)[at] {
      is_real(inquiry.story, inquiry.story.claims[at].forbids, sequence)
    }
  }

  claim every at, verdict in verdicts {
    verdict == (old verdicts)[at]
      or is_replayed(inquiry.story, inquiry.story.claims[at].forbids, verdict)
  }

  // A claim that's known to be broken stays broken.
  claim every at, verdict in old verdicts {
    if verdict.is_broken() { verdicts[at].is_broken() }
  }

  claim if search.walk returned some(_) { verdicts.any(verdict => verdict.is_broken()) }

  var spare = @budget / @aim.gamble_divisor
  for at in 0..verdicts.size {
    invariant every id, verdict in verdicts {
      verdict == (old verdicts)[id] or inquiry.has_grounds(id, verdict)
    }

    if not is_open(@aim, verdicts[at]) { continue }
    question = inquiry.questions[at] else continue
    if question.goals.is_empty() and verdicts[at] is :undecided {
      proof distance_is_right(
        inquiry.story,
        inquiry.story.claims[at].forbids,
        question.goals,
        :unreachable,
      )
      verdicts[at] = :holds
    } else if spare > 0 {
      forbids = inquiry.story.claims[at].forbids
      var climb: VariableId? = none
      if @kind is :trial | :climb {
        counter = climbs.find(inquiry.story, forbids, question.goals) else continue
        if @kind is :climb { climb = counter }
      }

      var pool = Pool(inquiry.max_nodes)
      slice = inquiry.slicer.slice(question.goals, question.last_stage)
      found = inquiry.search(
        edit pool,
        forbids,
        slice,
        question.goals,
        climb,
        @budget,
      ) catch PoolFull {} {
        none
      }

      if found is some(:holds) and verdicts[at] is :broken_untraced {
        panic("a slice has no way to a state that was reached")
      }

      if found is some(verdict) { verdicts[at] = verdict }
      if was_gamble(@aim, verdicts[at]) {
        spare -= setup_work_per_scene * slice.scenes.size + pool.work
      }
    }
  }
}

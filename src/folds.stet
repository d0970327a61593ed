// Shortens a sequence for --fold, by putting the plays of a scene on one line.
import ./bdd { Pool, PoolFull }
import ./findings { Verdict, is_real }
import ./inquiry { Inquiry }
import ./play
import ./rules
import ./search
import ./story { Forbidden, SceneId, Story }

// A scene that's played this many times in a row. The report gives each streak one line.
pub data Streak { scene: SceneId, plays: Size }

// The playthrough that a reader gets by following the streaks from top to bottom.
spec fn as_read(streaks: [Streak]) -> [SceneId] {
  last = streaks.last() else return []
  as_read(streaks[..streaks.size - 1]) + repeated(last.scene, last.plays)
}

spec fn repeated(scene: SceneId, times: Int) -> [SceneId] {
  if times <= 0 { [] } else { repeated(scene, times - 1) + [scene] }
}

// Folding puts plays that follow one another in one streak, but the last play keeps its own.
pub fn streaks(sequence: [SceneId], is_folded: Bool) -> List<Streak> {
  claim as_read(result) == sequence
  claim result.sum(streak => streak.plays) == sequence.size
  claim if result.last() is some(streak) { streak.plays == 1 }

  var found = List<Streak>()
  for at, scene in sequence {
    invariant as_read(found) == sequence[..at] and found.sum(streak => streak.plays) == at
    invariant if at > 0 {
      found.size > 0 and found[found.size - 1].scene == sequence[at - 1]
    }

    invariant if at == sequence.size and found.last() is some(streak) { streak.plays == 1 }

    if is_folded and 0 < at < sequence.size - 1 and scene == sequence[at - 1] {
      found[found.size - 1].plays += 1
    } else {
      found.push(Streak { scene, plays: 1 })
    }
  }

  found
}

// Brings the plays of each scene together, wherever the sequence still breaks its claim that way.
pub fn gather_each(inquiry: Inquiry, edit verdicts: [Verdict]) {
  require verdicts.size <= inquiry.story.claims.size
  claim are_as_good(inquiry.story, old verdicts, verdicts)
  claim if search.walk returned some(_) { verdicts.any(verdict => verdict.is_broken()) }

  for at in 0..verdicts.size {
    invariant are_as_good(inquiry.story, old verdicts, verdicts)
      and verdicts[at..] == (old verdicts)[at..]

    if verdicts[at] is :broken(sequence) {
      verdicts[at] = :broken(gather_most(inquiry, inquiry.story.claims[at].forbids, sequence))
    }
  }
}

// No verdict has changed, and each sequence has as many plays, and is as good as it was.
spec fn are_as_good(story: Story, before: [Verdict], after: [Verdict]) -> Bool {
  before.size == after.size and after.size <= story.claims.size and every at, verdict in after {
    verdict == before[at]
      or (before[at] is :broken(sequence)
        and verdict is :broken(other)
        and other.size == sequence.size
        and is_as_good(story, story.claims[at].forbids, sequence, other))
  }
}

// The other sequence breaks the claim if this one does.
spec fn is_as_good(
  story: Story,
  forbids: Forbidden,
  sequence: [SceneId],
  other: [SceneId],
) -> Bool {
  other == sequence
    or is_real(story, forbids, other)
    or (forbids is :dead_end(_, _)
      and rules.after_way(story.variables, story.scenes, other)
        == rules.after_way(story.variables, story.scenes, sequence))
}

fn gather_most(inquiry: Inquiry, forbids: Forbidden, sequence: [SceneId]) -> List<SceneId> {
  claim result.size == sequence.size and is_as_good(inquiry.story, forbids, sequence, result)

  var best = copy sequence
  for scenes in attempts(sequence) {
    invariant is_as_good(inquiry.story, forbids, sequence, best)

    other = gather(best, scenes)
    if other != best and can_replace(inquiry, forbids, best, other) { best = other }
  }

  best
}

// Returns whether another sequence is known to break the claim that this one does.
fn can_replace(
  inquiry: Inquiry,
  forbids: Forbidden,
  sequence: [SceneId],
  other: [SceneId],
) -> Bool {
  claim if result { is_as_good(inquiry.story, forbids, sequence, other) }

  :dead_end(target, excuse) = forbids else return play.breaks(inquiry.story, forbids, other)
  ending = play.replay(inquiry.story, other)?.last() else return false
  if play.replay(inquiry.story, sequence)?.last() == ending { return true }

  // Only a search can tell whether another state is a dead end too.
  var pool = Pool(inquiry.max_nodes)
  inquiry.ends_in_dead_end(edit pool, target, excuse, other) catch PoolFull {} { false }
}

// Returns the sets of scenes to try to gather, in turn: all of them, and then each by itself.
fn attempts(sequence: [SceneId]) -> List<Set<SceneId>> {
  all = Set.of(sequence)
  [all] + all.map(scene => Set.of([scene]))
}

// Moves the plays of these scenes up to where each first comes, but leaves the last play where it
// is. That's another playthrough, which may not be playable, and may end elsewhere.
fn gather(sequence: [SceneId], scenes: Set<SceneId>) -> List<SceneId> {
  claim result.size == sequence.size

  var firsts = Map<SceneId, Int>(), places = List<(Int, SceneId)>()
  for at, scene in sequence {
    is_moved = scenes.has(scene) and at < sequence.size - 1
    places.push((if is_moved { firsts.get_or_insert(scene, at) } else { at }, scene))
  }

  places.sorted().map(((_, scene)) => scene)
}

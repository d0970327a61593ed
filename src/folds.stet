// Shortens a sequence for --fold, by putting the plays of a scene on one line.
import ./story { SceneId }

// A scene that's played this many times in a row.
pub data Line { scene: SceneId, plays: Size }

// The playthrough that a reader gets by following the lines from top to bottom.
spec fn as_read(lines: [Line]) -> [SceneId] {
  last = lines.last() else return []
  as_read(lines[..lines.size - 1]) + repeated(last.scene, last.plays)
}

spec fn repeated(scene: SceneId, times: Int) -> [SceneId] {
  if times <= 0 { [] } else { repeated(scene, times - 1) + [scene] }
}

// Folding puts plays that follow one another on one line, but the last play keeps its own.
pub fn lines(sequence: [SceneId], is_folded: Bool) -> List<Line> {
  claim as_read(result) == sequence
  claim result.sum(line => line.plays) == sequence.size
  claim if result.last() is some(line) { line.plays == 1 }

  var found = List<Line>()
  for at, scene in sequence {
    invariant as_read(found) == sequence[..at] and found.sum(line => line.plays) == at
    invariant if at > 0 {
      found.size > 0 and found[found.size - 1].scene == sequence[at - 1]
    }

    invariant if at == sequence.size and found.last() is some(line) { line.plays == 1 }

    if is_folded and 0 < at < sequence.size - 1 and scene == sequence[at - 1] {
      found[found.size - 1].plays += 1
    } else {
      found.push(Line { scene, plays: 1 })
    }
  }

  found
}

// Returns the sets of scenes to try to gather, in turn: all of them, and then each by itself.
pub fn attempts(sequence: [SceneId]) -> List<Set<SceneId>> {
  all = Set.of(sequence)
  [all] + all.map(scene => Set.of([scene]))
}

// Moves the plays of these scenes up to where each first comes, but leaves the last play where it
// is. That's another playthrough, which may not be playable, and may end elsewhere.
pub fn gather(sequence: [SceneId], scenes: Set<SceneId>) -> List<SceneId> {
  claim result.size == sequence.size

  var firsts = Map<SceneId, Int>(), places = List<(Int, SceneId)>()
  for at, scene in sequence {
    is_moved = scenes.has(scene) and at < sequence.size - 1
    places.push((if is_moved { firsts.get_or_insert(scene, at) } else { at }, scene))
  }

  places.sorted().map(((_, scene)) => scene)
}

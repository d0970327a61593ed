// Shortens a sequence for --fold, by putting the plays of a scene on one line.
import ./story { SceneId }

// A scene that's played this many times in a row.
pub data Line { scene: SceneId, plays: Size }

// Folding puts plays that follow one another on one line, but the last play keeps its own.
pub fn lines(sequence: [SceneId], is_folded: Bool) -> List<Line> {
  var found = List<Line>()
  for at, scene in sequence {
    if is_folded and 0 < at < sequence.size - 1 and scene == sequence[at - 1] {
      found[found.size - 1].plays += 1
    } else {
      found.push(Line { scene, plays: 1 })
    }
  }

  found
}

// Returns the sets of scenes to try to gather, in turn: all of them, and then each by itself.
pub fn attempts(sequence: [SceneId]) -> List<Set<SceneId>> {
  all = Set.of(sequence)
  [all] + all.map(scene => Set.of([scene]))
}

// Moves the plays of these scenes up to where each first comes, but leaves the last play where it
// is. That's another playthrough, which may not be playable, and may end elsewhere.
pub fn gather(sequence: [SceneId], scenes: Set<SceneId>) -> List<SceneId> {
  var firsts = Map<SceneId, Int>(), places = List<(Int, SceneId)>()
  for at, scene in sequence {
    is_moved = scenes.has(scene) and at < sequence.size - 1
    places.push((if is_moved { firsts.get_or_insert(scene, at) } else { at }, scene))
  }

  places.sorted().map(((_, scene)) => scene)
}

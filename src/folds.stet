// Shortens a sequence for --fold, by putting the plays of a scene on one line.
import ./story { SceneId }

// A scene that's played this many times in a row.
pub data Line { scene: SceneId, plays: Size }

// Folding puts plays that follow one another on one line, but the last play keeps its own.
pub fn lines(sequence: [SceneId], is_folded: Bool) -> List<Line> {
  var found = List<Line>()
  for at, scene in sequence {
    if is_folded and 0 < at < sequence.size - 1 and scene == sequence[at - 1] {
      found[found.size - 1].plays += 1
    } else {
      found.push(Line { scene, plays: 1 })
    }
  }

  found
}

// Moves the plays of each scene up to where it first comes, but leaves the last play where it is.
// That's another playthrough, which may not be playable, and may end elsewhere.
pub fn gather(sequence: [SceneId]) -> List<SceneId> {
  var firsts = Map<SceneId, Int>(), places = List<(Int, SceneId)>()
  for at, scene in sequence {
    place = if at < sequence.size - 1 { firsts.get_or_insert(scene, at) } else { at }
    places.push((place, scene))
  }

  places.sorted().map(((_, scene)) => scene)
}

// Shortens a sequence for --fold, by putting the plays of a scene on one line.
import ./story { SceneId }

// A scene that's played this many times in a row.
pub data Line { scene: SceneId, plays: Size }

// Folding puts plays that follow one another on one line, but the last play keeps its own.
pub fn lines(sequence: [SceneId], is_folded: Bool) -> List<Line> {
  var found = List<Line>()
  for at, scene in sequence {
    if is_folded and 0 < at < sequence.size - 1 and scene == sequence[at - 1] {
      found[found.size - 1].plays += 1
    } else {
      found.push(Line { scene, plays: 1 })
    }
  }

  found
}

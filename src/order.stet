// Chooses the order of the variables in the diagrams, which decides how large they get.
import ./story { Story, VariableId }

// A scene with more variables than this, such as a finale or a reset, would make them all
// neighbors, which says nothing about where each belongs.
const max_linked = 16

pub type Ordering = auto | declared

pub fn Ordering.of(self, story: Story) -> List<VariableId> {
  match self {
    :auto => by_scenes(story)
    :declared => declared(story)
  }
}

fn declared(story: Story) -> List<VariableId> { List.filled_by(story.variables.size, id => id) }

// Two variables are neighbors if a scene has both. The border is the variables that have no place
// yet, but have a neighbor that does. This places whichever variable leaves the fewest bits on the
// border (King's method). So a quest's flags stay together, and a counter that many quests share
// goes to the bottom, which is where saturation wants it.
//
// Ties go to a neighbor of the latest variable, and then to the one that a scene mentions first, so
// the order of the declarations has no effect.
fn by_scenes(story: Story) -> List<VariableId> {
  neighbors = neighbors_of(story)
  widths = story.variables.map(variable => variable.width())
  var waiting = by_first_mention(story), order = List<VariableId>()
  var is_seen = List.filled(widths.size, false)  // It's placed, or on the border.

  // For each variable: the bits that placing it would add to the border, and when a neighbor was
  // last placed.
  var growth: List<Int> = neighbors.map(each => each.sum(id => widths[id]))
  var touched = List.filled(widths.size, 0)
  while waiting.find_min_by(id => (growth[id], -touched[id])) is some(at) {
    placed = waiting.remove(at)
    order.push(placed)
    for id in neighbors[placed] + [placed] {
      touched[id] = order.size
      if replace(edit is_seen[id], true) { continue }
      for other in neighbors[id] + [id] { growth[other] -= widths[id] }
    }
  }

  order
}

fn neighbors_of(story: Story) -> List<List<VariableId>> {
  var neighbors = story.variables.map(_ => Set<VariableId>())
  for scene in story.scenes {
    linked = scene.variables()
    if linked.size > max_linked { continue }
    for id in linked { neighbors[id].extend(linked.filter(other => other != id)) }
  }

  neighbors.map(each => each.keys())
}

// Variables that no scene mentions come last, by name.
fn by_first_mention(story: Story) -> List<VariableId> {
  var order = Set.of(story.scenes.flat_map(scene => scene.variables()))
  order.extend(declared(story).sorted_by(id => story.variables[id].name[..]))
  order.keys()
}

// Finds the counter that divides a story into stages, as `act` does. It only goes up and many
// scenes test it, so each stage can be explored in turn, with only its own scenes.
import ./groups { Group }
import ./parts { Split, Splitter, pattern_count }
import ./story { Story, VariableId }

// The earliest and the latest stage in which something can happen, as patterns of the counter.
pub data Span { first: Int, last: Int }

// Returns the counter as a group, which is empty if the story has just one stage.
pub fn find(story: Story) -> Group {
  claim result.size <= 1 and every id in result { id < story.variables.size }

  var tests = List.filled(story.variables.size, 0), candidates = List<VariableId>()
  for scene in story.scenes {
    for id in scene.condition.variables() { tests[id] += 1 }
  }

  for id, variable in story.variables {
    is_narrow = variable.kind is :counter and variable.width() <= groups.max_width
    if is_narrow and 4 * tests[id] > story.scenes.size { candidates.push(id) }
  }

  candidates.sort_by(id => (-tests[id], story.variables[id].name[..]))
  if candidates.first_where(id => only_goes_up(story, id)) is some(id) { [id] } else { [] }
}

fn only_goes_up(story: Story, counter: VariableId) -> Bool {
  members: List<Group> = [[counter]]
  var splitter = Splitter(story.variables, members)
  var changes = false
  for scene in story.scenes {
    if not scene.effects.any(effect => effect.variable == counter) { continue }
    changes = true
    for pattern, next in splitter.split(scene.condition, scene.effects).parts[0].next {
      if next.trailing_zeros() < pattern { return false }
    }
  }

  changes
}

// Returns the stages in which a scene may begin, from a split whose first group is the counter.
pub fn span_of(split: Split) -> Span {
  part = split.parts.first_where(each => each.group == 0)
    else return Span { first: 0, last: pattern_count - 1 }

  // If it's never true, any span will do.
  Span {
    first: part.next.find_where(next => next != 0) else 0,
    last: part.next.find_last_where(next => next != 0) else 0,
  }
}

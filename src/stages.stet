// Finds the counter that divides a story into stages, as `act` does. It only goes up and many
// scenes test it, so each stage can be explored in turn, with only its own scenes.
//
// There's a stage for each value that the scenes can give it, whatever its range is.
import ./glimpses { Glimpse, Row }
import ./groups { Group }
import ./outlines { Outline, Pairs }
import ./relations { max_stages, max_values }
import ./story { Number, Scene, Story, Variable, VariableId, variables_in }

// The earliest and the latest stage in which something can happen.
pub data Span { first: Int, last: Int }

pub const no_span = Span { first: max_stages, last: -1 }

// Returns the counter as a group, which is empty if the story has just one stage.
pub fn find(story: Story) -> Group {
  claim result.size <= 1 and every id in result { id < story.variables.size }

  if candidates(story).first_where(id => divides(story, id)) is some(id) { [id] } else { [] }
}

// Returns the counters that many scenes test, from the most tested.
pub fn candidates(story: Story) -> List<VariableId> {
  claim every id in result { id < story.variables.size }

  var tests = List.filled(story.variables.size, 0), found = List<VariableId>()
  for scene in story.scenes {
    for id in scene.condition.variables() { tests[id] += 1 }
  }

  for id, variable in story.variables {
    if variable.kind is :counter and 4 * tests[id] > story.scenes.size { found.push(id) }
  }

  found.sort_by(id => (-tests[id], story.variables[id].name[..]))
  found
}

// A score only goes up too, but the scenes that test it aren't kept to a few of its values.
fn divides(story: Story, counter: VariableId) -> Bool {
  stages = outline(story.variables, story.scenes, [counter]) else return false
  tests = story.scenes.sum(scene => {
    pairs = stages.moves(story.variables, scene) else panic("a scene leads to a stage")
    span = span_of(pairs)
    if span.last - span.first < max_values {
      scene.condition.variables().count(id => id == counter)
    } else {
      0
    }
  })

  stages.rows.size > 1 and 4 * tests > story.scenes.size
}

// Returns a row for each stage, in order, or none if the counter may go down or has too many.
pub fn outline(variables: [Variable], scenes: [Scene], counter: Group) -> Outline? {
  rows = try first_rows(variables, scenes, counter)
  if rows.size > max_stages { none } else { Outline { ids: counter, rows } }
}

// If the counter has too many values, returns the last that there would be a stage for.
pub fn last_that_fits(story: Story, counter: VariableId) -> Number? {
  rows = try first_rows(story.variables, story.scenes, [counter])
  if rows.size > max_stages { rows[max_stages - 1][0] } else { none }
}

// No row is missing among the first `max_stages`. There are more if the counter has more.
fn first_rows(variables: [Variable], scenes: [Scene], counter: Group) -> List<Row>? {
  changers = scenes.filter(scene => scene.effects.any(effect => counter.has(effect.variable)))
  if counter is [id] and variables[id].width() > groups.max_width {
    // A glimpse would try every value in the range.
    effects = changers.flat_map(scene => scene.effects.filter(effect => effect.variable == id))
    if effects.any(effect => variables_in(effect.value).any(other => other != id)) { return none }
  }

  var rows: List<Row> = [counter.map(id => variables[id].start)], at = 0
  while at < min(rows.size, max_stages) {
    row = copy rows[at]
    glimpse = Glimpse { variables, ids: counter, row }
    for next in changers.flat_map(scene => glimpse.after_scene(scene)) {
      if next < row { return none }
      rows.push_unique(next)
    }

    rows.sort()
    at += 1
  }

  rows
}

// Returns the stages that some moves among them begin in.
pub fn span_of(pairs: Pairs) -> Span {
  (some(first), some(last)) = (pairs.first(), pairs.last()) else return no_span
  Span { first: first.0, last: last.0 }
}

// Chooses the order of the variables in the diagrams, which decides how large they get.
import ./braids
import ./cuts { Ties }
import ./groups { Group, places_of }
import ./parts { Splitter, pattern_count }
import ./stages
import ./story { Story, VariableId }

// Groups that have each variable once, from the top of the diagrams. The first is the counter of
// the story's stages, or is empty.
pub type Order = List<Group>

pub type Ordering = auto | declared

// Each of the story's variables has exactly one place, and nothing else has any.
spec fn places_each_once(story: Story, order: [Group]) -> Bool {
  every id: VariableId { places_of(order, id) == Int(id < story.variables.size) }
}

pub fn Ordering.of(self, story: Story) -> Order {
  claim places_each_once(story, result)

  match self {
    :auto => by_scenes(story)
    :declared => declared(story)
  }
}

fn declared(story: Story) -> Order {
  claim places_each_once(story, result)

  var singles = List<Group>()
  for next in 0..story.variables.size { singles.push([next]) }

  [Group()] + braids.join(story, singles)
}

// Parts of the story that have nothing to do with each other are ordered apart. The one that ends
// the stages comes first and the largest comes last, so that the others' scenes never reach it.
fn by_scenes(story: Story) -> Order {
  claim places_each_once(story, result)

  counter = stages.find(story)
  members: List<Group> = [counter] + braids.join(story, groups.find(story, left_out: counter))
  var components = ties_between(story, members).components()
  components[1..].sort_by(component => component.groups.size)
  in_order(members, components.flat_map(component => {
    order = cuts.best_order(component.ties, keeps_first: component.groups[0] == 0)
    order.map(at => component.groups[at])
  }))
}

// The groups are sorted by their places in the proposal, so no proposal can lose or repeat one.
fn in_order(members: [Group], proposal: [Size]) -> Order {
  claim every id: VariableId { places_of(result, id) == places_of(members, id) }

  var places = List.filled(members.size, 0)
  for place, group in proposal { places[group] = place }

  var placed = List.filled_by(members.size, group => (places[group], members[group]))
  placed.sort_by(each => each.0)
  placed.map(each => each.1)
}

// A scene belongs to the least used of the groups that it changes, as a quest's ending belongs to
// the quest and not to the purse. It ties that group to the others that it has.
fn ties_between(story: Story, members: [Group]) -> Ties {
  var group_of = List.filled(story.variables.size, Size(0)), uses = List.filled(members.size, 0)
  for group, ids in members {
    for id in ids { group_of[id] = group }
  }

  mentions = story.scenes.map(scene => Set.of(scene.variables().map(id => group_of[id])))
  for mentioned in mentions {
    for group in mentioned { uses[group] += 1 }
  }

  var splitter = Splitter(story.variables, members)
  splits = story.scenes.map(scene => splitter.split(scene.condition, scene.effects))
  patterns = splitter.reachable_patterns(splits)
  acts = stages.outline(story.variables, story.scenes, members[0]) else panic("it's the stage")
  var ties = Ties(List.filled_by(members.size, group => {
    if group == 0 { return acts.rows.size }
    width = groups.width_of(story.variables, members[group])
    if width > groups.max_width { pattern_count } else { patterns[group].count_ones() }
  }))

  for at, scene in story.scenes {
    if mentions[at].size > groups.max_linked { continue }
    changed = scene.effects.map(effect => group_of[effect.variable])
    owner = changed.min_by(group => uses[group]) else continue
    stage = acts.moves(story.variables, scene)?.first()?.0 else 0
    for group in mentions[at] {
      if group == owner { continue }
      if changed.has(group) {
        ties.add_change(owner, group, stage)
      } else if group != 0 {
        ties.add_test(owner, group)
      }
    }
  }

  ties
}

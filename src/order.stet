// Chooses the order of the variables in the diagrams, which decides how large they get.
import ./braids
import ./cuts { Ties }
import ./groups { Group, Order, places_of }
import ./parts { Splitter, pattern_count }
import ./stages
import ./story { Story, VariableId }

pub type Ordering = auto | declared

// Each of the story's variables has exactly one place, and nothing else has any.
spec fn places_each_once(story: Story, order: Order) -> Bool {
  every id: VariableId { order.places_of(id) == Int(id < story.variables.size) }
}

pub fn Ordering.of(self, story: Story) -> Order {
  claim places_each_once(story, result)

  match self {
    :auto => by_scenes(story)
    :declared => declared(story)
  }
}

fn declared(story: Story) -> Order {
  claim places_each_once(story, result)

  var singles = List<Group>()
  for next in 0..story.variables.size { singles.push([next]) }

  Order { stage: [], groups: braids.join(story, singles) }
}

// The stage has ties as any group does. It's numbered first among them, and the groups follow.
const stage_number: Size = 0
const first_group_number = stage_number + 1

// Parts of the story that have nothing to do with each other are ordered apart. The one that ends
// the stages comes first and the largest comes last, so that the others' scenes never reach it.
fn by_scenes(story: Story) -> Order {
  claim places_each_once(story, result)

  stage = stages.find(story)
  unsorted = Order { stage, groups: braids.join(story, groups.find(story, left_out: stage)) }
  var components = ties_between(story, unsorted).components()
  components.sort_by(each => (not each.groups.has(stage_number), each.groups.size))
  proposal = components.flat_map(component => {
    best = cuts.best_order(component.ties, keeps_first: component.groups.has(stage_number))
    best.map(at => component.groups[at])
  })

  Order { stage, groups: sorted_as(unsorted.groups, proposal) }
}

// The groups are sorted by their places in the proposal, so no proposal can lose or repeat one.
fn sorted_as(groups: [Group], proposal: [Size]) -> List<Group> {
  claim every id: VariableId { places_of(result, id) == places_of(groups, id) }

  var places = List.filled(proposal.size, 0)
  for place, number in proposal { places[number] = place }

  var placed = List.filled_by(groups.size, at => (places[first_group_number + at], groups[at]))
  placed.sort_by(each => each.0)
  placed.map(each => each.1)
}

// A scene belongs to the least used of the groups that it changes, as a quest's ending belongs to
// the quest and not to the purse. It ties that group to the others that it has.
fn ties_between(story: Story, order: Order) -> Ties {
  var group_of = List.filled(story.variables.size, stage_number)
  for at, ids in order.groups {
    for id in ids { group_of[id] = first_group_number + at }
  }

  var uses = List.filled(first_group_number + order.groups.size, 0)
  mentions = story.scenes.map(scene => Set.of(scene.variables().map(id => group_of[id])))
  for mentioned in mentions {
    for group in mentioned { uses[group] += 1 }
  }

  acts = stages.outline(story.variables, story.scenes, order.stage) else panic("it's the stage")
  var ties = Ties([acts.rows.size] + value_counts(story, order))
  for at, scene in story.scenes {
    if mentions[at].size > groups.max_linked { continue }
    changed = scene.effects.map(effect => group_of[effect.variable])
    owner = changed.min_by(group => uses[group]) else continue
    stage = acts.moves(story.variables, scene)?.first()?.0 else 0
    for group in mentions[at] {
      if group == owner { continue }
      if changed.has(group) {
        ties.add_change(owner, group, stage)
      } else if group != stage_number {
        ties.add_test(owner, group)
      }
    }
  }

  ties
}

// Returns how many values each group can come to. A wide counter counts as a full block.
fn value_counts(story: Story, order: Order) -> List<Int> {
  var splitter = Splitter(story.variables, order)
  splits = story.scenes.map(scene => splitter.split(scene.condition, scene.effects))
  patterns = splitter.reachable_patterns(splits)
  List.filled_by(order.groups.size, at => {
    width = groups.width_of(story.variables, order.groups[at])
    if width > groups.max_width { pattern_count } else { patterns[at].count_ones() }
  })
}

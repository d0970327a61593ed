// Finds the variables that belong together, such as a quest's flags, or a companion's flags and
// trust. Few of a group's combinations can come up, so it packs into fewer bits than they would.
import ./story { Story, Variable, VariableId }

pub type Group = List<VariableId>

// The variables from the top of the diagrams. The counter of the stages comes first, and that group
// is empty if the story has just one stage.
pub data Order { stage: Group, groups: List<Group> }

// Only a single counter can be wider, or a braid of such counters.
pub const max_width = 4

// Two groups are joined only if at least this share of their scenes have both. The flags
// have found their groups before any counter is joined, so a counter needs less.
const min_flag_overlap = 0.2
const min_counter_overlap = 0.1

// A scene with more variables than this, such as a finale or a reset, would make them all
// neighbors, which says nothing about where each belongs.
pub const max_linked = 16

pub fn width_of(variables: [Variable], group: [VariableId]) -> Int {
  group.sum(id => variables[id].width())
}

// How many places a variable has among some groups.
pub spec fn places_of(groups: [Group], id: VariableId) -> Int {
  groups.sum(group => group.count_of(id))
}

pub spec fn Order.places_of(self, id: VariableId) -> Int {
  @stage.count_of(id) + places_of(@groups, id)
}

// A group is kept under the id of its first variable, which is its leader.
type Partition { variables: [Variable], leaders: List<VariableId>, groups: List<Group> }

// Joins two variables' groups, if they fit in one.
fn Partition.join(edit self, a: VariableId, b: VariableId) {
  (first, second) = (@leaders[a], @leaders[b])
  if not @can_join(first, second) { return }

  for id in replace(edit @groups[second], []) {
    @leaders[id] = first
    @groups[first].push(id)
  }
}

fn Partition.can_join(self, first: VariableId, second: VariableId) -> Bool {
  first != second
    and width_of(@variables, @groups[first]) + width_of(@variables, @groups[second]) <= max_width
}

// Joins the groups that share the most of their scenes first.
fn Partition.join_by_overlap(edit self, scenes: [List<VariableId>], min_overlap: F64) {
  var uses = List.filled(@leaders.size, 0), together = Map<(VariableId, VariableId), Int>()
  for mentioned in scenes {
    if mentioned.size > max_linked { continue }
    var leaders = List<VariableId>()
    for id in mentioned { leaders.push_unique(@leaders[id]) }
    for at, a in leaders {
      uses[a] += 1
      for b in leaders[..at] {
        if @can_join(a, b) { together.increment((min(a, b), max(a, b))) }
      }
    }
  }

  var pairs = together.map(((a, b), both) => (F64(both) / F64(uses[a] + uses[b] - both), a, b))
  pairs.sort_by(((overlap, _, _)) => -overlap)
  for (overlap, a, b) in pairs {
    if overlap >= min_overlap { @join(a, b) }
  }
}

// Puts each variable in one group, apart from those that are left out. Groups and their variables
// come in the order that the scenes mention them, so the order of the declarations has no effect.
pub fn find(story: Story, left_out: [VariableId]) -> List<Group> {
  claim every id: VariableId {
    places_of(result, id) == Int(id < story.variables.size and not left_out.has(id))
  }

  ids: List<VariableId> = List.filled_by(story.variables.size, id => id)
  var partition = Partition {
    variables: story.variables,
    leaders: ids,
    groups: ids.map(id => [id]),
  }

  scenes = story.scenes.map(scene => scene.variables().filter(id => not left_out.has(id)))
  flags = scenes.map(mentioned => mentioned.filter(id => story.variables[id].kind is :flag))

  // A scene with just two flags is usually a link in a chain, where one step waits for another.
  for mentioned in flags {
    if mentioned is [a, b] { partition.join(a, b) }
  }

  partition.join_by_overlap(flags, min_flag_overlap)
  partition.join_by_overlap(scenes, min_counter_overlap)

  var by_mention = Set.of(scenes.flatten()), found = Map<VariableId, Group>()
  by_mention.extend(
    ids.filter(id => not left_out.has(id)).sorted_by(id => story.variables[id].name[..])
  )
  in_turn = by_mention.keys()
  for at, id in in_turn {
    invariant every other: VariableId {
      places_of(found.values(), other) == in_turn[..at].count_of(other)
    }

    found.get_or_insert(partition.leaders[id], []).push(id)
  }

  prove every id in 0..story.variables.size { left_out.has(id) or by_mention.has(ids[id]) }
  prove every id in in_turn { id < story.variables.size and not left_out.has(id) }
  prove every id: VariableId { in_turn.count_of(id) == Int(in_turn.has(id)) }
  found.values()
}

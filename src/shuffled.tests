// Groups and orders a story's variables at random, since no answer may depend on either.
import random
import ./groups { Group, Order }
import ./stages
import ./story { Story, VariableId }

pub fn order(story: Story, seed: u32) -> Order {
  var rng = random.new(seed)
  stage = if rng.chance(0.8) { stages.find(story) } else { [] }
  var ids: List<VariableId> = List.filled_by(story.variables.size, id => id)
  var found = List<Group>()
  rng.shuffle(edit ids)
  for id in ids.filter(each => not stage.has(each)) {
    if found.last() is some(last) and can_be_a_group(story, last + [id]) and rng.chance(0.6) {
      found[found.size - 1].push(id)
    } else {
      found.push([id])
    }
  }

  Order { stage, groups: found }
}

fn can_be_a_group(story: Story, ids: [VariableId]) -> Bool {
  is_braid = ids.all(id => story.variables[id].width() > groups.max_width)
  is_braid or groups.width_of(story.variables, ids) <= groups.max_width
}

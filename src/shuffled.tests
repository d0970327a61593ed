// Groups and orders a story's variables at random, since no answer may depend on either.
import random
import ./groups
import ./order { Order }
import ./stages
import ./story { Story, VariableId }

pub fn order(story: Story, seed: u32) -> Order {
  var rng = random.new(seed)
  counter = if rng.chance(0.8) { stages.find(story) } else { [] }
  var ids: List<VariableId> = List.filled_by(story.variables.size, id => id)
  var found: Order = [counter]
  rng.shuffle(edit ids)
  for id in ids.filter(each => not counter.has(each)) {
    last = found.size - 1
    fits = last > 0 and groups.width_of(story.variables, found[last] + [id]) <= groups.max_width
    is_braid = last > 0
      and (found[last] + [id]).all(each => story.variables[each].width() > groups.max_width)
    if (fits or is_braid) and rng.chance(0.6) { found[last].push(id) } else { found.push([id]) }
  }

  found
}

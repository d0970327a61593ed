// Advances whole sets of states, by relations between a state and the next one.
//
// Each bit of a state has an even level, and its next value has the odd level after that. Where a
// relation doesn't test a bit's next value, the bit keeps its value. So a relation is only as large
// as the bits that it reads and writes, and the rest of a set is never visited. A relation has to
// give a state at most one successor, or the test of a bit that it changes could be reduced away.
part of bdd

pub table Direction | tag: u32 {
  forward           | 5
  backward          | 6
}

pub fn current_level(bit: Size) -> Level { Level(2 * bit) }
pub fn next_level(bit: Size) -> Level { Level(2 * bit + 1) }
pub fn bit_of(level: Level) -> Size { level / 2 }

// The relations that begin at the same bit, which has this level.
data Group {
  level: Level,
  relations: List<Bdd>,
  forward_tag: u32,
  backward_tag: u32,
  saturate_tag: u32,
}

// A choice of relations, grouped in the order of their levels. The caller keeps them held.
pub type Steps { groups: List<Group> }

pub fn Pool.steps(edit self, relations: [Bdd]) -> Steps {
  var groups = List<Group>()
  for relation in relations.filter(each => each > full).sorted_by(each => @nodes[each].level) {
    level = @nodes[relation].level & ~1
    if groups.last()?.level != level {
      (forward_tag, backward_tag, saturate_tag) = (@new_tag(), @new_tag(), @new_tag())
      groups.push(Group { level, relations: [], forward_tag, backward_tag, saturate_tag })
    }

    groups[groups.size - 1].relations.push(relation)
  }

  Steps { groups }
}

// Returns the set along with every state that's one step from it.
pub fn Pool.expand(edit self, direction: Direction, set: Bdd, steps: Steps) -> Bdd {
  @hold(@expand_by(direction, set, steps.groups))
}

// Applies each group to just the nodes at its level, so the levels above are walked once for all.
fn Pool.expand_by(edit self, direction: Direction, set: Bdd, groups: [Group]) -> Bdd {
  if set <= full or groups.is_empty() { return set }
  group = groups[0]
  tag = if direction is :forward { group.forward_tag } else { group.backward_tag }
  if @recall(tag, set, empty) is some(answer) { return answer }

  node = @nodes[set]
  mark = @mark()
  var grown = empty
  if node.level < group.level {
    low = @hold(@expand_by(direction, node.low, groups))
    high = @expand_by(direction, node.high, groups)
    grown = @make(node.level, low, high)
  } else {
    grown = @hold(@expand_by(direction, set, groups[1..]))
    for relation in group.relations {
      grown = @add_image(direction, grown, set, relation)
      @release(mark, keeping: [grown])
    }
  }

  @release(mark)
  @remember(tag, set, empty, grown)
}

// Returns every state that any number of steps lead to from the set.
pub fn Pool.saturate(edit self, set: Bdd, steps: Steps) -> Bdd {
  @hold(@saturate_by(set, steps.groups))
}

// Runs the later groups until they find nothing new, each time before it tries the first. The
// diagrams on the way then stay close to the size of the result, where those of a breadth-first
// search would also have to tell states apart by their distance.
fn Pool.saturate_by(edit self, set: Bdd, groups: [Group]) -> Bdd {
  if set <= full or groups.is_empty() { return set }
  group = groups[0]
  if @recall(group.saturate_tag, set, empty) is some(answer) { return answer }

  node = @nodes[set]
  mark = @mark()
  var grown = set
  if node.level < group.level {
    low = @hold(@saturate_by(node.low, groups))
    high = @saturate_by(node.high, groups)
    grown = @make(node.level, low, high)
  } else {
    loop {
      settled = @hold(@saturate_by(grown, groups[1..]))
      grown = settled
      for relation in group.relations {
        grown = @add_image(:forward, grown, grown, relation)
        @release(mark, keeping: [settled, grown])
      }

      if grown == settled { break }
    }
  }

  @release(mark)
  _ = @remember(group.saturate_tag, grown, empty, grown)
  @remember(group.saturate_tag, set, empty, grown)
}

// Returns the union of `known` with the image of `set`. It holds its result.
inline fn Pool.add_image(
  edit self,
  direction: Direction,
  known: Bdd,
  set: Bdd,
  relation: Bdd,
) -> Bdd {
  if set == empty or relation == empty { return known }
  image = if relation == full { set } else { @hold(@image(direction, set, relation)) }
  @union(known, image)
}

// Returns the states that the relation leads to from the set, or backward, from which it leads
// there.
fn Pool.image(edit self, direction: Direction, set: Bdd, relation: Bdd) -> Bdd {
  if @recall(direction.tag, set, relation) is some(answer) { return answer }

  level = min(@nodes[set].level, @nodes[relation].level & ~1)
  (set_low, set_high) = @branches(set, level)
  (from_low, from_high) = @branches(relation, level)
  (stays_low, rises) = @moves(from_low, level, (from_low, empty))
  (falls, stays_high) = @moves(from_high, level, (empty, from_high))
  (into_low, into_high) = if direction is :forward { (falls, rises) } else { (rises, falls) }

  mark = @mark()
  var low = @add_image(direction, empty, set_low, stays_low)
  low = @add_image(direction, low, set_high, into_low)
  var high = @add_image(direction, empty, set_high, stays_high)
  high = @add_image(direction, high, set_low, into_high)
  @release(mark)
  @remember(direction.tag, set, relation, @make(level, low, high))
}

// Splits a relation by the next value of the bit at `level`, if it changes that bit.
inline fn Pool.moves(self, relation: Bdd, level: Level, unchanged: (Bdd, Bdd)) -> (Bdd, Bdd) {
  node = @nodes[relation]
  if node.level == level + 1 { (node.low, node.high) } else { unchanged }
}

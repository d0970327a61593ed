// Sets of packed states, a block at a time.
//
// Each block has four levels, and numbers its values in as few of them as it needs, so a block with
// five values takes at most four nodes. A code that no value has stands for the same value as a
// lower one. Taking a whole block apart at once means that an operation needs one memo for it, and
// makes no nodes for the sets that it only passes through.
part of bdd

import big { Nat }
import ./relations { Block, Value, ValueCount, high_block, low_block, max_values, numbering_in }

const levels_per_block: Level = 4

// What's left of a set for each value of a block.
pub type Branches = [Bdd; max_values]

// Unlike `==`, this needs no call.
inline fn is_same(a: Branches, b: Branches) -> Bool {
  var differences: u32 = 0
  for at in 0..max_values { differences |= a[at] ^ b[at] }
  differences == 0
}

// Returns the first block that a set tests. For a leaf, it's past the last block.
pub inline fn Pool.top_block(self, set: Bdd) -> Block { @nodes[set].level / levels_per_block }

// Values are coded from the last, so it's the first that has no sibling if their count is odd. For
// a quest, that pairs the two that differ least, and they often need no node.
pub inline fn Pool.split(self, set: Bdd, block: Block, count: ValueCount) -> Branches {
  var branches = [empty; max_values]
  branches[count - 1] = set
  for bit in reverse 0..(count - 1).bit_width() {
    (level, gap) = (level_of(block, bit), 1 << bit)
    var at = count - 1
    while at >= gap {
      (branches[at], branches[at - gap]) = @branches(branches[at], level)
      at -= 2 * gap
    }
  }

  branches
}

// The opposite of `split`. The branches needn't be held, and the result isn't.
inline fn Pool.join(edit self, edit branches: Branches, block: Block, count: ValueCount) -> Bdd {
  for bit in 0..(count - 1).bit_width() {
    (level, gap) = (level_of(block, bit), 1 << bit)
    var at = count - 1
    while at >= gap {
      branches[at] = @make(level, branches[at], branches[at - gap], also_live: branches)
      at -= 2 * gap
    }
  }

  branches[count - 1]
}

inline fn level_of(block: Block, bit: Int) -> Level {
  (block + 1) * levels_per_block - 1 - Level(bit)
}

// Returns what's left of a set in each stage.
pub fn Pool.split_stages(self, set: Bdd, counts: [ValueCount]) -> List<Bdd> {
  numbering = numbering_in(counts)
  var branches = List.filled(numbering.stage_count(), empty)
  highs = @split(set, high_block, numbering.highs)
  for high in 0..numbering.highs {
    lows = @split(highs[high], low_block, numbering.lows)
    for low in 0..numbering.lows { branches[numbering.stage_of(high, low)] = lows[low] }
  }

  branches
}

// The opposite of `split_stages`. The result takes the place of all that's been held since the
// mark.
fn Pool.join_stages(edit self, mark: Mark, branches: [Bdd], counts: [ValueCount]) -> Bdd {
  @release(mark, keeping: branches)
  numbering = numbering_in(counts)
  var highs = [empty; max_values]
  for high in 0..numbering.highs {
    var lows = [empty; max_values]
    for low in 0..numbering.lows { lows[low] = branches[numbering.stage_of(high, low)] }
    highs[high] = @hold(@join(edit lows, low_block, numbering.lows))
  }

  @release(mark)
  @hold(@join(edit highs, high_block, numbering.highs))
}

// Does an operation of logic on sets of states, a block at a time.
inline fn Pool.combine(
  edit self,
  operation: Operation,
  a: Bdd,
  b: Bdd,
  counts: [ValueCount],
) -> Bdd {
  if shortcut(operation, a, b) is some(answer) { return answer }

  (first, second) = in_order(operation, a, b)
  @recall(operation.tag, first, second) else @combine_anew(operation, first, second, counts)
}

fn Pool.combine_anew(edit self, operation: Operation, a: Bdd, b: Bdd, counts: [ValueCount]) -> Bdd {
  block = min(@top_block(a), @top_block(b))
  (count, mark) = (counts[block], @mark())
  (of_a, of_b) = (@split(a, block, count), @split(b, block, count))
  for at in 0..count {
    (first, second) = in_order(operation, of_a[at], of_b[at])
    if first != second and second != empty {
      @foresee(operation.tag, first, second)
      @nodes.prefetch(first)
      @nodes.prefetch(second)
    }
  }

  var both = [empty; max_values]
  for at in 0..count {
    both[at] = @hold(@combine(operation, of_a[at], of_b[at], counts))
  }

  @release(mark)
  answer = if is_same(both, of_a) {
    a
  } else if is_same(both, of_b) {
    b
  } else {
    @join(edit both, block, count)
  }

  @remember(operation.tag, a, b, answer)
}

// Adds states, which needn't be held, to a held set. It holds the result, and says if it's larger.
inline fn Pool.add_to(edit self, edit set: Bdd, states: Bdd, counts: [ValueCount]) -> Bool {
  if states == empty or states == set { return false }
  grown = @combine(:union, set, @hold(states), counts)
  replace(edit set, @hold(grown)) != grown
}

// It's `intersection`, but quicker for sets of states.
pub fn Pool.state_intersection(edit self, a: Bdd, b: Bdd, counts: [ValueCount]) -> Bdd {
  @hold(@combine(:intersection, a, b, counts))
}

// Likewise for `union`.
pub fn Pool.state_union(edit self, a: Bdd, b: Bdd, counts: [ValueCount]) -> Bdd {
  @hold(@combine(:union, a, b, counts))
}

// Likewise for `difference`.
pub fn Pool.state_difference(edit self, a: Bdd, b: Bdd, counts: [ValueCount]) -> Bdd {
  @hold(@combine(:difference, a, b, counts))
}

// Returns the states that have these values. A block that's given none can have any.
pub fn Pool.states_with(edit self, values: [Value?], counts: [ValueCount]) -> Bdd {
  var set = full
  for block, wanted in reverse values {
    value = wanted else continue
    var branches = [empty; max_values]
    branches[value] = set
    set = @join(edit branches, Block(block), counts[block])
  }

  @hold(set)
}

pub fn Pool.has_state(self, set: Bdd, values: [Value], counts: [ValueCount]) -> Bool {
  @contains(set, level => {
    (block, bit) = (level / levels_per_block, levels_per_block - 1 - level % levels_per_block)
    ((counts[block] - 1 - values[block]) >> bit) & 1 == 1
  })
}

// The count for each node that begins a block, or 0 if it isn't known yet. Most are small. A large
// one is kept in a list, and the node has `first_large` plus its position.
type Tallies { by_node: List<u64>, large: List<Nat> = [] }
const first_large: u64 = 1 << 59

pub fn Pool.count_states(self, set: Bdd, counts: [ValueCount]) -> Nat {
  var tallies = Tallies { by_node: List.filled(@nodes.size, 0) }
  tallies.by_node[full] = 1
  if set > full { @tally(set, counts, edit tallies) }
  @large_count(set, 0, counts, tallies)
}

fn Pool.tally(self, set: Bdd, counts: [ValueCount], edit tallies: Tallies) {
  block = @top_block(set)
  branches = @split(set, block, counts[block])
  var total: u64 = 0
  for branch in branches[..counts[block]] {
    if branch == empty { continue }
    if tallies.by_node[branch] == 0 { @tally(branch, counts, edit tallies) }
    var ways = tallies.by_node[branch]
    for count in @skipped(branch, block + 1, counts) {
      if ways < first_large { ways *= u64(count) }
    }

    if total < first_large { total += ways }
  }

  if total >= first_large {
    var sum = Nat.zero()
    for branch in branches[..counts[block]] {
      if branch != empty {
        sum = sum.add(@large_count(branch, block + 1, counts, tallies))
      }
    }

    total = first_large + u64(tallies.large.size)
    tallies.large.push(sum)
  }

  tallies.by_node[set] = total
}

// Counts a set that has been tallied, over the blocks from this one on.
fn Pool.large_count(self, set: Bdd, from: Block, counts: [ValueCount], tallies: Tallies) -> Nat {
  tally = tallies.by_node[set]
  var ways = if tally < first_large {
    Nat.from_u64(tally)
  } else {
    copy tallies.large[Int(tally - first_large)]
  }

  for count in @skipped(set, from, counts) { ways = ways.mul(Nat.from_u64(u64(count))) }
  ways
}

// Returns the counts of the blocks that a set passes over, each of which can have any value.
inline fn Pool.skipped(self, set: Bdd, from: Block, counts: [ValueCount]) -> [ValueCount] {
  counts[from..min(Int(@top_block(set)), counts.size)]
}

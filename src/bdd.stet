// Binary decision diagrams, in a pool with a bound on its size.
//
// A diagram is a set of assignments to bits. Each node tests the bit at its level, and its children
// are at later levels. No two nodes are alike, so two diagrams are the same set exactly when their
// numbers are equal.
//
// Any call that makes a node may collect garbage, which frees every node that no held diagram uses.
// Each public operation holds its result, on a stack, so a diagram is valid until `release` drops
// it.

part bdd_blocks, bdd_logic, bdd_steps

pub type Bdd = u32
pub type Level = u32

pub const empty: Bdd = 0
pub const full: Bdd = 1

const leaf_level: Level = 0xffff_ffff
const marked: Bdd = 0xffff_ffff
const first_free_tag: u32 = 5  // Operation has the ones below it.
const initial_capacity = 1 << 12

// The bound counts the two leaves. Nodes are numbered in 32 bits.
pub type MaxNodes = Int where 2 <= it <= 1 << 31

// The diagrams that are in use leave too little of the pool to work in. Inside `within_budget`, it
// may also be the budget that has run out.
pub data PoolFull {}

// `next` links the nodes of a hash bucket, or the free ones. A chain ends at `empty`.
data Node { level: Level, low: Bdd, high: Bdd, next: Bdd }

// A remembered result of the operation that `tag` names. No operation has the tag 0. From
// `first_free_tag` on, `b` is a relation's number and not a diagram.
data Memo { tag: u32 = 0, a: Bdd = empty, b: Bdd = empty, result: Bdd = empty }

pub type Pool {
  pub readonly max_nodes: MaxNodes,
  nodes: List<Node>,
  buckets: List<Bdd>,  // There's one for each node that fits before the pool has to make room.
  memos: List<Memo>,   // A new one replaces whatever has its slot.
  first_free: Bdd = empty,
  held: List<Bdd> = [],
  next_tag: u32 = first_free_tag,
  pub readonly collections: Int = 0,
  work_limit: Int = Int.max_value(),
  pub readonly work: Int = 0,  // how many results have been worked out, and not recalled
}
  // The pool never has more nodes than its bound.
  claim 2 <= @nodes.size <= @buckets.size <= @max_nodes
  claim every method { @max_nodes == old @max_nodes }

pub fn Pool.new(max_nodes: MaxNodes) -> Pool {
  claim result.max_nodes == max_nodes

  leaf = Node { level: leaf_level, low: empty, high: empty, next: empty }
  Pool {
    max_nodes,
    nodes: [leaf, leaf],
    buckets: List.filled(min(initial_capacity, max_nodes), empty),
    memos: List.filled(initial_capacity, Memo {}),
  }
}

// Returns the set of assignments in which this bit is 1.
pub fn Pool.bit(edit self, level: Level) -> Bdd {
  require level < leaf_level

  @hold(@make(level, empty, full))
}

pub fn Pool.contains(self, set: Bdd, bit_at: fn(Level) -> Bool) -> Bool {
  var at = set
  while at > full {
    node = @nodes[at]
    at = if bit_at(node.level) { node.high } else { node.low }
  }

  at == full
}

// A height of the stack of held diagrams.
pub type Mark { height: Size }

pub inline fn Pool.mark(self) -> Mark { Mark { height: @held.size } }

// Drops every diagram that has been held since the mark, apart from those in `keeping`.
pub inline fn Pool.release(edit self, mark: Mark, keeping: [Bdd] = []) {
  @held.truncate(mark.height)
  for set in keeping { @held.push(set) }
}

// Returns none if the job takes more work than the budget, and then drops all that it held.
pub inline fn Pool.within_budget<T>(
  edit self,
  budget: Int,
  job: fn(edit Pool) -> T fails PoolFull,
) -> T? {
  (mark, outer_limit) = (@mark(), @work_limit)
  limit = @work + min(budget, outer_limit - @work)
  @work_limit = limit
  answer = some(job(edit self)) catch PoolFull {} { none }
  @work_limit = outer_limit
  if answer is none {
    if @work <= limit or @work > outer_limit { fail PoolFull {} }
    @release(mark)
  }

  answer
}

inline fn Pool.hold(edit self, set: Bdd) -> Bdd {
  @held.push(set)
  set
}

// Returns a slot from 0 up to `size`, which needn't be a power of two.
inline fn slot_of(tag: u32, a: Bdd, b: Bdd, size: Size) -> Int {
  key = ((u64(a) << 32) | u64(b)) +% u64(tag) *% 0xd6e8_feb8_6659_fd93
  Int(((key ^ (key >> 29)) *% 0x9e37_79b9_7f4a_7c15).mul_high(u64(size)))
}

// Returns the first of some tags, for an operation that depends on more than two diagrams.
fn Pool.new_tags(edit self, count: Size) -> u32 { replace(edit @next_tag, @next_tag + u32(count)) }

inline fn Pool.recall(self, tag: u32, a: Bdd, b: Bdd) -> Bdd? {
  memo = @memos[slot_of(tag, a, b, @memos.size)]
  if memo.a == a and memo.b == b and memo.tag == tag { memo.result } else { none }
}

inline fn Pool.remember(edit self, tag: u32, a: Bdd, b: Bdd, answer: Bdd) -> Bdd {
  @work += 1
  if @work > @work_limit { fail PoolFull {} }
  @memos[slot_of(tag, a, b, @memos.size)] = Memo { tag, a, b, result: answer }
  answer
}

pub inline fn Pool.top_level(self, set: Bdd) -> Level { @nodes[set].level }

// Returns what's left of a set when the bit at `level` is 0, and when it's 1. The set mustn't test
// any earlier level.
pub inline fn Pool.branches(self, set: Bdd, level: Level) -> (Bdd, Bdd) {
  node = @nodes[set]
  if node.level == level { (node.low, node.high) } else { (set, set) }
}

// Finds or adds a node. Its children needn't be held, and it isn't held itself.
inline fn Pool.make(edit self, level: Level, low: Bdd, high: Bdd, also_live: [Bdd] = []) -> Bdd {
  if low == high { return low }

  var bucket = slot_of(level, low, high, @buckets.size), at = @buckets[bucket]
  while at != empty {
    node = @nodes[at]
    if node.low == low and node.high == high and node.level == level { return at }
    at = node.next
  }

  if @first_free == empty and @nodes.size == @buckets.size {
    @make_room(also_live + [low, high])
    bucket = slot_of(level, low, high, @buckets.size)
  }

  added = Node { level, low, high, next: @buckets[bucket] }
  if @first_free == empty {
    at = Bdd(@nodes.size)
    @nodes.push(added)
  } else {
    at = @first_free
    @first_free = @nodes[at].next
    @nodes[at] = added
  }

  @buckets[bucket] = at
  at
}

// Garbage is left alone until the pool is at its bound, since memos often bring it back into use.
fn Pool.make_room(edit self, also_live: [Bdd]) {
  claim if succeeds { @first_free != empty or @nodes.size < @buckets.size }

  if @buckets.size < @max_nodes { return @grow() }

  @collections += 1
  @mark_live(also_live)
  @forget_garbage()
  freed = @sweep()

  // With less room than this, nearly all of the time would go to collecting.
  if freed <= @max_nodes / 16 { fail PoolFull {} }
}

// No node is free yet, because nothing has been collected.
fn Pool.grow(edit self) {
  capacity = min(2 * @buckets.size, @max_nodes)
  @buckets = List.filled(capacity, empty)
  for at in 2..@nodes.size { @link(Bdd(at)) }

  smaller = replace(edit @memos, List.filled(capacity, Memo {}))
  for memo in smaller {
    if memo.tag != 0 { @memos[slot_of(memo.tag, memo.a, memo.b, capacity)] = memo }
  }
}

inline fn Pool.link(edit self, at: Bdd) {
  edit node = @nodes[at]
  node.next = replace(edit @buckets[slot_of(node.level, node.low, node.high, @buckets.size)], at)
}

// Marks the nodes in use by overwriting `next`, which `sweep` rebuilds.
fn Pool.mark_live(edit self, also_live: [Bdd]) {
  var pending = @held + also_live
  while pending.pop() is some(at) {
    edit node = @nodes[at]
    if at <= full or node.next == marked { continue }
    node.next = marked
    pending.push(node.low)
    pending.push(node.high)
  }
}

// Drops the memos that name an unmarked node, since its number is about to be reused.
fn Pool.forget_garbage(edit self) {
  for edit memo in @memos {
    second = if memo.tag < first_free_tag { memo.b } else { empty }
    if [memo.a, second, memo.result].any(at => at > full and @nodes[at].next != marked) {
      memo = Memo {}
    }
  }
}

// Nodes never move, so the numbers that callers have stay valid. Returns how many are free.
fn Pool.sweep(edit self) -> Int {
  claim if result > 0 { @first_free != empty }

  @buckets.fill(empty)
  @first_free = empty
  var freed = 0
  for at in reverse 2..@nodes.size {
    if @nodes[at].next == marked {
      @link(Bdd(at))
    } else {
      @nodes[at].next = replace(edit @first_free, Bdd(at))
      freed += 1
    }
  }

  freed
}

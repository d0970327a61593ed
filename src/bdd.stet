// Binary decision diagrams, in a pool with a bound on its size.
//
// A diagram is a set of assignments to bits. Each node tests the bit at its level, and its children
// are at later levels. No two nodes are alike, so two diagrams are the same set exactly when their
// numbers are equal.
//
// Any call that makes a node may collect garbage, which frees every node that no held diagram uses.
// Each public operation holds its result, on a stack, so a diagram is valid until `release` drops
// it.

part bdd_blocks, bdd_logic, bdd_memos, bdd_steps

import bitset { BitSet }

pub type Bdd = u32
pub type Level = u32

pub const empty: Bdd = 0
pub const full: Bdd = 1

const leaf_level: Level = 0xffff_ffff
const no_node: Bdd = 0xffff_ffff
const initial_capacity = 1 << 12
const bucket_spread = 1 << 12

// The bound counts the two leaves. Nodes are numbered in 32 bits.
pub type MaxNodes = Int where 2 <= it <= 1 << 31

// The diagrams that are in use leave too little of the pool to work in. Inside `within_budget`, it
// may also be the budget that has run out.
pub data PoolFull {}

// `next` links the nodes of a hash bucket, or the free ones. A chain ends at `empty`.
data Node { level: Level, low: Bdd, high: Bdd, next: Bdd }

pub type Pool {
  pub readonly max_nodes: MaxNodes,
  nodes: List<Node>,
  buckets: List<Bdd>,  // There's one for each node that fits before the pool has to make room.
  memos: List<Slot>,
  first_free: Bdd = empty,
  newest: Bdd = no_node,  // No node has it as a child yet.
  held: List<Bdd> = [],
  next_tag: u32 = first_free_tag,
  pub readonly collections: Int = 0,
  work_limit: Int = Int.max_value(),
  pub readonly work: Int = 0,  // how many results have been worked out, and not recalled
}
  // The pool never has more nodes than its bound.
  claim 2 <= @nodes.size <= @buckets.size <= @max_nodes
  claim every method { @max_nodes == old @max_nodes }

pub fn Pool.new(max_nodes: MaxNodes) -> Pool {
  claim result.max_nodes == max_nodes

  leaf = Node { level: leaf_level, low: empty, high: empty, next: empty }
  Pool {
    max_nodes,
    nodes: [leaf, leaf],
    buckets: List.filled(min(initial_capacity, max_nodes), empty),
    memos: List.filled(initial_capacity / slot_size, empty_slot),
  }
}

// Returns the set of assignments in which this bit is 1.
pub fn Pool.bit(edit self, level: Level) -> Bdd {
  require level < leaf_level

  @hold(@make(level, empty, full))
}

pub fn Pool.contains(self, set: Bdd, bit_at: fn(Level) -> Bool) -> Bool {
  var at = set
  while at > full {
    node = @nodes[at]
    at = if bit_at(node.level) { node.high } else { node.low }
  }

  at == full
}

// A height of the stack of held diagrams.
pub type Mark { height: Size }

pub inline fn Pool.mark(self) -> Mark { Mark { height: @held.size } }

// Drops every diagram that has been held since the mark, apart from those in `keeping`.
pub inline fn Pool.release(edit self, mark: Mark, keeping: [Bdd] = []) {
  @held.truncate(mark.height)
  for set in keeping { @held.push(set) }
}

// Returns none if the job takes more work than the budget, and then drops all that it held.
pub inline fn Pool.within_budget<T>(
  edit self,
  budget: Int,
  job: fn(edit Pool) -> T fails PoolFull,
) -> T? {
  (mark, outer_limit) = (@mark(), @work_limit)
  limit = @work + min(budget, outer_limit - @work)
  @work_limit = limit
  answer = some(job(edit self)) catch PoolFull {} { none }
  @work_limit = outer_limit
  if answer is none {
    if @work <= limit or @work > outer_limit { fail PoolFull {} }
    @release(mark)
  }

  answer
}

inline fn Pool.hold(edit self, set: Bdd) -> Bdd {
  @held.push(set)
  set
}

// Returns a slot from 0 up to `size`, which needn't be a power of two.
pub inline fn slot_of(tag: u32, a: Bdd, b: Bdd, size: Size) -> Int {
  key = ((u64(a) << 32) | u64(b)) +% u64(tag) *% 0xd6e8_feb8_6659_fd93
  Int(((key ^ (key >> 29)) *% 0x9e37_79b9_7f4a_7c15).mul_high(u64(size)))
}

// A node's bucket is near the number of its younger child. That child has usually just been made,
// so the buckets in use stay in the processor's cache.
inline fn bucket_of(level: Level, low: Bdd, high: Bdd, size: Size) -> Int {
  slot = Int(max(low, high)) + slot_of(level, low, high, min(size, bucket_spread))
  if slot >= size { slot - size } else { slot }
}

pub inline fn Pool.prefetch(self, set: Bdd) { @nodes.prefetch(set) }

pub inline fn Pool.top_level(self, set: Bdd) -> Level { @nodes[set].level }

// Returns what's left of a set when the bit at `level` is 0, and when it's 1. The set mustn't test
// any earlier level.
pub inline fn Pool.branches(self, set: Bdd, level: Level) -> (Bdd, Bdd) {
  node = @nodes[set]
  if node.level == level { (node.low, node.high) } else { (set, set) }
}

// Finds or adds a node. Its children needn't be held, and it isn't held itself.
inline fn Pool.make(edit self, level: Level, low: Bdd, high: Bdd, also_live: [Bdd] = []) -> Bdd {
  if low == high { return low }

  var bucket = bucket_of(level, low, high, @buckets.size), at = @buckets[bucket]
  while at != empty and low != @newest and high != @newest {
    node = @nodes[at]
    if node.low == low and node.high == high and node.level == level { return at }
    at = node.next
  }

  if @first_free == empty and @nodes.size == @buckets.size {
    @make_room(also_live + [low, high])
    bucket = bucket_of(level, low, high, @buckets.size)
  }

  added = Node { level, low, high, next: @buckets[bucket] }
  if @first_free == empty {
    at = Bdd(@nodes.size)
    @nodes.push(added)
  } else {
    at = @first_free
    @first_free = @nodes[at].next
    @nodes[at] = added
  }

  (@buckets[bucket], @newest) = (at, at)
  at
}

// Garbage is left alone until the pool is at its bound, since memos often bring it back into use.
fn Pool.make_room(edit self, also_live: [Bdd]) {
  claim if succeeds { @first_free != empty or @nodes.size < @buckets.size }

  if @buckets.size < @max_nodes { return @grow() }

  @collections += 1
  live = @live_nodes(also_live)
  @forget_garbage(live)
  freed = @sweep(live)

  // With less room than this, nearly all of the time would go to collecting.
  if freed <= @max_nodes / 16 { fail PoolFull {} }
}

// No node is free yet, because nothing has been collected.
fn Pool.grow(edit self) {
  capacity = min(2 * @buckets.size, @max_nodes)
  @buckets.fill(empty)
  @buckets.grow_to(capacity, empty)
  for at in 2..@nodes.size { @link(Bdd(at)) }
}

inline fn Pool.link(edit self, at: Bdd) {
  edit node = @nodes[at]
  node.next = replace(edit @buckets[bucket_of(node.level, node.low, node.high, @buckets.size)], at)
}

// The nodes wait their turn in a queue, which gives each the time to be fetched.
fn Pool.live_nodes(self, also_live: [Bdd]) -> BitSet {
  var live = BitSet.of_words(List.filled(@nodes.size / 64 + 1, 0)), pending = Deque<Bdd>()
  for at in @held + also_live + [empty, full] {
    if live.add(at) { pending.push_back(at) }
  }

  while pending.pop_front() is some(at) {
    for child in [@nodes[at].low, @nodes[at].high] {
      if not live.add(child) { continue }
      @nodes.prefetch(child)
      pending.push_back(child)
    }
  }

  live
}

// Nodes never move, so the numbers that callers have stay valid. Returns how many are free.
fn Pool.sweep(edit self, live: BitSet) -> Int {
  claim if result > 0 { @first_free != empty }

  @buckets.fill(empty)
  @first_free = empty
  var freed = 0
  for at in reverse 2..@nodes.size {
    if live.has(at) {
      @link(Bdd(at))
    } else {
      @nodes[at].next = replace(edit @first_free, Bdd(at))
      freed += 1
    }
  }

  freed
}

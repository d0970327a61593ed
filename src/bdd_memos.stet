// Remembers the results of operations. Nearly all of a large story's time goes to waiting for this
// table and the nodes to come from memory, so callers ask for several slots before they need any.
part of bdd

const first_free_tag: u32 = 5  // Operation has the ones below it.

// A result of the operation that `tag` names. No operation has the tag 0. From `first_free_tag` on,
// `b` is a relation's number and not a diagram.
data Memo { tag: u32 = 0, a: Bdd = empty, b: Bdd = empty, result: Bdd = empty }

// A slot has its newest memo first, and drops its oldest.
const slot_size = 4
type Slot = [Memo; slot_size]
const empty_slot: Slot = [Memo {}; slot_size]

// The table grows once it has been given this many memos for each slot, until it has room for one
// memo for each node of the bound.
const max_load = 5

// Returns the first of some tags, for an operation that depends on more than two diagrams.
fn Pool.new_tags(edit self, count: Size) -> u32 { replace(edit @next_tag, @next_tag + u32(count)) }

inline fn Pool.foresee(self, tag: u32, a: Bdd, b: Bdd) {
  @memos.prefetch(slot_of(tag, a, b, @memos.size))
}

inline fn Pool.recall(self, tag: u32, a: Bdd, b: Bdd) -> Bdd? {
  var found = no_node
  for memo in @memos[slot_of(tag, a, b, @memos.size)] {
    found = if ((memo.a ^ a) | (memo.b ^ b) | (memo.tag ^ tag)) == 0 { memo.result } else { found }
  }

  if found == no_node { none } else { found }
}

inline fn Pool.remember(edit self, tag: u32, a: Bdd, b: Bdd, answer: Bdd) -> Bdd {
  @work += 1
  if @work > @work_limit { fail PoolFull {} }
  if @work > max_load * @memos.size and @memos.size < @max_nodes / slot_size { @grow_memos() }

  @store(Memo { tag, a, b, result: answer })
  answer
}

inline fn Pool.store(edit self, memo: Memo) {
  edit slot = @memos[slot_of(memo.tag, memo.a, memo.b, @memos.size)]
  for at in reverse 1..slot_size { slot[at] = slot[at - 1] }
  slot[0] = memo
}

// A memo's slot only ever moves up, so they're moved in place, from the last.
fn Pool.grow_memos(edit self) {
  slots = @memos.size
  @memos.grow_to(min(slots + slots / 2, @max_nodes / slot_size), empty_slot)
  for at in reverse 0..slots {
    for memo in reverse replace(edit @memos[at], empty_slot) {
      if memo.tag != 0 { @store(memo) }
    }
  }
}

// Drops the memos that name a dead node, since its number is about to be reused.
fn Pool.forget_garbage(edit self, live: BitSet) {
  for edit slot in @memos {
    var kept = 0
    for memo in replace(edit slot, empty_slot) {
      second = if memo.tag < first_free_tag { memo.b } else { empty }
      if live.has(memo.a) and live.has(second) and live.has(memo.result) {
        slot[kept] = memo
        kept += 1
      }
    }
  }
}

// Gives back the memory that the memos take.
pub fn Pool.forget_all(edit self) {
  @memos = List.filled(initial_capacity / slot_size, empty_slot)
}

// Returns how many memos are worth keeping for another pass over the diagrams, within the bound.
pub fn Pool.memos_needed(self) -> Size { max(@nodes.size, min(@work / 2, @max_nodes)) }

// The operations of logic.
part of bdd

table Operation | tag: u32 {
  union         | 1
  intersection  | 2
  difference    | 3
  exclusive_or  | 4
}

pub fn Pool.union(edit self, a: Bdd, b: Bdd) -> Bdd { @hold(@apply(:union, a, b)) }
pub fn Pool.intersection(edit self, a: Bdd, b: Bdd) -> Bdd { @hold(@apply(:intersection, a, b)) }
pub fn Pool.difference(edit self, a: Bdd, b: Bdd) -> Bdd { @hold(@apply(:difference, a, b)) }
pub fn Pool.exclusive_or(edit self, a: Bdd, b: Bdd) -> Bdd { @hold(@apply(:exclusive_or, a, b)) }
pub fn Pool.complement(edit self, set: Bdd) -> Bdd { @difference(full, set) }

// Returns the set that's like `inside` within `test`, and like `outside` elsewhere.
pub fn Pool.choose(edit self, test: Bdd, inside: Bdd, outside: Bdd) -> Bdd {
  mark = @mark()
  chosen = @intersection(test, inside)
  rest = @difference(outside, test)
  both = @union(chosen, rest)
  @release(mark, keeping: [both])
  both
}

// Returns the result if it can be told without looking at a node, as it can for any two leaves.
inline fn shortcut(operation: Operation, a: Bdd, b: Bdd) -> Bdd? {
  match operation {
    :union if a == b or a == full or b == empty => a
    :union if b == full or a == empty => b
    :intersection if a == b or a == empty or b == full => a
    :intersection if b == empty or a == full => b
    :difference if a == b or a == empty or b == full => empty
    :exclusive_or if a == b => empty
    :exclusive_or if a == empty => b
    :difference | :exclusive_or if b == empty => a
    else => none
  }
}

// Ordering the operands lets both orders share a memo.
inline fn in_order(operation: Operation, a: Bdd, b: Bdd) -> (Bdd, Bdd) {
  if operation is :difference { (a, b) } else { (max(a, b), min(a, b)) }
}

// As with every private operation, the caller holds the operands, and the result isn't held.
inline fn Pool.apply(edit self, operation: Operation, a: Bdd, b: Bdd) -> Bdd {
  if shortcut(operation, a, b) is some(answer) { return answer }

  (first, second) = in_order(operation, a, b)
  @apply_to_nodes(operation, first, second)
}

fn Pool.apply_to_nodes(edit self, operation: Operation, a: Bdd, b: Bdd) -> Bdd {
  if @recall(operation.tag, a, b) is some(answer) { return answer }

  level = min(@nodes[a].level, @nodes[b].level)
  (a_low, a_high) = @branches(a, level)
  (b_low, b_high) = @branches(b, level)
  mark = @mark()
  low = @hold(@apply(operation, a_low, b_low))
  high = @apply(operation, a_high, b_high)
  @release(mark)
  @remember(operation.tag, a, b, @make(level, low, high))
}

// The plain version of a set over 6 bits is a truth table, in which bit n says whether n is in it.
fn Pool.of_table(edit self, rows: u64, level: Level = 0, number: Int = 0) -> Bdd {
  if level == 6 { return Bdd((rows >> number) & 1) }
  mark = @mark()
  low = @of_table(rows, level + 1, number)
  high = @of_table(rows, level + 1, number | (1 << level))
  @release(mark)
  @hold(@make(level, low, high))
}

// Generated numbers are mostly small, and this spreads their bits out.
fn scrambled(rows: u64) -> u64 { rows *% 0x9e37_79b9_7f4a_7c15 }

// The pool is so small that collections happen in the middle of operations.
test "the operations agree with truth tables" (tables: List<(u64, u64, u64)>) {
  var pool = Pool(200)
  for (first, second, z) in tables {
    (x, y) = (scrambled(first), scrambled(second))
    start = pool.mark()
    (a, b, c) = (pool.of_table(x), pool.of_table(y), pool.of_table(z))
    mark = pool.mark()
    for operation in 0..6 {
      (actual, expected) = match operation {
        0 => (pool.union(a, b), x | y)
        1 => (pool.intersection(a, b), x & y)
        2 => (pool.difference(a, b), x & ~y)
        3 => (pool.exclusive_or(a, c), x ^ z)
        4 => (pool.complement(b), ~y)
        else => (pool.choose(a, b, c), (x & y) | (~x & z))
      }

      expect actual == pool.of_table(expected)
      pool.release(mark)
    }

    pool.release(start)
  }
}

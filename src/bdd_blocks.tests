test "a set has the states that were put in it, and counts them" (
  a: ValueCount,
  b: ValueCount,
  seeds: List<(u8, u8)>,
) {
  counts: List<ValueCount> = [a, 3, b]
  states = Set.of(seeds.map(((x, y)) => (Value(Int(x) % a), Value(Int(y) % b))))
  var pool = Pool(300), set = empty
  mark = pool.mark()
  for (x, y) in states {
    set = pool.union(set, pool.states_with([x, none, y], counts))
    pool.release(mark, keeping: [set])
  }

  expect pool.count_states(set, counts).to_u64() == u64(3 * states.size)
  for n in 0..a * b {
    (x, y) = (Value(n % a), Value(n / a))
    expect pool.has_state(set, [x, Value(n % 3), y], counts) == states.has((x, y))
  }

  var branches = pool.split(set, 0, a)
  expect pool.join(edit branches, 0, a) == set
}

test "a count is exact on both sides of 64 bits" {
  (size, count) = (each(2..45), each(3, 16))
  counts = List.filled(size, ValueCount(count))
  var pool = Pool(100), values: List<Value?> = List.filled(size, none)
  values[0] = 1
  either = pool.union(pool.states_with(values, counts), pool.states_with(values.reversed(), counts))
  expected = Nat.from_u64(u64(count)).pow(size - 2).mul(Nat.from_u64(u64(2 * count - 1)))
  expect pool.count_states(either, counts) == expected
}

fn is_in(pool: Pool, set: Bdd, state: Int) -> Bool {
  pool.contains(set, level => (state >> level) & 1 == 1)
}

fn value_in(pool: Pool, word: Word, state: Int) -> Int {
  var value = -Int(is_in(pool, where_negative(word), state))
  for bit in reverse word[..word.size - 1] { value = 2 * value + Int(is_in(pool, bit, state)) }
  value
}

test "words agree with integers in every state" (offset: i32, other: i32) {
  var pool = Pool(10_000)
  x_word = unsigned([pool.bit(0), pool.bit(1), pool.bit(2)])
  y_word = unsigned([pool.bit(3), pool.bit(4)])
  sum = add(edit pool, x_word, constant(offset))
  gap = subtract(edit pool, sum, y_word)
  is_zero = where_zero(edit pool, gap)
  chosen = choose(edit pool, pool.bit(0), gap, constant(other))
  for state in 0..32 {
    (x, y) = (state % 8, state / 8)
    expect value_in(pool, sum, state) == x + offset
    expect value_in(pool, gap, state) == x + offset - y
    expect is_in(pool, is_zero, state) == (x + offset == y)
    expect value_in(pool, chosen, state) == if x % 2 == 1 { x + offset - y } else { Int(other) }
  }
}

// Arithmetic on numbers that depend on the state.
import ./bdd { Bdd, Pool, empty, full }

// A number in two's complement, from its lowest bit. Each item is the set of states in which that
// bit is 1, and the last is the sign. Results are as wide as they need to be, so nothing overflows.
pub type Word = List<Bdd> where it.size > 0

fn bit_at(word: Word, at: Size) -> Bdd { word[min(at, word.size - 1)] }

// Drops the copies of the sign at the top.
fn trimmed(take bits: Word) -> Word {
  var size = bits.size
  while size > 1 and bits[size - 1] == bits[size - 2] { size -= 1 }
  copy bits[..size]
}

pub fn constant(number: Int) -> Word {
  trimmed(List.filled_by(64, at => if (number >> at) & 1 == 1 { full } else { empty }))
}

pub fn unsigned(bits: [Bdd]) -> Word { bits + [empty] }

// Returns the low bits of a word, which are all of it in the states where it fits.
pub fn low_bits(word: Word, width: Size) -> List<Bdd> {
  List.filled_by(width, at => bit_at(word, at))
}

pub fn add(edit pool: Pool, a: Word, b: Word) -> Word { add_with_carry(edit pool, a, b, empty) }

pub fn subtract(edit pool: Pool, a: Word, b: Word) -> Word {
  inverted = b.map(bit => pool.complement(bit))
  add_with_carry(edit pool, a, inverted, full)
}

fn add_with_carry(edit pool: Pool, a: Word, b: Word, first_carry: Bdd) -> Word {
  mark = pool.mark()
  var sum = List<Bdd>(), carry = first_carry
  for at in 0..=max(a.size, b.size) {
    differ = pool.exclusive_or(bit_at(a, at), bit_at(b, at))
    sum.push(pool.exclusive_or(differ, carry))
    carry = pool.choose(differ, carry, bit_at(a, at))
  }

  pool.release(mark, keeping: sum)
  trimmed(sum)
}

pub fn where_negative(word: Word) -> Bdd { word[word.size - 1] }

pub fn where_zero(edit pool: Pool, word: Word) -> Bdd {
  var states = full
  for bit in word { states = pool.difference(states, bit) }
  states
}

// Returns the word that's `inside` in the states of `test`, and `outside` in the others.
pub fn choose(edit pool: Pool, test: Bdd, inside: Word, outside: Word) -> Word {
  width = max(inside.size, outside.size)
  trimmed(List.filled_by(width, at => pool.choose(test, bit_at(inside, at), bit_at(outside, at))))
}

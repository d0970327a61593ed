fn moves_of(pairs: [(Value, Value)], rest: Relation = identity) -> List<Move> {
  pairs.map(((from, to)) => Move { from, to, rest })
}

test "equal relations are stored once, and a block that's left alone isn't stored" {
  var relations = Relations([2, 3])
  rises = relations.add(1, moves_of([(0, 1), (1, 2)])) else panic("it has moves")
  expect relations.add(1, moves_of([(1, 2), (0, 1), (1, 2)])) == rises
  expect relations.add(0, moves_of([(0, 0), (1, 1)], rises)) == rises
  expect relations.moves_at(rises, 0) == moves_of([(0, 0), (1, 1)], rises)
  expect relations.add(0, []) is none
}

test "a reversed relation leads back" {
  var relations = Relations([2, 3])
  rises = relations.add(1, moves_of([(0, 1)])) else panic("it has moves")
  falls = relations.add(1, moves_of([(1, 0)])) else panic("it has moves")
  guarded = relations.add(0, moves_of([(1, 1)], rises)) else panic("it has moves")
  expect relations.reversed([guarded])[0] == relations.add(0, moves_of([(1, 1)], falls))
}

test "a block that isn't seen allows whatever any of its values does" {
  var relations = Relations([2, 3])
  rises = relations.add(1, moves_of([(0, 1)])) else panic("it has moves")
  falls = relations.add(1, moves_of([(1, 0)])) else panic("it has moves")
  either = relations.add(0, moves_of([(0, 1)], rises) + moves_of([(1, 1)], falls))
    else panic("it has moves")
  expect relations.seen_through([false, true], [either]) == [rises, falls]
  expect relations.seen_through([true, false], [either])[0]
    == relations.add(0, moves_of([(0, 1), (1, 1)]))
}

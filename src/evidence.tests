import ./bdd { empty }
import ./relations { Move, identity }

// One scene counts from 0 up to 2. Each set is given as the values that it has.
fn with_game(goal: Value, sets: [List<Value>], visit: fn(Game, Pool, [Bdd])) {
  var all = Relations([1, 4]), pool = Pool(100)
  rises = all.add(1, [
    Move { from: 0, to: 1, rest: identity },
    Move { from: 1, to: 2, rest: identity },
  ]) else panic("it has moves")
  is_there = all.add(1, [Move { from: goal, to: goal, rest: identity }]) else panic("it has moves")
  diagrams = sets.map(values => {
    var set = empty
    for value in values {
      set = pool.union(set, pool.states_with([0, value], all.value_counts))
    }

    set
  })

  visit(Game { all, scenes: [rises], tests: [is_there], new_game: [0, 0] }, pool, diagrams)
}

test "a pass needs a set with the new game, all that follows from it, and no goal" {
  with_game(3, [[0, 1, 2], [1, 2], [0, 1], [0, 1, 2, 3]], (game, pool, sets) => {
    expect sets.map(set => game.is_complete(pool, set) and game.has_no_way(pool, set))
      == [true, false, false, false]
  })
}

test "no sets show that a way is longer than it is" {
  with_game(2, [[0], [0, 1]], (game, pool, sets) => { expect game.has_no_shorter_way(pool, sets) })

  last: List<Value> = each([], [0, 1], [0, 1, 2])
  with_game(2, [[0], [0, 1], last], (game, pool, sets) => {
    expect not game.has_no_shorter_way(pool, sets)
  })
}

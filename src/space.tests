import ./compile { compile_claims }
import ./draw { Shape }
import ./parse
import ./shuffled
import ./order { Ordering }

test "in any order of the variables, it agrees with the plain version" (
  seed: u32,
  shape: Shape,
  order_seed: u32,
) {
  model = draw.model(seed, shape)
  answer = model.answer()
  story = parse.parse(model.text())
  order = shuffled.order(story, order_seed)
  var pool = Pool(100_000)
  var compiled = Compiled(edit pool, story.variables, story.scenes, order)
  tests = compile_claims(edit compiled, edit pool, story)
  var space = explore(pool, story, compiled)
  expect space.state_count().to_u64() == u64(answer.states)
  for at, sequence in answer.sequences {
    expect space.can_reach(tests[at]) == (sequence is not none)
  }
}

fn with_space(text: Str, visit: fn(edit Space) fails bdd.PoolFull) {
  story = parse.parse(text)
  order = Ordering.declared.of(story)
  var pool = Pool(2000)
  compiled = Compiled(edit pool, story.variables, story.scenes, order)
  var space = explore(pool, story, compiled)
  visit(edit space)
}

test "a count past 64 bits is exact" {
  // Each quest is not begun, begun or done.
  quests = List.filled_by(50, n => "flag a{n}, b{n}\nscene s{n}\nset b{n} if a{n}\nset a{n}\n")
  with_space(quests.join(""), (edit space) => {
    expect space.state_count().decimal() == "717897987691852588770249"  // 3^50
  })
}

test "an empty story has one state" {
  with_space("", (edit space) => { expect space.state_count().decimal() == "1" })
}

test "a set is incomplete if it lacks the new game, or a scene leads out of it" {
  with_space("flag a\nscene s\nset a", (edit space) => {
    before = space.pool.states_with([0, 0, 0], [1, 1, 2])
    after = space.pool.states_with([0, 0, 1], [1, 1, 2])
    game = game_of(space.compiled, space.new_game, [])
    expect game.is_complete(space.pool, space.reachable)
    expect not game.is_complete(space.pool, each(before, after))
  })
}

import ./model { Model }
import ./parse
import ./shuffled
import ./order { Ordering }

test "in any order of the variables, it agrees with the plain version" (
  seed: u32,
  order_seed: u32,
) {
  model = Model(seed)
  answer = model.answer()
  story = parse.parse(model.text())
  groups = shuffled.order(story, order_seed)
  var space = explore(story, groups, 100_000)
  expect space.state_count().to_u64() == u64(answer.states)
  for at, each_claim in story.claims {
    expect space.can_reach(story, each_claim.forbids) == (answer.sequences[at] is not none)
  }
}

test "a count past 64 bits is exact" {
  // Each quest is not begun, begun or done.
  quests = List.filled_by(50, n => "flag a{n}, b{n}\nscene s{n}\nset b{n} if a{n}\nset a{n}\n")
  story = parse.parse(quests.join(""))
  groups = Ordering.declared.of(story)
  space = explore(story, groups, 2000)
  expect space.state_count().decimal() == "717897987691852588770249"  // 3^50
}

test "an empty story has one state" {
  expect explore(parse.parse(""), [[]], 100).state_count().decimal() == "1"
}

test "a set is incomplete if it lacks the new game, or a scene leads out of it" {
  story = parse.parse("flag a\nscene s\nset a")
  groups = Ordering.declared.of(story)
  var space = explore(story, groups, 100)
  before = space.pool.states_with([0, 0], [1, 2])
  after = space.pool.states_with([0, 1], [1, 2])
  expect is_complete(edit space.pool, space.compiled, space.reachable, before, space.forward)
  expect not is_complete(
    edit space.pool,
    space.compiled,
    each(before, after),
    before,
    space.forward,
  )
}

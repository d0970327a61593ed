import random
import ./model { Model }
import ./parse

fn explore_shuffled(story: Story, seed: u32) -> Space {
  var order: List<VariableId> = List.filled_by(story.variables.size, id => id)
  var rng = random.new(seed)
  rng.shuffle(edit order)
  explore(story, order, 100_000)
}

test "in any order of the variables, it agrees with the plain version" (
  seed: u32,
  order_seed: u32,
) {
  model = Model(seed)
  answer = model.answer()
  story = parse.parse(model.text())
  var space = explore_shuffled(story, order_seed)
  expect space.state_count().to_u64() == u64(answer.states)
  for at, each_claim in story.claims {
    expect space.can_reach(each_claim.forbids) == (answer.sequences[at] is not none)
  }
}

test "a count past 64 bits is exact" {
  // Each quest is not begun, begun or done.
  quests = List.filled_by(50, n => "flag a{n}, b{n}\nscene s{n}\nset b{n} if a{n}\nset a{n}\n")
  story = parse.parse(quests.join(""))
  space = explore(story, List.filled_by(100, id => id), 2000)
  expect space.state_count().decimal() == "717897987691852588770249"  // 3^50
}

test "an empty story has one state" {
  expect explore_shuffled(parse.parse(""), 0).state_count().decimal() == "1"
}

test "a set is incomplete if it lacks the new game, or a scene leads out of it" {
  story = parse.parse("flag a\nscene s\nset a")
  var space = explore_shuffled(story, 0)
  before = encode.only_state(edit space.pool, space.layout, [0])
  after = encode.only_state(edit space.pool, space.layout, [1])
  expect is_complete(edit space.pool, space.reachable, before, space.steps)
  expect not is_complete(edit space.pool, each(before, after), before, space.steps)
}

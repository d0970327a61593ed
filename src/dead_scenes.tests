import ./draw { Shape }
import ./model { Model }
import ./parse
import ./shuffled

// Without a budget, scenes are judged on all of the states, and otherwise on their slices.
fn judge_shuffled(model: Model, seed: u32, max_nodes: MaxNodes) -> List<Fate> {
  story = parse.parse(model.text())
  judge(story, shuffled.order(story, seed), max_nodes, [0, 100, scene_budget][seed % 3])
}

fn plain_fates(model: Model) -> List<Fate> {
  model.answer().can_play.map(can_play => if can_play { Fate.can_play } else { Fate.dead })
}

test "in any order of the variables, it finds the plain version's dead scenes" {
  shape = each(Shape.all)
  for seed in 0..200 {
    model = draw.model(u32(seed), shape)
    expect judge_shuffled(model, u32(seed), 100_000) == plain_fates(model)
  }
}

test "a small pool may leave a scene undecided, but never gives it a wrong fate" {
  var seen = Set<Fate>()
  for seed in 0..200 {
    model = draw.model(u32(seed), Shape.all[seed % Shape.all.size])
    expected = plain_fates(model)
    var max_nodes = 2
    loop {
      actual = judge_shuffled(model, u32(seed), max_nodes)
      if actual == expected { break }
      for id, fate in actual { expect fate is :undecided or fate == expected[id] }
      seen.extend(actual)
      max_nodes += 1 + max_nodes / 4
    }
  }

  expect seen == Set.of(Fate.all)
}

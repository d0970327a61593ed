import big { Nat }
import ./draw { Shape }
import ./expected { findings_of }
import ./model { Model }
import ./order { Ordering }
import ./parse
import ./shuffled

// Without a budget, claims are judged on all of the states, and otherwise on their slices. Leaving
// out the count never changes a verdict.
fn check_shuffled(model: Model, seed: u32, max_nodes: MaxNodes) -> Findings {
  story = parse.parse(model.text())
  order = shuffled.order(story, seed)
  budget = if seed % 4 == 0 { 0 } else { first_budget }
  findings = judge(story, order, max_nodes, budget).with_count(story, order, max_nodes)
  expect judge(story, order, max_nodes, budget, wants_count: false)
    == Findings { verdicts: findings.verdicts, state_count: :not_counted }
  findings
}

fn model_of(seed: u32, shape: Shape, has_targets: Bool) -> Model {
  if has_targets {
    draw.with_targets(draw.model(seed, shape), seed)
  } else {
    draw.model(seed, shape)
  }
}

test "in any order of the variables, it finds the plain version's sequences" {
  shape = each(Shape.all)
  for seed in 0..300 {
    model = draw.model(u32(seed), shape)
    expect check_shuffled(model, u32(seed), 100_000) == findings_of(model.answer())
  }
}

// With `stet test --for`, this goes on to stories that no run has tried before.
test "it agrees with the plain version on any story" (seed: u32, shape: Shape, order_seed: u32) {
  model = draw.model(seed, shape)
  expect check_shuffled(model, order_seed, 1_000_000) == findings_of(model.answer())
}

test "in any order of the variables, it finds the plain version's dead ends" {
  shape = each(Shape.all)
  var passes = 0, long_ways = 0
  for seed in 0..200 {
    model = draw.with_targets(draw.model(u32(seed), shape), u32(seed))
    findings = check_shuffled(model, u32(seed), 100_000)
    expect findings == findings_of(model.answer())
    passes += findings.verdicts[1..9].count(verdict => verdict is :holds)
    long_ways += findings.verdicts[1..9].count(verdict => verdict is :broken([_, _, ..]))
  }

  expect passes > 100 and long_ways > 20
}

test "it agrees with the plain version on any story's dead ends" (
  seed: u32,
  shape: Shape,
  order_seed: u32,
) {
  model = draw.with_targets(draw.model(seed, shape), order_seed)
  expect check_shuffled(model, order_seed, 1_000_000) == findings_of(model.answer())
}

test "a story with few states is judged quickly, however wide a counter is" {
  low = each(0, -5000, -2_147_483_648, 2_147_473_647)
  for seed in 0..200 {
    model = draw.purse(u32(seed), low)
    story = parse.parse(model.text())
    order = shuffled.order(story, u32(seed))
    judgment = judge(story, order, 1_000_000, budget: 800_000)
    expect judgment.state_count is :not_counted  // No search ran out of its budget.
    expect judgment.with_count(story, order, 1_000_000) == findings_of(model.answer())
  }
}

// Any cost would show in some pool, as a claim or a count that no longer fits.
test "room for acts that are never played costs no nodes" {
  (high, has_targets) = (each(16, 300, 10_000), each(false, true))
  for seed in 0..20 {
    model = model_of(u32(seed), :acts, has_targets)
    (tight, roomy) = (draw.with_room(model, 4).text(), draw.with_room(model, high).text())
    for max_nodes in [40, 80, 160, 320, 640] {
      expect judge_text(roomy, max_nodes) == judge_text(tight, max_nodes)
    }
  }
}

fn judge_text(text: Str, max_nodes: MaxNodes, ordering: Ordering = :auto) -> Findings {
  story = parse.parse(text)
  order = ordering.of(story)
  judge(story, order, max_nodes).with_count(story, order, max_nodes)
}

// What fits in a small pool is quick too.
test "a story with few states needs few nodes, however its wide counters are summed" {
  set_time_limit(120s)
  (ordering, has_targets) = (each(Ordering.all), each(false, true))
  for seed in 0..40 {
    ledger = draw.ledger(u32(seed))
    model = if has_targets { draw.with_targets(ledger, u32(seed)) } else { ledger }
    expect judge_text(model.text(), 1_000_000, ordering) == findings_of(model.answer())
  }
}

test "dead ends are found with the widest counters, at both ends of 32 bits" {
  low = each(0, -5000, -2_147_483_648, 2_147_473_647)
  for seed in 0..60 {
    model = draw.with_targets(draw.purse(u32(seed), low), u32(seed))
    expect check_shuffled(model, u32(seed), 1_000_000) == findings_of(model.answer())
  }
}

// Working back from the target would go through billions of states that never come up.
test "a dead end among few states is found quickly, however wide its counters are" {
  text = """
    counter gold 0..10000 = 20, wood 0..10000, iron 0..10000, swords 0..10000
    scene buy_wood
      when gold >= 3 and wood < 9000
      gold -= 3
      wood += 1
    scene buy_iron
      when gold >= 7 and iron < 9000
      gold -= 7
      iron += 1
    scene forge
      when wood >= 2 and iron >= 1 and swords < 9000
      wood -= 2
      iron -= 1
      swords += 1
    claim "An army can be armed": stays possible swords >= 1000
    claim "One sword can be made": stays possible swords >= 1
    """
  story = parse.parse(text)
  expect judge(story, Ordering.auto.of(story), 16_000_000).verdicts[..2]
    == [:broken([]), :broken([0, 0, 0, 0, 0])]
}

// The budget may run out at any point, even in the check that a sequence is a shortest one.
test "a search that runs out of its first budget is finished later" {
  (shape, has_targets) = (each(Shape.all), each(false, true))
  for seed in 0..if has_targets { 4 } else { 10 } {
    model = model_of(u32(seed), shape, has_targets)
    story = parse.parse(model.text())
    (order, expected) = (shuffled.order(story, u32(seed)), findings_of(model.answer()))
    for budget in 8..400 by 8 {
      expect judge(story, order, 100_000, budget).with_count(story, order, 100_000) == expected
    }
  }
}

// Pools just large enough for a story collect garbage all the time, in every operation.
test "a small pool may give no answer, but never a wrong one" {
  set_time_limit(120s)
  (shape, has_targets) = (each(Shape.all), each(false, true))
  var seen = Set<Text>()
  for seed in 0..if has_targets { 25 } else { 60 } {
    model = model_of(u32(seed), shape, has_targets)
    expected = findings_of(model.answer())
    var max_nodes = 2
    loop {
      actual = check_shuffled(model, u32(seed), max_nodes)
      if actual == expected { break }
      expect actual.state_count is :unknown or actual.state_count == expected.state_count
      for at, verdict in actual.verdicts {
        match verdict {
          :undecided =>
            seen.add(if actual.state_count is :unknown { "unexplored" } else { "unjudged" })
          :broken_untraced => {
            expect expected.verdicts[at] is :broken(_)
            seen.add("untraced")
          }
          :holds | :broken(_) => expect verdict == expected.verdicts[at]
        }
      }

      max_nodes += 1 + max_nodes / 8
    }
  }

  expect seen == Set.of(["unexplored", "unjudged", "untraced"])
}

test "a claim that the states can't decide is undecided, with or without their count" {
  ids = List.filled_by(12, n => n)
  flags = (ids.map(n => "a{n}") + ids.map(n => "b{n}")).join(", ")
  any_pair = ids.map(n => "a{n} and b{n}").join(" or ")
  story = parse.parse("flag {flags}\nscene s\nset {flags}\nclaim \"Apart\": never {any_pair}")
  order = Ordering.declared.of(story)  // The claim's own diagram doesn't fit in this order.

  findings = judge(story, order, 200, wants_count: each(false, true))
  expect findings == Findings { verdicts: [:undecided], state_count: :not_counted }
  expect findings.with_count(story, order, 200)
    == Findings { verdicts: [:undecided], state_count: :exactly(Nat.from_u64(2)) }
}

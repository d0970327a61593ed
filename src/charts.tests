import random
import ./compile { Compiled, set_of }
import ./draw { Shape }
import ./goals { Goal }
import ./groups { Order }
import ./parse
import ./play { State }
import ./shuffled
import ./story { Story }

fn some_states(story: Story) -> List<State> {
  var pending: List<State> = [play.new_game(story)], seen = Set<State>()
  while seen.size < 60 and pending.pop() is some(state) {
    if not seen.add(state) { continue }
    for scene in story.scenes {
      if play.play(story, scene, state) is :played(next) { pending.push(next) }
    }
  }

  seen.keys()
}

test "a goal with a chart is passed in the same states, however they're packed" (
  seed: u32,
  shape: Shape,
  first_order: u32,
  second_order: u32,
) {
  story = parse.parse(draw.model(seed, shape).text())
  states = some_states(story)
  var rng = random.new(seed), pool = Pool(100_000), set = empty, chosen = Set<State>()
  first = Compiled(edit pool, story.variables, story.scenes, shuffled.order(story, first_order))
  for state in states {
    if rng.chance(0.5) { continue }
    chosen.add(state)
    set = pool.union(set, set_of(first, edit pool, state))
  }

  (stages, branches) = (first.layout.stages, pool.split_stages(set, first.relations.value_counts))
  goals = List.filled_by(stages.rows.size, at => Goal {
    condition: :all_of(stages.ids.map(id => :compare([:plus(id)], :equal, [
      :number(stages.rows[at][0]),
    ]))),
    chart: of(pool, first.layout, branches[at]),
  })

  // A chart never reads the stage, so a counter that these may have read can't become it.
  var order = shuffled.order(story, second_order)
  if order.stage != stages.ids and stages.ids.is_empty() {
    order = Order { stage: [], groups: [order.stage] + order.groups }
  }

  var second = Compiled(edit pool, story.variables, story.scenes, order)
  tests = goals.filter_map(each => second.test_for(edit pool, story.variables, each))
  steps = pool.steps(second.relations, [])
  for state in states {
    only = set_of(second, edit pool, state)
    expect (pool.passing(second.relations, steps, only, tests) == only) == chosen.has(state)
  }
}

test "a chart leaves out a variable that never changes, or that makes no difference" {
  story = parse.parse("flag a, b, c\nscene s\nset a\nscene t\nset c")
  var pool = Pool(100)
  order = Order { stage: [], groups: [[0, 1, 2]] }
  compiled = Compiled(edit pool, story.variables, story.scenes, order)
  set = pool.union(set_of(compiled, edit pool, [1, 0, 0]), set_of(compiled, edit pool, [1, 0, 1]))
  expect of(pool, compiled.layout, set).ids == [0]
}

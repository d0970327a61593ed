import ./charts { Chart }
import ./compile { Compiled }
import ./draw { Shape }
import ./order { Ordering }
import ./parse
import ./shuffled
import ./play { State }

const toll = """
  flag home, lost
  counter gold 0..2 = 2
  scene drink
    when gold >= 1
    gold -= 1
  scene pay_toll
    when gold == 2
    set home
  scene stray
    set lost
  claim "Home can be reached": stays possible home unless lost
  """

fn is_dead_end(way: [SceneId], text: Str = toll) -> Bool {
  story = parse.parse(text)
  :dead_end(target, excuse) = story.claims[0].forbids else panic("it's the first claim")
  order = Ordering.auto.of(story)
  var pool = Pool(1000)
  whole = Compiled(edit pool, story.variables, story.scenes, order)
  slicer = Slicer(story, whole.spans, story.variables.map(each => each.kind is :counter))
  is_reached_by(edit pool, story, order, slicer, whole.outlines.stages, target, excuse, way)
}

test "a sequence is refused if it can't be played, is excused, or can still come to the target" {
  expect is_dead_end(each([0], [0, 0]))
  expect not is_dead_end([0, 0, 0])
  expect not is_dead_end([0, 2])
  expect not is_dead_end(each([], [1, 0]))
}

test "a target may lie in an act before the one that a new game begins in" {
  text = """
    counter act 0..3 = 2
    scene go_on
      when act == 2
      act += 1
    claim "There's a prologue": stays possible act == 0
    """
  expect is_dead_end(each([], [0]), text)
}

fn Chart.has_state(self, story: Story, state: State) -> Bool {
  var link = @top
  while @decisions.get(link - 2) is some(decision) {
    id = @ids[decision.place]
    is_set = ((Int(state[id]) - story.variables[id].low) >> decision.bit) & 1 == 1
    link = if is_set { decision.if_set } else { decision.if_clear }
  }

  link == 1
}

// This is what the proof of the verdicts takes for granted. The smaller pool is often collected.
test "in either scope, the goals are passed in just the plain version's dead ends" {
  (shape, scope) = (each(Shape.all), each(Scope.all))
  for seed in 0..60 {
    model = draw.with_targets(draw.model(u32(seed), shape), u32(seed))
    (answer, story) = (model.answer(), parse.parse(model.text()))
    order = shuffled.order(story, u32(seed))
    var pool = Pool(if seed % 2 == 0 { 100_000 } else { 3000 })
    whole = Compiled(edit pool, story.variables, story.scenes, order)
    slicer = Slicer(story, whole.spans, story.variables.map(each => each.kind is :counter))

    // The story declares the model's flags in another order.
    places = story.variables.map(each => model.place_of(each.name))
    mark = pool.mark()
    for at, each_claim in story.claims {
      :dead_end(target, excuse) = each_claim.forbids else continue
      found = goals_for(edit pool, story, order, slicer, target, excuse, [scope])
      pool.release(mark)
      for values in answer.reached {
        state = places.map(place => Number(values[place]))
        is_passed = found.any(
          goal => play.is_true(goal.condition, state)
            and goal.chart is some(chart)
            and chart.has_state(story, state)
        )
        expect is_passed == answer.dead_ends[at].has(values)
      }
    }
  }
}

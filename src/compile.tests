import ./draw { Shape }
import ./parse
import ./shuffled
import ./play { State }
import ./story { Forbidden, Story }

const sample = """
  flag key, door
  counter gold -2..2, trust 1..3, fixed 7..7
  character ola
  scene trade
    when key or gold + fixed > trust + 5
    speaks ola
    gold -= trust - 2
    set door if gold == 0
    trust += 1 if door
    gold += gold if not key
  scene swap
    when door implies trust != 2
    speaks ola
    trust = gold
    clear key, door
  scene look
    when gold <= -1
  scene wander
    set door if key
    set key
    gold += 1 if gold < 2
    trust += 1 if trust < 3
  scene reset
    clear key
  scene lock
    clear door
  scene beg
    gold += 1
  scene spend
    gold -= 1
  scene flatter
    trust += 1
  scene offend
    trust -= 1
  claim "a": never ola speaks when trust < 3
  claim "b": always gold >= trust or key
  """

fn every_state() -> List<State> {
  List.filled_by(60, n => [n % 2, n / 2 % 2, n / 4 % 5 - 2, n / 20 + 1, 7].map(value => i32(value)))
}

// Returns the set that has just this state.
pub fn set_of(compiled: Compiled, edit pool: Pool, state: State) -> Bdd {
  values = compiled.layout.pack(state) else panic("the state can come up")
  pool.states_with(values.map(value => some(value)), compiled.relations.value_counts)
}

// Returns the tests of each of the story's claims.
pub fn compile_claims(
  edit compiled: Compiled,
  edit pool: Pool,
  story: Story,
) -> List<List<Relation>> {
  story.claims.map(
    each => goals.of(story, each.forbids)
      .filter_map(goal => compiled.test_for(edit pool, story.variables, goal))
  )
}

fn is_forbidden(story: Story, forbids: Forbidden, state: State) -> Bool {
  for id in 0..story.scenes.size {
    if play.is_forbidden_scene(story, forbids, id, state) { return true }
  }

  forbids is :state(condition) and play.is_true(condition, state)
}

test "relations agree with plain play in every state" {
  story = parse.parse(sample)
  order = shuffled.order(story, u32(each(0..12)))
  var pool = Pool(400)
  var compiled = Compiled(edit pool, story.variables, story.scenes, order)
  tests = compile_claims(edit compiled, edit pool, story)
  steps = compiled.scenes.map(scene => pool.steps(compiled.relations, [scene]))
  mark = pool.mark()
  for state in every_state() {
    only = set_of(compiled, edit pool, state)
    for id, scene in story.scenes {
      expected = match play.play(story, scene, state) {
        :played(next) => pool.union(only, set_of(compiled, edit pool, next))
        :closed | :overflowed(_) => only
      }

      expect pool.expand(compiled.relations, steps[id], only) == expected
    }

    for at, each_claim in story.claims {
      expect pool.passing(compiled.relations, steps[0], only, tests[at])
        == if is_forbidden(story, each_claim.forbids, state) { only } else { empty }
    }

    pool.release(mark)
  }

  expect pool.collections > 0
}

// This is what the proof of the verdicts takes for granted.
test "in random stories, the tables agree with plain play in the states that come up" {
  shape = each(Shape.all)
  for seed in 0..100 {
    story = parse.parse(draw.model(u32(seed), shape).text())
    order = shuffled.order(story, u32(seed))
    var pool = Pool(100_000)
    var compiled = Compiled(edit pool, story.variables, story.scenes, order)
    tests = compile_claims(edit compiled, edit pool, story)
    steps = pool.steps(compiled.relations, compiled.scenes)
    var pending: List<State> = [play.new_game(story)], seen = Set<State>()
    while seen.size < 100 and pending.pop() is some(state) {
      if not seen.add(state) { continue }
      only = set_of(compiled, edit pool, state)
      var expected = only
      for scene in story.scenes {
        :played(next) = play.play(story, scene, state) else continue
        expected = pool.union(expected, set_of(compiled, edit pool, next))
        pending.push(next)
      }

      expect pool.expand(compiled.relations, steps, only) == expected
      for at, each_claim in story.claims {
        expect (pool.passing(compiled.relations, steps, only, tests[at]) == only)
          == is_forbidden(story, each_claim.forbids, state)
      }
    }
  }
}

import ./parse
import ./shuffled
import ./play { State }

const sample = """
  flag key, door
  counter gold -2..2, trust 1..3, fixed 7..7
  character ola
  scene trade
    when key or gold + fixed > trust + 5
    speaks ola
    gold -= trust - 2
    set door if gold == 0
    trust += 1 if door
    gold += gold if not key
  scene swap
    when door implies trust != 2
    speaks ola
    trust = gold
    clear key, door
  scene look
    when gold <= -1
  scene wander
    set door if key
    set key
    gold += 1 if gold < 2
    trust += 1 if trust < 3
  scene reset
    clear key
  scene lock
    clear door
  scene beg
    gold += 1
  scene spend
    gold -= 1
  scene flatter
    trust += 1
  scene offend
    trust -= 1
  claim "a": never ola speaks when trust < 3
  claim "b": always gold >= trust or key
  """

fn every_state() -> List<State> {
  List.filled_by(60, n => [n % 2, n / 2 % 2, n / 4 % 5 - 2, n / 20 + 1, 7].map(value => i32(value)))
}

fn Compiled.only(self, edit pool: Pool, state: State) -> Bdd {
  values = @layout.pack(state) else panic("every state of the sample can come up")
  pool.states_with(values.map(value => some(value)), @relations.value_counts)
}

test "relations agree with plain play in every state" {
  story = parse.parse(sample)
  order = shuffled.order(story, u32(each(0..12)))
  var pool = Pool(400)
  var compiled = Compiled(edit pool, story.variables, story.scenes, order)
  tests = story.claims.map(
    each => goals.of(story, each.forbids)
      .filter_map(goal => compiled.test_for(edit pool, story.variables, goal))
  )
  steps = compiled.scenes.map(scene => pool.steps(compiled.relations, [scene]))
  mark = pool.mark()
  for state in every_state() {
    only = compiled.only(edit pool, state)
    for id, scene in story.scenes {
      expected = match play.play(story, scene, state) {
        :played(next) => pool.union(only, compiled.only(edit pool, next))
        :closed | :overflowed(_) => only
      }

      expect pool.expand(compiled.relations, steps[id], only) == expected
    }

    for at, each_claim in story.claims {
      forbids = each_claim.forbids
      var is_forbidden = forbids is :state(condition) and play.is_true(condition, state)
      for id in 0..story.scenes.size {
        if play.is_forbidden_scene(story, forbids, id, state) { is_forbidden = true }
      }

      expect pool.passing(compiled.relations, steps[0], only, tests[at])
        == if is_forbidden { only } else { empty }
    }

    pool.release(mark)
  }

  expect pool.collections > 0
}

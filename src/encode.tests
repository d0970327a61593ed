import ./parse
import ./play { State }

const sample = """
  flag key, door
  counter gold -2..2, trust 1..3, fixed 7..7
  character ola
  scene trade
    when key or gold + fixed > trust + 5
    speaks ola
    gold -= trust - 2
    set door if gold == 0
    trust += 1 if door
    gold += gold if not key
  scene swap
    when door implies trust != 2
    speaks ola
    trust = gold
    clear key, door
  scene look
    when gold <= -1
  claim "a": never ola speaks when trust < 3
  claim "b": always gold >= trust or key
  """

fn every_state() -> List<State> {
  List.filled_by(60, n => [n % 2, n / 2 % 2, n / 4 % 5 - 2, n / 20 + 1, 7].map(value => i32(value)))
}

test "diagrams agree with plain play in every state" {
  story = parse.parse(sample)
  layout = Layout(story.variables, each([0, 1, 2, 3, 4], [3, 4, 1, 2, 0]))
  var pool = Pool(400)
  scenes = story.scenes.map(scene => encode_scene(edit pool, story, layout, scene))
  mark = pool.mark()
  for state in every_state() {
    only = only_state(edit pool, layout, state)
    for id, scene in story.scenes {
      expected = match play.play(story, scene, state) {
        :played(next) => pool.union(only, only_state(edit pool, layout, next))
        :closed | :overflowed(_) => only
      }

      expect pool.expand(:forward, only, pool.steps([scenes[id].relation])) == expected
    }

    for each_claim in story.claims {
      forbids = each_claim.forbids
      is_forbidden = play.is_true(
        if forbids is :state(condition) { condition } else { :any_of([]) },
        state,
      ) or [0, 1, 2].any(id => play.is_forbidden_scene(story, forbids, id, state))
      expect forbidden_states(edit pool, layout, scenes, forbids, only)
        == if is_forbidden { only } else { empty }
    }

    pool.release(mark)
  }

  expect pool.collections > 0
}

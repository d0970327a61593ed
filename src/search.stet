// Finds the shortest way to a puzzle's goals, or that there's none.
//
// It searches breadth first for a way of at most some length, and drops each state that a sketch
// says is too far from a goal for that. When there's no such way, it tries a greater length. A
// sketch that sees more would drop more, but may cost more than it saves, so one is drawn only when
// that takes a fraction of the work that's been done without it.
import ./bdd { Bdd, Mark, Pool, PoolFull, Steps, empty }
import ./evidence { Game }
import ./play { State }
import ./puzzle { Puzzle }
import ./rules { Distance }
import ./sketches { Sketch }
import ./story { SceneId, Story }

// The work that a sketch gets at its first try.
const least_budget = 1000

// It isn't confirmed if the pool or the budget ran out in the check that no way is shorter.
pub data Way { scenes: List<SceneId>, is_confirmed: Bool }

pub spec fn distance_of(way: Way?) -> Distance {
  found = way else return :unreachable
  :at_least(if found.is_confirmed { found.scenes.size } else { 0 })
}

// This is only tested: the tables of each puzzle that's searched allow all that its slice does.
pub spec fn are_tables_right() -> Bool {
  every shortest_way(_, story, puzzle) returned _ {
    puzzle.game().translates(story.variables, puzzle.slice.scenes, puzzle.goals)
  }
}

// Among the shortest it prefers earlier scenes, so the answer doesn't depend on the order of the
// bits, or on the sketches.
pub fn shortest_way(edit pool: Pool, story: Story, edit puzzle: Puzzle) -> Way? {
  // No way is shorter than one that it confirms, and if it gives none, there's none.
  claim if succeeds { puzzle.game().has_distance(distance_of(result)) }
  claim if succeeds and result is none { Game.is_complete returned true }
  claim identical(puzzle.slice, old puzzle.slice) and identical(puzzle.goals, old puzzle.goals)

  // What it's checked against is the game that was compiled.
  claim puzzle.is_still(old puzzle)

  // A way that has been found is never lost, however full the pool is.
  claim if walk returned some(_) { succeeds and result is not none }

  reversed = puzzle.relations.reversed([puzzle.entry] + puzzle.scenes)
  forward = pool.steps(puzzle.relations, puzzle.scenes, puzzle.entry)
  backward = pool.steps(puzzle.relations, reversed[1..], reversed[0])
  (began, mark) = (pool.work, pool.mark())
  var sketch = try first_sketch(edit pool, edit puzzle), length = 0, budget = least_budget
  loop {
    // A sketch often sees all that matters, and then its own rings show the way.
    if sketches.sees_goals(puzzle, sketch.view)
        and walk(pool, story, puzzle, sketch.rings[..sketch.distance]) is some(way) {
      return checked(edit pool, mark, puzzle, sketch, [], way)
    }

    view = sketches.wider_view(puzzle, sketch.view)
    length = max(length, sketch.distance)
    var stride = 1, last_cost = 0
    loop {
      work_before = pool.work
      _ = sketch.ring(edit pool, puzzle, length)
      if waypoints(edit pool, puzzle, forward, backward, sketch.rings[..=length]) is some(found) {
        way = walk(pool, story, puzzle, found.sets)
          else panic("each waypoint is one scene from the next")
        return checked(edit pool, mark, puzzle, sketch, found.layers, way)
      }

      // Each try should cost well more than the last, or repeating their first steps would add up.
      cost = pool.work - work_before
      is_stalled = cost < stride
      if not is_stalled and 2 * cost <= 3 * last_cost { stride *= 2 }
      (length, last_cost) = (length + stride, cost)
      if not is_stalled and pool.work - began < 4 * budget { continue }

      if sketches.draw_within(edit pool, edit puzzle, view, budget) is some(drawn) {
        sketch = try drawn
        break
      }

      budget *= 3
    }
  }
}

// Returns none if no goal can be reached.
fn first_sketch(edit pool: Pool, edit puzzle: Puzzle) -> Sketch? {
  claim if succeeds and result is none { puzzle.game().has_distance(:unreachable) }
  claim if succeeds and result is none { Game.is_complete returned true }

  view = sketches.first_view(puzzle)
  var budget = if sketches.may_run_away(puzzle, view) { least_budget } else { Int.max_value() }
  loop {
    if sketches.draw_within(edit pool, edit puzzle, view, budget) is some(drawn) { return drawn }
    budget *= 3
  }
}

fn checked(
  edit pool: Pool,
  mark: Mark,
  puzzle: Puzzle,
  sketch: Sketch,
  layers: [Bdd],
  take scenes: List<SceneId>,
) -> Way {
  claim puzzle.game().has_distance(distance_of(result))

  confirm_shortest(edit pool, mark, puzzle, sketch, layers, scenes.size) catch PoolFull {} {
    return Way { scenes, is_confirmed: false }
  }

  Way { scenes, is_confirmed: true }
}

// After n scenes, a state is either in layer n, or too far from a goal for a shorter way. Those
// sets take the place of all that has been held since the mark.
fn confirm_shortest(
  edit pool: Pool,
  mark: Mark,
  puzzle: Puzzle,
  sketch: Sketch,
  layers: [Bdd],
  length: Size,
) {
  claim if succeeds { puzzle.game().has_distance(:at_least(length)) }

  counts = puzzle.relations.value_counts
  real = puzzle.real_states(edit pool, counts.map(_ => true))
  states =
    pool.state_intersection(sketch.reachable, puzzle.real_states(edit pool, sketch.view), counts)
  var sets = sketch.rings[..length].reversed()
  for at in 0..length {
    // Each release holds every set again, so a very long way doesn't get one for each scene.
    if at % (1 + length / 100) == 0 {
      pool.release(mark, keeping: layers[min(at, layers.size)..] + [real, states] + sets[..])
    }

    sets[at] = pool.state_difference(states, sets[at], counts)
    if layers.get(at) is some(layer) {
      sets[at] = pool.state_union(sets[at], pool.state_intersection(layer, real, counts), counts)
    }
  }

  pool.forget_all()  // This makes room for the audit's tables.
  if not puzzle.game().has_no_shorter_way(pool, sets) { panic("the search missed a shorter way") }
}

// There's a layer and a set for each scene of a shortest way. Layer n has the states that the
// search kept after n scenes. Set n has only states that are at most n scenes from a goal, and all
// of those that are on a shortest way.
data Waypoints { layers: List<Bdd>, sets: List<Bdd> }

// Looks for a way that's always within the rings, one ring closer after each scene.
fn waypoints(
  edit pool: Pool,
  puzzle: Puzzle,
  forward: Steps,
  backward: Steps,
  rings: [Bdd],
) -> Waypoints? {
  (all, counts, mark) = (puzzle.relations, puzzle.relations.value_counts, pool.mark())
  var layers = List<Bdd>(), found = pool.states_with(puzzle.start, counts), goal = empty
  for ring in reverse rings {
    found = pool.state_intersection(found, ring, counts)
    goal = pool.passing(all, forward, found, puzzle.tests)
    if found == empty or goal != empty { break }
    layers.push(found)
    found = pool.expand(all, forward, found)
  }

  if goal == empty {
    pool.release(mark)
    return none
  }

  var sets = List<Bdd>()
  for layer in reverse layers {
    sets.push(goal)
    goal = pool.state_intersection(pool.expand(all, backward, goal), layer, counts)
  }

  Waypoints { layers, sets }
}

// Plays a new game into each set in turn, from the last, by the first scene that leads there.
fn walk(pool: Pool, story: Story, puzzle: Puzzle, sets: [Bdd]) -> List<SceneId>? {
  var state = play.new_game(story), way = List<SceneId>()
  for closer in reverse sets {
    way.push(try step_into(pool, story, puzzle, edit state, closer))
  }

  way
}

fn step_into(pool: Pool, story: Story, puzzle: Puzzle, edit state: State, set: Bdd) -> SceneId? {
  for at, scene in puzzle.slice.scenes {
    :played(next) = play.play(story, scene, state) else continue
    values = puzzle.layout.pack(next) else panic("a state that's played to can come up")
    if pool.has_state(set, values, puzzle.relations.value_counts) {
      state = next
      return puzzle.slice.ids[at]
    }
  }

  none
}

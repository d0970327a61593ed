// A sketch of a puzzle sees only some of its blocks, and takes every test of the others to pass. So
// it allows all that the puzzle does: what it can't reach can't be reached, and no state is nearer
// to a goal than the sketch says.
import ./bdd { Bdd, Pool, PoolFull, Steps, empty }
import ./evidence { Game }
import ./groups
import ./puzzle { Puzzle }
import ./relations { high_block, stage_blocks }
import ./story { VariableId }

// Whether each block is seen.
pub type View = List<Bool>

// Sees the stage, the goals or just the counter that climbs to them, and what those can't do
// without.
pub fn first_view(puzzle: Puzzle) -> View {
  var view = puzzle.start.map(_ => false)
  view[..stage_blocks].fill(true)
  seen: List<VariableId> = if puzzle.climb is some(counter) {
    [counter]
  } else {
    unseen_in_goals(puzzle, view)
  }

  with_needs(puzzle, view, seen + unseen_causes(puzzle, view)[high_block])
}

pub fn sees_goals(puzzle: Puzzle, view: View) -> Bool { unseen_in_goals(puzzle, view).is_empty() }

fn unseen_in_goals(puzzle: Puzzle, view: View) -> List<VariableId> {
  unseen(puzzle, view, puzzle.goals.flat_map(goal => goal.variables()))
}

fn unseen(puzzle: Puzzle, view: View, variables: [VariableId]) -> List<VariableId> {
  variables.filter(id => puzzle.layout.blocks_of(id).any(block => not view[block]))
}

// Also sees the goals, or if it has those, all of the scenes that change some of the seen blocks. A
// block that many change, such as a purse, has to wait for the others. If there's nothing to add,
// the view is exact.
pub fn wider_view(puzzle: Puzzle, view: View) -> View {
  if not sees_goals(puzzle, view) {
    return with_needs(puzzle, view, unseen_in_goals(puzzle, view))
  }

  causes = unseen_causes(puzzle, view).filter(each => not each.is_empty())
  fewest = causes.map(each => each.size).min() else return view
  with_needs(puzzle, view, causes.filter(each => each.size <= 3 * fewest).flatten())
}

// A view that sees a wide counter, but not all that holds it back, may count through its whole
// range where the puzzle only comes to a few of its values.
pub fn may_run_away(puzzle: Puzzle, view: View) -> Bool {
  sees_wide_counter =
    puzzle.layout.fields.any(field => field.bits.size > groups.max_width and view[field.blocks[0]])
  (sees_wide_counter or puzzle.is_hemmed_in) and wider_view(puzzle, view) != view
}

// Returns, for each block that's seen, the unseen variables of the scenes that change it.
fn unseen_causes(puzzle: Puzzle, view: View) -> List<List<VariableId>> {
  var causes = view.map(_ => List<VariableId>())
  for scene in puzzle.slice.scenes {
    for effect in scene.effects {
      block = puzzle.layout.blocks_of(effect.variable).first_where(each => view[each]) else continue
      causes[block].append(unseen(puzzle, view, scene.variables()))
    }
  }

  causes
}

// Adds variables to a view. If just one scene changes a variable that's seen, all of it is added.
fn with_needs(puzzle: Puzzle, take view: View, take pending: List<VariableId>) -> View {
  (layout, scenes) = (puzzle.layout, puzzle.slice.scenes)
  var writes = List.filled(layout.fields.size, 0), writer = List.filled(layout.fields.size, 0)
  for at, scene in scenes {
    for effect in scene.effects {
      writes[effect.variable] += 1
      writer[effect.variable] = at
    }
  }

  while pending.pop() is some(variable) {
    for block in layout.blocks_of(variable) {
      if replace(edit view[block], true) { continue }
      for source in layout.sources_of(block) {
        if writes[source.owner] == 1 { pending.append(scenes[writer[source.owner]].variables()) }
      }
    }
  }

  view
}

pub type Sketch {
  pub readonly view: View,
  backward: Steps,
  pub readonly reachable: Bdd,
  pub readonly rings: List<Bdd>,   // Ring n has the states that are at most n scenes from a goal.
  pub readonly distance: Int = 0,  // from a new game to a goal
}

// Returns what `draw` does, or none if the budget runs out. If the view may have run away, the one
// that sees everything gets as much, and may be drawn in its place.
pub fn draw_within(edit pool: Pool, edit puzzle: Puzzle, view: View, budget: Int) -> Sketch?? {
  claim if succeeds and result is some(none) { puzzle.game().has_distance(:unreachable) }
  claim if succeeds and result is some(none) { Game.is_complete returned true }

  drawn = pool.within_budget(budget, (edit lent) => draw(edit lent, edit puzzle, view))
  if drawn is not none or not may_run_away(puzzle, view) { return drawn }

  (mark, whole) = (pool.mark(), view.map(_ => true))
  pool.within_budget(budget, (edit lent) => draw(edit lent, edit puzzle, whole)) catch PoolFull {} {
    pool.release(mark)  // The smaller view may still fit.
    none
  }
}

// Returns none if no goal can be reached, even in the sketch. It leaves its sets held.
fn draw(edit pool: Pool, edit puzzle: Puzzle, view: View) -> Sketch? {
  // That's only said if the puzzle's own scenes, seen in full, never come to one.
  claim if succeeds and result is none { puzzle.game().has_distance(:unreachable) }
  claim if succeeds and result is none { Game.is_complete returned true }

  scenes = puzzle.relations.seen_through(view, puzzle.scenes)
  tests = puzzle.relations.seen_through(view, puzzle.tests)
  entry = puzzle.relations.seen_through(view, [puzzle.entry])[0]
  reversed = puzzle.relations.reversed([entry] + scenes)
  (all, counts) = (puzzle.relations, puzzle.relations.value_counts)
  forward = pool.steps(all, scenes, entry)
  values = List.filled_by(view.size, at => if view[at] { puzzle.start[at] } else { none })
  start = pool.states_with(values, counts)
  reachable = pool.saturate(all, forward, start)
  goal = pool.passing(all, forward, reachable, tests)
  if goal == empty {
    states = pool.state_intersection(reachable, puzzle.real_states(edit pool, view), counts)
    game = puzzle.game()
    if not (game.is_complete(pool, states) and game.has_no_way(pool, states)) {
      panic("a sketch missed a state")
    }

    return none
  }

  var sketch = Sketch {
    view,
    backward: pool.steps(all, reversed[1..], reversed[0]),
    reachable,
    rings: [goal],
  }

  while pool.state_intersection(start, sketch.ring(edit pool, puzzle, sketch.distance), counts)
      == empty {
    sketch.distance += 1
  }

  sketch
}

// Returns a ring, after adding and holding any that are missing up to it.
pub fn Sketch.ring(edit self, edit pool: Pool, puzzle: Puzzle, at: Int) -> Bdd {
  while @rings.size <= at {
    mark = pool.mark()
    before = pool.expand(puzzle.relations, @backward, @rings[@rings.size - 1])
    ring = pool.state_intersection(before, @reachable, puzzle.relations.value_counts)
    pool.release(mark, keeping: [ring])
    @rings.push(ring)
  }

  @rings[at]
}

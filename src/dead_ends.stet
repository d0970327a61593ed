// Turns a `stays possible` claim into goals, so that its dead ends are searched for as any
// forbidden states are.
//
// It works back from the target to every state that can still come to it, and charts the rest.
part proofs/dead_ends

import ./bdd { Bdd, Pool, PoolFull, Steps, empty, full }
import ./charts
import ./evidence { Game }
import ./goals { Goal, have_distance, is_any_passed }
import ./groups { Order }
import ./outlines { Outline }
import ./play
import ./puzzle { Puzzle }
import ./rules
import ./search
import ./shadows { Timeline }
import ./slices { Slicer }
import ./story { Condition, Effect, Forbidden, Number, Scene, SceneId, Story, Variable }

// This is only tested: the goals that were charted leave out no dead end that can be reached.
pub spec fn are_charts_right() -> Bool {
  every goals_for(_, story, _, _, target, excuse, _) returned found {
    every way: List<SceneId> {
      if rules.after_way(story.variables, story.scenes, way) is some(state)
          and rules.is_dead_end(story, target, excuse, state) {
        is_any_passed(story.variables, found, state)
      }
    }
  }
}

// A reachable state is a dead end exactly if it passes one of these. Each stage has its own, so
// that a search can still forget an act once it's over.
pub fn goals_for(
  edit pool: Pool,
  story: Story,
  order: Order,
  slicer: Slicer,
  target: Forbidden,
  excuse: Condition,
  scopes: List<Scope> = [:anywhere, :reachable],
) -> List<Goal> {
  targets = goals.of(story, target)
  slice = slicer.exact_slice(targets)
  var puzzle = Puzzle(edit pool, story, order, slice, targets, none)
  stuck = stuck_states(edit pool, edit puzzle, scopes)

  stages = puzzle.layout.stages
  branches = pool.split_stages(stuck, puzzle.relations.value_counts)
  var found = List<Goal>()
  for at, row in stages.rows {
    if branches[at] == empty { continue }
    var parts: List<Condition> = [:opposite(excuse)]
    if stages.rows.size > 1 {
      parts.push(:compare([:plus(stages.ids[0])], :equal, [:number(row[0])]))
    }

    found.push(Goal {
      condition: :all_of(parts),
      chart: charts.of(pool, puzzle.layout, branches[at]),
    })
  }

  found
}

// Which states to work back through.
pub type Scope =
  | anywhere   // This needs no search forward, and often shows at once that nothing is stuck.
  | reachable  // This is spared the states that never come up, such as being in two rooms at once.

// The work that the first scope gets at its first try.
const least_budget = 100_000

// Of the reachable states, the set has just those from which no way leads to a goal. Either scope
// can cost far more than the other, so they take turns with a growing budget.
fn stuck_states(edit pool: Pool, edit puzzle: Puzzle, take scopes: List<Scope>) -> Bdd {
  reversed = puzzle.relations.reversed([puzzle.entry] + puzzle.scenes)
  forward = pool.steps(puzzle.relations, puzzle.scenes, puzzle.entry)
  backward = pool.steps(puzzle.relations, reversed[1..], reversed[0])
  mark = pool.mark()
  var budget = least_budget
  while not scopes.is_empty() {
    scope = scopes.remove(0)
    found = pool.within_budget(
      if scopes.is_empty() { Int.max_value() } else { budget },
      (edit lent) => match scope {
        :anywhere => stuck_anywhere(edit lent, puzzle, backward)
        :reachable => stuck_and_reachable(edit lent, puzzle, forward, backward)
      },
    ) catch PoolFull {} {
      pool.release(mark)  // The other scope may still fit.
      continue
    }

    if found is some(stuck) { return stuck }
    scopes.push(scope)
    if scope is :reachable { budget *= 3 }
  }

  fail PoolFull {}
}

fn stuck_anywhere(edit pool: Pool, puzzle: Puzzle, backward: Steps) -> Bdd {
  met = pool.passing(puzzle.relations, backward, full, puzzle.tests)
  hopeful = pool.saturate(puzzle.relations, backward, met)
  pool.state_difference(full, hopeful, puzzle.relations.value_counts)
}

fn stuck_and_reachable(edit pool: Pool, puzzle: Puzzle, forward: Steps, backward: Steps) -> Bdd {
  // No state is left out of the set as unreachable without a check that no new one can be reached.
  claim if succeeds { Game.is_complete returned true }

  (all, counts) = (puzzle.relations, puzzle.relations.value_counts)
  reachable = pool.saturate(all, forward, pool.states_with(puzzle.start, counts))
  mark = pool.mark()
  var hopeful = pool.passing(all, backward, reachable, puzzle.tests)
  loop {
    grown = pool.state_intersection(pool.expand(all, backward, hopeful), reachable, counts)
    pool.release(mark, keeping: [grown])
    if replace(edit hopeful, grown) == grown { break }
  }

  stuck = pool.state_difference(reachable, hopeful, counts)
  real =
    pool.state_intersection(reachable, puzzle.real_states(edit pool, counts.map(_ => true)), counts)
  pool.forget_all()  // This makes room for the audit's tables.
  if not puzzle.game().is_complete(pool, real) { panic("saturation missed a state") }
  stuck
}

// Returns whether the scenes can be played from a new game, and end in a dead end. It takes no
// chart on trust, and searches forward from there as a `never` claim would.
pub fn is_reached_by(
  edit pool: Pool,
  story: Story,
  order: Order,
  slicer: Slicer,
  stages: Outline,
  target: Forbidden,
  excuse: Condition,
  way: [SceneId],
) -> Bool {
  claim if succeeds and result {
    rules.after_way(story.variables, story.scenes, way) is some(state)
      and not rules.is_true(excuse, state)
      and if search.are_tables_right() { rules.is_dead_end(story, target, excuse, state) }
  }

  states = play.replay(story, way) else return false
  if play.is_true(excuse, states[way.size]) { return false }

  resumed = story.resumed_at(states[way.size])
  targets = goals.of(resumed, target)
  proof target_is_lost(story, resumed, target, targets, states[way.size])
  timeline = Timeline(resumed, stages)
  slice = slicer.slice(targets, timeline.last_stage(targets))
  if not timeline.accepts(slice, targets) { return false }

  var puzzle = Puzzle(edit pool, resumed, order, slice, targets, none)
  puzzle.is_hemmed_in = true
  search.shortest_way(edit pool, resumed, edit puzzle) is none
}

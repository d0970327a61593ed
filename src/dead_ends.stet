// Turns a `stays possible` claim into goals, so that its dead ends are searched for as any
// forbidden states are.
//
// It works back from the target to every state that can still come to it, and charts the rest.
import ./bdd { Bdd, Pool, PoolFull, Steps, empty, full }
import ./charts
import ./goals { Goal }
import ./groups { Group }
import ./puzzle { Puzzle }
import ./slices { Slicer }
import ./story { Condition, Forbidden, Number, Story }

// A reachable state is a dead end exactly if it passes one of these. Each stage has its own, so
// that a search can still forget an act once it's over.
pub fn goals_for(
  edit pool: Pool,
  story: Story,
  order: [Group],
  slicer: Slicer,
  target: Forbidden,
  excuse: Condition,
) -> List<Goal> {
  targets = goals.of(story, target)
  slice = slicer.exact_slice(targets)
  var puzzle = Puzzle(edit pool, story, order, slice, targets, none)
  stuck = stuck_states(edit pool, edit puzzle)

  stages = puzzle.layout.blocks[0].all_patterns()
  branches = pool.split(stuck, 0, stages.size)
  var found = List<Goal>()
  for at, stage in stages {
    if branches[at] == empty { continue }
    var parts: List<Condition> = [:opposite(excuse)]
    if stages.size > 1 {
      counter = order[0][0]
      value = Number(story.variables[counter].low + stage)
      parts.push(:compare([:plus(counter)], :equal, [:number(value)]))
    }

    found.push(Goal {
      condition: :all_of(parts),
      chart: charts.of(pool, puzzle.layout, branches[at]),
    })
  }

  found
}

// Of the reachable states, the set has just those from which no way leads to a goal.
fn stuck_states(edit pool: Pool, edit puzzle: Puzzle) -> Bdd {
  reversed = puzzle.relations.reversed([puzzle.entry] + puzzle.scenes)
  all = puzzle.relations
  backward = pool.steps(all, reversed[1..], reversed[0])
  met = pool.passing(all, backward, full, puzzle.tests)
  pool.other_states(full, pool.saturate(all, backward, met), all.value_counts)
}

// Finds the wide counters that are added to or compared with each other, and makes them one group:
// a braid, whose digits take turns in the diagrams.
//
// With one counter wholly above another, the diagram of their sum has to remember every value in
// the range, whether or not it comes up. In a braid it only remembers a carry. But a set of states
// then has to remember all of the braid's counters at once, so not every sum is worth it. This only
// chooses the layout, so it can't change an answer.
import ./groups { Group, places_of }
import ./play { State }
import ./story { Condition, Effect, Forbidden, Story, VariableId, variables_in }

// A braid may have this many counters that scenes change, or any number if the states are few.
const max_changing = 4
const few_states = 2000

// Costs are in bits, so one more doubles the nodes. A scene of the first cost takes milliseconds to
// compile, so it needs no braid. One of the second would take most of a minute, so it always gets
// one.
const slight_cost = 12
const intolerable_cost = 24

// Each braid takes the place of its first counter. No group may be empty, and a counter that's in
// none, as the stage's is, isn't braided.
pub fn join(story: Story, unbraided: [Group]) -> List<Group> {
  claim every id: VariableId { places_of(result, id) == places_of(unbraided, id) }

  leaders = leaders_of(story, worth_braiding(story, unbraided))
  var found = Map<VariableId, Group>()
  for group in unbraided { found.get_or_insert(leaders[group[0]], []).extend(group) }

  found.values()
}

// Counters that are linked by any chain of meetings are judged together, since braiding just some
// of them often costs more than braiding none.
fn worth_braiding(story: Story, unbraided: [Group]) -> List<Meeting> {
  var widths = story.variables.map(_ => 0)
  for id in unbraided.flatten() { widths[id] = story.variables[id].width() }

  all = meetings_in(story, widths)
  leaders = leaders_of(story, all)
  costly =
    Set.of(all.filter(each => each.cost > slight_cost).map(each => leaders[each.counters[0]]))
  meetings = all.filter(meeting => costly.has(leaders[meeting.counters[0]]))
  changing = Set.of(story.scenes.flat_map(scene => scene.effects.map(effect => effect.variable)))
  worthy = meetings.filter(meeting => {
    linked = changing.count(id => leaders[id] == leaders[meeting.counters[0]])
    linked <= max_changing or meeting.cost >= intolerable_cost
  })

  if worthy.size < meetings.size and has_few_states(story) { meetings } else { worthy }
}

// Returns a variable for each one, which is the same for all that the meetings link.
fn leaders_of(story: Story, meetings: [Meeting]) -> List<VariableId> {
  var leaders: List<VariableId> = List.filled_by(story.variables.size, id => id)
  for meeting in meetings {
    joined = meeting.counters.map(id => leaders[id])
    for edit leader in leaders {
      if joined.has(leader) { leader = joined[0] }
    }
  }

  leaders
}

fn has_few_states(story: Story) -> Bool {
  var pending: List<State> = [play.new_game(story)], seen = Set.of(pending)
  while pending.pop() is some(state) {
    for scene in story.scenes {
      if play.play(story, scene, state) is :played(next) and seen.add(next) { pending.push(next) }
    }

    if seen.size > few_states { return false }
  }

  true
}

// Two or more wide counters that meet in a comparison or an effect, and what it costs to leave them
// apart.
data Meeting { counters: List<VariableId>, cost: Int }

fn meetings_in(story: Story, widths: [Int]) -> List<Meeting> {
  in_scenes = story.scenes.flat_map(
    scene => together(
      widths,
      in_condition(widths, scene.condition)
        + scene.effects.flat_map(effect => in_effect(widths, effect)),
    )
  )

  in_scenes + story.claims.flat_map(each => together(widths, in_claim(widths, each.forbids)))
}

// The meetings of one scene or claim share a diagram, so each costs what they all do. At worst, it
// tells apart every mix of their counters' values.
fn together(widths: [Int], meetings: [Meeting]) -> List<Meeting> {
  counters = Set.of(meetings.flat_map(meeting => meeting.counters)).keys()
  cost = min(meetings.sum(meeting => meeting.cost), counters.sum(id => widths[id]))
  meetings.map(meeting => Meeting { ..meeting, cost })
}

fn in_claim(widths: [Int], forbids: Forbidden) -> List<Meeting> {
  match forbids {
    :state(condition) | :scenes(_, condition) => in_condition(widths, condition)
    :overflow(_) => []
    :dead_end(target, excuse) => in_claim(widths, target) + in_condition(widths, excuse)
  }
}

fn in_condition(widths: [Int], condition: Condition) -> List<Meeting> {
  match condition {
    :is_set(_) => []
    :compare(_, _, _) => meeting_of(widths, condition.variables())
    :opposite(inner) => in_condition(widths, inner)
    :all_of(parts) | :any_of(parts) => parts.flat_map(part => in_condition(widths, part))
  }
}

// The sum counts twice, as the new value and in the test of its range.
fn in_effect(widths: [Int], effect: Effect) -> List<Meeting> {
  sum = meeting_of(widths, variables_in(effect.value) + [effect.variable])
  sum + sum + in_condition(widths, effect.condition)
}

// The diagram has to tell apart the values of all but the widest.
fn meeting_of(widths: [Int], ids: [VariableId]) -> List<Meeting> {
  counters = Set.of(ids).filter(id => widths[id] > groups.max_width).keys()
  if counters.size < 2 { return [] }
  [Meeting { counters, cost: counters.map(id => widths[id]).sorted()[..counters.size - 1].sum() }]
}

// Looks for the order of groups that should make the diagrams smallest.
//
// A cut divides the groups into those above it and those below. The diagrams have a node there for
// each thing that the groups below may need to know about those above, so an order is good if
// little has to cross any of its cuts. Most of what crosses is about a group that others change,
// such as a purse: how often it's changed from above, in each stage in which it's also changed from
// below.
//
// This only estimates the work, by a formula that was fitted to measured diagrams. A bad estimate
// costs time, but can't change an answer.
import random

// This many of a group's scenes change `target` in this stage.
data Change { target: Size, stage: Int, scenes: u32 = 1 }

// What a group's scenes do to other groups, and how many values it has itself.
data Tie { values: Int, changes: List<Change> = [], tests: List<Size> = [] }

fn Tie.targets(self) -> List<Size> {
  Set.of(@tests + @changes.map(change => change.target)).keys()
}

pub type Ties { groups: List<Tie> }

pub fn Ties.new(value_counts: [Int]) -> Ties {
  Ties { groups: value_counts.map(values => Tie { values }) }
}

pub fn Ties.add_change(edit self, group: Size, target: Size, stage: Int) {
  edit tie = @groups[group]
  tie.tests.retain(other => other != target)
  match tie.changes.find_where(change => change.target == target and change.stage == stage) {
    some(at) => tie.changes[at].scenes += 1
    none => tie.changes.push(Change { target, stage })
  }
}

pub fn Ties.add_test(edit self, group: Size, target: Size) {
  edit tie = @groups[group]
  if not tie.changes.any(change => change.target == target) { tie.tests.push_unique(target) }
}

// Some groups that are tied to no others. Their ties name them by their positions in `groups`.
pub data Component { groups: List<Size>, ties: Ties }

pub fn Ties.components(self) -> List<Component> {
  var neighbors = @groups.map(tie => tie.targets())
  for group, others in copy neighbors {
    for other in others { neighbors[other].push(group) }
  }

  var components = List<Component>(), is_found = List.filled(@groups.size, false)
  var positions = List.filled(@groups.size, Size(0))
  for first in 0..@groups.size {
    var groups = List<Size>(), pending: List<Size> = [first]
    while pending.pop() is some(group) {
      if replace(edit is_found[group], true) { continue }
      groups.push(group)
      pending.extend(neighbors[group])
    }

    if groups.is_empty() { continue }
    groups.sort()
    for at, group in groups { positions[group] = at }
    ties = Ties { groups: groups.map(group => @groups[group].renumbered(positions)) }
    components.push(Component { groups, ties })
  }

  components
}

fn Tie.renumbered(self, positions: [Size]) -> Tie {
  changes = @changes.map(change => Change { ..change, target: positions[change.target] })
  Tie { values: @values, changes, tests: @tests.map(group => positions[group]) }
}

// No pool could hold this much, so either no order fits or the formula doesn't suit the story. Each
// group then goes below all that use it, which is where saturation wastes the least work.
const max_log_work = 22.0

// Returns the groups from the top. The more work the story looks like, the harder this searches.
// With `keeps_first`, group 0 stays at the top.
pub fn best_order(ties: Ties, keeps_first: Bool) -> List<Size> {
  estimator = Estimator(ties)
  quick = estimator.search(1, keeps_first)
  if quick.score.log_work > max_log_work {
    return Estimator(ties, reach_cost: 1000.0).search(1, keeps_first).order
  }

  affordable = min(quick.score.log_work.exp(), 4e6) / F64(8 * ties.groups.size.pow(2))
  beam = affordable.to_int_clamped(1, 1024)
  if beam == 1 { return quick.order }

  careful = estimator.search(beam, keeps_first)
  if careful.score.log_work < quick.score.log_work { careful.order } else { quick.order }
}

// Amounts of information, and so the sizes that they add up to, are natural logarithms.
const log_work_per_cut = 3.2

// What a scene's change counts for. It happens less often if its group waits for another.
const change_weight: u32 = 5
const waiting_change_weight: u32 = 2
const test_weight: u32 = 14

// What it counts for when a group reaches up across a cut. The last stage has the largest sets.
const reach_weight = 5
const last_stage_reach_weight = 12

type Estimator {
  groups: [Tie],
  stage_count: Int,
  weights: List<u32>,  // of each group's changes
  reach_weights: List<Int>,
  totals: List<u32>,           // the weight of all changes, by target and then by stage
  testers: List<u32>,          // how many groups test each one
  users: List<List<Size>>,     // the groups that change or test each one
  affected: List<List<Size>>,  // the groups whose uses cross differently when one is moved
  log_visits: List<F64>,       // by the weight of the groups that reach up across a cut
  scales: List<F64>,           // Changes to a group that has more values matter more.
  information: List<F64>,      // in the changes of one stage, by their weight
  keys: List<u64>,             // A set of groups is known by the exclusive or of these.
}

fn Estimator.new(ties: Ties, reach_cost: F64 = 1.8) -> Estimator {
  groups = ties.groups[..]
  stage_count = 1 + (groups.flat_map(tie => tie.changes.map(change => change.stage)).max() else 0)
  weights: List<u32> =
    groups.map(tie => if tie.tests.is_empty() { change_weight } else { waiting_change_weight })
  var totals = List.filled(groups.size * stage_count, u32(0))
  var testers = List.filled(groups.size, u32(0)), rng = random.new(0)
  var users = groups.map(_ => List<Size>()), affected = groups.map(_ => List<Size>())
  for group, tie in groups {
    for change in tie.changes {
      totals[change.target * stage_count + change.stage] += weights[group] * change.scenes
    }

    for target in tie.tests { testers[target] += 1 }
    for target in tie.targets() {
      users[target].push(group)
      for moved in [group, target] { affected[moved].push_unique(target) }
    }
  }

  reach_weights: List<Int> = groups.map(tie => {
    is_last = tie.changes.all(change => change.stage == stage_count - 1)
    if is_last { last_stage_reach_weight } else { reach_weight }
  })

  Estimator {
    groups,
    stage_count,
    weights,
    totals,
    testers,
    users,
    affected,
    log_visits: List.filled_by(
      reach_weights.sum() + 1,
      weight => reach_cost * (1.0 + 0.09 * F64(weight)).ln(),
    ),
    reach_weights,
    scales: groups.map(tie => 0.46 * F64(min(tie.values, 16)).pow(0.75)),
    information: List.filled_by(
      1 + Int(max(totals.sum(), test_weight * testers.sum())),
      weight => (1.0 + 0.032 * F64(weight)).ln(),
    ),
    keys: groups.map(_ => u64(rng.below(1 << 62))),
  }
}

// The top of an order, and the cut below it.
type Cut {
  order: List<Size> = [],
  is_above: List<Bool>,
  above: List<u32>,  // the weight of the changes from above, laid out like `totals`
  testers_above: List<u32>,
  crossing: List<F64>,      // the information that crosses about each group
  is_reaching: List<Bool>,  // It uses a group above.
  score: Score = Score {},
}

data Score {
  key: u64 = 0,
  information: F64 = 0.0,  // all that crosses the cut
  reaching: Int = 0,       // the weight of the groups below that use a group above
  log_work: F64 = 0.0,     // for this cut and those above it
}

// A beam search, which extends each of the best few tops by every group that's left.
fn Estimator.search(self, beam: Int, keeps_first: Bool = false) -> Cut {
  (nothing, crossing) = (@groups.map(_ => false), @groups.map(_ => 0.0))
  var best: List<Cut> = [
    Cut {
      is_above: nothing,
      above: @totals.map(_ => 0),
      testers_above: @testers.map(_ => 0),
      crossing,
      is_reaching: nothing,
    },
  ]
  for _ in @groups {
    var choices = List<Choice>(), worst = F64.infinity()
    for top, edit cut in best {
      for group in 0..if keeps_first and cut.order.is_empty() { 1 } else { @groups.size } {
        if cut.is_above[group] { continue }
        score = @score_with(edit cut, group)
        if score.log_work < worst { choices.push(Choice { top, group, score }) }
      }

      if choices.size > 3 * beam {
        keep_best(edit choices, beam)
        if choices.size == beam { worst = choices[beam - 1].score.log_work }
      }
    }

    keep_best(edit choices, beam)
    best = choices.map(choice => @extended(best[choice.top], choice.group, choice.score))
  }

  best.remove(0)
}

data Choice { top: Size, group: Size, score: Score }

// Of the choices that come to the same cut, only the best is kept.
fn keep_best(edit choices: List<Choice>, beam: Int) {
  var seen = Set<u64>()
  choices.sort_by(choice => choice.score.log_work)
  choices.retain(choice => seen.size < beam and seen.add(choice.score.key))
}

// Scores the cut that has one more group above it. It leaves the cut as it was.
fn Estimator.score_with(self, edit cut: Cut, group: Size) -> Score {
  var score = cut.score
  score.key ^= @keys[group]
  @move(edit cut, group, to_above: true)
  for target in @affected[group] {
    score.information += @crossing(cut, target) - cut.crossing[target]
  }

  @move(edit cut, group, to_above: false)

  if cut.is_reaching[group] { score.reaching -= @reach_weights[group] }
  for other in @users[group] {
    if not (cut.is_above[other] or cut.is_reaching[other]) {
      score.reaching += @reach_weights[other]
    }
  }

  // Each scene that reaches up across a cut visits its nodes once more.
  here = log_work_per_cut + score.information + @log_visits[score.reaching]
  score.log_work = max(score.log_work, here) + (1.0 + (-(score.log_work - here).abs()).exp()).ln()
  score
}

fn Estimator.extended(self, top: Cut, group: Size, score: Score) -> Cut {
  var cut = Cut { ..top, score }
  cut.order.push(group)
  @move(edit cut, group, to_above: true)
  for target in @affected[group] { cut.crossing[target] = @crossing(cut, target) }
  for other in @users[group] { cut.is_reaching[other] = true }
  cut
}

inline fn Estimator.move(self, edit cut: Cut, group: Size, to_above: Bool) {
  cut.is_above[group] = to_above
  for change in @groups[group].changes {
    edit weight = cut.above[change.target * @stage_count + change.stage]
    moved = @weights[group] * change.scenes
    if to_above { weight += moved } else { weight -= moved }
  }

  for target in @groups[group].tests {
    if to_above { cut.testers_above[target] += 1 } else { cut.testers_above[target] -= 1 }
  }
}

// Returns the information that crosses the cut about one group.
fn Estimator.crossing(self, cut: Cut, target: Size) -> F64 {
  // Stages in a row that have changes only from above count as one. If they come first, they just
  // decide the value that the group starts from.
  var known = 0.0, needed = 0.0, run: u32 = 0, share = 0.85
  for at in target * @stage_count..(target + 1) * @stage_count {
    (above, below) = (cut.above[at], @totals[at] - cut.above[at])
    if below == 0 {
      run += above
    } else {
      known += share * @information[run] + @information[above]
      needed += 2.4 * @information[below]
      (run, share) = (0, 1.0)
    }
  }

  if cut.is_above[target] {
    return @scales[target] * smooth_min(known + 0.45 + 0.2 * @information[run], needed)
  }

  known += share * @information[run]
  @scales[target] * smooth_min(known, needed + 2.2)
    + @information[test_weight * cut.testers_above[target]]
}

fn smooth_min(a: F64, b: F64) -> F64 { a * b / (a * a + b * b).sqrt() }

// Draws random stories, for the program and the plain version in model.tests to judge.
import random { Rng }
import ./model { Change, Counter, Model, Rule, Scene, Term, Test }

const acts = 3
const flags_per_act = 3

// A few acts each have flags of their own. Many acts are more than a block has values, and they all
// share a few flags.
pub type ActCount = one | few | many

// An odd story also has sums of several terms, every comparison and `implies`. Its scenes may
// change the act under `if` or by another counter, and some lower it. A story with work has a purse
// that one scene fills or empties, and that others may then take out of its range. The act and the
// purse aren't among `most_counters`.
pub table Shape | act_count: ActCount | most_counters: Int | is_odd: Bool | has_work: Bool {
  plain         | :one                | 3                  | false        | false
  acts          | :few                | 3                  | false        | false
  odd           | :one                | 3                  | true         | false
  odd_acts      | :few                | 3                  | true         | false
  work          | :few                | 3                  | false        | true
  long          | :many               | 1                  | false        | false
}

pub fn model(seed: u32, shape: Shape) -> Model {
  var rng = random.new(seed)
  flags = match shape.act_count {
    :one => 1 + rng.below(7)
    :few => flags_per_act * acts
    :many => 1 + rng.below(3)
  }

  counters = List.filled_by(1 + rng.below(shape.most_counters), _ => {
    low = rng.below(5) - 2
    Counter { low, high: low + rng.below(6) + if rng.below(12) == 0 { 16 } else { 0 } }
  })

  start = List.filled_by(flags, _ => Int(rng.below(4) == 0))
    + counters.map(counter => counter.low + rng.below(counter.high - counter.low + 1))
  var model = Model { is_odd: shape.is_odd, flags, counters, start, scenes: [], rules: [] }
  match shape.act_count {
    :one => for _ in 0..1 + rng.below(16) { model.scenes.push(model.any_scene(edit rng)) }
    :few => {
      model.add_acts(edit rng)
      if shape.is_odd { model.disturb_acts(edit rng) }
    }
    :many => model.add_many_acts(edit rng)
  }

  if shape.has_work { model.add_work(edit rng) }
  model.add_rules(edit rng)
  model
}

// Its last counter has the widest range, but each scene plays only once, so few of its values come
// up.
pub fn purse(seed: u32, low: Int) -> Model {
  var rng = random.new(seed)
  flags = 2 + rng.below(6)
  counters: List<Counter> = [Counter { low: 0, high: 3 }, Counter { low, high: low + 10_000 }]
  start = List.filled(flags + 1, 0) + [low + 5000 * rng.below(2)]
  var model = Model { is_odd: false, flags, counters, start, scenes: [], rules: [] }
  for flag in 0..flags {
    var test: Test = :no(:flag(flag))
    if rng.chance(0.5) { test = :both(test, model.any_test(edit rng)) }
    change: Change = :add(model.any_counter(edit rng), rng.below(4) - 1)
    changes: List<(Change, Test?)> = [(:set(flag), none), (change, none)]
    model.scenes.push(Scene { test, has_ola: rng.below(3) == 0, changes })
  }

  model.rules.push(:always_true(:below(flags + 1, start[flags + 1] + 2)))
  model.add_rules(edit rng)
  model
}

// Its counters are all wide, and are added to and compared with each other. But each scene plays
// only once, so it has few states.
pub fn ledger(seed: u32) -> Model {
  var rng = random.new(seed)
  flags = 2 + rng.below(4)
  counters = List.filled_by(2 + rng.below(4), _ => {
    low = [0, 0, -5000, -1][rng.below(4)]
    Counter { low, high: low + [10_000, 10_000, 3000, 700][rng.below(4)] }
  })

  start = List.filled(flags, 0)
    + counters.map(each => min(rng.below([100, 10_000][rng.below(2)]), each.high))
  var model = Model { is_odd: true, flags, counters, start, scenes: [], rules: [] }
  for flag in 0..flags {
    var scene = model.any_scene(edit rng)
    scene.test = :both(:no(:flag(flag)), scene.test)
    scene.changes.retain(((change, _)) => change is not :clear(_))
    sum: Change =
      :by_sum(model.any_counter(edit rng), ["=", "+=", "-="][rng.below(3)], model.any_sum(edit rng))
    scene.changes.extend([(sum, none), (:set(flag), none)])
    model.scenes.push(scene)
  }

  model.add_rules(edit rng)
  model
}

// Its scenes are chores that have to be repeated, and whose order often matters.
pub fn chores(seed: u32) -> Model {
  var rng = random.new(seed)
  (flags, high) = (2, 4)
  counters = List.filled(3, Counter { low: 0, high })
  start = List.filled(flags + counters.size, 0)
  var model = Model { is_odd: false, flags, counters, start, scenes: [], rules: [] }
  for earned in flags..start.size {
    (needed, flag) = (flags + rng.below(earned - flags + 1), rng.below(flags))
    var test: Test = if needed == earned {
      :below(earned, high + rng.below(2))
    } else {
      :no(:below(needed, 1))
    }

    if rng.chance(0.2) { test = :both(test, model.any_test(edit rng)) }
    var changes: List<(Change, Test?)> = [(:add(earned, 1), none)]
    changes.push((:set(flag), :below(needed, 2)))
    if rng.chance(0.3) { changes.push((:clear(rng.below(flags)), none)) }
    if needed != earned and rng.chance(0.3) { changes.push((:add(needed, -1), none)) }
    model.scenes.push(Scene { test, has_ola: rng.chance(0.5), changes })
  }

  model.scenes.push(model.any_scene(edit rng))
  rng.shuffle(edit model.scenes)
  for _ in 0..2 {
    var far = model.any_test(edit rng)
    for counter in flags..start.size { far = :both(far, :no(:below(counter, rng.below(high)))) }
    model.rules.extend([
      :never_true(far),
      :silent(far),
      :unplayed(rng.below(model.scenes.size), far),
    ])
    target: Test = :both(model.any_test(edit rng), :below(model.any_counter(edit rng), 2))
    model.rules.push(:possible(:never_true(target), :no(far)))
  }

  for counter in flags..start.size { model.rules.push(:in_range(counter)) }
  model
}

fn Model.add_rules(edit self, edit rng: Rng) {
  for _ in 0..2 {
    narrow: Test = :both(@any_test(edit rng), :both(@any_test(edit rng), @any_test(edit rng)))
    @rules.push(:never_true(narrow))
    @rules.push(:always_true(@any_test(edit rng)))
    @rules.push(:silent(narrow))
    @rules.push(:unplayed(rng.below(@scenes.size), @any_test(edit rng)))
  }

  for counter in @flags..@start.size { @rules.push(:in_range(counter)) }
}

// Puts `stays possible` claims in place of all but the first of the writer's.
pub fn with_targets(take model: Model, seed: u32) -> Model {
  var rng = random.new(seed), rules: List<Rule> = [model.rules[0]]
  for _ in 0..2 {
    targets: List<Rule> = [
      :never_true(model.any_test(edit rng)),
      :never_true(:both(model.any_test(edit rng), model.any_test(edit rng))),
      :silent(model.any_test(edit rng)),
      :unplayed(rng.below(model.scenes.size), model.any_test(edit rng)),
    ]

    for target in targets {
      rules.push(:possible(target, if rng.chance(0.6) { model.any_test(edit rng) } else { none }))
    }
  }

  model.rules = rules + model.rules.filter(rule => rule is :in_range(_))
  model
}

// Adds a counter that only goes up, and scenes that mostly keep to their own act's flags.
fn Model.add_acts(edit self, edit rng: Rng) {
  act = @start.size
  for now in 0..acts {
    is_now: Test = :both(:below(act, now + 1), :no(:below(act, now)))
    for _ in 0..3 + rng.below(4) {
      var scene = @side_scene(edit rng, now)
      if rng.below(8) > 0 { scene.test = :both(is_now, scene.test) }
      @scenes.push(scene)
    }

    var ending = @side_scene(edit rng, now)
    ending.test = :both(is_now, ending.test)
    ending.changes.push((:add(act, 1 + Int(rng.below(6) == 0)), none))
    @scenes.push(ending)
  }

  rng.shuffle(edit @scenes)
  @counters.push(Counter { low: 0, high: if rng.below(8) == 0 { 20 } else { acts } })
  @start.push(Int(rng.below(8) == 0))
}

// The acts may be numbered with gaps, and the last one may or may not be at the end of the range.
fn Model.add_many_acts(edit self, edit rng: Rng) {
  (act, count, gap) = (@start.size, 17 + rng.below(20), [1, 1, 7][rng.below(3)])
  for now in 0..count {
    is_now: Test = :compare([:plus(act)], "==", [:number(now * gap)])
    if rng.chance(0.4) {
      scene = @any_scene(edit rng)
      @scenes.push(Scene { ..scene, test: :both(is_now, scene.test) })
    }

    step: Change = :add(act, gap * (1 + Int(rng.below(8) == 0)))
    needed: Test? = if rng.below(16) == 0 { @any_test(edit rng) } else { none }
    @scenes.push(Scene { test: is_now, has_ola: false, changes: [(step, needed)] })
  }

  @counters.push(Counter { low: 0, high: [(count - 1) * gap, count * gap, 10_000][rng.below(3)] })
  @start.push(0)
  for _ in 0..rng.below(3) {
    var scene = @any_scene(edit rng)
    scene.changes.retain(((change, _)) => change is :set(_) | :clear(_))
    @scenes.push(scene)
  }

  late: Test = :no(:below(act, gap * rng.below(count + 1)))
  @rules.push(:never_true(:both(late, @any_test(edit rng))))
}

// Its last counter, which has to be the act, may go this high.
pub fn with_room(take model: Model, high: Int) -> Model {
  model.counters[model.counters.size - 1].high = high
  model
}

// Has one scene end any act, once a flag says so. Each act's own ending only sets that flag.
pub fn with_flagged_endings(take model: Model) -> Model {
  (act, is_over) = (model.start.size - 1, 0)
  for edit scene in model.scenes {
    scene.changes.retain(((change, _)) => change != :set(is_over))
    for edit effect in scene.changes {
      if effect.0 is :add(counter, _) and counter == act { effect.0 = :set(is_over) }
    }
  }

  changes: List<(Change, Test?)> = [(:clear(is_over), none), (:add(act, 1), none)]
  model.scenes.push(Scene { test: :flag(is_over), has_ola: false, changes })
  with_room(model, 10_000)
}

// Has a few scenes change or read the act in other ways, anywhere among their effects.
fn Model.disturb_acts(edit self, edit rng: Rng) {
  act = @start.size - 1
  for _ in 0..1 + rng.below(4) {
    counter = @any_counter(edit rng)
    effect: (Change, Test?) = match rng.below(12) {
      0 | 1 => (:add(act, -1), none)
      2 => (:by_sum(act, "=", [:number(rng.below(acts + 1))]), @any_test(edit rng))
      3 => (:by_sum(act, "=", [:plus(counter)]), :compare([:plus(counter)], ">", [:plus(act)]))
      4 => (:by_sum(act, "+=", [:plus(act)]), none)
      5 => (:by_sum(counter, "=", [:plus(act)]), @any_test(edit rng))
      6 | 7 => (:clear(rng.below(@flags)), :below(act, 1 + rng.below(acts)))
      else => (:add(act, 1), @any_test(edit rng))
    }

    edit changes = @scenes[rng.below(@scenes.size)].changes
    changes.insert(rng.below(changes.size + 1), effect)
  }
}

fn Model.add_work(edit self, edit rng: Rng) {
  (purse, high, step) = (@start.size, 8 + rng.below(16), if rng.chance(0.5) { 1 } else { -1 })
  for edit scene in @scenes {
    if rng.chance(0.3) {
      scene.changes.push((:add(purse, step * (1 + rng.below(2))), none))
    }
  }

  var test: Test = if step > 0 { :below(purse, high) } else { :no(:below(purse, 1)) }
  if rng.chance(0.3) { test = :both(test, @any_test(edit rng)) }
  work = Scene { test, has_ola: false, changes: [(:add(purse, step), none)] }
  @scenes.insert(rng.below(@scenes.size + 1), work)
  @counters.push(Counter { low: 0, high })
  @start.push(if step > 0 { 0 } else { high })
}

fn Model.side_scene(self, edit rng: Rng, act: Int) -> Scene {
  if rng.below(12) == 0 { return @any_scene(edit rng) }

  (flag, counter) = (act * flags_per_act + rng.below(flags_per_act), @any_counter(edit rng))
  Counter { low, high } = @counters[counter - @flags]
  var test: Test = :no(:flag(flag)), changes: List<(Change, Test?)> = [(:set(flag), none)]
  match rng.below(6) {
    0 | 1 => test = :both(test, :flag(rng.below(flag + 1)))
    2 => test = :no(:flag(rng.below(flag + 1)))
    3 => test = :both(test, :no(:below(counter, low + rng.below(3))))
    else => {}
  }

  match rng.below(4) {
    0 | 1 => changes.push((:add(counter, 1), :below(counter, high)))
    2 => changes.push((:add(counter, -1), :no(:below(counter, low + 1))))
    else => {}
  }

  Scene { test, has_ola: rng.below(3) == 0, changes }
}

fn Model.any_counter(self, edit rng: Rng) -> Int { @flags + rng.below(@counters.size) }

fn Model.any_sum(self, edit rng: Rng) -> List<Term> {
  List.filled_by(1 + rng.below(3), _ => match rng.below(3) {
    0 => Term.number(rng.below(7) - 3)
    1 => Term.plus(@any_counter(edit rng))
    else => Term.minus(@any_counter(edit rng))
  })
}

fn Model.any_test(self, edit rng: Rng) -> Test {
  if @is_odd and rng.chance(0.3) {
    if rng.chance(0.2) { return :implies(@any_test(edit rng), @any_test(edit rng)) }
    symbol = ["==", "!=", "<", "<=", ">", ">="][rng.below(6)]
    return :compare(@any_sum(edit rng), symbol, @any_sum(edit rng))
  }

  match rng.below(12) {
    0..=3 => :flag(rng.below(@flags))
    4 | 5 => :below(@any_counter(edit rng), rng.below(7) - 1)
    6 => :same(@any_counter(edit rng), @any_counter(edit rng))
    7..=9 => :no(@any_test(edit rng))
    10 => :both(@any_test(edit rng), @any_test(edit rng))
    else => :either(@any_test(edit rng), @any_test(edit rng))
  }
}

fn Model.any_scene(self, edit rng: Rng) -> Scene {
  var changes = List<(Change, Test?)>()
  for _ in 0..rng.below(4) {
    change: Change = match rng.below(if @is_odd { 12 } else { 9 }) {
      0..=3 => :set(rng.below(@flags))
      4 => :clear(rng.below(@flags))
      5..=7 => :add(@any_counter(edit rng), rng.below(4) - 1)
      8 => :assign(@any_counter(edit rng), @any_counter(edit rng))
      else => :by_sum(@any_counter(edit rng), ["=", "+=", "-="][rng.below(3)], @any_sum(edit rng))
    }

    changes.push((change, if rng.below(4) == 0 { @any_test(edit rng) } else { none }))
  }

  Scene { test: @any_test(edit rng), has_ola: rng.below(3) == 0, changes }
}

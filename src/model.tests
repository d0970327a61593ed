// A slow, plain version of the whole checker, written from README.md. It makes up a story, writes
// it as text, and tries every playthrough one state at a time. It uses none of the program's code.
import random { Rng }

const acts = 3
const flags_per_act = 3

data Counter { low: Int, high: Int }

// An odd story also has sums of several terms, every comparison and `implies`. Its scenes may
// change the act under `if` or by another counter, and some lower it. A story with work has a purse
// that one scene fills or empties, and that others may then take out of its range. A long one has
// more acts than a block has values, and they all share a few flags.
pub table Shape | has_acts: Bool | is_odd: Bool | has_work: Bool {
  plain         | false          | false        | false
  acts          | true           | false        | false
  odd           | false          | true         | false
  odd_acts      | true           | true         | false
  work          | true           | false        | true
  long          | false          | false        | false
}

type Term = number(Int) | plus(Int) | minus(Int)

// A state has the flags f0, f1 and so on, and then the counters c0, c1 and so on.
type Test =
  | flag(Int)
  | below(Int, Int)
  | same(Int, Int)
  | no(Test)
  | both(Test, Test)
  | either(Test, Test)
  | implies(Test, Test)
  | compare(List<Term>, Text, List<Term>)

type Change =
  | set(Int)
  | clear(Int)
  | add(Int, Int)
  | assign(Int, Int)
  | by_sum(Int, Text, List<Term>)

data Scene { test: Test, has_ola: Bool, changes: List<(Change, Test?)> }

type Rule =
  | never_true(Test)
  | always_true(Test)
  | silent(Test)
  | unplayed(Int, Test)
  | in_range(Int)
  | possible(Rule, Test?)  // What the rule forbids is the target, and the test is the excuse.

type Ending = next(List<Int>) | overflow(Int)

pub type Model {
  is_odd: Bool,
  flags: Int,
  counters: List<Counter>,
  start: List<Int>,
  scenes: List<Scene>,
  rules: List<Rule>,
}

// The shortest sequence that breaks each claim, and the first of those in the order of the scenes.
pub data Answer {
  states: Int,
  sequences: List<List<Int>?>,
  can_play: List<Bool>,
  reached: List<List<Int>>,
  dead_ends: List<Set<List<Int>>>,
}

pub fn Model.new(seed: u32, shape: Shape) -> Model {
  var rng = random.new(seed)
  most = if shape is :long { 3 } else { 7 }
  flags = if shape.has_acts { flags_per_act * acts } else { 1 + rng.below(most) }
  counters = List.filled_by(1 + rng.below(most / 2), _ => {
    low = rng.below(5) - 2
    Counter { low, high: low + rng.below(6) + if rng.below(12) == 0 { 16 } else { 0 } }
  })

  start = List.filled_by(flags, _ => Int(rng.below(4) == 0))
    + counters.map(counter => counter.low + rng.below(counter.high - counter.low + 1))
  var model = Model { is_odd: shape.is_odd, flags, counters, start, scenes: [], rules: [] }
  if shape.has_acts {
    model.add_acts(edit rng)
    if shape.is_odd { model.disturb_acts(edit rng) }
  } else if shape is :long {
    model.add_many_acts(edit rng)
  } else {
    for _ in 0..1 + rng.below(16) { model.scenes.push(model.any_scene(edit rng)) }
  }

  if shape.has_work { model.add_work(edit rng) }
  model.add_rules(edit rng)
  model
}

// Its last counter has the widest range, but each scene plays only once, so few of its values come
// up.
pub fn Model.with_purse(seed: u32, low: Int) -> Model {
  var rng = random.new(seed)
  flags = 2 + rng.below(6)
  counters: List<Counter> = [Counter { low: 0, high: 3 }, Counter { low, high: low + 10_000 }]
  start = List.filled(flags + 1, 0) + [low + 5000 * rng.below(2)]
  var model = Model { is_odd: false, flags, counters, start, scenes: [], rules: [] }
  for flag in 0..flags {
    var test: Test = :no(:flag(flag))
    if rng.chance(0.5) { test = :both(test, model.any_test(edit rng)) }
    change: Change = :add(model.any_counter(edit rng), rng.below(4) - 1)
    changes: List<(Change, Test?)> = [(:set(flag), none), (change, none)]
    model.scenes.push(Scene { test, has_ola: rng.below(3) == 0, changes })
  }

  model.rules.push(:always_true(:below(flags + 1, start[flags + 1] + 2)))
  model.add_rules(edit rng)
  model
}

// Its counters are all wide, and are added to and compared with each other. But each scene plays
// only once, so it has few states.
pub fn Model.with_ledger(seed: u32) -> Model {
  var rng = random.new(seed)
  flags = 2 + rng.below(4)
  counters = List.filled_by(2 + rng.below(4), _ => {
    low = [0, 0, -5000, -1][rng.below(4)]
    Counter { low, high: low + [10_000, 10_000, 3000, 700][rng.below(4)] }
  })

  start = List.filled(flags, 0)
    + counters.map(each => min(rng.below([100, 10_000][rng.below(2)]), each.high))
  var model = Model { is_odd: true, flags, counters, start, scenes: [], rules: [] }
  for flag in 0..flags {
    var scene = model.any_scene(edit rng)
    scene.test = :both(:no(:flag(flag)), scene.test)
    scene.changes.retain(((change, _)) => change is not :clear(_))
    sum: Change =
      :by_sum(model.any_counter(edit rng), ["=", "+=", "-="][rng.below(3)], model.any_sum(edit rng))
    scene.changes.extend([(sum, none), (:set(flag), none)])
    model.scenes.push(scene)
  }

  model.add_rules(edit rng)
  model
}

// Its scenes are chores that have to be repeated, and whose order often matters.
pub fn Model.with_chores(seed: u32) -> Model {
  var rng = random.new(seed)
  (flags, high) = (2, 4)
  counters = List.filled(3, Counter { low: 0, high })
  start = List.filled(flags + counters.size, 0)
  var model = Model { is_odd: false, flags, counters, start, scenes: [], rules: [] }
  for earned in flags..start.size {
    (needed, flag) = (flags + rng.below(earned - flags + 1), rng.below(flags))
    var test: Test = if needed == earned {
      :below(earned, high + rng.below(2))
    } else {
      :no(:below(needed, 1))
    }

    if rng.chance(0.2) { test = :both(test, model.any_test(edit rng)) }
    var changes: List<(Change, Test?)> = [(:add(earned, 1), none)]
    changes.push((:set(flag), :below(needed, 2)))
    if rng.chance(0.3) { changes.push((:clear(rng.below(flags)), none)) }
    if needed != earned and rng.chance(0.3) { changes.push((:add(needed, -1), none)) }
    model.scenes.push(Scene { test, has_ola: rng.chance(0.5), changes })
  }

  model.scenes.push(model.any_scene(edit rng))
  rng.shuffle(edit model.scenes)
  for _ in 0..2 {
    var far = model.any_test(edit rng)
    for counter in flags..start.size { far = :both(far, :no(:below(counter, rng.below(high)))) }
    model.rules.extend([
      :never_true(far),
      :silent(far),
      :unplayed(rng.below(model.scenes.size), far),
    ])
    target: Test = :both(model.any_test(edit rng), :below(model.any_counter(edit rng), 2))
    model.rules.push(:possible(:never_true(target), :no(far)))
  }

  for counter in flags..start.size { model.rules.push(:in_range(counter)) }
  model
}

fn Model.add_rules(edit self, edit rng: Rng) {
  for _ in 0..2 {
    narrow: Test = :both(@any_test(edit rng), :both(@any_test(edit rng), @any_test(edit rng)))
    @rules.push(:never_true(narrow))
    @rules.push(:always_true(@any_test(edit rng)))
    @rules.push(:silent(narrow))
    @rules.push(:unplayed(rng.below(@scenes.size), @any_test(edit rng)))
  }

  for counter in @flags..@start.size { @rules.push(:in_range(counter)) }
}

// Puts `stays possible` claims in place of all but the first of the writer's.
pub fn Model.with_targets(take self, seed: u32) -> Model {
  var rng = random.new(seed), rules: List<Rule> = [@rules[0]]
  for _ in 0..2 {
    targets: List<Rule> = [
      :never_true(@any_test(edit rng)),
      :never_true(:both(@any_test(edit rng), @any_test(edit rng))),
      :silent(@any_test(edit rng)),
      :unplayed(rng.below(@scenes.size), @any_test(edit rng)),
    ]

    for target in targets {
      rules.push(:possible(target, if rng.chance(0.6) { @any_test(edit rng) } else { none }))
    }
  }

  @rules = rules + @rules.filter(rule => rule is :in_range(_))
  self
}

// Adds a counter that only goes up, and scenes that mostly keep to their own act's flags.
fn Model.add_acts(edit self, edit rng: Rng) {
  act = @start.size
  for now in 0..acts {
    is_now: Test = :both(:below(act, now + 1), :no(:below(act, now)))
    for _ in 0..3 + rng.below(4) {
      var scene = @side_scene(edit rng, now)
      if rng.below(8) > 0 { scene.test = :both(is_now, scene.test) }
      @scenes.push(scene)
    }

    var ending = @side_scene(edit rng, now)
    ending.test = :both(is_now, ending.test)
    ending.changes.push((:add(act, 1 + Int(rng.below(6) == 0)), none))
    @scenes.push(ending)
  }

  rng.shuffle(edit @scenes)
  @counters.push(Counter { low: 0, high: if rng.below(8) == 0 { 20 } else { acts } })
  @start.push(Int(rng.below(8) == 0))
}

// The acts may be numbered with gaps, and the last one may or may not be at the end of the range.
fn Model.add_many_acts(edit self, edit rng: Rng) {
  (act, count, gap) = (@start.size, 17 + rng.below(20), [1, 1, 7][rng.below(3)])
  for now in 0..count {
    is_now: Test = :compare([:plus(act)], "==", [:number(now * gap)])
    if rng.chance(0.4) {
      scene = @any_scene(edit rng)
      @scenes.push(Scene { ..scene, test: :both(is_now, scene.test) })
    }

    step: Change = :add(act, gap * (1 + Int(rng.below(8) == 0)))
    needed: Test? = if rng.below(16) == 0 { @any_test(edit rng) } else { none }
    @scenes.push(Scene { test: is_now, has_ola: false, changes: [(step, needed)] })
  }

  @counters.push(Counter { low: 0, high: [(count - 1) * gap, count * gap, 10_000][rng.below(3)] })
  @start.push(0)
  for _ in 0..rng.below(3) {
    var scene = @any_scene(edit rng)
    scene.changes.retain(((change, _)) => change is :set(_) | :clear(_))
    @scenes.push(scene)
  }

  late: Test = :no(:below(act, gap * rng.below(count + 1)))
  @rules.push(:never_true(:both(late, @any_test(edit rng))))
}

// Its last counter, which has to be the act, may go this high.
pub fn Model.with_room(take self, high: Int) -> Model {
  @counters[@counters.size - 1].high = high
  self
}

// Has one scene end any act, once a flag says so. Each act's own ending only sets that flag.
pub fn Model.with_flagged_endings(take self) -> Model {
  (act, is_over) = (@start.size - 1, 0)
  for edit scene in @scenes {
    scene.changes.retain(((change, _)) => change != :set(is_over))
    for edit effect in scene.changes {
      if effect.0 is :add(counter, _) and counter == act { effect.0 = :set(is_over) }
    }
  }

  changes: List<(Change, Test?)> = [(:clear(is_over), none), (:add(act, 1), none)]
  @scenes.push(Scene { test: :flag(is_over), has_ola: false, changes })
  @with_room(10_000)
}

// Has a few scenes change or read the act in other ways, anywhere among their effects.
fn Model.disturb_acts(edit self, edit rng: Rng) {
  act = @start.size - 1
  for _ in 0..1 + rng.below(4) {
    counter = @any_counter(edit rng)
    effect: (Change, Test?) = match rng.below(12) {
      0 | 1 => (:add(act, -1), none)
      2 => (:by_sum(act, "=", [:number(rng.below(acts + 1))]), @any_test(edit rng))
      3 => (:by_sum(act, "=", [:plus(counter)]), :compare([:plus(counter)], ">", [:plus(act)]))
      4 => (:by_sum(act, "+=", [:plus(act)]), none)
      5 => (:by_sum(counter, "=", [:plus(act)]), @any_test(edit rng))
      6 | 7 => (:clear(rng.below(@flags)), :below(act, 1 + rng.below(acts)))
      else => (:add(act, 1), @any_test(edit rng))
    }

    edit changes = @scenes[rng.below(@scenes.size)].changes
    changes.insert(rng.below(changes.size + 1), effect)
  }
}

fn Model.add_work(edit self, edit rng: Rng) {
  (purse, high, step) = (@start.size, 8 + rng.below(16), if rng.chance(0.5) { 1 } else { -1 })
  for edit scene in @scenes {
    if rng.chance(0.3) {
      scene.changes.push((:add(purse, step * (1 + rng.below(2))), none))
    }
  }

  var test: Test = if step > 0 { :below(purse, high) } else { :no(:below(purse, 1)) }
  if rng.chance(0.3) { test = :both(test, @any_test(edit rng)) }
  work = Scene { test, has_ola: false, changes: [(:add(purse, step), none)] }
  @scenes.insert(rng.below(@scenes.size + 1), work)
  @counters.push(Counter { low: 0, high })
  @start.push(if step > 0 { 0 } else { high })
}

fn Model.side_scene(self, edit rng: Rng, act: Int) -> Scene {
  if rng.below(12) == 0 { return @any_scene(edit rng) }

  (flag, counter) = (act * flags_per_act + rng.below(flags_per_act), @any_counter(edit rng))
  Counter { low, high } = @counters[counter - @flags]
  var test: Test = :no(:flag(flag)), changes: List<(Change, Test?)> = [(:set(flag), none)]
  match rng.below(6) {
    0 | 1 => test = :both(test, :flag(rng.below(flag + 1)))
    2 => test = :no(:flag(rng.below(flag + 1)))
    3 => test = :both(test, :no(:below(counter, low + rng.below(3))))
    else => {}
  }

  match rng.below(4) {
    0 | 1 => changes.push((:add(counter, 1), :below(counter, high)))
    2 => changes.push((:add(counter, -1), :no(:below(counter, low + 1))))
    else => {}
  }

  Scene { test, has_ola: rng.below(3) == 0, changes }
}

fn Model.any_counter(self, edit rng: Rng) -> Int { @flags + rng.below(@counters.size) }

fn Model.any_sum(self, edit rng: Rng) -> List<Term> {
  List.filled_by(1 + rng.below(3), _ => match rng.below(3) {
    0 => Term.number(rng.below(7) - 3)
    1 => Term.plus(@any_counter(edit rng))
    else => Term.minus(@any_counter(edit rng))
  })
}

fn Model.any_test(self, edit rng: Rng) -> Test {
  if @is_odd and rng.chance(0.3) {
    if rng.chance(0.2) { return :implies(@any_test(edit rng), @any_test(edit rng)) }
    symbol = ["==", "!=", "<", "<=", ">", ">="][rng.below(6)]
    return :compare(@any_sum(edit rng), symbol, @any_sum(edit rng))
  }

  match rng.below(12) {
    0..=3 => :flag(rng.below(@flags))
    4 | 5 => :below(@any_counter(edit rng), rng.below(7) - 1)
    6 => :same(@any_counter(edit rng), @any_counter(edit rng))
    7..=9 => :no(@any_test(edit rng))
    10 => :both(@any_test(edit rng), @any_test(edit rng))
    else => :either(@any_test(edit rng), @any_test(edit rng))
  }
}

fn Model.any_scene(self, edit rng: Rng) -> Scene {
  var changes = List<(Change, Test?)>()
  for _ in 0..rng.below(4) {
    change: Change = match rng.below(if @is_odd { 12 } else { 9 }) {
      0..=3 => :set(rng.below(@flags))
      4 => :clear(rng.below(@flags))
      5..=7 => :add(@any_counter(edit rng), rng.below(4) - 1)
      8 => :assign(@any_counter(edit rng), @any_counter(edit rng))
      else => :by_sum(@any_counter(edit rng), ["=", "+=", "-="][rng.below(3)], @any_sum(edit rng))
    }

    changes.push((change, if rng.below(4) == 0 { @any_test(edit rng) } else { none }))
  }

  Scene { test: @any_test(edit rng), has_ola: rng.below(3) == 0, changes }
}

fn Model.name(self, at: Int) -> Text {
  if at < @flags { "f{at}" } else { "c{at - @flags}" }
}

pub fn Model.place_of(self, name: Str) -> Int {
  List.filled_by(@start.size, at => @name(at)).find(name) else panic("it's one of the model's")
}

fn Model.show_sum(self, terms: [Term]) -> Text {
  words = terms.map(term => match term {
    :number(number) => if number < 0 { "- {-number}" } else { "+ {number}" }
    :plus(at) => "+ {@name(at)}"
    :minus(at) => "- {@name(at)}"
  })

  words.join(" ").trim_prefix("+ ")
}

fn Model.show(self, test: Test) -> Text {
  match test {
    :flag(at) => @name(at)
    :below(at, limit) => "{@name(at)} < {limit}"
    :same(a, b) => "{@name(a)} == {@name(b)}"
    :no(inner) => "not {@show(inner)}"
    :both(a, b) => "({@show(a)} and {@show(b)})"
    :either(a, b) => "({@show(a)} or {@show(b)})"
    :implies(a, b) => "({@show(a)} implies {@show(b)})"
    :compare(left, symbol, right) => "{@show_sum(left)} {symbol} {@show_sum(right)}"
  }
}

fn Model.show_target(self, rule: Rule) -> Text {
  match rule {
    :never_true(test) => @show(test)
    :silent(test) => "ola speaks when {@show(test)}"
    :unplayed(scene, test) => "s{scene} plays when {@show(test)}"
    else => panic("it can't follow `never`")
  }
}

// The seed decides the order in which the flags are declared, and nothing else.
pub fn Model.text(self, shuffle_seed: u32 = 0) -> Text {
  var lines = List.filled_by(@flags, at => "flag f{at} = {@start[at] == 1}")
  var rng = random.new(shuffle_seed)
  rng.shuffle(edit lines)
  for at, counter in @counters {
    lines.push("counter c{at} {counter.low}..{counter.high} = {@start[@flags + at]}")
  }

  lines.push("character ola")
  for at, scene in @scenes {
    lines.push("scene s{at}\n  when {@show(scene.test)}")
    if scene.has_ola { lines.push("  speaks ola") }
    for (change, test) in scene.changes {
      effect = match change {
        :set(flag) => "set {@name(flag)}"
        :clear(flag) => "clear {@name(flag)}"
        :add(counter, amount) => "{@name(counter)} += {amount}"
        :assign(to, from) => "{@name(to)} = {@name(from)}"
        :by_sum(counter, symbol, terms) => "{@name(counter)} {symbol} {@show_sum(terms)}"
      }

      lines.push(if test is some(needed) { "  {effect} if {@show(needed)}" } else { "  {effect}" })
    }
  }

  for at, rule in @rules {
    words = match rule {
      :never_true(_) | :silent(_) | :unplayed(_, _) => "never {@show_target(rule)}"
      :always_true(test) => "always {@show(test)}"
      :possible(target, none) => "stays possible {@show_target(target)}"
      :possible(target, some(test)) => "stays possible {@show_target(target)} unless {@show(test)}"
      :in_range(_) => continue
    }

    lines.push("claim \"rule {at}\": {words}")
  }

  lines.join("\n")
}

fn add_up(terms: [Term], state: [Int]) -> Int {
  terms.sum(term => match term {
    :number(number) => number
    :plus(at) => state[at]
    :minus(at) => -state[at]
  })
}

fn passes(test: Test, state: [Int]) -> Bool {
  match test {
    :flag(at) => state[at] == 1
    :below(at, limit) => state[at] < limit
    :same(a, b) => state[a] == state[b]
    :no(inner) => not passes(inner, state)
    :both(a, b) => passes(a, state) and passes(b, state)
    :either(a, b) => passes(a, state) or passes(b, state)
    :implies(a, b) => not passes(a, state) or passes(b, state)
    :compare(left, symbol, right) => {
      (a, b) = (add_up(left, state), add_up(right, state))
      match symbol {
        "==" => a == b
        "!=" => a != b
        "<" => a < b
        "<=" => a <= b
        ">" => a > b
        else => a >= b
      }
    }
  }
}

fn Model.ending(self, scene: Scene, before: [Int]) -> Ending {
  var state = copy before
  for (change, test) in scene.changes {
    if test is some(needed) and not passes(needed, state) { continue }
    match change {
      :set(flag) => state[flag] = 1
      :clear(flag) => state[flag] = 0
      :add(counter, amount) => state[counter] += amount
      :assign(to, from) => state[to] = state[from]
      :by_sum(counter, "+=", terms) => state[counter] += add_up(terms, state)
      :by_sum(counter, "-=", terms) => state[counter] -= add_up(terms, state)
      :by_sum(counter, _, terms) => state[counter] = add_up(terms, state)
    }

    for at, counter in @counters {
      if not counter.low <= state[@flags + at] <= counter.high { return :overflow(@flags + at) }
    }
  }

  :next(state)
}

fn Model.meets(self, target: Rule, state: [Int]) -> Bool {
  match target {
    :never_true(test) => passes(test, state)
    :silent(test) =>
      passes(test, state) and @scenes.any(scene => scene.has_ola and passes(scene.test, state))
    :unplayed(scene, test) => passes(test, state) and passes(@scenes[scene].test, state)
    else => panic("it can't follow `never`")
  }
}

// A reachable state's first sequence, and the states that one scene leads to it from.
data Visit { path: List<Int>, sources: List<List<Int>> = [] }

// The visits are in the order of their sequences, and so is the result.
fn Model.dead_ends(
  self,
  visits: Map<List<Int>, Visit>,
  target: Rule,
  excuse: Test?,
) -> List<List<Int>> {
  var pending = visits.keys().filter(state => @meets(target, state)), hopeful = Set<List<Int>>()
  while pending.pop() is some(state) {
    if hopeful.add(state) { pending.extend(visits[state].sources) }
  }

  visits.keys()
    .filter(state => not hopeful.has(state) and not (excuse is some(test) and passes(test, state)))
}

// Breadth-first search visits sequences from the shortest, and in the order of their scenes.
pub fn Model.answer(self) -> Answer {
  var sequences: List<List<Int>?> = @rules.map(_ => none), can_play = @scenes.map(_ => false)
  var seen = Map.of_pairs([(@start, Visit { path: [] })]), queue = Deque<(List<Int>, List<Int>)>()
  queue.push_back((@start, []))
  while queue.pop_front() is some((state, path)) {
    for at, rule in @rules {
      is_broken = (rule is :never_true(test) and passes(test, state))
        or (rule is :always_true(wanted) and not passes(wanted, state))
      if is_broken and sequences[at] is none { sequences[at] = path }
    }

    for id, scene in @scenes {
      if not passes(scene.test, state) { continue }
      can_play[id] = true
      ending = @ending(scene, state)
      for at, rule in @rules {
        is_broken = match rule {
          :silent(test) => scene.has_ola and passes(test, state)
          :unplayed(banned, test) => banned == id and passes(test, state)
          :in_range(counter) => ending == :overflow(counter)
          :never_true(_) | :always_true(_) | :possible(_, _) => false
        }

        if is_broken and sequences[at] is none { sequences[at] = path + [id] }
      }

      :next(after) = ending else continue
      if not seen.has(after) {
        seen[after] = Visit { path: path + [id] }
        queue.push_back((after, path + [id]))
      }

      seen[after].sources.push(state)
    }
  }

  var dead_ends = @rules.map(_ => Set<List<Int>>())
  for at, rule in @rules {
    :possible(target, excuse) = rule else continue
    found = @dead_ends(seen, target, excuse)
    dead_ends[at].extend(found)
    if found.first() is some(state) { sequences[at] = seen[state].path }
  }

  Answer { states: seen.size, sequences, can_play, reached: seen.keys(), dead_ends }
}

// Where a new game is after these scenes, if each can be played in its turn.
pub fn Model.state_after(self, path: [Int]) -> List<Int>? {
  var state = @start
  for id in path {
    if not passes(@scenes[id].test, state) { return none }
    :next(after) = @ending(@scenes[id], state) else return none
    state = after
  }

  state
}

// Whether a sequence of one or more scenes can be played, and breaks the rule at this place.
pub fn Model.is_broken_by(self, answer: Answer, at: Int, path: [Int]) -> Bool {
  (id, after) = (path[path.size - 1], @state_after(path))
  before = @state_after(path[..path.size - 1]) else return false
  passes(@scenes[id].test, before) and match @rules[at] {
    :never_true(test) => after is some(state) and passes(test, state)
    :always_true(test) => after is some(state) and not passes(test, state)
    :possible(_, _) => after is some(state) and answer.dead_ends[at].has(state)
    :silent(test) => @scenes[id].has_ola and passes(test, before)
    :unplayed(banned, test) => banned == id and passes(test, before)
    :in_range(counter) => @ending(@scenes[id], before) == :overflow(counter)
  }
}

// The plays of a rule's sequence, in the order in which --fold shows them.
pub fn Model.folded(self, answer: Answer, at: Int) -> List<Int>? {
  var path = try answer.sequences[at]
  last = path.pop() else return path
  firsts = Set.of(path).keys()
  together = firsts.flat_map(id => path.filter(each => each == id)) + [last]
  if @is_broken_by(answer, at, together) { return together }

  for id in firsts {
    first = path.find(id) else panic("it's one of the path's")
    moved =
      path[..first] + path.filter(each => each == id) + path[first..].filter(each => each != id)
    if @is_broken_by(answer, at, moved + [last]) { path = moved }
  }

  path + [last]
}

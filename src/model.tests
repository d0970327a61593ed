// A slow, plain version of the whole checker, written from README.md. It writes a story as text,
// and tries every playthrough one state at a time. It uses none of the program's code.
import random

pub data Counter { low: Int, high: Int }

pub type Term = number(Int) | plus(Int) | minus(Int)

// A state has the flags f0, f1 and so on, and then the counters c0, c1 and so on.
pub type Test =
  | flag(Int)
  | below(Int, Int)
  | same(Int, Int)
  | no(Test)
  | both(Test, Test)
  | either(Test, Test)
  | implies(Test, Test)
  | compare(List<Term>, Text, List<Term>)

pub type Change =
  | set(Int)
  | clear(Int)
  | add(Int, Int)
  | assign(Int, Int)
  | by_sum(Int, Text, List<Term>)

pub data Scene { test: Test, has_ola: Bool, changes: List<(Change, Test?)> }

pub type Rule =
  | never_true(Test)
  | always_true(Test)
  | silent(Test)
  | unplayed(Int, Test)
  | in_range(Int)
  | possible(Rule, Test?)  // What the rule forbids is the target, and the test is the excuse.

type Ending = next(List<Int>) | overflow(Int)

pub data Model {
  is_odd: Bool,  // This only says how more of it is drawn.
  flags: Int,
  counters: List<Counter>,
  start: List<Int>,
  scenes: List<Scene>,
  rules: List<Rule>,
}

// The shortest sequence that breaks each claim, and the first of those in the order of the scenes.
pub data Answer {
  states: Int,
  sequences: List<List<Int>?>,
  can_play: List<Bool>,
  reached: List<List<Int>>,
  dead_ends: List<Set<List<Int>>>,
}

fn Model.name(self, at: Int) -> Text {
  if at < @flags { "f{at}" } else { "c{at - @flags}" }
}

pub fn Model.place_of(self, name: Str) -> Int {
  List.filled_by(@start.size, at => @name(at)).find(name) else panic("it's one of the model's")
}

fn Model.show_sum(self, terms: [Term]) -> Text {
  words = terms.map(term => match term {
    :number(number) => if number < 0 { "- {-number}" } else { "+ {number}" }
    :plus(at) => "+ {@name(at)}"
    :minus(at) => "- {@name(at)}"
  })

  words.join(" ").trim_prefix("+ ")
}

fn Model.show(self, test: Test) -> Text {
  match test {
    :flag(at) => @name(at)
    :below(at, limit) => "{@name(at)} < {limit}"
    :same(a, b) => "{@name(a)} == {@name(b)}"
    :no(inner) => "not {@show(inner)}"
    :both(a, b) => "({@show(a)} and {@show(b)})"
    :either(a, b) => "({@show(a)} or {@show(b)})"
    :implies(a, b) => "({@show(a)} implies {@show(b)})"
    :compare(left, symbol, right) => "{@show_sum(left)} {symbol} {@show_sum(right)}"
  }
}

fn Model.show_target(self, rule: Rule) -> Text {
  match rule {
    :never_true(test) => @show(test)
    :silent(test) => "ola speaks when {@show(test)}"
    :unplayed(scene, test) => "s{scene} plays when {@show(test)}"
    else => panic("it can't follow `never`")
  }
}

// The seed decides the order in which the flags are declared, and nothing else.
pub fn Model.text(self, shuffle_seed: u32 = 0) -> Text {
  var lines = List.filled_by(@flags, at => "flag f{at} = {@start[at] == 1}")
  var rng = random.new(shuffle_seed)
  rng.shuffle(edit lines)
  for at, counter in @counters {
    lines.push("counter c{at} {counter.low}..{counter.high} = {@start[@flags + at]}")
  }

  lines.push("character ola")
  for at, scene in @scenes {
    lines.push("scene s{at}\n  when {@show(scene.test)}")
    if scene.has_ola { lines.push("  speaks ola") }
    for (change, test) in scene.changes {
      effect = match change {
        :set(flag) => "set {@name(flag)}"
        :clear(flag) => "clear {@name(flag)}"
        :add(counter, amount) => "{@name(counter)} += {amount}"
        :assign(to, from) => "{@name(to)} = {@name(from)}"
        :by_sum(counter, symbol, terms) => "{@name(counter)} {symbol} {@show_sum(terms)}"
      }

      lines.push(if test is some(needed) { "  {effect} if {@show(needed)}" } else { "  {effect}" })
    }
  }

  for at, rule in @rules {
    words = match rule {
      :never_true(_) | :silent(_) | :unplayed(_, _) => "never {@show_target(rule)}"
      :always_true(test) => "always {@show(test)}"
      :possible(target, none) => "stays possible {@show_target(target)}"
      :possible(target, some(test)) => "stays possible {@show_target(target)} unless {@show(test)}"
      :in_range(_) => continue
    }

    lines.push("claim \"rule {at}\": {words}")
  }

  lines.join("\n")
}

fn add_up(terms: [Term], state: [Int]) -> Int {
  terms.sum(term => match term {
    :number(number) => number
    :plus(at) => state[at]
    :minus(at) => -state[at]
  })
}

fn passes(test: Test, state: [Int]) -> Bool {
  match test {
    :flag(at) => state[at] == 1
    :below(at, limit) => state[at] < limit
    :same(a, b) => state[a] == state[b]
    :no(inner) => not passes(inner, state)
    :both(a, b) => passes(a, state) and passes(b, state)
    :either(a, b) => passes(a, state) or passes(b, state)
    :implies(a, b) => not passes(a, state) or passes(b, state)
    :compare(left, symbol, right) => {
      (a, b) = (add_up(left, state), add_up(right, state))
      match symbol {
        "==" => a == b
        "!=" => a != b
        "<" => a < b
        "<=" => a <= b
        ">" => a > b
        else => a >= b
      }
    }
  }
}

fn Model.ending(self, scene: Scene, before: [Int]) -> Ending {
  var state = copy before
  for (change, test) in scene.changes {
    if test is some(needed) and not passes(needed, state) { continue }
    match change {
      :set(flag) => state[flag] = 1
      :clear(flag) => state[flag] = 0
      :add(counter, amount) => state[counter] += amount
      :assign(to, from) => state[to] = state[from]
      :by_sum(counter, "+=", terms) => state[counter] += add_up(terms, state)
      :by_sum(counter, "-=", terms) => state[counter] -= add_up(terms, state)
      :by_sum(counter, _, terms) => state[counter] = add_up(terms, state)
    }

    for at, counter in @counters {
      if not counter.low <= state[@flags + at] <= counter.high { return :overflow(@flags + at) }
    }
  }

  :next(state)
}

fn Model.meets(self, target: Rule, state: [Int]) -> Bool {
  match target {
    :never_true(test) => passes(test, state)
    :silent(test) =>
      passes(test, state) and @scenes.any(scene => scene.has_ola and passes(scene.test, state))
    :unplayed(scene, test) => passes(test, state) and passes(@scenes[scene].test, state)
    else => panic("it can't follow `never`")
  }
}

// A reachable state's first sequence, and the states that one scene leads to it from.
data Visit { path: List<Int>, sources: List<List<Int>> = [] }

// The visits are in the order of their sequences, and so is the result.
fn Model.dead_ends(
  self,
  visits: Map<List<Int>, Visit>,
  target: Rule,
  excuse: Test?,
) -> List<List<Int>> {
  var pending = visits.keys().filter(state => @meets(target, state)), hopeful = Set<List<Int>>()
  while pending.pop() is some(state) {
    if hopeful.add(state) { pending.extend(visits[state].sources) }
  }

  visits.keys()
    .filter(state => not hopeful.has(state) and not (excuse is some(test) and passes(test, state)))
}

// Breadth-first search visits sequences from the shortest, and in the order of their scenes.
pub fn Model.answer(self) -> Answer {
  var sequences: List<List<Int>?> = @rules.map(_ => none), can_play = @scenes.map(_ => false)
  var seen = Map.of_pairs([(@start, Visit { path: [] })]), queue = Deque<(List<Int>, List<Int>)>()
  queue.push_back((@start, []))
  while queue.pop_front() is some((state, path)) {
    for at, rule in @rules {
      is_broken = (rule is :never_true(test) and passes(test, state))
        or (rule is :always_true(wanted) and not passes(wanted, state))
      if is_broken and sequences[at] is none { sequences[at] = path }
    }

    for id, scene in @scenes {
      if not passes(scene.test, state) { continue }
      can_play[id] = true
      ending = @ending(scene, state)
      for at, rule in @rules {
        is_broken = match rule {
          :silent(test) => scene.has_ola and passes(test, state)
          :unplayed(banned, test) => banned == id and passes(test, state)
          :in_range(counter) => ending == :overflow(counter)
          :never_true(_) | :always_true(_) | :possible(_, _) => false
        }

        if is_broken and sequences[at] is none { sequences[at] = path + [id] }
      }

      :next(after) = ending else continue
      if not seen.has(after) {
        seen[after] = Visit { path: path + [id] }
        queue.push_back((after, path + [id]))
      }

      seen[after].sources.push(state)
    }
  }

  var dead_ends = @rules.map(_ => Set<List<Int>>())
  for at, rule in @rules {
    :possible(target, excuse) = rule else continue
    found = @dead_ends(seen, target, excuse)
    dead_ends[at].extend(found)
    if found.first() is some(state) { sequences[at] = seen[state].path }
  }

  Answer { states: seen.size, sequences, can_play, reached: seen.keys(), dead_ends }
}

// Where a new game is after these scenes, if each can be played in its turn.
pub fn Model.state_after(self, path: [Int]) -> List<Int>? {
  var state = @start
  for id in path {
    if not passes(@scenes[id].test, state) { return none }
    :next(after) = @ending(@scenes[id], state) else return none
    state = after
  }

  state
}

// Whether a sequence of one or more scenes can be played, and breaks the rule at this place.
pub fn Model.is_broken_by(self, answer: Answer, at: Int, path: [Int]) -> Bool {
  (id, after) = (path[path.size - 1], @state_after(path))
  before = @state_after(path[..path.size - 1]) else return false
  passes(@scenes[id].test, before) and match @rules[at] {
    :never_true(test) => after is some(state) and passes(test, state)
    :always_true(test) => after is some(state) and not passes(test, state)
    :possible(_, _) => after is some(state) and answer.dead_ends[at].has(state)
    :silent(test) => @scenes[id].has_ola and passes(test, before)
    :unplayed(banned, test) => banned == id and passes(test, before)
    :in_range(counter) => @ending(@scenes[id], before) == :overflow(counter)
  }
}

// The plays of a rule's sequence, in the order in which --fold shows them.
pub fn Model.folded(self, answer: Answer, at: Int) -> List<Int>? {
  var path = try answer.sequences[at]
  last = path.pop() else return path
  firsts = Set.of(path).keys()
  together = firsts.flat_map(id => path.filter(each => each == id)) + [last]
  if @is_broken_by(answer, at, together) { return together }

  for id in firsts {
    first = path.find(id) else panic("it's one of the path's")
    moved =
      path[..first] + path.filter(each => each == id) + path[first..].filter(each => each != id)
    if @is_broken_by(answer, at, moved + [last]) { path = moved }
  }

  path + [last]
}

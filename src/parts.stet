// Splits a scene into what it does to each group of variables. Most tests and effects stay within
// one group, and a small table for each group then says all that the scene does.
import ./groups { Group, Order }
import ./outlines { Outline }
import ./play { State }
import ./story { Condition, Effect, Number, Variable, VariableId }

// A pattern has a group's variables side by side, from its lowest bit, each as its distance above
// `low`.
pub const pattern_count = 1 << groups.max_width

// A set of patterns, with a bit for each.
pub type Patterns = u16

// For each pattern in which a scene may begin, the ones in which it may leave the group.
pub data Part { group: Size, next: [Patterns; pattern_count] }

// If the parts aren't exact, they allow all that the scene does, and more.
pub data Split { parts: List<Part> = [], is_exact: Bool = true }

// Whether a list of effects is to be played through, or is to overflow at its last one.
pub type Ending = played | overflowed

// Where a variable is. A wide counter is in none of the groups that get parts.
type Home = stage | group(Size) | wide

pub type Splitter {
  variables: [Variable],
  groups: [Group],
  homes: List<Home>,                      // for each variable
  values: List<[Number; pattern_count]>,  // each variable's value in each pattern of its group
  shifts: List<Int>,                      // where each variable begins in a pattern
  untouched: List<Part>,                  // for each group, the part that leaves it as it is
  state: State,                           // scratch space
}

// The stage gets no parts, as stages.stet follows it.
pub fn Splitter.new(variables: [Variable], order: Order) -> Splitter {
  var homes = List.filled(variables.size, Home.wide), shifts = List.filled(variables.size, 0)
  var values = List.filled(variables.size, [Number(0); pattern_count]), untouched = List<Part>()
  for id in order.stage { homes[id] = :stage }
  for group, ids in order.groups {
    var part = Part { group, next: [0; pattern_count] }
    width = groups.width_of(variables, ids)
    if width <= groups.max_width {
      for pattern in 0..1 << width { part.next[pattern] = 1 << pattern }
      for at, id in ids {
        (homes[id], shifts[id]) = (:group(group), groups.width_of(variables, ids[..at]))
        for pattern in 0..1 << width {
          value = variables[id].low + (pattern >> shifts[id]) % (1 << variables[id].width())
          if variables[id].allows(value) {
            values[id][pattern] = Number(value)
          } else {
            part.next[pattern] = 0
          }
        }
      }
    }

    untouched.push(part)
  }

  state = variables.map(variable => variable.start)
  Splitter { variables, groups: order.groups, homes, values, shifts, untouched, state }
}

pub fn Splitter.split(
  edit self,
  condition: Condition,
  effects: [Effect],
  ending: Ending = :played,
) -> Split {
  var split = Split {}
  @add_test(edit split, condition, true)
  for at, effect in effects {
    @add_effect(edit split, effect, if at == effects.size - 1 { ending } else { :played })
  }

  split
}

// Returns the patterns that each group may come to from a new game, if the others never hold it
// back. A wide counter has none.
pub fn Splitter.reachable_patterns(self, scenes: [Split]) -> List<Patterns> {
  var next = @untouched.map(part => part.next), first = List.filled(@groups.size, 0)
  for split in scenes {
    for part in split.parts {
      for pattern in 0..pattern_count { next[part.group][pattern] |= part.next[pattern] }
    }
  }

  for id, variable in @variables {
    if @homes[id] is :group(group) {
      first[group] += (Int(variable.start) - variable.low) << @shifts[id]
    }
  }

  List.filled_by(@groups.size, group => {
    var found = next[group][first[group]], seen: Patterns = 0
    while found != seen {
      fresh = found & ~replace(edit seen, found)
      each_pattern(fresh, pattern => { found |= next[group][pattern] })
    }

    found
  })
}

pub fn Splitter.outline(self, group: Size, patterns: Patterns) -> Outline {
  if groups.width_of(@variables, @groups[group]) > groups.max_width {
    return Outline { ids: [], rows: [[]] }
  }

  var outline = Outline { ids: @groups[group], rows: [] }
  each_pattern(
    patterns,
    pattern => outline.rows.push(@groups[group].map(id => @values[id][pattern])),
  )
  outline
}

fn Splitter.add_test(edit self, edit split: Split, condition: Condition, wanted: Bool) {
  match condition {
    :opposite(inner) => return @add_test(edit split, inner, not wanted)
    :all_of(tests) | :any_of(tests) if wanted == (condition is :all_of(_)) => {
      for each_test in tests { @add_test(edit split, each_test, wanted) }
      return
    }
    else => {}
  }

  inputs = condition.variables()
  if @is_within(inputs, :stage) { return }  // This includes a test that reads no variable.
  if @homes[inputs[0]] is :group(group) and @is_within(inputs, :group(group)) {
    at = @part_for(edit split, group)
    for pattern, edit next in split.parts[at].next {
      if next == 0 { continue }
      @load(group, pattern)
      if play.is_true(condition, @state) != wanted { next = 0 }
    }
  } else {
    split.is_exact = false
  }
}

fn Splitter.add_effect(edit self, edit split: Split, effect: Effect, ending: Ending) {
  home = @homes[effect.variable]
  if home is :wide {
    split.is_exact = false
    return
  }

  knows_value = @is_within(story.variables_in(effect.value), home)
  knows_condition = @is_within(effect.condition.variables(), home)
  if not knows_value or not knows_condition { split.is_exact = false }
  :group(group) = home else return

  id = effect.variable
  (low, high) = (@variables[id].low, @variables[id].high)
  at = @part_for(edit split, group)
  for edit next in split.parts[at].next {
    each_pattern(replace(edit next, 0), pattern => {
      @load(group, pattern)
      applies: Bool? = if knows_condition { play.is_true(effect.condition, @state) } else { none }
      if applies != true and ending is :played { next |= 1 << pattern }
      if applies == false { return }
      if not knows_value {
        for value in low..=high { next |= @with_value(pattern, id, value) }
        return
      }

      value = play.total(effect.value, @state)
      match ending {
        :played => if low <= value <= high { next |= @with_value(pattern, id, value) }
        :overflowed => if not low <= value <= high { next |= 1 << pattern }
      }
    })
  }
}

fn Splitter.with_value(self, pattern: Int, id: VariableId, value: Int) -> Patterns {
  1 << (pattern + (value - @values[id][pattern]) * (1 << @shifts[id]))
}

fn Splitter.is_within(self, ids: [VariableId], home: Home) -> Bool {
  ids.all(id => @homes[id] == home)
}

fn Splitter.load(edit self, group: Size, pattern: Int) {
  for id in @groups[group] { @state[id] = @values[id][pattern] }
}

// Returns where a group's part is, and adds it if it's new.
fn Splitter.part_for(self, edit split: Split, group: Size) -> Size {
  if split.parts.find_where(part => part.group == group) is some(at) { return at }
  split.parts.push(@untouched[group])
  split.parts.size - 1
}

pub inline fn each_pattern(patterns: Patterns, visit: fn(Int)) {
  var rest = patterns
  while rest != 0 {
    visit(rest.trailing_zeros())
    rest &= rest - 1
  }
}

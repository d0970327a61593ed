// Words the findings for a writer.
import printf
import unicode
import ./dead_scenes { Fate }
import ./findings { Findings, Verdict }
import ./folds { Streak }
import ./play { State }
import ./story { Story }

const indent = "           "

table label(verdict: Verdict) -> Str {
  :holds                         => "holds"
  :broken(_) or :broken_untraced => "BROKEN"
  :undecided                     => "UNDECIDED"
}

// Claims can pass without the count. But if there are none, a count is all that can be asked for.
pub fn exit_code(findings: Findings, fates: [Fate]) -> u8 {
  claim (result == 0)
    == ((findings.state_count is not :unknown or findings.verdicts.size > 0)
      and every verdict in findings.verdicts { verdict is :holds }
      and every fate in fates { fate is :can_play })
  claim (result == 1)
    == (fates.has(:dead)
      or any verdict in findings.verdicts { verdict is :broken(_) | :broken_untraced })

  if findings.verdicts.any(verdict => verdict.is_broken()) or fates.has(:dead) { return 1 }
  has_no_answer = findings.state_count is :unknown and findings.verdicts.is_empty()
  if findings.verdicts.has(:undecided) or fates.has(:undecided) or has_no_answer { 3 } else { 0 }
}

pub fn verdict_lines(story: Story, verdicts: [Verdict], is_folded: Bool) -> Text {
  var out = ""
  for at, verdict in verdicts {
    title = printf.replace_control_chars(story.claims[at].title)
    out.add("{label(verdict).pad_end(9)}  {title} (line {story.claims[at].line})\n")
    if verdict is :broken(sequence) {
      add_sequence(edit out, story, folds.streaks(sequence, is_folded))
    }

    if verdict is :broken_untraced { out.add("{indent}no room to find a shortest sequence\n") }
  }

  if not out.is_empty() { out.add("\n") }
  out
}

pub fn scene_lines(story: Story, fates: [Fate]) -> Text {
  var out = ""
  for id, fate in fates {
    word = match fate {
      :can_play => continue
      :dead => "DEAD"
      :undecided => "UNDECIDED"
    }

    out.add("{word.pad_end(9)}  {story.scenes[id].name} (line {story.scenes[id].line})\n")
  }

  if not out.is_empty() { out.add("\n") }
  out
}

fn add_sequence(edit out: Text, story: Story, streaks: [Streak]) {
  if streaks.is_empty() { out.add("{indent}a new game already breaks it\n") }

  names = streaks.map(streak => name_of(story, streak))
  name_width = names.map(name => unicode.display_width(name)).max() else 0
  var state = play.new_game(story)
  for at, streak in streaks {
    changes = play_streak(story, streak, edit state)
    number = "{at + 1}".pad_start("{streaks.size}".size)
    gap = " ".repeat(name_width - unicode.display_width(names[at]))
    out.add("{indent}{number}. {names[at]}{gap}  {changes}".trim_end())
    out.add("\n")
  }
}

fn name_of(story: Story, streak: Streak) -> Text {
  name = story.scenes[streak.scene].name
  if streak.plays == 1 { name } else { "{name} x{streak.plays}" }
}

// Returns what differs once all of the streak's plays are done.
fn play_streak(story: Story, streak: Streak, edit state: State) -> Text {
  before = state
  for _ in 0..streak.plays {
    match play.play(story, story.scenes[streak.scene], state) {
      :played(next) => state = next
      :overflowed(counter) => return "{story.variables[counter].name} leaves its range"
      :closed => panic("a sequence is replayed before it's reported")
    }
  }

  describe_changes(story, before, state)
}

// The changes are sorted by name, so that they don't depend on the order of the declarations.
fn describe_changes(story: Story, before: State, after: State) -> Text {
  var changes = List<(Str, Text)>()
  for id, variable in story.variables {
    if before[id] == after[id] { continue }
    changes.push(
      (
        variable.name,
        match variable.kind {
          :flag => if after[id] == 1 { "set {variable.name}" } else { "clear {variable.name}" }
          :counter => "{variable.name} = {after[id]}"
        },
      )
    )
  }

  changes.sorted().map(((_, change)) => change).join(", ")
}

// There are no fates unless they were asked for.
pub fn summary(findings: Findings, fates: List<Fate>?) -> Text {
  count = match findings.state_count {
    :exactly(states) => states.decimal().with_commas()
    :unknown => "unknown"
    :not_counted => "not counted"
  }

  var out = "Reachable states: {count}\n"

  passed = findings.verdicts.count(verdict => verdict is :holds)
  broken = findings.verdicts.count(verdict => verdict.is_broken())
  undecided = findings.verdicts.count(verdict => verdict is :undecided)
  out.add("Claims: {passed} passed, {broken} broken, {undecided} undecided\n")

  var is_full =
    findings.state_count is :unknown or undecided > 0 or findings.verdicts.has(:broken_untraced)
  if fates is some(all) {
    (dead, open) = (all.count(fate => fate is :dead), all.count(fate => fate is :undecided))
    out.add("Scenes: {all.size - dead - open} can play, {dead} dead, {open} undecided\n")
    if open > 0 { is_full = true }
  }

  if is_full {
    out.add("The node pool filled up. Try a larger --max-nodes.\n")
  }

  out
}

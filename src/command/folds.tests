// The lines that --fold shows.
import server/scenarios { CommandResult, run_command }
import ../draw { Shape }
import ../main { with_tool }

test "--fold puts a run of plays on one line, and the overflow on its own" with scenarios {
  input = """
    counter gold 0..1000 = 3
    scene work
      gold += 1
    """
  stdout = """
    BROKEN     gold stays within 0..1000 (line 1)
               1. work x997  gold = 1000
               2. work       gold leaves its range

    Reachable states: 998
    Claims: 0 passed, 1 broken, 0 undecided

    """
  with_tool(() => {
    expect run_command("- --fold", input: input) == CommandResult { exit_code: 1, stdout }
  })
}

test "--fold never counts the last play in the line above it" with scenarios {
  input = """
    flag awake, raining = true
    counter knocks 0..3
    scene wake
      when not awake
      set awake
    scene knock
      when awake and knocks < 3
      knocks += 1
    claim "It begins dry": never raining
    claim "One knock is enough": never knocks == 2
    claim "Two are plenty": never knock plays when knocks == 2
    claim "Sleepers don't knock": always knocks > 0 implies awake
    """
  stdout = """
    BROKEN     It begins dry (line 9)
               a new game already breaks it
    BROKEN     One knock is enough (line 10)
               1. wake   set awake
               2. knock  knocks = 1
               3. knock  knocks = 2
    BROKEN     Two are plenty (line 11)
               1. wake      set awake
               2. knock x2  knocks = 2
               3. knock     knocks = 3
    holds      Sleepers don't knock (line 12)
    holds      knocks stays within 0..3 (line 2)

    Reachable states: 5
    Claims: 2 passed, 3 broken, 0 undecided

    """
  with_tool(() => {
    expect run_command("- --fold", input: input) == CommandResult { exit_code: 1, stdout }
  })
}

test "--fold works for a dead end, and with the other options" with scenarios {
  input = """
    flag home, has_key
    counter gold 0..10000 = 10000
    scene gamble
      when gold > 0
      gold -= 1
    scene pay_toll
      when gold >= 5 and not home
      gold -= 5
      set home
    scene unlock
      when has_key
      set home
    claim "Home can be reached": stays possible home
    """
  stdout = """
    BROKEN     Home can be reached (line 13)
               1. gamble x9995  gold = 5
               2. gamble        gold = 4
    holds      gold stays within 0..10000 (line 2)

    DEAD       unlock (line 10)

    Reachable states: not counted
    Claims: 1 passed, 1 broken, 0 undecided
    Scenes: 2 can play, 1 dead, 0 undecided

    """
  with_tool(() => {
    expect run_command("- --fold --no-count --dead-scenes", input: input)
      == CommandResult { exit_code: 1, stdout }
  })
}

test "folded lines are numbered and aligned by how many lines there are" with scenarios {
  input = "flag f1, f2, f3, f4, f5, f6, f7, f8, f9\ncounter gold 0..12\n"
    + "scene work\nwhen gold < 12\ngold += 1\nscene s1\nwhen gold == 12\nset f1\n"
    + List.filled_by(8, n => "scene s{n + 2}\nwhen f{n + 1}\nset f{n + 2}\n").join("")
    + "claim \"Eight is too far\": never f8\nclaim \"So is nine\": never f9\n"
  stdout = """
    BROKEN     Eight is too far (line 33)
               1. work x12  gold = 12
               2. s1        set f1
               3. s2        set f2
               4. s3        set f3
               5. s4        set f4
               6. s5        set f5
               7. s6        set f6
               8. s7        set f7
               9. s8        set f8
    BROKEN     So is nine (line 34)
                1. work x12  gold = 12
                2. s1        set f1
                3. s2        set f2
                4. s3        set f3
                5. s4        set f4
                6. s5        set f5
                7. s6        set f6
                8. s7        set f7
                9. s8        set f8
               10. s9        set f9
    holds      gold stays within 0..12 (line 2)

    Reachable states: 22
    Claims: 1 passed, 2 broken, 0 undecided

    """
  with_tool(() => {
    expect run_command("- --fold", input: input) == CommandResult { exit_code: 1, stdout }
  })
}

test "--fold gathers a scene's plays onto the line where it first comes" with scenarios {
  input = """
    character smith
    flag met_smith, has_sword, sworn
    counter gold 0..9
    scene meet_smith
      when gold >= 1 and not met_smith
      speaks smith
      set met_smith
    scene work
      when gold < 9
      gold += 1
    scene buy_sword
      when met_smith and gold >= 4 and not has_sword
      speaks smith
      gold -= 4
      set has_sword
    scene oath
      set sworn
    claim "Only the sworn are armed": always has_sword implies sworn
    claim "The smith is met first": never has_sword and not met_smith
    """
  stdout = """
    BROKEN     Only the sworn are armed (line 18)
               1. work x4     gold = 4
               2. meet_smith  set met_smith
               3. buy_sword   gold = 0, set has_sword
    holds      The smith is met first (line 19)
    holds      gold stays within 0..9 (line 3)

    Reachable states: 58
    Claims: 2 passed, 1 broken, 0 undecided

    """
  unfolded = """
    BROKEN     Only the sworn are armed (line 18)
               1. work        gold = 1
               2. meet_smith  set met_smith
               3. work        gold = 2
               4. work        gold = 3
               5. work        gold = 4
               6. buy_sword   gold = 0, set has_sword
    holds      The smith is met first (line 19)
    holds      gold stays within 0..9 (line 3)

    Reachable states: 58
    Claims: 2 passed, 1 broken, 0 undecided

    """
  with_tool(() => {
    expect run_command("- --fold", input: input) == CommandResult { exit_code: 1, stdout }
    expect run_command("-", input: input) == CommandResult { exit_code: 1, stdout: unfolded }
  })
}

test "--fold gathers several scenes, and each line's changes follow from the line above"
    with scenarios {
  input = """
    character łowczy
    flag tired
    counter złoty 0..20, strzały 0..6
    scene kup_strzałę
      when złoty >= 2 and strzały < 6
      złoty -= 2
      strzały += 1
    scene praca
      when złoty < 20
      złoty += 1
      set tired
    scene łowy
      when strzały >= 4
      speaks łowczy
      strzały -= 4
    claim "Nobody hunts tired": never łowczy speaks when tired
    """
  stdout = """
    BROKEN     Nobody hunts tired (line 16)
               1. praca x8        set tired, złoty = 8
               2. kup_strzałę x4  strzały = 4, złoty = 0
               3. łowy            strzały = 0
    holds      złoty stays within 0..20 (line 3)
    holds      strzały stays within 0..6 (line 3)

    Reachable states: 148
    Claims: 2 passed, 1 broken, 0 undecided

    """
  with_tool(() => {
    expect run_command("- --fold --order declared", input: input)
      == CommandResult { exit_code: 1, stdout }
  })
}

test "--fold doesn't gather plays that would be closed, or would overflow" with scenarios {
  input = """
    counter gold 0..3, swords 0..2
    scene work
      {each("when gold < 3", "# It has no condition.")}
      gold += 1
    scene buy
      when gold == 3 and swords < 2
      gold -= 3
      swords += 1
    claim "One sword is enough": never swords == 2
    """
  lines = """
    BROKEN     One sword is enough (line 9)
               1. work x3  gold = 3
               2. buy      gold = 0, swords = 1
               3. work x3  gold = 3
               4. buy      gold = 0, swords = 2

    """
  with_tool(() => {
    expect run_command("- --fold", input: input).stdout.starts_with(lines)
  })
}

test "with --fold and a small purse, each purchase has its own line of work" with scenarios {
  input = """
    counter gold 0..3, swords 0..2
    scene work
      when gold < 3
      gold += 1
    scene buy
      when gold == 3 and swords < 2
      gold -= 3
      swords += 1
    claim "One sword is enough": never swords == 2
    """
  stdout = """
    BROKEN     One sword is enough (line 9)
               1. work x3  gold = 3
               2. buy      gold = 0, swords = 1
               3. work x3  gold = 3
               4. buy      gold = 0, swords = 2
    holds      gold stays within 0..3 (line 1)
    holds      swords stays within 0..2 (line 1)

    Reachable states: 12
    Claims: 2 passed, 1 broken, 0 undecided

    """
  with_tool(() => {
    expect run_command("- --fold", input: input) == CommandResult { exit_code: 1, stdout }
  })
}

test "gathered plays may end in another state, but only one that breaks the claim" with scenarios {
  input = """
    flag met, tired
    counter gold 0..9
    scene meet
      when gold >= 1
      set met
      clear tired
    scene work
      when gold < 9
      set tired
      gold += 1
    scene wait
      when gold == 3
    claim "Still broken": never wait plays when met
    claim "No longer broken": never wait plays when met and tired
    """
  lines = """
    BROKEN     Still broken (line 13)
               1. work x3  gold = 3, set tired
               2. meet     set met, clear tired
               3. wait
    BROKEN     No longer broken (line 14)
               1. work     gold = 1, set tired
               2. meet     set met, clear tired
               3. work x2  gold = 3, set tired
               4. wait

    """
  with_tool(() => {
    expect run_command("- --fold", input: input).stdout.starts_with(lines)
  })
}

test "gathered plays may end in another dead end, but not where there's hope or an excuse"
    with scenarios {
  input = """
    flag met, tipsy, out, rich
    counter gold 0..3 = 3
    scene meet
      when gold <= 2 and not met
      set met
      clear tipsy
    scene drink
      when gold >= 1
      set tipsy
      gold -= 1
    scene leave
      when gold == 0 and met
      set out
    claim "Stuck either way": stays possible rich unless not out
    claim "The sober have hope": stays possible not tipsy unless not out
    claim "The sober are excused": stays possible rich unless not out or not tipsy
    """
  lines = """
    BROKEN     Stuck either way (line 14)
               1. drink x3  gold = 0, set tipsy
               2. meet      set met, clear tipsy
               3. leave     set out
    BROKEN     The sober have hope (line 15)
               1. drink     gold = 2, set tipsy
               2. meet      set met, clear tipsy
               3. drink x2  gold = 0, set tipsy
               4. leave     set out
    BROKEN     The sober are excused (line 16)
               1. drink     gold = 2, set tipsy
               2. meet      set met, clear tipsy
               3. drink x2  gold = 0, set tipsy
               4. leave     set out

    """
  with_tool(() => {
    expect run_command("- --fold", input: input).stdout.starts_with(lines)
  })
}

test "with --fold, a scene that can't be gathered doesn't hold back one that can" with scenarios {
  input = """
    flag open
    counter gold 0..9, trips 0..2
    scene go_out
      when not open and gold > trips
      set open
    scene go_in
      when open and trips < 2
      clear open
      trips += 1
    scene work
      when gold < 9
      gold += 1
    claim "Poor or idle": never trips == 2 and gold == 4
    """
  lines = """
    BROKEN     Poor or idle (line 13)
               1. work x3  gold = 3
               2. go_out   set open
               3. go_in    clear open, trips = 1
               4. go_out   set open
               5. go_in    clear open, trips = 2
               6. work     gold = 4

    """
  with_tool(() => {
    expect run_command("- --fold", input: input).stdout.starts_with(lines)
  })
}

// Reads the scenes back from a report's numbered lines, with one for each play.
fn plays_in(report: Str) -> List<Int> {
  report.lines().flat_map(line => match line.words().list() {
    [number, name, ..] if number.ends_with(".") => {
      plays = line.cut_text("{name} x").1?.cut(' ').0.to_int() else 1
      List.filled(plays, name.trim_prefix("s").to_int() else panic("it's one of the model's"))
    }
    else => []
  })
}

test "--fold changes just the sequences, which read as the plain version's, with any options" (
  seed: u32,
  shape: Shape?,
  is_declared: Bool,
  has_no_count: Bool,
  has_dead_scenes: Bool,
) with scenarios {
  model = if shape is some(given) { draw.model(seed, given) } else { draw.chores(seed) }
  answer = model.answer()
  var command = "-"
  if is_declared { command += " --order declared" }
  if has_no_count { command += " --no-count" }
  if has_dead_scenes { command += " --dead-scenes" }
  with_tool(() => {
    plain = run_command(command, input: model.text())
    folded = run_command("{command} --fold", input: model.text())
    expect folded.exit_code == plain.exit_code and folded.stderr == ""
    expect folded.stdout.lines().filter(line => not line.contains(". s"))
      == plain.stdout.lines().filter(line => not line.contains(". s"))
    expect plays_in(folded.stdout).sorted() == plays_in(plain.stdout).sorted()
    expect plays_in(folded.stdout)
      == List.filled_by(answer.sequences.size, at => model.folded(answer, at) else []).join([])
  })
}

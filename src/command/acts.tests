// Stories that are divided into acts or days.
import server/scenarios { CommandResult, run_command }
import ../main { with_tool }

test "an act overflows just where its declared range ends, however far that is" with scenarios {
  high = each(5, 16, 17, 20, 256, 257, 300)
  input = "counter act 1..{high}\nscene talk\nwhen act == 2\nscene go_on\nact += 1"
  with_tool(() => {
    report = run_command("- --fold", input: input).stdout
    expect report.starts_with("BROKEN     act stays within 1..{high} (line 1)\n")
    expect report.contains("1. go_on x{high - 1}  act = {high}\n")
      and report.contains("Reachable states: {high}\n")
  })
}

test "a claim can be broken on the 280th of 300 days" with scenarios {
  input = """
    counter day 1..300
    flag fair
    scene visit_fair
      when day == 280
      set fair
    scene sleep
      day += 1
    claim "The fair is never seen": never fair
    """
  stdout = """
    BROKEN     The fair is never seen (line 8)
               1. sleep x279  day = 280
               2. visit_fair  set fair
    BROKEN     day stays within 1..300 (line 1)
               1. sleep x299  day = 300
               2. sleep       day leaves its range

    Reachable states: 321
    Claims: 0 passed, 2 broken, 0 undecided

    """
  with_tool(() => {
    expect run_command("- --fold", input: input) == CommandResult { exit_code: 1, stdout }
  })
}

test "a roomy act that only a flag holds back has its dead ends and dead scenes found"
    with scenarios {
  input = """
    counter act 1..10000
    flag ready, sworn
    scene prepare
      when act <= 3 and not ready
      set ready
    scene swear
      when act == 2 and not sworn
      set sworn
    scene epilogue
      when act == 300
    scene end_act
      when ready
      clear ready
      act += 1
    claim "There are four acts": always act <= 4
    claim "The oath can be sworn": stays possible sworn
    """
  stdout = """
    holds      There are four acts (line 15)
    BROKEN     The oath can be sworn (line 16)
               1. prepare  set ready
               2. end_act  act = 2, clear ready
               3. prepare  set ready
               4. end_act  act = 3, clear ready
    holds      act stays within 1..10000 (line 1)

    DEAD       epilogue (line 9)

    Reachable states: 12
    Claims: 2 passed, 1 broken, 0 undecided
    Scenes: 3 can play, 1 dead, 0 undecided

    """
  with_tool(() => {
    expect run_command("- --dead-scenes", input: input) == CommandResult { exit_code: 1, stdout }
  })
}

test "a scene may take the story back to its first act" with scenarios {
  input = """
    counter act 1..3
    flag veteran, has_map
    scene find_map
      when act == 2 and not has_map
      set has_map
    scene end1
      when act == 1
      act += 1
    scene end2
      when act == 2
      act += 1
    scene new_game_plus
      when act == 3 and not veteran
      set veteran
      act = 1
    scene boast
      when act == 1 and veteran
    claim "No map in the first act": never has_map and act == 1
    claim "The map can be found": stays possible has_map
    """
  stdout = """
    BROKEN     No map in the first act (line 18)
               1. end1           act = 2
               2. find_map       set has_map
               3. end2           act = 3
               4. new_game_plus  act = 1, set veteran
    BROKEN     The map can be found (line 19)
               1. end1           act = 2
               2. end2           act = 3
               3. new_game_plus  act = 1, set veteran
               4. end1           act = 2
               5. end2           act = 3
    holds      act stays within 1..3 (line 1)

    Reachable states: 11
    Claims: 1 passed, 2 broken, 0 undecided
    Scenes: 5 can play, 0 dead, 0 undecided

    """
  with_tool(() => {
    expect run_command("- --dead-scenes", input: input) == CommandResult { exit_code: 1, stdout }
  })
}

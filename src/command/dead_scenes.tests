// The list that --dead-scenes adds.
import server/scenarios { CommandResult, run_command }
import ../draw { Shape }
import ../main { with_tool }

const tower = """
  character witch, smith
  flag has_key, door_open, witch_left

  scene forge_key
    when door_open
    speaks smith
    set has_key
  scene knock
    speaks witch
  scene unlock
    when has_key
    set door_open
  scene witch_leaves
    when door_open
    set witch_left

  claim "The witch is silent once gone": never witch speaks when witch_left
  claim "A key is needed": always door_open implies has_key
  """

test "dead scenes are listed after the verdicts, and end with 1" with scenarios {
  stdout = """
    holds      The witch is silent once gone (line 17)
    holds      A key is needed (line 18)

    DEAD       forge_key (line 4)
    DEAD       unlock (line 10)
    DEAD       witch_leaves (line 13)

    Reachable states: 1
    Claims: 2 passed, 0 broken, 0 undecided
    Scenes: 1 can play, 3 dead, 0 undecided

    """
  with_tool(() => {
    expect run_command("- --dead-scenes", input: tower) == CommandResult { exit_code: 1, stdout }
    expect run_command("-", input: tower).exit_code == 0
  })
}

test "if every scene can play, --dead-scenes only adds its tally" with scenarios {
  command = each("ferry.story", "ferry.story --no-count")
  with_tool(() => {
    stdout = "{run_command(command).stdout}Scenes: 6 can play, 0 dead, 0 undecided\n"
    expect run_command("{command} --dead-scenes") == CommandResult { exit_code: 1, stdout }
  })
}

test "--dead-scenes needs no claims, no count and no scenes" with scenarios {
  (input, exit_code, list, tally) = each(
    ("", 0, "", "0 can play, 0 dead"),
    ("scene idle", 0, "", "1 can play, 0 dead"),
    ("flag a\nscene s\nwhen a", 1, "DEAD       s (line 2)\n\n", "0 can play, 1 dead"),
  )

  stdout = "{list}Reachable states: not counted\nClaims: 0 passed, 0 broken, 0 undecided\n"
    + "Scenes: {tally}, 0 undecided\n"
  with_tool(() => {
    expect run_command("- --dead-scenes --no-count", input: input)
      == CommandResult { exit_code: u8(exit_code), stdout }
  })
}

test "an undecided scene turns 0 into 3, and brings the line about the pool" with scenarios {
  input = "flag a, b, c\nscene s\nwhen not a\nset a, b\nscene t\nwhen a and b\n"
  command = "- --dead-scenes --no-count --order declared --max-nodes 2"
  stdout = """
    UNDECIDED  t (line 5)

    Reachable states: not counted
    Claims: 0 passed, 0 broken, 0 undecided
    Scenes: 1 can play, 0 dead, 1 undecided
    The node pool filled up. Try a larger --max-nodes.

    """
  with_tool(() => {
    expect run_command(command, input: input) == CommandResult { exit_code: 3, stdout }

    mixed = run_command(command, input: "{input}scene u\nwhen c\nscene v\nwhen b")
    expect mixed.exit_code == 1 and mixed.stdout.ends_with("--max-nodes.\n")
    expect mixed.stdout.starts_with("UNDECIDED  t (line 5)\nDEAD       u (line 7)\nUNDECIDED  v")
  })
}

test "a scene that overflows isn't dead, and `stays`, `possible` and `unless` can be names"
    with scenarios {
  input = """
    flag stays, possible, unless, wished
    counter luck 0..1 = 1

    scene wish
      set wished
      luck += 1
    scene granted
      when wished
    scene rest
      when not stays
      set stays
    scene hope
      when stays
      set possible

    claim "Old names still work": always possible implies stays
    claim "They work here too": stays possible possible unless unless
    claim "And here": stays possible unless unless not stays
    """
  stdout = """
    holds      Old names still work (line 16)
    holds      They work here too (line 17)
    BROKEN     And here (line 18)
               1. rest  set stays
    BROKEN     luck stays within 0..1 (line 2)
               1. wish  luck leaves its range

    DEAD       granted (line 7)

    Reachable states: not counted
    Claims: 2 passed, 2 broken, 0 undecided
    Scenes: 3 can play, 1 dead, 0 undecided

    """
  with_tool(() => {
    expect run_command("- --dead-scenes --no-count", input: input)
      == CommandResult { exit_code: 1, stdout }
  })
}

test "--dead-scenes only adds lines, and the order of the flags changes no dead end or dead scene" (
  seed: u32,
  shape: Shape,
  shuffle: u32,
) with scenarios {
  model = draw.with_targets(draw.model(seed, shape), seed)
  with_tool(() => {
    (plain, listed) =
      (run_command("-", input: model.text()), run_command("- --dead-scenes", input: model.text()))
    expect listed.exit_code <= 1 and listed.stderr == ""
    expect listed.stdout.lines().filter(
      line => not line.is_empty()
        and not line.starts_with("DEAD ")
        and not line.starts_with("Scenes: ")
    ) == plain.stdout.lines().filter(line => not line.is_empty())
    expect run_command("- --dead-scenes --order declared", input: model.text(shuffle)) == listed
  })
}

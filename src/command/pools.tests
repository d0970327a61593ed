// Pools that are too small, and --no-count.
import server/scenarios { CommandResult, run_command }
import ../main { with_tool }

// Thirty quests of two steps, which have too many states to count in a tiny pool.
const pairs = List
  .filled_by(30, n => "flag a{n}, b{n}\nscene s{n}\nset a{n}\nscene t{n}\nwhen a{n}\nset b{n}\n")
  .join("")

test "a full pool passes nothing" with scenarios {
  stdout = """
    UNDECIDED  Together (line 4)

    Reachable states: unknown
    Claims: 0 passed, 0 broken, 1 undecided
    The node pool filled up. Try a larger --max-nodes.

    """
  with_tool(() => {
    expect run_command(
      "- --max-nodes 2 --order declared",
      input: "flag a, b\nscene s\nset a, b\nclaim \"Together\": never a and not b",
    ) == CommandResult { exit_code: 3, stdout }
  })
}

test "a claim can pass when the count doesn't fit" with scenarios {
  stdout = """
    holds      In order (line 181)

    Reachable states: unknown
    Claims: 1 passed, 0 broken, 0 undecided
    The node pool filled up. Try a larger --max-nodes.

    """
  command = "- --order declared --max-nodes 20"
  with_tool(() => {
    expect run_command(command, input: "{pairs}claim \"In order\": always b7 implies a7")
      == CommandResult { stdout }
    expect run_command(command, input: pairs).exit_code == 3
  })
}

test "a claim stays broken if there's no room to check that its sequence is a shortest one"
    with scenarios {
  input = "{pairs}counter gold 0..5\nscene work\nwhen gold < 5\ngold += 1\n"
    + "claim \"Poor\": never gold == 5 and b7"
  stdout = """
    BROKEN     Poor (line 185)
               no room to find a shortest sequence
    holds      gold stays within 0..5 (line 181)

    Reachable states: unknown
    Claims: 1 passed, 1 broken, 0 undecided
    The node pool filled up. Try a larger --max-nodes.

    """
  with_tool(() => {
    expect run_command("- --order declared --max-nodes 38", input: input)
      == CommandResult { exit_code: 1, stdout }
  })
}

test "--no-count changes just the count's line" with scenarios {
  with_tool(() => {
    counted = run_command("ferry.story")
    stdout = counted.stdout.replace("states: 27\n", "states: not counted\n")
    expect run_command("ferry.story --no-count") == CommandResult { exit_code: 1, stdout }
  })
}

test "with --no-count, a story with no claims ends with 0 in any pool" with scenarios {
  command = "- --no-count --max-nodes {each(2, 20, 1_000_000)}"
  stdout = "Reachable states: not counted\nClaims: 0 passed, 0 broken, 0 undecided\n"
  with_tool(() => {
    expect run_command(command, input: "{pairs}scene tie\nset a1 if b2") == CommandResult { stdout }
  })
}

test "with --no-count, a full pool is only mentioned if it cost a verdict or a sequence"
    with scenarios {
  input = "{pairs}counter gold 0..5\nscene work\nwhen gold < 5\ngold += 1\n"
    + "claim \"Poor\": never gold == 5 and b7"
  (max_nodes, exit_code, tally, is_mentioned) = each(
    (2, 3, "1 passed, 0 broken, 1 undecided", true),
    (38, 1, "1 passed, 1 broken, 0 undecided", true),
    (60, 1, "1 passed, 1 broken, 0 undecided", false),
  )

  command = "- --order declared --max-nodes {max_nodes}"
  mention = if is_mentioned { "The node pool filled up. Try a larger --max-nodes.\n" } else { "" }
  with_tool(() => {
    (verdicts, summary) = run_command(command, input: input).stdout.cut_text("Reachable states: ")
    expect summary is some(rest) and rest.starts_with("unknown")
    stdout = "{verdicts}Reachable states: not counted\nClaims: {tally}\n{mention}"
    expect run_command("{command} --no-count", input: input)
      == CommandResult { exit_code: u8(exit_code), stdout }
  })
}

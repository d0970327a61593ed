// These tests run the real main on a simulated machine. So do those in command/, by subject.
import server/scenarios { CommandResult, run_command, start_command }
import ./draw { Shape }

pub const ferry: [u8] = embed "../examples/ferry.story"

pub fn with_tool(scene: fn()) {
  scenarios.run(main, autostart: false, files: [("ferry.story", ferry.utf8_lossy())], scene)
}

test "a broken claim is printed with its sequence" with scenarios {
  stdout = """
    BROKEN     Ola never speaks after she has left (line 44)
               1. meet_ola         set met_ola, trust = 1
               2. mend_the_nets    trust = 2, złoty = 3
               3. buy_ticket       set has_ticket, złoty = 1
               4. take_the_letter  set has_letter
               5. sell_the_letter  clear has_letter, set ola_left, trust = 0
               6. cross_the_river  set crossed, clear has_ticket
    holds      The letter comes from Ola (line 45)
    holds      Nobody keeps a ticket after crossing (line 46)
    holds      trust stays within 0..2 (line 5)
    holds      złoty stays within 0..3 (line 6)

    Reachable states: 27
    Claims: 4 passed, 1 broken, 0 undecided

    """
  with_tool(() => {
    expect run_command("ferry.story") == CommandResult { exit_code: 1, stdout }
  })
}

const readme: [u8] = embed "../README.md"
const river: [u8] = embed "../examples/river.story"

fn readme_shows(text: Str) -> Bool {
  block = text.lines().map(line => "    {line}".trim_end() + "\n").join("")
  readme.utf8_lossy().contains("\n{block}\n")
}

test "README.md shows its first story, and the report that it really gets" with scenarios {
  expect readme_shows(river.utf8_lossy())
  with_tool(() => {
    report = run_command("-", input: river.utf8_lossy()).stdout
    expect readme_shows("$ ./every-state examples/river.story\n{report}")
  })
}

test "a story whose claims hold ends with 0" with scenarios {
  input = List.filled_by(10, n => "flag f{n}\nscene s{n}\nset f{n}\n").join("")
  stdout = "Reachable states: 1,024\nClaims: 0 passed, 0 broken, 0 undecided\n"
  with_tool(() => {
    expect run_command("-", input: input) == CommandResult { stdout }
  })
}

test "a report that can't be written ends with 4" with scenarios {
  with_tool(() => {
    process = start_command("ferry.story")
    process.close_output()
    expect process.wait_for_exit(1m) == 4
  })
}

test "reordering the flags changes nothing in the report" (seed: u32, shape: Shape, shuffle: u32)
    with scenarios {
  model = draw.model(seed, shape)
  with_tool(() => {
    expected = run_command("-", input: model.text())
    expect expected.exit_code <= 1 and expected.stderr == ""
    expect run_command("- --order declared", input: model.text(shuffle)) == expected
  })
}

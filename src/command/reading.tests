// Reading a story, and refusing one that has a mistake.
import server/scenarios { CommandResult, run_command }
import ../main { ferry, with_tool }

test "bad input ends with 2" with scenarios {
  with_tool(() => {
    expect run_command("-", input: "scene s\n  set lost")
      == CommandResult { exit_code: 2, stderr: "-:2: `lost` isn't declared\n" }
    expect run_command("x")
      == CommandResult { exit_code: 2, stderr: "every-state: \"x\": no such file or folder\n" }
    expect run_command("ferry.story --max-nodes 1").exit_code == 2
  })
}

test "`set` with `if` takes just one flag, and the mistake names its file" with scenarios {
  stderr = "both.story:3: with `if`, each flag needs a line of its own\n"
  with_tool(() => {
    scenarios.write_file("both.story", "flag met, sworn\nscene oath\n  set met, sworn if not met\n")
    expect run_command("both.story") == CommandResult { exit_code: 2, stderr }
  })
}

test "`=-` in an effect is a mistake, whose message offers both readings" with scenarios {
  insult = """
    counter trust -3..3 = 0
    scene insult
      when trust > -3
      trust =- 1
    claim "Ola never hates you": never trust == -3
    """
  threat = """
    counter trust -3..3 = 0, fear 0..2 = 1
    flag met
    scene threaten
      set met
      trust=-fear if trust > -2
    """
  (input, line) = each((insult, 4), (threat, 5))
  stderr = "-:{line}: `=-` is unclear: write `-=` to subtract, or `= -` to give a negative value\n"
  with_tool(() => {
    expect run_command("-", input: input) == CommandResult { exit_code: 2, stderr }
  })
}

test "a minus sign may directly follow any `=` but an effect's plain one" with scenarios {
  input = """
    counter trust -3..3 =-1
    flag sorry
    # trust =- 1 would be a mistake
    scene insult
      when trust>=-2 and trust!=-3
      trust +=-1
    scene apologise
      when trust==-3 and not sorry
      set sorry
      trust = -2
      trust -=-1 if trust<=-2
    claim "No trust =- 1 after sorry": never sorry and trust ==-1
    """
  stdout = """
    BROKEN     No trust =- 1 after sorry (line 12)
               1. insult     trust = -2
               2. insult     trust = -3
               3. apologise  set sorry, trust = -1
    holds      trust stays within -3..3 (line 1)

    Reachable states: 6
    Claims: 1 passed, 1 broken, 0 undecided

    """
  with_tool(() => {
    expect run_command("-", input: input) == CommandResult { exit_code: 1, stdout }
  })
}

test "a story may have a byte-order mark, CR LF, and its declarations last" with scenarios {
  text = """
    claim "Żal comes with a reason": always żal implies quarrel
    scene sulk
      when not żal
      speaks ola
      set żal
    scene argue
      set quarrel, żal
    flag żal, quarrel
    character ola

    """
  input = "\u{feff}" + text.replace("\n", "\r\n")
  stdout = """
    BROKEN     Żal comes with a reason (line 1)
               1. sulk  set żal

    Reachable states: 3
    Claims: 0 passed, 1 broken, 0 undecided

    """
  with_tool(() => {
    expect run_command("-", input: input) == CommandResult { exit_code: 1, stdout }
  })
}

test "a story whose lines end in CR alone isn't taken for one long comment" with scenarios {
  stderr = "-:1: U+000D breaks the line here, but only LF or CR LF may\n"
  with_tool(() => {
    expect run_command("-", input: ferry.utf8_lossy().replace("\n", "\r"))
      == CommandResult { exit_code: 2, stderr }
  })
}

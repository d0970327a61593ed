// Claims that something stays possible.
import server/scenarios { CommandResult, run_command }
import ../main { ferry, with_tool }

test "the target of `stays possible` is a condition, a speaker or a scene" with scenarios {
  input = ferry.utf8_lossy().cut_text("claim \"").0 + """
    claim "The river can be crossed": stays possible crossed
    claim "The letter comes from Ola": always has_letter implies met_ola
    claim "Ola's trust can be won": stays possible trust == 2 unless ola_left
    claim "On this bank, her trust can be won": stays possible trust == 2 unless ola_left or crossed
    claim "She has more to say": stays possible ola speaks when not ola_left
    claim "The letter can be had": stays possible take_the_letter plays unless has_letter or crossed
    """
  stdout = """
    holds      The river can be crossed (line 44)
    holds      The letter comes from Ola (line 45)
    BROKEN     Ola's trust can be won (line 46)
               1. buy_ticket       set has_ticket, złoty = 0
               2. cross_the_river  set crossed, clear has_ticket
    holds      On this bank, her trust can be won (line 47)
    BROKEN     She has more to say (line 48)
               1. meet_ola         set met_ola, trust = 1
               2. buy_ticket       set has_ticket, złoty = 0
               3. cross_the_river  set crossed, clear has_ticket
    BROKEN     The letter can be had (line 49)
               1. meet_ola         set met_ola, trust = 1
               2. mend_the_nets    trust = 2, złoty = 3
               3. take_the_letter  set has_letter
               4. sell_the_letter  clear has_letter, set ola_left, trust = 0
    holds      trust stays within 0..2 (line 5)
    holds      złoty stays within 0..3 (line 6)

    Reachable states: 27
    Claims: 5 passed, 3 broken, 0 undecided

    """
  with_tool(() => {
    expect run_command("-", input: input) == CommandResult { exit_code: 1, stdout }
  })
}

test "scenes may still be playable in a dead end" with scenarios {
  input = """
    flag paid, home, in_cellar, lamp_lit
    counter gold 0..5 = 4

    scene light_lamp
      when not lamp_lit
      set lamp_lit
    scene douse_lamp
      when lamp_lit
      clear lamp_lit
    scene drink
      when gold >= 1 and not home
      gold -= 1
    scene gamble
      when gold >= 2 and not home
      gold -= 2
    scene pay_toll
      when gold >= 2 and not paid
      gold -= 2
      set paid
    scene go_home
      when paid and not in_cellar
      set home
    scene go_down
      when paid and not home and not in_cellar
      set in_cellar
    scene climb_out
      when in_cellar and lamp_lit
      clear in_cellar

    claim "Home can be reached": stays possible home
    claim "Once the toll is paid, it can": stays possible home unless not paid
    claim "The lamp can be lit": stays possible light_lamp plays
    """
  stdout = """
    BROKEN     Home can be reached (line 30)
               1. drink   gold = 3
               2. gamble  gold = 1
    holds      Once the toll is paid, it can (line 31)
    holds      The lamp can be lit (line 32)
    holds      gold stays within 0..5 (line 2)

    Reachable states: 28
    Claims: 3 passed, 1 broken, 0 undecided

    """
  with_tool(() => {
    expect run_command("-", input: input) == CommandResult { exit_code: 1, stdout }
  })
}

test "`unless` excuses just the states in which it's true" with scenarios {
  input = """
    character guide
    counter day 1..5
    flag rich

    scene walk
      when day < 5
      speaks guide
      day += 1

    claim "The way may lead through excused days": stays possible day == 5 unless day == 3
    claim "An excused day doesn't excuse the next": stays possible day == 1 unless day == 2
    claim "Having been there is no excuse": stays possible day == 2
    claim "The last day is its own target": stays possible day >= 5
    claim "The guide has more to say": stays possible guide speaks when day >= 2
    claim "Riches": stays possible rich
    claim "Riches, after the second day": stays possible rich unless day <= 2
    claim "Everything is excused": stays possible rich unless day >= 1
    """
  stdout = """
    holds      The way may lead through excused days (line 10)
    BROKEN     An excused day doesn't excuse the next (line 11)
               1. walk  day = 2
               2. walk  day = 3
    BROKEN     Having been there is no excuse (line 12)
               1. walk  day = 2
               2. walk  day = 3
    holds      The last day is its own target (line 13)
    BROKEN     The guide has more to say (line 14)
               1. walk  day = 2
               2. walk  day = 3
               3. walk  day = 4
               4. walk  day = 5
    BROKEN     Riches (line 15)
               a new game already breaks it
    BROKEN     Riches, after the second day (line 16)
               1. walk  day = 2
               2. walk  day = 3
    holds      Everything is excused (line 17)
    holds      day stays within 1..5 (line 2)

    Reachable states: 5
    Claims: 4 passed, 5 broken, 0 undecided

    """
  with_tool(() => {
    expect run_command("- --order declared", input: input) == CommandResult { exit_code: 1, stdout }
  })
}

test "a scene that overflows is no way onward, but can meet a target" with scenarios {
  input = """
    flag crowned
    counter fame 0..2

    scene boast
      when fame < 2 and not crowned
      fame += 1
    scene coronation
      when not crowned
      set crowned
      fame += 1

    claim "The crown can be won": stays possible crowned
    claim "The coronation can begin": stays possible coronation plays unless crowned
    """
  stdout = """
    BROKEN     The crown can be won (line 12)
               1. boast  fame = 1
               2. boast  fame = 2
    holds      The coronation can begin (line 13)
    BROKEN     fame stays within 0..2 (line 2)
               1. boast       fame = 1
               2. boast       fame = 2
               3. coronation  fame leaves its range

    Reachable states: 5
    Claims: 1 passed, 2 broken, 0 undecided

    """
  with_tool(() => {
    expect run_command("-", input: input) == CommandResult { exit_code: 1, stdout }
  })
}

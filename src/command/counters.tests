// Counters, their ranges and their sums.
import server/scenarios { CommandResult, run_command }
import ../main { ferry, with_tool }

test "a counter can leave its range, and a new game can break a claim" with scenarios {
  input = "counter gold 0..5 = 3\nscene buy\ngold -= 2\nclaim \"Rich\": always gold > 3"
  stdout = """
    BROKEN     Rich (line 4)
               a new game already breaks it
    BROKEN     gold stays within 0..5 (line 1)
               1. buy  gold = 1
               2. buy  gold leaves its range

    Reachable states: 2
    Claims: 0 passed, 2 broken, 0 undecided

    """
  with_tool(() => {
    expect run_command("-", input: input) == CommandResult { exit_code: 1, stdout }
  })
}

test "the widest counters are followed to both ends of 32 bits" with scenarios {
  input = """
    counter up 2147473647..2147483647 = 2147483646, down -2147483648..-2147473648 = -2147483647
    scene rise
      up += 1
    scene fall
      down -= 1 if down > -2147483648
    """
  stdout = """
    BROKEN     up stays within 2147473647..2147483647 (line 1)
               1. rise  up = 2147483647
               2. rise  up leaves its range
    holds      down stays within -2147483648..-2147473648 (line 1)

    Reachable states: 4
    Claims: 1 passed, 1 broken, 0 undecided

    """
  with_tool(() => {
    expect run_command("-", input: input) == CommandResult { exit_code: 1, stdout }
  })
}

test "a counter may span 10,000, and a scene may cross all of it" with scenarios {
  input = """
    counter debt -5000..5000 = 0
    flag borrowed, repaid
    scene borrow
      when not borrowed
      set borrowed
      debt -= 5000
    scene repay
      when borrowed and not repaid
      set repaid
      debt += 10000
    claim "The debt is never repaid": never debt == 5000
    """
  stdout = """
    BROKEN     The debt is never repaid (line 11)
               1. borrow  set borrowed, debt = -5000
               2. repay   debt = 5000, set repaid
    holds      debt stays within -5000..5000 (line 1)

    Reachable states: 3
    Claims: 1 passed, 1 broken, 0 undecided

    """
  with_tool(() => {
    expect run_command("-", input: input) == CommandResult { exit_code: 1, stdout }
  })
}

test "a counter's range costs nothing if few of its values come up" with scenarios {
  low = each(0, -2_147_483_648, 2_147_473_647)
  input = """
    counter gold {low}..{low + 10_000}
    flag found, heir
    scene dig
      when not found
      set found
      gold += 1
    scene inherit
      when not heir
      set heir
      gold += 1
    claim "Poor": always gold < {low + 2}
    """
  stdout = """
    BROKEN     Poor (line 11)
               1. dig      set found, gold = {low + 1}
               2. inherit  gold = {low + 2}, set heir
    holds      gold stays within {low}..{low + 10_000} (line 1)

    Reachable states: 4
    Claims: 1 passed, 1 broken, 0 undecided

    """
  with_tool(() => {
    expect run_command("-", input: input) == CommandResult { exit_code: 1, stdout }
  })
}

test "a purchase at a price is quick, however wide both counters are" with scenarios {
  input = """
    counter gold 0..10000 = 10, price 0..10000 = 5
    flag bought
    scene buy
      when gold >= price and not bought
      gold -= price
      set bought
    """
  stdout = """
    holds      gold stays within 0..10000 (line 1)
    holds      price stays within 0..10000 (line 1)

    Reachable states: 2
    Claims: 2 passed, 0 broken, 0 undecided

    """
  order = each("auto", "declared")
  with_tool(() => {
    expect run_command("- --order {order}", input: input) == CommandResult { stdout }
  })
}

test "claims, dead ends and dead scenes among three wide counters are judged quickly"
    with scenarios {
  input = """
    counter gold 0..10000, loot 0..10000, price 0..10000 = 80
    flag found, has_sword
    scene find
      when not found
      loot += 50
      set found
    scene sell
      when loot > 0
      gold += loot
      loot = 0
    scene buy_sword
      when gold >= price
      gold -= price
      set has_sword
    scene pay_toll
      when gold > 0
      gold -= price
    claim "Loot is never kept and sold": never gold + loot > 50
    claim "The sword can be had": stays possible has_sword unless not found
    """
  stdout = """
    holds      Loot is never kept and sold (line 18)
    BROKEN     The sword can be had (line 19)
               1. find  set found, loot = 50
    BROKEN     gold stays within 0..10000 (line 1)
               1. find      set found, loot = 50
               2. sell      gold = 50, loot = 0
               3. pay_toll  gold leaves its range
    holds      loot stays within 0..10000 (line 1)
    holds      price stays within 0..10000 (line 1)

    DEAD       buy_sword (line 11)

    Reachable states: 3
    Claims: 3 passed, 2 broken, 0 undecided
    Scenes: 3 can play, 1 dead, 0 undecided

    """
  order = each("auto", "declared")
  with_tool(() => {
    expect run_command("- --dead-scenes --order {order}", input: input)
      == CommandResult { exit_code: 1, stdout }
  })
}

test "a purse with no real limit is refused" with scenarios {
  input = ferry.utf8_lossy().replace("złoty 0..3", "złoty 0..2000000000")
  stderr = "-:6: `złoty` is too wide: a counter's highest value may be at most 10,000 above its "
    + "lowest\n"
  with_tool(() => {
    expect run_command("-", input: input) == CommandResult { exit_code: 2, stderr }
    expect run_command("-", input: input.replace(" if złoty < 3", ""))
      == CommandResult { exit_code: 2, stderr }
  })
}

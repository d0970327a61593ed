import ./story { Effect, Variable, no_condition }

const key = 0
const coins = 1
const find_key = 0
const buy = 1

// Buying needs the key and costs a coin. The key is lost with the last coin.
fn shop() -> Story {
  is_broke: Condition = :compare([:plus(coins)], :equal, [:number(0)])
  Story {
    variables: [
      Variable { name: "key", kind: :flag, low: 0, high: 1, start: 0 },
      Variable { name: "coins", kind: :counter, low: 0, high: 2, start: 2 },
    ],
    scenes: [
      Scene {
        name: "find_key",
        line: 1,
        condition: :opposite(:is_set(key)),
        effects: [Effect { variable: key, value: [:number(1)], condition: no_condition() }],
      },
      Scene {
        name: "buy",
        line: 2,
        condition: :is_set(key),
        effects: [
          Effect { variable: coins, value: [:plus(coins), :number(-1)], condition: no_condition() },
          Effect { variable: key, value: [:number(0)], condition: is_broke },
        ],
      },
    ],
    claims: [],
  }
}

test "an effect sees the effects before it" {
  expect replay(shop(), [find_key, buy, buy]) is some(states)
    and states == [[0, 2], [1, 2], [1, 1], [0, 0]]
}

test "a scene can't be played when it's closed, or past a counter's range" {
  expect replay(shop(), [buy]) is none
  expect replay(shop(), [find_key, buy, buy, find_key, buy]) is none
}

test "a claim about states is broken by the state that a sequence ends in" {
  expect breaks(shop(), :state(:is_set(key)), [find_key])
  expect breaks(shop(), :state(:opposite(:is_set(key))), [])
  expect not breaks(shop(), :state(:is_set(key)), [find_key, buy, buy])
  expect not breaks(shop(), :state(:is_set(key)), [find_key, find_key])
}

test "a claim about scenes looks at the state in which the last scene begins" {
  expect breaks(shop(), :scenes([buy], :is_set(key)), [find_key, buy, buy])
  expect not breaks(shop(), :scenes([find_key], :is_set(key)), [find_key])
  expect not breaks(shop(), :scenes([buy], no_condition()), each([], [buy], [find_key]))
}

test "an overflow is blamed on its own counter, in the scene that causes it" {
  expect breaks(shop(), :overflow(coins), [find_key, buy, buy, find_key, buy])
  expect not breaks(shop(), :overflow(key), [find_key, buy, buy, find_key, buy])
  expect not breaks(shop(), :overflow(coins), [find_key, buy, buy])
}

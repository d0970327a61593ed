import ./order { Ordering }
import ./parse

fn braids_in(text: Str) -> List<Text> {
  story = parse.parse(text)
  Ordering.declared.of(story).groups
    .filter(group => group.size > 1)
    .map(group => group.map(id => story.variables[id].name).join(" "))
}

test "wide counters are braided wherever they meet" {
  head = "counter a 0..9999, narrow 0..15, b 0..9999, c 0..9999\nscene s"
  meeting = each(
    "a += b - narrow",
    "b = a",
    "when not a < b",
    "c += 1 if a + b > 9",
    "claim \"x\": never s plays when a == b",
    "claim \"x\": stays possible a == b",
    "claim \"x\": stays possible c == 1 unless a == b",
  )

  expect braids_in("{head}\n{meeting}") == ["a b"]
  expect braids_in("{head}\nwhen a > narrow and b > 3\nc += narrow if a > 0").is_empty()
}

fn shop(items: Int, high: Int, haggling: Str) -> Text {
  wares = List.filled_by(items, n => """
    counter p{n} 0..{high} = 30
    scene haggle{n}
      when p{n} > 0
      p{n} {haggling}
    scene buy{n}
      when gold >= p{n}
      gold -= p{n}
    """)

  "counter gold 0..{high} = 90\n{wares.join("\n")}"
}

test "counters are left apart if that costs little" {
  expect braids_in("counter a 0..63, b 0..63\nscene s\nwhen a >= b\na -= b").is_empty()
  expect braids_in("counter a 0..64, b 0..64\nscene s\nwhen a >= b\na -= b") == ["a b"]
}

test "many changing counters are only braided if the states are few, or the ranges are huge" {
  expect braids_in(shop(3, 100, "-= 1")) == ["gold p0 p1 p2"]
  expect braids_in(shop(4, 100, "-= 1")).is_empty()
  expect braids_in(shop(4, 100, "= 0")) == ["gold p0 p1 p2 p3"]
  expect braids_in(shop(4, 10_000, "-= 1")) == ["gold p0 p1 p2 p3"]
}

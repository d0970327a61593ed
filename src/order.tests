import big { Nat }
import ./draw { Shape }
import ./findings { Count }
import ./parse
import ./verdicts

fn Order.ids(self) -> List<VariableId> { @stage + @groups.flatten() }

fn names_in_order(text: Str) -> List<Text> {
  story = parse.parse(text)
  by_scenes(story).ids().map(id => story.variables[id].name)
}

test "every variable gets one place, however the flags are declared" (
  seed: u32,
  shape: Shape,
  shuffle: u32,
) {
  model = draw.model(seed, shape)
  story = parse.parse(model.text())
  expect by_scenes(story).ids().sorted() == declared(story).ids()
  expect names_in_order(model.text(shuffle)) == names_in_order(model.text())
}

fn count(story: Story, order: Order) -> Count {
  verdicts.judge(story, order, 2000).with_count(story, order, 2000).state_count
}

test "flags that go together are placed together, even if a finale has them all" {
  ids = List.filled_by(24, n => n)
  text = ids.map(n => "flag a{n}\n").join("")
    + ids.map(n => "flag b{n}\nscene s{n}\nset a{n}, b{n}\n").join("")
    + "scene finale\n"
    + ids.map(n => "when b{n}\n").join("")
  story = parse.parse(text)
  expect count(story, by_scenes(story)) == :exactly(Nat.from_u64(1 << 24))
  expect count(story, declared(story)) is :unknown
}

test "a counter that every quest uses goes near the bottom" {
  quests = List.filled_by(20, n => "flag a{n}\nscene s{n}\nwhen gold > 0\nset a{n}\n").join("")
  expect names_in_order("counter gold 0..3\n{quests}").last_items(4).has("gold")
}

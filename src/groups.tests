import ./parse

const sample = """
  flag met, left, on, found, helped, betrayed, sequel, unused
  counter trust 0..3, gold 0..100, act 1..2
  scene meet
    set met
  scene leave
    when met and trust == 0
    set left
  scene start
    when act == 1 and met and not left
    set on
  scene search
    when on and gold >= 2
    set found
  scene help
    when found and not betrayed and not left
    set helped
    trust += 1
  scene betray
    when found and not helped
    set betrayed
    trust -= 1
  scene follow_up
    when helped and met and not left
    set sequel
  scene finish
    when sequel
    clear sequel
  """

test "a quest's flags go together, and so do a companion's flags and trust" {
  story = parse.parse(sample)
  names =
    find(story, left_out: [10]).map(group => group.map(id => story.variables[id].name).join(" "))
  expect names == ["met trust left", "on found betrayed helped", "gold", "sequel", "unused"]
}

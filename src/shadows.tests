import ./compile { Compiled }
import ./bdd { Pool }
import ./groups { Order }
import ./parse
import ./slices { Slicer }

const sample = """
  counter act 1..3
  flag key, lucky, done, lost
  scene find
    when act == 1
    set key if lucky
  scene pray
    set lucky
  scene wait
    when act < 3
    act += 1
  scene finish
    when key and not lost
    set done
  scene stray
    set lost
  scene too_late
    when act == 3
    set done
  claim "unfinished": never act == 2 and done
  """

// Each of these is a slip that the slicer might make.
type Slip =
  | nothing
  | drops_scene(Size)
  | drops_effect(Size)
  | ignores(VariableId)
  | misses_a_way_back

fn is_accepted(slip: Slip) -> Bool {
  story = parse.parse(sample)
  order = Order { stage: [0], groups: [[1, 2, 3, 4]] }
  var pool = Pool(100)
  whole = Compiled(edit pool, story.variables, story.scenes, order)
  asked = goals.of(story, story.claims[0].forbids)
  var slice = Slicer(story, whole.spans, List.filled(5, false)).slice(asked, last_stage: 1)
  match slip {
    :drops_scene(at) => _ = (slice.ids.remove(at), slice.scenes.remove(at))
    :drops_effect(at) => slice.scenes[at].effects.clear()
    :ignores(id) => slice.is_wanted[id] = [false, false]
    :nothing | :misses_a_way_back => expect slice.ids == [0, 1, 2, 3]
  }

  if slip is :misses_a_way_back {
    circular = parse.parse("{sample}\nscene back\nwhen act == 3\nact = 2")
    return Timeline(circular, whole.outlines.stages).accepts(slice, asked)
  }

  Timeline(story, whole.outlines.stages).accepts(slice, asked)
}

expect is_accepted(:nothing)
expect not is_accepted(:drops_scene(each(0..4)))
expect not is_accepted(:drops_effect(each(0..4)))
expect not is_accepted(:ignores(each(0..5)))
expect not is_accepted(:misses_a_way_back)

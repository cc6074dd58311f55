import random
import ../model { model_with_holes }
import ../reader
import ../samples { wooden_layout }

// The pieces' numbers for each lift of up to this many, in order.
fn lifts_in(layout: Layout, max_pieces: Int) -> List<List<Int>> {
  runs = Runs.of(layout, Survey.of(layout.ends()))
  var queue = LiftQueue.new(runs), all = List<List<Size>>()
  while queue.next_batch() is some(batch) and batch.complete_up_to < max_pieces {
    expect batch.lifts.all(lift => lift.size == batch.complete_up_to + 1)
    all.extend(batch.lifts)
  }

  expect all.map(lift => lift.size).is_sorted()
  all.map(lift => lift.map(index => index + 1)).sorted()
}

test "runs from both ends leave a piece between them" {
  expect lifts_in(wooden_layout("lay 3*A"), 9) == [[1], [1, 2], [1, 3], [2, 3], [3]]
}

test "a run stops before a switch, and none starts at one" {
  expect lifts_in(wooden_layout("lay 2*A L:ab A"), 9) == [[1], [1, 2], [1, 2, 4], [1, 4], [4]]
}

test "nothing comes up from a closed loop, and nor does a piece that's joined to nothing" {
  expect lifts_in(wooden_layout(each("lay 8*E:left", "lay A", "lay 9*E:left")), 9).is_empty()
}

test "the lifts are just the sets of pieces that the rule allows, each once" (seed: u64) {
  var model = model_with_holes(seed), rng = random.new(seed)
  ends = model.ends()
  model.go_to(ends[rng.below(ends.size)].name)
  model.lay_some(edit rng, 3)
  expect lifts_in(reader.parse(model.file), 4) == model.liftable_sets(4).sorted()
}

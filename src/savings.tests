import random
import ./format
import ./model { Model }
import ./samples { link_of }

// Cuts some of the model's strong arrows, in the order of their lines.
fn cut_some(edit model: Model, seed: u64) -> Analysis {
  var heap = format.parse(model.text()), rng = random.new(~seed)
  odds = 2 + rng.below(6)
  for at in 0..model.arrows.size {
    if model.arrows[at].is_weak or rng.below(odds) > 0 { continue }
    model.arrows[at].is_cut = true
    heap = heap.cutting(link_of(model, at))
  }

  Analysis.of(heap)
}

test "each cut saves what the model gets back without it" (seed: u64) {
  var model = Model.random(seed)
  analysis = cut_some(edit model, seed)
  cuts = List.filled_by(model.arrows.size, at => at).filter(at => model.arrows[at].is_cut)
  expect of(analysis) == cuts.map(at => model.saved_by(at))
}

test "cuts are told apart across batches" {
  count = each(0, 1, 63, 64, 65, 128, 150)
  var text = "object n0 0 Node\n"
  for at in 1..=count {
    text.add("object n{at} 1 Node\nroot n{at}\nref n{at} n{at - 1}\n")
  }

  var heap = format.parse(text)
  for index in 0..count {
    heap = heap.cutting(Link { source: 0, index, target: index + 2 })
  }

  expect of(Analysis.of(heap)) == List.filled_by(count, at => at + 1)
}

test "the largest sizes are saved exactly" {
  text = "object a 9223372036854775806 A\nobject b 1 B\nroot a\nroot b\nref a b"
  heap = format.parse(text)
    .cutting(Link { source: 0, index: 1, target: 2 })
    .cutting(Link { source: 0, index: 0, target: 1 })
  expect of(Analysis.of(heap)) == [1, Int.max_value()]
}

test "one round passes every bit on, whatever the cycles" (seed: u64) {
  var model = Model.random(seed, max_things: 63)
  analysis = cut_some(edit model, seed)
  order = visiting_order(analysis)
  count = analysis.heap.objects.size
  var found = Search { masks: List.filled(count, 0), passed: List.filled(count, 0) }
  for id in order { found.masks[id] = u64(1) << id }
  for id in order { found.pass_on(analysis, id) }
  expect found.passed == found.masks
}

import graph as library
import random
import ./format
import ./model { Arrow, Model, Thing }

fn expect_the_models_tree(model: Model) {
  live = LiveGraph.of(format.parse(model.text()))
  dominators = tree_of(live)
  for upper in 1..live.objects.size {
    freed = model.freed_without(live.objects[upper])
    for node, id in live.objects { expect dominators.is_under(node, upper) == freed.has(id) }
  }
}

test "what's under an object is what the model frees without it" (seed: u64) {
  expect_the_models_tree(Model.random(seed))
}

test "so it is in every snapshot of three objects" {
  for chosen in 0..1 << 12 {
    var arrows = List<Arrow>()
    for bit in 0..12 {
      if ((chosen >> bit) & 1) == 1 {
        arrows.push(Arrow { from: bit / 3, to: 1 + bit % 3, is_weak: false })
      }
    }

    expect_the_models_tree(Model { things: List.filled(3, Thing { size: 1, kind: 0 }), arrows })
  }
}

test "a larger tree is the same as the graph library's" {
  var rng = random.new(each(0..5)), arrows = List<Arrow>()
  count = 2000
  for to in 1..=count {
    for from in [max(to - 1 - rng.below(4), 0), min(to + rng.below(30), count)] {
      arrows.push(Arrow { from, to, is_weak: false })
    }
  }

  rng.shuffle(edit arrows)
  model = Model { things: List.filled(count, Thing { size: 1, kind: 0 }), arrows }
  live = LiveGraph.of(format.parse(model.text()))
  edges = library.Graph.from_edges(count + 1, arrows.map(arrow => (arrow.from, arrow.to)))
    else panic("the arrows join things")
  expected = edges.dominators(0)
  parents = tree_of(live).parents
  for node in 1..=count {
    expect expected.immediate_dominator(live.objects[node]) == live.objects[parents[node]]
  }
}

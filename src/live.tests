import ./format
import ./model { Model }

test "the live objects are the model's, each once" (seed: u64) {
  model = Model.random(seed)
  graph = LiveGraph.of(format.parse(model.text()))
  expect graph.objects.sorted() == model.distances().keys().sorted()
  for node, id in graph.objects { expect graph.nodes[id] == node }
}

test "a weak reference is neither followed nor recorded" {
  heap =
    format.parse("object a 1 A\nobject b 1 B\nobject c 1 C\nroot a\nref a b\nweak b a\nweak b c")
  graph = LiveGraph.of(heap)
  expect graph.objects == [program, 1, 2] and graph.referrers == [[], [0], [1]]
}

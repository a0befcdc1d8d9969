import ./format
import ./model { Arrow, Model }

// Returns the names of the objects on the chain to `name`.
fn chain_to(name: Str, references: Str) -> Text? {
  heap = format.parse("object a 1 A\nobject b 1 A\nobject c 1 A\nobject d 1 A\n{references}")
  id = heap.find(name) else panic("the test names no such object")
  links = try Chains.of(heap).shortest(proof_only(heap), id)
  links.map(link => heap.objects[link.target].name).join(" ")
}

test "a root's chain is just itself" { expect chain_to("a", "root b\nref b a\nroot a") == "a" }

test "the shortest chain is chosen, from whichever root" {
  expect chain_to("d", "root a\nref a b\nref b d\nroot c\nref c d") == "c d"
}

test "of equally short chains, the one whose first different line comes earlier is chosen" {
  expect chain_to("d", "root a\nroot b\nref b d\nref a d") == "a d"
  expect chain_to("d", "root b\nroot a\nref a d\nref b d") == "b d"
  expect chain_to("d", "root a\nref b d\nref c d\nref a c\nref a b") == "a c d"
}

test "a weak reference is no shortcut" {
  expect chain_to("c", "root a\nweak a c\nref a b\nref b c") == "a b c"
}

test "what's only held weakly, or by a cycle, has no chain" {
  expect chain_to("b", "root a\nweak a b\nref b c\nref c b") is none
}

test "of a weak and a strong reference to one object, the chain names the strong one" {
  heap = format.parse("object a 1 A\nobject b 1 B\nroot a\nweak a b\nref a b")
  links = Chains.of(heap).shortest(proof_only(heap), 2)
  expect links?.last() == Link { source: 1, index: 1, target: 2 }
}

test "chains are the model's, and follow its strong arrows" (seed: u64) {
  model = Model.random(seed)
  heap = format.parse(model.text())
  chains = Chains.of(heap)
  distances = model.distances()
  for id in 1..heap.objects.size {
    links = chains.shortest(proof_only(heap), id)
    expect links?.size == distances.get(id)
    for link in links else [] {
      expect model.arrows.has(Arrow { from: link.source, to: link.target, is_weak: false })
    }

    names = (links else []).map(link => heap.reference(link).name)
    expect names == model.chain_to(id).map(at => "r{at}")
  }
}

// A slow, plain version of SPEC.md's rules, and made-up snapshots to compare it on. It shares no
// code with the program.
import random

pub data Thing { size: Int, kind: Int }
pub data Arrow { from: Int, to: Int, is_weak: Bool, is_cut: Bool = false }

fn Arrow.holds(self) -> Bool { not @is_weak and not @is_cut }

// Things are numbered from 1, and an arrow from 0 is a root.
pub data Model { things: List<Thing>, arrows: List<Arrow> }

// Mixes short arrows, which make deep trees, with long ones, which make sharing and cycles. A low
// `size_limit` makes ties.
pub fn Model.random(seed: u64, max_things: Int = 24, size_limit: Int = 1000) -> Model {
  var rng = random.new(seed)
  count = 1 + rng.below(max_things)
  var things = List<Thing>(), arrows = List<Arrow>()
  for _ in 0..count {
    things.push(Thing { size: rng.below(size_limit), kind: rng.below(3) })
  }

  for to in 1..=count {
    arrows.push(Arrow { from: max(to - 1 - rng.below(3), 0), to, is_weak: false })
  }

  for _ in 0..rng.below(count + 2) {
    arrows.push(Arrow { from: rng.below(count + 1), to: 1 + rng.below(count), is_weak: false })
  }

  for edit arrow in arrows { arrow.is_weak = arrow.from != 0 and rng.below(8) == 0 }
  rng.shuffle(edit arrows)
  Model { things, arrows }
}

// The snapshot's text, in which thing 3 is named o3, kind 1 is named T1, and the arrow at 2 is r2.
// It has no line for an arrow that's cut.
pub fn Model.text(self) -> Text {
  var text = ""
  for at, thing in @things { text.add("object o{at + 1} {thing.size} T{thing.kind}\n") }
  for at, arrow in @arrows {
    if arrow.is_cut { continue }
    keyword = if arrow.is_weak { "weak" } else { "ref" }
    text.add(if arrow.from == 0 { "root" } else { "{keyword} o{arrow.from}" })
    text.add(" o{arrow.to} r{at}\n")
  }

  text
}

// The fewest strong arrows that lead to each thing that's alive, if `removed` isn't there.
pub fn Model.distances(self, removed: Int? = none) -> Map<Int, Int> {
  var found = Map.of_pairs([(0, 0)])
  for distance in 0..@things.size {
    for arrow in @arrows {
      if not arrow.holds() or arrow.to == removed or found.has(arrow.to) { continue }
      if found.get(arrow.from) == distance { found[arrow.to] = distance + 1 }
    }
  }

  found
}

// The things that are alive, and wouldn't be without this one.
pub fn Model.freed_without(self, removed: Int) -> List<Int> {
  survivors = @distances(removed)
  @distances().keys().filter(thing => not survivors.has(thing))
}

pub fn Model.size_of(self, things: [Int]) -> Int { things.sum(thing => @things[thing - 1].size) }

pub fn Model.alive(self) -> List<Int> { @distances().keys().filter(thing => thing != 0) }

// The bytes that come back to life if the arrow at this position is restored.
pub fn Model.saved_by(self, at: Int) -> Int {
  var restored = copy self
  restored.arrows[at].is_cut = false
  @size_of(restored.alive()) - @size_of(@alive())
}

pub fn Model.total_of(self, kind: Int) -> Int { @total_of_all([kind]) }

// The bytes that some thing of one of these kinds frees.
pub fn Model.total_of_all(self, kinds: [Int]) -> Int {
  var freed = Set<Int>()
  for at, thing in @things {
    if kinds.has(thing.kind) { freed.extend(@freed_without(at + 1)) }
  }

  @size_of(freed.keys())
}

// The positions of the arrows that lead to this thing. Of all the shortest ways, it's the one whose
// first different arrow comes earliest.
pub fn Model.chain_to(self, thing: Int) -> List<Int> {
  distances = @distances()
  distance = distances.get(thing) else return []
  var ways = List<List<Int>>()
  for at, arrow in @arrows {
    if arrow.to == thing and arrow.holds() and distances.get(arrow.from) == distance - 1 {
      ways.push(@chain_to(arrow.from) + [at])
    }
  }

  ways.sorted().first() else []
}

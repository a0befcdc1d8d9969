import random
import ./format
import ./model { Model }
import ./samples { link_of }

// The sizes are powers of ten, so a total's digits show which objects it counts.
fn four_objects(references: Str) -> Analysis {
  objects = "object a 1 Node\nobject b 10 Node\nobject c 100 List\nobject d 1000 Node\n"
  Analysis.of(format.parse(objects + references))
}

fn Analysis.all_retained(self) -> List<Int> { List.filled_by(4, at => @retained(at + 1)) }

test "what two objects share belongs to the one above both" {
  analysis = four_objects("root a\nref a b\nref a c\nref b d\nref c d")
  expect analysis.all_retained() == [1111, 10, 100, 1000] and analysis.holder(4) == 1
}

test "what two roots share belongs to neither" {
  analysis = four_objects("root a\nroot b\nref a c\nref b c\nref c d")
  expect analysis.all_retained() == [1, 10, 1100, 1000] and analysis.holder(3) == program
}

test "a root isn't retained by another that refers to it" {
  expect four_objects("root a\nroot b\nroot b\nref a b\nref b c").all_retained() == [1, 110, 100, 0]
}

test "a cycle is retained by its way in" {
  analysis = four_objects("root a\nref a b\nref b c\nref c b\nref c c\nref c a")
  expect analysis.all_retained() == [111, 110, 100, 0]
}

test "a weak reference neither keeps an object alive nor shares it" {
  analysis = four_objects("root a\nref a b\nref b c\nweak a c\nweak a d")
  expect analysis.all_retained() == [111, 110, 100, 0] and not analysis.is_reachable(4)
}

test "garbage shares nothing with what's alive" {
  analysis = four_objects("root a\nref a b\nref c b\nref c d")
  expect analysis.all_retained() == [11, 10, 0, 0] and analysis.holder(4) is none
}

test "retained sizes and holders are the model's" (seed: u64) {
  model = Model.random(seed)
  analysis = Analysis.of(format.parse(model.text()))
  for id in 1..=model.things.size {
    freed = model.freed_without(id)
    expect analysis.retained(id) == model.size_of(freed)
    expect analysis.retained_count(id) == freed.size
    for other in 1..=model.things.size { expect analysis.is_held_by(other, id) == freed.has(other) }
  }
}

test "an object retains itself and all that's placed under it, and nothing else" (seed: u64) {
  analysis = Analysis.of(format.parse(Model.random(seed).text()))
  ids = List.filled_by(analysis.heap.objects.size, id => id)
  for id in ids.filter(id => analysis.is_reachable(id)) {
    below = ids.filter(other => analysis.holder(other) == id).sum(other => analysis.retained(other))
    expect analysis.retained(id) == analysis.heap.objects[id].size + below
  }
}

fn Analysis.node_total(self) -> Int { @retained_by_type(@heap.objects[1].type_id) }

test "objects that hold one another count once, even through another type" {
  analysis = four_objects("root a\nref a b\nref b a\nref b c\nref c d")
  expect analysis.node_total() == 1111
  expect [1, 2, 3, 4].map(id => analysis.is_inside_own_type(id)) == [false, true, false, true]
}

test "objects of a type that are side by side all count" {
  expect four_objects("root c\nref c a\nref c b\nref c d\nref a b").node_total() == 1011
}

test "a type's total leaves out garbage, and what none of its objects retains alone" {
  expect four_objects("root a\nroot b\nref a c\nref b c").node_total() == 11
}

test "type totals are the model's, and the outermost objects add up to them" (seed: u64) {
  model = Model.random(seed)
  analysis = Analysis.of(format.parse(model.text()))
  var sums = List.filled(analysis.heap.type_names.size, 0)
  for id, object in analysis.heap.objects {
    if not analysis.is_inside_own_type(id) { sums[object.type_id] += analysis.retained(id) }
  }

  for at, thing in model.things {
    type_id = analysis.heap.objects[at + 1].type_id
    expect analysis.retained_by_type(type_id) == model.total_of(thing.kind)
    expect analysis.retained_by_type(type_id) == sums[type_id]
  }
}

const node_and_list: List<TypeId> = [1, 2]

test "a family counts once what one of its types holds of another" {
  analysis = four_objects("root a\nref a c\nref c d")
  expect node_and_list.map(type_id => analysis.retained_by_type(type_id)) == [1101, 1100]
  expect analysis.retained_by_family(node_and_list) == 1101
}

test "a family's total leaves out garbage, and what its objects only share" {
  analysis = four_objects("object e 10000 Font\nroot a\nroot c\nref a e\nref c e")
  expect analysis.retained_by_family(node_and_list) == 101
}

test "a family's total is the model's, and that of one type in their place" (seed: u64) {
  var model = Model.random(seed), rng = random.new(~seed)
  analysis = Analysis.of(format.parse(model.text()))
  members = List.filled_by(1 + rng.below(3), _ => 1 + rng.below(model.things.size))
  kinds = members.map(id => model.things[id - 1].kind)
  total = analysis.retained_by_family(members.map(id => analysis.heap.objects[id].type_id))
  expect total == model.total_of_all(kinds)

  for edit thing in model.things {
    if kinds.has(thing.kind) { thing.kind = kinds[0] }
  }

  renamed = Analysis.of(format.parse(model.text()))
  expect total == renamed.retained_by_type(renamed.heap.objects[members[0]].type_id)
}

fn Analysis.chain_names(self, id: ObjectId) -> List<Text>? {
  @shortest_chain(id)?.map(link => copy @heap.reference(link).name)
}

test "with any cuts, the analysis is that of the file without those lines" (seed: u64) {
  var model = Model.random(seed), rng = random.new(~seed)
  var heap = format.parse(model.text())
  for _ in 0..8 {
    at = rng.below(model.arrows.size)
    arrow = model.arrows[at]
    if arrow.is_weak { continue }
    link = link_of(model, at)
    heap = if arrow.is_cut { heap.restoring(link) } else { heap.cutting(link) }
    model.arrows[at].is_cut = not arrow.is_cut

    tried = Analysis.of(heap)
    loaded = Analysis.of(format.parse(model.text()))
    for id in 0..heap.objects.size {
      expect tried.retained(id) == loaded.retained(id)
      expect tried.retained_count(id) == loaded.retained_count(id)
      expect tried.holder(id) == loaded.holder(id)
      expect tried.chain_names(id) == loaded.chain_names(id)
    }

    expect tried.type_totals == loaded.type_totals
  }
}

// A memory snapshot: the objects, their sizes and their references, and which are cut in trial.

// An object's position in `Snapshot.objects`.
pub type ObjectId = Size

// A type's position in `Snapshot.type_names`.
pub type TypeId = Size

pub type ByteCount = Int where it >= 0

// Object 0 stands for the program itself. It has no size and a type of its own, and its references
// are the roots. So every chain has the same start, and a root needs no special case.
pub const program: ObjectId = 0

pub data Reference { target: ObjectId, name: Text, is_weak: Bool }

pub data Object { name: Text, type_id: TypeId, size: ByteCount, references: List<Reference> = [] }

// Names one reference: the one at `index` among those of `source`.
pub data Link { source: ObjectId, index: Size, target: ObjectId }

// What the file gives is frozen, so that snapshots with different cuts share it.
pub type Snapshot {
  pub readonly objects: Frozen<List<Object>>,
  pub readonly type_names: Frozen<List<Text>>,
  pub readonly total_size: ByteCount,
  object_ids: Frozen<Map<Text, ObjectId>>,
  type_ids: Frozen<Map<Text, TypeId>>,
  // A cut reference keeps its place, but holds nothing. The oldest cut is first.
  pub readonly cuts: List<Link> = [],
  cut_set: Set<Link> = Set(),
}
  claim @objects.size > 0
  claim @total_size == @objects.sum(object => object.size)
  claim every object in @objects {
    every reference in object.references { reference.target < @objects.size }
  }
  claim are_indexed(@objects, @object_ids) and are_typed(@objects, @type_names, @type_ids)
  claim every link: Link { @cut_set.has(link) == @cuts.has(link) }
  claim every cut in @cuts { can_be_cut(@objects, cut) }

// Whether this is a root or a strong reference of the file.
spec fn can_be_cut(objects: [Object], link: Link) -> Bool {
  objects.get(link.source) is some(source)
    and source.references.get(link.index) is some(reference)
    and reference.target == link.target
    and not reference.is_weak
}

// Whether each object but the program is found by its name. So no two have the same name.
spec fn are_indexed(objects: [Object], ids: Map<Text, ObjectId>) -> Bool {
  opaque

  (every name, id in ids { program < id < objects.size and objects[id].name == name })
    and every id in 1..objects.size { ids.get(objects[id].name) == id }
}

// Whether each type but the program's is found by its name, and they're numbered as they first
// appear.
spec fn are_typed(objects: [Object], names: [Text], ids: Map<Text, TypeId>) -> Bool {
  opaque

  names.size > 0
    and (every name, type_id in ids { 0 < type_id < names.size and names[type_id] == name })
    and (every type_id in 1..names.size { ids.get(names[type_id]) == type_id })
    and (every type_id in 1..names.size { has_type_before(objects, type_id, objects.size) })
    and (every id, object in objects {
      object.type_id < names.size and (object.type_id == 0) == (id == program)
    })
    and every id, object in objects {
      every type_id in 1..object.type_id { has_type_before(objects, type_id, id) }
    }
}

pub spec fn has_type_before(objects: [Object], type_id: Int, end: Int) -> Bool {
  any id, object in objects { id < end and object.type_id == type_id }
}

// Two objects have the same type exactly when its name is the same, and the type with the lower
// number is the one that appears first.
pub proof fn types_go_by_name(heap: Snapshot, first: Int, second: Int) {
  require program < first < heap.objects.size, program < second < heap.objects.size

  spec one = heap.objects[first].type_id
  spec other = heap.objects[second].type_id
  claim 0 < one < heap.type_names.size and 0 < other < heap.type_names.size
  claim (one == other) == (heap.type_names[one] == heap.type_names[other])
  claim if one < other { has_type_before(heap.objects, one, second) }
}

pub proof fn names_are_distinct(heap: Snapshot) {
  claim every later in 1..heap.objects.size {
    every id in 1..later { heap.objects[id].name != heap.objects[later].name }
  }
}

pub type Refusal = name_taken | too_large

pub fn Snapshot.new() -> Snapshot {
  claim result.objects.size == 1 and result.total_size == 0 and result.cuts.is_empty()
  claim result.objects[program].size == 0 and result.objects[program].references.is_empty()

  Snapshot {
    objects: Frozen.of([Object { name: "", type_id: 0, size: 0 }]),
    type_names: Frozen.of(["(roots)"]),
    total_size: 0,
    object_ids: Frozen.of(Map()),
    type_ids: Frozen.of(Map()),
  }
}

// Leaves out `program`.
pub fn Snapshot.object_count(self) -> Size { @objects.size - 1 }

pub fn Snapshot.find(self, name: Str) -> ObjectId? {
  claim if result is some(id) { program < id < @objects.size }
  claim every id in 1..@objects.size { (result == id) == (@objects[id].name == name) }

  try @object_ids.get(name)
}

pub fn Snapshot.type_name_of(self, id: ObjectId) -> Str { @type_names[@objects[id].type_id] }

// The sizes have to add up to an Int, so that no total of some of them can overflow.
pub fn Snapshot.add_object(edit self, name: Str, size: ByteCount, type_name: Str) {
  spec is_taken = any id in 1..(old @objects).size { (old @objects)[id].name == name }
  claim fails == (is_taken or old @total_size + size > Int.max_value())
  claim if succeeds {
    @objects.size == (old @objects).size + 1
      and (old @objects).is_prefix_of(@objects)
      and (old @type_names).is_prefix_of(@type_names)
      and @total_size == old @total_size + size
      and @objects.last() is some(added)
      and added.name == name
      and added.size == size
      and @type_names.get(added.type_id) == type_name
      and added.references.is_empty()
  }

  if @object_ids.has(name) { fail Refusal.name_taken }
  @total_size = @total_size.checked_add(size) else fail Refusal.too_large

  if not @type_ids.has(type_name) {
    @type_ids.edit_value(ids => { ids[type_name] = @type_names.size })
    @type_names.edit_value(names => names.push(type_name))
  }

  @object_ids.edit_value(ids => { ids[name] = @objects.size })
  @objects.edit_value(objects => objects.push(Object { name, type_id: @type_ids[type_name], size }))
}

pub fn Snapshot.add_reference(edit self, source: ObjectId, take reference: Reference) {
  require source < @objects.size, reference.target < @objects.size
  claim @objects.size == (old @objects).size and @type_names == old @type_names
  claim every id, object in @objects {
    spec before = (old @objects)[id]
    object.name == before.name
      and object.size == before.size
      and object.type_id == before.type_id
      and object.references == before.references + if id == source { [old reference] } else { [] }
  }

  @objects.edit_value(objects => objects[source].references.push(reference))
}

pub fn Snapshot.reference(self, link: Link) -> read Reference {
  @objects[link.source].references[link.index]
}

pub fn Snapshot.is_cut(self, link: Link) -> Bool {
  claim result == @cuts.has(link)

  @cut_set.has(link)
}

// Whether this reference keeps its target alive, so long as its source is.
pub fn Snapshot.is_holding(self, link: Link) -> Bool {
  not @reference(link).is_weak and not @is_cut(link)
}

// Returns this snapshot with one more cut, unless it has that one already.
pub fn Snapshot.cutting(take self, link: Link) -> Snapshot {
  require @objects.get(link.source)?.references.get(link.index) is some(reference)
    and reference.target == link.target
    and not reference.is_weak
  claim result.objects == old @objects and result.type_names == old @type_names
  claim result.cuts == old @cuts + if (old @cuts).has(link) { [] } else { [link] }

  if @cut_set.add(link) { @cuts.push(link) }
  self
}

pub fn Snapshot.restoring(take self, link: Link) -> Snapshot {
  claim result.objects == old @objects and result.type_names == old @type_names
  claim result.cuts == (old @cuts).filter(cut => cut != link)
  claim never panics

  @cut_set.swap_remove(link)
  @cuts.retain(cut => cut != link)
  self
}

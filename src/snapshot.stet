// A memory snapshot: the objects, their sizes and their references.

// An object's position in `Snapshot.objects`.
pub type ObjectId = Size

// A type's position in `Snapshot.type_names`.
pub type TypeId = Size

pub type ByteCount = Int where it >= 0

// Object 0 stands for the program itself. It has no size and a type of its own, and its references
// are the roots. So every chain has the same start, and a root needs no special case.
pub const program: ObjectId = 0

pub data Reference { target: ObjectId, name: Text, is_weak: Bool }

pub data Object { name: Text, type_id: TypeId, size: ByteCount, references: List<Reference> = [] }

// Names one reference: the one at `index` among those of `source`.
pub data Link { source: ObjectId, index: Size, target: ObjectId }

pub type Snapshot {
  pub readonly objects: List<Object>,
  pub readonly type_names: List<Text>,
  pub readonly total_size: ByteCount,
  object_ids: Map<Text, ObjectId>,
  type_ids: Map<Text, TypeId>,
}
  claim @objects.size > 0
  claim @total_size == @objects.sum(object => object.size)
  claim every object in @objects {
    every reference in object.references { reference.target < @objects.size }
  }

pub type Refusal = name_taken | too_large

pub fn Snapshot.new() -> Snapshot {
  Snapshot {
    objects: [Object { name: "", type_id: 0, size: 0 }],
    type_names: ["(roots)"],
    total_size: 0,
    object_ids: Map(),
    type_ids: Map(),
  }
}

// Leaves out `program`.
pub fn Snapshot.object_count(self) -> Size { @objects.size - 1 }

pub fn Snapshot.find(self, name: Str) -> ObjectId? { try @object_ids.get(name) }

pub fn Snapshot.type_name_of(self, id: ObjectId) -> Str { @type_names[@objects[id].type_id] }

// The sizes have to add up to an Int, so that no total of some of them can overflow.
pub fn Snapshot.add_object(edit self, name: Str, size: ByteCount, type_name: Str) {
  if @object_ids.has(name) { fail Refusal.name_taken }
  @total_size = @total_size.checked_add(size) else fail Refusal.too_large

  if not @type_ids.has(type_name) {
    @type_ids[type_name] = @type_names.size
    @type_names.push(type_name)
  }

  @object_ids[name] = @objects.size
  @objects.push(Object { name, type_id: @type_ids[type_name], size })
}

pub fn Snapshot.add_reference(edit self, source: ObjectId, take reference: Reference) {
  require source < @objects.size, reference.target < @objects.size

  @objects[source].references.push(reference)
}

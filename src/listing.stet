// The lists that the user can look at, each in the order that it's shown in.
import ./analysis { Analysis }
import ./snapshot { ObjectId }

pub type Listing =
  // The objects that are directly under `holder` in the dominator tree.
  | holdings(holder: ObjectId, rows: List<ObjectId>)

pub fn holdings(analysis: Analysis, holder: ObjectId) -> Listing {
  :holdings(holder, ranked(analysis, id => analysis.holder(id) == holder))
}

// Returns the objects that are wanted, with those that retain most first. Ties go by own size, and
// then by their order in the file.
fn ranked(analysis: Analysis, is_wanted: fn(ObjectId) -> Bool) -> List<ObjectId> {
  objects = analysis.heap.objects
  var ids = List<ObjectId>()
  for id in 1..objects.size {
    if is_wanted(id) { ids.push(id) }
  }

  ids.sort_by_int(id => -objects[id].size)
  ids.sort_by_int(id => -analysis.retained(id))
  ids
}

pub fn Listing.row_count(self) -> Size {
  match self {
    :holdings(_, rows) => rows.size
  }
}

// Returns the object that a row stands for.
pub fn Listing.object_at(self, row: Size) -> ObjectId? {
  match self {
    :holdings(_, rows) => try rows.get(row)
  }
}

pub fn Listing.row_of(self, id: ObjectId) -> Size? {
  for row in 0..@row_count() {
    if @object_at(row) == id { return row }
  }

  none
}

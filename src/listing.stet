// The lists that the user can look at, each in the order that it's shown in.
import unicode
import ./analysis { Analysis }
import ./meaning {
  Route, are_links_from, are_links_to, family_total, instance_count, instance_size, is_alive,
  is_chain, is_link, is_nearest_holder, is_ranked, keeps_alive, leads_to, retained_size, saved_size,
  size_of, type_ranks_before, type_total,
}
import ./savings
import ./snapshot { Link, ObjectId, Snapshot, TypeId, program }

part proofs/listing

pub type Listing =
  // The objects that are directly under `holder` in the dominator tree.
  | holdings(holder: ObjectId, rows: List<ObjectId>)
  // The reachable objects of one type.
  | instances(type_id: TypeId, rows: List<ObjectId>)
  | unreachable(rows: List<ObjectId>)
  // There's a search from when the user presses /. It has a total once it has some text and finds a
  // type.
  | types(search: Text?, rows: List<TypeRow>, total: FamilyTotal?)
  // One object, and the references on one of its tabs.
  | object(id: ObjectId, tab: Tab, rows: List<Link>)
  | cuts(rows: List<CutRow>)

// Which list a Listing is, without its rows.
pub type Subject =
  | holdings(ObjectId)
  | instances(TypeId)
  | unreachable
  | types(search: Text?)
  | object(ObjectId, Tab)
  | cuts

// What a row stands for, wherever cuts move it in its list.
pub type Item = object(ObjectId) | type_id(TypeId) | link(Link)

// The count and the own size are those of the type's reachable objects.
pub data TypeRow { type_id: TypeId, count: Int = 0, own_size: Int = 0 }

// The figures that the listed types would have if they were one.
pub data FamilyTotal { retained: Int, count: Int }

pub data CutRow { link: Link, saves: Int }

pub table Tab | title: Str {
  chain       | "Shortest chain"
  incoming    | "Referenced by"
  outgoing    | "Refers to"
}

pub fn Tab.next(self) -> Tab { Tab.all[(Int(self) + 1) % Tab.all.size] }

// Returns the object that a row of this tab stands for.
pub fn Tab.end_of(self, link: Link) -> ObjectId {
  match self {
    :chain | :outgoing => link.target
    :incoming => link.source
  }
}

pub fn of(analysis: Analysis, subject: Subject) -> Listing {
  claim result.subject() == subject

  match subject {
    :holdings(holder) => holdings(analysis, holder)
    :instances(type_id) => instances(analysis, type_id)
    :unreachable => unreachable(analysis)
    :types(search) => types(analysis, search)
    :object(id, tab) => object(analysis, id, tab)
    :cuts => cuts(analysis)
  }
}

fn holdings(analysis: Analysis, holder: ObjectId) -> Listing {
  require holder < analysis.heap.objects.size

  spec heap = analysis.heap
  claim result is :holdings(shown, rows)
    and shown == holder
    and is_ranked(heap, rows)
    and every id in 1..heap.objects.size { rows.has(id) == is_nearest_holder(heap, holder, id) }

  :holdings(holder, ranked(analysis, id => analysis.holder(id) == holder))
}

fn instances(analysis: Analysis, type_id: TypeId) -> Listing {
  spec heap = analysis.heap
  claim result is :instances(shown, rows)
    and shown == type_id
    and is_ranked(heap, rows)
    and every id in 1..heap.objects.size {
      rows.has(id) == (heap.objects[id].type_id == type_id and is_alive(heap, id))
    }

  objects = analysis.heap.objects
  :instances(
    type_id,
    ranked(analysis, id => objects[id].type_id == type_id and analysis.is_reachable(id)),
  )
}

fn unreachable(analysis: Analysis) -> Listing {
  spec heap = analysis.heap
  claim result is :unreachable(rows)
    and is_ranked(heap, rows)
    and every id in 1..heap.objects.size { rows.has(id) == not is_alive(heap, id) }

  :unreachable(ranked(analysis, id => not analysis.is_reachable(id)))
}

fn cuts(analysis: Analysis) -> Listing {
  spec heap = analysis.heap
  claim result is :cuts(rows) and rows.size == heap.cuts.size and every at, row in rows {
    row.link == heap.cuts[at] and row.saves == saved_size(heap, row.link)
  }

  sizes = savings.of(analysis)
  :cuts(List.filled_by(sizes.size, at => CutRow { link: analysis.heap.cuts[at], saves: sizes[at] }))
}

// Lists the types that have a reachable object, and whose names contain `search` in any case. Those
// that retain most come first.
fn types(analysis: Analysis, search: Text?) -> Listing {
  claim result is :types(shown, rows, _)
    and shown == search
    and (every row in rows { is_type_row(analysis.heap, row) })
    and (every type_id, name in analysis.heap.type_names {
      (any row in rows { row.type_id == type_id })
        == (instance_count(analysis.heap, type_id, analysis.heap.objects.size) > 0
          and unicode.folded(name).contains(unicode.folded(search else "")))
    })
    and every later, row in rows {
      every at in 0..later {
        type_ranks_before(analysis.heap, rows[at].type_id, row.type_id)
      }
    }

  claim result is :types(_, rows, total)
    and (total is none) == ((search else "").is_empty() or rows.is_empty())
    and if total is some(figures) { is_total_of(analysis.heap, rows, figures) }

  heap = analysis.heap
  var rows = count_types(analysis)
  text = search else ""
  wanted = unicode.fold_simple(text)
  rows.retain(
    row => row.count > 0 and unicode.fold_simple(heap.type_names[row.type_id]).contains(wanted)
  )
  prove every row in rows { is_type_row(heap, row) }
  prove every later, row in rows {
    every at in 0..later { rows[at].type_id < row.type_id }
  }

  prove every type_id, name in heap.type_names {
    (any row in rows { row.type_id == type_id })
      == (instance_count(heap, type_id, heap.objects.size) > 0
        and unicode.folded(name).contains(unicode.folded(text)))
  }

  rows.sort_by_int(row => -analysis.retained_by_type(row.type_id))
  prove every row in rows {
    analysis.retained_by_type(row.type_id) == type_total(heap, row.type_id)
  }

  if text.is_empty() or rows.is_empty() { return :types(search, rows, none) }
  total = total_of(analysis, rows)
  :types(search, rows, total)
}

fn total_of(analysis: Analysis, rows: [TypeRow]) -> FamilyTotal {
  claim is_total_of(analysis.heap, rows, result)

  FamilyTotal {
    retained: analysis.retained_by_family(rows.map(row => row.type_id)),
    count: rows.sum(row => row.count),
  }
}

spec fn is_total_of(heap: Snapshot, rows: [TypeRow], total: FamilyTotal) -> Bool {
  total.retained == family_total(heap, rows.map(row => row.type_id))
    and total.count == rows.sum(row => row.count)
}

spec fn is_type_row(heap: Snapshot, row: TypeRow) -> Bool {
  row.type_id < heap.type_names.size
    and row.count == instance_count(heap, row.type_id, heap.objects.size)
    and row.own_size == instance_size(heap, row.type_id, heap.objects.size)
}

// Returns a row for every type, even one that has no reachable object.
fn count_types(analysis: Analysis) -> List<TypeRow> {
  claim result.size == analysis.heap.type_names.size
  claim every type_id, row in result { row.type_id == type_id and is_type_row(analysis.heap, row) }

  heap = analysis.heap
  var rows = List.filled_by(heap.type_names.size, type_id => TypeRow { type_id })
  for id, found in heap.objects {
    invariant every type_id, row in rows {
      row.type_id == type_id
        and row.count == instance_count(heap, type_id, id)
        and row.own_size == instance_size(heap, type_id, id)
    }

    if id == program or not analysis.is_reachable(id) { continue }
    rows[found.type_id].count += 1
    rows[found.type_id].own_size += found.size
  }

  rows
}

fn object(analysis: Analysis, id: ObjectId, tab: Tab) -> Listing {
  require id < analysis.heap.objects.size

  spec heap = analysis.heap
  claim result is :object(shown, shown_tab, rows)
    and shown == id
    and shown_tab == tab
    and match tab {
      :chain if is_alive(heap, id) => is_chain(heap, rows, program, id) and every route: Route {
        if leads_to(heap, route.objects, id) { rows.size <= route.objects.size - 1 }
      }
      :chain => rows.is_empty()
      :incoming => are_links_to(heap, rows, id)
      :outgoing => are_links_from(heap, rows, id)
    }

  :object(id, tab, match tab {
    :chain => analysis.shortest_chain(id) else []
    :incoming => links_to(analysis, id)
    :outgoing => links_from(analysis.heap, id)
  })
}

// Those that keep the object alive come first.
fn links_to(analysis: Analysis, target: ObjectId) -> List<Link> {
  spec heap = analysis.heap
  claim are_links_to(heap, result, target)

  var holding = List<Link>(), others = List<Link>()
  for source, referrer in analysis.heap.objects {
    for index, reference in referrer.references {
      invariant are_found(heap, holding, target, true, source, index)
      invariant are_found(heap, others, target, false, source, index)

      if reference.target != target { continue }
      link = Link { source, index, target }
      keeps_it = analysis.heap.is_holding(link) and analysis.is_reachable(source)
      edit links = if keeps_it { holding } else { others }
      links.push(link)
    }
  }

  holding + others
}

fn links_from(heap: Snapshot, source: ObjectId) -> List<Link> {
  claim are_links_from(heap, result, source)

  references = heap.objects[source].references
  List.filled_by(references.size, index => Link { source, index, target: references[index].target })
}

// Returns the objects that are wanted, with those that retain most first. Ties go by own size, and
// then by their order in the file.
fn ranked(analysis: Analysis, is_wanted: fn(ObjectId) -> Bool) -> List<ObjectId> {
  claim is_ranked(analysis.heap, result)
  claim every id in 1..analysis.heap.objects.size { result.has(id) == is_wanted(id) }

  objects = analysis.heap.objects
  var ids = List<ObjectId>()
  for id in 1..objects.size {
    invariant every listed in ids { 0 < listed < id }
    invariant every later in 0..ids.size {
      every at in 0..later { ids[at] < ids[later] }
    }

    invariant every done in 1..id { ids.has(done) == is_wanted(done) }

    if is_wanted(id) { ids.push(id) }
  }

  spec heap = analysis.heap
  ids.sort_by_int(id => -objects[id].size)

  // The next sort is stable, so its ties stay in this order.
  prove every later in 0..ids.size {
    every at in 0..later {
      size_of(heap, ids[at]) > size_of(heap, ids[later])
        or (size_of(heap, ids[at]) == size_of(heap, ids[later]) and ids[at] < ids[later])
    }
  }

  prove every id in 1..objects.size { ids.has(id) == is_wanted(id) }
  ids.sort_by_int(id => -analysis.retained(id))
  prove every id in ids {
    0 < id < objects.size and analysis.retained(id) == retained_size(heap, id)
  }

  ids
}

pub fn Listing.subject(self) -> Subject {
  match self {
    :holdings(holder, _) => :holdings(holder)
    :instances(type_id, _) => :instances(type_id)
    :unreachable(_) => :unreachable
    :types(search, _, _) => :types(search)
    :object(id, tab, _) => :object(id, tab)
    :cuts(_) => :cuts
  }
}

pub fn Listing.row_count(self) -> Size {
  match self {
    :holdings(_, rows) | :instances(_, rows) | :unreachable(rows) => rows.size
    :types(_, rows, _) => rows.size
    :object(_, _, rows) => rows.size
    :cuts(rows) => rows.size
  }
}

pub fn Listing.item_at(self, row: Size) -> Item? {
  match self {
    :holdings(_, rows) | :instances(_, rows) | :unreachable(rows) => :object(try rows.get(row))
    :types(_, rows, _) => :type_id(try rows.get(row)?.type_id)
    :object(_, _, rows) => :link(try rows.get(row))
    :cuts(rows) => :link(try rows.get(row)?.link)
  }
}

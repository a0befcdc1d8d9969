// A list and its selected row, and the bookmark that finds that row again.
import ./analysis { Analysis }
import ./listing { Item, Listing, Subject }
import ./snapshot { ObjectId, program }

pub data Page {
  // This is frozen because the state is copied at each key, and it may have millions of rows.
  listing: Frozen<Listing>,
  selected: Size,
  // The object by which the user came into the tree. All levels of the tree are one page, which ←
  // leaves from this object's level.
  entry: ObjectId,
}

// A chain starts with its last row selected, so that the keys act on the object that was opened.
pub fn Page.of(analysis: Analysis, subject: Subject, entry: ObjectId = program) -> Page {
  shown = listing.of(analysis, subject)
  selected = if subject is :object(_, :chain) { last_row(shown) } else { 0 }
  Page { listing: Frozen.of(shown), selected, entry }
}

fn last_row(shown: Listing) -> Size { max(shown.row_count() - 1, 0) }

// What the user has typed, on a page of types that's being searched.
pub fn Page.search(self) -> Str? {
  if @listing is :types(search, _, _) { search } else { none }
}

pub fn Page.selected_item(self) -> Item? { @listing.item_at(@selected) }

// Returns the object that the keys act on. The program isn't one.
pub fn Page.selected_object(self) -> ObjectId? {
  id = match try @selected_item() {
    :object(id) => id
    :link(link) => if @listing is :object(_, tab, _) { tab.end_of(link) } else { link.target }
    :type_id(_) => return none
  }

  if id == program { none } else { id }
}

pub fn Page.select_object(edit self, id: ObjectId) {
  if @selected_object() == id { return }  // This saves a search of millions of rows.
  @selected = row_of(@listing, :object(id)) else panic("only a listed object can be selected")
}

// Inlining makes a loop for just the kind of item that the caller looks for.
inline fn row_of(shown: Listing, item: Item?) -> Size? {
  for row in 0..shown.row_count() {
    if shown.item_at(row) == item { return row }
  }

  none
}

// A page that the user has left. It keeps no rows, since they can be listed again.
pub type Bookmark { subject: Subject, selected: Size, item: Item?, entry: ObjectId }

pub fn Page.bookmark(self) -> Bookmark {
  Bookmark {
    subject: @listing.subject(),
    selected: @selected,
    item: @selected_item(),
    entry: @entry,
  }
}

// Returns the page as it is under the present cuts.
pub fn Bookmark.reopen(self, analysis: Analysis) -> Page {
  claim result.is_at(self)

  var page = Page.of(analysis, @subject, @entry)
  page.selected = find_place(page.listing, @item, @selected)
  page
}

fn find_place(shown: Listing, item: Item?, position: Size) -> Size {
  claim keeps_place(shown, item, position, result)
  claim result < max(shown.row_count(), 1)

  if position < shown.row_count() and shown.item_at(position) == item { return position }
  row_of(shown, item) else min(position, last_row(shown))
}

pub spec fn Page.is_at(self, mark: Bookmark) -> Bool {
  @listing.subject() == mark.subject
    and @entry == mark.entry
    and keeps_place(@listing, mark.item, mark.selected, @selected)
}

// Whether `row` has the item that was at `position`. If that's gone, it has to be the row at that
// position, or the last of a shorter list.
spec fn keeps_place(shown: Listing, item: Item?, position: Size, row: Size) -> Bool {
  if any at in 0..shown.row_count() { shown.item_at(at) == item } {
    shown.item_at(row) == item and if shown.item_at(position) == item { row == position }
  } else {
    row == min(position, max(shown.row_count() - 1, 0))
  }
}

// Where the user is in the snapshot, and how she moves. This module knows nothing about the screen.
import ./analysis { Analysis }
import ./listing { Listing }
import ./snapshot { ObjectId, program }

// The listing is frozen because the state is copied at each key, and it may have millions of rows.
pub data Page { listing: Frozen<Listing>, selected: Size = 0 }

pub type App { pub readonly page: Page }

pub fn App.new(analysis: Analysis) -> App {
  App { page: Page { listing: Frozen.of(listing.holdings(analysis, program)) } }
}

pub fn App.select(edit self, row: Size) { @page.selected = row }

pub fn App.selected_object(self) -> ObjectId? { @page.listing.object_at(@page.selected) }

// Lists what the selected object holds, if it holds anything.
pub fn App.descend(edit self, analysis: Analysis) {
  id = @selected_object() else return
  if analysis.retained_count(id) <= 1 { return }
  @page = Page { listing: Frozen.of(listing.holdings(analysis, id)) }
}

// Goes up a level in the tree, and selects the object that was left.
pub fn App.ascend(edit self, analysis: Analysis) {
  match @page.listing {
    :holdings(holder, _) => @page = page_among_siblings(analysis, holder) else return
  }
}

// Returns the level of the tree that has this object, or none if it isn't in the tree.
fn page_among_siblings(analysis: Analysis, id: ObjectId) -> Page? {
  siblings = listing.holdings(analysis, try analysis.holder(id))
  selected = siblings.row_of(id) else panic("an object is among its holder's holdings")
  Page { listing: Frozen.of(siblings), selected }
}

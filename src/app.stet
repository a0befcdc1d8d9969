// Where the user is in the snapshot, and how she moves. This module knows nothing about the screen.
import ./analysis { Analysis }
import ./listing { Subject, Tab }
import ./marks
import ./page { Bookmark, Page }
import ./snapshot { Link, ObjectId, TypeId, program }
import ./trial { Trial }

pub type Dialog = keys | names | go_to(typed: Text, is_unknown: Bool)

pub type App {
  pub readonly trial: Trial,
  pub readonly page: Page,
  pub dialog: Dialog? = none,
  earlier: List<Bookmark> = [],
}
  // Only a move to a different list leaves a page to go back through.
  claim every method {
    if @earlier.size > (old @earlier).size {
      is_another_list(@page.listing.subject(), (old @page).listing.subject())
    }
  }

// A search only narrows the list of types.
spec fn is_another_list(first: Subject, second: Subject) -> Bool {
  first != second and not (first is :types(_) and second is :types(_))
}

pub fn App.new(take trial: Trial) -> App { App { page: top_page(trial.analysis), trial } }

fn top_page(analysis: Analysis) -> Page {
  Page { listing: Frozen.of(listing.holdings(analysis, program)) }
}

pub fn App.select(edit self, row: Size) { @page.selected = row }

fn App.visit(edit self, take page: Page) {
  proved require is_another_list(page.listing.subject(), @page.listing.subject())
  claim @earlier == old @earlier + [(old @page).bookmark()]

  @earlier.push(@page.bookmark())
  @page = page
}

// Returns to the page before, as it is under the present cuts.
pub fn App.close_page(edit self) {
  claim if (old @earlier).last() is some(mark) {
    @earlier + [mark] == old @earlier and @page.is_at(mark)
  }

  claim identical(@trial, old @trial)

  last = @earlier.pop() else return
  @page = last.reopen(@trial.analysis)
}

// Cuts or restores the selected root or reference, unless it's weak.
pub fn App.toggle_selected(edit self) {
  some(:link(link)) = @page.selected_item() else return
  if marks.strength_of(@trial.analysis, link) is not :weak { @toggle(link) }
}

pub fn App.restore_latest(edit self) { @toggle(@trial.analysis.heap.cuts.last() else return) }

fn App.toggle(edit self, link: Link) {
  claim @page.is_at((old @page).bookmark()) and @earlier == old @earlier

  @trial.toggle(link)
  @page = @page.bookmark().reopen(@trial.analysis)
}

// Lists what this object holds, if it holds anything.
pub fn App.descend(edit self, id: ObjectId) {
  if @trial.analysis.retained_count(id) <= 1 { return }
  below = Frozen.of(listing.holdings(@trial.analysis, id))
  if @page.listing is :holdings(_, _) {
    @page = Page { listing: below, entry: @page.entry }
  } else {
    @visit(Page { listing: below, entry: id })
  }
}

// Goes up a level in the tree and selects the object that was left, or else closes the page.
pub fn App.step_back(edit self) {
  if @page.listing is :holdings(holder, _) and holder != @page.entry {
    // Cuts may have taken this object out of the tree, or out from under the entry.
    analysis = @trial.analysis
    above = page_among_siblings(analysis, holder) else top_page(analysis)
    entry = if analysis.is_held_by(holder, @page.entry) { @page.entry } else { program }
    @page = Page { ..above, entry }
  } else {
    @close_page()
  }
}

// Shows the selected object in its level of the tree, from which the user can step up to the roots.
pub fn App.show_in_tree(edit self) {
  if @page.listing is :holdings(_, _) {
    @page.entry = program
  } else if @page.selected_object() is some(id) {
    @visit(page_among_siblings(@trial.analysis, id) else return)
  }
}

// Returns the level of the tree that has this object, or none if it isn't in the tree.
fn page_among_siblings(analysis: Analysis, id: ObjectId) -> Page? {
  var siblings = Page { listing: Frozen.of(listing.holdings(analysis, try analysis.holder(id))) }
  siblings.select_object(id)
  siblings
}

// Shows this object's shortest chain, unless that's on the screen already.
pub fn App.open(edit self, id: ObjectId) {
  if @page.listing is :object(shown, :chain, _) and shown == id { return }
  @visit(object_page(@trial.analysis, id, :chain))
}

// Opens the object that has this ID, or else says in the dialog that there's none.
pub fn App.go_to(edit self, typed: Str) {
  if @trial.analysis.heap.find(typed.trim()) is some(id) {
    @dialog = none
    @open(id)
  } else {
    @dialog = :go_to(typed, true)
  }
}

pub fn App.next_tab(edit self) {
  if @page.listing is :object(id, tab, _) { @page = object_page(@trial.analysis, id, tab.next()) }
}

// A chain starts with its last row selected, so that the keys act on the object that was opened.
fn object_page(analysis: Analysis, id: ObjectId, tab: Tab) -> Page {
  links = listing.object(analysis, id, tab)
  selected = if tab is :chain { max(links.row_count() - 1, 0) } else { 0 }
  Page { listing: Frozen.of(links), selected }
}

pub fn App.list_types(edit self) {
  if @page.listing is :types(_, _, _) { return }
  @visit(Page { listing: Frozen.of(listing.types(@trial.analysis, none)) })
}

// Lists the types that match, in place of any list of types that's on the screen.
pub fn App.search_types(edit self, search: Str) {
  page = Page { listing: Frozen.of(listing.types(@trial.analysis, search)) }
  if @page.listing is :types(_, _, _) { @page = page } else { @visit(page) }
}

pub fn App.filter_by(edit self, type_id: TypeId) {
  if @page.listing is :instances(shown, _) and shown == type_id { return }
  @visit(Page { listing: Frozen.of(listing.instances(@trial.analysis, type_id)) })
}

// Lists the objects of this one's type, and selects it among them.
pub fn App.filter_like(edit self, id: ObjectId) {
  require id < @trial.analysis.heap.objects.size, @trial.analysis.is_reachable(id)

  @filter_by(@trial.analysis.heap.objects[id].type_id)
  @page.select_object(id)
}

pub fn App.list_unreachable(edit self) {
  if @page.listing is :unreachable(_) { return }
  @visit(Page { listing: Frozen.of(listing.unreachable(@trial.analysis)) })
}

pub fn App.list_cuts(edit self) {
  if @page.listing is :cuts(_) { return }
  @visit(Page { listing: Frozen.of(listing.cuts(@trial.analysis)) })
}

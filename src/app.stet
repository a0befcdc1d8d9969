// Where the user is in the snapshot, and how she moves. This module knows nothing about the screen.
import ./listing { Subject }
import ./marks
import ./page { Bookmark, Page }
import ./snapshot { Link, ObjectId, program }
import ./trial { Trial }

pub type Dialog = keys | names | go_to(typed: Text, is_unknown: Bool)

pub type App {
  pub readonly trial: Trial,
  pub readonly page: Page,
  pub dialog: Dialog? = none,
  earlier: List<Bookmark> = [],
}
  // Only a move to a different list leaves a page to go back through.
  claim every method {
    if @earlier.size > (old @earlier).size {
      is_another_list(@page.listing.subject(), (old @page).listing.subject())
    }
  }

// A search only narrows the list of types.
spec fn is_another_list(first: Subject, second: Subject) -> Bool {
  first != second and not (first is :types(_) and second is :types(_))
}

pub fn App.new(take trial: Trial) -> App {
  App { page: Page.of(trial.analysis, :holdings(program)), trial }
}

pub fn App.select(edit self, row: Size) { @page.selected = row }

// Shows this list, unless it's on the screen already, and leaves a bookmark for the way back.
pub fn App.open(edit self, subject: Subject) {
  claim @page.listing.subject() == subject
  claim @earlier
    == if is_another_list(subject, (old @page).listing.subject()) {
      old @earlier + [(old @page).bookmark()]
    } else {
      old @earlier
    }

  shown = @page.listing.subject()
  if subject == shown { return }

  // One list of types takes the place of another, so that Esc leaves both.
  if subject is not :types(_) or shown is not :types(_) { @earlier.push(@page.bookmark()) }
  @page = Page.of(@trial.analysis, subject)
}

// Esc returns to the page before, as it is under the present cuts.
pub fn App.go_back(edit self) {
  claim if (old @earlier).last() is some(mark) {
    @earlier + [mark] == old @earlier and @page.is_at(mark)
  }

  claim identical(@trial, old @trial)

  last = @earlier.pop() else return
  @page = last.reopen(@trial.analysis)
}

// ← goes up a level in the tree and selects the object that was left, or else goes back.
pub fn App.go_up_or_back(edit self) {
  :holdings(left) = @page.listing.subject() else return @go_back()
  if left == @page.entry { return @go_back() }

  // Cuts may have taken this object out from under the entry, or out of the tree.
  entry = if @trial.analysis.is_held_by(left, @page.entry) { @page.entry } else { program }
  holder = @trial.analysis.holder(left)
  @page = Page.of(@trial.analysis, :holdings(holder else program), entry)
  if holder is not none { @page.select_object(left) }
}

// Lists what this object holds, if it holds anything.
pub fn App.descend(edit self, id: ObjectId) {
  if @trial.analysis.retained_count(id) <= 1 { return }
  if @page.listing is :holdings(_, _) {
    @page = Page.of(@trial.analysis, :holdings(id), @page.entry)
  } else {
    @open(:holdings(id))
    @page.entry = id
  }
}

// Shows this object in its level of the tree, from which the user can step up to the roots.
pub fn App.show_in_tree(edit self, id: ObjectId) {
  @open(:holdings(@trial.analysis.holder(id) else return))
  @page.entry = program
  @page.select_object(id)
}

// Lists the objects of this one's type, and selects it among them.
pub fn App.filter_like(edit self, id: ObjectId) {
  require id < @trial.analysis.heap.objects.size, @trial.analysis.is_reachable(id)

  @open(:instances(@trial.analysis.heap.objects[id].type_id))
  @page.select_object(id)
}

// Opens the object that has this ID, or else says in the dialog that there's none.
pub fn App.go_to(edit self, typed: Str) {
  if @trial.analysis.heap.find(typed.trim()) is some(id) {
    @dialog = none
    @open(:object(id, :chain))
  } else {
    @dialog = :go_to(typed, true)
  }
}

pub fn App.next_tab(edit self) {
  :object(id, tab) = @page.listing.subject() else return
  @page = Page.of(@trial.analysis, :object(id, tab.next()))
}

// Cuts or restores the selected root or reference, unless it's weak.
pub fn App.toggle_selected(edit self) {
  some(:link(link)) = @page.selected_item() else return
  if marks.strength_of(@trial.analysis, link) is not :weak { @toggle(link) }
}

pub fn App.restore_latest(edit self) { @toggle(@trial.analysis.heap.cuts.last() else return) }

fn App.toggle(edit self, link: Link) {
  claim @page.is_at((old @page).bookmark()) and @earlier == old @earlier

  @trial.toggle(link)
  @page = @page.bookmark().reopen(@trial.analysis)
}

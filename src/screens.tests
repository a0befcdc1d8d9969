// Compares whole screens with the model's pages, on made-up snapshots.
import random
import /test/keys { down, enter, escape, tab }
import ./explorer { Explorer }
import ./frames { box_lines, highlighted_tabs, page_lines, selected_row }
import ./model { Model }
import ./model_keys { Key, Walk }
import ./model_pages { Pages, Place }

// The screen is large enough for every row and every trail of this many things.
const max_things = 12
const screen_size = (90, 36)

type Sizes = zero | often_tied | varied

table size_limit(sizes: Sizes) -> Int {
  :zero       => 1
  :often_tied => 3
  :varied     => 1000
}

// This starts from the top of the tree.
fn expect_every_page(take explorer: Explorer, pages: Pages) {
  expect page_lines(explorer.press("")) == pages.lines(:level(0))
  expect page_lines(explorer.press("u")) == pages.lines(:garbage)
  expect page_lines(explorer.press("c")) == pages.lines(:cuts)
  expect page_lines(explorer.press("t")) == pages.lines(:kinds(none))
  for thing in pages.things() {
    expect page_lines(explorer.press("go{thing}{enter}")) == pages.lines(:thing(thing, :chain))
    expect page_lines(explorer.press(tab)) == pages.lines(:thing(thing, :referrers))
    expect page_lines(explorer.press(tab)) == pages.lines(:thing(thing, :references))
    if pages.holder(thing) is some(holder) {
      expect page_lines(explorer.press("{tab}s")) == pages.lines(:level(holder))
      expect page_lines(explorer.press("f")) == pages.lines(:kind(pages.kind_of(thing)))
    }
  }
}

test "every page is the model's" (seed: u64, sizes: Sizes) {
  pages = Pages.of(Model.random(seed, max_things, size_limit(sizes)))
  expect_every_page(Explorer.new(pages.model.text(), screen_size), pages)
}

// Presses x on some of the arrows, under "Referenced by".
fn cut_some(edit explorer: Explorer, edit pages: Pages, edit rng: random.Rng) {
  for _ in 0..=rng.below(6) {
    at = rng.below(pages.model.arrows.size)
    arrow = pages.model.arrows[at]
    row = pages.rows(:thing(arrow.to, :referrers)).find_where(row => row.arrow == at)
      else panic("every arrow is listed")
    _ = explorer.press("go{arrow.to}{enter}{tab}{down.repeat(row)}x{escape}")
    if not arrow.is_weak { pages = pages.toggled(at) }
  }
}

test "with any cuts, every page is the model's" (seed: u64, sizes: Sizes) {
  var pages = Pages.of(Model.random(seed, max_things, size_limit(sizes)))
  var explorer = Explorer.new(pages.model.text(), screen_size), rng = random.new(~seed)
  cut_some(edit explorer, edit pages, edit rng)
  expect_every_page(explorer, pages)
}

test "once the cuts are restored in any order, every page is as it was" (seed: u64, sizes: Sizes) {
  before = Pages.of(Model.random(seed, max_things, size_limit(sizes)))
  var explorer = Explorer.new(before.model.text(), screen_size), rng = random.new(~seed)
  var pages = copy before
  cut_some(edit explorer, edit pages, edit rng)
  for count in reverse 1..=pages.cuts.size {
    _ = explorer.press("c{down.repeat(rng.below(count))}x{escape}")
  }

  expect_every_page(explorer, before)
}

test "a search lists the model's types" (seed: u64, sizes: Sizes) {
  pages = Pages.of(Model.random(seed, max_things, size_limit(sizes)))
  var explorer = Explorer.new(pages.model.text(), screen_size)
  for search in ["", "t", "T1", "t2", "0", "1t"] {
    expect page_lines(explorer.press("/{search}")) == pages.lines(:kinds(search))
    expect page_lines(explorer.press(escape)) == pages.lines(:level(0))
  }
}

test "a search's total is the model's at each letter, and as cuts change" (
  seed: u64,
  sizes: Sizes,
) {
  var model = Model.random(seed, max_things, size_limit(sizes)), rng = random.new(~seed)

  // These names overlap, so that a search can find several types and leave others out.
  for edit thing in model.things { thing.kind = [0, 1, 2, 10, 12, 21][rng.below(6)] }
  var pages = Pages.of(model), explorer = Explorer.new(model.text(), screen_size)
  cut_some(edit explorer, edit pages, edit rng)
  for search in ["t12", "21", "0", "10", "root"] {
    _ = explorer.press("/")
    for typed in 1..=search.size {
      place = Place.kinds(search[..typed])
      expect page_lines(explorer.press(search[typed - 1..typed])) == pages.lines(place)
      if not pages.rows(place).is_empty() and rng.below(2) == 0 and pages.cuts.last() is some(at) {
        pages = pages.toggled(at)
        expect page_lines(explorer.press("{enter}z{escape}")) == pages.lines(place)
      }
    }

    _ = explorer.press(escape)
  }
}

// The keys come from the seed, since a generated list is usually too short to get deep in the tree.
fn expect_the_models_walk(seed: u64, sizes: Sizes, keys: [Key]) {
  var walk = Walk.new(Pages.of(Model.random(seed, max_things, size_limit(sizes))))
  var explorer = Explorer.new(walk.pages.model.text(), screen_size), rng = random.new(~seed)
  for _ in 0..80 {
    var typed = ""
    if rng.below(16) == 0 {
      thing = 1 + rng.below(walk.pages.things().size)
      walk.open(thing)
      typed = "go{thing}{enter}"
    } else {
      key = keys[rng.below(keys.size)]
      walk.press(key)
      typed = key.bytes
    }

    frame = explorer.press(typed)
    expect page_lines(frame) == walk.pages.lines(walk.place())
    expect selected_row(frame) == (walk.selected_row()?.line else "")
    expect highlighted_tabs(frame) == walk.place().highlighted_tabs()
    if rng.below(4) == 0 {
      expect box_lines(explorer.press("i"), "Full names") == walk.box_lines()
      expect explorer.press("i").runs() == frame.runs()
    }
  }
}

test "after any keys, the page and the selected row are the model's" (seed: u64, sizes: Sizes) {
  keys = Key.all.filter(key => key is not :cut | :restore | :cuts)
  expect_the_models_walk(seed, sizes, keys + [Key.right, :right, :left, :left])
}

test "so they are when the keys cut and restore too" (seed: u64, sizes: Sizes) {
  often = [Key.cut, :cut, :cut, :enter, :home, :right, :right, :left, :left, :escape]
  expect_the_models_walk(seed, sizes, Key.all[..] + often)
}

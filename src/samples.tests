// The snapshots, names and runs of keys that several test files start from.
import random
import /test/keys { enter, right }
import ./model { Model }
import ./snapshot { Link }

pub const closed_tab: [u8] = embed "../examples/closed-tab.txt"
pub const long_names: [u8] = embed "../examples/long-names.txt"
pub const two_leaks: [u8] = embed "../examples/two-leaks.txt"

// In the closed tab, these keys select its document, and cut the reference that leaks it.
pub const to_document = right.repeat(4)
pub const cut_the_leak = "gnews-doc{enter}x"

// In the two leaks, these keys open the document and cut both.
pub const cut_both_leaks = "gdoc{enter}xx"

// Makes up a name from pieces that are narrow, wide, accented or joined.
pub fn random_name(edit rng: random.Rng, piece_limit: Int, has_spaces: Bool = false) -> Text {
  var pieces: List<Text> = ["T", "::", "<", "é", "e\u{301}", "型", "👩\u{200d}🔬"], name = "n"
  if has_spaces { pieces.append([", x", "\tx"]) }
  for _ in 0..rng.below(piece_limit) { name.add(pieces[rng.below(pieces.size)]) }
  name
}

// The program's link for the model's arrow at this position.
pub fn link_of(model: Model, at: Int) -> Link {
  arrow = model.arrows[at]
  index = model.arrows[..at].count(earlier => earlier.from == arrow.from)
  Link { source: arrow.from, index, target: arrow.to }
}

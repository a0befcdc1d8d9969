// Browses long lists and repeats cuts in the built program, and checks that its peak memory holds.
import ./driver { Driver }
import ./keys { enter, escape, right, tab }

fn load(snapshot: Str) -> Driver {
  var program = Driver.start(snapshot)
  program.press("", "Held by the roots")
  program
}

fn quit_and_check(take program: Driver, take baseline: Driver, work: Str) {
  after = program.quit() else panic("the peak after {work} isn't known")
  before = baseline.quit() else panic("the peak before {work} isn't known")
  if after > before + before / 4 {
    panic("{work} took the peak from {before >> 20} MiB to {after >> 20} MiB")
  }
}

fn a_million_under_one_root() -> Text {
  var snapshot = "object top 8 Top\nroot top\n"
  for at in 0..1_000_000 { snapshot.add("object n{at} 8 Node\nref top n{at}\n") }
  snapshot
}

fn alternate_between_two_lists(snapshot: Str) {
  var program = load(snapshot)
  program.press(right, "Held by Top top")
  for _ in 0..50 {
    program.press("f", "Type Node")
    program.press("s", "Held by Top top")
  }

  for _ in 0..50 {
    program.press(escape, "Type Node")
    program.press(escape, "Held by Top top")
  }

  quit_and_check(program, load(snapshot), "f and s")
}

// Every list here is long enough that keeping the rows of any one of them would pass the limit.
fn leave_every_kind_of_list() {
  var snapshot = "object hub 1 Hub\nobject n0 1 Node\nroot hub\nroot n0\n"
  for at in 1..=100_000 {
    snapshot.add("object n{at} 1 Node\nref n{at - 1} n{at}\nobject dead{at} 1 Node\n")
    snapshot.add("object s{at} 1 Spoke{at}\nref hub s{at} outward\nref s{at} hub inward\n")
  }

  var program = load(snapshot)
  for _ in 0..100 {
    program.press("gn100000{enter}", "holder is Node n99999.")
    program.press("f", "Type Node")
    program.press("ghub{enter}{tab}", "inward")
    program.press("ghub{enter}{tab}{tab}", "outward")
    program.press("s", "Held by Hub hub")
    program.press("t", "A total leaves out")
    program.press("u", "No root keeps these alive")
    program.press("/{enter}", "Type Hub")
  }

  quit_and_check(program, load(snapshot), "every kind of list")
}

fn cut_and_restore(snapshot: Str, times: Int) -> Driver {
  var program = load(snapshot)
  program.press(enter, "It's a root.")
  for _ in 0..times {
    program.press("x", "1 cut frees 8,000,008 bytes in 1,000,001 objects")
    program.press("", "The cuts free it.")
    program.press("z", "It retains 8,000,008 bytes")
  }

  program
}

fn main() {
  leave_every_kind_of_list()
  million = a_million_under_one_root()
  alternate_between_two_lists(million)
  quit_and_check(cut_and_restore(million, 11), cut_and_restore(million, 1), "x and z")
}

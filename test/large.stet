// Runs the built program on a million objects.
import random
import tasks
import ./driver { Driver }
import ./keys { end, enter, escape, home, right, tab, up }

const closed_tab: Str = embed "../examples/closed-tab.txt"
const task_count = 500_000

// A queue of half a million tasks, each with a payload that a registry holds too, and a reference
// to one shared object. So the tree is both very deep and very wide, and a simpler way of building
// it would take quadratic time.
fn snapshot() -> Text {
  var text = "object registry 0 Registry\nobject shape 0 Shape\nroot registry\nroot task0\n"
  for at in 0..task_count {
    text.add("object task{at} 10 Task\nobject payload{at} 1 Payload\n")
    text.add("ref registry payload{at}\nref task{at} payload{at} data\nref task{at} shape\n")
    if at > 0 {
      text.add("ref task{at - 1} task{at} next\nref task{at} task{at - 1} previous\n")
    }
  }

  text
}

fn visit_each_page() {
  var program = Driver.start(snapshot())
  program.press("", "They keep 5,500,000 bytes in 1,000,002 objects alive.")
  program.press(right, "It retains 5,000,000 bytes in 500,001 objects")
  program.press("/task{enter}", "It has 500,000 objects, and a total of 5,000,000 bytes retained.")
  program.press("{end}{enter}", "Its nearest holder is Task task499998.")
  program.press(home, "4,999,990")
  program.press("{end}s", "Held by Task task499998")
  program.press("gshape{enter}{tab}{end}", "task499999")
  program.press("u", "0 bytes in 0 objects")
  program.press("gtask250000{enter}x", "1 cut frees 2,500,000 bytes in 250,000 objects")
  program.press("gtask0{enter}x", "2 cuts free 5,000,000 bytes in 500,001 objects")
  program.press("gregistry{enter}x", "3 cuts free 5,500,000 bytes in 1,000,002 objects")
  program.press("c", "2,750,000")
  program.press("x", "2 cuts free 5,500,000 bytes in 1,000,002 objects")
  program.press("z", "1 cut frees 5,000,000 bytes in 500,001 objects")
  _ = program.quit()
}

fn total_a_thousand_types() {
  var text = "object heap 0 Heap\nroot heap\n"
  for at in 0..1_000_000 { text.add("object n{at} 8 Node{at % 1000}\nref heap n{at}\n") }

  all = "Total: 8,000,000 bytes retained by 1,000,000 objects of 1,000 types"
  var program = Driver.start(text)
  program.press("", "Held by the roots")
  program.press("/", "Search:")
  for (search, total) in [
    ("n", all),
    ("no", all),
    ("nod", all),
    ("node", all),
    ("node9", "Total: 888,000 bytes retained by 111,000 objects of 111 types"),
    ("node99", "Total: 88,000 bytes retained by 11,000 objects of 11 types"),
  ] {
    start = Clock.monotonic()
    program.press(search.last_bytes(1), "Search: {search}")
    program.press("", total)
    elapsed = Clock.monotonic() - start
    if elapsed > 1s { panic("the last letter of {search} took {elapsed}") }
  }

  program.press(enter, "Type Node99")
  _ = program.quit()
}

fn type_ahead_of_a_cut() {
  node_count = 1_000_000
  var text = "{closed_tab}root n0\n", rng = random.new(1)
  for at in 0..node_count {
    text.add("object n{at} 8 Node\n")
    for _ in 0..3 { text.add("ref n{at} n{rng.below(node_count)}\n") }
  }

  var program = Driver.start(text)
  program.press("", "Held by the roots")
  program.press("gon-resize{enter}gmail-doc{enter}", "Its nearest holder is Tab mail-tab.")

  // These are typed apart, but the cut outlasts the pauses.
  for key in ["x", escape, up] {
    program.press(key, "")
    _ = tasks.sleep(100ms)
  }

  program.press("x", "2 cuts free 14,816,224 bytes in 18 objects")
  program.press("", "╭ Listener on-resize")
  program.press("", "The cuts free it.")
  _ = program.quit()
}

fn main() {
  visit_each_page()
  total_a_thousand_types()
  type_ahead_of_a_cut()
}

// Follows README.md's examples in the built program.
import ./driver { Driver }
import ./keys { enter, right }

const closed_tab: Str = embed "../examples/closed-tab.txt"
const two_leaks: Str = embed "../examples/two-leaks.txt"

fn follow_the_memory() {
  var program = Driver.start(closed_tab)
  program.press("", "Held by the roots")
  program.press(right.repeat(4), "Held by Closure relayout")
  program.press(enter, "captured document")
  _ = program.quit()
}

fn try_a_fix() {
  var program = Driver.start(two_leaks)
  program.press("", "Held by the roots")
  program.press("gdoc{enter}x", "Its nearest holder is Element body.")
  program.press("x", "The cuts free it.")
  program.press("c", "Saves")
  _ = program.quit()
}

fn main() {
  follow_the_memory()
  try_a_fix()
}

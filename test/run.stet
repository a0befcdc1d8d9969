// Follows README.md's example in the built program.
import ./driver { Driver }

const closed_tab: Str = embed "../examples/closed-tab.txt"

fn main() {
  var program = Driver.start(closed_tab)
  program.press("", "Held by the roots")
  program.press("\x1b[C".repeat(4), "Held by Closure relayout")
  program.press("\r", "captured document")
  _ = program.quit()
}

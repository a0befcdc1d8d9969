// Browses long lists in the built program, and compares its peak memory with that after loading.
import ./driver { Driver }

const right = "\x1b[C"
const escape = "\x1b"

fn load(snapshot: Str) -> Driver {
  var program = Driver.start(snapshot)
  program.press("", "Held by the roots")
  program
}

fn quit_and_check(take program: Driver, snapshot: Str, pages: Str) {
  browsed = program.quit() else panic("the peak after browsing isn't known")
  loaded = load(snapshot).quit() else panic("the peak after loading isn't known")
  if browsed > loaded + loaded / 4 {
    panic("{pages} took the peak from {loaded >> 20} MiB to {browsed >> 20} MiB")
  }
}

fn alternate_between_two_lists() {
  var snapshot = "object top 1 Top\nroot top\n"
  for at in 0..1_000_000 { snapshot.add("object n{at} 8 Node\nref top n{at}\n") }
  var program = load(snapshot)
  program.press(right, "Held by Top top")
  for _ in 0..50 {
    program.press("f", "Type Node")
    program.press("s", "Held by Top top")
  }

  for _ in 0..50 {
    program.press(escape, "Type Node")
    program.press(escape, "Held by Top top")
  }

  quit_and_check(program, snapshot, "f and s")
}

fn main() { alternate_between_two_lists() }

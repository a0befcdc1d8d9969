// Browses long lists in the built program, and compares its peak memory with that after loading.
import ./driver { Driver }

const right = "\x1b[C"
const escape = "\x1b"

fn load(snapshot: Str) -> Driver {
  var program = Driver.start(snapshot)
  program.press("", "Held by the roots")
  program
}

fn quit_and_check(take program: Driver, snapshot: Str, pages: Str) {
  browsed = program.quit() else panic("the peak after browsing isn't known")
  loaded = load(snapshot).quit() else panic("the peak after loading isn't known")
  if browsed > loaded + loaded / 4 {
    panic("{pages} took the peak from {loaded >> 20} MiB to {browsed >> 20} MiB")
  }
}

fn alternate_between_two_lists() {
  var snapshot = "object top 1 Top\nroot top\n"
  for at in 0..1_000_000 { snapshot.add("object n{at} 8 Node\nref top n{at}\n") }
  var program = load(snapshot)
  program.press(right, "Held by Top top")
  for _ in 0..50 {
    program.press("f", "Type Node")
    program.press("s", "Held by Top top")
  }

  for _ in 0..50 {
    program.press(escape, "Type Node")
    program.press(escape, "Held by Top top")
  }

  quit_and_check(program, snapshot, "f and s")
}

// Every list here is long enough that keeping the rows of any one of them would pass the limit.
fn leave_every_kind_of_list() {
  var snapshot = "object hub 1 Hub\nobject n0 1 Node\nroot hub\nroot n0\n"
  for at in 1..=100_000 {
    snapshot.add("object n{at} 1 Node\nref n{at - 1} n{at}\nobject dead{at} 1 Node\n")
    snapshot.add("object s{at} 1 Spoke{at}\nref hub s{at} outward\nref s{at} hub inward\n")
  }

  var program = load(snapshot)
  for _ in 0..100 {
    program.press("gn100000\r", "holder is Node n99999.")
    program.press("f", "Type Node")
    program.press("ghub\r\t", "inward")
    program.press("ghub\r\t\t", "outward")
    program.press("s", "Held by Hub hub")
    program.press("t", "A type counts each byte once")
    program.press("u", "No root keeps these alive")
    program.press("/\r", "Type Hub")
  }

  quit_and_check(program, snapshot, "every kind of list")
}

fn main() {
  leave_every_kind_of_list()
  alternate_between_two_lists()
}

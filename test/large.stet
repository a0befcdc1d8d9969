// Visits each page of the built program on a million objects.
//
// They're a queue of half a million tasks, each with a payload that a registry holds too, and a
// reference to one shared object. So the tree is both very deep and very wide, and a simpler way of
// building it would take quadratic time.
import ./driver { Driver }

const task_count = 500_000

fn snapshot() -> Text {
  var text = "object registry 0 Registry\nobject shape 0 Shape\nroot registry\nroot task0\n"
  for at in 0..task_count {
    text.add("object task{at} 10 Task\nobject payload{at} 1 Payload\n")
    text.add("ref registry payload{at}\nref task{at} payload{at} data\nref task{at} shape\n")
    if at > 0 {
      text.add("ref task{at - 1} task{at} next\nref task{at} task{at - 1} previous\n")
    }
  }

  text
}

fn main() {
  var program = Driver.start(snapshot())
  program.press("", "They keep 5,500,000 bytes in 1,000,002 objects alive.")
  program.press("\x1b[C", "It retains 5,000,000 bytes in 500,001 objects")
  program.press("/task\r", "It has 500,000 objects, and a total of 5,000,000 bytes retained.")
  program.press("\x1b[F\r", "Its nearest holder is Task task499998.")
  program.press("\x1b[H", "4,999,990")
  program.press("\x1b[Fs", "Held by Task task499998")
  program.press("gshape\r\t\x1b[F", "task499999")
  program.press("u", "0 bytes in 0 objects")
  program.press("gtask250000\rx", "1 cut frees 2,500,000 bytes in 250,000 objects")
  program.press("gtask0\rx", "2 cuts free 5,000,000 bytes in 500,001 objects")
  program.press("gregistry\rx", "3 cuts free 5,500,000 bytes in 1,000,002 objects")
  program.press("c", "2,750,000")
  program.press("x", "2 cuts free 5,500,000 bytes in 1,000,002 objects")
  program.press("z", "1 cut frees 5,000,000 bytes in 500,001 objects")
  _ = program.quit()
}

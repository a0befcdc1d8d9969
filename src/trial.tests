import ./format

test "what's freed leaves out what was unreachable in the file" {
  objects = "object a 1 A\nobject b 10 A\nobject c 100 A\nobject junk 1000 A\n"
  var trial = Trial.of(format.parse(objects + "root a\nref a b\nref b c\nweak b junk\nref junk c"))
  link = Link { source: 1, index: 0, target: 2 }
  trial.toggle(link)
  expect trial.freed_size() == 110 and trial.freed_count() == 2
  expect [1, 2, 3, 4].map(id => trial.frees(id)) == [false, true, true, false]
  trial.toggle(link)
  expect trial.freed_size() == 0 and trial.freed_count() == 0 and not trial.frees(2)
}

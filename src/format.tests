import random
import ./model { Model }

test "objects, roots and references are read, in any order" {
  heap = parse("""
    # A comment, and then a blank line.

    ref tab cache the cache
    root tab open tabs
    object tab 64 Tab
      object\tcache   100  HashMap<int, Tab*>
    weak cache tab
    """)
  expect heap.object_count() == 2 and heap.total_size == 164
  expect heap.find("tab") == 1 and heap.find("cache") == 2 and heap.find("") is none
  expect heap.type_name_of(2) == "HashMap<int, Tab*>" and heap.objects[2].size == 100
  expect heap.objects.map(object => object.references) == [
    [Reference { target: 1, name: "open tabs", is_weak: false }],
    [Reference { target: 2, name: "the cache", is_weak: false }],
    [Reference { target: 1, name: "", is_weak: true }],
  ]
}

test "a file from Windows is read" {
  heap = parse("\u{feff}object a 1 Tab\r\nobject b 2 Tab\r\nroot a\r\n")
  expect heap.objects[1].type_id == heap.objects[2].type_id and heap.type_name_of(1) == "Tab"
}

test "no type is confused with the program's own" {
  heap = parse("object a 1 (roots)")
  expect heap.objects[1].type_id != heap.objects[program].type_id
}

expect parse("").object_count() == 0
expect parse("object a 9223372036854775807 A\nobject b 0 B").total_size == Int.max_value()

// Returns what's wrong with these lines, which follow one that declares `a`.
fn problem_in(line: [u8]) -> Problem? {
  _ = parse(concat(["object a 1 A\n", line])) catch bad {
    expect bad.number == 2
    return bad.problem
  }

  none
}

test "a mistake is refused, with its line" {
  expect problem_in([0xff]) == :not_utf8
  expect problem_in("node b 1 B") == :unknown_keyword("node")
  expect problem_in("object b 1") == :incomplete("object ID SIZE TYPE")
  expect problem_in("root") == :incomplete("root ID [NAME]")
  expect problem_in("weak a") == :incomplete("weak FROM TO [NAME]")
  expect problem_in("object a 1 A") == :declared_twice("a")
  expect problem_in("object b 9223372036854775807 B") == :too_large
  expect problem_in(each("root b", "ref a b", "ref b a", "weak a b")) == :undeclared("b")
}

fn message_for(text: [u8]) -> Text {
  _ = parse(text) catch bad { return "{bad}" }
  ""
}

test message_for {
  [0xff]                                         => "line 1: this isn't UTF-8 text"
  "root a\rroot b"                               => "line 1: there's a CR inside this line, and lines have to end in LF or CR LF"
  "node a"                                       => "line 1: expected object, root, ref or weak, but found node"
  "object a 1k A"                                => "line 1: the size 1k isn't a whole number of bytes below 2^63"
  "object a 1 A\nobject a 1 A"                   => "line 2: the object a is declared twice"
  "object a 1 A\nobject b 9223372036854775807 A" => "line 2: the sizes add up to 2^63 bytes or more"
}

test "blank lines and comments are counted, and an undeclared ID is the last mistake to be named" {
  expect parse("# a\r\n\r\nroot x\r\nroot y") fails BadLine { number: 3, .. }
  expect parse("root x\n\nroot\nnode") fails BadLine { number: 3, .. }
}

test "a line has no comment after it" {
  heap = parse("object a 1 A # C\nroot a #1")
  expect heap.type_name_of(1) == "A # C" and heap.objects[program].references[0].name == "#1"
}

test "a file whose lines end in CR alone is refused" {
  expect parse("# A heap\robject a 1 A\rroot a\r") fails BadLine { number: 1, .. }
  expect parse("object a 1 A\nobject b 1 B\rroot b\n") fails BadLine { number: 2, .. }
}

test "a form feed ends an ID, wherever the ID is in its line" {
  expect problem_in("object a\x0c 500 B\nroot a\x0c") == :declared_twice("a")
  expect problem_in("object b\x0c 500 B\nroot b\x0c") is none
}

// Writes the snapshot back as lines.
fn written(heap: Snapshot) -> List<Text> {
  var lines = List<Text>()
  for id, object in heap.objects {
    if id != program {
      lines.push("object {object.name} {object.size} {heap.type_name_of(id)}")
    }

    for reference in object.references {
      keyword = if reference.is_weak { "weak" } else { "ref" }
      start = if id == program { "root" } else { "{keyword} {object.name}" }
      lines.push("{start} {heap.objects[reference.target].name} {reference.name}")
    }
  }

  lines
}

test "the same lines come back, whatever their order and spacing" (seed: u64) {
  var lines = Model.random(seed).text().lines().map(line => Text(line))
  var rng = random.new(~seed), text = ""
  rng.shuffle(edit lines)
  gaps = [" ", "\t", " \t "]
  ends = ["\n", "\r\n", " \n\n", "\n  # root o1\n\t"]
  for line in lines {
    text.add(line.replace(" ", gaps[rng.below(gaps.size)]) + ends[rng.below(ends.size)])
  }

  expect written(parse(text)).sorted() == lines.sorted()
}

test "a size has only digits, and fits in an Int" {
  size = each("-1", "+1", "1.5", "1k", "0x10", "9223372036854775808", "99999999999999999999999")
  expect problem_in("object b {size} B") == :bad_size(size)
}

test "any text is either read, or refused at one of its lines" (text: List<u8>) {
  _ = parse(text) catch bad {
    expect 1 <= bad.number <= text.count(byte => byte == '\n') + 1
    return
  }
}

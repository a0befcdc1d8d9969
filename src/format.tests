test "objects, roots and references are read, in any order" {
  heap = parse("""
    # A comment, and then a blank line.

    ref tab cache the cache
    root tab open tabs
    object tab 64 Tab
      object\tcache   100  HashMap<int, Tab*>
    weak cache tab
    """)
  expect heap.object_count() == 2 and heap.total_size == 164
  expect heap.find("tab") == 1 and heap.find("cache") == 2 and heap.find("") is none
  expect heap.type_name_of(2) == "HashMap<int, Tab*>" and heap.objects[2].size == 100
  expect heap.objects.map(object => object.references) == [
    [Reference { target: 1, name: "open tabs", is_weak: false }],
    [Reference { target: 2, name: "the cache", is_weak: false }],
    [Reference { target: 1, name: "", is_weak: true }],
  ]
}

test "a file from Windows is read" {
  heap = parse("\u{feff}object a 1 Tab\r\nobject b 2 Tab\r\nroot a\r\n")
  expect heap.objects[1].type_id == heap.objects[2].type_id and heap.type_name_of(1) == "Tab"
}

test "no type is confused with the program's own" {
  heap = parse("object a 1 (roots)")
  expect heap.objects[1].type_id != heap.objects[program].type_id
}

expect parse("").object_count() == 0
expect parse("object a 9223372036854775807 A\nobject b 0 B").total_size == Int.max_value()

// Returns what's wrong with these lines, which follow one that declares `a`.
fn problem_in(line: [u8]) -> Problem? {
  _ = parse(concat(["object a 1 A\n", line])) catch bad {
    expect bad.number == 2
    return bad.problem
  }

  none
}

test "a mistake is refused, with its line" {
  expect problem_in([0xff]) == :not_utf8
  expect problem_in("node b 1 B") == :unknown_keyword("node")
  expect problem_in("object b 1") == :incomplete("object ID SIZE TYPE")
  expect problem_in("root") == :incomplete("root ID [NAME]")
  expect problem_in("weak a") == :incomplete("weak FROM TO [NAME]")
  expect problem_in("object a 1 A") == :declared_twice("a")
  expect problem_in("object b 9223372036854775807 B") == :too_large
  expect problem_in(each("root b", "ref a b", "ref b a", "weak a b")) == :undeclared("b")
}

test "a size has only digits, and fits in an Int" {
  size = each("-1", "+1", "1.5", "1k", "0x10", "9223372036854775808", "99999999999999999999999")
  expect problem_in("object b {size} B") == :bad_size(size)
}

test "any text is either read, or refused at one of its lines" (text: List<u8>) {
  _ = parse(text) catch bad {
    expect 1 <= bad.number <= text.count(byte => byte == '\n') + 1
    return
  }
}

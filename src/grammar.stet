// What a snapshot's text says, in the terms of README.md. Only claims use these definitions, and
// they call none of the code that they judge.
import ./snapshot { Reference, Snapshot, program }

// ## A line

pub spec data Declaration { name: List<u8>, size: Int, type_name: List<u8> }

// A root has no source.
pub spec data Arrow { source: List<u8>?, target: List<u8>, name: List<u8>, is_weak: Bool }

pub spec type Statement = nothing | malformed | declaration(Declaration) | arrow(Arrow)

spec fn is_space(byte: u8) -> Bool { byte is ' ' | '\t' | '\n' | '\r' | 12 }

spec fn without_indent(text: [u8]) -> [u8] {
  text[(text.find_where(byte => not is_space(byte)) else text.size)..]
}

pub spec fn word_size(text: [u8]) -> Int {
  claim 0 <= result <= text.size

  text.find_where(byte => is_space(byte)) else text.size
}

// The text that's left after this many words, and the spaces that follow them.
pub spec fn after_words(text: [u8], count: Int) -> [u8] {
  if count <= 0 { return text }
  before = after_words(text, count - 1)
  without_indent(before[word_size(before)..])
}

// Words are counted from 0. One that's missing is empty.
pub spec fn word(text: [u8], at: Int) -> [u8] {
  after_words(text, at)[..word_size(after_words(text, at))]
}

pub spec fn statement(line: [u8]) -> Statement {
  if not is_utf8(line) { return :malformed }
  text = line.trim()
  if text.has('\r') { return :malformed }
  keyword = word(text, 0)
  if text.size == 0 or text[0] == '#' {
    :nothing
  } else if keyword == "object"
      and word(text, 2).parse_digits(10) is some(size)
      and after_words(text, 3).size > 0 {
    :declaration(Declaration { name: word(text, 1), size, type_name: after_words(text, 3) })
  } else if keyword == "root" and word(text, 1).size > 0 {
    :arrow(Arrow {
      source: none,
      target: word(text, 1),
      name: after_words(text, 2),
      is_weak: false,
    })
  } else if (keyword == "ref" or keyword == "weak") and word(text, 2).size > 0 {
    :arrow(Arrow {
      source: word(text, 1),
      target: word(text, 2),
      name: after_words(text, 3),
      is_weak: keyword == "weak",
    })
  } else {
    :malformed
  }
}

// ## A file

pub spec fn lines_of(text: [u8]) -> List<List<u8>> {
  (text.strip_prefix([0xef, 0xbb, 0xbf]) else text).parts('\n')
}

pub spec fn statements(text: [u8]) -> List<Statement> {
  lines_of(text).map(line => statement(line))
}

// The objects that the first `count` lines declare, in order.
pub spec fn declarations(lines: [Statement], count: Int) -> List<Declaration> {
  if count <= 0 { return [] }
  before = declarations(lines, count - 1)
  if lines.get(count - 1) is some(:declaration(last)) { before + [last] } else { before }
}

// The references that the first `count` lines give to `source`, or the roots, in order.
pub spec fn arrows_from(lines: [Statement], source: List<u8>?, count: Int) -> List<Arrow> {
  if count <= 0 { return [] }
  before = arrows_from(lines, source, count - 1)
  if lines.get(count - 1) is some(:arrow(last)) and last.source == source {
    before + [last]
  } else {
    before
  }
}

pub spec fn is_declared(lines: [Statement], name: [u8], count: Int) -> Bool {
  any declared in declarations(lines, count) { declared.name == name }
}

pub spec fn declared_size(lines: [Statement], count: Int) -> Int {
  declarations(lines, count).sum(declared => declared.size)
}

// Whether this line is malformed, declares an ID again, or takes the sizes to 2^63 bytes.
pub spec fn is_wrong_so_far(lines: [Statement], at: Int) -> Bool {
  match lines.get(at) {
    some(:malformed) => true
    some(:declaration(declared)) => {
      is_declared(lines, declared.name, at) or declared_size(lines, at + 1) >= 1 << 63
    }
    else => false
  }
}

// Whether this line mentions an ID that no line declares.
pub spec fn dangles(lines: [Statement], at: Int) -> Bool {
  lines.get(at) is some(:arrow(arrow))
    and (not is_declared(lines, arrow.target, lines.size)
      or (arrow.source is some(source) and not is_declared(lines, source, lines.size)))
}

pub spec fn is_mistake(lines: [Statement], at: Int) -> Bool {
  is_wrong_so_far(lines, at) or dangles(lines, at)
}

// Whether the snapshot has the program, which has no size, and then just these objects.
pub spec fn has_objects(heap: Snapshot, declared: [Declaration]) -> Bool {
  heap.objects.size == declared.size + 1
    and heap.objects[program].size == 0
    and every id in 1..heap.objects.size {
      heap.objects[id].name == declared[id - 1].name
        and heap.objects[id].size == declared[id - 1].size
        and heap.type_names.get(heap.objects[id].type_id) is some(type_name)
        and type_name == declared[id - 1].type_name
    }
}

pub spec fn is_reference_for(heap: Snapshot, reference: Reference, arrow: Arrow) -> Bool {
  program < reference.target < heap.objects.size
    and heap.objects[reference.target].name == arrow.target
    and reference.name == arrow.name
    and reference.is_weak == arrow.is_weak
}

// Whether each object has just the references that the first `count` lines give it. The program's
// are the roots.
pub spec fn has_references(heap: Snapshot, lines: [Statement], count: Int) -> Bool {
  every id, object in heap.objects {
    arrows = arrows_from(lines, if id == program { none } else { object.name.bytes }, count)
    object.references.size == arrows.size
      and every at, reference in object.references { is_reference_for(heap, reference, arrows[at]) }
  }
}

// ## The harm that these definitions must rule out
// A line that's written as in README.md's table is never skipped or taken for something else.

spec fn is_word(text: [u8]) -> Bool {
  text.size > 0 and every byte in text { not is_space(byte) }
}

spec fn is_trimmed(text: [u8]) -> Bool {
  text.size > 0 and not is_space(text[0]) and not is_space(text[text.size - 1])
}

// A phrase may have spaces inside.
spec fn is_phrase(text: [u8]) -> Bool { is_trimmed(text) and not text.has('\r') }

spec fn joined(first: [u8], rest: [u8]) -> [u8] { first + [' '] + rest }

pub proof fn an_object_reads_back(name: [u8], digits: [u8], type_name: [u8]) {
  require is_word(name), is_word(digits), is_phrase(type_name)

  spec line = joined("object", joined(name, joined(digits, type_name)))
  claim if is_utf8(line) and digits.parse_digits(10) is some(size) {
    statement(line) == :declaration(Declaration { name, size, type_name })
  }

  four_fields("object", name, digits, type_name)
}

pub proof fn a_reference_reads_back(source: [u8], target: [u8], name: [u8], is_weak: Bool) {
  require is_word(source), is_word(target), is_phrase(name)

  spec keyword = if is_weak { "weak" } else { "ref" }
  spec line = joined(keyword, joined(source, joined(target, name)))
  claim if is_utf8(line) {
    statement(line) == :arrow(Arrow { source, target, name, is_weak })
  }

  four_fields(keyword, source, target, name)
}

pub proof fn a_root_reads_back(target: [u8], name: [u8]) {
  require is_word(target), is_phrase(name)

  spec line = joined("root", joined(target, name))
  claim if is_utf8(line) {
    statement(line) == :arrow(Arrow { source: none, target, name, is_weak: false })
  }

  first_field("root", joined(target, name))
}

pub proof fn a_line_with_no_name_reads_back(source: [u8], target: [u8], is_weak: Bool) {
  require is_word(source), is_word(target)

  spec root = joined("root", target)
  claim if is_utf8(root) {
    statement(root) == :arrow(Arrow { source: none, target, name: [], is_weak: false })
  }

  spec keyword = if is_weak { "weak" } else { "ref" }
  spec line = joined(keyword, joined(source, target))
  claim if is_utf8(line) {
    statement(line) == :arrow(Arrow { source, target, name: [], is_weak })
  }

  first_field("root", target)
  first_field(source, target)
  first_field(keyword, joined(source, target))
  prove after_words(line, 2) == target
}

// So the claims above cover every ID that a file can declare.
pub proof fn a_declared_id_is_a_word(line: [u8]) {
  claim if statement(line) is :declaration(declared) { is_word(declared.name) }
}

// In a file with CR endings, no line is swallowed by the one before it, whatever that says.
pub proof fn no_line_hides_behind_a_return(first: [u8], second: [u8]) {
  require is_trimmed(first), is_trimmed(second)
  claim statement(first + ['\r'] + second) is :malformed
}

proof fn first_field(first: [u8], rest: [u8]) {
  require is_word(first), is_phrase(rest)

  spec line = joined(first, rest)
  claim is_phrase(line) and line.trim() == line
  claim word(line, 0) == first and after_words(line, 1) == rest
}

proof fn four_fields(keyword: [u8], first: [u8], second: [u8], rest: [u8]) {
  require is_word(keyword), is_word(first), is_word(second), is_phrase(rest)

  spec line = joined(keyword, joined(first, joined(second, rest)))
  claim line.trim() == line and word(line, 0) == keyword
  claim word(line, 1) == first and word(line, 2) == second and after_words(line, 3) == rest

  first_field(second, rest)
  first_field(first, joined(second, rest))
  first_field(keyword, joined(first, joined(second, rest)))
  prove after_words(line, 2) == joined(second, rest)
}

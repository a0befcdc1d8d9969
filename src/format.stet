// Reads a snapshot from its text, which README.md describes.
import ./grammar {
  Statement, after_words, dangles, declarations, declared_size, has_objects, has_references,
  is_declared, is_mistake, is_wrong_so_far, lines_of, statement, statements, word_size,
}
import ./snapshot { ByteCount, ObjectId, Reference, Snapshot, program }

pub type Problem =
  | not_utf8
  | lone_return
  | unknown_keyword(Text)
  | incomplete(form: Text)
  | bad_size(Text)
  | too_large
  | declared_twice(Text)
  | undeclared(Text)

pub data BadLine { number: Int, problem: Problem }

BadLine is Shown {
  fn text(self) -> LogLine {
    reason: LogLine = match @problem {
      :not_utf8 => "this isn't UTF-8 text"
      :lone_return => "there's a CR inside this line, and lines have to end in LF or CR LF"
      :unknown_keyword(word) => "expected object, root, ref or weak, but found {word}"
      :incomplete(form) => "expected {form}"
      :bad_size(word) => "the size {word} isn't a whole number of bytes below 2^63"
      :too_large => "the sizes add up to 2^63 bytes or more"
      :declared_twice(name) => "the object {name} is declared twice"
      :undeclared(name) => "no line declares the object {name}"
    }

    "line {@number}: {reason}"
  }
}

type Line =
  | blank
  | object(name: Str, size: ByteCount, type_name: Str)
  | root(target: Str, name: Str)
  | reference(source: Str, target: Str, name: Str, is_weak: Bool)

// These are what `trim` drops, so a word is the same at the end of a line as in the middle.
const spaces = ascii_set(" \t\n\r\x0c")
const byte_order_mark = "\u{feff}"

// A line may mention an object that's declared below it, so this reads the text twice.
pub fn parse(text: [u8]) -> Snapshot {
  spec lines = statements(text)
  claim fails == any at in 0..lines.size { is_mistake(lines, at) }
  claim if fails bad { is_mistake(lines, bad.number - 1) }
  claim if succeeds {
    has_objects(result, declarations(lines, lines.size))
      and has_references(result, lines, lines.size)
      and result.cuts.is_empty()
  }

  var heap = read_objects(text)
  read_references(edit heap, text)
  heap
}

fn without_mark(text: [u8]) -> [u8] { text.strip_prefix(byte_order_mark) else text }

fn read_objects(text: [u8]) -> Snapshot {
  spec lines = statements(text)
  claim if fails bad { is_wrong_so_far(lines, bad.number - 1) }
  claim if succeeds {
    has_objects(result, declarations(lines, lines.size))
      and (every object in result.objects { object.references.is_empty() })
      and result.cuts.is_empty()
      and every at in 0..lines.size { not is_wrong_so_far(lines, at) }
  }

  var heap = Snapshot.new(), done = 0
  for bytes in without_mark(text).split('\n') {
    invariant 0 <= done <= lines.size and _rest.remaining() == lines_of(text)[done..]
    invariant every at in 0..done { not is_wrong_so_far(lines, at) }

    // The snapshot has the objects of the lines that are done.
    invariant has_objects(heap, declarations(lines, done))

    declare(edit heap, parse_line(bytes), proof_only(lines), done) catch problem {
      fail BadLine { number: done + 1, problem }
    }

    done += 1
  }

  heap
}

fn read_references(edit heap: Snapshot, text: [u8]) {
  spec lines = statements(text)
  proved require has_objects(heap, declarations(lines, lines.size)),
    every object in heap.objects { object.references.is_empty() }
  claim if fails bad { is_mistake(lines, bad.number - 1) }
  claim if succeeds {
    has_objects(heap, declarations(lines, lines.size))
      and has_references(heap, lines, lines.size)
      and every at in 0..lines.size { not dangles(lines, at) }
  }

  var done = 0
  for bytes in without_mark(text).split('\n') {
    invariant 0 <= done <= lines.size and _rest.remaining() == lines_of(text)[done..]
    invariant every at in 0..done { not dangles(lines, at) }

    // The snapshot has the references of the lines that are done.
    invariant has_references(heap, lines, done)

    link(edit heap, parse_line(bytes), proof_only(lines), done) catch problem {
      fail BadLine { number: done + 1, problem }
    }

    done += 1
  }
}

spec fn Line.says(self, said: Statement) -> Bool {
  match self {
    :blank => said is :nothing
    :object(name, size, type_name) =>
      said is :declaration(it) and it.name == name and it.size == size and it.type_name == type_name
    :root(target, name) => said is :arrow(it)
      and it.source is none
      and it.target == target
      and it.name == name
      and not it.is_weak
    :reference(source, target, name, is_weak) => said is :arrow(it)
      and it.source is some(from)
      and from == source
      and it.target == target
      and it.name == name
      and it.is_weak == is_weak
  }
}

fn parse_line(bytes: [u8]) -> Line {
  claim fails == (statement(bytes) is :malformed)
  claim if succeeds { result.says(statement(bytes)) }

  text = bytes.utf8() else fail Problem.not_utf8
  if text.trim().has('\r') { fail Problem.lone_return }
  (keyword, fields) = first_word(text.trim())
  if keyword.is_empty() or keyword.starts_with("#") { return :blank }

  (first, after_first) = first_word(fields)
  (second, rest) = first_word(after_first)
  match keyword {
    "object" => {
      if rest.is_empty() { fail Problem.incomplete("object ID SIZE TYPE") }
      :object(first, parse_size(second) else fail Problem.bad_size(second), rest)
    }
    "root" => {
      if first.is_empty() { fail Problem.incomplete("root ID [NAME]") }
      :root(first, after_first)
    }
    "ref" | "weak" => {
      if second.is_empty() { fail Problem.incomplete("{keyword} FROM TO [NAME]") }
      :reference(first, second, rest, keyword == "weak")
    }
    else => fail Problem.unknown_keyword(keyword.first_bytes(40))
  }
}

// Returns the first word, and what follows the spaces after it.
fn first_word(text: Str) -> (Str, Str) {
  claim result.0 == text.bytes[..word_size(text)] and result.1 == after_words(text, 1)

  end = text.find_in(spaces) else text.size
  (text[..end], text[end..].trim_start())
}

fn parse_size(word: Str) -> ByteCount? { ByteCount.of(try word.parse_digits(10)) }

fn declare(edit heap: Snapshot, line: Line, lines: ProofOnly<List<Statement>>, at: Size) {
  proved require at < lines.size, line.says(lines[at]), has_objects(heap, declarations(lines, at))
  proved require heap.total_size == declared_size(lines, at),
    every object in heap.objects { object.references.is_empty() }
  claim fails == is_wrong_so_far(lines, at)
  claim if succeeds {
    has_objects(heap, declarations(lines, at + 1))
      and heap.total_size == declared_size(lines, at + 1)
      and every object in heap.objects { object.references.is_empty() }
  }

  :object(name, size, type_name) = line else return
  heap.add_object(name, size, type_name) catch refusal {
    match refusal {
      :name_taken => fail Problem.declared_twice(name)
      :too_large => fail Problem.too_large
    }
  }
}

fn link(edit heap: Snapshot, line: Line, lines: ProofOnly<List<Statement>>, at: Size) {
  proved require at < lines.size, line.says(lines[at])
  proved require has_objects(heap, declarations(lines, lines.size)), has_references(heap, lines, at)
  claim fails == dangles(lines, at)
  claim if succeeds {
    has_objects(heap, declarations(lines, lines.size)) and has_references(heap, lines, at + 1)
  }

  match line {
    :blank | :object(_, _, _) => {}
    :root(target, name) => {
      heap.add_reference(program, Reference { target: id_of(heap, target), name, is_weak: false })
    }
    :reference(source, target, name, is_weak) => {
      source_id = id_of(heap, source)
      heap.add_reference(source_id, Reference { target: id_of(heap, target), name, is_weak })
    }
  }
}

fn id_of(heap: Snapshot, name: Str) -> ObjectId {
  heap.find(name) else fail Problem.undeclared(name)
}

// What each page should show for a made-up snapshot, going by README.md and NOTES.md. It shares no
// code with the program. A line here has no bar or padding, and one space between its cells.
import printf
import ./model { Model }

pub table Side | title: Str {
  chain        | "Shortest chain"
  referrers    | "Referenced by"
  references   | "Refers to"
}

pub type Place =
  | level(holder: Int)
  | kind(Int)
  | garbage
  | kinds(search: Text?)
  | thing(Int, Side)
  | cuts

pub fn Place.highlighted_tabs(self) -> List<Text> {
  if self is :thing(_, side) { [side.title] } else { [] }
}

// `subject` is the thing that the row stands for, or on the page of kinds, the kind.
pub data Row { subject: Int, line: Text, arrow: Int? = none }

// `freed[n]` is what's freed without thing n. Thing 0 stands for the roots, and frees all that
// lives. `cuts` has the positions of the cut arrows, oldest first.
pub type Pages {
  pub readonly model: Model,
  pub readonly cuts: List<Int> = [],
  freed: List<List<Int>>,
  alive_in_file: List<Int>,
}

pub fn Pages.of(model: Model) -> Pages {
  alive = model.alive()
  freed = List.filled_by(model.things.size, at => model.freed_without(at + 1))
  Pages { model, freed: [alive] + freed, alive_in_file: alive }
}

// The pages after the arrow at this position is cut, or restored.
pub fn Pages.toggled(self, at: Int) -> Pages {
  cuts = if @cuts.has(at) { @cuts.filter(cut => cut != at) } else { @cuts + [at] }
  var model = copy @model
  model.arrows[at].is_cut = cuts.has(at)
  Pages { ..Pages.of(model), cuts, alive_in_file: @alive_in_file }
}

pub fn Pages.things(self) -> List<Int> { List.filled_by(@model.things.size, at => at + 1) }
pub fn Pages.is_alive(self, thing: Int) -> Bool { @freed[0].has(thing) }
pub fn Pages.kind_of(self, thing: Int) -> Int { @model.things[thing - 1].kind }
pub fn Pages.held_count(self, thing: Int) -> Int { @freed[thing].count(other => other != thing) }

fn Pages.own(self, thing: Int) -> Int { @model.things[thing - 1].size }
fn Pages.retained(self, thing: Int) -> Int { @model.size_of(@freed[thing]) }
fn Pages.garbage(self) -> List<Int> { @things().filter(thing => not @is_alive(thing)) }

fn Pages.freed_by_cuts(self) -> List<Int> { @alive_in_file.filter(thing => not @is_alive(thing)) }

fn Pages.alive_of(self, kind: Int) -> List<Int> {
  @things().filter(thing => @is_alive(thing) and @kind_of(thing) == kind)
}

pub fn Pages.holders(self, thing: Int) -> List<Int> {
  @things().filter(other => other != thing and @freed[other].has(thing))
}

// The nearest holder is the one that frees fewest.
pub fn Pages.holder(self, thing: Int) -> Int? {
  if not @is_alive(thing) { return none }
  @holders(thing).min_by(other => @freed[other].size) else 0
}

fn Pages.name(self, thing: Int) -> Text { "T{@kind_of(thing)} o{thing}" }

fn counted(count: Int, noun: Str) -> Text {
  if count == 1 { "1 {noun}" } else { "{count.with_commas()} {noun}s" }
}

fn percent(part: Int, whole: Int) -> Text {
  if part == 0 { "0%" } else if part * 100 < whole { "<1%" } else { "{part * 100 / whole}%" }
}

fn Pages.retains(self, thing: Int) -> Text {
  "{counted(@retained(thing), "byte")} in {counted(@freed[thing].size, "object")}"
}

fn Pages.sizes(self, thing: Int) -> Text {
  "It retains {@retains(thing)}, and its own size is {@own(thing)}."
}

fn Pages.trail(self, thing: Int) -> Text {
  if thing == 0 { return "(roots)" }
  above = @holder(thing) else return "T{@kind_of(thing)}"
  "{@trail(above)} › T{@kind_of(thing)}"
}

fn Pages.standing(self, thing: Int) -> Text {
  if @freed_by_cuts().has(thing) { return "The cuts free it." }
  holder = @holder(thing) else return "It's unreachable, so it can be freed."
  if holder != 0 { return "Its nearest holder is {@name(holder)}." }
  if @model.arrows.any(arrow => arrow.from == 0 and arrow.to == thing and not arrow.is_cut) {
    return "It's a root."
  }

  "Several roots keep it alive, so no single object holds it."
}

fn Pages.ranked(self, things: [Int]) -> List<Int> {
  things.sorted_by(thing => (-@retained(thing), -@own(thing), thing))
}

fn Pages.thing_row(self, thing: Int, whole: Int, is_nested: Bool) -> Row {
  retained = @retained(thing)
  held = if @held_count(thing) > 0 { "{@held_count(thing)} ▸ " } else { "" }
  sizes = "{retained.with_commas()} {percent(retained, whole)} {@own(thing)}"
  Row { subject: thing, line: "{sizes} {held}{if is_nested { "↳ " } else { "" }}{@name(thing)}" }
}

fn Pages.kind_rows(self, search: Str) -> List<Row> {
  var kinds = List<Int>()
  for thing in @model.things { kinds.push_unique(thing.kind) }
  kinds.retain(kind => not @alive_of(kind).is_empty() and "t{kind}".contains(search.lower_ascii()))
  kinds.sorted_by(kind => -@model.total_of(kind)).map(kind => {
    total = @model.total_of(kind)
    own = @model.size_of(@alive_of(kind))
    sizes = "{total.with_commas()} {percent(total, @retained(0))} {own.with_commas()}"
    Row { subject: kind, line: "{sizes} {@alive_of(kind).size} T{kind}" }
  })
}

fn Pages.total_line(self, search: Str) -> Text {
  kinds = @kind_rows(search).map(row => row.subject)
  bytes = counted(@model.total_of_all(kinds), "byte")
  things = counted(@model.alive().count(thing => kinds.has(@kind_of(thing))), "object")
  "Total: {bytes} retained by {things} of {counted(kinds.size, "type")}"
}

fn Pages.arrow_word(self, at: Int) -> Text {
  arrow = @model.arrows[at]
  if arrow.is_cut { return "cut" }
  if arrow.from == 0 { return "root" }
  if arrow.is_weak { "weak" } else if @is_alive(arrow.from) { "→" } else { "dead" }
}

fn Pages.arrow_rows(self, thing: Int, side: Side) -> List<Row> {
  arrows = @model.arrows
  all = List.filled_by(arrows.size, at => at)
  listed = match side {
    :chain => @model.chain_to(thing)
    :references => all.filter(at => arrows[at].from == thing)
    :referrers => all
      .filter(at => arrows[at].to == thing)
      .sorted_by(at => (@arrow_word(at) is "weak" | "dead" | "cut", arrows[at].from))
  }

  listed.map(at => {
    other = if side is :referrers { arrows[at].from } else { arrows[at].to }
    mark = if @holders(thing).has(other) { "◆ " } else { "" }
    end = if other == 0 { "(roots)" } else { "{@name(other)} {@retained(other).with_commas()}" }
    Row { subject: other, line: "{mark}{@arrow_word(at)} r{at} {end}", arrow: at }
  })
}

fn Pages.cut_row(self, at: Int) -> Row {
  arrow = @model.arrows[at]
  from = if arrow.from == 0 { "root" } else { "o{arrow.from}" }
  line = "r{at} {from} o{arrow.to} {@model.saved_by(at).with_commas()}"
  Row { subject: arrow.to, line, arrow: at }
}

pub fn Pages.rows(self, place: Place) -> List<Row> {
  match place {
    :level(holder) => @ranked(@things().filter(thing => @holder(thing) == holder))
      .map(thing => @thing_row(thing, @retained(holder), false))
    :kind(kind) => @ranked(@alive_of(kind)).map(thing => {
      is_nested = @holders(thing).any(other => @kind_of(other) == kind)
      @thing_row(thing, @model.total_of(kind), is_nested)
    })
    :garbage => @ranked(@garbage()).map(thing => {
      share = percent(@own(thing), @model.size_of(@garbage()))
      Row { subject: thing, line: "{@own(thing)} {share} {@name(thing)}" }
    })
    :kinds(search) => @kind_rows(search else "")
    :thing(thing, side) => @arrow_rows(thing, side)
    :cuts => @cuts.map(at => @cut_row(at))
  }
}

// The line that's above every page.
fn Pages.summary(self) -> Text {
  alive = printf.format_size(@retained(0), :binary)
  dead = printf.format_size(@model.size_of(@garbage()), :binary)
  totals = "{counted(@model.things.size, "object")} · {alive} reachable · {dead} unreachable"
  "What Holds This Memory {totals}"
}

fn Pages.cut_lines(self) -> List<Text> {
  if @cuts.is_empty() { return [] }
  verb = if @cuts.size == 1 { "frees" } else { "free" }
  bytes = counted(@model.size_of(@freed_by_cuts()), "byte")
  ["{counted(@cuts.size, "cut")} {verb} {bytes} in {counted(@freed_by_cuts().size, "object")}"]
}

const thing_headings = "Retained Share Own Holds Type ID"

// All the lines of a screen but the last, which is the help.
pub fn Pages.lines(self, place: Place) -> List<Text> { [@summary()] + @cut_lines() + @panel(place) }

fn Pages.panel(self, place: Place) -> List<Text> {
  rows = @rows(place).map(row => row.line)
  var lines = List<Text>()
  match place {
    :level(0) => lines = [
      "Held by the roots",
      "The roots, and what no single object retains",
      if rows.is_empty() { "Nothing is reachable." } else { "They keep {@retains(0)} alive." },
      thing_headings,
    ]
    :level(holder) => {
      lines = ["Held by {@name(holder)}", @trail(holder), @sizes(holder)]
      if rows.is_empty() { lines.push("It holds nothing.") }
      lines.push(thing_headings)
    }
    :kind(kind) => {
      total = counted(@model.total_of(kind), "byte")
      lines = [
        "Type T{kind}",
        "It has {counted(rows.size, "object")}, and a total of {total} retained.",
        "An object marked ↳ is held by another of this type, and is counted with it.",
      ]
      if rows.is_empty() { lines.push("No object of this type is reachable.") }
      lines.push(thing_headings)
    }
    :garbage => {
      total = counted(@model.size_of(@garbage()), "byte")
      lines = [
        "Unreachable",
        "No root keeps these alive: {total} in {counted(rows.size, "object")}.",
        "Own Share Type ID",
      ]
    }
    :kinds(search) => {
      lines = ["Types", "A total leaves out what its objects only share. Two totals may overlap."]
      if search is some(text) {
        lines.push("Search: {if text.is_empty() { "part of a type's name" } else { text }}")
        if not text.is_empty() and not rows.is_empty() { lines.push(@total_line(text)) }
      }

      if rows.is_empty() {
        lines.push("There's no such type among the reachable objects.")
      }

      lines.push("Retained Share Own Objects Type")
    }
    :cuts if rows.is_empty() => lines = ["Cuts", "There are no cuts."]
    :cuts => lines = [
      "Cuts",
      "A cut saves the bytes that would come back if it alone were restored.",
      "Reference From To Saves",
    ]
    :thing(thing, side) => {
      lines = [@name(thing), @sizes(thing), @standing(thing)]
      lines.push("Shortest chain Referenced by Refers to")
      if rows.is_empty() { return lines + [Text(empty_line(side))] }
      lines.push("Reference Type ID Retained")
      return lines + rows + ["◆ Every path to this object crosses that one."]
    }
  }

  lines + rows
}

table empty_line(side: Side) -> Str {
  :chain      => "No chain of strong references leads here from a root."
  :referrers  => "Nothing refers to it."
  :references => "It refers to nothing."
}

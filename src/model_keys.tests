// Where each key should take the user, going by README.md. It shares no code with the program.
import /test/keys
import ./model_pages { Pages, Place, Row }

pub table Key | bytes: Str {
  down        | keys.down
  up          | keys.up
  home        | keys.home
  end         | keys.end
  right       | keys.right
  left        | keys.left
  backspace   | keys.backspace
  escape      | keys.escape
  enter       | keys.enter
  tab         | keys.tab
  types       | "t"
  filter      | "f"
  in_tree     | "s"
  garbage     | "u"
  cut         | "x"
  restore     | "z"
  cuts        | "c"
}

// Going up the tree leaves this page at `top`, the object that the user came in by.
data Visit { place: Place, selected: Int = 0, top: Int = 0 }

// An earlier visit has the row that was selected when it was left.
pub type Walk { pub readonly pages: Pages, now: Visit, earlier: List<(Visit, Row?)> = [] }

pub fn Walk.new(take pages: Pages) -> Walk { Walk { pages, now: Visit { place: :level(0) } } }

pub fn Walk.place(self) -> Place { @now.place }

pub fn Walk.selected_row(self) -> Row? { try @pages.rows(@now.place).get(@now.selected) }

fn Walk.selected_thing(self) -> Int? {
  thing = try @selected_row()?.subject
  if @now.place is :kinds(_) or thing == 0 { none } else { thing }
}

// The lines of the box that i opens, or none if it opens none.
pub fn Walk.box_lines(self) -> List<Text>? {
  row = @selected_row() else {
    return if @now.place is :thing(open, _) { @names_of(open) } else { none }
  }

  if @now.place is :kinds(_) { return ["Type", "T{row.subject}"] }
  if @now.place is :cuts and row.arrow is some(at) {
    from = @pages.model.arrows[at].from
    var lines: List<Text> = ["Reference", "r{at}"]
    lines.append(if from == 0 { ["From", "root"] } else { @names_of(from, "From: ") })
    return lines + @names_of(row.subject, "To: ")
  }

  var lines = @names_of(row.subject)
  if row.arrow is some(at) { lines.append(["Reference", "r{at}"]) }
  lines
}

fn Walk.names_of(self, thing: Int, end: Str = "") -> List<Text> {
  if thing == 0 {
    []
  } else {
    ["{end}Type", "T{@pages.kind_of(thing)}", "{end}ID", "o{thing}"]
  }
}

fn Walk.visit(edit self, take next: Visit) {
  if next.place != @now.place { @earlier.push((@now, @selected_row())) }
  @now = next
}

fn Walk.back(edit self) {
  (visit, row) = @earlier.pop() else return
  @now = visit
  @select_again(row)
}

fn Walk.select_again(edit self, before: Row?) {
  rows = @pages.rows(@now.place)
  same = rows.find_where(row => row.subject == before?.subject and row.arrow == before?.arrow)
  @now.selected = same
    else if @now.selected < rows.size { @now.selected } else { max(rows.size - 1, 0) }
}

fn Walk.toggle(edit self, at: Int) {
  if @pages.model.arrows[at].is_weak { return }
  row = @selected_row()
  @pages = @pages.toggled(at)
  @select_again(row)
}

fn Walk.selecting(self, place: Place, thing: Int) -> Visit {
  Visit { place, selected: @pages.rows(place).find_where(row => row.subject == thing) else 0 }
}

pub fn Walk.open(edit self, thing: Int) {
  if @now.place != :thing(thing, :chain) { @visit(@selecting(:thing(thing, :chain), thing)) }
}

pub fn Walk.press(edit self, key: Key) {
  last = max(@pages.rows(@now.place).size - 1, 0)
  match key {
    :down => @now.selected = min(@now.selected + 1, last)
    :up => @now.selected = max(@now.selected - 1, 0)
    :home => @now.selected = 0
    :end => @now.selected = last
    :right | :enter if @now.place is :kinds(_) => {
      if @selected_row() is some(row) { @visit(Visit { place: :kind(row.subject) }) }
    }
    :right => @descend(@selected_thing() else return)
    :enter => @open(@selected_thing() else return)
    :left | :backspace => @go_up()
    :escape => @back()
    :tab => @next_side()
    :types => if @now.place is not :kinds(_) { @visit(Visit { place: :kinds(none) }) }
    :garbage => if @now.place is not :garbage { @visit(Visit { place: :garbage }) }
    :cut => @toggle(@selected_row()?.arrow else return)
    :restore => @toggle(@pages.cuts.last() else return)
    :cuts => if @now.place is not :cuts { @visit(Visit { place: :cuts }) }
    :filter => if @selected_thing() is some(thing) and @pages.is_alive(thing) {
      @visit(@selecting(:kind(@pages.kind_of(thing)), thing))
    }
    :in_tree => if @selected_thing() is some(thing) and @pages.holder(thing) is some(holder) {
      @visit(@selecting(:level(holder), thing))
    }
  }
}

fn Walk.descend(edit self, thing: Int) {
  if @pages.held_count(thing) == 0 { return }
  if @now.place is :level(_) {
    @now = Visit { place: :level(thing), top: @now.top }
  } else {
    @visit(Visit { place: :level(thing), top: thing })
  }
}

fn Walk.go_up(edit self) {
  if @now.place is :level(thing) and thing != @now.top {
    top = if @pages.holders(thing).has(@now.top) { @now.top } else { 0 }
    @now = Visit { ..@selecting(:level(@pages.holder(thing) else 0), thing), top }
  } else {
    @back()
  }
}

fn Walk.next_side(edit self) {
  :thing(thing, side) = @now.place else return
  @now = match side {
    :chain => Visit { place: :thing(thing, :referrers) }
    :referrers => Visit { place: :thing(thing, :references) }
    :references => @selecting(:thing(thing, :chain), thing)
  }
}

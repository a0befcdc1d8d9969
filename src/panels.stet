// Draws a page's parts in a panel, and leaves some out if the screen is short.
import extra/term_ui as ui
import extra/tui { Run, Style }
import ./app { App }
import ./cells { muted }
import ./listing { Tab }
import ./page { Page }
import ./tables { Layout, Widths }
import ./trial { Trial }

// All that a page is drawn from. The size is that of the inside, and the title has the same width.
pub data Panel { trial: read Trial, page: read Page, widths: Widths, width: Size, height: Size }

// A panel has a border, and a cell of padding at each side.
pub fn Panel.new(state: App, widths: Widths, columns: Size, rows: Size) -> Panel {
  Panel {
    trial: state.trial,
    page: state.page,
    widths,
    width: max(columns - 4, 0),
    height: max(rows - 2, 0),
  }
}

pub type Part =
  | legend(Text)
  | styled_legend(List<Run>)
  | separator
  | note(Text)
  // The sentence of sizes, which wraps.
  | sizes(Text)
  | line(Text)
  | tabs(current: Tab)
  | search(Text)
  // Words that are shown only if the table has no rows.
  | if_empty(Text)
  // The table keeps its scroll position for as long as it has the same name.
  | table(name: Text)
  | instead_of_table(Text)

// What the user has done in a page's table and its search line.
pub data Controls { selected: Size, new_search: Text? = none, is_entered: Bool = false }

// Draws the parts that fit, from the top down. `cell` draws the table's cell in a row and a column.
pub fn Panel.show<C: Equal + Copy>(
  self,
  title: Str,
  take parts: List<Part>,
  layout: Layout<C>,
  cell: fn(Size, C),
) -> Controls {
  count = @page.listing.row_count()
  shown = @fitting(parts)
  var controls = Controls { selected: @page.selected }
  ui.panel(
    title,
    height: :fill,
    padding: (1, 0),
    () => for part in shown {
      match part {
        :styled_legend(runs) => ui.styled_text(runs, wraps: false)
        :separator => ui.separator()
        :legend(text) | :note(text) => ui.label(text, style: muted)
        :sizes(text) | :instead_of_table(text) => ui.text(text)
        :line(text) => ui.label(text)
        :tabs(current) => tab_titles(current)
        :search(text) => search_line(text, edit controls)
        :if_empty(text) => if count == 0 { ui.label(text) }
        :table(name) => {
          takes_focus = @page.search() is none
          controls.selected =
            tables.show(name, layout, @widths, count, @page.selected, takes_focus, cell)
        }
      }
    },
  )

  controls
}

// Leaves parts out until the table has a row. They all stay if it has no row to make room for,
// unless the line of cuts has taken some of the screen.
fn Panel.fitting(self, take parts: List<Part>) -> List<Part> {
  if @page.listing.row_count() == 0 and @trial.analysis.heap.cuts.is_empty() { return parts }
  for turn in 1..=last_turn {
    if parts.sum(part => least_height(part, @width)) <= @height { break }
    parts.retain(part => turn_to_go(part) != turn)
  }

  parts
}

const last_turn = 4

// The order in which a short panel leaves its parts out. Those with no turn always stay.
table turn_to_go(part: Part) -> Int? {
  :legend(_) or :styled_legend(_) => 1
  :separator                      => 2
  :note(_)                        => 3
  :sizes(_)                       => last_turn
  :line(_) or :tabs(_) or :search(_) or :if_empty(_) or :table(_) or :instead_of_table(_) => none
}

fn least_height(part: Part, width: Size) -> Size {
  match part {
    :legend(_) | :styled_legend(_) | :separator | :note(_) | :line(_) | :tabs(_) | :search(_) => 1
    :sizes(text) => tui.wrap([Run { text }], width).size
    // These are the headings and the selected row, or the words that say that there's none.
    :table(_) | :instead_of_table(_) => 2
    :if_empty(_) => 0
  }
}

fn search_line(search: Str, edit controls: Controls) {
  var typed = Text(search)
  ui.row(() => {
    ui.label("Search: ")
    controls.is_entered = ui.text_input("search", edit typed, placeholder: "part of a type's name")
  })

  if typed != search { controls.new_search = typed }
}

fn tab_titles(current: Tab) {
  ui.row(
    gap: 3,
    () => for tab in Tab.all {
      ui.label(
        tab.title,
        style: if tab == current { Style { bold: true, underline: true } } else { muted },
      )
    },
  )
}

// The page for one object: its shortest chain from a root, and the references to and from it.
import extra/term_ui as ui
import extra/tui { Run, Style }
import ./analysis { Analysis }
import ./cells { id_style, muted }
import ./listing { Tab }
import ./marks
import ./panels { Controls, Panel, Part }
import ./snapshot { Link, ObjectId, program }
import ./tables { Heading, Layout }
import ./trial { Trial }

type Column = mark | reference | type_name | id | retained

const layout = Layout<Column> {
  headings: [
    Heading(:mark, "", :mark),
    Heading(:reference, "Reference", :name),
    Heading(:type_name, "Type", :name),
    Heading(:id, "ID", :id),
    Heading(:retained, "Retained", :total),
  ],
  optional: [:retained, :id],
}

const holder_mark = "◆"
const holder_style = Style { color: :red }

const legend: List<Run> = [
  Run { text: holder_mark, style: holder_style },
  Run { text: " Every path to this object crosses that one.", style: muted },
]

pub fn show(panel: Panel, id: ObjectId, tab: Tab, rows: [Link]) -> Controls {
  analysis = panel.trial.analysis
  var parts: List<Part> = [
    :sizes(cells.sizes_text(analysis, id)),
    :line(holder_text(panel.trial, id, panel.width)),
    :separator,
    :tabs(tab),
  ]
  if rows.is_empty() {
    parts.push(:instead_of_table(empty_text(tab)))
  } else {
    parts.append([:table("{tab} of {id}"), :styled_legend(legend)])
  }

  title = cells.object_text(analysis.heap, id, panel.width)
  panel.show(title, parts, layout, (row, column) => link_cell(analysis, id, tab, rows[row], column))
}

fn holder_text(trial: Trial, id: ObjectId, width: Size) -> Text {
  if trial.frees(id) { return "The cuts free it." }
  analysis = trial.analysis
  holder = analysis.holder(id) else return "It's unreachable, so it can be freed."
  if holder != program {
    return cells.object_text(analysis.heap, holder, width, "Its nearest holder is ", ".")
  }

  if analysis.is_root(id) {
    "It's a root."
  } else {
    "Several roots keep it alive, so no single object holds it."
  }
}

table empty_text(tab: Tab) -> Str {
  :chain    => "No chain of strong references leads here from a root."
  :incoming => "Nothing refers to it."
  :outgoing => "It refers to nothing."
}

fn link_cell(analysis: Analysis, id: ObjectId, tab: Tab, link: Link, column: Column) {
  other = tab.end_of(link)
  match column {
    :mark => {
      is_holder = marks.is_marked(analysis, id, other)
      ui.label(if is_holder { holder_mark } else { "" }, style: holder_style)
    }
    :reference => reference_cell(analysis, link)
    :type_name => ui.label(analysis.heap.type_name_of(other))
    :id => ui.label(analysis.heap.objects[other].name, style: id_style)
    :retained => if other != program { cells.number(analysis.retained(other)) }
  }
}

// Shows a reference's name, after a word for one that's a root or keeps nothing alive.
fn reference_cell(analysis: Analysis, link: Link) {
  reference = analysis.heap.reference(link)
  kind = "{marks.strength_of(analysis, link).sign} "
  ui.styled_text(
    [Run { text: kind, style: Style { color: :magenta } }, Run { text: reference.name }],
    wraps: false,
  )
}

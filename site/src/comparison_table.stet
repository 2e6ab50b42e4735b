// How each circumstance falls on a lesson's two sides, with a dot for each project.
import extra/data_table
import ../../src/dividers { Comparison, Mark }
import ../../src/rows { Stance }

pub view ComparisonTable(comparisons: [Comparison]) {
  live rows = comparisons
    .filter(row => row.supporting.any(it => it.has_it) or row.contrary.any(it => it.has_it))
    .sorted_by(row => (Int(row.verdict), row.name[..]))
  live columns = [
    data_table.column("name", "Circumstance"),
    data_table.column("for", "Supporting", cell_class: "wrap", has_data: false),
    data_table.column("against", "Contrary", cell_class: "wrap", has_data: false),
    data_table.column("verdict", "What it shows", cell_class: "wrap"),
  ]
  live table = data_table.table(@rows, row => row.circumstance_id, @columns)

  <p class="muted">
    "Each dot is a project, and is filled if it had the circumstance. Point at one for its name."
  </p>
  <data_table.Table
    table={@table}
    label="Circumstances on each side"
    empty="No cited project has a circumstance to compare."
  >
    view cell(row, field) {
      match field {
        "for" => <Dots marks={row.supporting} stance={:supports}/>
        "against" => <Dots marks={row.contrary} stance={:contradicts}/>
        "verdict" => <VerdictCell row={row}/>
        else => "{row.name}"
      }
    }
  </data_table.Table>
  if @table.page_count > 1 { <data_table.Footer table={@table}/> }
}

view Dots(marks: [Mark], stance: Stance) {
  <span class="dots {stance.name}">
    for i, mark in marks key i {
      <i class.filled={mark.has_it} data-tip={mark.project_name}></i>
    }
    <span>"{marks.count(it => it.has_it)} of {marks.size}"</span>
  </span>
}

view VerdictCell(row: Comparison) {
  match row.verdict {
    :clean => <span class="badge supports">"Clean divider"</span>
    :warning => <span class="badge contradicts">"Warning sign"</span>
    :near => {
      <span class="badge">"Near miss"</span>
      if row.supporting.first_where(it => not it.has_it) is some(odd_one) {
        <small class="muted">" {odd_one.project_name} lacks it"</small>
      }
      if row.contrary.first_where(it => it.has_it) is some(odd_one) {
        <small class="muted">" {odd_one.project_name} has it"</small>
      }
    }
    :mixed => <small class="muted">
      if row.supporting.is_empty() or row.contrary.is_empty() {
        "Too early to say"
      } else {
        "Doesn't divide them"
      }
    </small>
  }
}

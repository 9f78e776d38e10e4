// Lays out results as text.
import unicode
import ./trace { Workload }

pub fn working_sets(workload: Workload) -> Text {
  var rows: List<List<Text>> = [["worker", "accesses", "pages", "shared"]]
  for trace in workload.traces {
    counts = [trace.accesses.size, trace.pages.size, trace.shared_count]
    rows.push([trace.name] + counts.map(count => count.with_commas()))
  }

  labeled_table(rows)
}

// The first column has labels, and the others have numbers.
fn labeled_table(rows: [List<Text>]) -> Text {
  alignments = List.filled_by(rows[0].size, column => {
    if column == 0 { unicode.Align.left } else { unicode.Align.right }
  })

  unicode.format_table(rows, alignments)
}

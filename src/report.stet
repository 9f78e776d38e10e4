// Lays out results as text.
import unicode
import ./trace { Workload }
import ./working_set { Window }

pub fn working_sets(workload: Workload, window: Window) -> Text {
  var rows: List<List<Text>> = [["worker", "accesses", "pages", "shared", "peak set", "mean set"]]
  for trace in workload.traces {
    sizes = working_set.measure(trace, window)
    rows.push([
      trace.name,
      trace.accesses.size.with_commas(),
      trace.pages.size.with_commas(),
      trace.shared_count.with_commas(),
      sizes.peak.with_commas(),
      sizes.mean.to_fixed(1),
    ])
  }

  labeled_table(rows)
}

// The first column has labels, and the others have numbers.
fn labeled_table(rows: [List<Text>]) -> Text {
  alignments = List.filled_by(rows[0].size, column => {
    if column == 0 { unicode.Align.left } else { unicode.Align.right }
  })

  unicode.format_table(rows, alignments)
}

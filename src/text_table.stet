// A table that's built a column at a time, so that a column's title, alignment and cells are given
// together.
import unicode { Align }

// The first of `lines` has the titles, and each of the others is about one of `rows`.
pub type TextTable<Row> { rows: [Row], lines: List<List<Text>>, alignments: List<Align> }

pub fn TextTable.new<Row>(rows: [Row]) -> TextTable<Row> {
  TextTable { rows, lines: List.filled(rows.size + 1, List<Text>()), alignments: [] }
}

pub fn TextTable.column(edit self, title: Str, alignment: Align, cell_of: fn(Row) -> Text) {
  @alignments.push(alignment)
  @lines[0].push(title)
  for at, row in @rows { @lines[at + 1].push(cell_of(row)) }
}

pub fn TextTable.render(self) -> Text { unicode.format_table(@lines, @alignments) }

// Tables whose cells are each given together with their column's title and alignment.
import unicode { Align }

pub type Cell { title: Str, alignment: Align, text: Text }

pub fn left(title: Str, take text: Text) -> Cell { Cell { title, alignment: :left, text } }
pub fn right(title: Str, take text: Text) -> Cell { Cell { title, alignment: :right, text } }

// The titles and alignments are those of the first row.
pub fn render<Row, n>(rows: [Row], cells_of: fn(Row) -> [Cell; n]) -> Text {
  require not rows.is_empty()

  var lines = List<List<Text>>(), alignments = List<Align>()
  for at, row in rows {
    cells = cells_of(row)
    if at == 0 {
      lines.push(cells.map(cell => Text(cell.title)))
      alignments = cells.map(cell => cell.alignment)
    }

    var line = List<Text>()
    line.reserve(n)
    for cell in take cells { line.push(cell.text) }
    lines.push(line)
  }

  unicode.format_table(lines, alignments)
}

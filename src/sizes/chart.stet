// Reads the chart of published sizes, as a spreadsheet saves it.
import csv
import ./numbers { Number }

pub data Row { name: Text, numbers: List<Number> }

pub type Chart { pub readonly columns: List<Text>, pub readonly sizes: List<Row> }
  // There's a size, and each has a number for each column.
  claim @sizes.size > 0
  claim every size in @sizes { size.numbers.size == @columns.size }

pub data BadChart { line: Int, reason: Text }

data Line { number: Int, cells: List<Text> }

pub fn Chart.parse(source: [u8]) -> Chart {
  lines = lines_in(source)
  [header, ..] = lines else fail BadChart { line: 1, reason: "there are no sizes" }
  columns = columns_in(header)
  var sizes = List<Row>(), names = Set<Text>()
  for line in lines[1..] {
    size = size_in(line, columns)
    if not names.add(size.name) { fail line.mistake("the size {size.name} is repeated") }
    sizes.push(size)
  }

  if sizes.is_empty() { fail header.mistake("no sizes come after it") }
  Chart { columns, sizes }
}

// Python reads `m["chest"]` as `m['chest']`.
pub fn is_same_name(a: Str, b: Str) -> Bool { a.replace("\"", "'") == b.replace("\"", "'") }

fn Line.mistake(self, reason: Str) -> BadChart { BadChart { line: @number, reason } }

// Leaves out blank lines, which a spreadsheet saves as rows of empty cells.
fn lines_in(source: [u8]) -> List<Line> {
  text = source.utf8() else {
    at = source.split('\n').list().find_where(line => line.utf8() is none)
    fail BadChart { line: (at else panic("one of the lines isn't")) + 1, reason: "it isn't UTF-8" }
  }

  tidy = csv.repair(text, ',', csv.Leniency { trim_around_quotes: true, allow_lone_cr: true })
  var reader = csv.reader(tidy, ','), lines = List<Line>()
  while reader.next() catch e { fail BadChart { line: e.line, reason: "{e.kind.message()}" } } {
    cells = reader.row.map(cell => copy cell.trim())
    if cells.any(cell => not cell.is_empty()) { lines.push(Line { number: reader.line, cells }) }
  }

  lines
}

fn columns_in(header: Line) -> List<Text> {
  ["size", ..] = header.cells else fail header.mistake("the first row has to begin with 'size'")
  for at, name in header.cells {
    if name.is_empty() { fail header.mistake("column {at + 1} has no name") }
    if header.cells[..at].any(earlier => is_same_name(earlier, name)) {
      fail header.mistake("the column {name} is repeated")
    }
  }

  header.cells[1..]
}

fn size_in(line: Line, columns: [Text]) -> Row {
  claim if succeeds { result.numbers.size == columns.size }

  if line.cells.size > columns.size + 1 {
    fail line.mistake("it has more cells than the first row")
  }

  name = line.cells[0]
  if name.is_empty() { fail line.mistake("the size has no name") }
  var size = Row { name, numbers: [] }
  for at, column in columns {
    cell = line.cells.get(at + 1) else ""
    if cell.is_empty() { fail line.mistake("{name} has no number for {column}") }
    number = numbers.parse(cell)
      else fail line.mistake("{column} has to be a number such as 96.5, and not '{cell}'")
    size.numbers.push(number)
  }

  size
}

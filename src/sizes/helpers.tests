import /src/script/syntax { Python }
import /src/tracing/tracer
import ./chart { Chart }
import ./runner { Course }

// What each check gives in a size such as "chest=86 wrist=17". Lines that end in `#` require an
// even count.
pub fn counts(size: Str, lines: [Str]) -> Text {
  cells = size.words().map(cell => cell.cut('='))
  names = cells.map(cell => ",{cell.0}").join("")
  chart = Chart.parse("size{names}\nS{cells.map(cell => ",{cell.1 else ""}").join("")}")
  script = parsed(lines)
  run = Course(script, chart.columns).run(chart.sizes[0].numbers)
  tracer.follow(script).visits.keys().map(check => "{run.at(check)}").join(", ")
}

pub fn has_place(column: Text, lines: [Str]) -> Bool {
  (script, columns) = (parsed(lines), [column])
  Course(script, columns).run(none).placed.has(0)
}

fn parsed(lines: [Str]) -> syntax.Script {
  Python.parse_in_detail("{lines.join("\n")}\n".replace("#\n", "# require: even\n"))
}

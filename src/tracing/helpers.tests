import /src/checks
import /src/script/syntax { Python }
import ./tracer

// The verdicts on a script in which `x` and `y` are measurements, and `n` is a rounded one.
pub fn verdicts(lines: [Str]) -> Text {
  traced = tracer.follow(Python.parse("x = y = ask()\nn = round(x)\n{lines.join("\n")}"))
  traced.visits.map((_, visits) => "{checks.verdict(visits, traced.definitions)}").join(" ")
}

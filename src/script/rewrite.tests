import ./syntax { Python }

fn rewritten(value: Str, of: Size, plus: Int) -> Text {
  script = Python.parse("import math; x = 1\nn = {value}")
  some(:assign(assignment)) = script.body.last() else panic("it ends with an assignment")
  edit_made = rounding(script, assignment.value, Multiple(of, plus))
  statement = assignment.span else panic("it's a plain `=`")
  Change.of(script, statement, edit_made).code.join("\n")
}

test "an earlier rounding is replaced" {
  value =
    each("x * 2.2", "round(x * 2.2)", "round(x * 2.2 / 4) * 4", "4 * round((x * 2.2 - 1) / 4) + 1")
  expect rewritten(value, 8, 3) == "n = 8 * round((x * 2.2 - 3) / 8) + 3"
  expect rewritten(value, 8, 0) == "n = 8 * round(x * 2.2 / 8)"
  expect rewritten(value, 1, 0) == "n = round(x * 2.2)"
}

expect rewritten("math.ceil(x + 2)", 4, 0) == "n = 4 * math.ceil((x + 2) / 4)"

test "anything else keeps its meaning" {
  expect rewritten("2 * round(x)", 4, 0) == "n = 4 * round(2 * round(x) / 4)"
  expect rewritten("round(x) + 2", 4, 0) == "n = 4 * round((round(x) + 2) / 4)"
  expect rewritten("int(input())", 4, 0) == "n = 4 * round(int(input()) / 4)"
  expect rewritten("x if y else z", 4, 1) == "n = 4 * round(((x if y else z) - 1) / 4) + 1"
  expect rewritten("x >> 1", 4, 0) == "n = 4 * round((x >> 1) / 4)"
  expect rewritten("x >> 1 << 1", 4, 1) == "n = 4 * round(((x >> 1 << 1) - 1) / 4) + 1"
  expect rewritten("round(  # body\n  x)", 4, 0) == "n = 4 * round(round(  # body\n  x) / 4)"
}

table Piece | code: Str {
  word      | "côte"
  space     | " "
  tab       | "\t"
  new_line  | "\n"
}

fn spelled(pieces: [Piece]) -> Text { pieces.map(piece => piece.code).join("") }

test "pasting the lines makes the edit, and no other" (around: [List<Piece>; 4]) {
  (before, inside) = (spelled(around[0]), spelled(around[1]))
  (later, after) = (spelled(around[2]), spelled(around[3]))
  text = "{before}n = ({inside}x{later}){after}"
  script = Script { ..Python.parse(""), text }
  statement = Span { start: before.size, end: text.size - after.size }
  at = before.size + "n = (".size + inside.size
  change =
    Change.of(script, statement, Edit { span: Span { start: at, end: at + 1 }, code: "y + 1" })
  expect pasted(text, [change]) == "{before}n = ({inside}y + 1{later}){after}"
}

// These tests call the real Python.

fn outline(expression: Expression, script: Script) -> Text {
  match expression.form {
    :number(n) => "{n}"
    :variable(id) => script.variables[id].name
    :apply(operation, parts) =>
      "{operation.name}({parts.map(part => outline(part, script)).join(" ")})"
    :call(function, _) => "function {function}"
  }
}

fn last_value(script: Script) -> Expression {
  some(:assign(assignment)) = script.body.last() else panic("it should end with an assignment")
  assignment.value
}

fn reduced(source: Str) -> Text {
  script = Python.parse(source)
  outline(last_value(script), script)
}

test "arithmetic and roundings are recognized, by whatever name" {
  expect reduced("x = 1\nn = 4 * round(x / 2.5)") == "multiply(4 round(divide(x other())))"
  expect reduced("import math as m\nn = m.ceil(3)") == "ceil(3)"
  expect reduced("from math import floor as down\nn = down(-3)") == "floor(subtract(0 3))"
  expect reduced("n = max(1, min(2, 3))") == "greatest(1 least(2 3))"
  expect reduced("def f(): pass\nn = f()") == "function 0"
}

test "a hint of what a form leaves out is always kept beside it" {
  (code, hint) = each(
    ("2", Hint.plain),
    ("2.0", :float(2.0)),
    ("2.2", :float(2.2)),
    ("1e999", :plain),
    ("n >> 1", :shift),
    ("n | 1", :same_sort),
    ("n is None", :none_test(0, true)),
  )
  for script in [Python.parse("n = {code}"), Python.parse_in_detail("n = {code}")] {
    expect last_value(script).hint == hint and last_value(script).detail is none
  }
}

test "a detail is kept just when it's asked for" {
  (code, detail) = each(
    ("False", Detail.truth(false)),
    ("wedges", :path("wedges")),
    (`sizes[ "M" ].chest`, :path("sizes['M'].chest")),
    (
      "n not in [1]",
      :comparisons(Chain {
        comparisons: [Comparison { operation: :member, is_negated: true }],
        may_change_slots: false,
      }),
    ),
    ("lambda: n + wedges", :closure([0])),
  )
  source = "# require 0: multiple of n\nn = {code}"
  expect last_value(Python.parse_in_detail(source)).detail == Box.of(detail)
  expect last_value(Python.parse(source)).detail is none
}

test "a chain's operands are found, whether or not it may change a field" {
  (middle, may_change_slots) = each(("x + 1", false), ("adjust(x)", true))
  script = Python.parse_in_detail("n = 1 < {middle} <= 3")
  value = last_value(script)
  some(:comparisons(chain)) = value.detail else panic("it should be a chain")
  expect chain.may_change_slots == may_change_slots
  expect List.filled_by(3, at => script.one_line(chain.operand(value, at))) == ["1", middle, "3"]
}

test "only a plain `=` to one target may be rewritten" {
  (code, is_plain) = each(
    ("n = 1", true),
    ("n: int = 1", true),
    ("n = m = 1", false),
    ("n, m = x", false),
    ("n += 1", false),
    ("def n(): pass", false),
  )
  some(:assign(assignment)) = Python.parse(code).body.last() else panic("each of them assigns")
  expect (assignment.plain_target() is not none) == is_plain
}

test "code that can't be written out or compared has no detail" {
  code = each("sizes[0x{"f".repeat(5000)}]", "1 < n is None")
  value = last_value(Python.parse_in_detail("n = {code}"))
  expect value.detail is none and value.hint == :plain
}

test "a name that may mean something else isn't trusted" {
  expect reduced("round = print\nn = round(3)") == "unseen(round 3)"
  expect reduced("from mine import ceil\nn = ceil(3)") == "unseen(ceil 3)"
  expect reduced("def f(): pass\ndef f(): pass\nn = f()") == "unseen(f)"
  expect reduced("@cache\ndef f(): pass\nn = f()") == "unseen(f)"
}

test "a function isn't followed if there's a `yield` anywhere in it" {
  inner = each("yield", "def g(): yield", "def g(v=(yield)): pass")
  expect reduced("def f():\n  {inner}\nn = f()") == "unseen(f)"
}

test "a loop only yields by its own code" {
  (inner, yields) = each(("yield", true), ("def g(): yield", false))
  script = Python.parse("def f():\n  while x:\n    {inner}")
  [:repeat(repeated)] = script.functions[0].body else panic("f is just a loop")
  expect repeated.yields == yields
}

test "code that isn't followed is marked, even where no call is written" {
  value = each("adjust(x)", "x.half", "[x.half for _ in x]", "[0 for x.n in x]", "1 < f() < 3")
  start = "def f(): x.n = 1\nclass A:\n  @property\n  def half(self): pass"
  expect reduced("{start}\nn = {value}").contains("unseen")
}

test "code that can't change a field or an item isn't marked" {
  value = each("x.n", "x[n]", "[f(v) for v in x]", "1 < f(x) < 3", "n in x", "[*x]")
  expect not reduced("x.m = 1\ndef f(v): return round(v)\nn = {value}").contains("unseen")
}

test "going through a value only runs code if the script may have made it lazy" {
  (start, is_lazy) = each(
    ("def g(): yield", true),
    ("g = (adjust(v) for v in x)", true),
    ("g = map(adjust, x)", true),
    ("from itertools import starmap as each\ng = each(adjust, x)", true),
    ("from fitting import steps\ng = steps(x)", true),
    ("g = (round(v) for v in x)", false),
    ("from fitting import adjust\nadjust(x)", false),
  )
  expect Python.parse("x.n = 1\n{start}").has_lazy_code == is_lazy
  value = each("[*g]", "1 in g", "[v for v in g]")
  expect reduced("x.n = 1\n{start}\nn = {value}").contains("unseen") == is_lazy
}

test "a function has unseen callers if it's never called, or is passed around" {
  script = Python.parse("def a(): pass\ndef b(): pass\ndef c(): pass\na()\nb()\nmap(b, [])")
  expect script.functions.map(function => function.has_unseen_callers) == [false, true, true]
}

test "variables that can change from afar are marked" {
  script = Python.parse("a = b = 1\ndef f():\n  global a, b\n  a = b\n  print(c := 2)")
  expect script.variables.filter(each => each.is_volatile).map(each => each.name) == ["a", "c"]
}

test "spans count the bytes of the decoded text" {
  script = Python.parse(Python.decode(concat(["# coding: latin-1\r\nc", [0xf4], "te = 1 + 2\r\n"])))
  span = last_value(script).span
  expect script.text[span.start..span.end] == "1 + 2"
}

test "a script that's wrong, or can't be followed, is refused" {
  source = each(
    "n = (",
    "break",
    "from sizes import *",
    "exec('n = 1')",
    "from builtins import exec; exec('n = 1')",
    "from builtins import globals as names; names()['n'] = 1",
    "globals()['n'] = 1",
    "import math; math.ceil = abs",
  )
  expect Python.parse("\n{source}") fails Refusal { line: some(2), .. }
}

fn read_file(source: [u8]) -> Script { Python.parse(Python.decode(source)) }

test "bytes that aren't text are refused" {
  expect read_file(concat(["\n\n\n", [each(0, 0xff)]])) fails Refusal { .. }
  expect read_file("# coding: unicode_escape\nn = '\\ud800'") fails Refusal { .. }
}

// Shows where the checks are among the other statements.
fn layout(block: [Statement], script: Script) -> Text {
  block
    .map(statement => match statement {
      :check(id, _) => "<{script.requirements[id].subject}>"
      :branch(branch) => "if({layout(branch.yes, script)}|{layout(branch.no, script)})"
      :repeat(repeat) => "loop({layout(repeat.body, script)})"
      else => "."
    })
    .join("")
}

fn placed(source: Str) -> Text {
  script = Python.parse(source)
  layout(script.body, script)
}

test "a requirement with no subject is about the assignment beside it, or below it" {
  expect placed("a = 1  # require: even\nb = 2") == ".<a>."
  expect placed("a = 1\n# Require: even\nb = 2") == "..<b>"
  expect placed("a = 1; b = 2  # noqa # require: even") == "..<b>"
  expect placed("a = (  # require: even\n  1\n)") == ".<a>"
  expect placed("a = '# require: even'") == "."
}

test "a requirement is in the block that its indent shows" {
  expect placed("a = 1\nwhile a:\n  a -= 1\n  # require a: even") == ".loop(.<a>)"
  expect placed("a = 1\nwhile a:\n  a -= 1\n# require a: even") == ".loop(.)<a>"
  expect placed("a = 1\nwhile a:  # require a + 1: even\n  a -= 1") == ".loop(<a + 1>.)"
  expect placed("if x:\n  a = 1\nelif y:\n  a = 2\n# require a: even") == "if(.|if(.|))<a>"
  expect placed("if x:\n  a = 1\nelse:\n  # require a: even\n  a = 2") == "if(.|<a>.)"
}

test "a requirement that can't be placed is refused" {
  source = each(
    "a = 1  # require even",
    "print(1)  # require: even",
    "a, b = x  # require: even",
    "a = 1  # require aa: even",
    "a = 1  # require a a: even",
    "# require a: even\na = 1",
    "# require: even",
    "if x:  # require: even\n  a = 1",
  )
  expect Python.parse(source) fails Refusal { line: some(1), .. }
}

fn refused_line(source: Str) -> Int? {
  _ = Python.parse(source) catch refusal { return refusal.line }
  none
}

// Puts a comment at the end of each line in turn. A line that ends in `@` and a count takes a
// requirement about that count, and any other refuses it.
fn expect_places(lines: [Str], comment: Str, subject: Str? = none) {
  for at, line in lines {
    code = List.filled_by(lines.size, row => {
      "{lines[row].cut('@').0}{if row == at { comment } else { "" }}"
    })

    source = "a = b = 1\n{code.join("\n")}\nlast = 2"
    if (subject else line.cut('@').1) is some(count) {
      expect Python.parse(source).requirements.map(each => copy each.subject) == [count]
    } else {
      expect refused_line(source) == at + 2
    }
  }
}

test "on any line of a longer statement, a requirement is about a whole count or is refused" {
  statement = each(
    "n = (@n\n  a\n  + b\n)@n",
    "n = (@n\n\n  a + b@n\n\n)@n",
    "n: int = (@n\n  (a + b)@n\n)@n",
    "n = (a@n\n  + b\n  + 2)@n",
    "n = \{@n\n  'a': a,\n  'b': b,\n}@n",
    "n = round(@n\n  a * 2.2\n)@n",
    "n = 4 * (@n\n  a + b\n)@n",
    "n = (@n\n  a\n  if x\n  else b\n)@n",
    "n = [@n\n  a\n  for a in x\n]@n",
    "sts[@sts[a]\n  a\n] = (\n  b@sts[a]\n)@sts[a]",
    "a += (@a\n  b\n)@a",
    "def f(): return (@the result\n  a\n  + b\n)@the result",
    "def f(): return (@the result\n  a + b@the result\n)@the result",
    "n = (@n\n\n  a\n  + b\n); m = (@m\n  a\n  + b\n)@m",
    "print(\n  a,\n)",
    "if (\n\n  a\n):\n  n = 1@n",
    "def f(\n\n  v,\n):\n  n = 1@n",
  )
  lines = statement.split('\n').list()
  indent = each("", "  ")
  expect_places(lines, "{indent}# require: even")
  expect_places(lines, "{indent}# require b: even", "b")
}

test "commenting a statement out never gives its requirement to another count" {
  statement = each(
    "n = 4 * a@",
    "n=a  # noqa@",
    "n: int = a@",
    "a //= 2@",
    "sts['body'] = self.body = a@",
    "if a: n = a@",
    "return a@",
    "n = (@\n  a\n)",
    "n = (\n  a\n)@",
  )
  lines = statement.replace("@", "  # require: even").split('\n').list()
  before = "def f(a):\n  {lines.join("\n  ")}\n  last = 2"
  after = "def f(a):\n  # {lines.join("\n  # ")}\n  last = 2"
  expect refused_line(after) == Python.parse(before).requirements[0].line
}

test "other words may come before a requirement" {
  expect placed("# == Body ==  # require: even\nn = 1") == ".<n>"
  expect placed("n = 2  # n = 1  # require: even") == ".<n>"
  expect placed("n = 2\n# n = 1  # require n: even") == ".<n>"
}

test "a script of any depth is read or refused" {
  (start, link, end) = each(
    ("if x: pass\n", "elif x: pass\n", ""),
    ("match x:\n", "  case 1: pass\n", ""),
    ("try: pass\n", "except Odd: pass\n", ""),
    ("n = ", "x and ", "x"),
    ("n = ", "x + ", "x"),
    ("n = ", "x if x != x else ", "x"),
    ("n = x", ".y", ""),
    ("def f(n=", "1 + ", "1): pass"),
    ("# require ", "-", "1: even"),
  )
  length = each(100, 122, 123, 124, 125, 126, 127, 128, 300, 3000)
  _ = Python.parse("{start}{link.repeat(length)}{end}") catch refusal {
    expect length > 100 and refusal.reason == "the script is nested too deeply"
  }
}

import ./helpers { verdicts }

// The verdict on a slot that's made even before these lines, and has to be even after them.
fn after(slot: Str, lines: Str, setup: Str = "pass") -> Text {
  verdicts([
    "from pieces import self, sts, row, other",
    setup,
    "{slot} = 2 * n",
    lines,
    "# require {slot}: even",
  ])
}

test "a count is read back from a field or an item" {
  slot = each("self.body", "self.__body", "sts['body']", "row[0]", "row[-1]", "sts['front', 1]")
  lines = each(
    "pass",
    "S += 2",
    "if x: S -= 4",
    "while S > x: S -= 2",
    "for piece in other: S += 2",
    "def grow(): S += 2\nfor _ in range(n): grow()",
    "try: m = other[x]\nexcept KeyError: m = 0",
    "S, other.cuff = S + 2, 1",
  )
  expect after(slot, lines.replace("S", slot)) == "guaranteed"
}

test "a write that can't reach a slot leaves it alone" {
  (slot, write) = each(
    ("self.body", "other.cuff = 1"),
    ("self.body", "sts['body'] = sts[x] = 1"),
    ("self.body", "other.body = self.body"),
    ("sts['body']", "other['cuff'] = other[0] = self.body = 1"),
    ("sts['body']", "del sts['cuff']"),
    ("sts['body']", "x += 0.4"),
    ("row[0]", "row[1] = 1; n += 1; x += 0.4; x -= y"),
  )
  expect after(slot, write) == "guaranteed"
}

test "a slot may be anything once something may have changed it" {
  (slot, write) = each(
    ("self.body", "other.body = 1"),
    ("self.body", "other.front.body = 1"),
    ("self.body", "self = other"),
    ("self.body", "self.__dict__ = other"),
    ("self.body", "print(x)"),
    ("self.body", "import other"),
    ("self.body", "def f():\n  global self\n  self = other\nf()"),
    ("self.body", "while other.check(): pass"),
    ("self.body", "with other:\n  self.body = 2 * n"),
    ("self.body", "while True:\n  with other:\n    self.body = 2 * n\n    break"),
    ("sts['body']", "other['body'] = 1"),
    ("sts['body']", "sts[x] = 1"),
    ("sts['body']", "other |= x"),
    ("sts['body']", "try:\n  sts['body'] += 1\n  m = 1 / x\n  sts['body'] += 1\nexcept E: pass"),
    ("row[0]", "row[-1] = 1"),
    ("row[1]", "del row[0]"),
    ("row[-1]", "other += x"),
  )
  expect after(slot, write) == "maybe_fractional"
}

test "a slot belongs to one call of its function" {
  expect verdicts([
    "def f(piece, first):",
    "  if first > 0: piece.body = 2 * n",
    "  # require piece.body: even",
    "f(x, len(x) * 0 + 1)",
    "f(y, len(x) * 0)",
  ]) == "maybe_fractional"
}

test "others may run while a function waits" {
  (start, pause) = each(("def", "yield"), ("async def", "await other"))
  expect verdicts([
    "{start} f(s):",
    "  s.body = 2 * len(x)",
    "  {pause}",
    "  # require s.body: even",
  ]) == "maybe_fractional"
}

test "a private field is the one that Python means" {
  method = "class A:\n  def f(s, t):\n    s.__body = 2 * len(x)\n    t._A__body = 1"
  expect verdicts([method, "    # require s.__body: even"]) == "maybe_fractional"
}

test "a property isn't read back, and doesn't spoil other fields" {
  setup =
    "class A:\n  @property\n  def body(s): return s.k\n  @body.setter\n  def body(s, v): s.k = 1"
  expect after("self.body", "pass", setup) == "maybe_fractional"
  expect after("self.cuff", "pass", setup) == "guaranteed"
  expect after("self.cuff", "other.body = 1", setup) == "maybe_fractional"
  expect after("self.cuff", "pass", "{setup}\n  cuff = body") == "maybe_fractional"
}

test "nothing is read back in a script with hooks, but each assignment is still checked" {
  setup = each(
    "class A:\n  def __setattr__(s, name, v): pass",
    "class A:\n  def __bool__(s): s.body = 1",
    "class A:\n  __add__ = other",
    "A.__add__ = other",
    "A = type('A', (), \{'__del__': other})",
    "import threading\nthreading.Thread(target=other).start()",
    "import sys\nself = sys.modules[__name__]",
  )
  expect after("self.body", "self.body = 2 * n  # require: even", setup)
    == "guaranteed maybe_fractional"
}

test "an ordinary class isn't taken for a hook" {
  setup = each(
    "class A:\n  def __init__(s): s.body = other()",
    "class A:\n  def __repr__(s): return f'\{s.body}' + str(s.cuff)",
    "from collections import defaultdict\nsts = defaultdict(int)",
    "if __name__ == '__main__': print(vars(self))",
  )
  expect after("self.body", "pass", setup) == "guaranteed"
}

test "a requirement is about what its line assigns, whatever the line's other targets do" {
  expect verdicts(["x['body'] = x[y] = 2 * n  # require: even"]) == "guaranteed"
}

test "a call in a comment changes no slot" {
  lines = each("# require other(n): even", "def f(): self.body = 1\n# require f(): even")
  expect after("self.body", lines) == "maybe_fractional guaranteed"
}

test "a number in a slot is only fixed if its field or its key says so" {
  (slot, verdict) = each(
    ("x.repeat", "guaranteed"),
    ("x['edge sts']", "guaranteed"),
    ("x.body", "maybe_fractional"),
    ("x.chest_sts", "maybe_fractional"),
    ("sts['body']", "maybe_fractional"),
    ("chest['step']", "maybe_fractional"),
  )
  expect verdicts(["{slot} = 8", "m = {slot}  # require: even"]) == verdict
  expect verdicts(["{slot} = 8  # fixed", "m = {slot}  # require: even"]) == "guaranteed"
  expect verdicts(["x.front.chest_sts = 8  # require: even"]) == "maybe_fractional"
}

test "a slot that has a measurement's name is a length, as a variable is" {
  expect verdicts(["y.chest = x", "h = y.chest // 2"]) == ""
  slot = each("sts['chest']", "size.body")
  expect verdicts(["{slot} = x", "h = {slot} // 2"]) == "maybe_fractional"
}

test "code that's followed out of its order gives no wrong guarantee" {
  setup = "def odd(): sts['a'] = 2 * n + 1\ndef even(): sts['a'] = 2 * n\nclass Odd: pass"
  lines = each(
    "x < odd() < even()",
    "other[odd()], sts['a'] = 0, sts['a']",
    "match x:\n  case 1 if odd(): raise\n  case _: pass",
    "try: 1 / x\nexcept odd(): raise\nexcept E: pass",
    "try: 1 / x\nexcept* E: odd(); raise\nexcept* F: pass",
    "try: raise Odd\nexcept E: pass",
    "def f(v: odd()): pass",
    "m: odd() = 1",
    "@other\ndef f(): pass",
  )
  expect after("sts['a']", lines, setup) == "maybe_fractional"
  expect after("sts['a']", "\{0: even(), odd(): 0}", setup) == "never_met"
}

test "a `finally` allows for an exception at any point" {
  attempt = "try: x.a = 2 * n + 1; 1 / y; x.a = 2 * n\nfinally: m = x.a  # require: even"
  expect verdicts(["x.a = 2 * n", attempt]) == "maybe_fractional"
}

test "an index that's worked out between two writes doesn't see the second" {
  expect verdicts(["x.a = n", "y[x.a // 2], x.a = 0, 2 * n"]) == "maybe_fractional"
}

test "a generator expression may pause between its parts" {
  expect verdicts([
    "def even(): x.a = 2 * len(y); return 1",
    "g = (x.a // 2 for u in y if even() for v in y)",
  ]) == "maybe_fractional"
}

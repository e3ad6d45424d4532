import ./helpers { verdicts }

test "a helper is followed with each call's own arguments" {
  expect verdicts([
    "def round_to(v, m=2, k=0): return m * round((v - k) / m) + k  # fixed",
    "a = round_to(x * 2.2, 8, 3)  # require: multiple of 8 plus 3",
    "b = round_to(y, k=1)  # require: odd",
    "c = round_to(y)  # require: multiple of 4",
  ]) == "guaranteed guaranteed sometimes"
}

test "early returns and several results" {
  expect verdicts([
    "def fit(v):",
    "  if v % 2 == 0: return v, v + 1",
    "  return v + 1, v",
    "a, b = fit(n)",
    "# require a: even",
    "# require b: odd",
  ]) == "guaranteed guaranteed"
}

test "a size that's passed to a function stands for any size" {
  name = each("c", "chest", "body_sts")
  call = each("", "f(96)", "f(0)", "f(NAME=96)", "f(*[96])").replace("NAME", name)
  expect verdicts(["def f({name}):", "  return round({name})  # require: even", call])
    == "sometimes"
  expect verdicts(["def f(c, e):", "  return round(e)  # require: even", "f(96, 0)"]) == "sometimes"
  expect verdicts(["def f(c, ease=4):", "  return round(ease)  # require: even", "f(x)"])
    == "sometimes"
}

test "a function that may be called from elsewhere gets any arguments" {
  start = "def f(v):\n  return round(v)  # require: even\nf(2 * n)"
  expect verdicts([start]) == "guaranteed"
  elsewhere = each(
    "map(f, x)",
    "g = lambda v: f(v)",
    "[f(v) for v in x]",
    "class A:\n  def g(self): f(self.v)",
  )
  expect verdicts([start, elsewhere]) == "sometimes"
}

test "a function that only a comment or its own class calls gets any arguments" {
  half = "def half(v): return v // 2"
  expect verdicts([half, "# require half(4 * n): even"]) == "maybe_fractional guaranteed"
  expect verdicts(["class A:", "  {half}", "  k = half(2 * n)", "A.half(n)"]) == "maybe_fractional"
}

test "adding a requirement doesn't change the verdict on any other check" {
  helper = each("def f(v): return v // 2", "def g(v): return v // 2\ndef f(v): return g(v)")
  use = each("pass", "f(2 * n)", "f(2 * n + 1)", "if 0: f(n)")
  subject = each("f(4 * n)", "f(n)", "n + f(2 * n + 1)")
  alone = verdicts([helper, use]).words().map(word => copy word)
  with_note = verdicts([helper, use, "# require {subject}: even"]).words().map(word => copy word)
  expect with_note[..with_note.size - 1] == alone
}

test "recursion covers every level" {
  expect verdicts(["def f(v):", "  v = round(v)  # require: even", "  if x: f(v - 1)", "f(2 * n)"])
    == "sometimes"
}

test "a function that's called later only relies on globals that can't change" {
  start = "REPEAT = 4\ndef f(v):\n  return REPEAT * round(v)  # require: even"
  expect verdicts([start]) == "guaranteed"
  expect verdicts([start, "REPEAT = 3", "REPEAT = 4"]) == "maybe_fractional"
}

test "a call that may not happen rules nothing out" {
  start = "def f(v):\n  if v % 2: raise Odd\n  return v"
  expect verdicts([start, "f(n)", "# require n: even"]) == "guaranteed"
  call = each("x and f(n)", "[f(n) for _ in x]", "x < y < f(n)", "assert x, f(n)")
  expect verdicts([start, call, "# require n: even"]) == "sometimes"
  expect verdicts([start, "# require f(n): even", "# require n: even"]) == "sometimes sometimes"
}

test "a size is no less a size if it begins with a fraction or a name" {
  call = each("f(96.5, 40)", "f(38 * 2.54, 40)", "f('M', 40)", "f(x, 40)  # measurement")
  expect verdicts(["def f(c, neck):", "  return round(neck)  # require: even", call]) == "sometimes"
}

test "a call that's all written out is one size, however it's written" {
  part = each("96", "96.5", "1e2", "'M'", "None")
  first = each("#", "-#", "2 * #", "# / 2.54", "round(#)", "(#, 30)", "[#]", "\{'chest': #}")
  later = each("40", "neck=40")
  expect verdicts([
    "def f(c, neck): return round(neck)  # require: even",
    "f({first.replace("#", part)}, {later})",
  ]) == "sometimes"
}

test "a neck of 40 is one size, though the chest is worked out" {
  (preset, call) = each(("", "f(x, 40)"), ("", "f(x, neck=40)"), ("=40", "f(x)"))
  expect verdicts([
    "def f(chest, neck{preset}):",
    "  collar = round(neck * 2)  # require: multiple of 4",
    call,
  ]) == "sometimes"
}

test "a parameter's number has the role that a variable's would, whatever else is passed" {
  (name, mark) = (each("neck", "m", "ease", "multiple"), each("", "# fixed", "# measurement"))
  first = each("x", "n", "2 * n", "x.chest", "96", "'M'")
  (parameter, later) =
    each((name, ", 40"), (name, ", {name}=40"), ("*, {name}", ", {name}=4 * 10"), ("{name}=40", ""))
  check = "k = round({name})  # require: even"
  expect verdicts(["def f(v, {parameter}): {mark}", "  {check}", "f({first}{later})"])
    == verdicts(["{name} = 40 {mark}", check])
}

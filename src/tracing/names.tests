// What each requirement asks for, or why the script is refused. `n` is a rounded measurement, and
// `#N` requires that it's a multiple of N.
fn asked(lines: [Str]) -> Text {
  source = "n = round(x)\n{lines.join("\n")}".replace("#N", "# require n: multiple of ")
  traced = follow(syntax.Python.parse(source)) catch e { return e.reason }
  traced.visits.keys()
    .filter_map(check => {
      if check.demand is :requirement(multiple, _) { "{multiple}" } else { none }
    })
    .join(", ")
}

test "a name follows its constant" (repeat: u8, edge: i8) {
  lines = ["REPEAT = {repeat} + 1", "EDGE = {edge}", "#NREPEAT plus EDGE, multiple of 8 - EDGE"]
  expected = Set.of([Multiple(Int(repeat) + 1, edge), Multiple(8, -Int(edge))])
  expect asked(lines) == expected.keys().map(multiple => "{multiple}").join(", ")
}

test "a name's number may be worked out" {
  definition = each(
    "R = 8  # fixed",
    "R: int = 8.0  # fixed",
    "RIB = 4\nR = 2 * RIB",
    "LACE = 16\nR = LACE / 2",
    "RIB, CABLE = 2, 6\nR = RIB + CABLE",
    "RIB = 4\nR = 8 * (RIB // 4) if RIB > 2 else RIB",
    "RIB = 4\ndef twice(sts): return 2 * sts\nR = twice(RIB)",
    "RIB = 4\nR = max(2 * RIB, 6)",
    "try: R = 8  # fixed\nexcept E: pass",
    "R = 0\nfor _ in range(4): R += 2",
  )
  expect asked([definition, "#NR"]) == "a multiple of 8"
}

test "a name has the number that it holds at the comment" {
  expect asked(["rib = 4", "#Nrib", "rib += 2", "#Nrib"]) == "a multiple of 4, a multiple of 6"
  expect asked(["if x:", "  rib = 4", "  #Nrib", "else:", "  rib = 6", "  #Nrib"])
    == "a multiple of 4, a multiple of 6"
}

test "a name is looked up as Python would" {
  call = each("", "f(x)")
  expect asked(["rib = 4", "def f(v):", "  rib = 6", "  #Nrib", "#Nrib", call])
    == "a multiple of 6, a multiple of 4"
  expect asked(["def f(v):", "  pass  #Nrib", "rib = 4", call]) == "a multiple of 4"
  expect asked(["def f(v):", "  rib = 6", "#Nrib", call])
    == "the script has no variable named 'rib' here"
}

expect asked(["\u{b5}_sts = 4", "#N\u{b5}_sts"]) == "a multiple of 4"
expect asked(["#NRIB", "RIB = 4"]) == "a multiple of 4"

test "a parameter has the number that the script passes, whatever a comment passes" {
  helper = "def fit(v, multiple=4):\n  return v  #Nmultiple"
  expect asked([helper, "fit(n)", "fit(n, 4)", "# require fit(n, 6): odd"])
    == "a multiple of 4, odd"
  expect asked([helper, "fit(n)", "fit(n, 6)"])
    == "'multiple' has more than one number here, such as 4 and 6"
}

test "a name that may differ between sizes is refused" {
  script = each(
    "rib = round(x)\n#Nrib",
    "rib = 4 if x else 6\n#Nrib",
    "rib = 4\nif x: rib = 6\n#Nrib",
    "rib = 4\nwhile x:\n  #Nrib\n  rib += 2",
    "rib = 4\ndef f():\n  global rib\n  rib = 6\n#Nrib",
    "rib = 4\ndef f(): pass  #Nrib\nrib = 6",
    "def f(v, rib=4): pass  #Nrib",
    "def f(v, rib=g()): pass  #Nrib\nf(n, 4)\nf(n)",
    "from stitches import rib\n#Nrib",
    "def rib(): pass\n#Nrib",
    "rib = (4, 6)\n#Nrib",
    "chest = 96\nrib = chest // 8\n#Nrib",
  )
  expect asked([script]).starts_with("'rib' isn't known to be the same whole number in every size")
}

test "a number that's taken as a measurement is refused, until it's marked as fixed" {
  name = each("chest", "N")
  expect asked(["{name} = 8", "#N{name}"])
    == "'{name}' is taken as a measurement, which can be anything. If it's the same in every size, put '# fixed' on line 2"
  expect asked(["{name} = 8  # fixed", "#N{name}"]) == "a multiple of 8"
}

test "a function's constant serves where it isn't followed" {
  rest =
    each("  #Nrib\n  rib = 4", "  rib = 4\n  def g(): pass  #Nrib", "  return\n  rib = 4  #Nrib")
  expect asked(["def f():", rest]) == "a multiple of 4"
}

test "a large number does what it would if it were typed" {
  expect asked(["EDGE = 3000000001", "#N8 plus EDGE"]) == "a multiple of 8 plus 1"
  expect asked(["EDGE = 3000000001", "#NEDGE"]).starts_with("'EDGE' is 3000000001, but")
  expect asked(["EDGE = 10000000000 * 10000000000", "#N8 plus EDGE"])
    == "'EDGE' is 100000000000000000000, which is too large"
}

test "a name is looked at even if its requirement is never reached" {
  expect asked(["RIB = 4", "if 0: pass  #NRIB"]) == "a multiple of 4"
  expect asked(["def f(): return 4", "RIB = f()", "if 0: pass  #NRIB"]) == "a multiple of 4"
  expect asked(["RIB = 0", "if RIB: pass  #NRIB"]).starts_with("'RIB' is 0, but")
  expect asked(["RIB = x", "if 0: pass  #N8 plus RIB"]).starts_with("'RIB' isn't known")
  expect asked(["if 0: pass  #NRIB"]) == "the script has no variable named 'RIB' here"
}

test "a field, an item or arithmetic is refused, and quoted" {
  amount = each("self.rib", "sts['rib']", "RIB*2", "2*RIB", "2 * RIB", "RIB // 2", "(RIB)")
  reason = asked(["RIB = self.rib = sts['rib'] = 4", "#N{amount}"])
  expect reason.contains("{amount}'") and reason.ends_with(only_names)
}

test "a name in parentheses isn't taken for a label" {
  label = each("plus EDGE", "+EDGE", "Minus EDGE, lace", "plus EDGE sts", "plus größe")
  expect asked(["EDGE = größe = {each("3", "2.5")}", "#N8 ({label})"])
    == wording.BadWording.rule_in_label.message
}

test "any other label may have a variable's name in it" {
  label = each("EDGE", "lace plus EDGE", "plus size", "plus-size", "plus edging")
  expect asked(["EDGE = size = 3", "#N8 ({label})"]) == "a multiple of 8"
}

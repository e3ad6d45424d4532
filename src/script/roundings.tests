import ./syntax { Python }

fn first_division(expression: Expression) -> Expression? {
  if expression.form is :apply(:divide | :floor_divide, _) { return expression }
  expression.operands().filter_map(first_division).first()
}

test "a division's rounding is read from the code around it" {
  (code, rounding) = each(
    ("n / 8", Rounding.unrounded),
    ("4 * (n // 8)", :unrounded),
    ("round(n / 8 + 2)", :unrounded),
    ("round(n / 8)", :other_way),
    ("int(n / 8 + 0.5)", :other_way),
    ("int(n / 8)", :down),
    ("8 * int(n / 8)", :multiplied_back),
    ("max(1, round(n / 8)) * 8", :multiplied_back),
    ("n >> 3 << 3", :multiplied_back),
  )
  script = Python.parse("m = {code}")
  [:assign(assignment)] = script.body else panic("it's one assignment")
  division = first_division(assignment.value) else panic("each has a division")
  expect Roundings(script).of(division) == rounding
}

test "it's read wherever the code is" {
  place = each(
    "print(@)",
    "def f(v): pass\nf(@)",
    "def f(): return @",
    "N = 8\ndef f(v=N // 4 * 4): pass",
    "if @: pass",
    "if x: pass\nelse: m = @",
    "while @: pass",
    "for k in range(@): pass",
    "for k in x: pass\nelse: m = @",
    "with x: m = @",
  )
  script = Python.parse(place.replace("@", "n // 4 * 4"))
  expect Roundings(script).by_span.values() == [:multiplied_back]
}

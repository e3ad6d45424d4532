// These tests run the real main, and the real Python, on a simulated machine.
import server/scenarios { CommandResult, run_command, write_file }

fn with_tool(scene: fn()) { scenarios.run(main, autostart: false, scene) }

fn expect_report(script: Str, exit_code: u8, expected: Str) {
  with_tool(() => {
    write_file("sizes.py", script)
    expect run_command("sizes.py") == CommandResult { exit_code, stdout: "{expected}\n" }
  })
}

fn expect_refusal(script: Str, message: Str) {
  with_tool(() => {
    write_file("sizes.py", script)
    expect run_command("sizes.py")
      == CommandResult { exit_code: 2, stderr: "stitchcheck: {message}\n" }
  })
}

test "a script whose requirements all hold" with scenarios {
  script = """
    chest = 96
    REPEAT = 8
    body = REPEAT * round(chest * 2.2 / REPEAT) + 3  # require: multiple of 8 plus 3 (lace)
    """

  expect_report(script, 0, """
    line 3: guaranteed: body is a multiple of 8 plus 3 (lace)

    Taken as measurements, which can be anything: chest
    Taken as fixed in every size: REPEAT
    To change that, put '# fixed' or '# measurement' on a number's line.

    1 of 1 check guaranteed.
    """)
}

test "a name that's fixed in one call is listed, though it isn't in another" with scenarios {
  script = """
    def round_to(v, step): return step * round(v / step)
    cuff = round_to(40, 4)  # measurement
    body = round_to(x, 4)  # require: even
    """

  expect_report(script, 0, """
    line 3: guaranteed: body is even

    Taken as measurements, which can be anything: v, step
    Taken as fixed in every size: step
    To change that, put '# fixed' or '# measurement' on a number's line.

    1 of 1 check guaranteed.
    """)
}

test "a later argument is a measurement" with scenarios {
  script = """
    def sweater(chest, neck):
        collar = round(neck * 2)  # require: multiple of 4
        return collar
    for chest in [86, 96]:
        sweater(chest, 40)
    """

  expect_report(script, 1, """
    line 2: not guaranteed: collar must be a multiple of 4, but it's only known to be a whole number

    Suggestion: change line 2 to
        collar = 4 * round(neck * 2 / 4)  # require: multiple of 4
    which is always a multiple of 4, and fixes:
      line 2: collar must be a multiple of 4

    Taken as measurements, which can be anything: neck
    To change that, put '# fixed' or '# measurement' on a number's line.

    0 of 1 check guaranteed.
    """)
}

test "a later argument is fixed if its parameter's name or a mark says so" with scenarios {
  script = """
    def round_to(x, multiple):
        return multiple * round(x / multiple)
    def near(x, m):  # fixed
        return m * round(x / m)
    body = round_to(chest * 2.2, 4)  # require: multiple of 4
    cuff = near(wrist * 2.2, 6)  # require: multiple of 3
    """

  expect_report(script, 0, """
    line 5: guaranteed: body is a multiple of 4
    line 6: guaranteed: cuff is a multiple of 3

    Taken as fixed in every size: multiple, m
    To change that, put '# fixed' or '# measurement' on a number's line.

    2 of 2 checks guaranteed.
    """)
}

test "each verdict is explained" with scenarios {
  script = """
    n = 4 * len(chart)  # require: multiple of 8
    m = 2 * len(chart)  # require: odd
    # require n * 1.5: even
    if 0:
        k = n  # require: even
    """

  expect_report(script, 1, """
    line 1: not guaranteed: n must be a multiple of 8, but it's only known to be a multiple of 4
    line 2: never met: m must be odd, but it's always even
    line 3: not guaranteed: n * 1.5 must be even, but it's not known to be a whole number
    line 5: never reached: k must be even

    0 of 4 checks guaranteed.
    """)
}

test "a comment that sounds like a requirement isn't skipped in silence" with scenarios {
  expect_report("n = round(x)  # lace needs a multiple of 8", 1, """
    line 1: not checked, as it doesn't begin with 'require:': lace needs a multiple of 8

    Nothing to check. Write a requirement as '# require: multiple of 8 plus 3'.
    1 comment not checked.
    """)
}

test "a comment that isn't checked fails the run" with scenarios {
  script = """
    # Round to a multiple of 4 (not a requirement)
    body = 4 * round(chest * 2.2 / 4)  # require: even
    panel = body - 2  # lace needs multiples of 8
    """

  expect_report(script, 1, """
    line 2: guaranteed: body is even

    line 3: not checked, as it doesn't begin with 'require:': lace needs multiples of 8

    1 of 1 check guaranteed.
    1 comment not checked.
    """)
}

test "each comment that isn't checked is counted" with scenarios {
  expect_report("# must be odd\n# needs an even count", 1, """
    line 1: not checked, as it doesn't begin with 'require:': must be odd
    line 2: not checked, as it doesn't begin with 'require:': needs an even count

    Nothing to check. Write a requirement as '# require: multiple of 8 plus 3'.
    2 comments not checked.
    """)
}

test "a comment that says it isn't a requirement lets the run pass" with scenarios {
  script = """
    # Round to a multiple of 4 (not a requirement)
    body = 4 * round(chest * 2.2 / 4)  # require: even
    """

  expect_report(script, 0, """
    line 2: guaranteed: body is even

    1 of 1 check guaranteed.
    """)
}

test "a `# require` comment can't say that it isn't one" with scenarios {
  expect_report("n = 2 * len(a)  # require: odd (not a requirement)", 1, """
    line 1: never met: n must be odd (not a requirement), but it's always even

    0 of 1 check guaranteed.
    """)

  with_tool(
    () => expect run_command("-", input: "# require odd (not a requirement)").exit_code == 2
  )
}

test "one kept remainder doesn't hide a stitch that's lost elsewhere" with scenarios {
  script = """
    n = round(chest)
    left = n // 2
    right = n - left
    front = n // 2
    back = n // 2
    """

  expect_report(script, 1, """
    line 4: may drop a stitch: n // 2 must divide evenly, but n is only known to be a whole number
    line 5: may drop a stitch: n // 2 must divide evenly, but n is only known to be a whole number

    Suggestion: change line 1 to
        n = 2 * round((chest) / 2)
    which is always even, and fixes:
      line 4: n // 2 must divide evenly
      line 5: n // 2 must divide evenly

    0 of 2 checks guaranteed.
    """)
}

test "a rounded half of a count from a table is checked" with scenarios {
  script = """
    STS = \{'S': 181, 'M': 203}
    def pieces(size, chest, wrist):
        front = round(STS[size] / 2)
        repeats = round(STS[size] / 8)
        half_chest = round(chest / 2)
        cuff = 2 * round(wrist / 2)
        return front, repeats, half_chest, cuff
    """

  expect_report(script, 1, """
    line 3: may drop a stitch: STS[size] / 2 must divide evenly, but STS[size] is not known to be a whole number

    0 of 1 check guaranteed.
    """)
}

test "a shift and a quarter are checked, and quoted as they're written" with scenarios {
  script = """
    n = round(chest * 2.2)
    front = n >> 1
    quarter = int(n * 0.25)
    underarm = round(n * 0.08)
    """

  expect_report(script, 1, """
    line 2: may drop a stitch: n >> 1 must divide evenly, but n is only known to be a whole number
    line 3: may drop a stitch: n * 0.25 must divide evenly, but n is only known to be a whole number

    Suggestion: change line 1 to
        n = 4 * round(chest * 2.2 / 4)
    which is always a multiple of 4, and fixes:
      line 2: n >> 1 must divide evenly
      line 3: n * 0.25 must divide evenly

    0 of 2 checks guaranteed.
    """)
}

test "two requirements on one field can conflict" with scenarios {
  script = """
    class Sweater:
        def cast_on(self, chest):
            self.body = round(chest * 2.2)  # require: even (rib)
            # require self.body: multiple of 8 plus 3 (lace)
    """

  expect_report(script, 1, """
    line 3: not guaranteed: self.body must be even (rib), but it's only known to be a whole number
    line 4: not guaranteed: self.body must be a multiple of 8 plus 3 (lace), but it's only known to be a whole number

    Conflict: no whole number can meet these together:
      line 3: self.body must be even (rib)
      line 4: self.body must be a multiple of 8 plus 3 (lace)

    Suggestion: change line 3 to
        self.body = 2 * round(chest * 2.2 / 2)  # require: even (rib)
    which is always even, and fixes:
      line 3: self.body must be even (rib)

    0 of 2 checks guaranteed.
    """)
}

test "an item keeps its count until a call that isn't followed" with scenarios {
  script = """
    from fitting import adjust
    sts = \{}
    sts['body'] = 4 * round(chest * 2.2 / 4)
    front = sts['body'] // 2
    sts['body'] += 2  # require: multiple of 4 plus 2
    adjust(sts)
    # require sts['body']: even
    """

  expect_report(script, 1, """
    line 4: guaranteed: sts['body'] // 2 divides evenly
    line 5: guaranteed: sts['body'] is a multiple of 4 plus 2
    line 7: not guaranteed: sts['body'] must be even, but it's not known to be a whole number

    2 of 3 checks guaranteed.
    """)
}

test "a label can't redraw the verdict" with scenarios {
  expect_report("n = 2 * len(a)  # require: odd (\u{1b}[1Kguaranteed)", 1, """
    line 1: never met: n must be odd (\u{fffd}[1Kguaranteed), but it's always even

    0 of 1 check guaranteed.
    """)
}

test "a suggestion has all that's on its lines" with scenarios {
  script = "n = 0\nif cropped: n = round(x * g)  # require: even\nif y:\n\tm = (\n\t\tx * g\n\t)\t# require: odd"
  expect_report(script, 1, """
    line 2: not guaranteed: n must be even, but it's only known to be a whole number
    line 6: not guaranteed: m must be odd, but it's not known to be a whole number

    Suggestion: change line 2 to
        if cropped: n = 2 * round(x * g / 2)  # require: even
    which is always even, and fixes:
      line 2: n must be even
    Suggestion: change lines 4-6 to
        m = (
        \t\t2 * round((x * g - 1) / 2) + 1
        \t)\t# require: odd
    which is always odd, and fixes:
      line 6: m must be odd

    Taken as fixed in every size: n
    To change that, put '# fixed' or '# measurement' on a number's line.

    0 of 2 checks guaranteed.
    """)
}

test "an empty script" with scenarios {
  expect_report(
    "",
    0,
    "Nothing to check. Write a requirement as '# require: multiple of 8 plus 3'.",
  )
}

test "a script that can't be checked" with scenarios {
  with_tool(() => {
    expect run_command("-", input: "n = 1\nn = = 2")
      == CommandResult { exit_code: 2, stderr: "stitchcheck: line 2: invalid syntax\n" }
    expect run_command("x")
      == CommandResult { exit_code: 2, stderr: "stitchcheck: \"x\": no such file or folder\n" }
    expect run_command("").exit_code == 2
  })
}

test "a long chain of `elif` is refused in words" with scenarios {
  with_tool(() => {
    expect run_command("-", input: "if x: pass\n{"elif x: pass\n".repeat(130)}")
      == CommandResult { exit_code: 2, stderr: "stitchcheck: the script is nested too deeply\n" }
  })
}

const sweater: [u8] = embed "../examples/sweater.py"

test "the README's example" with scenarios {
  expect_report(sweater.utf8_lossy(), 1, """
    line 10: not guaranteed: body must be even (1x1 rib), but it's only known to be a whole number
    line 11: may drop a stitch: body // 2 must divide evenly, but body is only known to be a whole number
    line 12: not guaranteed: panel must be a multiple of 8 plus 3 (lace), but it's only known to be a whole number
    line 14: guaranteed: cuff is a multiple of 4 (2x2 rib)
    line 18: never met: sleeve must be a multiple of 6 plus 1 (cable), but it's always even

    Conflict: no whole number for cuff on line 14 can meet these together:
      line 14: cuff must be a multiple of 4 (2x2 rib)
      line 18: sleeve must be a multiple of 6 plus 1 (cable)

    Suggestion: change line 10 to
        body = 16 * round((chest * GAUGE - 10) / 16) + 10  # require: even (1x1 rib)
    which is always a multiple of 16 plus 10, and fixes:
      line 10: body must be even (1x1 rib)
      line 11: body // 2 must divide evenly
      line 12: panel must be a multiple of 8 plus 3 (lace)

    Taken as fixed in every size: EDGE_STS, multiple
    To change that, put '# fixed' or '# measurement' on a number's line.

    1 of 5 checks guaranteed.
    """)
}

fn with_chart(script: Str, chart: Str, expectation: fn(CommandResult)) {
  with_tool(() => {
    write_file("size.py", script)
    write_file("chart.csv", chart)
    expectation(run_command("size.py --sizes chart.csv"))
  })
}

fn expect_sizes(script: Str, chart: Str, exit_code: u8, expected: Str) {
  with_chart(
    script,
    chart,
    ran => expect ran == CommandResult { exit_code, stdout: "{expected}\n" },
  )
}

test "each size goes round a loop as often as it needs" with scenarios {
  script = """
    def round_to(stitches, multiple):
        return multiple * round(stitches / multiple)
    def sleeve_for(wrist, upper_arm):
        cuff = round_to(wrist * 2, 4)  # require: multiple of 4
        sleeve = cuff
        while sleeve < upper_arm * 2:
            sleeve += 2  # require: even
        # require sleeve: multiple of 6 plus 1 (cable)
        return sleeve
    for size in [(18, 30), (19, 33)]:
        print(sleeve_for(*size))
    """

  expect_sizes(script, "size,upper_arm,wrist\nBaby,12,12\nS,30,17\nM,32.5,19\n", 1, """
    line 4: guaranteed: cuff is a multiple of 4
      Baby 24, S 32, M 40
    line 7: guaranteed: sleeve is even
      Baby -, S 60, M 66
    line 8: never met: sleeve must be a multiple of 6 plus 1 (cable), but it's always even
      Baby 24 fails, S 60 fails, M 66 fails

    Conflict: no whole number for cuff on line 4 can meet these together:
      line 4: cuff must be a multiple of 4
      line 8: sleeve must be a multiple of 6 plus 1 (cable)
    Conflict: no whole number for cuff on line 4 can meet these together:
      line 7: sleeve must be even
      line 8: sleeve must be a multiple of 6 plus 1 (cable)

    Taken as fixed in every size: multiple
    To change that, put '# fixed' or '# measurement' on a number's line.

    Sizes that fail: Baby, S, M

    2 of 3 checks guaranteed.
    """)
}

test "a column never replaces what's worked out from the chart" with scenarios {
  script = """
    from fitting import adjust
    EASE = 8
    SIZES = \{'S': \{'chest': 80}, 'M': \{'chest': 90}}
    def sweater(chest):
        chest = chest + EASE
        body = 4 * round(chest * 2.2 / 4)  # require: even
        if chest > 120:
            chest = adjust(chest)
            dart = 2 * round(chest * 0.05)  # require: even
    for m in SIZES.values():
        sweater(m['chest'])
    """

  expect_sizes(script, "size,chest\nS,80\nXL,116\n", 0, """
    line 6: guaranteed: body is even
      S 192, XL 272
    line 9: guaranteed: dart is even
      S -, XL ?

    Taken as measurements, which can be anything: EASE
    To change that, put '# fixed' or '# measurement' on a number's line.

    Sizes that work: S
    Sizes not worked out: XL

    2 of 2 checks guaranteed.
    """)
}

test "a function that's never called is worked out with the chart's fields and names"
    with scenarios {
  script = """
    def crown(size):
        sts = 8 * round(size.head * 2 / 8)
        per_wedge = sts // wedges
        left = per_wedge // 2
        right = per_wedge - left
        for rnd in range(3):
            sts -= 4 * rnd  # require: multiple of 8
    # the brim needs multiples of 4
    """

  expect_sizes(
    script,
    "\u{feff}size,size.head,wedges\r\nBaby, 40, 8\r\n\r\n\"Adult M\",\"56\",6\r\n",
    1,
    """
      line 3: may drop a stitch: sts // wedges must divide evenly, but the divisor isn't a fixed number
        Baby 80, Adult M 112 fails
      line 7: not guaranteed: sts must be a multiple of 8, but it's only known to be a multiple of 4
        Baby 76 fails, Adult M 108 fails

      line 8: not checked, as it doesn't begin with 'require:': the brim needs multiples of 4

      Taken as fixed in every size: rnd
      To change that, put '# fixed' or '# measurement' on a number's line.

      Sizes that fail: Baby, Adult M

      0 of 2 checks guaranteed.
      1 comment not checked.
      """,
  )
}

test "a size that raises, or never leaves a loop, isn't worked out" with scenarios {
  script = """
    def cowl(neck, gauge=2.5):
        if neck > 80:
            raise ValueError('too wide')
        sts = 2 * round(neck * gauge / 2)
        while sts % 8 != 0:
            sts += 4
        # require sts: even
        return sts
    print(cowl(60))
    """

  expect_sizes(script, "size,neck\nS,48\nM,52\nL,56\nXL,90\n", 0, """
    line 7: guaranteed: sts is even
      S 120, M ?, L 144, XL ?

    Taken as measurements, which can be anything: neck
    To change that, put '# fixed' or '# measurement' on a number's line.

    Sizes that work: S, L
    Sizes not worked out: M, XL

    1 of 1 check guaranteed.
    """)
}

const lace = """
  GAUGE = 2.2
  EDGE_STS = 5
  chest = 96
  body = round(chest * GAUGE)  # require: even (rib)
  front = body // 2
  panel = front - 2 * EDGE_STS  # require: multiple of 8 plus 3 (lace)
  """

test "a chart that's wrong gives no report" with scenarios {
  no_place =
    "in the script. It may be misspelled, a fixed number or a count that the script works out"
  (chart, message) = each(
    (
      "size,chest,EDGE_STS\nS,86,4\nM,96,5\n",
      "the chart's column EDGE_STS has no place {no_place}",
    ),
    ("size,chset\nS,86\n", "the chart's column chset has no place {no_place}"),
    ("size,body\nS,86\n", "the chart's column body has no place {no_place}"),
    (
      "size,chest\nS,86\nM,96 cm\n",
      "the chart's line 3: chest has to be a number such as 96.5, and not '96 cm'",
    ),
    ("size,chest\n", "the chart's line 1: no sizes come after it"),
  )
  with_chart(lace, chart, ran => {
    expect ran == CommandResult { exit_code: 2, stderr: "stitchcheck: {message}\n" }
    expect run_command("size.py --sizes x")
      == CommandResult { exit_code: 2, stderr: "stitchcheck: \"x\": no such file or folder\n" }
  })
}

test "no sizes are listed if there's nothing to check" with scenarios {
  expect_sizes(
    "n = chest",
    "size,chest\nS,86",
    0,
    "Nothing to check. Write a requirement as '# require: multiple of 8 plus 3'.",
  )
}

test "a size isn't failed by code that the verdicts rule out" with scenarios {
  script = """
    n = round(chest)
    if (n + 2 * len(a)) % 2 == 0:
        m = n  # require: even
    if 2 * len(a) % 2:
        k = n  # require: even
    """

  expect_sizes(script, "size,chest\nS,87\n\u{1b}M,96", 1, """
    line 3: guaranteed: m is even
      S ?, \u{fffd}M 96
    line 5: never reached: k must be even
      S -, \u{fffd}M -

    Sizes that work: \u{fffd}M
    Sizes not worked out: S

    1 of 2 checks guaranteed.
    """)
}

test "a chart shows which sizes fail, and how far a suggestion moves them" with scenarios {
  script = """
    GAUGE = 2.2
    EDGE_STS = 5
    chest = 96
    body = round(chest * GAUGE)  # require: even (rib)
    front = body // 2
    panel = front - 2 * EDGE_STS  # require: multiple of 8 plus 3 (lace)
    """

  expect_sizes(script, "size,chest\nS,86\nM,97.5\nL,106\nXL,121\n", 1, """
    line 4: not guaranteed: body must be even (rib), but it's only known to be a whole number
      S 189 fails, M 215 fails, L 233 fails, XL 266
    line 5: may drop a stitch: body // 2 must divide evenly, but body is only known to be a whole number
      S 189 fails, M 215 fails, L 233 fails, XL 266
    line 6: not guaranteed: panel must be a multiple of 8 plus 3 (lace), but it's only known to be a whole number
      S 84 fails, M 97 fails, L 106 fails, XL 123

    Suggestion: change line 4 to
        body = 16 * round((chest * GAUGE - 10) / 16) + 10  # require: even (rib)
    which is always a multiple of 16 plus 10, and fixes:
      line 4: body must be even (rib)
      line 5: body // 2 must divide evenly
      line 6: panel must be a multiple of 8 plus 3 (lace)
      in your sizes: S 189 to 186, M 215 to 218, L 233 to 234, XL 266 to 266

    Taken as measurements, which can be anything: chest
    Taken as fixed in every size: EDGE_STS
    To change that, put '# fixed' or '# measurement' on a number's line.

    Sizes that work: XL
    Sizes that fail: S, M, L

    0 of 3 checks guaranteed.
    """)
}

test "a count that isn't whole is shown as Python would print it" with scenarios {
  script = """
    chest = 100
    body = chest * 2.2  # require: even
    """

  expect_sizes(script, "size,chest\nS,80\nM,96\nL,100\n", 1, """
    line 2: not guaranteed: body must be even, but it's not known to be a whole number
      S 176, M 211.20000000000002 fails, L 220.00000000000003 fails

    Suggestion: change line 2 to
        body = 2 * round(chest * 2.2 / 2)  # require: even
    which is always even, and fixes:
      line 2: body must be even
      in your sizes: S 176 to 176, M 211.20000000000002 to 212, L 220.00000000000003 to 220

    Taken as measurements, which can be anything: chest
    To change that, put '# fixed' or '# measurement' on a number's line.

    Sizes that work: S
    Sizes that fail: M, L

    0 of 1 check guaranteed.
    """)
}

test "each suggestion's counts are those of its last run, when it's pasted alone" with scenarios {
  script = """
    def piece(width):
        sts = round(width * 2.2)  # require: multiple of 4
    if chest > 90:
        piece(chest)
        piece(adjust(chest) if chest > 100 else chest / 2)
    hem = round(chest * 2.2)
    hem += 2  # require: multiple of 3
    band = round(hem * 1.5)  # require: even
    if hem == 191: raise Odd
    """

  with_chart(script, "size,chest\nXS,80\nS,86\nM,96\nL,106", ran => {
    expect ran.stdout.lines().filter(line => line.starts_with("  in your sizes")) == [
      "  in your sizes: XS - to -, S ? to ?, M 106 to 104, L ? to ?",
      "  in your sizes: XS 176 to 175, S ? to 190, M 211 to 211, L 233 to 232",
      "  in your sizes: XS 267 to 268, S ? to ?, M 320 to 320, L 352 to 352",
    ]
  })
}

const sweater_sizes: [u8] = embed "../examples/sizes.csv"

test "the README's chart" with scenarios {
  with_chart(sweater.utf8_lossy(), sweater_sizes.utf8_lossy(), ran => {
    expect ran.stdout.lines()[1] == "  S 189 fails, M 211 fails, L 233 fails"
    expect ran.stdout.contains("\n  in your sizes: S 189 to 186, M 211 to 218, L 233 to 234\n")
  })
}

test "a rule may name the script's constants" with scenarios {
  script = """
    LACE_REPEAT = 8
    EDGE_STS = 3
    panel = 8 * round(chest * 2.2 / 8) + EDGE_STS  # require: multiple of LACE_REPEAT plus EDGE_STS (lace)
    """

  expect_report(script, 0, """
    line 3: guaranteed: panel is a multiple of 8 plus 3 (lace)

    Taken as fixed in every size: LACE_REPEAT, EDGE_STS
    To change that, put '# fixed' or '# measurement' on a number's line.

    1 of 1 check guaranteed.
    """)
}

test "a named number is used in a chart's counts, and a suggestion keeps the name" with scenarios {
  script = """
    LACE_REPEAT = 10
    chest = 96
    panel = round(chest * 2)  # require: multiple of LACE_REPEAT plus 3 (lace)
    """

  expect_sizes(script, "size,chest\nS,86\nM,96.5\n", 1, """
    line 3: not guaranteed: panel must be a multiple of 10 plus 3 (lace), but it's only known to be a whole number
      S 172 fails, M 193

    Suggestion: change line 3 to
        panel = 10 * round((chest * 2 - 3) / 10) + 3  # require: multiple of LACE_REPEAT plus 3 (lace)
    which is always a multiple of 10 plus 3, and fixes:
      line 3: panel must be a multiple of 10 plus 3 (lace)
      in your sizes: S 172 to 173, M 193 to 193

    Taken as measurements, which can be anything: chest
    Taken as fixed in every size: LACE_REPEAT
    To change that, put '# fixed' or '# measurement' on a number's line.

    Sizes that work: M
    Sizes that fail: S

    0 of 1 check guaranteed.
    """)
}

test "a conflict gives the numbers that its rules name" with scenarios {
  script = """
    RIB = 4
    CABLE = 6
    SEAM_STS = 1
    cuff = RIB * round(wrist * 2.2 / RIB)  # require: divisible by RIB
    sleeve = cuff + 12  # require: multiple of CABLE minus SEAM_STS (cable)
    """

  expect_report(script, 1, """
    line 4: guaranteed: cuff is a multiple of 4
    line 5: never met: sleeve must be a multiple of 6 plus 5 (cable), but it's always a multiple of 4

    Conflict: no whole number for cuff on line 4 can meet these together:
      line 4: cuff must be a multiple of 4
      line 5: sleeve must be a multiple of 6 plus 5 (cable)

    Taken as fixed in every size: RIB, CABLE, SEAM_STS
    To change that, put '# fixed' or '# measurement' on a number's line.

    1 of 2 checks guaranteed.
    """)
}

test "a rule may name a function's variable, or one that's worked out" with scenarios {
  script = """
    LACE_REPEAT = 6
    PANEL_REPEAT = 2 * LACE_REPEAT
    def cowl(neck):
        edge_sts = 2
        sts = 12 * round(neck * 2.2 / 12) + 5
        # require sts - 3: multiple of PANEL_REPEAT plus edge_sts, even
        return sts
    """

  expect_report(script, 0, """
    line 6: guaranteed: sts - 3 is a multiple of 12 plus 2
    line 6: guaranteed: sts - 3 is even

    Taken as fixed in every size: LACE_REPEAT, edge_sts
    To change that, put '# fixed' or '# measurement' on a number's line.

    2 of 2 checks guaranteed.
    """)
}

test "a name that can't be used stops the check, with a chart or without" with scenarios {
  panel = "panel = 8 * round(chest * 2.2 / 8)  # require: multiple of"
  (script, message) = each(
    (
      "LACE_REPEAT = 8\n{panel} Lace_Repeat\n",
      "line 2: the script has no variable named 'Lace_Repeat' here",
    ),
    (
      "LACE_REPEAT = 0\n{panel} LACE_REPEAT\n",
      "line 2: 'LACE_REPEAT' is 0, but a multiple has to be from 1 to 1,000,000,000",
    ),
    (
      "EDGE_STS = 2.5\nbody = 8 * round(chest * 2.2 / 8)\npanel = body + 2  # require: multiple of 8 plus EDGE_STS\n",
      "line 3: 'EDGE_STS' is 2.5, which isn't a whole number",
    ),
  )
  with_chart(script, "size,chest\nS,86", ran => {
    expect ran == CommandResult { exit_code: 2, stderr: "stitchcheck: {message}\n" }
    expect run_command("size.py") == ran
  })
}

test "a count that is shared among wedges by `int` is checked" with scenarios {
  script = """
    head = 56
    wedges = 6
    crown = 4 * round(head * 2.2 / 4)  # require: multiple of 4
    per_wedge = int(crown / wedges)
    """

  expect_sizes(script, "size,head\nS,52\nM,54\nL,56\n", 1, """
    line 3: guaranteed: crown is a multiple of 4
      S 116, M 120, L 124
    line 4: may drop a stitch: crown / wedges must divide evenly, but the divisor isn't a fixed number
      S 116 fails, M 120, L 124 fails

    Taken as measurements, which can be anything: head, wedges
    To change that, put '# fixed' or '# measurement' on a number's line.

    Sizes that work: M
    Sizes that fail: S, L

    1 of 2 checks guaranteed.
    """)
}

const inside_a_statement =
  "this is inside a longer statement, so name the count, as in '# require body: even'"

test "a requirement on one term of a sum has to name its count" with scenarios {
  script = """
    front = round(chest * 1.1)
    body = (
        front  # require: even (front rib)
        + front
    )
    """

  expect_refusal(script, "line 3: {inside_a_statement}")
}

test "a requirement on a dictionary's entry has to name its count" with scenarios {
  script = """
    chest = 96
    sts = \{
        "body": 4 * round(chest * 2.2 / 4),  # require: multiple of 4
        "cuff": 2 * round(chest * 0.2) + 1,
    }
    """

  expect_refusal(script, "line 3: {inside_a_statement}")
}

test "a requirement may be on a statement's first line, its last, or its whole value's"
    with scenarios {
  script = """
    front = round(chest * 1.1)
    body = (
        front + front  # require: even
    )
    hem = (front
           + front)  # require: even
    cuff = 2 * round(  # require: even
        wrist
    )
    """

  expect_report(script, 0, """
    line 3: guaranteed: body is even
    line 6: guaranteed: hem is even
    line 7: guaranteed: cuff is even

    3 of 3 checks guaranteed.
    """)
}

test "each count needs a requirement of its own" with scenarios {
  script = """
    chest = 96
    BAND_STS = 7
    body = 2 * round(chest * 1.1)
    # require BAND_STS and body: even
    """

  expect_refusal(
    script,
    "line 4: 'BAND_STS and body' joins counts, so write a requirement for each",
  )
}

test "the requirement on a commented-out line isn't held against the next count" with scenarios {
  script = """
    # body = 4 * round(chest * 2.2 / 4)  # require: multiple of 4 (2x2 rib)
    cuff = 4 * round(wrist * 2.2 / 4)
    """

  advice = "its line is commented out, so remove this or name the count"
  expect_refusal(script, "line 1: {advice}, as in '# require body: even'")
}

test "an odd count that's split properly drops no stitch" with scenarios {
  script = """
    chest = 96
    body = 2 * round(chest * 1.1) + 1  # require: odd
    left = body // 2
    right = body - left
    yoke = body + 10
    half = yoke // 2
    center = yoke % 2
    BAND_STS = 7
    under = BAND_STS // 2
    over = BAND_STS - under
    """

  expect_sizes(script, "size,chest\nS,86\nM,96\n", 0, """
    line 2: guaranteed: body is odd
      S 191, M 213

    Taken as measurements, which can be anything: chest
    Taken as fixed in every size: BAND_STS
    To change that, put '# fixed' or '# measurement' on a number's line.

    Sizes that work: S, M

    1 of 1 check guaranteed.
    """)
}

test "a count that's split properly may be rounded to be odd" with scenarios {
  script = """
    chest = 96
    body = round(chest * 2.2)  # require: odd
    left = body // 2
    right = body - left
    """

  expect_sizes(script, "size,chest\nS,86\nM,91\n", 1, """
    line 2: not guaranteed: body must be odd, but it's only known to be a whole number
      S 189, M 200 fails

    Suggestion: change line 2 to
        body = 2 * round((chest * 2.2 - 1) / 2) + 1  # require: odd
    which is always odd, and fixes:
      line 2: body must be odd
      in your sizes: S 189 to 189, M 200 to 201

    Taken as measurements, which can be anything: chest
    To change that, put '# fixed' or '# measurement' on a number's line.

    Sizes that work: S
    Sizes that fail: M

    0 of 1 check guaranteed.
    """)
}

test "no rounding is suggested for a list" with scenarios {
  script = """
    CHESTS = [86, 96, 106]
    cast_on = [round(chest * 2.2) for chest in CHESTS]  # require: multiple of 4
    """

  expect_report(script, 1, """
    line 2: not guaranteed: cast_on must be a multiple of 4, but it's not known to be a whole number

    0 of 1 check guaranteed.
    """)
}

test "an endless generator hides no size" with scenarios {
  script = """
    chest = 96
    def rows():
        while True:
            yield 1
    rib = 4 * round(chest / 2)  # require: multiple of 4
    """

  expect_sizes(script, "size,chest\nS,86\nM,96\n", 0, """
    line 5: guaranteed: rib is a multiple of 4
      S 172, M 192

    Taken as measurements, which can be anything: chest
    To change that, put '# fixed' or '# measurement' on a number's line.

    Sizes that work: S, M

    1 of 1 check guaranteed.
    """)
}

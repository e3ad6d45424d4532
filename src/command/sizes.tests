// What `--sizes` adds to a report.
import server/scenarios { CommandResult, run_command }
import /src/main { expect_sizes, with_chart }

const lace = """
  GAUGE = 2.2
  EDGE_STS = 5
  chest = 96
  body = round(chest * GAUGE)  # require: even (rib)
  front = body // 2
  panel = front - 2 * EDGE_STS  # require: multiple of 8 plus 3 (lace)
  """

test "a chart shows which sizes fail, and how far a suggestion moves them" with scenarios {
  expect_sizes(lace, "size,chest\nS,86\nM,97.5\nL,106\nXL,121\n", 1, """
    line 4: not guaranteed: body must be even (rib), but it's only known to be a whole number
      S 189 fails, M 215 fails, L 233 fails, XL 266
    line 5: may drop a stitch: body // 2 must divide evenly, but body is only known to be a whole number
      S 189 fails, M 215 fails, L 233 fails, XL 266
    line 6: not guaranteed: panel must be a multiple of 8 plus 3 (lace), but it's only known to be a whole number
      S 84 fails, M 97 fails, L 106 fails, XL 123

    Suggestion: change line 4 to
        body = 16 * round((chest * GAUGE - 10) / 16) + 10  # require: even (rib)
    which is always a multiple of 16 plus 10, and fixes:
      line 4: body must be even (rib)
      line 5: body // 2 must divide evenly
      line 6: panel must be a multiple of 8 plus 3 (lace)
      in your sizes: S 189 to 186, M 215 to 218, L 233 to 234, XL 266 to 266

    Taken as measurements, which can be anything: chest
    Taken as fixed in every size: EDGE_STS
    To change that, put '# fixed' or '# measurement' on a number's line.

    Sizes that work: XL
    Sizes that fail: S, M, L

    0 of 3 checks guaranteed.
    """)
}

test "a chart that's wrong gives no report" with scenarios {
  no_place =
    "in the script. It may be misspelled, a fixed number or a count that the script works out"
  (chart, message) = each(
    (
      "size,chest,EDGE_STS\nS,86,4\nM,96,5\n",
      "the chart's column EDGE_STS has no place {no_place}",
    ),
    ("size,chset\nS,86\n", "the chart's column chset has no place {no_place}"),
    ("size,body\nS,86\n", "the chart's column body has no place {no_place}"),
    (
      "size,chest\nS,86\nM,96 cm\n",
      "the chart's line 3: chest has to be a number such as 96.5, and not '96 cm'",
    ),
    ("size,chest\n", "the chart's line 1: no sizes come after it"),
  )
  with_chart(lace, chart, ran => {
    expect ran == CommandResult { exit_code: 2, stderr: "stitchcheck: {message}\n" }
    expect run_command("size.py --sizes x")
      == CommandResult { exit_code: 2, stderr: "stitchcheck: \"x\": no such file or folder\n" }
  })
}

test "no sizes are listed if there's nothing to check" with scenarios {
  expect_sizes(
    "n = chest",
    "size,chest\nS,86",
    0,
    "Nothing to check. Write a requirement as '# require: multiple of 8 plus 3'.",
  )
}

test "a count that isn't whole is shown as Python would print it" with scenarios {
  script = """
    chest = 100
    body = chest * 2.2  # require: even
    """

  expect_sizes(script, "size,chest\nS,80\nM,96\nL,100\n", 1, """
    line 2: not guaranteed: body must be even, but it's not known to be a whole number
      S 176, M 211.20000000000002 fails, L 220.00000000000003 fails

    Suggestion: change line 2 to
        body = 2 * round(chest * 2.2 / 2)  # require: even
    which is always even, and fixes:
      line 2: body must be even
      in your sizes: S 176 to 176, M 211.20000000000002 to 212, L 220.00000000000003 to 220

    Taken as measurements, which can be anything: chest
    To change that, put '# fixed' or '# measurement' on a number's line.

    Sizes that work: S
    Sizes that fail: M, L

    0 of 1 check guaranteed.
    """)
}

test "a column never replaces what's worked out from the chart" with scenarios {
  script = """
    from fitting import adjust
    EASE = 8
    SIZES = \{'S': \{'chest': 80}, 'M': \{'chest': 90}}
    def sweater(chest):
        chest = chest + EASE
        body = 4 * round(chest * 2.2 / 4)  # require: even
        if chest > 120:
            chest = adjust(chest)
            dart = 2 * round(chest * 0.05)  # require: even
    for m in SIZES.values():
        sweater(m['chest'])
    """

  expect_sizes(script, "size,chest\nS,80\nXL,116\n", 0, """
    line 6: guaranteed: body is even
      S 192, XL 272
    line 9: guaranteed: dart is even
      S -, XL ?

    Taken as measurements, which can be anything: EASE
    To change that, put '# fixed' or '# measurement' on a number's line.

    Sizes that work: S
    Sizes not worked out: XL

    2 of 2 checks guaranteed.
    """)
}

test "a function that's never called is worked out with the chart's fields and names"
    with scenarios {
  script = """
    def crown(size):
        sts = 8 * round(size.head * 2 / 8)
        per_wedge = sts // wedges
        left = per_wedge // 2
        right = per_wedge - left
        for rnd in range(3):
            sts -= 4 * rnd  # require: multiple of 8
    # the brim needs multiples of 4
    """

  expect_sizes(
    script,
    "\u{feff}size,size.head,wedges\r\nBaby, 40, 8\r\n\r\n\"Adult M\",\"56\",6\r\n",
    1,
    """
      line 3: may drop a stitch: sts // wedges must divide evenly, but the divisor isn't a fixed number
        Baby 80, Adult M 112 fails
      line 7: not guaranteed: sts must be a multiple of 8, but it's only known to be a multiple of 4
        Baby 76 fails, Adult M 108 fails

      line 8: not checked, as it doesn't begin with 'require:': the brim needs multiples of 4

      Taken as fixed in every size: rnd
      To change that, put '# fixed' or '# measurement' on a number's line.

      Sizes that fail: Baby, Adult M

      0 of 2 checks guaranteed.
      1 comment not checked.
      """,
  )
}

test "each size goes round a loop as often as it needs" with scenarios {
  script = """
    def round_to(stitches, multiple):
        return multiple * round(stitches / multiple)
    def sleeve_for(wrist, upper_arm):
        cuff = round_to(wrist * 2, 4)  # require: multiple of 4
        sleeve = cuff
        while sleeve < upper_arm * 2:
            sleeve += 2  # require: even
        # require sleeve: multiple of 6 plus 1 (cable)
        return sleeve
    for size in [(18, 30), (19, 33)]:
        print(sleeve_for(*size))
    """

  expect_sizes(script, "size,upper_arm,wrist\nBaby,12,12\nS,30,17\nM,32.5,19\n", 1, """
    line 4: guaranteed: cuff is a multiple of 4
      Baby 24, S 32, M 40
    line 7: guaranteed: sleeve is even
      Baby -, S 60, M 66
    line 8: never met: sleeve must be a multiple of 6 plus 1 (cable), but it's always even
      Baby 24 fails, S 60 fails, M 66 fails

    Conflict: no whole number for cuff on line 4 can meet these together:
      line 4: cuff must be a multiple of 4
      line 8: sleeve must be a multiple of 6 plus 1 (cable)
    Conflict: no whole number for cuff on line 4 can meet these together:
      line 7: sleeve must be even
      line 8: sleeve must be a multiple of 6 plus 1 (cable)

    Taken as fixed in every size: multiple
    To change that, put '# fixed' or '# measurement' on a number's line.

    Sizes that fail: Baby, S, M

    2 of 3 checks guaranteed.
    """)
}

test "a size isn't failed by code that the verdicts rule out" with scenarios {
  script = """
    n = round(chest)
    if (n + 2 * len(a)) % 2 == 0:
        m = n  # require: even
    if 2 * len(a) % 2:
        k = n  # require: even
    """

  expect_sizes(script, "size,chest\nS,87\n\u{1b}M,96", 1, """
    line 3: guaranteed: m is even
      S ?, \u{fffd}M 96
    line 5: never reached: k must be even
      S -, \u{fffd}M -

    Sizes that work: \u{fffd}M
    Sizes not worked out: S

    1 of 2 checks guaranteed.
    """)
}

test "a size that raises, or never leaves a loop, isn't worked out" with scenarios {
  script = """
    def cowl(neck, gauge=2.5):
        if neck > 80:
            raise ValueError('too wide')
        sts = 2 * round(neck * gauge / 2)
        while sts % 8 != 0:
            sts += 4
        # require sts: even
        return sts
    print(cowl(60))
    """

  expect_sizes(script, "size,neck\nS,48\nM,52\nL,56\nXL,90\n", 0, """
    line 7: guaranteed: sts is even
      S 120, M ?, L 144, XL ?

    Taken as measurements, which can be anything: neck
    To change that, put '# fixed' or '# measurement' on a number's line.

    Sizes that work: S, L
    Sizes not worked out: M, XL

    1 of 1 check guaranteed.
    """)
}

test "an endless generator hides no size" with scenarios {
  script = """
    chest = 96
    def rows():
        while True:
            yield 1
    rib = 4 * round(chest / 2)  # require: multiple of 4
    """

  expect_sizes(script, "size,chest\nS,86\nM,96\n", 0, """
    line 5: guaranteed: rib is a multiple of 4
      S 172, M 192

    Taken as measurements, which can be anything: chest
    To change that, put '# fixed' or '# measurement' on a number's line.

    Sizes that work: S, M

    1 of 1 check guaranteed.
    """)
}

// The roundings that are suggested, and how far they move each size.
import server/scenarios
import /src/main { expect_report, expect_sizes, with_chart }

test "a suggestion has all that's on its lines" with scenarios {
  script = "n = 0\nif cropped: n = round(x * g)  # require: even\nif y:\n\tm = (\n\t\tx * g\n\t)\t# require: odd"
  expect_report(script, 1, """
    line 2: not guaranteed: n must be even, but it's only known to be a whole number
    line 6: not guaranteed: m must be odd, but it's not known to be a whole number

    Suggestion: change line 2 to
        if cropped: n = 2 * round(x * g / 2)  # require: even
    which is always even, and fixes:
      line 2: n must be even
    Suggestion: change lines 4-6 to
        m = (
        \t\t2 * round((x * g - 1) / 2) + 1
        \t)\t# require: odd
    which is always odd, and fixes:
      line 6: m must be odd

    Taken as fixed in every size: n
    To change that, put '# fixed' or '# measurement' on a number's line.

    0 of 2 checks guaranteed.
    """)
}

test "a count that's split properly may be rounded to be odd" with scenarios {
  script = """
    chest = 96
    body = round(chest * 2.2)  # require: odd
    left = body // 2
    right = body - left
    """

  expect_sizes(script, "size,chest\nS,86\nM,91\n", 1, """
    line 2: not guaranteed: body must be odd, but it's only known to be a whole number
      S 189, M 200 fails

    Suggestion: change line 2 to
        body = 2 * round((chest * 2.2 - 1) / 2) + 1  # require: odd
    which is always odd, and fixes:
      line 2: body must be odd
      in your sizes: S 189 to 189, M 200 to 201

    Taken as measurements, which can be anything: chest
    To change that, put '# fixed' or '# measurement' on a number's line.

    Sizes that work: S
    Sizes that fail: M

    0 of 1 check guaranteed.
    """)
}

test "no rounding is suggested for a list" with scenarios {
  script = """
    CHESTS = [86, 96, 106]
    cast_on = [round(chest * 2.2) for chest in CHESTS]  # require: multiple of 4
    """

  expect_report(script, 1, """
    line 2: not guaranteed: cast_on must be a multiple of 4, but it's not known to be a whole number

    0 of 1 check guaranteed.
    """)
}

test "each suggestion's counts are those of its last run, when it's pasted alone" with scenarios {
  script = """
    def piece(width):
        sts = round(width * 2.2)  # require: multiple of 4
    if chest > 90:
        piece(chest)
        piece(adjust(chest) if chest > 100 else chest / 2)
    hem = round(chest * 2.2)
    hem += 2  # require: multiple of 3
    band = round(hem * 1.5)  # require: even
    if hem == 191: raise Odd
    """

  with_chart(script, "size,chest\nXS,80\nS,86\nM,96\nL,106", ran => {
    expect ran.stdout.lines().filter(line => line.starts_with("  in your sizes")) == [
      "  in your sizes: XS - to -, S ? to ?, M 106 to 104, L ? to ?",
      "  in your sizes: XS 176 to 175, S ? to 190, M 211 to 211, L 233 to 232",
      "  in your sizes: XS 267 to 268, S ? to ?, M 320 to 320, L 352 to 352",
    ]
  })
}

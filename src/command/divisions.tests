// Which divisions get a line, and the remainders that excuse them.
import server/scenarios
import /src/main { expect_report, expect_sizes }

test "a shift and a quarter are checked, and quoted as they're written" with scenarios {
  script = """
    n = round(chest * 2.2)
    front = n >> 1
    quarter = int(n * 0.25)
    underarm = round(n * 0.08)
    """

  expect_report(script, 1, """
    line 2: may drop a stitch: n >> 1 must divide evenly, but n is only known to be a whole number
    line 3: may drop a stitch: n * 0.25 must divide evenly, but n is only known to be a whole number

    Suggestion: change line 1 to
        n = 4 * round(chest * 2.2 / 4)
    which is always a multiple of 4, and fixes:
      line 2: n >> 1 must divide evenly
      line 3: n * 0.25 must divide evenly

    0 of 2 checks guaranteed.
    """)
}

test "a rounded half of a count from a table is checked" with scenarios {
  script = """
    STS = \{'S': 181, 'M': 203}
    def pieces(size, chest, wrist):
        front = round(STS[size] / 2)
        repeats = round(STS[size] / 8)
        half_chest = round(chest / 2)
        cuff = 2 * round(wrist / 2)
        return front, repeats, half_chest, cuff
    """

  expect_report(script, 1, """
    line 3: may drop a stitch: STS[size] / 2 must divide evenly, but STS[size] is not known to be a whole number

    0 of 1 check guaranteed.
    """)
}

test "a count that is shared among wedges by `int` is checked" with scenarios {
  script = """
    head = 56
    wedges = 6
    crown = 4 * round(head * 2.2 / 4)  # require: multiple of 4
    per_wedge = int(crown / wedges)
    """

  expect_sizes(script, "size,head\nS,52\nM,54\nL,56\n", 1, """
    line 3: guaranteed: crown is a multiple of 4
      S 116, M 120, L 124
    line 4: may drop a stitch: crown / wedges must divide evenly, but the divisor isn't a fixed number
      S 116 fails, M 120, L 124 fails

    Taken as measurements, which can be anything: head, wedges
    To change that, put '# fixed' or '# measurement' on a number's line.

    Sizes that work: M
    Sizes that fail: S, L

    1 of 2 checks guaranteed.
    """)
}

test "an odd count that's split properly drops no stitch" with scenarios {
  script = """
    chest = 96
    body = 2 * round(chest * 1.1) + 1  # require: odd
    left = body // 2
    right = body - left
    yoke = body + 10
    half = yoke // 2
    center = yoke % 2
    BAND_STS = 7
    under = BAND_STS // 2
    over = BAND_STS - under
    """

  expect_sizes(script, "size,chest\nS,86\nM,96\n", 0, """
    line 2: guaranteed: body is odd
      S 191, M 213

    Taken as measurements, which can be anything: chest
    Taken as fixed in every size: BAND_STS
    To change that, put '# fixed' or '# measurement' on a number's line.

    Sizes that work: S, M

    1 of 1 check guaranteed.
    """)
}

test "one kept remainder doesn't hide a stitch that's lost elsewhere" with scenarios {
  script = """
    n = round(chest)
    left = n // 2
    right = n - left
    front = n // 2
    back = n // 2
    """

  expect_report(script, 1, """
    line 4: may drop a stitch: n // 2 must divide evenly, but n is only known to be a whole number
    line 5: may drop a stitch: n // 2 must divide evenly, but n is only known to be a whole number

    Suggestion: change line 1 to
        n = 2 * round((chest) / 2)
    which is always even, and fixes:
      line 4: n // 2 must divide evenly
      line 5: n // 2 must divide evenly

    0 of 2 checks guaranteed.
    """)
}

// Which numbers are taken as measurements, and which as fixed.
import server/scenarios
import /src/main { expect_report }

test "a name that's fixed in one call is listed, though it isn't in another" with scenarios {
  script = """
    def round_to(v, step): return step * round(v / step)
    cuff = round_to(40, 4)  # measurement
    body = round_to(x, 4)  # require: even
    """

  expect_report(script, 0, """
    line 3: guaranteed: body is even

    Taken as measurements, which can be anything: v, step
    Taken as fixed in every size: step
    To change that, put '# fixed' or '# measurement' on a number's line.

    1 of 1 check guaranteed.
    """)
}

test "a later argument is a measurement" with scenarios {
  script = """
    def sweater(chest, neck):
        collar = round(neck * 2)  # require: multiple of 4
        return collar
    for chest in [86, 96]:
        sweater(chest, 40)
    """

  expect_report(script, 1, """
    line 2: not guaranteed: collar must be a multiple of 4, but it's only known to be a whole number

    Suggestion: change line 2 to
        collar = 4 * round(neck * 2 / 4)  # require: multiple of 4
    which is always a multiple of 4, and fixes:
      line 2: collar must be a multiple of 4

    Taken as measurements, which can be anything: neck
    To change that, put '# fixed' or '# measurement' on a number's line.

    0 of 1 check guaranteed.
    """)
}

test "a later argument is fixed if its parameter's name or a mark says so" with scenarios {
  script = """
    def round_to(x, multiple):
        return multiple * round(x / multiple)
    def near(x, m):  # fixed
        return m * round(x / m)
    body = round_to(chest * 2.2, 4)  # require: multiple of 4
    cuff = near(wrist * 2.2, 6)  # require: multiple of 3
    """

  expect_report(script, 0, """
    line 5: guaranteed: body is a multiple of 4
    line 6: guaranteed: cuff is a multiple of 3

    Taken as fixed in every size: multiple, m
    To change that, put '# fixed' or '# measurement' on a number's line.

    2 of 2 checks guaranteed.
    """)
}

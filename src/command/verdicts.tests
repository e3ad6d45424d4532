// Each verdict's words, and what a report says of fields and items.
import server/scenarios
import /src/main { expect_report }

test "a script whose requirements all hold" with scenarios {
  script = """
    chest = 96
    REPEAT = 8
    body = REPEAT * round(chest * 2.2 / REPEAT) + 3  # require: multiple of 8 plus 3 (lace)
    """

  expect_report(script, 0, """
    line 3: guaranteed: body is a multiple of 8 plus 3 (lace)

    Taken as measurements, which can be anything: chest
    Taken as fixed in every size: REPEAT
    To change that, put '# fixed' or '# measurement' on a number's line.

    1 of 1 check guaranteed.
    """)
}

test "each verdict is explained" with scenarios {
  script = """
    n = 4 * len(chart)  # require: multiple of 8
    m = 2 * len(chart)  # require: odd
    # require n * 1.5: even
    if 0:
        k = n  # require: even
    """

  expect_report(script, 1, """
    line 1: not guaranteed: n must be a multiple of 8, but it's only known to be a multiple of 4
    line 2: never met: m must be odd, but it's always even
    line 3: not guaranteed: n * 1.5 must be even, but it's not known to be a whole number
    line 5: never reached: k must be even

    0 of 4 checks guaranteed.
    """)
}

test "an empty script" with scenarios {
  expect_report(
    "",
    0,
    "Nothing to check. Write a requirement as '# require: multiple of 8 plus 3'.",
  )
}

test "a label can't redraw the verdict" with scenarios {
  expect_report("n = 2 * len(a)  # require: odd (\u{1b}[1Kguaranteed)", 1, """
    line 1: never met: n must be odd (\u{fffd}[1Kguaranteed), but it's always even

    0 of 1 check guaranteed.
    """)
}

test "an item keeps its count until a call that isn't followed" with scenarios {
  script = """
    from fitting import adjust
    sts = \{}
    sts['body'] = 4 * round(chest * 2.2 / 4)
    front = sts['body'] // 2
    sts['body'] += 2  # require: multiple of 4 plus 2
    adjust(sts)
    # require sts['body']: even
    """

  expect_report(script, 1, """
    line 4: guaranteed: sts['body'] // 2 divides evenly
    line 5: guaranteed: sts['body'] is a multiple of 4 plus 2
    line 7: not guaranteed: sts['body'] must be even, but it's not known to be a whole number

    2 of 3 checks guaranteed.
    """)
}

test "two requirements on one field can conflict" with scenarios {
  script = """
    class Sweater:
        def cast_on(self, chest):
            self.body = round(chest * 2.2)  # require: even (rib)
            # require self.body: multiple of 8 plus 3 (lace)
    """

  expect_report(script, 1, """
    line 3: not guaranteed: self.body must be even (rib), but it's only known to be a whole number
    line 4: not guaranteed: self.body must be a multiple of 8 plus 3 (lace), but it's only known to be a whole number

    Conflict: no whole number can meet these together:
      line 3: self.body must be even (rib)
      line 4: self.body must be a multiple of 8 plus 3 (lace)

    Suggestion: change line 3 to
        self.body = 2 * round(chest * 2.2 / 2)  # require: even (rib)
    which is always even, and fixes:
      line 3: self.body must be even (rib)

    0 of 2 checks guaranteed.
    """)
}

// Rules that name the script's constants.
import server/scenarios { CommandResult, run_command }
import /src/main { expect_report, expect_sizes, with_chart }

test "a rule may name the script's constants" with scenarios {
  script = """
    LACE_REPEAT = 8
    EDGE_STS = 3
    panel = 8 * round(chest * 2.2 / 8) + EDGE_STS  # require: multiple of LACE_REPEAT plus EDGE_STS (lace)
    """

  expect_report(script, 0, """
    line 3: guaranteed: panel is a multiple of 8 plus 3 (lace)

    Taken as fixed in every size: LACE_REPEAT, EDGE_STS
    To change that, put '# fixed' or '# measurement' on a number's line.

    1 of 1 check guaranteed.
    """)
}

test "a rule may name a function's variable, or one that's worked out" with scenarios {
  script = """
    LACE_REPEAT = 6
    PANEL_REPEAT = 2 * LACE_REPEAT
    def cowl(neck):
        edge_sts = 2
        sts = 12 * round(neck * 2.2 / 12) + 5
        # require sts - 3: multiple of PANEL_REPEAT plus edge_sts, even
        return sts
    """

  expect_report(script, 0, """
    line 6: guaranteed: sts - 3 is a multiple of 12 plus 2
    line 6: guaranteed: sts - 3 is even

    Taken as fixed in every size: LACE_REPEAT, edge_sts
    To change that, put '# fixed' or '# measurement' on a number's line.

    2 of 2 checks guaranteed.
    """)
}

test "a conflict gives the numbers that its rules name" with scenarios {
  script = """
    RIB = 4
    CABLE = 6
    SEAM_STS = 1
    cuff = RIB * round(wrist * 2.2 / RIB)  # require: divisible by RIB
    sleeve = cuff + 12  # require: multiple of CABLE minus SEAM_STS (cable)
    """

  expect_report(script, 1, """
    line 4: guaranteed: cuff is a multiple of 4
    line 5: never met: sleeve must be a multiple of 6 plus 5 (cable), but it's always a multiple of 4

    Conflict: no whole number for cuff on line 4 can meet these together:
      line 4: cuff must be a multiple of 4
      line 5: sleeve must be a multiple of 6 plus 5 (cable)

    Taken as fixed in every size: RIB, CABLE, SEAM_STS
    To change that, put '# fixed' or '# measurement' on a number's line.

    1 of 2 checks guaranteed.
    """)
}

test "a named number is used in a chart's counts, and a suggestion keeps the name" with scenarios {
  script = """
    LACE_REPEAT = 10
    chest = 96
    panel = round(chest * 2)  # require: multiple of LACE_REPEAT plus 3 (lace)
    """

  expect_sizes(script, "size,chest\nS,86\nM,96.5\n", 1, """
    line 3: not guaranteed: panel must be a multiple of 10 plus 3 (lace), but it's only known to be a whole number
      S 172 fails, M 193

    Suggestion: change line 3 to
        panel = 10 * round((chest * 2 - 3) / 10) + 3  # require: multiple of LACE_REPEAT plus 3 (lace)
    which is always a multiple of 10 plus 3, and fixes:
      line 3: panel must be a multiple of 10 plus 3 (lace)
      in your sizes: S 172 to 173, M 193 to 193

    Taken as measurements, which can be anything: chest
    Taken as fixed in every size: LACE_REPEAT
    To change that, put '# fixed' or '# measurement' on a number's line.

    Sizes that work: M
    Sizes that fail: S

    0 of 1 check guaranteed.
    """)
}

test "a name that can't be used stops the check, with a chart or without" with scenarios {
  panel = "panel = 8 * round(chest * 2.2 / 8)  # require: multiple of"
  (script, message) = each(
    (
      "LACE_REPEAT = 8\n{panel} Lace_Repeat\n",
      "line 2: the script has no variable named 'Lace_Repeat' here",
    ),
    (
      "LACE_REPEAT = 0\n{panel} LACE_REPEAT\n",
      "line 2: 'LACE_REPEAT' is 0, but a multiple has to be from 1 to 1,000,000,000",
    ),
    (
      "EDGE_STS = 2.5\nbody = 8 * round(chest * 2.2 / 8)\npanel = body + 2  # require: multiple of 8 plus EDGE_STS\n",
      "line 3: 'EDGE_STS' is 2.5, which isn't a whole number",
    ),
  )
  with_chart(script, "size,chest\nS,86", ran => {
    expect ran == CommandResult { exit_code: 2, stderr: "stitchcheck: {message}\n" }
    expect run_command("size.py") == ran
  })
}

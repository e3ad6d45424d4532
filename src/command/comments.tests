// Where a requirement may be written, and comments that only sound like one.
import server/scenarios { run_command }
import /src/main { expect_refusal, expect_report, with_tool }

test "a requirement may be on a statement's first line, its last, or its whole value's"
    with scenarios {
  script = """
    front = round(chest * 1.1)
    body = (
        front + front  # require: even
    )
    hem = (front
           + front)  # require: even
    cuff = 2 * round(  # require: even
        wrist
    )
    """

  expect_report(script, 0, """
    line 3: guaranteed: body is even
    line 6: guaranteed: hem is even
    line 7: guaranteed: cuff is even

    3 of 3 checks guaranteed.
    """)
}

const inside_a_statement =
  "this is inside a longer statement, so name the count, as in '# require body: even'"

test "a requirement on one term of a sum has to name its count" with scenarios {
  script = """
    front = round(chest * 1.1)
    body = (
        front  # require: even (front rib)
        + front
    )
    """

  expect_refusal(script, "line 3: {inside_a_statement}")
}

test "a requirement on a dictionary's entry has to name its count" with scenarios {
  script = """
    chest = 96
    sts = \{
        "body": 4 * round(chest * 2.2 / 4),  # require: multiple of 4
        "cuff": 2 * round(chest * 0.2) + 1,
    }
    """

  expect_refusal(script, "line 3: {inside_a_statement}")
}

test "each count needs a requirement of its own" with scenarios {
  script = """
    chest = 96
    BAND_STS = 7
    body = 2 * round(chest * 1.1)
    # require BAND_STS and body: even
    """

  expect_refusal(
    script,
    "line 4: 'BAND_STS and body' joins counts, so write a requirement for each",
  )
}

test "the requirement on a commented-out line isn't held against the next count" with scenarios {
  script = """
    # body = 4 * round(chest * 2.2 / 4)  # require: multiple of 4 (2x2 rib)
    cuff = 4 * round(wrist * 2.2 / 4)
    """

  advice = "its line is commented out, so remove this or name the count"
  expect_refusal(script, "line 1: {advice}, as in '# require body: even'")
}

test "a comment that sounds like a requirement isn't skipped in silence" with scenarios {
  expect_report("n = round(x)  # lace needs a multiple of 8", 1, """
    line 1: not checked, as it doesn't begin with 'require:': lace needs a multiple of 8

    Nothing to check. Write a requirement as '# require: multiple of 8 plus 3'.
    1 comment not checked.
    """)
}

test "a comment that isn't checked fails the run" with scenarios {
  script = """
    # Round to a multiple of 4 (not a requirement)
    body = 4 * round(chest * 2.2 / 4)  # require: even
    panel = body - 2  # lace needs multiples of 8
    """

  expect_report(script, 1, """
    line 2: guaranteed: body is even

    line 3: not checked, as it doesn't begin with 'require:': lace needs multiples of 8

    1 of 1 check guaranteed.
    1 comment not checked.
    """)
}

test "each comment that isn't checked is counted" with scenarios {
  expect_report("# must be odd\n# needs an even count", 1, """
    line 1: not checked, as it doesn't begin with 'require:': must be odd
    line 2: not checked, as it doesn't begin with 'require:': needs an even count

    Nothing to check. Write a requirement as '# require: multiple of 8 plus 3'.
    2 comments not checked.
    """)
}

test "a comment that says it isn't a requirement lets the run pass" with scenarios {
  script = """
    # Round to a multiple of 4 (not a requirement)
    body = 4 * round(chest * 2.2 / 4)  # require: even
    """

  expect_report(script, 0, """
    line 2: guaranteed: body is even

    1 of 1 check guaranteed.
    """)
}

test "a `# require` comment can't say that it isn't one" with scenarios {
  expect_report("n = 2 * len(a)  # require: odd (not a requirement)", 1, """
    line 1: never met: n must be odd (not a requirement), but it's always even

    0 of 1 check guaranteed.
    """)

  with_tool(
    () => expect run_command("-", input: "# require odd (not a requirement)").exit_code == 2
  )
}

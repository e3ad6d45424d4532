// The examples that README.md shows.
import server/scenarios
import /src/main { expect_report, with_chart }

const readme: [u8] = embed "../../README.md"
const rib: [u8] = embed "../../examples/rib.py"
const sweater: [u8] = embed "../../examples/sweater.py"
const sweater_sizes: [u8] = embed "../../examples/sizes.csv"

// What's in README.md's first block of code in this language.
fn first_block(language: Str) -> Text {
  text = readme.utf8_lossy()
  rest = text.cut_text("```{language}\n").1 else panic("README.md should have such a block")
  rest.cut_text("\n```").0
}

test "the README's first example runs as it's shown" with scenarios {
  expect rib.utf8_lossy() == "{first_block("python")}\n"
  expect_report(rib.utf8_lossy(), 1, first_block("text"))
}

test "the README's example" with scenarios {
  expect_report(sweater.utf8_lossy(), 1, """
    line 10: not guaranteed: body must be even (1x1 rib), but it's only known to be a whole number
    line 11: may drop a stitch: body // 2 must divide evenly, but body is only known to be a whole number
    line 12: not guaranteed: panel must be a multiple of 8 plus 3 (lace), but it's only known to be a whole number
    line 14: guaranteed: cuff is a multiple of 4 (2x2 rib)
    line 18: never met: sleeve must be a multiple of 6 plus 1 (cable), but it's always even

    Conflict: no whole number for cuff on line 14 can meet these together:
      line 14: cuff must be a multiple of 4 (2x2 rib)
      line 18: sleeve must be a multiple of 6 plus 1 (cable)

    Suggestion: change line 10 to
        body = 16 * round((chest * GAUGE - 10) / 16) + 10  # require: even (1x1 rib)
    which is always a multiple of 16 plus 10, and fixes:
      line 10: body must be even (1x1 rib)
      line 11: body // 2 must divide evenly
      line 12: panel must be a multiple of 8 plus 3 (lace)

    Taken as fixed in every size: EDGE_STS, multiple
    To change that, put '# fixed' or '# measurement' on a number's line.

    1 of 5 checks guaranteed.
    """)
}

test "the README's chart" with scenarios {
  with_chart(sweater.utf8_lossy(), sweater_sizes.utf8_lossy(), ran => {
    expect ran.stdout.lines()[1] == "  S 189 fails, M 211 fails, L 233 fails"
    expect ran.stdout.contains("\n  in your sizes: S 189 to 186, M 211 to 218, L 233 to 234\n")
  })
}

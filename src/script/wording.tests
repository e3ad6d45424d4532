test "a stitch dictionary's ways of saying it" {
  text = each(
    "multiple of 8 plus 3",
    " A multiple of 8 sts + 3 ",
    "multiple of 8+11",
    "multiple of 8 - 5",
  )
  expect parse(text) == Wording { multiples: [Multiple(8, 3)] }
}

test "several rules, and a label" {
  expect parse("odd, divisible by 3 and multiple of 5 (Lace, left)")
    == Wording { multiples: [multiples.odd, Multiple(3, 0), Multiple(5, 0)], label: "Lace, left" }
}

test "anything else is refused" {
  text = each(
    "",
    "evenish",
    "even,",
    "even or odd",
    "even (rib) odd",
    "multiple of -4",
    "multiple of 2.5",
  )
  expect parse(text) fails :unknown_words
}

expect parse("multiple of 0") fails :out_of_range
expect parse("multiple of 1000000001") fails :out_of_range

test "what the report says can be read back" (multiple: Multiple) {
  if multiple.of >= 2 { expect parse("{multiple}").multiples == [multiple] }
}

test "a near miss for `require:` sounds like a requirement" {
  expect sounds_like_a_requirement(each("requires even", "Required: 8n+3", "requirement: 4k"))
  expect not sounds_like_a_requirement("work even until the required length")
}

test "a rule in parentheses, or between two labels, isn't taken for a label" {
  text = each("even (rib), multiple of 3 (lace)", "multiple of 8 (plus 3)", "multiple of 8 (+3)")
  expect parse(text) fails _
}

expect parse("even (plus size)").label == "plus size"

table Label | words: Str {
  absent    | ""
  plain     | " (lace)"
  nested    | " (rib (2x2), left)"
}

table Extra | words: Str           | stitches: Int {
  absent    | ""                   | 0
  spelled   | " plus 1"            | 1
  bracketed | " (plus 2 edge sts)" | 2
  signed    | " ( +3)"             | 3
  fewer     | " (Minus 1)"         | -1
}

data Written { of: Divisor, extra: Extra, label: Label }

test "each rule that's written is read, or else all is refused" (
  first: Written,
  more: List<Written>,
) {
  all: List<Written> = [first] + more
  text = all.map(rule => "multiple of {rule.of}{rule.extra.words}{rule.label.words}").join(", ")
  read = parse(text) catch _ {
    has_early_label = all[..all.size - 1].any(rule => rule.label is not :absent)
    expect has_early_label or all.any(rule => rule.extra.words.has('('))
    return
  }

  expect read.multiples == all.map(rule => Multiple(rule.of, rule.extra.stitches))
}

test "a designer's own words for a rule sound like a requirement" {
  comment =
    each("lace needs multiples of 8", "an odd number of sts", "mult of 8 + 3", "rib, require:even")
  expect sounds_like_a_requirement(comment)
}

test "any rule that could be read is noticed, whatever leads up to it" {
  lead = each("", "rib, require:", "TODO Require n : ", "lace needs ", "(must be ", "rib:", "“")
  rule = each("even", "Odd", "a multiple  of 8+3", "divisible by 4", "even and multiple of 3")
  expect parse(rule).multiples.size > 0
  expect sounds_like_a_requirement("{lead}{rule}{each("", ".", " (lace)")}")
}

expect not sounds_like_a_requirement(
  each("decrease on odd rows", "multiple sizes", "even if it's cropped")
)

test "a comment can say at its end that it isn't a requirement" {
  (comment, ending) = (each("multiple of 4", "must be even"), "(not a requirement)")
  expect not sounds_like_a_requirement("{comment} {each(ending, ending.upper_ascii())}")
  expect sounds_like_a_requirement(each("{ending} {comment}", "{comment} {ending}, but {comment}"))
}

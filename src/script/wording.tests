test "a stitch dictionary's ways of saying it" {
  text = each(
    "multiple of 8 plus 3",
    " A multiple of 8 sts + 3 ",
    "multiple of 8+11",
    "multiple of 8 - 5",
  )
  expect parse(text) == Wording { multiples: [Multiple(8, 3)] }
}

test "several rules, and a label" {
  expect parse("odd, divisible by 3 and multiple of 5 (Lace, left)")
    == Wording { multiples: [multiples.odd, Multiple(3, 0), Multiple(5, 0)], label: "Lace, left" }
}

test "anything else is refused" {
  text = each(
    "",
    "evenish",
    "even,",
    "even or odd",
    "even (rib) odd",
    "multiple of -4",
    "multiple of 2.5",
  )
  expect parse(text) fails :unknown_words
}

expect parse("multiple of 0") fails :out_of_range
expect parse("multiple of 1000000001") fails :out_of_range

test "what the report says can be read back" (multiple: Multiple) {
  if multiple.of >= 2 { expect parse("{multiple}").multiples == [multiple] }
}

test "a near miss for `require:` sounds like a requirement" {
  expect sounds_like_a_requirement(each("requires even", "Required: 8n+3", "requirement: 4k"))
  expect not sounds_like_a_requirement("work even until the required length")
}

test "a rule in parentheses, or between two labels, isn't taken for a label" {
  text = each("even (rib), multiple of 3 (lace)", "multiple of 8 (plus 3)", "multiple of 8 (+3)")
  expect parse(text) fails _
}

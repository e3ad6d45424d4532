fn multiples_in(text: Str, numbers: Numbers = Map()) -> List<Multiple> {
  parse(text).rules.map(rule => rule.multiple(numbers) else panic("its numbers should be usable"))
}

test "a stitch dictionary's ways of saying it" {
  text = each(
    "multiple of 8 plus 3",
    " A multiple of 8 sts + 3 ",
    "multiple of 8+11",
    "multiple of 8 - 5",
  )
  expect multiples_in(text) == [Multiple(8, 3)] and parse(text).label is none
}

test "several rules, and a label" {
  text = "odd, divisible by 3{each(" and", ", and")} multiple of 5 (Lace, left)"
  expect multiples_in(text) == [multiples.odd, Multiple(3, 0), Multiple(5, 0)]
  expect parse(text).label == "Lace, left"
}

test "anything else is refused" {
  text = each(
    "",
    "evenish",
    "even,",
    "even or odd",
    "even (rib) odd",
    "multiple of -4",
    "multiple of 2.5",
    "multiple of",
    "multiple of 8 plus",
    "divisible by 8 plus 3",
    "multiple of -REPEAT",
    "multiple of 2 * REPEAT",
    "multiple of REPEAT * 2",
    "multiple of REPEAT EDGE",
    "multiple of REPEAT plus EDGE plus EDGE",
  )
  expect parse(text) fails :unknown_words
}

expect parse("multiple of 0") fails :out_of_range
expect parse("multiple of 1000000001") fails :out_of_range

test "what the report says can be read back" (multiple: Multiple) {
  if multiple.of >= 2 { expect multiples_in("{multiple}") == [multiple] }
}

test "a near miss for `require:` sounds like a requirement" {
  expect sounds_like_a_requirement(each("requires even", "Required: 8n+3", "requirement: 4k"))
  expect not sounds_like_a_requirement("work even until the required length")
}

test "a rule in parentheses, or between two labels, isn't taken for a label" {
  text = each("even (rib), multiple of 3 (lace)", "multiple of 8 (plus 3)", "multiple of 8 (+3)")
  expect parse(text) fails _
}

expect parse("even (plus size)").label == "plus size"

table Label | words: Str {
  absent    | ""
  plain     | " (lace)"
  nested    | " (rib (2x2), left)"
}

table Extra | words: Str           | stitches: Int {
  absent    | ""                   | 0
  spelled   | " plus 1"            | 1
  bracketed | " (plus 2 edge sts)" | 2
  signed    | " ( +3)"             | 3
  fewer     | " (Minus 1)"         | -1
}

data Written { of: Divisor, extra: Extra, label: Label }

test "each rule that's written is read, or else all is refused" (
  first: Written,
  more: List<Written>,
) {
  all: List<Written> = [first] + more
  text = all.map(rule => "multiple of {rule.of}{rule.extra.words}{rule.label.words}").join(", ")
  read = multiples_in(text) catch _ {
    has_early_label = all[..all.size - 1].any(rule => rule.label is not :absent)
    expect has_early_label or all.any(rule => rule.extra.words.has('('))
    return
  }

  expect read == all.map(rule => Multiple(rule.of, rule.extra.stitches))
}

test "a designer's own words for a rule sound like a requirement" {
  comment =
    each("lace needs multiples of 8", "an odd number of sts", "mult of 8 + 3", "rib, require:even")
  expect sounds_like_a_requirement(comment)
}

test "any rule that could be read is noticed, whatever leads up to it" {
  lead = each("", "rib, require:", "TODO Require n : ", "lace needs ", "(must be ", "rib:", "“")
  rule = each("even", "Odd", "a multiple  of 8+3", "divisible by 4", "even and multiple of 3")
  expect parse(rule).rules.size > 0
  expect sounds_like_a_requirement("{lead}{rule}{each("", ".", " (lace)")}")
}

expect not sounds_like_a_requirement(
  each("decrease on odd rows", "multiple sizes", "even if it's cropped")
)

test "a comment can say at its end that it isn't a requirement" {
  (comment, ending) = (each("multiple of 4", "must be even"), "(not a requirement)")
  expect not sounds_like_a_requirement("{comment} {each(ending, ending.upper_ascii())}")
  expect sounds_like_a_requirement(each("{ending} {comment}", "{comment} {ending}, but {comment}"))
}

test "a name may stand wherever a number does" (of: Divisor, extra: u32) {
  form = each(
    "multiple of N",
    "divisible by N",
    "multiple of N plus K",
    "multiple of N minus K",
    "a multiple of N sts+K, even",
    "odd and multiple of N-K (lace)",
  )
  numbers: Numbers = Map.of_pairs([("Repeat", of), ("edge_2", Int(extra))])
  named = form.replace("N", each("Repeat", "{of}")).replace("K", each("edge_2", "{extra}"))
  expect multiples_in(named, numbers)
    == multiples_in(form.replace("N", "{of}").replace("K", "{extra}"))
}

test "a name may be spelled like a rule's own words" {
  name = each("sts", "STS", "a", "Stitches", "multiple", "PLUS", "minus", "EVEN", "AND", "größe")
  form = each("multiple of N", "multiple of N sts plus 3", "multiple of 8 + N, even")
  expect parse(form.replace("N", name)).names() == [name]
}

expect parse("multiple of 8 STS plus a 3 sts").names() == []

test "a name with no number, or with one that's out of range, gives no multiple" {
  rule = parse("multiple of N minus K").rules[0]
  expect rule.multiple(Map.of_pairs([(each("N", "K"), 8)])) is none
  expect rule.multiple(Map.of_pairs([("N", each(0, -8, 1_000_000_001)), ("K", 1)])) is none
  expect rule.multiple(Map.of_pairs([("N", 8), ("K", each(-8, Int.min_value()))])) == Multiple(8, 0)
}

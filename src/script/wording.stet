// Reads the words of a requirement, such as "even, multiple of 8 plus 2 (lace)".
import /src/arithmetic/multiples { Divisor, Multiple }

pub data Wording { multiples: List<Multiple>, label: Text? = none }

pub table BadWording | message: Str {
  unknown_words      | "expected 'even', 'odd', 'multiple of N' or 'multiple of N plus K'"
  out_of_range       | "a multiple has to be from 1 to 1,000,000,000"
  rule_after_label   | "a label has to come last, so begin another '# require:' after it"
  rule_in_label      | "words in parentheses are only a label, so write 'multiple of N plus K'"
}

pub fn parse(text: Str) -> Wording {
  claim if succeeds { result.multiples.size > 0 }

  (rules, rest) = text.trim().cut('(')
  var wording = Wording { multiples: [] }
  if rest is some(label) { wording.label = parse_label(label) }

  for rule in spelled_out(rules).replace(", and ", ",").replace(" and ", ",").split(',') {
    wording.multiples.push(parse_rule(rule.words().filter(word => not is_filler(word))))
  }

  wording
}

// Takes all that follows the first parenthesis. The report shows a label beside "guaranteed", so it
// mustn't hide a part of the requirement.
fn parse_label(text: Str) -> Text {
  label = text.strip_suffix(")") else fail BadWording.unknown_words
  var depth = 0
  for byte in label.bytes {
    if byte == '(' { depth += 1 }
    if byte == ')' { depth -= 1 }
    if depth < 0 { fail BadWording.rule_after_label }
  }

  if spelled_out(label).words().list() is ["plus" | "minus", word, ..] and word[0].is_digit() {
    fail BadWording.rule_in_label
  }

  label
}

fn spelled_out(text: Str) -> Text {
  text.lower_ascii().replace("+", " plus ").replace("-", " minus ")
}

// "Work even" and "odd rows" aren't about a count, so those two words go by their neighbors.
pub fn sounds_like_a_requirement(comment: Str) -> Bool {
  if comment.lower_ascii().ends_with("(not a requirement)") { return false }
  var text = ""
  for c in comment.lower_ascii().replace(":", " : ").chars {
    text.push_char(if c is 'a'..='z' | ':' { c } else { ' ' })
  }

  if text.starts_with("require") { return true }
  words = text.words().list()
  for at, word in words {
    (before, after) = (words.get(at - 1) else "", words.get(at + 1) else "")
    is_sign = match word {
      "require" => words[at..].has(":")
      "multiple" | "multiples" | "mult" => after == "of"
      "divisible" => after == "by"
      "even" | "odd" => before is ":" | "be" | "an" | "need" | "needs"
        or after is "number" | "count" | "sts" | "stitches"
        or (at == 0 and after is not "if" | "though" | "row" | "rows")
      else => false
    }

    if is_sign { return true }
  }

  false
}

fn is_filler(word: Str) -> Bool { word is "a" | "st" | "sts" | "stitch" | "stitches" }

fn parse_rule(words: [Str]) -> Multiple {
  match words {
    ["even"] => multiples.even
    ["odd"] => multiples.odd
    ["multiple", "of", of] | ["divisible", "by", of] => Multiple(divisor(of), 0)
    ["multiple", "of", of, "plus", extra] => Multiple(divisor(of), number(extra))
    ["multiple", "of", of, "minus", fewer] => Multiple(divisor(of), -number(fewer))
    else => fail BadWording.unknown_words
  }
}

fn number(word: Str) -> Int { word.to_int() else fail BadWording.unknown_words }

fn divisor(word: Str) -> Divisor { Divisor.of(number(word)) else fail BadWording.out_of_range }

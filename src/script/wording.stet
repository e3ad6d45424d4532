// Reads the words of a requirement, such as "even, multiple of 8 plus 2 (lace)".
import /src/arithmetic/multiples { Divisor, Multiple }

pub data Wording { multiples: List<Multiple>, label: Text? = none }

pub table BadWording | message: Str {
  unknown_words      | "expected 'even', 'odd', 'multiple of N' or 'multiple of N plus K'"
  out_of_range       | "a multiple has to be from 1 to 1,000,000,000"
}

pub fn parse(text: Str) -> Wording {
  claim if succeeds { result.multiples.size > 0 }

  (rules, rest) = text.trim().cut('(')
  var wording = Wording { multiples: [] }
  if rest is some(label) {
    wording.label = label.strip_suffix(")") else fail BadWording.unknown_words
  }

  spelled_out = rules.lower_ascii().replace("+", " plus ").replace("-", " minus ")
  for rule in spelled_out.replace(", and ", ",").replace(" and ", ",").split(',') {
    wording.multiples.push(parse_rule(rule.words().filter(word => not is_filler(word))))
  }

  wording
}

pub fn sounds_like_a_requirement(comment: Str) -> Bool {
  text = comment.lower_ascii()
  signs = ["multiple of", "divisible by", "be even", "be odd", ": even", ": odd"]
  text is "even" | "odd" or text.starts_with("require") or signs.any(sign => text.contains(sign))
}

fn is_filler(word: Str) -> Bool { word is "a" | "st" | "sts" | "stitch" | "stitches" }

fn parse_rule(words: [Str]) -> Multiple {
  match words {
    ["even"] => multiples.even
    ["odd"] => multiples.odd
    ["multiple", "of", of] | ["divisible", "by", of] => Multiple(divisor(of), 0)
    ["multiple", "of", of, "plus", extra] => Multiple(divisor(of), number(extra))
    ["multiple", "of", of, "minus", fewer] => Multiple(divisor(of), -number(fewer))
    else => fail BadWording.unknown_words
  }
}

fn number(word: Str) -> Int { word.to_int() else fail BadWording.unknown_words }

fn divisor(word: Str) -> Divisor { Divisor.of(number(word)) else fail BadWording.out_of_range }

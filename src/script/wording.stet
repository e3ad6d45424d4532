// Reads the words of a requirement, such as "even, multiple of REPEAT plus 2 (lace)".
import /src/arithmetic/multiples { Divisor, Multiple, Whole, divides }
import ./naming

const not_in_names = ascii_set_where(c => c is not 'a'..='z' | 'A'..='Z' | '0'..='9' | '_')

pub data Wording { rules: List<Rule>, label: Text? = none }
pub data Rule { of: Amount, extra: Amount = :number(0), is_minus: Bool = false }
pub type Amount = number(Int) | name(Text)

// The number that each of a requirement's names stands for.
pub type Numbers = Map<Text, Int>

pub table BadWording | message: Str {
  unknown_words      | "expected 'even', 'odd', 'multiple of N' or 'multiple of N plus K'"
  out_of_range       | "a multiple has to be from 1 to 1,000,000,000"
  rule_after_label   | "a label has to come last, so begin another '# require:' after it"
  rule_in_label      | "words in parentheses are only a label, so write 'multiple of N plus K'"
}

// `variables` has those of its words that are the names of the script's variables.
pub fn parse(text: Str, variables: [Text] = []) -> Wording {
  claim if succeeds { result.rules.size > 0 }

  (rules, rest) = text.trim().cut('(')
  var wording = Wording { rules: [] }
  if rest is some(label) { wording.label = parse_label(label, variables) }

  var words = Words { all: words_of(rules) }
  loop {
    wording.rules.push(words.read_rule())
    has_comma = words.accept([","])
    if not words.accept(["and"]) and not has_comma { break }
  }

  if words.past_fillers() < words.all.size { fail BadWording.unknown_words }
  wording
}

pub fn Wording.names(self) -> List<Text> {
  @rules.flat_map(rule => [rule.of, rule.extra].filter_map(amount => amount.as_name()))
}

fn Amount.as_name(self) -> Text? {
  if self is :name(name) { name } else { none }
}

pub fn Amount.value(self, numbers: Numbers) -> Int? {
  match self {
    :number(n) => n
    :name(name) => numbers.get(name)
  }
}

// Returns none if a name has no number, or one that nothing can be a multiple of.
pub fn Rule.multiple(self, numbers: Numbers) -> Multiple? {
  // It's just the counts that leave whole repeats once the extra is allowed for.
  claim if result is some(multiple) {
    @of.value(numbers) is some(repeat) and @extra.value(numbers) is some(more) and every x: Whole {
      multiple.has(x.n) == divides(repeat, if @is_minus { x.n + more } else { x.n - more })
    }
  }

  claim (result is not none)
    == (@of.value(numbers) is some(1..=1_000_000_000) and @extra.value(numbers) is not none)

  of = try Divisor.of(try @of.value(numbers))
  extra = (try @extra.value(numbers)).floor_mod(of)
  Multiple(of, if @is_minus { -extra } else { extra })
}

// Takes all that follows the first parenthesis. The report shows a label beside "guaranteed", so it
// mustn't hide a part of the requirement.
fn parse_label(text: Str, variables: [Text]) -> Text {
  label = text.strip_suffix(")") else fail BadWording.unknown_words
  var depth = 0
  for byte in label.bytes {
    if byte == '(' { depth += 1 }
    if byte == ')' { depth -= 1 }
    if depth < 0 { fail BadWording.rule_after_label }
  }

  if words_of(label) is [sign, word, ..]
      and sign.lower_ascii() is "plus" | "+" | "minus" | "-"
      and may_be_amount(word, variables) {
    fail BadWording.rule_in_label
  }

  label
}

// "Plus size" is a label, even in a script that has a `size`.
fn may_be_amount(word: Str, variables: [Text]) -> Bool {
  name = word.split_in(not_in_names)[0]
  word[0].is_digit() or (variables.has(name) and not naming.is_only_a_measurement(name))
}

fn words_of(text: Str) -> List<Text> {
  text.replace("+", " + ").replace("-", " - ").replace(",", " , ").words().map(word => copy word)
}

// "Work even" and "odd rows" aren't about a count, so those two words go by their neighbors.
pub fn sounds_like_a_requirement(comment: Str) -> Bool {
  if comment.lower_ascii().ends_with("(not a requirement)") { return false }
  var text = ""
  for c in comment.lower_ascii().replace(":", " : ").chars {
    text.push_char(if c is 'a'..='z' | ':' { c } else { ' ' })
  }

  if text.starts_with("require") { return true }
  words = text.words().list()
  for at, word in words {
    (before, after) = (words.get(at - 1) else "", words.get(at + 1) else "")
    is_sign = match word {
      "require" => words[at..].has(":")
      "multiple" | "multiples" | "mult" => after == "of"
      "divisible" => after == "by"
      "even" | "odd" => before is ":" | "be" | "an" | "need" | "needs"
        or after is "number" | "count" | "sts" | "stitches"
        or (at == 0 and after is not "if" | "though" | "row" | "rows")
      else => false
    }

    if is_sign { return true }
  }

  false
}

// A name may be spelled like any of a rule's own words, as `MULTIPLE` and `sts` are. So it's told
// from them by where it stands.
data Words { all: List<Text>, at: Size = 0 }

fn is_filler(word: Str) -> Bool {
  word.lower_ascii() is "a" | "st" | "sts" | "stitch" | "stitches"
}

fn Words.past_fillers(self) -> Size {
  @at + (@all[@at..].find_where(word => not is_filler(word)) else @all.size - @at)
}

fn Words.has_next(self, wanted: [Str]) -> Bool {
  @all.get(@past_fillers()) is some(word) and wanted.has(word.lower_ascii())
}

fn Words.accept(edit self, wanted: [Str]) -> Bool {
  if not @has_next(wanted) { return false }
  @at = @past_fillers() + 1
  true
}

fn Words.read_rule(edit self) -> Rule {
  if @accept(["even"]) { return Rule { of: :number(2) } }
  if @accept(["odd"]) { return Rule { of: :number(2), extra: :number(1) } }

  is_divisible = @accept(["divisible"])
  has_start = if is_divisible { @accept(["by"]) } else { @accept(["multiple"]) and @accept(["of"]) }
  if not has_start { fail BadWording.unknown_words }
  of = @read_amount()
  if of is :number(n) and Divisor.of(n) is none { fail BadWording.out_of_range }

  is_minus = @has_next(["minus", "-"])
  if is_divisible or not @accept(["plus", "+", "minus", "-"]) { return Rule { of } }
  Rule { of, extra: @read_amount(), is_minus }
}

fn Words.read_amount(edit self) -> Amount {
  has_only_fillers =
    @past_fillers() == @all.size or @has_next(["plus", "+", "minus", "-", ",", "and"])
  if not has_only_fillers { @at = @past_fillers() }
  word = @all.get(@at) else fail BadWording.unknown_words
  @at += 1
  if word[0].is_letter() or word[0] == '_' or word[0] >= 0x80 { return :name(word) }
  :number(word.to_int() else fail BadWording.unknown_words)
}

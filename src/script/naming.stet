// Tells a measurement from a number that's the same in every size. Taking a measurement as fixed
// could lead to a wrong guarantee, so a name has to say that it's fixed.

pub type Role = measurement | fixed

const stitch_words = """
  _ st sts stitch stitches count total repeat rep multiple mult plus offset extra step edge selvedge
  selvage border band steek seam rib ribbing lace cable motif panel chart dec decrease increase inc
  row rnd
  """

const measurement_words = """
  measurement size chest bust waist hip arm bicep wrist head cm mm in inch inches ease gauge tension
  circumference circ girth length len width height depth
  """

const digits = ascii_set("0123456789")
const punctuation = ascii_set_where(c => c is not 'a'..='z' | 'A'..='Z' | '0'..='9')

fn has_word(name: Str, words: Str) -> Bool {
  name.lower_ascii().split('_').any(part => {
    words.words().any(word => word == name or word == part or word == part.trim_suffix("s"))
  })
}

// Makes a name of the words in some code, such as `['edge sts']`.
pub fn words_in(code: Str) -> Text { code.split_in(punctuation).list().join("_") }

// A number or a dot may run into the word, as in `sts_per_10cm` or `self.chest_sts`.
fn has_measurement_word(name: Str) -> Bool {
  words_in(name).split_in(digits).any(part => has_word(part, measurement_words))
}

pub fn has_gauge_word(code: Str) -> Bool { has_word(words_in(code), "gauge tension") }

// Returns none if the name doesn't say. Of a field or an item, only `own_name` can make it fixed.
pub fn role_of_name(name: Str, own_name: Str? = none) -> Role? {
  if has_measurement_word(name) { return :measurement }
  if has_word(own_name else name, stitch_words) { :fixed } else { none }
}

// True of `chest`, but not of `chest_sts`.
pub fn is_only_a_measurement(name: Str) -> Bool {
  has_word(name, measurement_words) and not has_word(name, stitch_words)
}

// A comment such as `# fixed` or `# measurement (cm)` overrides the names on its line. Less may
// follow "fixed", since `# fixed, see the errata` means something else.
pub fn role_in_comment(comment: Str) -> Role? {
  text = comment.lower_ascii()
  if text.cut(':').0 == "fixed" { return :fixed }
  rest = (try text.strip_prefix("measurement")).trim()
  if rest.is_empty() or not rest[0].is_letter() or rest.starts_with("in ") {
    :measurement
  } else {
    none
  }
}

test "names of stitch counts are fixed" {
  expect role_of_name(each("LACE_REPEAT", "edge_sts", "selvedges", "rows", "_")) == :fixed
}

test "any word for a measurement makes it one" {
  expect role_of_name(each("CHEST", "rib_cm", "sts_per_inch", "chest_sts", "hips")) == :measurement
}

test "a number beside that word doesn't hide it" {
  word = each(measurement_words.words().list())
  expect role_of_name(each("sts_per_10{word}", "{word}2_sts")) == :measurement
}

expect role_of_name("brustumfang") is none
expect role_in_comment("Fixed") == :fixed and role_in_comment("fixed the armhole") is none
expect role_in_comment(each("fixed, see the errata", "measurement to stitches")) is none

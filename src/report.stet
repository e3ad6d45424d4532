// Puts the findings into words.
import ./analysis { Analysis }
import ./checks { Check, Verdict }
import ./conflicts { Conflicts }
import ./fits { Fit, Standing }
import ./printable
import ./script/naming { Role }
import ./script/wording
import ./suggestions { Rounding, Suggestion }

const may_be_more = "There may be more conflicts, since there were too many remainders to try."

pub fn lines(
  analysis: Analysis,
  found: Conflicts,
  suggested: [Suggestion],
  sizes: [Fit],
) -> List<Text> {
  // Nothing that was found is left out.
  claim every check, verdict in analysis.verdicts {
    result.has(verdict_line(check, verdict, analysis))
  }

  claim every check, verdict in analysis.verdicts {
    sizes.is_empty() or result.has(counts_line(check, verdict, sizes))
  }

  claim every line in standings(sizes, analysis) { result.has(line) }
  claim every line in conflict_lines(found, analysis) { result.has(line) }
  claim every suggestion in suggested {
    every line in suggestion_lines(suggestion) { result.has(line) }
  }

  unchecked = unchecked_comments(analysis)
  var totals: List<Text> = [summary(analysis)]
  if not unchecked.is_empty() {
    totals.push("{unchecked.size.with_noun("comment", "comments")} not checked.")
  }

  sections: List<List<Text>> = [
    unchecked,
    conflict_lines(found, analysis),
    suggested.flat_map(each => suggestion_lines(each) + change_lines(each, sizes)),
    assumptions(analysis),
    standings(sizes, analysis),
    totals,
  ]

  var report = List<Text>()
  for check, verdict in analysis.verdicts {
    report.push(verdict_line(check, verdict, analysis))
    if not sizes.is_empty() { report.push(counts_line(check, verdict, sizes)) }
  }

  for at, section in sections {
    invariant every done in sections[..at] {
      every line in done { report.has(line) }
    }

    if not report.is_empty() and not section.is_empty() { report.push("") }
    report.extend(section)
  }

  report
}

pub fn text(report: [Text]) -> Text { report.map(line => printable.line(line) + "\n").join("") }

fn describe(check: Check, is_met: Bool = false) -> Text {
  (be, divide) = if is_met { ("is", "divides") } else { ("must be", "must divide") }
  match check.demand {
    :requirement(multiple, none) => "{check.subject} {be} {multiple}"
    :requirement(multiple, some(label)) => "{check.subject} {be} {multiple} ({label})"
    :division(code, _) => "{code} {divide} evenly"
  }
}

table heading(verdict: Verdict, is_division: Bool) -> Str {
  :guaranteed                     | _     => "guaranteed"
  :unreached                      | _     => "never reached"
  :undecided                      | _     => "undecided"
  :never_met                      | true  => "drops a stitch"
  :never_met                      | false => "never met"
  :sometimes or :maybe_fractional | true  => "may drop a stitch"
  :sometimes or :maybe_fractional | false => "not guaranteed"
}

fn verdict_line(check: Check, verdict: Verdict, analysis: Analysis) -> Text {
  // A line begins this way exactly when its check is guaranteed, and so for the other two promises.
  claim result.starts_with("line {check.line}: guaranteed") == (verdict is :guaranteed)
  claim result.starts_with("line {check.line}: never reached") == (verdict is :unreached)
  claim (result.starts_with("line {check.line}: never met")
      or result.starts_with("line {check.line}: drops"))
    == (verdict is :never_met)

  start = "line {check.line}: {heading(verdict, check.demand is :division(_, _))}"
  match verdict {
    :guaranteed => "{start}: {describe(check, is_met: true)}"
    :unreached => "{start}: {describe(check)}"
    else => "{start}: {describe(check)}, but {explanation(check, verdict, analysis)}"
  }
}

fn counts_line(check: Check, verdict: Verdict, sizes: [Fit]) -> Text {
  "  {sizes.map(size => "{size.name} {size.at(check, verdict)}").join(", ")}"
}

fn standings(sizes: [Fit], analysis: Analysis) -> List<Text> {
  if analysis.verdicts.is_empty() { return [] }
  Standing.all.filter_map(standing => {
    listed = sizes.filter(size => size.standing(analysis) == standing).map(size => copy size.name)
    if listed.is_empty() { none } else { "{standing.heading}: {listed.join(", ")}" }
  })
}

fn explanation(check: Check, verdict: Verdict, analysis: Analysis) -> Text {
  if verdict is :undecided { return "there are too many remainders to try" }
  if check.demand is :division(_, none) { return "the divisor isn't a fixed number" }
  subject: Text = if check.demand is :division(_, _) { "{check.subject} is" } else { "it's" }
  if verdict is :maybe_fractional { return "{subject} not known to be a whole number" }

  visits = analysis.traced.visits.get(check) else panic("each verdict is on a traced check")
  known = checks.remainder(visits, analysis.traced.definitions, analysis.traced.known)
  if verdict is not :never_met { return "{subject} only known to be {known}" }
  if known.of == 1 { "{subject} always something else" } else { "{subject} always {known}" }
}

pub fn unchecked_comments(analysis: Analysis) -> List<Text> {
  likely =
    analysis.script.comments.filter(comment => wording.sounds_like_a_requirement(comment.text))
  likely.map(
    comment => "line {comment.line}: not checked, as it doesn't begin with 'require:': {comment.text}"
  )
}

fn bullets(listed: [Check]) -> List<Text> {
  listed.map(check => "  line {check.line}: {describe(check)}")
}

fn conflict_lines(found: Conflicts, analysis: Analysis) -> List<Text> {
  claim every conflict in found.all {
    every line in bullets(conflict.checks) { result.has(line) }
  }

  claim found.is_complete or result.has(may_be_more)

  var section = List<Text>()
  for conflict in found.all {
    place = conflict.place.map(
      target => " for {analysis.script.variables[target.variable].name} on line {target.line}"
    )
    section.push("Conflict: no whole number{place else ""} can meet these together:")
    section.append(bullets(conflict.checks))
  }

  if not found.is_complete { section.push(may_be_more) }

  section
}

fn suggestion_lines(suggestion: Suggestion) -> List<Text> {
  // It shows the lines that were pasted, at their numbers, and the multiple that was checked.
  spec pasted = suggestion.rounding.change
  claim result.size == 1 + pasted.code.size + 1 + suggestion.fixes.size
  claim result[0]
    == if pasted.code.size == 1 {
      "Suggestion: change line {pasted.line} to"
    } else {
      "Suggestion: change lines {pasted.line}-{pasted.last_line()} to"
    }

  claim every at, line in pasted.code { result[1 + at] == "    {line}" }
  claim result[1 + pasted.code.size]
    == "which is always {suggestion.rounding.promise.multiple}, and fixes:"
  claim result[2 + pasted.code.size..] == bullets(suggestion.fixes)

  Rounding { change, promise } = suggestion.rounding
  place = if change.code.size == 1 {
    "line {change.line}"
  } else {
    "lines {change.line}-{change.last_line()}"
  }

  var section: List<Text> = ["Suggestion: change {place} to"]
  section.append(change.code.map(line => "    {line}"))
  section.push("which is always {promise.multiple}, and fixes:")
  section + bullets(suggestion.fixes)
}

fn change_lines(suggestion: Suggestion, sizes: [Fit]) -> List<Text> {
  if sizes.is_empty() { return [] }
  changes = sizes.map(size => {
    (before, after) = size.change(suggestion)
    "{size.name} {before} to {after}"
  })

  ["  in your sizes: {changes.join(", ")}"]
}

fn assumptions(analysis: Analysis) -> List<Text> {
  var notes = List<Text>()
  if names(analysis, :measurement) is some(list) {
    notes.push("Taken as measurements, which can be anything: {list}")
  }

  if names(analysis, :fixed) is some(list) { notes.push("Taken as fixed in every size: {list}") }
  if not notes.is_empty() {
    notes.push("To change that, put '# fixed' or '# measurement' on a number's line.")
  }

  notes
}

fn names(analysis: Analysis, wanted: Role) -> Text? {
  var found = List<Text>()
  for (variable, role) in analysis.traced.roles {
    if role == wanted { found.push_unique(analysis.script.variables[variable].name) }
  }

  if found.is_empty() { none } else { found.join(", ") }
}

fn summary(analysis: Analysis) -> Text {
  total = analysis.verdicts.size
  if total == 0 {
    return "Nothing to check. Write a requirement as '# require: multiple of 8 plus 3'."
  }

  "{total - analysis.problems().size} of {total.with_noun("check", "checks")} guaranteed."
}

// Works a checked script out in each of the chart's sizes.
import ./analysis { Analysis }
import ./checks { Check, Verdict }
import ./script/syntax { Python, Target }
import ./sizes/chart { Chart }
import ./sizes/readings { Reading }
import ./sizes/runner { Course, Run }
import ./suggestions { Suggestion }

pub type Fit {
  pub readonly name: Text,
  run: Run,
  pasted: Map<Target, Reading>,  // each suggestion's count, with only that one pasted
}

pub data NoPlace { column: Text }

pub table Standing | heading: Str {
  works            | "Sizes that work"
  failing          | "Sizes that fail"
  unsettled        | "Sizes not worked out"
}

// With no chart, there are no sizes.
pub fn work_out(analysis: Analysis, suggested: [Suggestion], published: Chart?) -> List<Fit> {
  // No size is left out or moved.
  claim if succeeds and published is none { result.is_empty() }
  claim if succeeds and published is some(all) {
    result.size == all.sizes.size and every at, size in all.sizes { result[at].name == size.name }
  }

  chart = published else return []
  places = suggested.map(each => each.rounding.promise.place)
  moved = suggested.map(each => after_pasting(each, analysis, chart))
  script = Python.parse_in_detail(analysis.script.text)
  course = Course(script, chart.columns, places)
  fits = List.filled_by(chart.sizes.size, at => Fit {
    name: chart.sizes[at].name,
    run: course.run(chart.sizes[at].numbers),
    pasted: Map.of_pairs(List.filled_by(places.size, each => (places[each], copy moved[each][at]))),
  })

  if unplaced(course, chart, fits) is some(column) { fail NoPlace { column } }
  fits
}

fn after_pasting(suggestion: Suggestion, analysis: Analysis, chart: Chart) -> List<Reading> {
  script = Python.parse_in_detail(suggestions.edited(analysis.script, [suggestion.rounding]))
  places = [suggestion.rounding.promise.place]
  course = Course(script, chart.columns, places)
  chart.sizes.map(size => course.run(size.numbers).last_at(places[0]))
}

// A column's place may be in code that none of these sizes gets to.
fn unplaced(course: Course, chart: Chart, fits: [Fit]) -> Text? {
  all = List.filled_by(chart.columns.size, at => at)
  unused = all.filter(at => not fits.any(fit => fit.run.placed.has(at)))
  if unused.is_empty() { return none }
  survey = course.run(none)
  if survey.is_stopped { return none }
  chart.columns[try unused.first_where(at => not survey.placed.has(at))]
}

// Code that's only taken as reached may be ruled out in a way that the verdict has seen.
pub fn Fit.at(self, check: Check, verdict: Verdict) -> Reading {
  claim if verdict is :guaranteed { result is not :missed(_) }

  reading = @run.at(check)
  match verdict {
    :guaranteed if reading is :missed(_) => :unknown
    :unreached if not @run.is_stopped => :unreached
    else => reading
  }
}

// A suggestion's count before and after it's pasted.
pub fn Fit.change(self, suggestion: Suggestion) -> (Reading, Reading) {
  place = suggestion.rounding.promise.place
  (@run.last_at(place), @pasted.get(place) else panic("each suggestion was pasted"))
}

pub fn Fit.standing(self, analysis: Analysis) -> Standing {
  // A size fails just if one of its counts does, and works just if every count is known and fits.
  claim (result is :failing)
    == any check, verdict in analysis.verdicts { @at(check, verdict) is :missed(_) }
  claim (result is :works)
    == every check, verdict in analysis.verdicts { @at(check, verdict) is :met(_) | :unreached }

  if analysis.verdicts.any((check, verdict) => @at(check, verdict) is :missed(_)) {
    return :failing
  }

  if analysis.verdicts.any((check, verdict) => @at(check, verdict) is :unknown) {
    :unsettled
  } else {
    :works
  }
}

// Works a checked script out in each of the chart's sizes.
import ./analysis { Analysis }
import ./checks { Check, Verdict }
import ./sizes/chart { Chart }
import ./sizes/readings { Reading }
import ./sizes/runner { Course, Run }

pub type Fit { pub readonly name: Text, run: Run }

pub data NoPlace { column: Text }

pub table Standing | heading: Str {
  works            | "Sizes that work"
  failing          | "Sizes that fail"
  unsettled        | "Sizes not worked out"
}

// With no chart, there are no sizes.
pub fn work_out(analysis: Analysis, published: Chart?) -> List<Fit> {
  // No size is left out or moved.
  claim if succeeds and published is none { result.is_empty() }
  claim if succeeds and published is some(all) {
    result.size == all.sizes.size and every at, size in all.sizes { result[at].name == size.name }
  }

  chart = published else return []
  course = Course(analysis.script, chart.columns)
  fits = chart.sizes.map(size => Fit { name: size.name, run: course.run(size.numbers) })
  if unplaced(course, chart, fits) is some(column) { fail NoPlace { column } }
  fits
}

// A column's place may be in code that none of these sizes gets to.
fn unplaced(course: Course, chart: Chart, fits: [Fit]) -> Text? {
  all = List.filled_by(chart.columns.size, at => at)
  unused = all.filter(at => not fits.any(fit => fit.run.placed.has(at)))
  if unused.is_empty() { return none }
  survey = course.run(none)
  if survey.is_stopped { return none }
  chart.columns[try unused.first_where(at => not survey.placed.has(at))]
}

// Code that's only taken as reached may be ruled out in a way that the verdict has seen.
pub fn Fit.at(self, check: Check, verdict: Verdict) -> Reading {
  claim if verdict is :guaranteed { result is not :missed(_) }

  reading = @run.at(check)
  match verdict {
    :guaranteed if reading is :missed(_) => :unknown
    :unreached if not @run.is_stopped => :unreached
    else => reading
  }
}

pub fn Fit.standing(self, analysis: Analysis) -> Standing {
  // A size fails just if one of its counts does, and works just if every count is known and fits.
  claim (result is :failing)
    == any check, verdict in analysis.verdicts { @at(check, verdict) is :missed(_) }
  claim (result is :works)
    == every check, verdict in analysis.verdicts { @at(check, verdict) is :met(_) | :unreached }

  if analysis.verdicts.any((check, verdict) => @at(check, verdict) is :missed(_)) {
    return :failing
  }

  if analysis.verdicts.any((check, verdict) => @at(check, verdict) is :unknown) {
    :unsettled
  } else {
    :works
  }
}

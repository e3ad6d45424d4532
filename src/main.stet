// stitchcheck SCRIPT [--sizes CHART]
//
// Exits with 0 if every check is guaranteed, 1 if any isn't or a comment is listed as not checked,
// 2 if the script can't be checked or the chart is wrong, and 3 if the report was lost.
import cli
import io
import system
import ./analysis { Analysis }
import ./conflicts
import ./fits { NoPlace }
import ./report
import ./script/syntax { Python, Refusal }
import ./sizes/chart { BadChart, Chart }
import ./suggestions

// The script is only read.
claim never uses files except [files.read]
claim never uses programs

// Checks that a Python sizing script's stitch counts divide evenly, for any measurements. Note each
// requirement in a comment, as in `# require: multiple of 8 plus 3`.
data Options {
  script: cli.FileOrDash,
  sizes: cli.File?,  // also show the counts in each size of this comma-separated chart
}

Options is cli.Cli { script as "SCRIPT", sizes as "--sizes CHART" }

const why_no_place =
  "in the script. It may be misspelled, a fixed number or a count that the script works out"

fn report_error(exit_code: u8, message: Str) -> u8 {
  io.report(exit_code, "stitchcheck: {system.unquoted_line(message)}")
}

fn report_refusal(refusal: Refusal) -> u8 {
  report_error(
    2,
    if refusal.line is some(line) { "line {line}: {refusal.reason}" } else { refusal.reason },
  )
}

fn main() -> u8 {
  options = cli.read<Options>("stitchcheck") catch e { return cli.report(e) }
  source = io.reader_or_stdin(options.script.path()).read_all() catch e {
    return report_error(2, "{e}")
  }

  published = read_chart(options.sizes) catch e {
    return match e {
      BadChart(bad) => report_error(2, "the chart's line {bad.line}: {bad.reason}")
      io.Error(reason) => report_error(2, "{reason}")
    }
  }

  check(Python.decode(source), published) catch e {
    match e {
      NoPlace(missing) =>
        report_error(2, "the chart's column {missing.column} has no place {why_no_place}")
      Refusal(refusal) => report_refusal(refusal)
      io.Error(reason) => report_error(3, "the report is incomplete: {reason}")
    }
  }
}

fn read_chart(file: cli.File?) -> Chart? { Chart.parse(io.read((try file).path())) }

// Prints the report on a script, and returns the exit code.
fn check(source: Str, published: Chart?) -> u8 {
  // What's printed is the report on this very script, with all that the searches found.
  claim before io.write_stdout(printed) {
    any Analysis.of(given) returned checked {
      given == source
        and last conflicts.find(searched) returned found
        and last suggestions.find(mended) returned suggested
        and last fits.work_out(sized, pasted, sizes) returned fitted
        and identical(searched, checked)
        and identical(mended, checked)
        and identical(sized, checked)
        and pasted == suggested
        and identical(sizes, published)
        and printed == report.text(report.lines(checked, found, suggested, fitted)).bytes
    }
  }

  claim if succeeds { io.write_stdout returned _ }

  // It only gives 0 if each check is met in every size.
  claim if succeeds and result == 0 {
    any Analysis.of(given) returned checked {
      given == source and every each, _ in checked.traced.visits { checked.always_meets(each) }
    }
  }

  // Nor does it give 0 if the report lists a comment as not checked.
  claim if succeeds and result == 0 {
    any Analysis.of(given) returned checked {
      given == source and report.unchecked_comments(checked).is_empty()
    }
  }

  // The chart has no say in it.
  claim if succeeds {
    any Analysis.of(given) returned checked {
      given == source
        and result
          == if checked.problems().is_empty() and report.unchecked_comments(checked).is_empty() {
            0
          } else {
            1
          }
    }
  }

  checked = Analysis.of(source)
  found = conflicts.find(checked)
  suggested = suggestions.find(checked)
  fitted = fits.work_out(checked, suggested, published)
  io.write_stdout(report.text(report.lines(checked, found, suggested, fitted)))
  if checked.problems().is_empty() and report.unchecked_comments(checked).is_empty() {
    0
  } else {
    1
  }
}

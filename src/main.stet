// stitchcheck SCRIPT
//
// Exits with 0 if every check is guaranteed, 1 if any isn't or a comment is listed as not checked,
// 2 if the script can't be checked, and 3 if the report was lost.
import cli
import io
import system
import ./analysis { Analysis }
import ./conflicts
import ./report
import ./script/syntax { Python, Refusal }
import ./suggestions

// The script is only read.
claim never uses files except [files.read]
claim never uses programs

// Checks that a Python sizing script's stitch counts divide evenly, for any measurements. Note each
// requirement in a comment, as in `# require: multiple of 8 plus 3`.
data Options { script: cli.FileOrDash }

Options is cli.Cli { script as "SCRIPT" }

fn report_error(exit_code: u8, message: Str) -> u8 {
  io.report(exit_code, "stitchcheck: {system.unquoted_line(message)}")
}

fn report_refusal(refusal: Refusal) -> u8 {
  report_error(
    2,
    if refusal.line is some(line) { "line {line}: {refusal.reason}" } else { refusal.reason },
  )
}

fn main() -> u8 {
  options = cli.read<Options>("stitchcheck") catch e { return cli.report(e) }
  source = io.reader_or_stdin(options.script.path()).read_all() catch e {
    return report_error(2, "{e}")
  }

  check(Python.decode(source)) catch e {
    match e {
      Refusal(refusal) => report_refusal(refusal)
      io.Error(reason) => report_error(3, "the report is incomplete: {reason}")
    }
  }
}

// Prints the report on a script, and returns the exit code.
fn check(source: Str) -> u8 {
  // What's printed is the report on this very script, with all that the searches found.
  claim before io.write_stdout(printed) {
    any Analysis.of(given) returned checked {
      given == source
        and last conflicts.find(searched) returned found
        and last suggestions.find(mended) returned suggested
        and identical(searched, checked)
        and identical(mended, checked)
        and printed == report.text(report.lines(checked, found, suggested)).bytes
    }
  }

  claim if succeeds { io.write_stdout returned _ }

  // It only gives 0 if each check is met in every size.
  claim if succeeds and result == 0 {
    any Analysis.of(given) returned checked {
      given == source and every each, _ in checked.traced.visits { checked.always_meets(each) }
    }
  }

  // Nor does it give 0 if the report lists a comment as not checked.
  claim if succeeds and result == 0 {
    any Analysis.of(given) returned checked {
      given == source and report.unchecked_comments(checked).is_empty()
    }
  }

  checked = Analysis.of(source)
  found = conflicts.find(checked)
  suggested = suggestions.find(checked)
  io.write_stdout(report.text(report.lines(checked, found, suggested)))
  if checked.problems().is_empty() and report.unchecked_comments(checked).is_empty() {
    0
  } else {
    1
  }
}

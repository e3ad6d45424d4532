// stitchcheck SCRIPT
//
// Exits with 0 if every check is guaranteed, 1 if any isn't, 2 if the script can't be checked, and
// 3 if the report was lost.
import cli
import io
import printf
import system
import ./analysis { Analysis }
import ./conflicts
import ./report
import ./script/syntax { Refusal }
import ./suggestions

// Checks that a Python sizing script's stitch counts divide evenly, for any measurements. Note each
// requirement in a comment, as in `# require: multiple of 8 plus 3`.
data Options { script: cli.FileOrDash }

Options is cli.Cli { script as "SCRIPT" }

fn report_error(exit_code: u8, message: Str) -> u8 {
  io.report(exit_code, "stitchcheck: {system.unquoted_line(message)}")
}

fn report_refusal(refusal: Refusal) -> u8 {
  report_error(
    2,
    if refusal.line is some(line) { "line {line}: {refusal.reason}" } else { refusal.reason },
  )
}

fn main() -> u8 {
  options = cli.read<Options>("stitchcheck") catch e { return cli.report(e) }
  source = io.reader_or_stdin(options.script.path()).read_all() catch e {
    return report_error(2, "{e}")
  }

  checked = Analysis.of(source) catch refusal { return report_refusal(refusal) }
  found = conflicts.find(checked) catch refusal { return report_refusal(refusal) }
  suggested = suggestions.find(checked) catch refusal { return report_refusal(refusal) }
  lines =
    report.lines(checked, found, suggested).map(line => printf.replace_control_chars(line) + "\n")
  io.write_stdout(lines.join("")) catch e {
    return report_error(3, "the report is incomplete: {e}")
  }

  if checked.problems().is_empty() { 0 } else { 1 }
}

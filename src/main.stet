// tally-equations [--routine NAME] FILE
import cli
import io
import system
import ./report { NoSuchRoutine, report }
import ./syntax { Python }

// Prints the linear equations that hold among the counters of each routine in a Python file.
data Options {
  file: cli.File,
  routine: Text?,  // report only on this one, such as tally, Center.tally or "<script>"
}

Options is cli.Cli { file as "FILE", routine as "-r --routine NAME" }

const bad_input: u8 = 2
const lost_output: u8 = 3

type BadInput { message: Text }

fn report_for(options: Options) -> Text {
  source = io.read(options.file.path()) catch e { fail BadInput { message: e.unquoted() } }
  script = Python.parse_script(source) catch e {
    place = if e.line is some(line) { "{options.file}:{line}" } else { "{options.file}" }
    fail BadInput { message: "{place}: {e.message}" }
  }

  report(script, options.routine) catch NoSuchRoutine(e) {
    fail BadInput { message: "there's no routine named {e.name}" }
  }
}

fn complain(exit_code: u8, message: Str) -> u8 {
  io.report(exit_code, "tally-equations: {system.unquoted_line(message)}")
}

fn main() -> u8 {
  options = cli.read<Options>("tally-equations") catch e { return cli.report(e) }
  text = report_for(options) catch e { return complain(bad_input, e.message) }
  io.write_stdout(text) catch e {
    return complain(lost_output, "the output is incomplete: {e}")
  }

  0
}

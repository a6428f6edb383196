// tally-equations [--routine NAME]... [--expect EQUATION]... [--keep EQUATION]... [--skip-raises]
// FILE
import cli
import io
import system
import ./answer { answer }
import ./expectation { Expectation }
import ./report { Report }
import ./request { Request }
import ./syntax { Python }

// Prints the linear equations that hold among the counters of each routine in a Python file,
// and checks the ones that you expect. It exits with 1 if one of those isn't established or kept.
data Options {
  file: cli.File,
  routines: List<Text>,  // report only on this one, such as tally, Center.tally or "<script>"
  expected: List<cli.AnyText>,  // such as "received == counted + rejected + set_aside"
  kept: List<cli.AnyText>,  // one that a routine has to leave true, if it found it so
  skip_raises: Bool,  // leave out the exits by raise and sys.exit
}

Options is cli.Cli {
  file as "FILE",
  routines as "-r --routine NAME",
  expected as "-e --expect EQUATION",
  kept as "-k --keep EQUATION"
}

const not_established: u8 = 1
const bad_input: u8 = 2
const lost_output: u8 = 3

type BadInput { message: Text }

fn parse_all(texts: [cli.AnyText]) -> List<Expectation> {
  texts.map(each => Expectation.parse(each.text()) catch e {
    fail BadInput { message: "can't check `{each.text()}`: {e.message}" }
  })
}

fn report_for(options: Options) -> Report {
  request = Request {
    routines: options.routines,
    expectations: parse_all(options.expected),
    kept: parse_all(options.kept),
    skips_raises: options.skip_raises,
  }

  source = io.read(options.file.path()) catch e { fail BadInput { message: e.unquoted() } }
  script = Python.parse_script(source, request.kept_names()) catch e {
    place = if e.line is some(line) { "{options.file}:{line}" } else { "{options.file}" }
    fail BadInput { message: "{place}: {e.message}" }
  }

  answer(script, request) catch e { fail BadInput { message: e.message } }
}

fn complain(exit_code: u8, message: Str) -> u8 {
  io.report(exit_code, "tally-equations: {system.unquoted_line(message)}")
}

fn main() -> u8 {
  options = cli.read<Options>("tally-equations") catch e { return cli.report(e) }
  report = report_for(options) catch e { return complain(bad_input, e.message) }
  io.write_stdout(report.text) catch e {
    return complain(lost_output, "the output is incomplete: {e}")
  }

  if report.is_all_established { 0 } else { not_established }
}

// whichend [JOB]
//
// Reads a job from the named file or standard input, and prints its work sheet.
import cli
import io
import system
import ./job_file
import ./plan
import ./report

const no_setup_passes: u8 = 1
const bad_input: u8 = 2
const output_lost: u8 = 3

// Chooses which way to pull a cable through a conduit, and where to add access boxes.
data Options {
  job: cli.File?,  // the job file, or standard input if there's none
}

Options is cli.Cli { job as "JOB" }

fn complain(exit_code: u8, message: Str) -> u8 {
  io.report(exit_code, "whichend: {system.unquoted_line(message)}")
}

fn main() -> u8 {
  options = cli.read<Options>("whichend") catch e { return cli.report(e) }
  input = io.reader_or_stdin(options.job?.path()).read_all() catch e {
    return complain(bad_input, "{e}")
  }

  job = job_file.read(input) catch e {
    return complain(bad_input, if e.line is some(n) { "line {n}: {e.message}" } else { e.message })
  }

  chosen = plan.make(job)
  io.with_stdout(add => add(report.text(job, chosen))) catch e {
    return complain(output_lost, "the work sheet is incomplete: {e}")
  }

  if chosen.sheet is none { no_setup_passes } else { 0 }
}

// whichend [JOB]
//
// Reads a job from the named file or standard input, and prints its work sheet.
import cli
import cores
import io
import system
import ./job { Job }
import ./job_file { Draft }
import ./piece
import ./plan { Plan }
import ./report { Layout }
import ./words { Mistake }

// Only a sound plan is ever printed.
claim never uses send except [print]
claim never uses Stdout.write except [send, cli.read, cli.report]

const no_setup_passes: u8 = 1
const bad_input: u8 = 2
const output_lost: u8 = 3

const piece_size = 1 << 16
const pages_at_once = 3

// Chooses which way to pull a cable through a conduit, and where to add access boxes.
data Options {
  job: cli.File?,  // the job file, or standard input if there's none
}

Options is cli.Cli { job as "JOB" }

fn complain(exit_code: u8, message: Str) -> u8 {
  io.report(exit_code, "whichend: {system.unquoted_line(message)}")
}

// A file is opened just once, and fails with `busy` if it's written to while it's being read.
fn read(path: cli.File?) -> Draft {
  file = if path is some(name) {
    io.open(name.path())
  } else {
    io.open_stdin() else return read_stream(io.stdin())
  }

  before = file.stat()
  if before.kind is not :file { return read_stream(file.reader()) }
  draft = if before.size > piece_size {
    read_pieces(file, before.size)
  } else {
    read_stream(file.reader())
  }

  if file.stat() != before { fail file.error(:busy) }
  draft
}

// Each core scans a piece at a time, as the pieces arrive.
fn read_stream(take input: io.Reader) -> Draft {
  if input.fill(piece_size + 1) <= piece_size {
    var draft = Draft()
    draft.add(piece.scan(input.read_all()))
    return draft
  }

  (whole, _) = cores.fold_stream(
    input,
    (edit reader) => reader.next(),
    :in_order,
    Draft(),
    (take bytes) => piece.scan(bytes),
    (edit so_far, take scanned) => so_far.add(scanned),
  )

  whole
}

// Each core reads its own pieces too.
fn read_pieces(file: io.File, size: Size) -> Draft {
  starts = List.filled_by(size.ceil_div(piece_size), at => at * piece_size)
  cores.fold(
    starts,
    :in_order,
    Draft(size),
    start => piece.scan(
      file.read_exact(start, min(piece_size, size - start)) else fail file.error(:busy)
    ),
    (edit so_far, take scanned) => so_far.add(scanned),
  )
}

// One core prints a few pages while the others write the next few.
fn print(job: Job, chosen: Plan) {
  proved require job.is_as_entered() and chosen.is_sound(job)

  layout = Layout(job, chosen)
  if layout.pages is [page] {
    var bytes = List<u8>()
    layout.write(edit bytes, job, chosen, page)
    return send(bytes)
  }

  var buffers = List.filled(2, List.filled(pages_at_once, List<u8>()))
  _ = buffers.pipeline(
    layout.pages.size.ceil_div(pages_at_once),
    (number, edit pages) => {
      pages.parallel_each((at, edit bytes) => {
        bytes.clear()
        page = layout.pages.get(number * pages_at_once + at) else return
        layout.write(edit bytes, job, chosen, page)
      })

      true
    },
    (_, edit pages) => {
      for bytes in pages { send(bytes) }
    },
  )
}

fn send(bytes: [u8]) {
  Stdout.write(bytes)
  if Stdout.flush() is :failed(reason) { fail io.Error { path: "standard output", reason } }
}

fn main() -> u8 {
  options = cli.read<Options>("whichend") catch e { return cli.report(e) }
  (job, chosen) = (read(options.job).finish(job => plan.make(job))) catch e {
    return complain(bad_input, match e {
      io.Error(error) => "{error}"
      Mistake(mistake) => if mistake.line is some(n) {
        "line {n}: {mistake.message}"
      } else {
        mistake.message
      }
    })
  }

  print(job, chosen) catch e {
    return complain(output_lost, "the work sheet is incomplete: {e}")
  }

  if chosen.sheet is none { no_setup_passes } else { 0 }
}

// These tests run the real main on a simulated machine. Those here are about its files and pipes.
// Those in command/ are about its answers, and share these helpers.
import random
import sim
import server/scenarios { CommandResult, run_command, start_command, write_file }
import ./samples

with scenarios

pub fn with_tool(scene: fn()) { scenarios.run(main, autostart: false, scene) }

// Gives the tool this job on its standard input, and checks all that it prints and how it exits.
fn expect_result(input: Str, expected: CommandResult) {
  with_tool(() => { expect run_command("", input: input) == expected })
}

pub fn expect_sheet(input: Str, sheet: Str) {
  expect_result(input, CommandResult { stdout: sheet })
}

pub fn expect_on_sheet(input: Str, part: Str) {
  with_tool(() => { expect run_command("", input: input).stdout.contains(part) })
}

// Takes the two lines under "Each way".
pub fn expect_no_setup(input: Str, forward: Str, backward: Str) {
  stdout = "No setup passes. Don't pull this cable.\n\nEach way\n  {forward}\n  {backward}\n"
  expect_result(input, CommandResult { exit_code: 1, stdout })
}

pub fn expect_mistake(input: Str, message: Str) {
  expect_result(input, CommandResult { exit_code: 2, stderr: "whichend: {message}\n" })
}

// The route's lines have `;` between them, and start on line 6. Each foot of level run adds 1 lbf
// at the higher friction.
pub fn small_job(route: Str) -> Text {
  "units us;weight 2;max-tension 100;max-sidewall 100;friction 0.25 0.5;{route}".replace(";", "\n")
}

test "a file that isn't there exits with 2" {
  with_tool(() => {
    expect run_command("x")
      == CommandResult { exit_code: 2, stderr: "whichend: \"x\": no such file or folder\n" }
  })
}

test "a file that was saved on Windows is read, and its names needn't be ASCII" {
  lines = """
    units metric
    weight 2
    max-tension 1000
    max-sidewall 4400
    friction 0.4
    place Süd reel 1200
    run 80
    place Küche box 300.5 winch 90
    run 70
    place Dach winch 45

    """

  expected = """
    Feed the cable in at Süd, and pull it toward Dach.
    150.0 m, 2 pulls, 1 box, cost 1,635.50

    Equipment
      reel   Süd    1,200.00
      winch  Küche     90.00
      box    Küche    300.50
      winch  Dach      45.00

    Pull 1: Süd to Küche, 80.0 m
      friction  at feed  winch reading  highest  of limit
      0.4         0.0 N        627.6 N  627.6 N     62.8%

    Pull 2: Küche to Dach, 70.0 m
      friction  at feed  winch reading  highest  of limit
      0.4         0.0 N        549.2 N  549.2 N     54.9%

    Most stressed bend
      none: there are no bends

    Each way
      Süd to Dach: 1 box, cost 1,635.50
      Dach to Süd: the reel can't stand at Dach

    """

  with_tool(() => {
    write_file("windows.job", "\u{feff}" + lines.replace("\n", "\r\n"))
    expect run_command("windows.job") == CommandResult { stdout: expected }
  })
}

test "a file of several pieces gives the sheet that standard input does" {
  set_time_limit(120s)
  var rng = random.new(1)
  padding = "# {"-".repeat(3000)}\n"
  long = "units us;{samples.feeder(edit rng, 100, 700)}"
    .replace(";place", ";{padding}place")
    .replace(";", "\n")
  with_tool(() => {
    write_file("long", long)
    expect long.size > 2 * piece_size and run_command("long").stdout.contains("Most stressed bend")
    expect run_command("long") == run_command("", input: long)
  })
}

// Returns a job that has a comment of this size between its weight and its run.
fn padded_job(weight: Str, padding: Size, length: Str) -> Text {
  "units us\nweight {weight}\nmax-tension 100\nmax-sidewall 100\nfriction 0.5\nplace A reel 0\n"
    + "#{"-".repeat(padding)}\nrun {length}\nplace B winch 150\n"
}

test "a long job that's replaced as it's opened isn't cut to the old one's size" {
  set_time_limit(120s)
  with_tool(() => {
    write_file("long", padded_job("2", piece_size, "9"))
    (result, _) = sim.pause_at_file_operation(
      each(1..=6),
      1m,
      () => run_command("long"),
      _ => io.save("long", padded_job("2", piece_size, "9.5")),
    )

    expect result.stdout.contains("cost 150.00")
  })
}

test "a sheet is for one whole version of the file, however that changes" {
  set_time_limit(120s)
  (padding, length) = (each(1, piece_size), each("7", "7.5", "7.25"))
  (before, after) = (padded_job("2", padding, "9.5"), padded_job("3", padding, length))
  (is_in_place, operation) = (each(false, true), each(1..=10))
  with_tool(() => {
    sheets = [run_command("", input: before), run_command("", input: after)]
    write_file("job", before)
    (result, change) = sim.pause_at_file_operation(
      operation,
      1m,
      () => run_command("job"),
      _ => {
        if is_in_place {
          file = io.open_to_write("job")
          file.resize(after.size)
          file.write_at(0, after)
        } else {
          io.save("job", after)
        }
      },
    )

    if operation == 10 { expect change is none }  // So no operation was left out.

    // A file that's replaced is still there for those who have it open.
    refusal = CommandResult { exit_code: 2, stderr: "whichend: \"job\": it's busy\n" }
    expect sheets.has(result) or (is_in_place and result == refusal)
  })
}

test "a reader that goes away ends the tool with 141" {
  with_tool(() => {
    write_file("job", small_job("place A reel 0;run 1;place B winch 0"))
    process = start_command("job")
    process.close_output()
    expect process.wait_for_exit(1m) == 141
  })
}

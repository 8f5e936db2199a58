// The jobs that README.md shows, with the sheets that are beside them in examples/.
import server/scenarios { CommandResult, run_command, write_file }
import ../main { with_tool }

const plant_room_job: [u8] = embed "../../examples/plant-room.job"
const plant_room_sheet: [u8] = embed "../../examples/plant-room.sheet"
const roof_job: [u8] = embed "../../examples/roof.job"
const roof_sheet: [u8] = embed "../../examples/roof.sheet"
const dial_job: [u8] = embed "../../examples/dial.job"
const dial_sheet: [u8] = embed "../../examples/dial.sheet"
const conductors_job: [u8] = embed "../../examples/conductors.job"
const conductors_sheet: [u8] = embed "../../examples/conductors.sheet"

with scenarios

// The job is read both from a file and from standard input.
fn expect_example(job: [u8], sheet: [u8]) {
  with_tool(() => {
    write_file("job", job)
    expect each(run_command("job"), run_command("", input: job.utf8_lossy()))
      == CommandResult { stdout: sheet.utf8_lossy() }
  })
}

test "the example that goes up to a plant room gets its sheet" {
  expect_example(plant_room_job, plant_room_sheet)
}

test "the example with a braked pull gets its sheet" { expect_example(roof_job, roof_sheet) }

test "the example whose brake goes in steps of 50 gets its sheet" {
  expect_example(dial_job, dial_sheet)
}

test "the example with several conductors gets its sheet" {
  expect_example(conductors_job, conductors_sheet)
}

// Collects a job file's settings, which may be on any of its lines, and checks them against each
// other once they've all been read.
import ./conductors { Conductors }
import ./job {
  BrakeStep, Cable, Friction, Measure, MeasureOrZero, SuppliedFriction, Units, finest_step,
}
import ./wires { Diameter, Wires }
import ./words { Conductor, Ground, Line, Mistake, missing }

// A setting, with the number and the first word of its line.
data Given<T> { line: Int, keyword: Text, value: T }

pub type Settings {
  units: Given<Units>? = none,
  weight: Given<Measure>? = none,
  max_tension: Given<Measure>? = none,
  max_sidewall: Given<Measure>? = none,
  back_tension: Given<MeasureOrZero>? = none,
  brake_step: Given<BrakeStep>? = none,
  frictions: Given<List<SuppliedFriction>>? = none,
  conductor: Given<Conductor>? = none,
  conduit: Given<Diameter>? = none,
  ground: Given<Ground>? = none,
  max_pull: Given<Measure>? = none,
}

pub fn Settings.new() -> Settings { Settings {} }

// Takes a line that has words, and isn't part of the route.
pub fn Settings.add(edit self, line: Line) {
  match line.words[0] {
    "units" => set_once(edit @units, line, line.units())
    "weight" => set_once(edit @weight, line, line.measure(line.value()))
    "max-tension" => set_once(edit @max_tension, line, line.measure(line.value()))
    "max-sidewall" => set_once(edit @max_sidewall, line, line.measure(line.value()))
    "back-tension" => set_once(edit @back_tension, line, line.measure_or_zero(line.value()))
    "brake-step" => set_once(edit @brake_step, line, line.brake_step(line.value()))
    "friction" => set_once(edit @frictions, line, line.frictions())
    "conductors" => set_once(edit @conductor, line, line.conductor())
    "conduit" => set_once(edit @conduit, line, line.diameter(line.value()))
    "ground" => set_once(edit @ground, line, line.ground())
    "max-pull" => set_once(edit @max_pull, line, line.measure(line.value()))
    else => fail line.mistake("a line can't start with '{line.words[0]}'")
  }
}

fn set_once<T>(edit setting: Given<T>?, line: Line, take value: T) {
  keyword = line.words[0]
  if setting is not none { fail line.mistake("'{keyword}' was already given") }
  setting = Given { line: line.number, keyword, value }
}

// All of a job but its route.
pub data Resolved { units: Units, cable: Cable, frictions: List<Friction>, conductors: Conductors? }

// The order of these steps decides which of several mistakes is refused. So the frictions are asked
// for before the back tension is checked if there are conductors, and afterward if there aren't.
pub fn Settings.resolve(self) -> Resolved {
  units = @units?.value else fail missing("units")
  bundle = @wires()
  weight = @weight?.value else fail missing("weight")
  max_tension = @max_tension?.value else fail missing("max-tension")
  max_sidewall = @max_sidewall?.value else fail missing("max-sidewall")
  back_tension = @back_tension?.value else 0.0
  brake_step = @brake_step?.value else finest_step

  if bundle is some(wires) {
    conductors = Conductors {
      wires,
      weight,
      ground_weight: @ground?.value.weight else 0.0,
      max_tension,
      max_sidewall,
      max_pull: @max_pull?.value,
      frictions: @supplied_frictions(),
    }

    cable = conductors.cable(units, back_tension, brake_step)
    @check_back_tension(cable, "the bundle's tension limit")
    return Resolved { units, cable, frictions: conductors.corrected_frictions(), conductors }
  }

  cable = Cable {
    weight: weight * units.gravity,
    max_tension,
    max_sidewall,
    back_tension,
    brake_step,
  }

  @check_back_tension(cable, "max-tension")
  frictions: List<Friction> = @supplied_frictions().map(friction => friction)
  Resolved { units, cable, frictions, conductors: none }
}

fn Settings.supplied_frictions(self) -> List<SuppliedFriction> {
  @frictions?.value else fail missing("friction")
}

fn Settings.check_back_tension(self, cable: Cable, limit_name: Str) {
  if @back_tension is some(given) and given.value >= cable.max_tension {
    fail Mistake { line: given.line, message: "back-tension has to be less than {limit_name}" }
  }
}

// Returns none if the job has no `conductors`. Fails at the first line that the others don't allow.
fn Settings.wires(self) -> Wires? {
  var mistakes = List<(Int, Text)>()
  if @conductor is some(conductor) {
    if @conduit is none { mistakes.push(conductor.lacks("conduit")) }
    if @ground is some(ground) and ground.value.diameter >= conductor.value.diameter {
      mistakes.push((ground.line, "the ground has to be thinner than the conductors"))
    }
  } else {
    if @conduit is some(given) { mistakes.push(given.lacks("conductors")) }
    if @ground is some(given) { mistakes.push(given.lacks("conductors")) }
    if @max_pull is some(given) { mistakes.push(given.lacks("conductors")) }
  }

  if mistakes.min() is some((line, message)) { fail Mistake { line, message } }
  Conductor { lay, diameter } = (try @conductor).value
  Wires { lay, diameter, ground: @ground?.value.diameter, conduit: (try @conduit).value }
}

fn Given.lacks(self, needed: Str) -> (Int, Text) { (@line, "'{@keyword}' needs a '{needed}' line") }

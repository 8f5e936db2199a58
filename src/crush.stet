// Finds the most stressed bend.
import ./vector { Row, in_all_lanes }
import ./setup { Pull }

// The hardest that the cable is pressed on a bend's wall, as a force for each unit of length.
pub data Crush { pull: Pull, stretch: Int, friction: F64, sidewall: F64 }

// A tie goes to the pull that's first in the job file, the lower friction, and the bend met first.
pub fn Crush.beats(self, other: Crush?) -> Bool {
  rival = other else return true
  @order() < rival.order()
}

fn Crush.order(self) -> (F64, Int, F64, Int) {
  (
    -@sidewall,
    @pull.start,
    @friction,
    if @pull.direction is :forward { @stretch } else { -@stretch },
  )
}

// A sidewall pressure below `notable` isn't the most.
pub type Crushes { pub readonly most: Crush? = none, notable: F64 = 0.0 }

pub fn Crushes.new() -> Crushes { Crushes {} }

// Takes note of the highest tensions in the bend that a pull meets after `passed` sections.
pub inline fn Crushes.add(
  edit self,
  pull: Pull,
  passed: Int,
  radius: F64,
  frictions: Row,
  peak: Row,
) {
  level = @notable * radius
  if not in_all_lanes(k => peak[k] < level) {
    @compare(pull, pull.section(passed) / 2, radius, frictions, peak)
  }
}

fn Crushes.compare(edit self, pull: Pull, stretch: Int, radius: F64, frictions: Row, peak: Row) {
  for k, friction in frictions {
    sidewall = peak[k] / radius
    if sidewall < @notable { continue }

    crush = Crush { pull, stretch, friction, sidewall }
    if crush.beats(@most) { (@most, @notable) = (crush, sidewall * (1.0 - 1e-12)) }
  }
}

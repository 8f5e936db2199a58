// Works a setup out in full, and approves it only if it keeps the rules. Nothing here trusts the
// search, and only this module can make a Sheet.
import ./job { Cable, Direction, Job, Money, Shape }
import ./profile { Profile, follow }
import ./setup { Kit, Pull, Setup, covers_once, equips, section_met }

// There's a profile for each of the job's frictions.
pub data Stage { pull: Pull, kit: Kit, profiles: List<Profile> }

// The stages are in the job file's order.
pub type Sheet { pub readonly direction: Direction, pub readonly stages: List<Stage> }

pub data OverLimit { section: Int }

// A bend crushes the cable with its tension divided by its radius.
spec fn is_unharmed(cable: Cable, shape: Shape, tension: F64) -> Bool {
  tension < cable.max_tension
    and if shape is :bend(bend) { tension < cable.max_sidewall * bend.radius }
}

spec fn is_safe(job: Job, pull: Pull, profile: Profile) -> Bool {
  profile.peaks.size == pull.sections() and every passed, peak in profile.peaks {
    is_unharmed(job.cable, job.route.shape(section_met(pull, passed)), peak)
  }
}

spec fn is_sound(job: Job, stage: Stage) -> Bool {
  equips(job, stage.pull, stage.kit)
    and stage.profiles.size == job.frictions.size
    and every profile in stage.profiles { is_safe(job, stage.pull, profile) }
}

pub fn approve(job: Job, setup: Setup) -> Sheet {
  tested claim if succeeds {
    covers_once(result.stages.map(stage => stage.pull), job.route.size())
  }

  tested claim if succeeds {
    every stage in result.stages { is_sound(job, stage) }
  }

  pulls = setup.pulls(job)
  var stages = List<Stage>()
  for pull in pulls { stages.push(approve_pull(job, pull)) }
  Sheet { direction: setup.direction, stages }
}

fn approve_pull(job: Job, pull: Pull) -> Stage {
  require pull.start < pull.end <= job.route.size()

  tested claim if succeeds { result.pull == pull and is_sound(job, result) }
  tested claim if succeeds {
    every at, profile in result.profiles {
      identical(profile, follow(pull.shapes(job), job.cable, job.frictions[at]))
    }
  }

  kit = pull.kit(job)
  shapes = pull.shapes(job)
  profiles = job.frictions.map(friction => follow(shapes, job.cable, friction))
  for profile in profiles { check_limits(job, pull, profile) }
  Stage { pull, kit, profiles }
}

fn check_limits(job: Job, pull: Pull, profile: Profile) {
  require pull.start < pull.end <= job.route.size(), profile.peaks.size == pull.sections()

  tested claim succeeds == is_safe(job, pull, profile)

  for passed, peak in profile.peaks {
    section = pull.section(passed)
    if not peak < job.cable.max_tension { fail OverLimit { section } }
    if job.route.shape(section) is :bend(bend) {
      if not peak < job.cable.max_sidewall * bend.radius { fail OverLimit { section } }
    }
  }
}

pub fn Sheet.cost(self) -> Money {
  @stages.sum(stage => stage.kit.feed.price + stage.kit.winch.price)
}

// The hardest that the cable is pressed on a bend's wall, as a force for each unit of length.
pub data Crush { section: Int, friction: F64, sidewall: F64 }

// Returns none if the route has no bends.
pub fn Sheet.most_stressed_bend(self, job: Job) -> Crush? {
  var most: Crush? = none
  for stage in @stages {
    for at, profile in stage.profiles {
      for passed, peak in profile.peaks {
        section = stage.pull.section(passed)
        :bend(bend) = job.route.shape(section) else continue
        sidewall = peak / bend.radius
        if most is some(crush) and crush.sidewall >= sidewall { continue }
        most = Crush { section, friction: job.frictions[at], sidewall }
      }
    }
  }

  most
}

// Works a setup out in full, and approves it only if it keeps the rules. Nothing here trusts the
// search, and only this module can make a Sheet.
import parallel
import ./job { Cable, Direction, Job, Money, Shape }
import ./profile { Profile, follow }
import ./setup { Pull, Setup, covers_once, has_access, section_met }
import ./sweep { Crush, Readings, Table, most_pulls, width }

// What `most_pulls` pulls cost, and their readings at each `width` of the job's frictions.
data Batch { cost: Money, readings: List<Readings> }

// The pulls are in the job file's order.
pub type Sheet {
  pub readonly direction: Direction,
  pub readonly pulls: List<Pull>,
  batches: List<Batch>,
}

// A bend crushes the cable with its tension divided by its radius.
spec fn is_unharmed(cable: Cable, shape: Shape, tension: F64) -> Bool {
  tension < cable.max_tension
    and if shape is :bend(bend) { tension < cable.max_sidewall * bend.radius }
}

spec fn is_safe(job: Job, pull: Pull, profile: Profile) -> Bool {
  profile.peaks.size == pull.sections() and every passed, peak in profile.peaks {
    is_unharmed(job.cable, job.route.shape(section_met(pull, passed)), peak)
  }
}

spec fn is_shown(profile: Profile, table: Table, row: Int) -> Bool {
  table.feed.get(row) == profile.feed
    and table.winch.get(row) == profile.winch
    and table.highest.get(row) == profile.peaks.max()
}

pub fn approve(job: Job, setup: Setup) -> Sheet {
  tested claim if succeeds { covers_once(result.pulls, job.route.size()) }
  tested claim if succeeds {
    every pull in result.pulls { has_access(job, pull) }
  }

  tested claim if succeeds {
    every number, pull in result.pulls {
      every at, friction in job.frictions {
        is_safe(job, pull, follow(pull.shapes(job), job.cable, friction))
          and is_shown(
            follow(pull.shapes(job), job.cable, friction),
            result.readings(number, at / width),
            at % width,
          )
      }
    }
  }

  pulls = setup.pulls(job)
  batches = parallel.filled_by(
    pulls.size.ceil_div(most_pulls),
    number => approve_batch(job, pulls.chunk_up_to(number, most_pulls)),
  )
  Sheet { direction: setup.direction, pulls, batches }
}

fn approve_batch(job: Job, pulls: [Pull]) -> Batch {
  var cost: Money = 0
  for pull in pulls {
    kit = pull.kit(job)
    cost += kit.feed.price + kit.winch.price
  }

  Batch {
    cost,
    readings: job.frictions.chunks(width).map(frictions => sweep.measure(job, pulls, frictions)),
  }
}

// Returns how many groups of up to `width` the job's frictions make.
pub inline fn Sheet.groups(self) -> Size { @batches[0].readings.size }

// Takes the positions of one of the sheet's pulls and of one group of frictions.
pub inline fn Sheet.readings(self, pull: Size, group: Size) -> Table {
  @batches[pull / most_pulls].readings[group].table(pull % most_pulls)
}

// Starts to bring a pull's readings into the cache.
pub inline fn Sheet.prefetch(self, pull: Size) {
  for readings in @batches[pull / most_pulls].readings { readings.prefetch(pull % most_pulls) }
}

pub fn Sheet.cost(self) -> Money { @batches.sum(batch => batch.cost) }

// Returns none if the route has no bends.
pub fn Sheet.most_stressed_bend(self) -> Crush? {
  var most: Crush? = none
  for batch in @batches {
    for readings in batch.readings {
      if readings.crush is some(crush) and crush.beats(most) { most = crush }
    }
  }

  most
}

// Works a setup out in full, and approves it only if it keeps the rules. Nothing here trusts the
// search, and only this module can make a Sheet.
import parallel
import ./job { Cable, Direction, Job, Money, Shape }
import ./profile { Profile, follow }
import ./rounded { Rounded, figure_of }
import ./setup { Pull, Setup, covers_once, has_access }
import ./crush { Crush }
import ./vector { width }
import ./sweep { Rows, most_pulls }

// What `most_pulls` pulls cost, and their readings at each `width` of the job's frictions.
data Batch { cost: Money, readings: List<Rounded> }

// The pulls are in the job file's order.
pub type Sheet {
  pub readonly direction: Direction,
  pub readonly pulls: List<Pull>,
  batches: List<Batch>,
}

spec fn is_shown(profile: Profile, cable: Cable, readings: Rounded, rows: Rows, lane: Int) -> Bool {
  readings.figures.get(rows.feed + lane) == figure_of(profile.feed, cable)
    and readings.figures.get(rows.winch + lane) == figure_of(profile.winch, cable)
    and profile.peaks.max() is some(highest)
    and readings.figures.get(rows.highest + lane) == figure_of(highest, cable)
}

pub fn approve(job: Job, setup: Setup) -> Sheet {
  claim if succeeds { covers_once(result.pulls, job.route.size()) }
  claim if succeeds {
    every pull in result.pulls { has_access(job, pull) }
  }

  tested claim if succeeds {
    every number, pull in result.pulls {
      every at, friction in job.frictions {
        is_shown(
          follow(pull.shapes(job), job.cable, friction),
          job.cable,
          result.readings(number)[at / width],
          result.readings(number)[at / width].rows[number % most_pulls],
          at % width,
        )
      }
    }
  }

  pulls = setup.pulls(job)
  batches = parallel.filled_by(
    pulls.size.ceil_div(most_pulls),
    number => approve_batch(job, pulls.chunk_up_to(number, most_pulls)),
  )
  Sheet { direction: setup.direction, pulls, batches }
}

fn approve_batch(job: Job, pulls: [Pull]) -> Batch {
  proved require every pull in pulls { pull.start < pull.end }
  claim if succeeds {
    every pull in pulls { has_access(job, pull) }
  }

  var cost: Money = 0
  for pull in pulls {
    kit = pull.kit(job)
    cost += kit.feed.price + kit.winch.price
  }

  Batch {
    cost,
    readings: job.frictions.chunks(width)
      .map(frictions => Rounded.of(sweep.measure(job, pulls, frictions), job.cable)),
  }
}

// Returns the readings of the batch that has this pull, which is at `pull % most_pulls` in it.
pub inline fn Sheet.readings(self, pull: Size) -> [Rounded] { @batches[pull / most_pulls].readings }

pub fn Sheet.cost(self) -> Money { @batches.sum(batch => batch.cost) }

// Returns none if the route has no bends.
pub fn Sheet.most_stressed_bend(self) -> Crush? {
  var most: Crush? = none
  for batch in @batches {
    for readings in batch.readings {
      if readings.crush is some(crush) and crush.beats(most) { most = crush }
    }
  }

  most
}

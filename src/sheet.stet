// Works a setup out in full, and approves it only if it keeps the rules. Nothing here trusts the
// search, and only this module can make a Sheet.
import parallel
import ./conductors { Conductors }
import ./crush { Crush }
import ./dial
import ./job { BrakeSetting, Cable, Direction, Friction, Job, Money }
import ./physics { Trial, enough_for, on_dial }
import ./profile { Profile, follow }
import ./progress { OverLimit }
import ./readings { PullReadings, Reading }
import ./rounded { Rounded, figure_of }
import ./setup {
  Haul, NotAllowed, Pull, Setup, brake_of, braking_needed, covers_once, has_access, holding,
  is_safe, total_cents, trial_of,
}
import ./sweep { Readings, Rows, most_pulls }
import ./vector { width }
import ./wedging { correction_of, fits, spares }

// What `most_pulls` pulls cost, their brakes, and their readings at each `width` of the job's
// frictions.
data Batch { cost: Money, brakes: List<BrakeSetting>, groups: List<Rounded> }

// The pulls are in the job file's order.
pub type Sheet {
  pub readonly direction: Direction,
  pub readonly pulls: List<Pull>,
  pub readonly cost: Money,
  batches: List<Batch>,
}

// All that a crew relies on.
pub spec fn Sheet.is_sound(self, job: Job) -> Bool {
  covers_once(@pulls, job.route.size())
    and (every pull in @pulls {
      pull.direction == @direction and has_access(job, pull) and is_safe(job, pull)
    })
    and @cost.units == total_cents(job, @pulls)
    and every number, pull in @pulls {
      @batches.get(number / most_pulls) is some(batch)
        and batch.has_pull(job, pull, number % most_pulls)
    }
}

// The brake at this position is the pull's. Before they were rounded, its readings at every
// friction were the model's.
spec fn Batch.has_pull(self, job: Job, pull: Pull, number: Int) -> Bool {
  @brakes.get(number) == brake_of(job, pull) and every at, friction in job.frictions {
    @groups.get(at / width) is some(group)
      and group.rows.get(number) is some(rows)
      and rows.show(group.tensions, at % width, trial_of(job, pull, friction))
  }
}

// The model's tensions are also the ones that `follow` gives for the pull's shapes.
pub proof fn follow_gives_the_trial(job: Job, pull: Pull, friction: Friction) {
  spec trial = trial_of(job, pull, friction)

  require pull.start <= pull.end <= job.route.size()

  claim if pull.shapes(job) returns shapes
      and follow(shapes, job.cable, friction, trial.brake) returns profile {
    identical(profile.feed, trial.feed())
      and identical(profile.winch, trial.winch())
      and profile.peaks.size == pull.sections()
      and every at, peak in profile.peaks { identical(peak, trial.peak(at)) }
  }
}

// Whatever the formulas are, a crew is never told to expect a tension that would harm the cable.
pub proof fn readings_are_under_the_limit(rows: Rows, tensions: [F64], lane: Int, trial: Trial) {
  require rows.show(tensions, lane, trial)

  claim tensions[rows.feed + lane] <= tensions[rows.highest + lane]
  claim tensions[rows.winch + lane] <= tensions[rows.highest + lane]
  claim trial.cable.back_tension <= tensions[rows.highest + lane] < trial.cable.max_tension

  last = trial.sections.size - 1
  prove last >= 0 and trial.peak(0) <= tensions[rows.highest + lane]
}

// Every row of a pull's table has the same tension at the feed. It keeps the cable from running
// away at every friction, to within a billionth. Unless it's the back tension, it's a figure that
// the dial has, and neither the one before it nor the back tension would do.
pub proof fn feed_is_the_least_that_holds(job: Job, pull: Pull, friction: Friction) {
  spec feed = trial_of(job, pull, friction).feed()

  require pull.start < pull.end, is_safe(job, pull), job.frictions.has(friction)

  claim feed >= job.cable.back_tension
  claim every other in job.frictions {
    trial_of(job, pull, other).feed() == feed and enough_for(holding(job, pull, other)) <= feed
  }

  claim feed == job.cable.back_tension or any other in job.frictions {
    (held, step) = (enough_for(holding(job, pull, other)), job.cable.brake_step)
    held > job.cable.back_tension and any count: Int {
      feed == on_dial(count, step) and on_dial(count - 1, step) < held
    }
  }

  prove every other in job.frictions {
    trial_of(job, pull, other).held(0) == holding(job, pull, other)
  }

  spec most = braking_needed(job, pull, job.frictions.size)
  prove 0.0 <= enough_for(most) <= 4e9
  prove every other in job.frictions {
    enough_for(holding(job, pull, other)) <= trial_of(job, pull, other).entering()
  } by {
    physics.enough_rises(holding(job, pull, other), most)
  }
}

// The sheet shows tenths. So a brake is a whole number of them, and the tension that's carried
// through the pull is the very one that's shown at its feed.
pub proof fn brake_is_as_printed(job: Job, pull: Pull, friction: Friction) {
  spec trial = trial_of(job, pull, friction)

  require pull.start < pull.end, is_safe(job, pull), job.frictions.has(friction)

  claim trial.pulled(0) == trial.feed()
  claim trial.feed() == job.cable.back_tension
    or any tenths: Int { trial.feed() == F64(tenths) / 10.0 }

  feed_is_the_least_that_holds(job, pull, friction)
}

// A cable that the back tension holds is never braked, even if the arithmetic has it need up to a
// billionth more.
pub proof fn held_cable_is_not_braked(job: Job, pull: Pull, friction: Friction) {
  spec (trial, back) = (trial_of(job, pull, friction), job.cable.back_tension)

  require job.frictions.has(friction)
  require every other in job.frictions { is_all_but_under(holding(job, pull, other), back) }

  claim trial.brake == 0.0 and trial.feed() == back

  prove every other in job.frictions { enough_for(holding(job, pull, other)) <= back } by {
    billionth_is_allowed(holding(job, pull, other), back)
  }
}

// The billionth isn't proved for a back tension that's itself next to nothing.
spec fn is_all_but_under(held: F64, back: F64) -> Bool {
  held <= back or (back >= 1e-9 and held <= back * 1.000_000_000_999)
}

proof fn billionth_is_allowed(held: F64, back: F64) {
  require 0.0 <= back <= 1e9

  claim if is_all_but_under(held, back) { enough_for(held) <= back }
}

// For a job with `conductors`, this is what a safe pull means in the numbers that were entered.
pub proof fn conductors_are_spared(job: Job, entered: Conductors, pull: Pull, supplied: F64) {
  spec trial = trial_of(job, pull, supplied * correction_of(entered.wires))

  require job.conductors == entered, entered.frictions.any(friction => friction == supplied)
  require job.is_as_entered(), fits(job), is_safe(job, pull)

  claim every at, section in trial.sections { spares(entered, section, trial.peak(at)) }
}

spec fn is_shown(profile: Profile, cable: Cable, reading: Reading) -> Bool {
  reading.feed == figure_of(profile.feed, cable)
    and reading.winch == figure_of(profile.winch, cable)
    and profile.peaks.max() is some(highest)
    and reading.highest == figure_of(highest, cable)
}

pub fn approve(job: Job, setup: Setup) -> Sheet {
  claim if succeeds { result.is_sound(job) }
  claim if succeeds {
    result.direction == setup.direction and setup.has_pulls(job, result.pulls)
  }

  // A setup is refused only for a pull of its own that breaks a rule.
  claim if fails OverLimit { pull } { setup.pulls(job).has(pull) and not is_safe(job, pull) }
  claim if fails NotAllowed { .. } {
    any pull in setup.pulls(job) { not has_access(job, pull) }
  }

  // This is for rounding the readings, and for looking them up.
  tested claim if succeeds {
    every number, pull in result.pulls {
      (readings, brake) = (result.readings(number), brake_of(job, pull))
      readings.haul == Haul { pull, brake } and every at, friction in job.frictions {
        is_shown(follow(pull.shapes(job), job.cable, friction, brake), job.cable, readings.at(at))
      }
    }
  }

  pulls = setup.pulls(job)
  batches = parallel.filled_by(
    pulls.size.ceil_div(most_pulls),
    number => approve_batch(job, pulls.chunk_up_to(number, most_pulls)),
  )

  prove every number, batch in batches { batch.is_of(job, pulls.chunk_up_to(number, most_pulls)) }
  prove every number, pull in pulls {
    has_access(job, pull)
      and is_safe(job, pull)
      and batches[number / most_pulls].has_pull(job, pull, number % most_pulls)
  }

  var cost: Money = 0
  for number, batch in batches {
    invariant cost.units == total_cents(job, pulls[..min(number * most_pulls, pulls.size)])

    cost += batch.cost
  }

  Sheet { direction: setup.direction, pulls, cost, batches }
}

spec fn Batch.is_of(self, job: Job, pulls: [Pull]) -> Bool {
  @cost.units == total_cents(job, pulls) and every number, pull in pulls {
    has_access(job, pull) and is_safe(job, pull) and @has_pull(job, pull, number)
  }
}

fn approve_batch(job: Job, pulls: [Pull]) -> Batch {
  proved require every pull in pulls { pull.start < pull.end }
  claim if succeeds { result.is_of(job, pulls) }
  claim if fails OverLimit { pull } { pulls.has(pull) and not is_safe(job, pull) }
  claim if fails NotAllowed { .. } {
    any pull in pulls { not has_access(job, pull) }
  }

  var cost: Money = 0
  for done, pull in pulls {
    invariant cost.units == total_cents(job, pulls[..done])
    invariant every at in 0..done { has_access(job, pulls[at]) }

    kit = pull.kit(job)
    cost += kit.feed.price + kit.winch.price
  }

  // The first sweep finds what holding the cable takes at each friction, and so sets the brakes.
  var groups = measure(job, pulls.map(pull => Haul { pull }))
  hauls = List.filled_by(pulls.size, number => set_brake(job, pulls[number], groups, number))
  if hauls.any(haul => haul.is_braked()) { groups = measure(job, hauls) }

  var rounded = List<Rounded>()
  for group in take groups { rounded.push(Rounded.of(group, job.cable)) }
  Batch { cost, brakes: hauls.map(haul => haul.brake), groups: rounded }
}

// Whether the haul at this position is safe at every friction, and these have its readings.
spec fn has_measured(job: Job, haul: Haul, groups: [Readings], number: Int) -> Bool {
  every at, friction in job.frictions {
    groups.get(at / width) is some(group)
      and group.rows.get(number) is some(rows)
      and rows.show(group.tensions, at % width, haul.trial(job, friction))
  }
}

// Returns the readings at each `width` of the job's frictions.
fn measure(job: Job, hauls: [Haul]) -> List<Readings> {
  proved require every haul in hauls { haul.pull.start < haul.pull.end }
  claim if succeeds {
    every number, haul in hauls { has_measured(job, haul, result, number) }
  }

  claim if fails refusal {
    any haul in hauls {
      haul.pull == refusal.pull
        and any friction in job.frictions { not haul.trial(job, friction).is_safe() }
    }
  }

  var groups = List<Readings>()
  for group in 0..job.frictions.size.ceil_div(width) {
    groups.push(sweep.measure(job, hauls, job.frictions.chunk_up_to(group, width)))
  }

  groups
}

// Takes the readings of the pull at this position, which were made with the brake off.
fn set_brake(job: Job, pull: Pull, groups: [Readings], number: Size) -> Haul {
  proved require has_measured(job, Haul { pull }, groups, number)
  claim result.pull == pull and identical(result.brake, brake_of(job, pull))
  claim identical(result.brake, 0.0) or result.brake > job.cable.back_tension

  var need = 0.0
  for at in 0..job.frictions.size {
    invariant identical(need, braking_needed(job, pull, at))

    group = groups[at / width]
    feed = group.tensions[group.rows[number].feed + at % width]
    if feed > need and feed > job.cable.back_tension { need = feed }
  }

  Haul { pull, brake: dial.setting(job.cable, need) }
}

// Returns the brake and the readings of the pull at this position in `pulls`.
pub inline fn Sheet.readings(self, number: Size) -> PullReadings {
  (batch, position) = (@batches[number / most_pulls], number % most_pulls)
  PullReadings(Haul { pull: @pulls[number], brake: batch.brakes[position] }, batch.groups, position)
}

// Returns none if the route has no bends.
pub fn Sheet.most_stressed_bend(self) -> Crush? {
  var most: Crush? = none
  for batch in @batches {
    for group in batch.groups {
      if group.crush is some(crush) and crush.beats(most) { most = crush }
    }
  }

  most
}

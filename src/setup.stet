// A way to do the job: one direction and a set of boxes. These give its pulls and its equipment.
import ./job { BrakeSetting, Direction, Equipment, Job, Price, Shape }
import ./physics { Section, Trial, enough_for, section_of, setting_for }

// `boxes` holds joints between the route's ends, in rising order.
pub data Setup { direction: Direction, boxes: List<Int> }

// A pull through the stretches `start..end`, which are numbered in the job file's order.
pub data Pull { start: Size, end: Size, direction: Direction }

// The whole route as one pull, which gives the order in which a cable meets its sections.
pub inline fn Pull.whole(job: Job, direction: Direction) -> Pull {
  Pull { start: 0, end: job.route.size(), direction }
}

pub fn Pull.feed_joint(self) -> Size {
  if @direction is :forward { @start } else { @end }
}

pub fn Pull.winch_joint(self) -> Size {
  if @direction is :forward { @end } else { @start }
}

pub fn Pull.sections(self) -> Int { 2 * (@end - @start) }

// Returns the section that the cable meets after it has passed `passed` others.
pub fn Pull.section(self, passed: Int) -> Int {
  if @direction is :forward { 2 * @start + passed } else { 2 * @end - 1 - passed }
}

// The claims use this, so that a slip in `Pull.shape` can't hide from them.
spec fn section_met(job: Job, pull: Pull, passed: Int) -> Section {
  if pull.direction is :forward { return job.route.section(2 * pull.start + passed) }
  section = job.route.section(2 * pull.end - (passed + 1))
  Section { ..section, entry: -section.exit, exit: -section.entry }
}

// A pull's sections, as the cable meets them.
pub spec fn course(job: Job, pull: Pull) -> [Section] {
  opaque

  claim result.size == max(2 * (pull.end - pull.start), 0)

  range_list(0, max(2 * (pull.end - pull.start), 0)).map(passed => section_met(job, pull, passed))
}

pub spec fn trial_with(job: Job, pull: Pull, friction: F64, brake: F64) -> Trial {
  Trial { sections: course(job, pull), cable: job.cable, friction, brake }
}

// The least tension at the feed with which the cable doesn't run away at this friction.
pub spec fn holding(job: Job, pull: Pull, friction: F64) -> F64 {
  trial_with(job, pull, friction, 0.0).held(0)
}

// The most that it takes to hold the cable at the first `count` frictions, before that's rounded up
// to a step, or 0 if the back tension is enough.
pub spec fn braking_needed(job: Job, pull: Pull, count: Int) -> F64 {
  claim identical(result, 0.0) or enough_for(result) > job.cable.back_tension
  claim if count <= job.frictions.size {
    every at in 0..count {
      held = holding(job, pull, job.frictions[at])
      not (held > result and enough_for(held) > job.cable.back_tension)
    }
  }

  claim result == 0.0 or any friction in job.frictions { holding(job, pull, friction) == result }

  if not 0 < count <= job.frictions.size { return 0.0 }
  so_far = braking_needed(job, pull, count - 1)
  held = holding(job, pull, job.frictions[count - 1])
  if held > so_far and enough_for(held) > job.cable.back_tension { held } else { so_far }
}

// What the brake is set to, or 0 if it's off.
pub spec fn brake_of(job: Job, pull: Pull) -> F64 {
  setting_for(job.cable, braking_needed(job, pull, job.frictions.size))
}

// The pull as the crew is told to do it.
pub spec fn trial_of(job: Job, pull: Pull, friction: F64) -> Trial {
  trial_with(job, pull, friction, brake_of(job, pull))
}

// A pull, and the tension that its brake is set to. That's 0 if the brake is off.
pub data Haul { pull: Pull, brake: BrakeSetting = 0.0 }

pub inline fn Haul.is_braked(self) -> Bool { @brake > 0.0 }

pub spec fn Haul.trial(self, job: Job, friction: F64) -> Trial {
  trial_with(job, @pull, friction, @brake)
}

// Returns the shape that the cable meets after it has passed `passed` sections.
pub inline fn Pull.shape(self, job: Job, passed: Int) -> Shape {
  claim if 0 <= passed < course(job, self).size {
    identical(section_of(result), course(job, self)[passed])
  }

  job.route.shape(@section(passed)).facing(@direction)
}

// Returns the shapes as the cable meets them.
pub fn Pull.shapes(self, job: Job) -> List<Shape> {
  require @start <= @end <= job.route.size()

  claim identical(result.map(shape => section_of(shape)), course(job, self))

  List.filled_by(@sections(), passed => @shape(job, passed))
}

pub spec fn covers_once(pulls: [Pull], stretches: Int) -> Bool {
  every stretch in 0..stretches { pulls.count(pull => pull.start <= stretch < pull.end) == 1 }
    and every pull in pulls { pull.start < pull.end <= stretches }
}

// The pulls in the job file's order: from the first end to each box in turn, and on to the other.
pub spec fn Setup.pull(self, job: Job, number: Int) -> Pull {
  Pull {
    start: Size.of(@boxes.get(number - 1) else 0) else 0,
    end: Size.of(@boxes.get(number) else job.route.size()) else 0,
    direction: @direction,
  }
}

pub spec fn Setup.has_pulls(self, job: Job, pulls: [Pull]) -> Bool {
  pulls.size == @boxes.size + 1 and every number, pull in pulls { pull == @pull(job, number) }
}

// Returns the pulls in the job file's order, whichever way they go.
pub fn Setup.pulls(self, job: Job) -> List<Pull> {
  claim covers_once(result, job.route.size())
  claim every pull in result { pull.direction == @direction }
  claim @has_pulls(job, result)

  var pulls = List<Pull>(), start: Size = 0
  pulls.reserve_exact(@boxes.size + 1)
  for joint in @boxes {
    if not start < joint < job.route.size() { panic("a setup's boxes are out of order") }
    pulls.push(Pull { start, end: joint, direction: @direction })
    start = joint
  }

  pulls.push(Pull { start, end: job.route.size(), direction: @direction })
  pulls
}

pub data Item { equipment: Equipment, joint: Size, price: Price }
pub data NotAllowed { equipment: Equipment, joint: Size }

pub spec fn is_allowed(job: Job, item: Item) -> Bool {
  job.route.cents(item.equipment, item.joint) == item.price.units
}

// What one pull needs. It's fed from the reel at an end of the route, and elsewhere from a box.
pub data Kit { feed: Item, winch: Item }

pub spec fn equips(job: Job, pull: Pull, kit: Kit) -> Bool {
  is_allowed(job, kit.feed)
    and is_allowed(job, kit.winch)
    and kit.winch.equipment == :winch
    and kit.feed.equipment
      == (if kit.feed.joint == 0 or kit.feed.joint == job.route.size() { :reel } else { :box })
    and match pull.direction {
      :forward => kit.feed.joint == pull.start and kit.winch.joint == pull.end
      :backward => kit.feed.joint == pull.end and kit.winch.joint == pull.start
    }
}

// What a pull's equipment costs in cents, or none if some of it isn't allowed where it would stand.
pub spec fn kit_cents(job: Job, pull: Pull) -> Int? {
  (feed, winch) = if pull.direction is :forward {
    (pull.start, pull.end)
  } else {
    (pull.end, pull.start)
  }

  feeder: Equipment = if feed == 0 or feed == job.route.size() { :reel } else { :box }
  (try job.route.cents(feeder, feed)) + (try job.route.cents(:winch, winch))
}

pub spec fn has_access(job: Job, pull: Pull) -> Bool { kit_cents(job, pull) is not none }

pub spec fn total_cents(job: Job, pulls: [Pull]) -> Int {
  pulls.sum(pull => kit_cents(job, pull) else 0)
}

// The pull is safe with its brake set, and also with only the braking that each friction needs.
pub spec fn is_safe(job: Job, pull: Pull) -> Bool {
  every friction in job.frictions {
    trial_of(job, pull, friction).is_safe() and trial_with(job, pull, friction, 0.0).is_safe()
  }
}

pub fn Pull.kit(self, job: Job) -> Kit {
  claim succeeds == has_access(job, self)
  claim if succeeds { equips(job, self, result) }
  claim if succeeds {
    kit_cents(job, self) == result.feed.price.units + result.winch.price.units
  }

  joint = @feed_joint()
  is_end = joint == 0 or joint == job.route.size()
  feed = item(job, if is_end { :reel } else { :box }, joint)
  Kit { feed, winch: item(job, :winch, @winch_joint()) }
}

fn item(job: Job, equipment: Equipment, joint: Size) -> Item {
  price = job.route.price(equipment, joint) else fail NotAllowed { equipment, joint }
  Item { equipment, joint, price }
}

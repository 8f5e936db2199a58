// Chooses the direction. The search proposes a setup, and the sheet has the last word.
part proofs/plan

import parallel
import ./floor { Board, cents_of, is_an_option }
import ./job { Direction, Job }
import ./lanes { Rank }
import ./progress { OverLimit }
import ./route { long_route }
import ./search { Outcome, are_scouts_right, is_trusted }
import ./setup { Pull, Setup, is_safe }
import ./sheet { Sheet }
import ./wedging { fits }

// `sheet` is none if no setup passes.
pub data Plan { sheet: Sheet?, forward: Outcome, backward: Outcome }

pub spec fn Plan.is_sound(self, job: Job) -> Bool {
  if @sheet is some(approved) { approved.is_sound(job) and fits(job) }
}

// Whether the sheet is for this outcome's setup, at its cost.
spec fn is_for(approved: Sheet, job: Job, outcome: Outcome) -> Bool {
  outcome is :passes(setup, rank)
    and approved.direction == setup.direction
    and setup.has_pulls(job, approved.pulls)
    and approved.cost == rank.cost
}

spec fn is_no_dearer(chosen: Sheet?, outcome: Outcome) -> Bool {
  if outcome is :passes(_, rank) { chosen is some(approved) and approved.cost <= rank.cost }
}

// A setup passes if the wires fit, it has access, and its pulls are safe and clear the limits by
// the margin.
pub spec fn passes(job: Job, setup: Setup) -> Bool {
  fits(job)
    and is_an_option(job, setup, [])
    and every number in 0..setup.boxes.size + 1 { is_safe(job, setup.pull(job, number)) }
}

// If any setup passes, there's a sheet, and it costs no more.
spec fn is_cheapest(job: Job, chosen: Sheet?) -> Bool {
  every rival: Setup {
    if passes(job, rival) {
      chosen is some(approved) and approved.cost.units <= cents_of(job, rival)
    }
  }
}

pub fn make(job: Job) -> Plan {
  claim result.is_sound(job)
  claim if result.sheet is some(approved) {
    is_for(approved, job, result.forward) or is_for(approved, job, result.backward)
  }

  claim is_no_dearer(result.sheet, result.forward) and is_no_dearer(result.sheet, result.backward)
  claim if are_scouts_right(job, :forward) and are_scouts_right(job, :backward) {
    is_cheapest(job, result.sheet)
  }

  claim if result.sheet is none and job.route.size() < long_route {
    every rival: Setup { not passes(job, rival) }
  }

  if misfit(job) is some((forward, backward)) { return Plan { sheet: none, forward, backward } }

  // The search and the sheet round differently. If the sheet refuses a pull, which takes sizes far
  // beyond any real job's, the search tries again without it.
  var refused = List<Pull>()
  loop {
    // So leaving these out loses no setup that passes.
    invariant every pull in refused { not is_safe(job, pull) }

    (forward, backward) = search_both_ways(job, refused)
    (setup, rank) = better(forward, backward) else {
      proof plan_is_cheapest(job, refused, Plan { sheet: none, forward, backward })
      return Plan { sheet: none, forward, backward }
    }

    approved = sheet.approve(job, setup) catch e {
      OverLimit(refusal) = e else panic("the search put equipment where it isn't allowed")
      if refused.has(refusal.pull) { panic("the search chose a pull that had been refused") }
      refused.push(refusal.pull)
      continue
    }

    if approved.cost != rank.cost { panic("the search and the sheet disagree about the cost") }
    proof plan_is_cheapest(job, refused, Plan { sheet: approved, forward, backward })
    return Plan { sheet: approved, forward, backward }
  }
}

// Returns why the job's wires can't be pulled in each direction, or none if they fit.
fn misfit(job: Job) -> (Outcome, Outcome)? {
  claim (result is none) == fits(job)
  claim result is not some((:passes(_, _), _) | (_, :passes(_, _)))

  wires = (try job.conductors).wires
  if wires.is_too_full() { return (:too_full(wires), :too_full(wires)) }
  if not wires.can_jam() { return none }

  // They only jam in a bend.
  first = try job.route.angles.find_where(angle => angle != 0)
  last = try job.route.angles.find_last_where(angle => angle != 0)
  (:can_jam(wires, 2 * first), :can_jam(wires, 2 * last))
}

fn search_both_ways(job: Job, refused: [Pull]) -> (Outcome, Outcome) {
  claim are_least(job, refused, result.0, result.1)

  if job.route.size() < long_route {
    return (search.cheapest(job, :forward, refused), search.cheapest(job, :backward, refused))
  }

  parallel.both_complete(
    () => search.cheapest(job, :forward, refused),
    () => search.cheapest(job, :backward, refused),
  )
}

fn better(forward: Outcome, backward: Outcome) -> (read Setup, Rank)? {
  match (forward, backward) {
    (:passes(ahead, rank), :passes(back, rival)) => if is_plainly_better(rival, rank) {
      (back, rival)
    } else {
      (ahead, rank)
    }
    (:passes(only, rank), _) | (_, :passes(only, rank)) => (only, rank)
    else => none
  }
}

// The two directions add up the same forces in different orders, so equal strains can differ in
// their last bits.
fn is_plainly_better(rank: Rank, other: Rank) -> Bool {
  Rank { ..rank, strain: rank.strain + 1e-9 }.beats(other)
}

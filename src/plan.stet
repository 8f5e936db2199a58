// Chooses the direction. The search proposes a setup, and the sheet has the last word.
import parallel
import ./job { Direction, Job }
import ./lanes { Rank }
import ./progress { OverLimit }
import ./route { long_route }
import ./search { Outcome }
import ./setup { Pull, Setup }
import ./sheet { Sheet }

// `sheet` is none if no setup passes.
pub data Plan { sheet: Sheet?, forward: Outcome, backward: Outcome }

pub spec fn Plan.is_sound(self, job: Job) -> Bool {
  if @sheet is some(approved) { approved.is_sound(job) }
}

// Whether the sheet is for this outcome's setup, at its cost.
spec fn is_for(approved: Sheet, job: Job, outcome: Outcome) -> Bool {
  outcome is :passes(setup, rank)
    and approved.direction == setup.direction
    and setup.has_pulls(job, approved.pulls)
    and approved.cost == rank.cost
}

spec fn is_no_dearer(chosen: Sheet?, outcome: Outcome) -> Bool {
  if outcome is :passes(_, rank) { chosen is some(approved) and approved.cost <= rank.cost }
}

pub fn make(job: Job) -> Plan {
  claim result.is_sound(job)
  claim if result.sheet is some(approved) {
    is_for(approved, job, result.forward) or is_for(approved, job, result.backward)
  }

  claim is_no_dearer(result.sheet, result.forward) and is_no_dearer(result.sheet, result.backward)

  // The search and the sheet round differently. If the sheet refuses a pull, which takes sizes far
  // beyond any real job's, the search tries again without it.
  var refused = List<Pull>()
  loop {
    (forward, backward) = search_both_ways(job, refused)
    (setup, rank) = better(forward, backward) else return Plan { sheet: none, forward, backward }
    approved = sheet.approve(job, setup) catch e {
      OverLimit(refusal) = e else panic("the search put equipment where it isn't allowed")
      if refused.has(refusal.pull) { panic("the search chose a pull that had been refused") }
      refused.push(refusal.pull)
      continue
    }

    if approved.cost != rank.cost { panic("the search and the sheet disagree about the cost") }
    return Plan { sheet: approved, forward, backward }
  }
}

fn search_both_ways(job: Job, refused: [Pull]) -> (Outcome, Outcome) {
  if job.route.size() < long_route {
    return (search.cheapest(job, :forward, refused), search.cheapest(job, :backward, refused))
  }

  parallel.both_complete(
    () => search.cheapest(job, :forward, refused),
    () => search.cheapest(job, :backward, refused),
  )
}

fn better(forward: Outcome, backward: Outcome) -> (read Setup, Rank)? {
  match (forward, backward) {
    (:passes(ahead, rank), :passes(back, rival)) => if rival.beats(rank) {
      (back, rival)
    } else {
      (ahead, rank)
    }
    (:passes(only, rank), _) | (_, :passes(only, rank)) => (only, rank)
    else => none
  }
}

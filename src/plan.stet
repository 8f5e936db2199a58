// Chooses the direction. The search proposes a setup, and the sheet has the last word.
import parallel
import ./job { Direction, Job }
import ./route { long_route }
import ./search { Outcome }
import ./setup { Setup }
import ./sheet { Sheet }

// `sheet` is none if no setup passes.
pub data Plan { sheet: Sheet?, forward: Outcome, backward: Outcome }

pub fn make(job: Job) -> Plan {
  (forward, backward) = if job.route.size() < long_route {
    (search.cheapest(job, :forward), search.cheapest(job, :backward))
  } else {
    parallel.both_complete(
      () => search.cheapest(job, :forward),
      () => search.cheapest(job, :backward),
    )
  }

  setup = better(forward, backward) else return Plan { sheet: none, forward, backward }
  approved = sheet.approve(job, setup) catch _ {
    panic("the search chose a setup that breaks a rule")
  }

  Plan { sheet: approved, forward, backward }
}

fn better(forward: Outcome, backward: Outcome) -> read Setup? {
  match (forward, backward) {
    (:passes(ahead, rank), :passes(back, rival)) => if rival.beats(rank) { back } else { ahead }
    (:passes(only, _), _) | (_, :passes(only, _)) => only
    else => none
  }
}

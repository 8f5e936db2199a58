// Chooses the direction. The search proposes a setup, and the sheet has the last word.
import parallel
import ./job { Direction, Job }
import ./search { Outcome }
import ./setup { Setup }
import ./sheet { Sheet }

// `sheet` is none if no setup passes.
pub data Plan { sheet: Sheet?, forward: Outcome, backward: Outcome }

pub fn make(job: Job) -> Plan {
  outcomes = parallel.map(Direction.all, direction => search.cheapest(job, direction))
  [forward, backward] = outcomes else panic("there are two directions")
  setup = better(forward, backward) else return Plan { sheet: none, forward, backward }
  approved = sheet.approve(job, setup) catch _ {
    panic("the search chose a setup that breaks a rule")
  }

  Plan { sheet: approved, forward, backward }
}

fn better(forward: Outcome, backward: Outcome) -> Setup? {
  match (forward, backward) {
    (:passes(ahead, rank), :passes(back, rival)) => if rival.beats(rank) { back } else { ahead }
    (:passes(only, _), _) | (_, :passes(only, _)) => only
    else => none
  }
}

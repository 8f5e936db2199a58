// Shows that the better of the two directions' outcomes is the cheapest of all.
part of plan

proof fn outcome_is_cheapest(job: Job, rival: Setup, refused: [Pull], outcome: Outcome) {
  spec board = Board { job, direction: rival.direction, refused }

  require passes(job, rival), board.is_least(outcome.cents())
  require every pull in refused { not is_safe(job, pull) }

  claim outcome is :passes(_, rank) and rank.cost.units <= cents_of(job, rival)

  unfold board.is_least(outcome.cents())
  prove is_an_option(job, rival, refused)
}

proof fn plan_is_cheapest(job: Job, refused: [Pull], plan: Plan) {
  require are_least(job, refused, plan.forward, plan.backward)
  require is_no_dearer(plan.sheet, plan.forward), is_no_dearer(plan.sheet, plan.backward)
  require every pull in refused { not is_safe(job, pull) }

  claim if plan.is_trusted(job) { is_cheapest(job, plan.sheet) }

  prove every rival: Setup {
    if plan.is_trusted(job) and passes(job, rival) {
      plan.sheet is some(approved) and approved.cost.units <= cents_of(job, rival)
    }
  } by {
    outcome_is_cheapest(
      job,
      rival,
      refused,
      if rival.direction is :forward { plan.forward } else { plan.backward },
    )
  }
}

spec fn Plan.is_trusted(self, job: Job) -> Bool {
  is_trusted(job, :forward, @forward) and is_trusted(job, :backward, @backward)
}

spec fn are_least(job: Job, refused: [Pull], forward: Outcome, backward: Outcome) -> Bool {
  (if is_trusted(job, :forward, forward) {
    Board { job, direction: :forward, refused }.is_least(forward.cents())
  })
    and if is_trusted(job, :backward, backward) {
      Board { job, direction: :backward, refused }.is_least(backward.cents())
    }
}

// Shows that the better of the two directions' outcomes is the cheapest of all.
part of plan

proof fn plan_is_cheapest(job: Job, refused: [Pull], plan: Plan) {
  require are_least(job, refused, plan.forward, plan.backward)
  require is_no_dearer(plan.sheet, plan.forward), is_no_dearer(plan.sheet, plan.backward)
  require every pull in refused { not is_safe(job, pull) }

  claim if plan.is_trusted(job) { is_cheapest(job, plan.sheet) }
}

spec fn Plan.is_trusted(self, job: Job) -> Bool {
  is_trusted(job, :forward, @forward) and is_trusted(job, :backward, @backward)
}

spec fn are_least(job: Job, refused: [Pull], forward: Outcome, backward: Outcome) -> Bool {
  (if is_trusted(job, :forward, forward) {
    Board { job, direction: :forward, refused }.is_least(forward.cents())
  })
    and if is_trusted(job, :backward, backward) {
      Board { job, direction: :backward, refused }.is_least(backward.cents())
    }
}

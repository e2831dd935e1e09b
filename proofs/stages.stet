// Carries what each part of a tick does to the runs' stages through to the whole tick.

part of recurring

proof fn after_both(
  stage: Stage,
  id: Moment,
  first: [Decision],
  second: [Decision],
  policy: Policy,
  now: Moment,
) {
  claim after_decisions(stage, id, first + second, policy, now)
    == after_decisions(after_decisions(stage, id, first, policy, now), id, second, policy, now)

  if second.size > 0 {
    after_both(stage, id, first, second[..second.size - 1], policy, now)
  }
}

proof fn fates_change_no_stage(
  stage: Stage,
  id: Moment,
  fates: [Decision],
  policy: Policy,
  now: Moment,
) {
  require every decision in fates { decision is :merged(_, _, _) | :skipped(_, _) }
  claim after_decisions(stage, id, fates, policy, now) == stage

  if fates.size > 0 {
    fates_change_no_stage(stage, id, fates[..fates.size - 1], policy, now)
  }
}

proof fn follows_on(
  before: Controller,
  between: Controller,
  after: Controller,
  first: [Decision],
  second: [Decision],
  now: Moment,
) {
  require between.follows_decisions(first, before, now),
    after.follows_decisions(second, between, now)
  require between.policy == before.policy
  claim after.follows_decisions(first + second, before, now)

  prove every id: Moment {
    after.stage(id) == after_decisions(before.stage(id), id, first + second, before.policy, now)
  } by {
    after_both(before.stage(id), id, first, second, before.policy, now)
  }
}

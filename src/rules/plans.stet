// The rules for standing plans, and for the rollouts that come of them.
part of state

fn plans_name_what_exists(before: State, after: State, edit tx: Tx) {
  holds = after.plans.all_changes(before.plans, (_, _, new_plan) => {
    plan = new_plan else return true
    after.profiles.has(plan.profile) and plan.segments.all(id => after.segments.has(id))
  })

  kept = tx.keeps_rule("a plan's profile and segments exist", holds)
  proved require kept
}

fn inherits_plan(before: State, after: State, edit tx: Tx) {
  holds = after.rollouts.all_changes(before.rollouts, (_, old_rollout, new_rollout) => {
    if old_rollout is not none { return true }
    rollout = new_rollout else return true
    corrected = rollout.corrects else return true
    before.rollouts.get(corrected) is some(original) and original.plan == rollout.plan
  })

  kept = tx.keeps_rule("a correction has the plan of what it corrects", holds)
  proved require kept
}

fn plans_only_fill_gaps(before: State, after: State, edit tx: Tx) {
  holds = after.pushes.all_changes(before.pushes, (key, old_push, _) => {
    if old_push is not none { return true }
    rollout = after.rollouts.get(key.0) else return true  // `new_pushes_are_sound` covers this.
    if rollout.plan is none or rollout.corrects is not none { return true }
    dusk.stage(rollout.night, tx.now) is :near and not before.is_scheduled(rollout.night, key.1)
  })

  kept = tx.keeps_rule("a plan schedules only a near night that has no schedule", holds)
  proved require kept
}

// The rules for removing rollouts and their pushes. An engineer may do that once the night is over.
// The service may only do it to a plan's rollout, after ten days. A large one goes in parts, pushes
// first.
part of state

// Until then, its schedules may have to be corrected.
fn lasts_the_night(before: State, after: State, edit tx: Tx) {
  rollouts_stay = after.rollouts.all_changes(before.rollouts, (id, old_rollout, _) => {
    was = old_rollout else return true
    after.rollouts.has(id) or dusk.is_over(was.night, tx.now)
  })

  pushes_stay = after.pushes.all_changes(before.pushes, (key, _, push) => {
    push is not none
      or after.rollouts.get(key.0) is not some(rollout)
      or dusk.is_over(rollout.night, tx.now)
  })

  kept = tx.keeps_rule(
    "a rollout and its pushes stay until its night is over",
    rollouts_stay and pushes_stay,
  )
  proved require kept
}

fn leaves_no_pushes(before: State, after: State, edit tx: Tx) {
  holds = after.rollouts.all_changes(before.rollouts, (id, _, rollout) => {
    rollout is not none or after.pushes.count_under(id) == 0
  })

  kept = tx.keeps_rule("a rollout that's removed leaves no push", holds)
  proved require kept
}

fn service_removes_only_expired(before: State, after: State, edit tx: Tx) {
  if tx.user_id != "" { return }  // A change that has no user is the service's own.

  rollouts_stay = after.rollouts.all_changes(before.rollouts, (id, old_rollout, _) => {
    was = old_rollout else return true
    after.rollouts.has(id) or (was.plan is not none and tx.now >= was.night.start_of_day() + 240h)
  })

  pushes_stay = after.pushes.all_changes(before.pushes, (key, _, push) => {
    push is not none
      or after.rollouts.get(key.0) is not some(rollout)
      or rollout.has_expired(tx.now)
  })

  holds = rollouts_stay and pushes_stay
  tx.guard_rule("the service deletes only a plan's rollout, after ten days", holds)
}

fn removes_in_parts(before: State, after: State, edit tx: Tx) {
  holds = before.pushes.size() - after.pushes.size() <= pushes_per_part
  tx.guard_rule("pushes are removed in parts that fit when memory is full", holds)
}

// The rules for starting and editing a rollout. deleting.stet says when it may go.
part of state

// A controller follows the highest revision, and a review takes the highest id to be that one.
fn counts_up(before: State, after: State, edit tx: Tx) {
  holds = after.last_rollout >= before.last_rollout
    and after.last_revision >= before.last_revision
    and after.rollouts.all_changes(before.rollouts, (id, old_rollout, new_rollout) => {
      if old_rollout is not none { return true }
      new_rollout is some(rollout)
        and before.last_rollout < id == after.last_rollout
        and before.last_revision < rollout.revision == after.last_revision
    })

  kept = tx.keeps_rule("a new rollout has the highest id and revision yet", holds)
  proved require kept
}

// A push that's repeated has to be the same message.
fn rollouts_are_fixed(before: State, after: State, edit tx: Tx) {
  holds = after.rollouts.all_changes(before.rollouts, (_, old_rollout, new_rollout) => {
    was = old_rollout else return true
    rollout = new_rollout else return true
    Rollout { round, needs_review, awaits_room, is_canceled, .. } = rollout
    rollout == Rollout { ..was, round, needs_review, awaits_room, is_canceled }
  })

  kept = tx.keeps_rule("a rollout's night and revision never change", holds)
  proved require kept
}

// An old rollout can't gain a push either.
fn schedules_are_fixed(before: State, after: State, edit tx: Tx) {
  holds = after.pushes.all_changes(before.pushes, (key, old_push, new_push) => {
    was = old_push else return key.0 > before.last_rollout
    push = new_push else return true
    push.night == was.night and push.schedule == was.schedule
  })

  kept = tx.keeps_rule("a rollout's schedules never change", holds)
  proved require kept
}

// There may be any number of rollouts, so a change that went through them could be too large.
fn stays_small(before: State, after: State, edit tx: Tx) {
  edits_city = not (after.classes.all_changes(before.classes, (_, _, _) => false)
    and after.segments.all_changes(before.segments, (_, _, _) => false))
  rolls_out = after.last_rollout > before.last_rollout
    and after.rollouts.get(after.last_rollout)?.corrects is none
  holds = not (edits_city or rolls_out) or after.rollouts.all_old_rows(before.rollouts, _ => false)
  kept = tx.keeps_rule("editing the city or rolling out edits no old rollout", holds)
  proved require kept
}

// The prover can't see into the queue. The pusher's claims cover a job between these two ends.
fn jobs_match_pushes(before: State, after: State, edit tx: Tx) {
  holds = after.rollouts.all_changes(before.rollouts, (id, old_rollout, new_rollout) => {
    if old_rollout is not none and new_rollout is not none { return true }
    pusher.count_jobs(tx, id) + after.held.count_under(id) == after.pushes.count_under(id)
  })

  tx.guard_rule("a rollout begins with a job for each push, and leaves none", holds)
}

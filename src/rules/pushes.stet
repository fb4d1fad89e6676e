// The rules for adding a push and changing its status. deleting.stet says when it may go.
part of state

fn new_pushes_are_sound(before: State, after: State, edit tx: Tx) {
  holds = after.pushes.all_changes(before.pushes, (key, old_push, new_push) => {
    if old_push is not none { return true }
    new_push is some(push)
      and after.rollouts.read(key.0, it => it.night) == some(push.night)
      and push.status is :pending
      and after.allows(key.1, push.schedule)
  })

  kept = tx.keeps_rule("a push begins safe and pending, in a rollout for its night", holds)
  proved require kept
}

fn confirmations_stay(before: State, after: State, edit tx: Tx) {
  holds = after.pushes.all_changes(before.pushes, (_, old_push, new_push) => {
    push = new_push else return true
    old_push?.status != some(:confirmed) or push.status is :confirmed
  })

  kept = tx.keeps_rule("a confirmation is never undone", holds)
  proved require kept
}

fn no_push_reopens(before: State, after: State, edit tx: Tx) {
  holds = after.pushes.all_changes(before.pushes, (_, old_push, new_push) => {
    was = old_push else return true
    was.status is :pending or new_push?.status != some(:pending)
  })

  kept = tx.keeps_rule("a push never becomes pending again", holds)
  proved require kept
}

fn withdraws_only_too_dark(before: State, after: State, edit tx: Tx) {
  holds = after.pushes.all_changes(before.pushes, (key, old_push, new_push) => {
    push = new_push else return true
    if push.status is not :withdrawn or old_push?.status == some(:withdrawn) { return true }
    not after.allows(key.1, push.schedule)
  })

  kept = tx.keeps_rule("only a push that's too dark is withdrawn", holds)
  proved require kept
}

fn cancels_stay(before: State, after: State, edit tx: Tx) {
  never_resumes = after.rollouts.all_changes(before.rollouts, (id, _, new_rollout) => {
    new_rollout is not some(rollout) or rollout.is_canceled or not before.is_canceled(id)
  })

  only_confirms = after.pushes.all_changes(before.pushes, (key, old_push, new_push) => {
    if old_push is none or not before.is_canceled(key.0) { return true }
    new_push is not some(push) or push.status is :confirmed
  })

  kept = tx.keeps_rule("a canceled push can only be confirmed", never_resumes and only_confirms)
  proved require kept
}

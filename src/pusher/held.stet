// A push that's too dark gives up its job and is held in a table instead, since its review may wait
// long for room.
part of pusher

fn hold(edit state: State, edit tx: Tx, target: Target) {
  claim is_accounted_for(state, (target.rollout, target.segment), add_job.calls.size)

  tx.allow_when_full()  // The row is smaller than the job that it replaces.
  key = (target.rollout, target.segment)
  state.held.put(key, Held { failing_since: target.failing_since })
  release(edit state, edit tx, key)  // The review may have come since the try.
}

// A pending push is held if it's too dark, and otherwise has one new job. Any other has neither.
spec fn is_accounted_for(state: State, key: PushKey, new_jobs: Int) -> Bool {
  is_pending = state.is_pending(key)
  state.held.has(key) == (is_pending and state.is_too_dark(key))
    and new_jobs == if is_pending and not state.is_too_dark(key) { 1 } else { 0 }
}

// Call this whenever a rollout has been looked at.
pub fn release_all(edit state: State, edit tx: Tx, rollout: RolloutId) {
  for key in state.held.all().under(rollout).keys() { release(edit state, edit tx, key) }
}

// Lets go of a held push unless it's still too dark. If it's pending, it gets its job back.
fn release(edit state: State, edit tx: Tx, key: PushKey) {
  claim state.held.differs_only_at(old state.held, key)
  claim if (old state).held.has(key) {
    is_accounted_for(state, key, add_job.calls.size)
  } else {
    add_job never called
  }

  held = state.held.get(key) else return
  if state.pushes.get(key) is some(push) and state.is_pending(key) {
    if not state.allows(key.1, push.schedule) { return }
    target = Target { rollout: key.0, segment: key.1, failing_since: held.failing_since }
    add_job(edit tx, dusk.stage(push.night, tx.now), target)
  }

  state.held.remove(key)
}

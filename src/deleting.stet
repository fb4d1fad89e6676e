// Deletes a past rollout, in parts that are small enough to be saved when memory is full.
// rules/deleting.stet says when that's allowed.
import server/saved_state { Tx }
import ./corrections
import ./dusk { Night }
import ./pusher
import ./reviews
import ./state { pushes_per_part, PushKey, RolloutId, State }

// Frees some of a past rollout's rows, or the last of them, and stops those pushes' retries.
pub inline fn remove_part(edit state: State, edit tx: Tx, id: RolloutId, night: Night) {
  proved require state.rollouts.row(id)?.night == some(night)
  claim if succeeds and corrections.misses_nothing(old state) { corrections.misses_nothing(state) }

  tx.allow_when_full()
  reviews.pass_over(edit state, night)
  if state.pushes.count_under(id) > pushes_per_part {
    remove_pushes(edit state, edit tx, id)
  } else {
    state.rollouts.remove(id)
    _ = state.pushes.remove_range(:under(id))
    pusher.remove_all_jobs(edit state, edit tx, id)
  }

  proof corrections.a_removal_misses_nothing(old state, state, id)
}

// Those that have jobs go first, since a job can't be found by its segment.
inline fn remove_pushes(edit state: State, edit tx: Tx, id: RolloutId) {
  claim only_removes(old state, state, id)
  claim if succeeds {
    last pusher.remove_some_jobs(_, _, _) returned jobless
      and every segment in jobless { not state.pushes.has((id, segment)) }
  }

  var segments = pusher.remove_some_jobs(edit tx, id, pushes_per_part)
  if segments.is_empty() {
    segments = state.pushes.all().under(id).limit(pushes_per_part).keys().map(key => key.1)
  }

  for segment in segments {
    invariant only_removes(old state, state, id)

    state.pushes.remove((id, segment))
    state.held.remove((id, segment))
  }
}

pub spec fn only_removes(before: State, after: State, id: RolloutId) -> Bool {
  every key: PushKey {
    identical(after.pushes.row(key), before.pushes.row(key))
      or (key.0 == id and after.pushes.row(key) is none)
  }
}

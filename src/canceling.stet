// Cancels a rollout, which stops its pushes that aren't confirmed, whether pending or withdrawn.
import error
import server/saved_state { Tx }
import ./corrections
import ./reviews
import ./state { PushKey, RolloutId, State }

pub fn cancel_unconfirmed(edit state: State, edit tx: Tx, id: RolloutId) {
  // That rollout has nothing pending afterward, and every other has just what it had.
  claim succeeds == (old state).rollouts.has(id)
  claim if succeeds {
    every key: PushKey {
      state.is_pending(key) == (key.0 != id and (old state).is_pending(key))
    }
  }

  // No push is edited, so no confirmation is lost.
  claim identical(state, State {
    ..old state,
    rollouts: state.rollouts,
    round: state.round,
    passed_until: state.passed_until,
    rechecks_requested: state.rechecks_requested,
  })

  // It covers the withdrawn pushes too, and with neither kind it changes nothing.
  spec has_any = (old state).has_pending(id) or (old state).count_pushes(id, :withdrawn) > 0
  claim if succeeds and has_any { state.is_canceled(id) }
  claim if (old state).is_canceled(id) or not has_any { identical(state, old state) }
  claim every other: RolloutId {
    other == id or state.is_canceled(other) == (old state).is_canceled(other)
  }

  // It leaves no crossing too dark unnoticed.
  claim if corrections.misses_nothing(old state) { corrections.misses_nothing(state) }

  tx.allow_when_full()
  rollout = error.found(state.rollouts.get(id))
  unconfirmed = state.count_pushes(id, :pending) + state.count_pushes(id, :withdrawn)
  if rollout.is_canceled or unconfirmed == 0 { return }

  reviews.request_recheck(edit state)  // Its own correction may no longer be needed.
  spec before = state
  _ = state.rollouts.update(id, row => { row.is_canceled = true })
  spec canceled = state
  corrections.ask_for_reviews_after_cancel(edit state, id, rollout.night, tx.now)
  proof corrections.a_cancel_misses_nothing(before, canceled, state, id, rollout.night)
  tx.log_after_commit("canceled rollout {id}")
}

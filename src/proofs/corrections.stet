// Why each kind of change keeps `misses_nothing` true.
part of corrections

// If no push stops standing, none comes into force.
pub proof fn none_comes_into_force(before: State, after: State, now: Moment) {
  spec applies = every id: RolloutId, night: Night, segment: Name {
    if before.stands(id, night, segment) and not dusk.is_over(night, now) {
      after.stands(id, night, segment)
    }
  }

  claim if applies {
    every key: PushKey {
      if is_in_force(after, key, now)
          and before.pushes.row(key)?.night == after.pushes.row(key)?.night {
        is_in_force(before, key, now)
      }
    }
  }
}

// `canceled` is the state once the rollout is canceled, but before any review is asked for.
pub proof fn a_cancel_misses_nothing(
  before: State,
  canceled: State,
  after: State,
  id: RolloutId,
  night: Night,
  now: Moment,
) {
  spec applies = misses_nothing(before, now)
    and identical(canceled, State { ..before, rollouts: canceled.rollouts })
    and identical(after, State { ..before, rollouts: after.rollouts, round: after.round })
    and canceled.rollouts.differs_only_at(before.rollouts, id)
    and (before.rollouts.row(id) is some(was)
      and was.night == night
      and identical(canceled.rollouts.row(id), some(Rollout { ..was, is_canceled: true })))
    and only_asks_for_reviews(canceled, after)
    and (dusk.is_over(night, now) or reviews_exposed(canceled, after, id, night))
  claim if applies { misses_nothing(after, now) }

  if not applies { return }

  prove every other: RolloutId, its_night: Night, segment: Name {
    canceled.stands(other, its_night, segment) == after.stands(other, its_night, segment)
  }

  prove every other: RolloutId, its_night: Night, segment: Name {
    if before.stands(other, its_night, segment) {
      after.stands(other, its_night, segment)
        or (its_night == night and before.pushes.has((id, segment)))
    }
  }

  // A push comes into force only on that night, and for one of that rollout's segments.
  prove every key: PushKey {
    if is_in_force(after, key, now)
        and after.is_too_dark(key)
        and not is_in_force(before, key, now) {
      not dusk.is_over(night, now)
        and canceled.pushes.has((id, key.1))
        and is_exposed(canceled, key.0, night, key.1)
    }
  }
}

spec fn keeps_rollouts(before: State, after: State, id: RolloutId) -> Bool {
  every other: RolloutId {
    if other <= before.last_rollout and before.rollouts.row(other) is some(was) {
      after.rollouts.row(other) is some(rollout)
        and rollout.night == was.night
        and rollout.is_canceled == was.is_canceled
        and (if other == id { rollout.round == after.round } else { identical(rollout, was) })
    }
  }
}

spec fn keeps_pushes(before: State, after: State, id: RolloutId) -> Bool {
  every key: PushKey {
    if before.pushes.row(key) is some(was) {
      after.pushes.row(key) is some(push)
        and push.night == was.night
        and identical(push.schedule, was.schedule)
        and (push.status == was.status
          or (key.0 == id and before.is_too_dark(key) and push.status is :withdrawn))
    }
  }
}

spec fn adds_safe_pushes(before: State, after: State) -> Bool {
  every key: PushKey {
    if after.pushes.row(key) is some(push) and not before.pushes.has(key) {
      key.0 == after.last_rollout
        and after.rollouts.row(key.0)?.night == some(push.night)
        and after.rollouts.row(key.0)?.round == some(after.round)
        and push.status is :pending
        and before.is_safe_for(key.1, push.schedule)
    }
  }
}

spec fn ends_too_dark(
  before: State,
  after: State,
  id: RolloutId,
  night: Night,
  now: Moment,
) -> Bool {
  every segment: Name {
    if before.is_too_dark((id, segment)) {
      not after.is_pending((id, segment))
        and (dusk.is_over(night, now)
          or before.is_replaced(id, night, segment)
          or (after.last_rollout > id and after.stands(after.last_rollout, night, segment)))
    }
  }
}

proof fn a_review_misses_nothing(
  before: State,
  after: State,
  id: RolloutId,
  night: Night,
  now: Moment,
) {
  spec applies = misses_nothing(before, now)
    and identical(after.classes, before.classes)
    and identical(after.segments, before.segments)
    and after.last_rollout >= before.last_rollout
    and after.round == before.round
    and before.rollouts.row(id)?.night == some(night)
    and keeps_rollouts(before, after, id)
    and keeps_pushes(before, after, id)
    and adds_safe_pushes(before, after)
    and ends_too_dark(before, after, id, night, now)
  claim if applies { misses_nothing(after, now) }
  claim if applies and follows_withdrawn(before, now) { follows_withdrawn(after, now) }

  if not applies { return }

  // Each push that stood still does, unless it was too dark, and then it's been replaced.
  prove every other: RolloutId, its_night: Night, segment: Name {
    if before.stands(other, its_night, segment) {
      after.stands(other, its_night, segment)
        or (other == id and its_night == night and before.is_too_dark((id, segment)))
    }
  }

  prove every segment: Name {
    if before.is_too_dark((id, segment)) and not dusk.is_over(night, now) {
      after.is_replaced(id, night, segment)
    }
  }

  // So no older push has come into force.
  prove every other: RolloutId, its_night: Night, segment: Name {
    if before.is_replaced(other, its_night, segment) and not dusk.is_over(its_night, now) {
      after.is_replaced(other, its_night, segment)
    }
  }

  prove every key: PushKey {
    if after.is_too_dark(key) {
      before.is_too_dark(key) and (before.is_pending(key) or not after.is_pending(key))
    }
  }
}

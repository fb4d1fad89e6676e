// Why each kind of change keeps `misses_nothing` true.
part of corrections

// If no push stops standing, none comes into force.
pub proof fn none_comes_into_force(before: State, after: State) {
  spec applies = after.passed_until >= before.passed_until
    and every id: RolloutId, night: Night, segment: Name {
      if before.stands(id, night, segment) and not reviews.has_passed(after, night) {
        after.stands(id, night, segment)
      }
    }

  claim if applies {
    every key: PushKey {
      if is_in_force(after, key) and before.pushes.row(key)?.night == after.pushes.row(key)?.night {
        is_in_force(before, key)
      }
    }
  }
}

// `canceled` is the state once the rollout is canceled, but before any review is asked for.
pub proof fn a_cancel_misses_nothing(
  before: State,
  canceled: State,
  after: State,
  id: RolloutId,
  night: Night,
) {
  spec applies = misses_nothing(before)
    and identical(canceled, State { ..before, rollouts: canceled.rollouts })
    and identical(after, State {
      ..before,
      rollouts: after.rollouts,
      round: after.round,
      passed_until: after.passed_until,
    })
    and canceled.rollouts.differs_only_at(before.rollouts, id)
    and (before.rollouts.row(id) is some(was)
      and was.night == night
      and identical(canceled.rollouts.row(id), some(Rollout { ..was, is_canceled: true })))
    and reviews.only_asks(canceled, after)
    and (reviews.has_passed(after, night) or reviews_exposed(canceled, after, id, night))
  claim if applies { misses_nothing(after) }

  if not applies or after.round > before.round { return }

  prove every other: RolloutId, its_night: Night, segment: Name {
    canceled.stands(other, its_night, segment) == after.stands(other, its_night, segment)
  }

  prove every other: RolloutId, its_night: Night, segment: Name {
    if before.stands(other, its_night, segment) {
      after.stands(other, its_night, segment)
        or (its_night == night and before.pushes.has((id, segment)))
    }
  }

  // A push comes into force only on that night, and for one of that rollout's segments.
  prove every key: PushKey {
    if is_in_force(after, key) and is_unfit(after, key) and not is_in_force(before, key) {
      not reviews.has_passed(after, night)
        and canceled.pushes.has((id, key.1))
        and is_exposed(canceled, key.0, night, key.1)
    }
  }
}

// Only pushes for a night that's been passed over can come into force.
pub proof fn a_removal_misses_nothing(before: State, after: State, id: RolloutId) {
  spec applies = misses_nothing(before)
    and identical(after, State {
      ..before,
      rollouts: after.rollouts,
      pushes: after.pushes,
      held: after.held,
      passed_until: after.passed_until,
    })
    and after.passed_until >= before.passed_until
    and (before.rollouts.row(id) is some(was) and reviews.has_passed(after, was.night))
    and deleting.only_removes(before, after, id)
    and after.rollouts.differs_only_at(before.rollouts, id)
    and (identical(after.rollouts.row(id), before.rollouts.row(id))
      or every segment: Name { not after.pushes.has((id, segment)) })
  claim if applies { misses_nothing(after) }

  if not applies { return }

  prove every other: RolloutId, night: Night, segment: Name {
    if before.stands(other, night, segment) and not reviews.has_passed(after, night) {
      other != id and after.stands(other, night, segment)
    }
  }

  none_comes_into_force(before, after)
}

spec fn keeps_rollouts(before: State, after: State, id: RolloutId) -> Bool {
  every other: RolloutId {
    if other <= before.last_rollout and before.rollouts.row(other) is some(was) {
      after.rollouts.row(other) is some(rollout)
        and rollout.night == was.night
        and rollout.is_canceled == was.is_canceled
        and (if other == id { rollout.round == after.round } else { identical(rollout, was) })
    }
  }
}

spec fn keeps_pushes(before: State, after: State, id: RolloutId) -> Bool {
  every key: PushKey {
    if before.pushes.row(key) is some(was) {
      after.pushes.row(key) is some(push)
        and push.night == was.night
        and identical(push.schedule, was.schedule)
        and (push.status == was.status
          or (key.0 == id
            and before.is_too_dark(key)
            and was.status is :pending
            and push.status is :withdrawn))
    }
  }
}

spec fn adds_safe_pushes(before: State, after: State) -> Bool {
  every key: PushKey {
    if after.pushes.row(key) is some(push) and not before.pushes.has(key) {
      key.0 == after.last_rollout
        and after.rollouts.row(key.0)?.night == some(push.night)
        and after.rollouts.row(key.0)?.round == some(after.round)
        and push.status is :pending
        and before.is_safe_for(key.1, push.schedule)
    }
  }
}

spec fn ends_unfit(before: State, after: State, id: RolloutId, night: Night) -> Bool {
  every segment: Name {
    if is_unfit(before, (id, segment)) {
      not after.is_pending((id, segment))
        and (reviews.has_passed(after, night)
          or before.is_replaced(id, night, segment)
          or (after.last_rollout > id and after.stands(after.last_rollout, night, segment)))
    }
  }
}

proof fn a_review_misses_nothing(before: State, after: State, id: RolloutId, night: Night) {
  spec applies = misses_nothing(before)
    and identical(after.classes, before.classes)
    and identical(after.segments, before.segments)
    and after.last_rollout >= before.last_rollout
    and after.round == before.round
    and after.passed_until >= before.passed_until
    and before.rollouts.row(id)?.night == some(night)
    and keeps_rollouts(before, after, id)
    and keeps_pushes(before, after, id)
    and adds_safe_pushes(before, after)
    and ends_unfit(before, after, id, night)
  claim if applies { misses_nothing(after) }

  if not applies { return }

  // Each push that stood still does, so no older push has come into force.
  prove every other: RolloutId, its_night: Night, segment: Name {
    if before.stands(other, its_night, segment) { after.stands(other, its_night, segment) }
  }

  prove every other: RolloutId, its_night: Night, segment: Name {
    if before.is_replaced(other, its_night, segment) {
      after.is_replaced(other, its_night, segment)
    }
  }

  prove every key: PushKey {
    if is_unfit(after, key) {
      is_unfit(before, key) and (before.is_pending(key) or not after.is_pending(key))
    }
  }
}

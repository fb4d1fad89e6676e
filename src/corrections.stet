// Decides what a rollout's review corrects. reviews.stet says which rollouts await one.
//
// A segment can gain a crossing, or its class a higher minimum, after its schedule was planned. A
// schedule that has become too dark is withdrawn if it's still pending, and a new rollout replaces
// it.
//
// A cancel can leave a controller with a canceled schedule, or with one that it was to replace, so
// either is corrected if it's too dark. It can also leave a withdrawn push as the latest that
// stands, and a correction then sends that schedule, too dark or not.
part proofs/corrections

import error
import server/saved_state { Tx }
import ./deleting
import ./dusk { Night }
import ./pusher
import ./reviews
import ./schedule { Schedule }
import ./starting
import ./state { Name, Push, PushKey, Rollout, RolloutId, State }

// A push is in force if its controller may follow it, now or later.
spec fn is_in_force(state: State, key: PushKey) -> Bool {
  state.pushes.row(key) is some(push)
    and not reviews.has_passed(state, push.night)
    and not state.is_replaced(key.0, push.night, key.1)
}

// A controller can't be left with a push that's unfit.
spec fn is_unfit(state: State, key: PushKey) -> Bool {
  state.is_too_dark(key)
    or (state.pushes.row(key)?.status == some(:withdrawn) and not state.is_canceled(key.0))
}

fn is_fit(state: State, key: PushKey, push: Push) -> Bool {
  state.allows(key.1, push.schedule) and (push.status is not :withdrawn or state.is_canceled(key.0))
}

// What every change keeps true (see `State.rules`): if a push is unfit, and is either pending or
// in force, its rollout is waiting for a review.
pub spec fn misses_nothing(state: State) -> Bool {
  every key: PushKey {
    if state.pushes.row(key) is some(push) {
      matters = state.is_pending(key) or is_in_force(state, key)
      key.0 <= state.last_rollout
        and state.rollouts.row(key.0) is some(rollout)
        and rollout.night == push.night
        and rollout.round <= state.round
        and (if matters and is_unfit(state, key) {
          rollout.needs_review or rollout.round < state.round
        })
    }
  }
}

pub proof fn a_new_store_misses_nothing() { claim misses_nothing(State {}) }

// This holds at any time, whatever the clock has said before.
pub proof fn unfit_is_shown(state: State, key: PushKey, night: Night, now: Moment) {
  require misses_nothing(state), state.has_push(key.0, night, key.1), is_unfit(state, key)
  require state.is_pending(key)
    or not (dusk.is_over(night, now) or state.is_replaced(key.0, night, key.1))
  claim state.rollouts.row(key.0) is some(rollout) and reviews.is_awaited(state, rollout, now)
}

// Call this in the change that cancels a rollout, since what it was to replace is in force again.
pub fn ask_for_reviews_after_cancel(edit state: State, id: RolloutId, night: Night, now: Moment) {
  claim identical(state, State {
    ..old state,
    rollouts: state.rollouts,
    round: state.round,
    passed_until: state.passed_until,
  })

  claim reviews.only_asks(old state, state)
  claim reviews.has_passed(state, night) or reviews_exposed(old state, state, id, night)

  if dusk.is_over(night, now) { return reviews.pass_over(edit state, night) }

  reviews.ask_for(edit state, unfit_under(state, id, night))
}

spec fn is_exposed(state: State, id: RolloutId, night: Night, segment: Name) -> Bool {
  state.has_push(id, night, segment)
    and is_unfit(state, (id, segment))
    and not state.is_replaced(id, night, segment)
}

spec fn reviews_exposed(before: State, after: State, id: RolloutId, night: Night) -> Bool {
  every other: RolloutId, segment: Name {
    if before.pushes.has((id, segment)) and is_exposed(before, other, night, segment) {
      after.round > before.round or after.rollouts.row(other)?.needs_review != some(false)
    }
  }
}

// Returns the rollouts with a push for one of this one's segments that's unfit and not replaced.
fn unfit_under(state: State, id: RolloutId, night: Night) -> Set<RolloutId> {
  claim every other: RolloutId, segment: Name {
    if state.pushes.has((id, segment)) and is_exposed(state, other, night, segment) {
      result.has(other)
    }
  }

  var found = Set<RolloutId>()
  for row in state.pushes.all().under(id) {
    invariant every other: RolloutId, segment: Name {
      if state.pushes.has((id, segment)) and is_exposed(state, other, night, segment) {
        found.has(other) or _rest.rows_left().get((id, segment)) is not none
      }
    }

    found.extend(unfit_for(state, night, row.key().1))
  }

  found
}

fn unfit_for(state: State, night: Night, name: Name) -> List<RolloutId> {
  claim every id: RolloutId {
    if is_exposed(state, id, night, name) { result.has(id) }
  }

  unreplaced = state.unreplaced(night, name)
  var found = List<RolloutId>()
  for (id, push) in unreplaced.canceled {
    if not is_fit(state, (id, name), push) { found.push(id) }
  }

  if unreplaced.standing is some(id) {
    push = state.pushes.get((id, name)) else panic("that push was just found")
    if not is_fit(state, (id, name), push) { found.push(id) }
  }

  found
}

// Any room will do for these, even what's kept.
pub fn review_near_or_past(edit state: State, edit tx: Tx, id: RolloutId) {
  review(edit state, edit tx, id)
  pusher.release_all(edit state, edit tx, id)
}

// This is put off if its correction would take the room that's kept for near nights.
pub fn review_later(edit state: State, edit tx: Tx, id: RolloutId, has_room: Bool) {
  // Without room it plans nothing, and that's the only reason to put a review off.
  claim has_room or every key: PushKey {
    if state.pushes.has(key) { (old state).pushes.has(key) }
  }

  claim if (old state).rollouts.row(id)?.needs_review == some(true) {
    review called or (not has_room and any segment: Name { has_to_correct(old state, id, segment) })
  }

  claim if succeeds and misses_nothing(old state) { misses_nothing(state) }

  rollout = state.rollouts.get(id) else return
  if not rollout.needs_review { return }
  if has_room or not needs_correction(state, id, rollout.night) {
    review(edit state, edit tx, id)
  } else {
    tx.allow_when_full()
    reviews.put_off(edit state, id)
    proof none_comes_into_force(old state, state)
  }

  prove if misses_nothing(old state) { misses_nothing(state) }
  pusher.release_all(edit state, edit tx, id)
}

spec fn has_to_correct(state: State, id: RolloutId, segment: Name) -> Bool {
  state.rollouts.row(id) is some(rollout)
    and is_unfit(state, (id, segment))
    and not state.is_replaced(id, rollout.night, segment)
}

fn needs_correction(state: State, id: RolloutId, night: Night) -> Bool {
  proved require state.rollouts.row(id)?.night == some(night)
  claim result == any segment: Name { has_to_correct(state, id, segment) }

  for row in state.pushes.all().under(id) {
    invariant every name: Name {
      if has_to_correct(state, id, name) { _rest.rows_left().get((id, name)) is not none }
    }

    (segment, push) = (row.key().1, row.value())
    if is_fit(state, (id, segment), push) { continue }
    if not state.unreplaced(night, segment).replaces(id) { return true }
  }

  false
}

fn review(edit state: State, edit tx: Tx, id: RolloutId) {
  // No push that's too dark is left pending.
  claim every segment: Name {
    if succeeds and (old state).is_too_dark((id, segment)) {
      state.pushes.has((id, segment)) and not state.is_pending((id, segment))
    }
  }

  // Each unfit one that isn't replaced is corrected.
  claim every segment: Name {
    if succeeds
        and (old state).rollouts.row(id) is some(rollout)
        and not dusk.is_over(rollout.night, old tx.now)
        and has_to_correct(old state, id, segment) {
      state.pushes.row((state.last_rollout, segment)) is some(push)
        and state.last_rollout > (old state).last_rollout
        and state.rollouts.row(state.last_rollout)?.corrects == some(id)
        and push.status is :pending
        and push.night == rollout.night
        and is_correction(old state, id, rollout.night, segment, push.schedule)
    }
  }

  // It plans nothing else, so a schedule that an engineer has replaced never comes back.
  claim every key: PushKey {
    if state.pushes.row(key) is some(push) and (old state).pushes.row(key) is none {
      key.0 == state.last_rollout
        and is_unfit(old state, (id, key.1))
        and not (old state).is_replaced(id, push.night, key.1)
    }
  }

  claim if fails and misses_nothing(old state) { (old state).is_canceled(id) }
  claim if succeeds and misses_nothing(old state) { misses_nothing(state) }

  // If even the room that's kept for corrections has been used up, a small one may still fit.
  tx.allow_when_full()

  rollout = state.rollouts.get(id) else panic("a row that's due is there")
  unfit = unfit_in(state, id)
  var schedules = List<(Name, Schedule)>()
  if dusk.is_over(rollout.night, tx.now) {
    reviews.pass_over(edit state, rollout.night)
  } else {
    schedules = corrections_for(state, id, rollout.night, unfit)
  }

  reviews.finish(edit state, id, rollout)
  if not rollout.is_canceled { withdraw(edit state, id, unfit) }
  if not schedules.is_empty() {
    Rollout { profile, night, plan, .. } = rollout
    _ = starting.start(edit state, edit tx, profile, night, schedules, corrects: id, plan: plan)
  }

  prove keeps_rollouts(old state, state, id)
  prove if misses_nothing(old state) { keeps_pushes(old state, state, id) }
  prove adds_safe_pushes(old state, state)
  prove if misses_nothing(old state) { ends_unfit(old state, state, id, rollout.night) }
  proof a_review_misses_nothing(old state, state, id, rollout.night)
}

fn withdraw(edit state: State, id: RolloutId, unfit: [Name]) {
  proved require every segment in unfit { is_unfit(state, (id, segment)) }
  claim only_withdraws(old state, state, id)
  claim every segment in unfit { state.pushes.row((id, segment))?.status != some(:pending) }

  for done, segment in unfit {
    invariant only_withdraws(old state, state, id)

    // None of those that it has been through is still pending.
    invariant every name in unfit[..done] { state.pushes.row((id, name))?.status != some(:pending) }

    if state.pushes.get((id, segment)) is some(push) and push.status is :pending {
      state.pushes.put((id, segment), push.withdrawn())
    }
  }
}

spec fn only_withdraws(before: State, after: State, id: RolloutId) -> Bool {
  every key: PushKey {
    (was, now) = (before.pushes.row(key), after.pushes.row(key))
    identical(now, was)
      or (key.0 == id
        and before.is_too_dark(key)
        and was is some(push)
        and push.status is :pending
        and identical(now, some(push.withdrawn())))
  }
}

// Returns the rollout's segments whose pushes are unfit.
fn unfit_in(state: State, id: RolloutId) -> List<Name> {
  claim every segment in result { is_unfit(state, (id, segment)) }
  claim every segment: Name {
    if is_unfit(state, (id, segment)) { result.has(segment) }
  }

  var found = List<Name>()
  for row in state.pushes.all().under(id) {
    invariant every name: Name {
      if is_unfit(state, (id, name)) and _rest.rows_left().get((id, name)) is none {
        found.has(name)
      }
    }

    segment = row.key().1
    if not is_fit(state, (id, segment), row.value()) { found.push(segment) }
  }

  found
}

// Returns a safe schedule for each of those segments whose push hasn't been replaced. To correct
// any other would bring an old schedule back.
//
// A withdrawn schedule has to go out in a correction of its own rollout. A night's reviews are
// nearly always made oldest first, which sees to that. If they aren't, this fails, to be retried.
fn corrections_for(
  state: State,
  id: RolloutId,
  night: Night,
  unfit: [Name],
) -> List<(Name, Schedule)> {
  proved require every segment in unfit { is_unfit(state, (id, segment)) }
  claim if succeeds {
    every item in result { state.is_safe_for(item.0, item.1) }
  }

  claim if succeeds {
    every item in result {
      unfit.has(item.0) and not state.is_replaced(id, night, item.0)
    }
  }

  claim if succeeds {
    every item in result { is_correction(state, id, night, item.0, item.1) }
  }

  claim if succeeds {
    every segment in unfit {
      state.is_replaced(id, night, segment) or any item in result { item.0 == segment }
    }
  }

  claim if fails {
    any segment in unfit { not state.stands(id, night, segment) }
  }

  var found = List<(Name, Schedule)>()
  for segment in unfit {
    unreplaced = state.unreplaced(night, segment)
    if unreplaced.replaces(id) { continue }

    source = unreplaced.standing else id
    push = state.pushes.get((source, segment)) else panic("that push was just found")
    if source < id
        and push.status is not :confirmed
        and not is_fit(state, (source, segment), push) {
      fail error.unavailable("an earlier rollout has to be corrected first")
    }

    floor = state.floor_of(state.segments.get(segment) else panic("a push's segment exists"))
    found.push((segment, push.schedule.raised_to(floor)))
  }

  found
}

// A correction is made from the latest push that stands, so that it doesn't bring back one that
// was canceled. Only if none stands is it made from the one that's too dark.
spec fn is_correction(
  state: State,
  id: RolloutId,
  night: Night,
  segment: Name,
  schedule: Schedule,
) -> Bool {
  opaque

  if every other: RolloutId { not state.stands(other, night, segment) } {
    is_raised(state, (id, segment), schedule)
  } else {
    any source: RolloutId {
      state.stands(source, night, segment)
        and not state.is_replaced(source, night, segment)
        and is_raised(state, (source, segment), schedule)
    }
  }
}

// It keeps each of the push's times, and raises only the levels below the minimum.
spec fn is_raised(state: State, key: PushKey, schedule: Schedule) -> Bool {
  state.pushes.row(key) is some(push)
    and state.segments.row(key.1) is some(segment)
    and schedule.switches.size == push.schedule.switches.size
    and every i, was in push.schedule.switches {
      minimum = if segment.has_crossing {
        state.classes.row(segment.class)?.safety_minimum
      } else {
        none
      }

      schedule.switches[i].at == was.at
        and schedule.switches[i].level == max(was.level, minimum else 0)
    }
}

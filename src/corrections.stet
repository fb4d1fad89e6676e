// A segment can gain a crossing, or its class a higher minimum, after its schedule was planned.
// The rollouts that still matter are then reviewed, each in a change of its own. A schedule that
// has become too dark is withdrawn if it's still pending, and a new rollout replaces it.
import server/jobs
import server/saved_state { Tx }
import ./dusk
import ./rollouts
import ./schedule { Schedule }
import ./state { database, Name, Push, PushKey, RolloutId, State }

// Call this in any change that raises a segment's floor.
pub fn request_reviews(edit state: State, now: Moment) {
  for id, rollout in state.rollouts.all().to_map() {
    if not dusk.is_over(rollout.night, now) or state.count_pushes(id, :pending) > 0 {
      _ = state.rollouts.update(id, row => { row.needs_review = true })
    }
  }
}

pub fn run() {
  jobs.when_due(database, state => state.rollouts.times(it => it.reviews), review)
}

fn review(edit state: State, edit tx: Tx, id: RolloutId) {
  spec next = (old state).last_rollout + 1

  // No push that's too dark is left pending.
  claim every segment: Name {
    if (old state).is_too_dark((id, segment)) {
      state.pushes.row((id, segment)) is some(push) and push.status is not :pending
    }
  }

  // Each one that its controller would follow is corrected.
  claim every segment: Name {
    if (old state).rollouts.row(id) is some(rollout)
        and not dusk.is_over(rollout.night, old tx.now)
        and (old state).is_too_dark((id, segment))
        and (old state).is_latest(id, rollout.night, segment) {
      state.pushes.row((next, segment)) is some(push)
        and push.status is :pending
        and push.night == rollout.night
        and is_correction(old state, (id, segment), push.schedule)
    }
  }

  // It plans nothing else, so a schedule that an engineer has replaced never comes back.
  claim every key: PushKey {
    if state.pushes.row(key) is some(push) and (old state).pushes.row(key) is none {
      key.0 == next
        and (old state).is_too_dark((id, key.1))
        and (old state).is_latest(id, push.night, key.1)
    }
  }

  var rollout = state.rollouts.get(id) else panic("a row that's due is there")
  rollout.needs_review = false
  state.rollouts.put(id, rollout)

  too_dark = too_dark_in(state, id)
  for done, (segment, _) in too_dark {
    invariant every key: PushKey {
      (was, now) = ((old state).pushes.row(key), state.pushes.row(key))
      identical(now, was)
        or (was is some(push)
          and push.status is :pending
          and (old state).is_too_dark(key)
          and identical(now, some(Push { ..push, status: :withdrawn })))
    }

    invariant every item in too_dark[..done] {
      state.pushes.row((id, item.0))?.status != some(:pending)
    }

    _ = state.pushes.update((id, segment), push => {
      if push.status is :pending { push.status = :withdrawn }
    })
  }

  // Correcting any but a segment's latest plan would bring back one that has been replaced.
  in_force = too_dark.filter(((segment, _)) => state.latest_rollout(rollout.night, segment) == id)
  if not in_force.is_empty() and not dusk.is_over(rollout.night, tx.now) {
    _ = rollouts.start(edit state, edit tx, rollout.profile, rollout.night, in_force, corrects: id)
  }
}

// Returns the rollout's segments whose schedules dim below their floors, each with one that
// doesn't.
fn too_dark_in(state: State, id: RolloutId) -> List<(Name, Schedule)> {
  claim every item in result { state.is_safe_for(item.0, item.1) }
  claim every item in result { state.is_too_dark((id, item.0)) }
  claim every item in result { is_correction(state, (id, item.0), item.1) }
  claim every segment: Name {
    if state.is_too_dark((id, segment)) {
      any item in result { item.0 == segment }
    }
  }

  var found = List<(Name, Schedule)>()
  for row in state.pushes.all().under(id) {
    invariant every name: Name {
      if state.is_too_dark((id, name)) and _rest.rows_left().get((id, name)) is none {
        any item in found { item.0 == name }
      }
    }

    (segment, schedule) = (row.key().1, row.value().schedule)
    floor = state.floor_of(state.segments.get(segment) else panic("a push's segment exists"))
    if schedule.dims_below(floor) { found.push((segment, schedule.raised_to(floor))) }
  }

  found
}

// A correction keeps each of the push's times, and raises only the levels below the minimum.
spec fn is_correction(state: State, key: PushKey, schedule: Schedule) -> Bool {
  state.pushes.row(key) is some(push)
    and state.segments.row(key.1) is some(segment)
    and state.classes.row(segment.class) is some(class)
    and schedule.switches.size == push.schedule.switches.size
    and every i, was in push.schedule.switches {
      schedule.switches[i].at == was.at
        and schedule.switches[i].level == max(was.level, class.safety_minimum)
    }
}

// Rolls out the plans' near nights, and later clears those rollouts up. Nothing records which
// nights have been done: a segment is waiting for as long as it has no schedule, so no edit or
// restart can repeat or skip one.
import logging
import tasks
import server/rules
import server/saved_state { Tx }
import ./deleting
import ./dusk { Night }
import ./room
import ./sizes { SegmentIds }
import ./starting { NewRollout }
import ./state { database, Name, Plan, PushKey, RolloutId, State }

// Nothing says when there's room again, so it keeps looking.
pub fn run() {
  loop {
    roll_out_waiting()
    if tasks.sleep(5s) is not :woke { return }
  }
}

// Goes through every plan for the earliest night, and then for the next, until the room runs out.
pub fn roll_out_waiting() {
  for night in dusk.near_nights(Clock.now()) {
    for name in database.state().plans.all().keys() {
      if not tasks.yield_now() or not room.is_spare() { return }
      if not is_waiting(database.state(), name, night) { continue }

      room.for_change(has_room => {
        database.change(
          rules.no_caller(),
          (state, tx) => roll_out_next(edit state, edit tx, name, has_room),
        )
      }) catch e {
        logging.warn("couldn't roll out a plan", [("plan", "{name}"), ("reason", "{e}")])
        if tasks.sleep(1s) is not :woke { return }
      }
    }
  }
}

fn is_waiting(state: State, name: Name, night: Night) -> Bool {
  state.plans.read(name, plan => {
    plan.calendar().has(night) and not waiting_segments(state, plan, night).is_empty()
  }) == true
}

fn waiting_segments(state: State, plan: Plan, night: Night) -> List<Name> {
  claim every id: Name {
    result.has(id) == (plan.segments.has(id) and state.is_waiting(night, id))
  }

  plan.segments.filter(id => state.coverage(night, id) is :waiting)
}

spec fn awaits(state: State, name: Name, night: Night, segment: Name, now: Moment) -> Bool {
  state.plans.row(name) is some(plan)
    and plan.is_near(night, now)
    and plan.segments.has(segment)
    and state.is_waiting(night, segment)
}

spec fn is_next(state: State, name: Name, night: Night, now: Moment) -> Bool {
  every other: Night, segment: Name {
    if awaits(state, name, other, segment, now) { night.day_number() <= other.day_number() }
  }
}

// Rolls out the earliest of the plan's nights that's waiting. It picks that here, since the plan
// may have changed, or an earlier night failed, since it was looked at.
fn roll_out_next(edit state: State, edit tx: Tx, name: Name, has_room: Bool) {
  claim has_room or identical(state, old state)

  // It schedules only what's waiting, so it never replaces or repeats a schedule.
  claim every key: PushKey {
    identical(state.pushes.row(key), (old state).pushes.row(key))
      or (state.pushes.row(key) is some(push)
        and awaits(old state, name, push.night, key.1, tx.now))
  }

  // With room, it starts one rollout, to all that's waiting on the earliest night that has any.
  claim starting.start.calls.size <= 1
  claim if has_room and succeeds and starting.start never called {
    every night: Night, segment: Name { not awaits(old state, name, night, segment, tx.now) }
  }

  claim before starting.start(_, _, _, night, schedules, corrects, plan) {
    is_next(old state, name, night, old tx.now)
      and not schedules.is_empty()
      and corrects is none
      and plan == some(name)
  }

  claim before starting.start(_, _, _, night, schedules, _, _) {
    every segment: Name {
      if awaits(old state, name, night, segment, old tx.now) {
        any item in schedules { item.0 == segment }
      }
    }
  }

  claim if fails {
    (old state).plans.row(name) is some(plan) and not (old state).profiles.has(plan.profile)
  }

  if not has_room { return }
  plan = state.plans.get(name) else return
  for night in plan.near_nights(tx.now) {
    segments = SegmentIds.of(waiting_segments(state, plan, night)) else continue
    schedules = starting.schedules_for(state, NewRollout { profile: plan.profile, night, segments })
    _ = starting.start(edit state, edit tx, plan.profile, night, schedules, plan: name)
    return
  }
}

pub fn clear_up() {
  loop {
    for id in database.state().rollouts.all_by(it => it.expires).through(Clock.now()).keys() {
      clear(id) catch e {
        logging.warn("couldn't clear up a rollout", [("rollout", "{id}"), ("reason", "{e}")])
        if tasks.sleep(1s) is not :woke { return }
      }
    }

    if tasks.sleep(5s) is not :woke { return }
  }
}

fn clear(id: RolloutId) {
  while database.change(rules.no_caller(), (state, tx) => clear_part(edit state, edit tx, id)) {}
}

// Removes some of an expired rollout, or the last of it. Returns whether there's more to remove.
fn clear_part(edit state: State, edit tx: Tx, id: RolloutId) -> Bool {
  claim state.rollouts.differs_only_at(old state.rollouts, id)
    and deleting.only_removes(old state, state, id)
  claim if (old state).rollouts.row(id) is some(was) {
    if was.plan is not none and tx.now >= was.night.start_of_day() + 240h {
      if succeeds { state.rollouts.has(id) == result }
    } else {
      identical(state, old state)
    }
  }

  // It may have been deleted by hand since it was found, or the clock set back.
  rollout = state.rollouts.get(id) else return false
  if not rollout.has_expired(tx.now) { return false }

  deleting.remove_part(edit state, edit tx, id, rollout.night)
  if state.rollouts.has(id) { return true }

  tx.log_after_commit("cleared up rollout {id}")
  false
}

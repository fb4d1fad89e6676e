// Rolls out the plans' near nights, and later clears those rollouts up. Nothing records which
// nights have been done: a segment is waiting for as long as no rollout includes it, so no edit or
// restart can repeat or skip one.
import logging
import tasks
import server/jobs
import server/rules
import server/saved_state { Tx }
import ./dusk { Night }
import ./rollouts { NewRollout }
import ./room
import ./segments { SegmentIds }
import ./state { database, Name, Plan, RolloutId, State }

// Nothing says when there's room again, so it keeps looking.
pub fn run() {
  loop {
    roll_out_waiting()
    if tasks.sleep(5s) is not :woke { return }
  }
}

// Goes through every plan for the earliest night, and then for the next, until the room runs out.
pub fn roll_out_waiting() {
  for night in dusk.near_nights(Clock.now()) {
    for name in database.state().plans.all().keys() {
      if not tasks.yield_now() or not room.is_spare() { return }
      if not is_waiting(database.state(), name, night) { continue }

      room.for_change(has_room => {
        database.change(
          rules.no_caller(),
          (state, tx) => roll_out_next(edit state, edit tx, name, has_room),
        )
      }) catch e {
        logging.warn("couldn't roll out a plan", [("plan", "{name}"), ("reason", "{e}")])
        if tasks.sleep(1s) is not :woke { return }
      }
    }
  }
}

fn is_waiting(state: State, name: Name, night: Night) -> Bool {
  state.plans.read(name, plan => {
    plan.calendar().has(night) and not waiting_segments(state, plan, night).is_empty()
  }) == true
}

fn waiting_segments(state: State, plan: Plan, night: Night) -> List<Name> {
  plan.segments.filter(id => state.coverage(night, id) is :waiting)
}

// Rolls out the earliest of the plan's nights that's waiting. It picks that here, since the plan
// may have changed, or an earlier night failed, since it was looked at.
fn roll_out_next(edit state: State, edit tx: Tx, name: Name, has_room: Bool) {
  if not has_room { return }
  plan = state.plans.get(name) else return
  for night in plan.near_nights(tx.now) {
    segments = SegmentIds.of(waiting_segments(state, plan, night)) else continue
    schedules = rollouts.schedules_for(state, NewRollout { profile: plan.profile, night, segments })
    _ = rollouts.start(edit state, edit tx, plan.profile, night, schedules, plan: name)
    return
  }
}

pub fn clear_up() {
  jobs.when_due(database, state => state.rollouts.times(it => it.expires), remove_if_expired)
}

fn remove_if_expired(edit state: State, edit tx: Tx, id: RolloutId) {
  expiry = state.rollouts.get(id)?.expires_at() else return
  if tx.now < expiry { return }  // The clock may have been set back since it was due.

  tx.allow_when_full()
  rollouts.remove(edit state, edit tx, id)
  tx.log_after_commit("cleared up rollout {id}")
}

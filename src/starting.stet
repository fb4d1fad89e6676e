// Works out a rollout's schedules, and starts it, with one push for each of its segments.
import json { Json }
import server/saved_state { Tx }
import ./dusk { Night }
import ./pusher
import ./refusals
import ./schedule { Schedule }
import ./sizes { SegmentIds }
import ./state { Name, Push, PushKey, Rollout, RolloutId, State }

pub data NewRollout is Json { profile: Name, night: Night, segments: SegmentIds }

pub fn schedules_for(state: State, new: NewRollout) -> List<(Name, Schedule)> {
  claim if succeeds {
    every item in result { state.is_safe_for(item.0, item.1) }
  }

  claim succeeds
    == (state.profiles.has(new.profile)
      and every id in new.segments { dusk_of(state, id, new.night) is not none })
  claim if succeeds {
    result.size == new.segments.size
      and every i, id in new.segments { result[i].0 == id and follows(state, new, id, result[i].1) }
  }

  profile = state.profiles.get(new.profile) else fail refusals.unknown_profile()

  var schedules = List<(Name, Schedule)>()
  for index, id in new.segments {
    segment = state.segments.get(id) else fail refusals.unknown_segment(index)
    dusk = segment.dusk(new.night)
      else fail refusals.of_segment(index, "no_dusk", "that segment has no dusk that night")
    schedules.push((id, state.schedule_for(segment, profile.steps, dusk)))
  }

  schedules
}

spec fn dusk_of(state: State, id: Name, night: Night) -> Moment? {
  state.segments.row(id)?.dusk(night)
}

// The schedule is the one that the profile gives that segment, from its own dusk that night.
spec fn follows(state: State, new: NewRollout, id: Name, schedule: Schedule) -> Bool {
  state.profiles.row(new.profile) is some(profile)
    and state.segments.row(id) is some(segment)
    and segment.dusk(new.night) is some(dusk)
    and schedule == state.schedule_for(segment, profile.steps, dusk)
}

// Saves a rollout, along with a job for each of its pushes.
pub fn start(
  edit state: State,
  edit tx: Tx,
  profile: Name,
  night: Night,
  schedules: [(Name, Schedule)],
  corrects: RolloutId? = none,
  plan: Name? = none,
) -> RolloutId {
  proved require every item in schedules { state.is_safe_for(item.0, item.1) }
  claim result == old state.last_rollout + 1
  claim every item in schedules {
    identical(state.pushes.row((result, item.0)), some(Push(night, item.1)))
  }

  claim every key: PushKey {
    identical(state.pushes.row(key), (old state).pushes.row(key))
      or (key.0 == result and any item in schedules { item.0 == key.1 })
  }

  claim pusher.enqueue.calls.size == schedules.size
  claim before pusher.enqueue(_, rollout, segment, _) {
    rollout == old state.last_rollout + 1
      and schedules.get(pusher.enqueue.calls.size)?.0 == some(segment)
  }

  // Revisions follow the clock, so that they still increase after a backup has been restored.
  revision = max(state.last_revision + 1, tx.now.ms())
  id = state.last_rollout + 1
  state.last_revision = revision
  state.last_rollout = id
  rollout = Rollout {
    profile,
    night,
    started_at: tx.now,
    revision,
    corrects,
    plan,
    round: state.round,
  }

  state.rollouts.insert(id, rollout)

  for done, (segment, schedule) in schedules {
    // Each segment so far has its push.
    invariant every item in schedules[..done] {
      identical(state.pushes.row((id, item.0)), some(Push(night, item.1)))
    }

    invariant every key: PushKey {
      if key.0 != id or (old state).pushes.has(key) {
        identical(state.pushes.row(key), (old state).pushes.row(key))
      } else if state.pushes.row(key) is some(push) {
        push.status is :pending
          and push.night == night
          and (any item in schedules { item.0 == key.1 })
          and (old state).is_safe_for(key.1, push.schedule)
      }
    }

    state.pushes.insert((id, segment), Push(night, schedule))
    pusher.enqueue(edit tx, id, segment, dusk.stage(night, tx.now))
  }

  tx.log_after_commit("started rollout {id} for {schedules.size} segments")
  id
}

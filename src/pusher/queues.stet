// There's a queue of jobs for each stage of a night, so that neither the nights that are planned
// ahead nor what dead controllers leave behind can crowd out tonight.
part of pusher

// A job that's moved loses its count of tries. If it has failed before, its next wait is the time
// since `failing_since`, which doubles in the same way.
data Target { rollout: RolloutId, segment: Name, failing_since: Moment? = none }
Target is Json { is_saved = true }

data LaterPushes {}

LaterPushes is jobs.Queue {
  name = "pushes"  // Older builds kept near nights' jobs here too.
  Value = Target
}

data NearPushes {}

NearPushes is jobs.Queue {
  name = "near_pushes"
  Value = Target
}

data PastPushes {}

PastPushes is jobs.Queue {
  name = "late_pushes"
  Value = Target
}

// The rollout owns the job, so rollouts take turns.
inline fn add_job(edit tx: Tx, queue: Stage, target: Target) {
  claim jobs.Queue.add.calls.size == 1

  match queue {
    :later => LaterPushes {}.add(edit tx, "{target.rollout}", target)
    :near => NearPushes {}.add(edit tx, "{target.rollout}", target)
    :over => PastPushes {}.add(edit tx, "{target.rollout}", target)
  }
}

pub inline fn enqueue(edit tx: Tx, rollout: RolloutId, segment: Name, queue: Stage) {
  claim jobs.Queue.add.calls.size == 1

  add_job(edit tx, queue, Target { rollout, segment })
}

pub inline fn remove_all_jobs(edit state: State, edit tx: Tx, rollout: RolloutId) {
  proved require not state.rollouts.has(rollout)

  _ = state.held.remove_range(:under(rollout))
  LaterPushes {}.remove_for(edit tx, "{rollout}")
  NearPushes {}.remove_for(edit tx, "{rollout}")
  PastPushes {}.remove_for(edit tx, "{rollout}")
}

// Removes up to `limit` of the rollout's jobs, and returns their segments, whose pushes have to go
// in the same change.
pub inline fn remove_some_jobs(edit tx: Tx, rollout: RolloutId, limit: Int) -> List<Name> {
  var segments = List<Name>()
  for queue in Stage.all {
    while segments.size < limit {
      segments.push(remove_first_job(edit tx, queue, rollout) else break)
    }
  }

  segments
}

inline fn remove_first_job(edit tx: Tx, queue: Stage, rollout: RolloutId) -> Name? {
  job = try match queue {
    :later => LaterPushes {}.first_for(tx, "{rollout}")
    :near => NearPushes {}.first_for(tx, "{rollout}")
    :over => PastPushes {}.first_for(tx, "{rollout}")
  }

  _ = match queue {
    :later => LaterPushes {}.cancel(edit tx, job)
    :near => NearPushes {}.cancel(edit tx, job)
    :over => PastPushes {}.cancel(edit tx, job)
  }

  job.value.segment
}

pub fn count_jobs(tx: Tx, rollout: RolloutId) -> Int {
  LaterPushes {}.count_for(tx, "{rollout}")
    + NearPushes {}.count_for(tx, "{rollout}")
    + PastPushes {}.count_for(tx, "{rollout}")
}

// How long a push that has failed waits before its next try.
part of pusher

const longest_wait = 5m
const waits = jobs.doubling(1s, longest_wait)

fn as_moved(job: jobs.Job<Target>, now: Moment) -> Target {
  claim result.rollout == job.value.rollout and result.segment == job.value.segment

  if job.earlier_tries == 0 or job.value.failing_since is not none { return job.value }
  Target { ..job.value, failing_since: now - (waits.get(job.earlier_tries) else longest_wait) }
}

// Returns the time that a job's waits grow from, if the queue isn't to count its failure.
fn own_waits_from(job: jobs.Job<Target>, queue: Stage) -> Moment? {
  if queue is :over { return none }
  if job.value.failing_since is some(since) { return since }

  // A failure that's counted is saved with its reason. In an outage, those add up.
  if queue is :later and not room.is_spare() { job.added_at - 1s } else { none }
}

// Returns the next wait of a job that keeps track of its own, and has been failing for this long.
fn wait_after(failing_for: Duration) -> Duration { min(max(failing_for, 1s), longest_wait) }

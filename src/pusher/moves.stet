// Moves jobs from the later queue to the near one, as their nights become near.
part of pusher

// What keeps a push from being sent twice when its job is taken from the later queue. A try goes on
// after that, but its answer isn't saved.
shared type LaterTries {
  sent: Set<PushKey> = Set(),          // whose confirmations may have yet to be saved
  moves: Map<RolloutId, Int> = Map(),  // how many times each rollout's jobs have been moved
}

shared port Tries = LaterTries { add_sent, remove_sent, all_sent, add_move, count_moves }

fn LaterTries.add_sent(edit self, key: PushKey) { @sent.add(key) }
fn LaterTries.remove_sent(edit self, key: PushKey) { _ = @sent.swap_remove(key) }
fn LaterTries.all_sent(self) -> List<PushKey> { @sent.keys() }
fn LaterTries.add_move(edit self, rollout: RolloutId) { @moves.increment(rollout) }
fn LaterTries.count_moves(self, rollout: RolloutId) -> Int { @moves.get(rollout) else 0 }

// A job that's tried in the wrong queue moves itself. But a backlog of later nights could keep it
// from being tried for hours, so the jobs of a night that has become near are moved in bulk.
fn keep_near_nights_ahead() {
  loop {
    for key in Tries.all_sent() {
      status = database.state().pushes.get(key)?.status
      if status is none or status == some(:confirmed) { Tries.remove_sent(key) }
    }

    bring_forward() catch e {
      logging.warn("couldn't move near nights ahead", [("reason", "{e}")])
    }

    if tasks.sleep(5s) is not :woke { return }
  }
}

fn bring_forward() {
  if database.jobs().count(LaterPushes {}) == 0 { return }
  behind = database.change(rules.no_caller(), (state, tx) => {
    state.near_rollouts(tx.now).filter(id => LaterPushes {}.count_for(tx, "{id}") > 0)
  })

  for id in behind {
    // Now that its night is near, the later queue sends no more of them.
    if Tries.all_sent().any(key => key.0 == id) { continue }
    while database.change(rules.no_caller(), (_, tx) => move_some(edit tx, id)) {}
    Tries.add_move(id)
  }
}

// Moves as many jobs as other writers can wait for, and returns whether there may be more.
inline fn move_some(edit tx: Tx, rollout: RolloutId) -> Bool {
  tx.allow_when_full()
  for _ in 0..1000 {
    job = LaterPushes {}.first_for(tx, "{rollout}") else return false
    move_ahead(edit tx, job)
  }

  true
}

inline fn move_ahead(edit tx: Tx, job: jobs.Job<Target>) {
  claim add_job.calls.size == if jobs.Queue.cancel<LaterPushes> returned true { 1 } else { 0 }
  claim before add_job(_, _, target) {
    target.rollout == job.value.rollout and target.segment == job.value.segment
  }

  if LaterPushes {}.cancel(edit tx, job) { add_job(edit tx, :near, as_moved(job, tx.now)) }
}

// Pushes the planned schedules in the background. Each pending push has one saved job, which is
// added in the change that plans it and removed in the change that confirms it. So after a restart,
// the jobs that are left are the planned pushes minus the confirmed ones. A canceled push keeps its
// job until that's next tried and skipped, so that a confirmation that's on its way is still saved.
//
// This file runs the jobs and saves their answers, and its parts do the rest.
part pusher/held, pusher/moves, pusher/queues, pusher/tries, pusher/turns, pusher/waits

import error
import json { Json }
import logging
import rate_limit
import semaphore
import settings
import tasks
import server/http
import server/jobs
import server/rules
import server/saved_state { Tx }
import ./dusk { Stage }
import ./gateway { Gateway, Message }
import ./room
import ./state { database, Held, Name, PushKey, RolloutId, State, Status }

pub fn run() {
  claim before jobs.Queue.run(_, _, _, _, _, options) { options.give_up is :not_ever }

  controllers = settings.Given<Gateway>.get()
  options = jobs.Options {
    waits,
    give_up: :not_ever,
    max_concurrent: controllers.pushes_at_once(),
    try_timeout: forever,  // The gateway may ask for any pause, and the request has its own limit.
  }

  past_options = jobs.Options { ..options, waits: [longest_wait] }

  // Even spacing keeps to the limit over whatever period the gateway counts.
  limit = rate_limit.WindowLimit { n: 1, per: controllers.spacing }
  with GatewayLimit = rate_limit.Limiter.new(limit),
      LaterPlaces = semaphore.Semaphore.new(8),
      PastPlaces = semaphore.Semaphore.new(1),
      Tries = LaterTries {} {
    GatewayLimit.pause(controllers.spacing)  // The last process may have only just sent one.

    // With :exact, the controllers that are failing don't slow down the rest.
    _ = tasks.all(
      () => NearPushes {}.run(database, :exact, job => try_job(job, :near), save, options),
      () => LaterPushes {}.run(database, :exact, job => try_job(job, :later), save, options),
      () => PastPushes {}.run(database, :exact, job => try_job(job, :over), save, past_options),
      () => keep_near_nights_ahead(),
    )
  }
}

// What `save` needs of a try, since it isn't given the job.
data Outcome { answer: Answer, if_moved: Target }

fn try_job(job: jobs.Job<Target>, queue: Stage) -> Outcome {
  claim push.calls.size == 1
  claim if succeeds {
    last push(target, _) returned answer
      and target == job.value
      and answer == result.answer
      and result.if_moved.rollout == target.rollout
      and result.if_moved.segment == target.segment
  }

  answer = push(job.value, queue) catch e {
    since = own_waits_from(job, queue) else fail e
    fail jobs.again_in(wait_after(Clock.now() - since))
  }

  Outcome { answer, if_moved: as_moved(job, Clock.now()) }
}

fn save(edit state: State, edit tx: Tx, target: Target, outcome: Outcome) {
  claim match outcome.answer {
    :skipped(:belongs_in(_)) => add_job.calls.size == 1
    :skipped(:too_dark) => hold.calls.size == 1 and add_job.calls.size <= 1
    :skipped(:not_pending) | :confirmed => add_job never called and hold never called
  }

  claim before add_job(_, _, moved) { moved == outcome.if_moved }
  claim before hold(_, _, held) { held == outcome.if_moved }
  claim record.calls.size == if outcome.answer is :confirmed { 1 } else { 0 }
  claim before record(_, recorded) { recorded == target }

  match outcome.answer {
    :confirmed => record(edit state, target)
    :skipped(:not_pending) => {}
    :skipped(:too_dark) => hold(edit state, edit tx, outcome.if_moved)
    :skipped(:belongs_in(queue)) => {
      tx.allow_when_full()  // It only moves a job, and to wait for room would hold up the queue.
      add_job(edit tx, queue, outcome.if_moved)
    }
  }
}

fn record(edit state: State, target: Target) {
  spec key = (target.rollout, target.segment)
  claim state.pushes.differs_only_at(old state.pushes, key)
  claim if (old state.pushes).has(key) { state.pushes.row(key)?.status == some(:confirmed) }

  _ = state.pushes.update((target.rollout, target.segment), push => push.confirm())
}

// Pushes the planned schedules in the background. Each pending push has one saved job, which is
// added in the change that plans it and removed in the change that confirms it. So after a restart,
// the jobs that are left are the planned pushes minus the confirmed ones.
//
// A dead controller leaves a job behind every night. So that those can't crowd out the pushes that
// still matter, a job moves to a second queue once its night is over.
import error
import json { Json }
import logging
import rate_limit
import settings
import tasks
import server/http
import server/jobs
import server/saved_state { Tx }
import ./dusk
import ./gateway { Gateway, Message }
import ./state { database, Name, RolloutId, State, Status }

data Target { rollout: RolloutId, segment: Name }
Target is Json { is_saved = true }

data Pushes {}

Pushes is jobs.Queue {
  name = "pushes"
  Value = Target
}

data LatePushes {}

LatePushes is jobs.Queue {
  name = "late_pushes"
  Value = Target
}

// The rollout owns the job, so rollouts take turns.
pub inline fn enqueue(edit tx: Tx, rollout: RolloutId, segment: Name) {
  claim jobs.Queue.add.calls.size == 1

  Pushes {}.add(edit tx, "{rollout}", Target { rollout, segment })
}

pub inline fn cancel_all(state: State, edit tx: Tx, rollout: RolloutId) {
  proved require not state.rollouts.has(rollout)

  Pushes {}.remove_for(edit tx, "{rollout}")
  LatePushes {}.remove_for(edit tx, "{rollout}")
}

pub fn count_jobs(tx: Tx, rollout: RolloutId) -> Int {
  Pushes {}.count_for(tx, "{rollout}") + LatePushes {}.count_for(tx, "{rollout}")
}

const longest_wait = 5m

locked port GatewayLimit = rate_limit.Limiter

pub fn run() {
  claim before jobs.Queue.run(_, _, _, _, _, options) { options.give_up is :not_ever }

  controllers = settings.Given<Gateway>.get()
  options = jobs.Options {
    waits: jobs.doubling(1s, longest_wait),
    give_up: :not_ever,
    max_concurrent: controllers.pushes_at_once(),
    try_timeout: forever,  // The gateway may ask for any pause, and the request has its own limit.
  }

  late_options = jobs.Options { ..options, waits: [longest_wait] }

  // Even spacing keeps to the limit over whatever period the gateway counts.
  limit = rate_limit.WindowLimit { n: 1, per: controllers.spacing }
  with GatewayLimit = rate_limit.Limiter.new(limit) {
    GatewayLimit.pause(controllers.spacing)  // The last process may have only just sent one.

    // With :exact, the controllers that are failing don't slow down the rest.
    _ = tasks.all(
      () => Pushes {}.run(database, :exact, job => push_unless_late(job.value), save, options),
      () => LatePushes {}.run(database, :exact, job => push_late(job.value), save, late_options),
    )
  }
}

type Answer = late | done(is_confirmed: Bool)

fn push_unless_late(target: Target) -> Answer {
  claim push.calls.size <= 1
  claim if succeeds {
    match result {
      :late => push never called
      :done(is_confirmed) => last push(target, _) returned answer and answer == is_confirmed
    }
  }

  rollout = database.state().rollouts.get(target.rollout)
  if rollout is some(found) and dusk.is_over(found.night, Clock.now()) { return :late }
  :done(push(target, goes_first: true))
}

fn push_late(target: Target) -> Answer {
  claim push.calls.size <= 1
  claim if succeeds {
    last push(target, _) returned answer and result == :done(answer)
  }

  :done(push(target, goes_first: false))
}

fn save(edit state: State, edit tx: Tx, target: Target, answer: Answer) {
  claim requeue_as_late.calls.size == if answer is :late { 1 } else { 0 }
  claim record.calls.size == if answer is :late { 0 } else { 1 }
  claim before record(_, _, recorded, is_confirmed) {
    recorded == target and answer == :done(is_confirmed)
  }

  match answer {
    :late => requeue_as_late(edit tx, target)
    :done(is_confirmed) => record(edit state, edit tx, target, is_confirmed)
  }
}

inline fn requeue_as_late(edit tx: Tx, target: Target) {
  claim jobs.Queue.add.calls.size == 1

  tx.allow_when_full()  // It only moves a job, and to wait for room would hold up the queue.
  LatePushes {}.add(edit tx, "{target.rollout}", target)
}

type Action = send(Message) | await_review | nothing

// Decides what a segment needs now. Its floor may have risen since its push was planned.
fn action_for(state: State, target: Target) -> Action {
  spec planned = state.pushes.row((target.rollout, target.segment))
  claim (result is not :nothing) == (planned?.status == some(:pending))
  claim if result is not :nothing {
    planned is some(push)
      and state.segments.row(target.segment) is some(segment)
      and (result is :send(_)) == state.is_safe(segment, push.schedule)
  }

  claim if result is :send(message) {
    message.rollout == target.rollout
      and message.segment == target.segment
      and state.rollouts.row(target.rollout)?.revision == some(message.revision)
      and planned is some(push)
      and message.night == push.night
      and message.switches == push.schedule.switches
  }

  push = state.pushes.get((target.rollout, target.segment)) else return :nothing
  if push.status is not :pending { return :nothing }

  segment = state.segments.get(target.segment) else panic("a push's segment exists")
  if push.schedule.dims_below(state.floor_of(segment)) { return :await_review }

  rollout = state.rollouts.get(target.rollout) else panic("a push's rollout exists")
  :send(Message {
    rollout: target.rollout,
    segment: target.segment,
    night: push.night,
    revision: rollout.revision,
    switches: push.schedule.switches,
  })
}

// Returns whether a push may begin now. None does after SIGTERM, since the shutdown could cut it
// off before its confirmation was recorded.
fn wait_for_turn(goes_first: Bool) -> Bool {
  claim if result { rate_limit.wait_for_turn returned _ }

  (has_turn, _) = tasks.race(
    () => {
      // The limiter gives its line of follow-ups eight turns in nine.
      rate_limit.wait_for_turn(GatewayLimit, is_follow_up: goes_first) catch _ { return false }
      true
    },
    () => Signal.wait_for_term(),
  )

  has_turn and not http.is_stopping()
}

// Returns whether the segment's controller confirmed. If this fails, the job is tried again.
fn push(target: Target, goes_first: Bool) -> Bool {
  claim before Gateway.push(_, _) { wait_for_turn returned true }
  claim before Gateway.push(_, sent) {
    last action_for(_, target) returned :send(chosen) and chosen == sent
  }

  // A floor can rise during the wait, so a decision from before it won't do.
  claim after wait_for_turn returned true { action_for called }

  claim Gateway.push.calls.size <= 1
  claim (succeeds and result) == (Gateway.push returned _)

  // Returning ends the job, so a push that's still pending has to fail.
  claim if succeeds and not result { last action_for(_, target) returned :nothing }

  // A push that was withdrawn needs no turn. The wait may be long, so the rest decide after it.
  if action_for(database.state(), target) is :nothing { return false }
  if not wait_for_turn(goes_first) { fail error.other("it had no turn before the shutdown") }
  message = match action_for(database.state(), target) {
    :send(message) => message
    :await_review => fail error.other("it has become too dark, and awaits a review")
    :nothing => return false
  }

  fields: List<(LogLine, LogLine)> = [
    ("rollout", "{target.rollout}"),
    ("segment", "{target.segment}"),
  ]
  with Log = logging.ExtraFields { fields } {
    logging.info("push")
    settings.Given<Gateway>.get().push(message) catch e {
      logging.warn("unconfirmed", [("reason", "{e}")])
      if gateway.requested_pause(e) is some(pause) { GatewayLimit.pause(pause) }
      fail e
    }

    logging.info("confirmed")
  }

  true
}

fn record(edit state: State, edit _tx: Tx, target: Target, is_confirmed: Bool) {
  spec key = (target.rollout, target.segment)
  claim state.pushes.differs_only_at(old state.pushes, key)
  claim if (old state.pushes).row(key) is some(was) {
    state.pushes.row(key)?.status == some(if is_confirmed { Status.confirmed } else { was.status })
  }

  if not is_confirmed { return }
  _ = state.pushes.update((target.rollout, target.segment), push => push.confirm())
}

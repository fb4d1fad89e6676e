// Pushes the planned schedules in the background. Each pending push has one saved job, which is
// added in the change that plans it and removed in the change that confirms it. So after a restart,
// the jobs that are left are the planned pushes minus the confirmed ones. A canceled push keeps its
// job until that's next tried and skipped, so that a confirmation that's on its way is still saved.
//
// There's a queue for each stage of a night, so that neither the nights that are planned ahead nor
// what dead controllers leave behind can crowd out tonight. A job moves when its night does.
// One whose push is too dark is held in a table instead, since its review may wait long for room.
import error
import json { Json }
import logging
import rate_limit
import semaphore
import settings
import tasks
import server/http
import server/jobs
import server/rules
import server/saved_state { Tx }
import ./dusk { Stage }
import ./gateway { Gateway, Message }
import ./room
import ./state { database, Held, Name, PushKey, RolloutId, State, Status }

// A job that's moved loses its count of tries. If it has failed before, its next wait is the time
// since `failing_since`, which doubles in the same way.
data Target { rollout: RolloutId, segment: Name, failing_since: Moment? = none }
Target is Json { is_saved = true }

data LaterPushes {}

LaterPushes is jobs.Queue {
  name = "pushes"  // Older builds kept near nights' jobs here too.
  Value = Target
}

data NearPushes {}

NearPushes is jobs.Queue {
  name = "near_pushes"
  Value = Target
}

data PastPushes {}

PastPushes is jobs.Queue {
  name = "late_pushes"
  Value = Target
}

// The rollout owns the job, so rollouts take turns.
inline fn add_job(edit tx: Tx, queue: Stage, target: Target) {
  claim jobs.Queue.add.calls.size == 1

  match queue {
    :later => LaterPushes {}.add(edit tx, "{target.rollout}", target)
    :near => NearPushes {}.add(edit tx, "{target.rollout}", target)
    :over => PastPushes {}.add(edit tx, "{target.rollout}", target)
  }
}

pub inline fn enqueue(edit tx: Tx, rollout: RolloutId, segment: Name, queue: Stage) {
  claim jobs.Queue.add.calls.size == 1

  add_job(edit tx, queue, Target { rollout, segment })
}

pub inline fn remove_all_jobs(edit state: State, edit tx: Tx, rollout: RolloutId) {
  proved require not state.rollouts.has(rollout)

  _ = state.held.remove_range(:under(rollout))
  LaterPushes {}.remove_for(edit tx, "{rollout}")
  NearPushes {}.remove_for(edit tx, "{rollout}")
  PastPushes {}.remove_for(edit tx, "{rollout}")
}

// Removes up to `limit` of the rollout's jobs, and returns their segments, whose pushes have to go
// in the same change.
pub inline fn remove_some_jobs(edit tx: Tx, rollout: RolloutId, limit: Int) -> List<Name> {
  var segments = List<Name>()
  for queue in Stage.all {
    while segments.size < limit {
      segments.push(remove_first_job(edit tx, queue, rollout) else break)
    }
  }

  segments
}

inline fn remove_first_job(edit tx: Tx, queue: Stage, rollout: RolloutId) -> Name? {
  job = try match queue {
    :later => LaterPushes {}.first_for(tx, "{rollout}")
    :near => NearPushes {}.first_for(tx, "{rollout}")
    :over => PastPushes {}.first_for(tx, "{rollout}")
  }

  _ = match queue {
    :later => LaterPushes {}.cancel(edit tx, job)
    :near => NearPushes {}.cancel(edit tx, job)
    :over => PastPushes {}.cancel(edit tx, job)
  }

  job.value.segment
}

pub fn count_jobs(tx: Tx, rollout: RolloutId) -> Int {
  LaterPushes {}.count_for(tx, "{rollout}")
    + NearPushes {}.count_for(tx, "{rollout}")
    + PastPushes {}.count_for(tx, "{rollout}")
}

const longest_wait = 5m
const waits = jobs.doubling(1s, longest_wait)

locked port GatewayLimit = rate_limit.Limiter

// The limiter has two lines, and near nights have the first. These are the places in the second.
shared port LaterPlaces = semaphore.Semaphore
shared port PastPlaces = semaphore.Semaphore

pub fn run() {
  claim before jobs.Queue.run(_, _, _, _, _, options) { options.give_up is :not_ever }

  controllers = settings.Given<Gateway>.get()
  options = jobs.Options {
    waits,
    give_up: :not_ever,
    max_concurrent: controllers.pushes_at_once(),
    try_timeout: forever,  // The gateway may ask for any pause, and the request has its own limit.
  }

  past_options = jobs.Options { ..options, waits: [longest_wait] }

  // Even spacing keeps to the limit over whatever period the gateway counts.
  limit = rate_limit.WindowLimit { n: 1, per: controllers.spacing }
  with GatewayLimit = rate_limit.Limiter.new(limit),
      LaterPlaces = semaphore.Semaphore.new(8),
      PastPlaces = semaphore.Semaphore.new(1),
      Tries = LaterTries {} {
    GatewayLimit.pause(controllers.spacing)  // The last process may have only just sent one.

    // With :exact, the controllers that are failing don't slow down the rest.
    _ = tasks.all(
      () => NearPushes {}.run(database, :exact, job => try_job(job, :near), save, options),
      () => LaterPushes {}.run(database, :exact, job => try_job(job, :later), save, options),
      () => PastPushes {}.run(database, :exact, job => try_job(job, :over), save, past_options),
      () => keep_near_nights_ahead(),
    )
  }
}

// What keeps a push from being sent twice when its job is taken from the later queue. A try goes on
// after that, but its answer isn't saved.
shared type LaterTries {
  sent: Set<PushKey> = Set(),          // whose confirmations may have yet to be saved
  moves: Map<RolloutId, Int> = Map(),  // how many times each rollout's jobs have been moved
}

shared port Tries = LaterTries { add_sent, remove_sent, all_sent, add_move, count_moves }

fn LaterTries.add_sent(edit self, key: PushKey) { @sent.add(key) }
fn LaterTries.remove_sent(edit self, key: PushKey) { _ = @sent.swap_remove(key) }
fn LaterTries.all_sent(self) -> List<PushKey> { @sent.keys() }
fn LaterTries.add_move(edit self, rollout: RolloutId) { @moves.increment(rollout) }
fn LaterTries.count_moves(self, rollout: RolloutId) -> Int { @moves.get(rollout) else 0 }

// A job that's tried in the wrong queue moves itself. But a backlog of later nights could keep it
// from being tried for hours, so the jobs of a night that has become near are moved in bulk.
fn keep_near_nights_ahead() {
  loop {
    for key in Tries.all_sent() {
      status = database.state().pushes.get(key)?.status
      if status is none or status == some(:confirmed) { Tries.remove_sent(key) }
    }

    bring_forward() catch e {
      logging.warn("couldn't move near nights ahead", [("reason", "{e}")])
    }

    if tasks.sleep(5s) is not :woke { return }
  }
}

fn bring_forward() {
  if database.jobs().count(LaterPushes {}) == 0 { return }
  behind = database.change(rules.no_caller(), (state, tx) => {
    state.near_rollouts(tx.now).filter(id => LaterPushes {}.count_for(tx, "{id}") > 0)
  })

  for id in behind {
    // Now that its night is near, the later queue sends no more of them.
    if Tries.all_sent().any(key => key.0 == id) { continue }
    while database.change(rules.no_caller(), (_, tx) => move_some(edit tx, id)) {}
    Tries.add_move(id)
  }
}

// Moves as many jobs as other writers can wait for, and returns whether there may be more.
inline fn move_some(edit tx: Tx, rollout: RolloutId) -> Bool {
  tx.allow_when_full()
  for _ in 0..1000 {
    job = LaterPushes {}.first_for(tx, "{rollout}") else return false
    move_ahead(edit tx, job)
  }

  true
}

inline fn move_ahead(edit tx: Tx, job: jobs.Job<Target>) {
  claim add_job.calls.size == if jobs.Queue.cancel<LaterPushes> returned true { 1 } else { 0 }
  claim before add_job(_, _, target) {
    target.rollout == job.value.rollout and target.segment == job.value.segment
  }

  if LaterPushes {}.cancel(edit tx, job) { add_job(edit tx, :near, as_moved(job, tx.now)) }
}

// How a try ends its job, without a confirmation.
type Skip = not_pending | too_dark | belongs_in(Stage)
type Answer = confirmed | skipped(Skip)

// What `save` needs of a try, since it isn't given the job.
data Outcome { answer: Answer, if_moved: Target }

fn as_moved(job: jobs.Job<Target>, now: Moment) -> Target {
  claim result.rollout == job.value.rollout and result.segment == job.value.segment

  if job.earlier_tries == 0 or job.value.failing_since is not none { return job.value }
  Target { ..job.value, failing_since: now - (waits.get(job.earlier_tries) else longest_wait) }
}

// Returns the time that a job's waits grow from, if the queue isn't to count its failure.
fn own_waits_from(job: jobs.Job<Target>, queue: Stage) -> Moment? {
  if queue is :over { return none }
  if job.value.failing_since is some(since) { return since }

  // A failure that's counted is saved with its reason. In an outage, those add up.
  if queue is :later and not room.is_spare() { job.added_at - 1s } else { none }
}

fn try_job(job: jobs.Job<Target>, queue: Stage) -> Outcome {
  claim push.calls.size == 1
  claim if succeeds {
    last push(target, _) returned answer
      and target == job.value
      and answer == result.answer
      and result.if_moved.rollout == target.rollout
      and result.if_moved.segment == target.segment
  }

  answer = push(job.value, queue) catch e {
    since = own_waits_from(job, queue) else fail e
    fail jobs.again_in(min(max(Clock.now() - since, 1s), longest_wait))
  }

  Outcome { answer, if_moved: as_moved(job, Clock.now()) }
}

fn save(edit state: State, edit tx: Tx, target: Target, outcome: Outcome) {
  claim match outcome.answer {
    :skipped(:belongs_in(_)) => add_job.calls.size == 1
    :skipped(:too_dark) => hold.calls.size == 1 and add_job.calls.size <= 1
    :skipped(:not_pending) | :confirmed => add_job never called and hold never called
  }

  claim before add_job(_, _, moved) { moved == outcome.if_moved }
  claim before hold(_, _, held) { held == outcome.if_moved }
  claim record.calls.size == if outcome.answer is :confirmed { 1 } else { 0 }
  claim before record(_, recorded) { recorded == target }

  match outcome.answer {
    :confirmed => record(edit state, target)
    :skipped(:not_pending) => {}
    :skipped(:too_dark) => hold(edit state, edit tx, outcome.if_moved)
    :skipped(:belongs_in(queue)) => {
      tx.allow_when_full()  // It only moves a job, and to wait for room would hold up the queue.
      add_job(edit tx, queue, outcome.if_moved)
    }
  }
}

fn hold(edit state: State, edit tx: Tx, target: Target) {
  claim is_accounted_for(state, (target.rollout, target.segment), add_job.calls.size)

  tx.allow_when_full()  // The row is smaller than the job that it replaces.
  key = (target.rollout, target.segment)
  state.held.put(key, Held { failing_since: target.failing_since })
  release(edit state, edit tx, key)  // The review may have come since the try.
}

// A pending push is held if it's too dark, and otherwise has one new job. Any other has neither.
spec fn is_accounted_for(state: State, key: PushKey, new_jobs: Int) -> Bool {
  is_pending = state.is_pending(key)
  state.held.has(key) == (is_pending and state.is_too_dark(key))
    and new_jobs == if is_pending and not state.is_too_dark(key) { 1 } else { 0 }
}

// Call this whenever a rollout has been looked at.
pub fn release_all(edit state: State, edit tx: Tx, rollout: RolloutId) {
  for key in state.held.all().under(rollout).keys() { release(edit state, edit tx, key) }
}

// Lets go of a held push unless it's still too dark. If it's pending, it gets its job back.
fn release(edit state: State, edit tx: Tx, key: PushKey) {
  claim state.held.differs_only_at(old state.held, key)
  claim if (old state).held.has(key) {
    is_accounted_for(state, key, add_job.calls.size)
  } else {
    add_job never called
  }

  held = state.held.get(key) else return
  if state.pushes.get(key) is some(push) and state.is_pending(key) {
    if not state.allows(key.1, push.schedule) { return }
    target = Target { rollout: key.0, segment: key.1, failing_since: held.failing_since }
    add_job(edit tx, dusk.stage(push.night, tx.now), target)
  }

  state.held.remove(key)
}

type Action = send(Message) | skip(Skip)

// Decides what a segment needs now. Its floor may have risen, or its night moved on, since its job
// was added.
fn action_for(state: State, target: Target, queue: Stage, now: Moment) -> Action {
  spec planned = state.pushes.row((target.rollout, target.segment))
  claim (result is not :skip(:not_pending))
    == (planned?.status == some(:pending)
      and state.rollouts.row(target.rollout)?.is_canceled != some(true))
  claim if result is not :skip(:not_pending) {
    planned is some(push)
      and state.segments.row(target.segment) is some(segment)
      and (result is :skip(:too_dark)) != state.is_safe(segment, push.schedule)
  }

  claim if result is :skip(:belongs_in(stage)) {
    planned is some(push) and stage == dusk.stage(push.night, now) and stage != queue
  }

  claim if result is :send(message) {
    message.rollout == target.rollout
      and message.segment == target.segment
      and state.rollouts.row(target.rollout)?.revision == some(message.revision)
      and planned is some(push)
      and dusk.stage(push.night, now) == queue
      and message.night == push.night
      and message.switches == push.schedule.switches
  }

  push = state.pushes.get((target.rollout, target.segment)) else return :skip(:not_pending)
  if not state.is_pending((target.rollout, target.segment)) { return :skip(:not_pending) }

  segment = state.segments.get(target.segment) else panic("a push's segment exists")
  if push.schedule.dims_below(state.floor_of(segment)) { return :skip(:too_dark) }

  stage = dusk.stage(push.night, now)
  if stage != queue { return :skip(:belongs_in(stage)) }

  rollout = state.rollouts.get(target.rollout) else panic("a push's rollout exists")
  :send(Message {
    rollout: target.rollout,
    segment: target.segment,
    night: push.night,
    revision: rollout.revision,
    switches: push.schedule.switches,
  })
}

// The limiter gives its line of follow-ups eight turns in nine. The other line is served in order,
// so later and past nights share it as they do its places.
fn wait_in_line(queue: Stage) {
  claim if succeeds { rate_limit.wait_for_turn returned _ }

  match queue {
    :near => rate_limit.wait_for_turn(GatewayLimit, is_follow_up: true)
    :later => semaphore.with_permit(LaterPlaces, () => rate_limit.wait_for_turn(GatewayLimit))
    :over => semaphore.with_permit(PastPlaces, () => rate_limit.wait_for_turn(GatewayLimit))
  }
}

// Returns whether a push may begin now. None does after SIGTERM, since the shutdown could cut it
// off before its confirmation was recorded.
fn wait_for_turn(queue: Stage) -> Bool {
  claim if result { rate_limit.wait_for_turn returned _ }

  (has_turn, _) = tasks.race(
    () => {
      wait_in_line(queue) catch _ { return false }
      true
    },
    () => Signal.wait_for_term(),
  )

  has_turn and not http.is_stopping()
}

// Makes one try. If this fails, the job is tried again.
fn push(target: Target, queue: Stage) -> Answer {
  claim before Gateway.push(_, _) { wait_for_turn(queue) returned true }
  claim before Gateway.push(_, sent) {
    last action_for(_, target, queue, _) returned :send(chosen) and chosen == sent
  }

  // A floor can rise or a cancel come during the wait, so a decision from before it won't do.
  claim after wait_for_turn returned true { action_for called }

  claim Gateway.push.calls.size <= 1
  claim (succeeds and result is :confirmed) == (Gateway.push returned _)

  // Returning ends the job, so a push that has to stay in its queue fails.
  claim if succeeds and result is :skipped(why) {
    last action_for(_, target, queue, _) returned :skip(chosen) and chosen == why
  }

  // A push that's skipped needs no turn. The wait may be long, so the rest decide after it.
  if action_for(database.state(), target, queue, Clock.now()) is :skip(why) { return :skipped(why) }
  moves = Tries.count_moves(target.rollout)
  if not wait_for_turn(queue) { fail error.other("it had no turn before the shutdown") }
  message = match action_for(database.state(), target, queue, Clock.now()) {
    :send(message) => message
    :skip(why) => return :skipped(why)
  }

  // Nothing may wait between that decision and this.
  key = (target.rollout, target.segment)
  if queue is :later {
    // The clock can be set back after a move, and then the night looks later again.
    if Tries.count_moves(target.rollout) != moves { fail error.other("its job has been moved") }
    Tries.add_sent(key)
  }

  fields: List<(LogLine, LogLine)> = [
    ("rollout", "{target.rollout}"),
    ("segment", "{target.segment}"),
  ]
  with Log = logging.ExtraFields { fields } {
    logging.info("push")
    settings.Given<Gateway>.get().push(message) catch e {
      Tries.remove_sent(key)
      logging.warn("unconfirmed", [("reason", "{e}")])
      if gateway.requested_pause(e) is some(pause) { GatewayLimit.pause(pause) }
      fail e
    }

    logging.info("confirmed")
  }

  :confirmed
}

fn record(edit state: State, target: Target) {
  spec key = (target.rollout, target.segment)
  claim state.pushes.differs_only_at(old state.pushes, key)
  claim if (old state.pushes).has(key) { state.pushes.row(key)?.status == some(:confirmed) }

  _ = state.pushes.update((target.rollout, target.segment), push => push.confirm())
}

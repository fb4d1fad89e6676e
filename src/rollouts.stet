// The routes for rollouts. A rollout plans one push for each of its segments.
import error
import json { Json }
import server/http { Created, Request, Response, SignedIn }
import server/saved_state { Tx }
import server/verbs { Verbs }
import ./corrections
import ./dusk { Night }
import ./pusher
import ./refusals
import ./reviews
import ./room
import ./schedule { Schedule, Switch }
import ./sizes { PageSize, SegmentIds }
import ./state { database, pushes_per_part, Name, Push, PushKey, Rollout, RolloutId, State, Status }

pub fn add_routes(edit router: http.Router<Text>) {
  router.with(sizes.bulk_options, group => {
    group.write("POST /rollouts", create)
    group.write("POST /rollouts/:id/cancel", cancel)
    group.write("DELETE /rollouts/:id", delete)
  })

  router.read("GET /rollouts", list)
  router.read("GET /rollouts/:id", show)
  router.read("GET /rollouts/:id/segments", list_pushes)
}

pub data NewRollout is Json { profile: Name, night: Night, segments: SegmentIds }

fn create(caller: SignedIn<Text>, request: Request, new: NewRollout) -> Response {
  refusals.check_distinct(new.segments)
  room.for_change(has_room => {
    database.write(request, caller, (state, tx) => {
      // This is inside the write so that a repeat of an earlier request still gets its first reply.
      if not has_room { fail refusals.no_room() }

      reviews.request_recheck(edit state)  // This may replace a schedule that's waiting.
      schedules = schedules_for(state, new)
      id = start(edit state, edit tx, new.profile, new.night, schedules)
      rollout = state.rollouts.get(id) else panic("it was just saved")
      Created(progress(state, id, rollout, tx.now)).respond()
    })
  })
}

pub fn schedules_for(state: State, new: NewRollout) -> List<(Name, Schedule)> {
  claim if succeeds {
    every item in result { state.is_safe_for(item.0, item.1) }
  }

  claim succeeds
    == (state.profiles.has(new.profile)
      and every id in new.segments { dusk_of(state, id, new.night) is not none })
  claim if succeeds {
    result.size == new.segments.size
      and every i, id in new.segments { result[i].0 == id and follows(state, new, id, result[i].1) }
  }

  profile = state.profiles.get(new.profile) else fail refusals.unknown_profile()

  var schedules = List<(Name, Schedule)>()
  for index, id in new.segments {
    segment = state.segments.get(id) else fail refusals.unknown_segment(index)
    dusk = segment.dusk(new.night)
      else fail refusals.of_segment(index, "no_dusk", "that segment has no dusk that night")
    schedules.push((id, state.schedule_for(segment, profile.steps, dusk)))
  }

  schedules
}

spec fn dusk_of(state: State, id: Name, night: Night) -> Moment? {
  state.segments.row(id)?.dusk(night)
}

// The schedule is the one that the profile gives that segment, from its own dusk that night.
spec fn follows(state: State, new: NewRollout, id: Name, schedule: Schedule) -> Bool {
  state.profiles.row(new.profile) is some(profile)
    and state.segments.row(id) is some(segment)
    and segment.dusk(new.night) is some(dusk)
    and schedule == state.schedule_for(segment, profile.steps, dusk)
}

// Saves a rollout, along with a job for each of its pushes.
pub fn start(
  edit state: State,
  edit tx: Tx,
  profile: Name,
  night: Night,
  schedules: [(Name, Schedule)],
  corrects: RolloutId? = none,
  plan: Name? = none,
) -> RolloutId {
  proved require every item in schedules { state.is_safe_for(item.0, item.1) }
  claim result == old state.last_rollout + 1
  claim every item in schedules {
    identical(state.pushes.row((result, item.0)), some(Push(night, item.1)))
  }

  claim every key: PushKey {
    identical(state.pushes.row(key), (old state).pushes.row(key))
      or (key.0 == result and any item in schedules { item.0 == key.1 })
  }

  claim pusher.enqueue.calls.size == schedules.size
  claim before pusher.enqueue(_, rollout, segment, _) {
    rollout == old state.last_rollout + 1
      and schedules.get(pusher.enqueue.calls.size)?.0 == some(segment)
  }

  // Revisions follow the clock, so that they still increase after a backup has been restored.
  revision = max(state.last_revision + 1, tx.now.ms())
  id = state.last_rollout + 1
  state.last_revision = revision
  state.last_rollout = id
  rollout = Rollout {
    profile,
    night,
    started_at: tx.now,
    revision,
    corrects,
    plan,
    round: state.round,
  }

  state.rollouts.insert(id, rollout)

  for done, (segment, schedule) in schedules {
    // Each segment so far has its push.
    invariant every item in schedules[..done] {
      identical(state.pushes.row((id, item.0)), some(Push(night, item.1)))
    }

    invariant every key: PushKey {
      if key.0 != id or (old state).pushes.has(key) {
        identical(state.pushes.row(key), (old state).pushes.row(key))
      } else if state.pushes.row(key) is some(push) {
        push.status is :pending
          and push.night == night
          and (any item in schedules { item.0 == key.1 })
          and (old state).is_safe_for(key.1, push.schedule)
      }
    }

    state.pushes.insert((id, segment), Push(night, schedule))
    pusher.enqueue(edit tx, id, segment, dusk.stage(night, tx.now))
  }

  tx.log_after_commit("started rollout {id} for {schedules.size} segments")
  id
}

// It's safe to repeat, so it isn't a `write`, which needs room to keep an idempotency key's reply.
fn cancel(caller: SignedIn<Text>, id: RolloutId) -> Progress {
  database.change(caller, (state, tx) => {
    cancel_unconfirmed(edit state, edit tx, id)
    progress(state, id, error.found(state.rollouts.get(id)), tx.now)
  })
}

fn cancel_unconfirmed(edit state: State, edit tx: Tx, id: RolloutId) {
  // That rollout has nothing pending afterward, and every other has just what it had.
  claim succeeds == (old state).rollouts.has(id)
  claim if succeeds {
    every key: PushKey {
      state.is_pending(key) == (key.0 != id and (old state).is_pending(key))
    }
  }

  // No push is edited, so no confirmation is lost.
  claim identical(state, State {
    ..old state,
    rollouts: state.rollouts,
    round: state.round,
    passed_until: state.passed_until,
    rechecks_requested: state.rechecks_requested,
  })

  // It covers the withdrawn pushes too, and with neither kind it changes nothing.
  spec has_any = (old state).has_pending(id) or (old state).count_pushes(id, :withdrawn) > 0
  claim if succeeds and has_any { state.is_canceled(id) }
  claim if (old state).is_canceled(id) or not has_any { identical(state, old state) }
  claim every other: RolloutId {
    other == id or state.is_canceled(other) == (old state).is_canceled(other)
  }

  // It leaves no crossing too dark unnoticed.
  claim if corrections.misses_nothing(old state) { corrections.misses_nothing(state) }

  tx.allow_when_full()
  rollout = error.found(state.rollouts.get(id))
  unconfirmed = state.count_pushes(id, :pending) + state.count_pushes(id, :withdrawn)
  if rollout.is_canceled or unconfirmed == 0 { return }

  reviews.request_recheck(edit state)  // Its own correction may no longer be needed.
  spec before = state
  _ = state.rollouts.update(id, row => { row.is_canceled = true })
  spec canceled = state
  corrections.ask_for_reviews_after_cancel(edit state, id, rollout.night, tx.now)
  proof corrections.a_cancel_misses_nothing(before, canceled, state, id, rollout.night)
  tx.log_after_commit("canceled rollout {id}")
}

// The first part checks and keeps any idempotency key. A repeat goes on with the other parts.
fn delete(caller: SignedIn<Text>, request: Request, id: RolloutId) -> Response {
  response = room.write_when_full(request, caller, (state, tx) => {
    if not state.rollouts.has(id) { fail error.not_found() }
    delete_part(edit state, edit tx, id)
    http.empty(204)
  })

  while database.state().rollouts.has(id) {
    database.change(caller, (state, tx) => delete_part(edit state, edit tx, id))
  }

  response
}

inline fn delete_part(edit state: State, edit tx: Tx, id: RolloutId) {
  rollout = state.rollouts.get(id) else return  // Another request has finished it.
  if not dusk.is_over(rollout.night, tx.now) {
    fail error.conflict("that rollout's night isn't over", code: "not_over")
  }

  remove_part(edit state, edit tx, id, rollout.night)
}

// Frees some of a past rollout's rows, or the last of them, and stops those pushes' retries.
pub inline fn remove_part(edit state: State, edit tx: Tx, id: RolloutId, night: Night) {
  proved require state.rollouts.row(id)?.night == some(night)
  claim if succeeds and corrections.misses_nothing(old state) { corrections.misses_nothing(state) }

  tx.allow_when_full()
  reviews.pass_over(edit state, night)
  if state.pushes.count_under(id) > pushes_per_part {
    remove_pushes(edit state, edit tx, id)
  } else {
    state.rollouts.remove(id)
    _ = state.pushes.remove_range(:under(id))
    pusher.remove_all_jobs(edit state, edit tx, id)
  }

  proof corrections.a_removal_misses_nothing(old state, state, id)
}

// Those that have jobs go first, since a job can't be found by its segment.
inline fn remove_pushes(edit state: State, edit tx: Tx, id: RolloutId) {
  claim only_removes(old state, state, id)
  claim if succeeds {
    last pusher.remove_some_jobs(_, _, _) returned jobless
      and every segment in jobless { not state.pushes.has((id, segment)) }
  }

  var segments = pusher.remove_some_jobs(edit tx, id, pushes_per_part)
  if segments.is_empty() {
    segments = state.pushes.all().under(id).limit(pushes_per_part).keys().map(key => key.1)
  }

  for segment in segments {
    invariant only_removes(old state, state, id)

    state.pushes.remove((id, segment))
    state.held.remove((id, segment))
  }
}

pub spec fn only_removes(before: State, after: State, id: RolloutId) -> Bool {
  every key: PushKey {
    identical(after.pushes.row(key), before.pushes.row(key))
      or (key.0 == id and after.pushes.row(key) is none)
  }
}

data Progress is Json {
  id: RolloutId,
  profile: Name,
  night: Night,
  started_at: Moment,
  corrects: RolloutId?,
  plan: Name?,
  planned: Int,
  confirmed: Int,
  pending: Int,
  withdrawn: Int,
  canceled: Int,
  awaits_correction: Bool,
}

fn progress(state: State, id: RolloutId, rollout: Rollout, now: Moment) -> Progress {
  claim result.awaits_correction == reviews.is_awaited(state, rollout, now)

  saved_as_pending = state.count_pushes(id, :pending)
  Progress {
    id,
    profile: rollout.profile,
    night: rollout.night,
    started_at: rollout.started_at,
    corrects: rollout.corrects,
    plan: rollout.plan,
    planned: state.pushes.count_under(id),
    confirmed: state.count_pushes(id, :confirmed),
    pending: if rollout.is_canceled { 0 } else { saved_as_pending },
    withdrawn: state.count_pushes(id, :withdrawn),
    canceled: if rollout.is_canceled { saved_as_pending } else { 0 },
    awaits_correction: reviews.is_awaited(state, rollout, now),
  }
}

fn show(_: SignedIn<Text>, request: Request, id: RolloutId) -> Progress {
  now = Clock.now()
  database.read(request, state => progress(state, id, error.found(state.rollouts.get(id)), now))
}

data RolloutsWanted is http.Query { from: Text = "", limit: PageSize = 100 }
data Rollouts is Json { rollouts: List<Progress>, next: Text?, awaiting_correction: Int }

fn list(_: SignedIn<Text>, request: Request, wanted: RolloutsWanted) -> Rollouts {
  now = Clock.now()
  database.read(request, state => {
    newest_first = state.rollouts.all().reversed()
    page =
      newest_first.page(wanted.from, wanted.limit, (id, row) => some(progress(state, id, row, now)))
    awaiting_correction = reviews.count_awaited(state, now)
    Rollouts { rollouts: page.items, next: page.next, awaiting_correction }
  })
}

table ShownStatus | saved_as: Status {
  pending         | :pending
  confirmed       | :confirmed
  withdrawn       | :withdrawn
  canceled        | :pending
}

table shown(status: Status, is_canceled: Bool) -> ShownStatus {
  :pending   | false => :pending
  :pending   | true  => :canceled
  :confirmed | _     => :confirmed
  :withdrawn | _     => :withdrawn
}

data PushesWanted is http.Query { status: ShownStatus?, from: Text = "", limit: PageSize = 100 }
data PushView is Json { id: Name, status: ShownStatus, switches: List<Switch> }
data PushViews is Json { segments: List<PushView>, next: Text? }

fn view(key: PushKey, push: Push, is_canceled: Bool) -> PushView? {
  PushView { id: key.1, status: shown(push.status, is_canceled), switches: push.schedule.switches }
}

fn list_pushes(
  _: SignedIn<Text>,
  request: Request,
  id: RolloutId,
  wanted: PushesWanted,
) -> PushViews {
  database.read(request, state => {
    is_canceled = error.found(state.rollouts.get(id)).is_canceled
    page = if wanted.status is some(status) {
      if shown(status.saved_as, is_canceled) != status {
        return PushViews { segments: [], next: none }
      }

      state.pushes
        .all_with_key(it => it.status, (id, status.saved_as.name))
        .page(wanted.from, wanted.limit, (key, push) => view(key, push, is_canceled))
    } else {
      state.pushes.all()
        .under(id)
        .page(wanted.from, wanted.limit, (key, push) => view(key, push, is_canceled))
    }

    PushViews { segments: page.items, next: page.next }
  })
}

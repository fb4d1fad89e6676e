// The routes for rollouts.
import error
import json { Json }
import server/http { Created, Request, Response, SignedIn }
import server/saved_state { Tx }
import server/verbs { Verbs }
import ./canceling
import ./deleting
import ./dusk { Night }
import ./refusals
import ./reviews
import ./room
import ./schedule { Switch }
import ./sizes { PageSize }
import ./starting { NewRollout }
import ./state { database, Name, Push, PushKey, Rollout, RolloutId, State, Status }

pub fn add_routes(edit router: http.Router<Text>) {
  router.with(sizes.bulk_options, group => {
    group.write("POST /rollouts", create)
    group.write("POST /rollouts/:id/cancel", cancel)
    group.write("DELETE /rollouts/:id", delete)
  })

  router.read("GET /rollouts", list)
  router.read("GET /rollouts/:id", show)
  router.read("GET /rollouts/:id/segments", list_pushes)
}

fn create(caller: SignedIn<Text>, request: Request, new: NewRollout) -> Response {
  refusals.check_distinct(new.segments)
  room.for_change(has_room => {
    database.write(request, caller, (state, tx) => {
      // This is inside the write so that a repeat of an earlier request still gets its first reply.
      if not has_room { fail refusals.no_room() }

      reviews.request_recheck(edit state)  // This may replace a schedule that's waiting.
      schedules = starting.schedules_for(state, new)
      id = starting.start(edit state, edit tx, new.profile, new.night, schedules)
      rollout = state.rollouts.get(id) else panic("it was just saved")
      Created(progress(state, id, rollout, tx.now)).respond()
    })
  })
}

// It's safe to repeat, so it isn't a `write`, which needs room to keep an idempotency key's reply.
fn cancel(caller: SignedIn<Text>, id: RolloutId) -> Progress {
  database.change(caller, (state, tx) => {
    canceling.cancel_unconfirmed(edit state, edit tx, id)
    progress(state, id, error.found(state.rollouts.get(id)), tx.now)
  })
}

// The first part checks and keeps any idempotency key. A repeat goes on with the other parts.
fn delete(caller: SignedIn<Text>, request: Request, id: RolloutId) -> Response {
  response = room.write_when_full(request, caller, (state, tx) => {
    if not state.rollouts.has(id) { fail error.not_found() }
    delete_part(edit state, edit tx, id)
    http.empty(204)
  })

  while database.state().rollouts.has(id) {
    database.change(caller, (state, tx) => delete_part(edit state, edit tx, id))
  }

  response
}

inline fn delete_part(edit state: State, edit tx: Tx, id: RolloutId) {
  rollout = state.rollouts.get(id) else return  // Another request has finished it.
  if not dusk.is_over(rollout.night, tx.now) {
    fail error.conflict("that rollout's night isn't over", code: "not_over")
  }

  deleting.remove_part(edit state, edit tx, id, rollout.night)
}

data Progress is Json {
  id: RolloutId,
  profile: Name,
  night: Night,
  started_at: Moment,
  corrects: RolloutId?,
  plan: Name?,
  planned: Int,
  confirmed: Int,
  pending: Int,
  withdrawn: Int,
  canceled: Int,
  awaits_correction: Bool,
}

fn progress(state: State, id: RolloutId, rollout: Rollout, now: Moment) -> Progress {
  claim result.awaits_correction == reviews.is_awaited(state, rollout, now)

  saved_as_pending = state.count_pushes(id, :pending)
  Progress {
    id,
    profile: rollout.profile,
    night: rollout.night,
    started_at: rollout.started_at,
    corrects: rollout.corrects,
    plan: rollout.plan,
    planned: state.pushes.count_under(id),
    confirmed: state.count_pushes(id, :confirmed),
    pending: if rollout.is_canceled { 0 } else { saved_as_pending },
    withdrawn: state.count_pushes(id, :withdrawn),
    canceled: if rollout.is_canceled { saved_as_pending } else { 0 },
    awaits_correction: reviews.is_awaited(state, rollout, now),
  }
}

fn show(_: SignedIn<Text>, request: Request, id: RolloutId) -> Progress {
  now = Clock.now()
  database.read(request, state => progress(state, id, error.found(state.rollouts.get(id)), now))
}

data RolloutsWanted is http.Query { from: Text = "", limit: PageSize = 100 }
data Rollouts is Json { rollouts: List<Progress>, next: Text?, awaiting_correction: Int }

fn list(_: SignedIn<Text>, request: Request, wanted: RolloutsWanted) -> Rollouts {
  now = Clock.now()
  database.read(request, state => {
    newest_first = state.rollouts.all().reversed()
    page =
      newest_first.page(wanted.from, wanted.limit, (id, row) => some(progress(state, id, row, now)))
    awaiting_correction = reviews.count_awaited(state, now)
    Rollouts { rollouts: page.items, next: page.next, awaiting_correction }
  })
}

table ShownStatus | saved_as: Status {
  pending         | :pending
  confirmed       | :confirmed
  withdrawn       | :withdrawn
  canceled        | :pending
}

table shown(status: Status, is_canceled: Bool) -> ShownStatus {
  :pending   | false => :pending
  :pending   | true  => :canceled
  :confirmed | _     => :confirmed
  :withdrawn | _     => :withdrawn
}

data PushesWanted is http.Query { status: ShownStatus?, from: Text = "", limit: PageSize = 100 }
data PushView is Json { id: Name, status: ShownStatus, switches: List<Switch> }
data PushViews is Json { segments: List<PushView>, next: Text? }

fn view(key: PushKey, push: Push, is_canceled: Bool) -> PushView? {
  PushView { id: key.1, status: shown(push.status, is_canceled), switches: push.schedule.switches }
}

fn list_pushes(
  _: SignedIn<Text>,
  request: Request,
  id: RolloutId,
  wanted: PushesWanted,
) -> PushViews {
  database.read(request, state => {
    is_canceled = error.found(state.rollouts.get(id)).is_canceled
    page = if wanted.status is some(status) {
      if shown(status.saved_as, is_canceled) != status {
        return PushViews { segments: [], next: none }
      }

      state.pushes
        .all_with_key(it => it.status, (id, status.saved_as.name))
        .page(wanted.from, wanted.limit, (key, push) => view(key, push, is_canceled))
    } else {
      state.pushes.all()
        .under(id)
        .page(wanted.from, wanted.limit, (key, push) => view(key, push, is_canceled))
    }

    PushViews { segments: page.items, next: page.next }
  })
}

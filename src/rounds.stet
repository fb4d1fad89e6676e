// There may be too many rollouts for one change to ask for all of their reviews. So it only begins
// a new *round*, which then reaches them a part at a time, near nights first. A rollout counts as
// awaiting review until the round has reached it.
import logging
import tasks
import server/rules
import server/saved_state { Tx }
import server/store
import ./dusk
import ./state { database, Rollout, RolloutId, State }

// Call this in any change that raises a segment's floor. Without it, that change won't prove.
pub fn begin(edit state: State) {
  state.round += 1
  state.passed_until = Moment.epoch()
}

// One change can edit this many rollouts, even when memory is full.
pub const rollouts_per_part = 100

pub fn run() {
  while not tasks.is_canceled() {
    advance() catch e {
      logging.warn("couldn't ask for reviews", [("reason", "{e}")])
      if tasks.sleep(1s) is not :woke { return }
    }
  }
}

fn advance() {
  // Nothing says when the clock is set back, so it keeps looking.
  if Clock.now() < database.state().passed_until {
    database.change(rules.no_caller(), (state, tx) => {
      tx.allow_when_full()
      if tx.now < state.passed_until { begin(edit state) }
    })
  }

  round = database.state().round
  ids = next_part(database.state(), Clock.now())
  if ids.is_empty() {
    _ = store.on_sync.wait_until(1s, () => database.state().round != round)
  } else {
    database.change(rules.no_caller(), (state, tx) => reach(edit state, edit tx, ids))
  }
}

// Past nights' reviews go ahead of near ones, so only a few seconds' worth may be due at once.
const max_due = 10_000

fn next_part(state: State, now: Moment) -> List<RolloutId> {
  // The round before may not have ended, so the rollouts can be in several.
  var round = -1
  loop {
    behind = state.rollouts.all_by(it => it.round).from(round + 1).before(state.round)
    [first] = behind.limit(1).values() else break
    round = first.round
    for night in dusk.near_nights(now) {
      near = state.rollouts.all_with_key(it => it.round, (round, night))
      ids = near.limit(rollouts_per_part).keys()
      if not ids.is_empty() { return ids }
    }
  }

  if state.rollouts.all_by(it => it.reviews.index).through(now).count() > max_due { return [] }
  state.rollouts.all_by(it => it.round).before(state.round).limit(rollouts_per_part).keys()
}

fn reach(edit state: State, edit tx: Tx, ids: [RolloutId]) {
  tx.allow_when_full()
  for id in ids {
    invariant only_reaches(old state, state)

    var rollout = state.rollouts.get(id) else continue  // It has been deleted since it was found.
    if dusk.is_over(rollout.night, tx.now) and not state.has_pending(id) {
      state.pass_over(rollout.night)
    } else {
      rollout.needs_review = true
    }

    rollout.round = state.round
    state.rollouts.put(id, rollout)
  }
}

spec fn only_reaches(before: State, after: State) -> Bool {
  after.passed_until >= before.passed_until and every id: RolloutId {
    identical(after.rollouts.row(id), before.rollouts.row(id))
      or (before.rollouts.row(id) is some(was)
        and after.rollouts.row(id) is some(row)
        and identical(row, Rollout { ..was, round: before.round, needs_review: row.needs_review })
        and (row.needs_review or (after.has_passed(row.night) and not before.has_pending(id))))
  }
}
